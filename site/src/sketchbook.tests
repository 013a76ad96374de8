import test_tabs { BrowserTab, css, wait }
import ./helpers { color_on, find_insect, open_walk, press, text_of, wide_plan, with_finds }
import ./insect { Insect }
import ./journal { Journal }
import ./plan { Plan }
import ./pose { Glance }
import ./stance { Stance, start }
import ./vector { Vector }

with test_tabs

const first = Plan { seed: 1 }

fn second_thicket() -> Journal {
  finds: List<Find> = [
    Find { perch: 2, seen_from: Stance { across: -600, rise: 300 }, was_hinted: true },
    Find { perch: 0, seen_from: Stance { across: 300 } },
    Find { perch: 1, seen_from: Stance { across: 20 } },
  ]

  Journal {
    earlier: [Page { plan: first, finds }],
    current: Page { plan: Plan { seed: 1, number: 2 } },
  }
}

// The percentage of an insect's spots at which a plate has the color that's behind it from a
// stance.
fn percent_like_backdrop(
  tab: BrowserTab,
  plate: Str,
  hideout: Hideout,
  insect: Insect,
  stance: Stance,
) -> Int {
  glance = Glance { eye: stance.eye() }
  side = tab.bounding_box(plate).width
  backdrop = insect.backdrop(hideout.thicket, glance)
  var alike = 0
  for i, spot in insect.spots(glance) {
    offset = (spot - insect.middle(glance)) / (2.3 * insect.radius())
    color = color_on(tab, plate, (Vector { x: 0.5, y: 0.5 } + offset) * side)
    if color.contrast(backdrop[i]) < 0.01 { alike += 1 }
  }

  alike * 100 / backdrop.size
}

test "a find joins the sketchbook, both hidden and exposed" {
  set_time_limit(120s)
  hideout = Hideout.grow(first)
  perch = hideout.perches[1]
  tab = open_walk(Journal(first))
  find_insect(tab, perch)
  expect text_of(tab, ".fresh-sketch h3") == "Walking leaf"
  wait(6s)
  expect tab.count(css(".fresh-sketch")) == 0

  tab.click("Sketchbook")
  wait(1s)
  expect text_of(tab, ".book-bar hgroup p") == "Page 1 of 1 · 1 find in all"
  expect tab.count(css(".sketch.blank")) == 2
  expect text_of(tab, ".field-note")
    == "Spotted {perch.giveaway.description()}. Its perch blended {perch.blend / 10}%."
  expect percent_like_backdrop(tab, css(".hidden-plate canvas"), hideout, perch.insect, start) >= 55
  exposed = css(".exposed-plate canvas")
  expect percent_like_backdrop(tab, exposed, hideout, perch.insect, perch.giveaway) <= 15
  expect percent_like_backdrop(tab, exposed, hideout, perch.insect, start) <= 15
}

test "a find has its Latin name and its lore, and an insect that's hiding has only its name" {
  tab = open_walk(with_finds(wide_plan, [0]))
  press(tab, "b")
  expect text_of(tab, ".sketch:first-child h3") == "Walking leaf Phyllium philippinicum"
  expect text_of(tab, ".lore") == "Rocks as it walks, so that even its steps pass for wind."
  expect tab.texts(css(".sketch:not(:first-child)")) == List.filled(2, "Walking leaf Still hiding")
}

test "earlier pages keep their finds" {
  blends = Hideout.grow(first).perches.map(it => it.blend / 10)
  tab = open_walk(second_thicket())
  tab.press("b")
  expect text_of(tab, ".book-bar hgroup p") == "Page 2 of 2 · 3 finds in all"
  expect tab.count(css(".sketch.blank")) == 4 and tab.is_disabled("Later page")
  tab.click("Earlier page")
  expect tab.is_visible("Leafing back…")
  tab.click("Later page")
  wait(1s)
  expect tab.count(css(".sketch.blank")) == 4
  tab.click("Earlier page")
  wait(1s)
  expect text_of(tab, ".book-bar h2") == "Guava grove at sunrise"
    and tab.is_disabled("Earlier page")
  expect tab.texts(css(".field-note")) == [
    "Spotted one step right. Its perch blended {blends[0]}%.",
    "Spotted leaning right. Its perch blended {blends[1]}%.",
    "Spotted two steps left, on tiptoe, with a hint. Its perch blended {blends[2]}%.",
  ]

  tab.press("escape")
  expect tab.count(css(".sketchbook")) == 0
}

test "a new walk empties the sketchbook, but only after asking" {
  tab = open_walk(second_thicket())
  tab.click("Sketchbook")
  tab.click("Start a new walk")
  tab.click("Cancel")
  expect text_of(tab, ".book-bar hgroup p") == "Page 2 of 2 · 3 finds in all"
  tab.click("Start a new walk")
  tab.click("Start over")
  wait(1s)
  expect text_of(tab, ".book-bar hgroup p") == "Page 1 of 1 · 0 finds in all"
  expect text_of(tab, ".remaining") == "3 still hiding"
}

test "an insect that was only glimpsed is sketched from where it's clear" {
  set_time_limit(120s)
  hideout = Hideout.grow(first)
  glimpse = Find { perch: 0, seen_from: Stance { across: 20 } }
  tab = open_walk(Journal { current: Page { plan: first, finds: [glimpse] } })
  tab.press("b")
  wait(1s)
  insect = hideout.perches[0].insect
  expect percent_like_backdrop(tab, css(".exposed-plate canvas"), hideout, insect, start) <= 15
}
