import test_tabs { BrowserTab, wait }
import ./color { Color }
import ./helpers {
  color_on, is_found_walking_leaf, lean_to, open_saved, open_walk, picture, pixel_of, reload,
  thicket_canvas,
}
import ./hideout { Hideout }
import ./insect { Insect }
import ./journal { Find, Journal, Page }
import ./plan { Plan }
import ./pose { Glance }
import ./stance { Stance, lookouts, start }

with test_tabs

const first = Plan { seed: 1 }

// What the rules say would show at each of an insect's spots if there were no insects at all.
fn without_insects(hideout: Hideout, insect: Insect, glance: Glance) -> List<Color> {
  seen = insect.surroundings(hideout.thicket, glance)
  front = hideout.thicket.blades.size
  insect.spots(glance).map(spot => hideout.thicket.color_behind(seen, front, spot, glance.eye))
}

fn painted(tab: BrowserTab, insect: Insect, glance: Glance) -> List<Color> {
  insect.spots(glance).map(spot => color_on(tab, thicket_canvas, pixel_of(tab, spot)))
}

// Veins and the soft edges of leaves aren't in the rules, so some spots are bound to differ.
fn percent_alike(one: [Color], other: [Color]) -> Int {
  List.filled_by(one.size, i => one[i].contrast(other[i])).count(it => it < 0.01) * 100 / one.size
}

// The rules' color has to be exact at each uncovered spot that's well inside a patch of one color,
// unless that's a vein. Returns how many such spots there were.
fn expect_plain_spots(tab: BrowserTab, hideout: Hideout, perch: Int, glance: Glance) -> Int {
  insect = hideout.perches[perch].insect
  skin = insect.skin(hideout.thicket, 0.0)
  veins =
    insect.surroundings(hideout.thicket, Glance {}).map(it => hideout.thicket.blades[it.layer].vein)
  var plain = 0
  for i, spot in insect.spots(glance) {
    pixel = pixel_of(tab, spot)
    color = color_on(tab, thicket_canvas, pixel)
    is_plain = [(-1.0, -1.0), (-1.0, 1.0), (1.0, -1.0), (1.0, 1.0)].all(((x, y)) => {
      color_on(tab, thicket_canvas, pixel + Vector { x, y }) == color
    })

    if is_plain and hideout.is_open(perch, spot, glance) {
      expect color.contrast(skin[i]) < 0.006 or veins.any(vein => color.contrast(vein) < 0.002)
      plain += 1
    }
  }

  plain
}

test "from the start, each insect is painted as the thicket behind it" {
  set_time_limit(120s)
  hideout = Hideout.grow(first)
  tab = open_walk(Journal(first))
  for it in hideout.perches {
    expect percent_alike(
      painted(tab, it.insect, Glance {}),
      without_insects(hideout, it.insect, Glance {}),
    ) >= 55
  }

  for perch in 0..3 {
    expect expect_plain_spots(tab, hideout, perch, Glance {}) >= 10
  }
}

test "two steps away, each insect's skin has slid out of place" {
  set_time_limit(120s)
  hideout = Hideout.grow(first)
  tab = open_walk(Journal(first))
  tab.click("Step right")
  tab.click("Step right")
  wait(1s)
  glance = Glance { eye: Vector { x: 600.0 } }
  insects = hideout.perches.map(it => it.insect).filter(it => it.is_clear(hideout.thicket, glance))
  expect not insects.is_empty()
  for insect in insects {
    expect percent_alike(painted(tab, insect, glance), without_insects(hideout, insect, glance))
      <= 15
  }
}

test "the thicket sways, unless motion is reduced" {
  is_still = each(false, true)
  tab = open_walk(Journal(first), is_still: is_still)
  before = picture(tab)
  wait(1500ms)
  expect (picture(tab) == before) == is_still
}

test "a first visit's thicket is still there after a reload" {
  tab = open_saved(none)
  before = picture(tab)
  reload(tab)
  expect tab.stored(:local, "journal") is not none and picture(tab) == before
}

// Every insect with every lookout from which it's on the screen.
fn sightings(hideout: Hideout) -> List<(Insect, Stance)> {
  hideout.perches
    .flat_map(it => lookouts.map(stance => (it.insect, stance)))
    .filter(((insect, stance)) => hideout.field.holds(insect.still_middle(stance), insect.radius()))
}

// A poised insect shows no outline for a long while, which leaves its bare skin to be looked at.
test "from elsewhere, an insect still wears what was behind it at the start" {
  set_time_limit(120s)
  plan = Plan { seed: 1, number: 7 }
  hideout = Hideout.grow(plan)
  thicket = hideout.thicket
  (insect, stance) = sightings(hideout)
      .filter(((it, from)) => it.looseness(thicket, from.eye()) < 0.02)
      .filter(((it, from)) => it.openness(thicket, Glance { eye: from.eye() }) > 0.9)
      .max_by(((it, from)) => it.contrast(thicket, Glance { eye: from.eye() }))
    else panic("no view")
  tab = open_walk(Journal(plan))
  lean_to(tab, stance)
  glance = Glance { eye: stance.eye() }
  colors = painted(tab, insect, glance)
  like_skin = percent_alike(colors, insect.skin(thicket, 0.0))
  expect like_skin >= 55
    and like_skin >= percent_alike(colors, insect.backdrop(thicket, glance)) + 15
  perch = hideout.perches.find_where(it => it.insect == insect) else panic("no perch")
  expect expect_plain_spots(tab, hideout, perch, glance) >= 10
}

test "the leaves in front of an insect are painted over it" {
  set_time_limit(120s)
  hideout = Hideout.grow(first)
  (insect, stance) = sightings(hideout)
      .min_by(((it, from)) => it.openness(hideout.thicket, Glance { eye: from.eye() }))
    else panic("no view")
  finds = List.filled_by(3, perch => Find { perch, seen_from: start })
  tab = open_walk(Journal { current: Page { plan: first, finds } })
  lean_to(tab, stance)
  glance = Glance { eye: stance.eye() }
  colors = painted(tab, insect, glance)
  showing = F64(colors.count(is_found_walking_leaf)) / F64(colors.size)
  expect insect.openness(hideout.thicket, glance) < 0.5
  expect showing <= insect.openness(hideout.thicket, glance) + 0.1
}

test "the nearer of two insects is painted over the other, as pointing takes it to be" {
  set_time_limit(120s)
  plan = Plan { seed: 3639700191, number: 500 }
  hideout = Hideout.grow(plan)
  (mantis, moth) = (hideout.perches[0].insect, hideout.perches[1].insect)
  in_line = Stance { across: 600, rise: -300 }
  finds = List.filled_by(2, perch => Find { perch, seen_from: start })
  tab = open_walk(Journal { current: Page { plan, finds } })
  lean_to(tab, in_line)
  glance = Glance { eye: in_line.eye() }
  shared =
    moth.spots(glance).filter(spot => hideout.is_open(0, spot, glance) and mantis.has(spot, glance))
  colors = shared.map(spot => color_on(tab, thicket_canvas, pixel_of(tab, spot)))
  expect shared.size > 10 and shared.all(spot => not hideout.is_open(1, spot, glance))

  // A found mantis is orange, and a found moth is green.
  expect colors.all(color => color.red > color.green)
}
