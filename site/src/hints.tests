import test_tabs { BoundingBox, BrowserTab, css, wait }
import ./helpers { click_at, drag, find_insect, open_walk, text_of, whereabouts }
import ./hideout { Hideout }
import ./journal { Journal }
import ./plan { Field, Plan }
import ./vector { Vector }

with test_tabs

fn ring_an_insect(tab: BrowserTab) -> BoundingBox {
  tab.press("h")
  tab.press("h")
  wait(500ms)
  tab.bounding_box(css(".hint-ring"))
}

fn click_middle(tab: BrowserTab, box: BoundingBox) {
  click_at(tab, Vector { x: box.x + box.width / 2.0, y: box.y + box.height / 2.0 })
}

// This knows nothing about the thicket, so it shows that the page's own words and rings are true.
test "hints alone lead to every insect that's said to remain" {
  set_time_limit(120s)
  tab = open_walk(Journal(Plan { seed: 2, number: 7 }))
  for found in 0..6 {
    expect text_of(tab, ".remaining") == "{6 - found} still hiding"
    tab.click("Hint")
    expect text_of(tab, ".advice").ends_with(" is in clear view from here.")
    expect tab.count(css(".hint-ring")) == 0
    tab.press("h")
    wait(500ms)
    click_middle(tab, tab.bounding_box(css(".hint-ring")))
  }

  tab.press("h")
  expect text_of(tab, ".remaining") == "All found" and tab.count(css(".hint-ring")) == 0
}

test "a hint goes quiet when the searcher leaves, and is noted only beside its own insect" {
  set_time_limit(120s)
  plan = Plan { seed: 1 }
  perches = Hideout.grow(plan).perches
  tab = open_walk(Journal(plan))
  tab.press("h")
  expect whereabouts(tab) == "You are {perches[0].giveaway.description()}"
  expect text_of(tab, ".advice") == "One walking leaf is in clear view from here."
  tab.press("s")
  drag(tab, 30.0, 0.0)
  expect text_of(tab, ".advice") == "Point at any outline that comes loose."
  find_insect(tab, perches[1])
  find_insect(tab, perches[0])
  tab.press("b")
  expect tab.texts(css(".field-note")).map(note => note.contains("with a hint")) == [true, false]
}

test "a second click on a found insect doesn't reach the one behind it" {
  set_time_limit(120s)
  tab = open_walk(Journal(Plan { seed: 3639700191, number: 500 }), width: 1024, height: 600)
  ring = ring_an_insect(tab)
  click_middle(tab, ring)
  expect text_of(tab, ".advice") == "Hooded mantis! It's in your sketchbook."
  click_middle(tab, ring)
  expect text_of(tab, ".advice") == "You've already found that hooded mantis."
  expect text_of(tab, ".remaining") == "5 still hiding"
}

test "the last find's sketch doesn't hide the next hint" {
  set_time_limit(120s)
  tab = open_walk(Journal(Plan { seed: 1, number: 2 }))
  click_middle(tab, ring_an_insect(tab))
  expect tab.count(css(".fresh-sketch")) == 1
  ring = ring_an_insect(tab)
  expect tab.count(css(".fresh-sketch")) == 0
  click_middle(tab, ring)
  expect text_of(tab, ".fresh-sketch h3") == "Walking leaf"
}

test "no card or control is ever over the insect that a hint has just ringed" {
  set_time_limit(120s)
  (width, height) = each((390, 700), (844, 340))
  field: Field = each(:tall, :wide)
  tab = open_walk(Journal(Plan { seed: 1, number: 2, field }), width: width, height: height)
  for _ in 0..4 {
    ring = ring_an_insect(tab)

    // The ring is half as wide again as the insect.
    inset = ring.width / 6.0
    insect = BoundingBox {
      x: ring.x + inset,
      y: ring.y + inset,
      width: 4.0 * inset,
      height: 4.0 * inset,
    }

    expect insect.x >= 0.0 and insect.x + insect.width <= F64(width)
    expect insect.y >= 0.0 and insect.y + insect.height <= F64(height)
    for cover in tab.bounding_boxes(css("#clearing > *, header > *, footer > *")) {
      expect not cover.overlaps(insect)
    }

    click_middle(tab, ring)
  }

  expect text_of(tab, ".remaining") == "All found"
}
