import test_tabs { BoundingBox, css }
import ./helpers {
  click_at, drag, find_by_hint, find_insect, is_inside, open_walk, press, ring, ring_next, text_of,
  whereabouts,
}
import ./hideout { Hideout }
import ./journal { Journal }
import ./plan { Field, Plan }

with test_tabs

// This knows nothing about the thicket, so it shows that the page's own words and rings are true.
test "hints alone lead to every insect that's said to remain" {
  set_time_limit(120s)
  tab = open_walk(Journal(Plan { seed: 2, number: 7 }))
  for found in 0..6 {
    expect text_of(tab, ".remaining") == "{6 - found} still hiding"
    tab.click("Hint")
    expect text_of(tab, ".advice").ends_with(" is in clear view from here.")
    expect tab.count(css(".hint-ring")) == 0
    press(tab, "h")
    click_at(tab, ring(tab).middle)
  }

  tab.press("h")
  expect text_of(tab, ".remaining") == "All found" and tab.count(css(".hint-ring")) == 0
}

test "a hint goes quiet when the searcher leaves, and is noted only beside its own insect" {
  set_time_limit(120s)
  plan = Plan { seed: 1 }
  perches = Hideout.grow(plan).perches
  tab = open_walk(Journal(plan))
  tab.press("h")
  expect whereabouts(tab) == "You are {perches[0].giveaway.description()}"
  expect text_of(tab, ".advice") == "One walking leaf is in clear view from here."
  tab.press("s")
  drag(tab, 30.0, 0.0)
  expect text_of(tab, ".advice") == "Point at any outline that comes loose."
  find_insect(tab, perches[1])
  find_insect(tab, perches[0])
  tab.press("b")
  expect tab.texts(css(".field-note")).map(note => note.contains("with a hint")) == [true, false]
}

test "a second click on a found insect doesn't reach the one behind it" {
  set_time_limit(120s)
  tab = open_walk(Journal(Plan { seed: 3639700191, number: 500 }), width: 1024, height: 600)
  middle = ring_next(tab).middle
  click_at(tab, middle)
  expect text_of(tab, ".advice") == "Hooded mantis! It's in your sketchbook."
  click_at(tab, middle)
  expect text_of(tab, ".advice") == "You've already found that hooded mantis."
  expect text_of(tab, ".remaining") == "5 still hiding"
}

test "the last find's sketch doesn't hide the next hint" {
  set_time_limit(120s)
  tab = open_walk(Journal(Plan { seed: 1, number: 2 }))
  find_by_hint(tab)
  expect tab.count(css(".fresh-sketch")) == 1
  middle = ring_next(tab).middle
  expect tab.count(css(".fresh-sketch")) == 0
  click_at(tab, middle)
  expect text_of(tab, ".fresh-sketch h3") == "Walking leaf"
}

test "no card or control is ever over the insect that a hint has just ringed" {
  set_time_limit(120s)
  (width, height) = each((390, 700), (844, 340))
  field: Field = each(:tall, :wide)
  tab = open_walk(Journal(Plan { seed: 1, number: 2, field }), width: width, height: height)
  for _ in 0..4 {
    insect = ring_next(tab).insect_box()
    expect is_inside(insect, BoundingBox { x: 0.0, y: 0.0, width: F64(width), height: F64(height) })
    for cover in tab.bounding_boxes(css("#clearing > *, header > *, footer > *")) {
      expect not cover.overlaps(insect)
    }

    click_at(tab, ring(tab).middle)
  }

  expect text_of(tab, ".remaining") == "All found"
}
