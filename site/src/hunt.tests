import test_tabs { css, wait }
import ./helpers {
  click_at, color_on, drag, find_insect, is_found_walking_leaf, is_spent, lean_to, open_walk,
  pixel_of, press, ring, ring_next, text_of, thicket_canvas, whereabouts, wide_plan,
}
import ./hideout { Hideout }
import ./journal { Journal }
import ./plan { Plan }
import ./pose { Glance }

with test_tabs

const first = Plan { seed: 1 }

test "a whole search counts down to none, and leads to the next thicket" {
  set_time_limit(120s)
  perches = Hideout.grow(first).perches
  tab = open_walk(Journal(first))
  expect tab.is_visible("You are looking straight at 3 insects.")
  for i, perch in perches {
    expect text_of(tab, ".remaining") == "{3 - i} still hiding"
      and not tab.is_visible("Walk deeper")
    find_insect(tab, perch)
    expect text_of(tab, ".advice") == "Walking leaf! It's in your sketchbook."
    expect tab.count(css(".tally .found")) == i + 1 and tab.count(css(".caption")) == 0
  }

  expect text_of(tab, ".remaining") == "All found"
  wait(1s)
  tab.double_click("Walk deeper")
  expect text_of(tab, ".advice") == "Pushing on through the leaves…"
  wait(2s)
  expect text_of(tab, ".place p") == "Thicket 2 · Bamboo brake in the mist"
  expect text_of(tab, ".remaining") == "4 still hiding"
    and whereabouts(tab) == "You are at the start"
  expect tab.is_visible("Each had 5 perches to choose from, and chose to blend in.")
}

test "a lucky click from the start, a miss and a drag find nothing" {
  perch = Hideout.grow(first).perches[0]
  tab = open_walk(Journal(first))
  click_at(tab, pixel_of(tab, perch.insect.still_middle(start)))
  expect text_of(tab, ".advice") == "From here they can't be seen at all. Lean first."
  lean_to(tab, perch.giveaway)
  click_at(tab, Vector { x: 3.0, y: 790.0 })
  expect text_of(tab, ".advice") == "Only leaves. That costs 2."
  pixel = pixel_of(tab, perch.insect.still_middle(perch.giveaway))
  drag(tab, 12.0, 0.0, from: pixel - Vector { x: 12.0 })
  wait(4500ms)
  expect text_of(tab, ".remaining") == "3 still hiding"
  expect text_of(tab, ".advice") == "Point at any outline that comes loose."
}

test "a find counts once, and is on the same perch in its true color after a reload" {
  perch = Hideout.grow(first).perches[1]
  tab = open_walk(Journal(first))
  find_insect(tab, perch)
  find_insect(tab, perch)
  expect text_of(tab, ".advice") == "You've already found that walking leaf."
  tab.reload()
  wait(2s)
  expect text_of(tab, ".remaining") == "2 still hiding"
  expect tab.attribute(css(".tally .silhouette:nth-child(2)"), "aria-label")
    == some("Walking leaf, found")
  colors =
    perch.insect.spots(Glance {}).map(spot => color_on(tab, thicket_canvas, pixel_of(tab, spot)))
  expect colors.count(is_found_walking_leaf) * 2 > colors.size
}

test "an insect is found where it's drawn in a close view, in the breeze" {
  set_time_limit(120s)
  perch = Hideout.grow(first).perches[0]
  tab = open_walk(Journal(first), is_still: false)
  lean_to(tab, perch.giveaway)
  before = pixel_of(tab, perch.insect.still_middle(perch.giveaway))
  across_before = ring_next(tab).across

  // A test's wheel turns at the window's middle, so zooming carries the insect away from there.
  tab.scroll_by(thicket_canvas, 0.0, -300.0)
  tab.scroll_by(thicket_canvas, 0.0, -300.0)
  wait(1s)
  (wheel, zoom) = (Vector { x: 640.0, y: 400.0 }, ring(tab).across / across_before)
  pixel = wheel + (before - wheel) * zoom
  expect not is_spent(tab, "Zoom out") and (ring(tab).middle - pixel).length() < 2.0
  expect (pixel - before).length() > ring(tab).across / 2.0
  click_at(tab, pixel)
  expect text_of(tab, ".remaining") == "2 still hiding"

  // Its true color shows that it's painted there too.
  wait(1s)
  colors = perch.insect.spots(Glance { eye: perch.giveaway.eye() })
    .map(spot => wheel + (pixel_of(tab, spot) - wheel) * zoom)
    .filter(it => it.x < 1280.0)
    .map(it => color_on(tab, thicket_canvas, it))
  expect colors.count(is_found_walking_leaf) * 2 > colors.size
}

test "a click on the outline of a body up close, or of a leg in a large window, finds the insect" {
  set_time_limit(120s)
  (width, height, keys, x, y) =
    each((1280, 800, "h h z z z", 668.0, 590.0), (1920, 1080, "h h", 989.0, 523.0))
  tab = open_walk(Journal(wide_plan), width: width, height: height)
  press(tab, keys)
  click_at(tab, Vector { x, y })
  expect text_of(tab, ".advice") == "Walking leaf! It's in your sketchbook."
  expect text_of(tab, ".remaining") == "2 still hiding"
  expect text_of(tab, ".score") == "Score 1 · finds worth 6"
}

test "a click that's inside the ring, but well clear of its insect, is a miss" {
  set_time_limit(120s)
  tab = open_walk(Journal(wide_plan))
  press(tab, "h h z z z")
  click_at(tab, Vector { x: 560.0, y: 380.0 })
  expect text_of(tab, ".advice") == "Only leaves. That costs 2."
  expect text_of(tab, ".remaining") == "3 still hiding"
}
