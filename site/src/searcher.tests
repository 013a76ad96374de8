// What the searcher sees in a turned window.
import test_tabs { BrowserTab, css, wait }
import ./color { Color }
import ./helpers { click_at, color_on, open_walk, text_of, thicket_canvas, whereabouts }
import ./journal { Journal }
import ./plan { Plan }

with test_tabs

const tall = Journal(Plan { seed: 187, field: :tall, edition: :second })
const wide = Journal(Plan { seed: 128, field: :wide, edition: :second })

fn press(tab: BrowserTab, keys: Str) {
  for key in keys.split(' ') { tab.press(key) }
  wait(500ms)
}

fn turn(tab: BrowserTab, width: Int, height: Int) {
  tab.resize(width, height)
  wait(500ms)
}

fn drag_right(tab: BrowserTab, pixels: F64) {
  tab.point_at(thicket_canvas, 150.0, 200.0)
  tab.pointer_down()
  tab.point_at(thicket_canvas, 150.0 + pixels, 200.0)
  tab.pointer_up()
  wait(500ms)
}

fn is_spent(tab: BrowserTab, button: Str) -> Bool {
  tab.attribute(button, "aria-disabled") == some("true")
}

data Ring { middle: Vector, across: F64 }

fn ring(tab: BrowserTab) -> Ring {
  box = tab.bounding_box(css(".hint-ring"))
  Ring {
    middle: Vector { x: box.x + box.width / 2.0, y: box.y + box.height / 2.0 },
    across: box.width,
  }
}

fn Ring.is_about(self, x: F64, y: F64, across: F64) -> Bool {
  [@middle.x - x, @middle.y - y, @across - across].all(gap => gap.abs() <= 2.0)
}

// Forty colors along a line of the canvas.
fn colors_along(tab: BrowserTab, from: Vector, to: Vector) -> List<Color> {
  List.filled_by(40, i => color_on(tab, thicket_canvas, from + (to - from) * (F64(i) / 39.0)))
}

// Enough of the picture to tell it from another.
fn picture(tab: BrowserTab) -> List<Color> {
  colors_along(tab, Vector { x: 5.0, y: 5.0 }, Vector { x: 385.0, y: 385.0 })
}

// The bare sky changes smoothly, and leaves don't.
fn has_leaves(tab: BrowserTab, from: Vector, to: Vector) -> Bool {
  colors = colors_along(tab, from, to)
  List.filled_by(39, i => colors[i].contrast(colors[i + 1])).count(it => it > 0.03) >= 4
}

fn has_leaves_at_both_sides(tab: BrowserTab) -> Bool {
  [2.0, 797.0].all(x => has_leaves(tab, Vector { x, y: 2.0 }, Vector { x, y: 387.0 }))
}

fn has_leaves_at_top_and_bottom(tab: BrowserTab) -> Bool {
  [2.0, 797.0].all(y => has_leaves(tab, Vector { x: 2.0, y }, Vector { x: 387.0, y }))
}

fn expect_rings(tab: BrowserTab, rings: [(F64, F64, F64)]) {
  for (x, y, across) in rings {
    press(tab, "h h")
    expect ring(tab).is_about(x, y, across)
    click_at(tab, ring(tab).middle)
  }

  expect text_of(tab, ".farewell .result") == "3 of 30 points · no misses"
}

test "a tall thicket fills a window on its side" {
  set_time_limit(120s)
  tab = open_walk(tall, width: 800, height: 390)
  expect has_leaves_at_both_sides(tab)
  expect_rings(tab, [(532.0, 132.0, 110.0), (425.0, 176.0, 103.0), (302.0, 195.0, 98.0)])
}

test "a wide thicket fills an upright window" {
  set_time_limit(120s)
  tab = open_walk(wide, width: 390, height: 800)
  expect has_leaves_at_top_and_bottom(tab)
  expect_rings(tab, [(220.0, 423.0, 154.0), (107.0, 332.0, 147.0), (230.0, 267.0, 142.0)])
}

test "a drag leans in step with the larger picture" {
  tab = open_walk(tall, width: 800, height: 390)
  drag_right(tab, 80.0)
  expect whereabouts(tab) == "You are one step right"
  expect text_of(tab, ".score") == "Score 0 · finds worth 10"
  drag_right(tab, 80.0)
  expect whereabouts(tab) == "You are two steps right"
  expect text_of(tab, ".score") == "Score 0 · finds worth 6"
}

test "turning there and back keeps the stance, the finds and the score" {
  set_time_limit(120s)
  tab = open_walk(tall, width: 390, height: 800)
  press(tab, "d")
  turn(tab, 800, 390)
  click_at(tab, Vector { x: 302.0, y: 195.0 })
  expect text_of(tab, ".remaining") == "2 still hiding"
  expect text_of(tab, ".score") == "Score 10 · finds worth 10"
  card = tab.bounding_box(css(".fresh-sketch"))
  click_at(tab, Vector { x: card.x + 20.0, y: card.y + 40.0 })
  expect tab.count(css(".fresh-sketch")) == 0
  turn(tab, 390, 800)
  expect whereabouts(tab) == "You are one step right"
  expect text_of(tab, ".remaining") == "2 still hiding"
  expect text_of(tab, ".score") == "Score 10 · finds worth 10"
  click_at(tab, Vector { x: 93.0, y: 405.0 })
  expect text_of(tab, ".advice").starts_with("You've already found that ")
}

test "zooming runs from the larger picture to four times as close" {
  set_time_limit(120s)
  tab = open_walk(tall, width: 800, height: 390)
  opening = picture(tab)
  expect is_spent(tab, "Zoom out")
  press(tab, "x")
  expect picture(tab) == opening
  press(tab, "h h")
  expect (ring(tab).across - 110.0).abs() <= 2.0
  press(tab, "z z z")
  expect (ring(tab).across - 440.0).abs() <= 2.0 and is_spent(tab, "Zoom in")
  press(tab, "s")
  expect picture(tab) == opening
}

test "a tall thicket is larger only in a window that's wider than high" {
  set_time_limit(120s)
  (width, height, x, y, across) = each(
    (1280, 800, 870.0, 281.0, 191.0),
    (800, 800, 544.0, 320.0, 120.0),
    (390, 800, 333.0, 339.0, 115.0),
  )

  tab = open_walk(tall, width: width, height: height)
  press(tab, "h h")
  expect ring(tab).is_about(x, y, across)
}

test "a wide thicket is larger only in a window that's higher than wide" {
  set_time_limit(120s)
  (width, height, x, y, across) =
    each((768, 1024, 417.0, 525.0, 197.0), (800, 390, 418.0, 208.0, 110.0))
  tab = open_walk(wide, width: width, height: height)
  press(tab, "h h")
  expect ring(tab).is_about(x, y, across)
}

test "becoming turned gives the opening view, and other changes of size keep the zoom" {
  set_time_limit(120s)
  tab = open_walk(tall, width: 800, height: 390)
  opening = picture(tab)
  press(tab, "z z z")
  for (width, height) in [(800, 340), (390, 800), (390, 700)] {
    turn(tab, width, height)
    expect is_spent(tab, "Zoom in")
  }

  // Nothing glides behind a dialog, so the view has to be there at once.
  press(tab, "?")
  turn(tab, 800, 390)
  expect picture(tab) == opening
  press(tab, "escape")
  expect picture(tab) == opening and is_spent(tab, "Zoom out")
}
