import json
import test_tabs { BrowserTab, css, wait }
import ./helpers {
  aim_at, box_middle, drag, is_spent, open_walk, picture, pixel_of, ring_next, text_of,
  thicket_canvas, whereabouts, wide_plan,
}
import ./hideout { Hideout }
import ./journal { Find, Journal, Page }
import ./plan { Plan }
import ./stance { Stance }

with test_tabs

const first = Journal(Plan { seed: 1 })

test "dragging leans, and going back to the start restores the very same picture" {
  tab = open_walk(first)
  before = picture(tab)
  drag(tab, 330.0, 120.0)
  expect whereabouts(tab) == "You are two steps right, crouching" and picture(tab) != before
  tab.click("Back to the start")
  wait(500ms)
  expect whereabouts(tab) == "You are at the start" and picture(tab) == before
}

test "steps go by button or key, and stop at the last stone" {
  tab = open_walk(first)
  tab.press("d")
  expect whereabouts(tab) == "You are one step right"
  expect not is_spent(tab, "Step left")
  for _ in 0..4 { tab.click("Step left") }
  tab.press("a")
  expect whereabouts(tab) == "You are three steps left"
  expect is_spent(tab, "Step left")
}

test "an arrow leans for as long as it's held" {
  tab = open_walk(first)
  tab.key_down("left")
  wait(1s)
  tab.key_up("left")
  tab.key_down("up")
  wait(500ms)
  tab.key_up("up")
  wait(2s)
  expect whereabouts(tab) == "You are two steps left, on tiptoe"
}

test "an arrow with Ctrl doesn't lean" {
  tab = open_walk(Journal(wide_plan))
  tab.press("ctrl+right")
  wait(500ms)
  expect whereabouts(tab) == "You are at the start" and tab.count(css(".caption")) == 1
  tab.press("right")
  wait(500ms)
  expect whereabouts(tab) == "You are leaning right" and tab.count(css(".caption")) == 0
}

test "the wheel zooms without moving the searcher, and zooming out undoes it" {
  tab = open_walk(first)
  before = picture(tab)
  tab.scroll_by(thicket_canvas, 0.0, -100.0)
  wait(500ms)
  expect picture(tab) != before and whereabouts(tab) == "You are at the start"
  for _ in 0..3 { tab.press("x") }
  wait(500ms)
  expect picture(tab) == before
}

test "a pinch zooms, and a touch that's interrupted leaves one finger free to lean" {
  tab = open_walk(first)
  tab.finger_down(thicket_canvas, 600.0, 400.0)
  tab.finger_down(thicket_canvas, 680.0, 400.0, finger: 2)
  tab.finger_move(thicket_canvas, 1100.0, 400.0, finger: 2)
  expect is_spent(tab, "Zoom in")
  tab.cancel_touch()
  expect whereabouts(tab) == "You are at the start"
  tab.finger_down(thicket_canvas, 600.0, 400.0)
  tab.finger_move(thicket_canvas, 430.0, 400.0)
  tab.finger_up()
  expect whereabouts(tab) == "You are one step left"
}

test "an insect can be found with the keyboard alone, even after pressing a button" {
  set_time_limit(120s)
  perch = Hideout.grow(first.current.plan).perches[0]
  tab = open_walk(first)
  tab.press_in("Hint", "enter")
  wait(500ms)
  aim_at(tab, pixel_of(tab, perch.insect.still_middle(perch.giveaway)))
  expect whereabouts(tab) == "You are {perch.giveaway.description()}"
  tab.press("enter")
  expect text_of(tab, ".remaining") == "2 still hiding"
}

test "the first Enter only shows the aim, and the second points there" {
  tab = open_walk(Journal(wide_plan))
  tab.press("d")
  wait(500ms)
  expect tab.count(css(".aim")) == 0
  tab.press_in(thicket_canvas, "enter")
  expect (box_middle(tab.bounding_box(css(".aim"))) - Vector { x: 640.0, y: 386.0 }).length() <= 2.0
  expect text_of(tab, ".advice") == "Point at any outline that comes loose."
  tab.press("enter")
  expect text_of(tab, ".advice") == "Only leaves. That costs 2."
}

test "the mouse's right button neither finds nor misses" {
  tab = open_walk(Journal(wide_plan))
  on_insect = Vector { x: 680.0, y: 419.0 }
  expect (ring_next(tab).middle - on_insect).length() <= 2.0
  for pixel in [on_insect, Vector { x: 200.0, y: 200.0 }] {
    tab.point_at(thicket_canvas, pixel.x, pixel.y)
    tab.right_click(thicket_canvas)
    expect text_of(tab, ".advice") == "The walking leaf is inside the ring."
    expect text_of(tab, ".remaining") == "3 still hiding"
  }
}

test "opening the help lets go of a held arrow, and keys in it don't move the searcher" {
  tab = open_walk(first)
  tab.key_down("right")
  tab.press("?")
  expect tab.is_visible("Drag, or hold the arrow keys")
  tab.press("d")
  tab.click("Back to the thicket")
  wait(2s)
  expect whereabouts(tab) == "You are leaning right"
}

fn finished_search() -> Journal {
  finds = List.filled_by(3, perch => Find { perch, seen_from: Stance { across: 300 } })
  Journal { current: Page { plan: first.current.plan, finds } }
}

fn swipe_left(tab: BrowserTab) {
  tab.finger_down(thicket_canvas, 600.0, 400.0, finger: 2)
  tab.finger_move(thicket_canvas, 430.0, 400.0, finger: 2)
  tab.finger_up(finger: 2)
}

test "a finger that's down as the next thicket comes, and lifts over the controls, is forgotten" {
  set_time_limit(120s)
  tab = open_walk(finished_search())
  tab.click("Walk deeper")
  tab.finger_down(thicket_canvas, 600.0, 400.0)
  wait(1s)
  tab.finger_move(thicket_canvas, 600.0, 765.0)
  tab.finger_up()
  tab.press("s")
  swipe_left(tab)
  expect whereabouts(tab) == "You are one step left"
}

type Interruption = another_thicket | sketchbook | turned_window | hidden_tab

test "whatever interrupts a touch, the next drag leans and the next tap points" {
  set_time_limit(120s)
  interruption: Interruption = each(:another_thicket, :sketchbook, :turned_window, :hidden_tab)
  tab = open_walk(first)
  tab.finger_down(thicket_canvas, 600.0, 400.0)
  tab.finger_move(thicket_canvas, 600.0, 765.0)
  match interruption {
    :another_thicket => tab.store(:local, "journal", json.encode(Journal(Plan { seed: 2 })))
    :sketchbook => tab.press("b")
    :turned_window => tab.resize(800, 1280)
    :hidden_tab => {
      tab.hide()
      tab.show()
    }
  }

  wait(500ms)
  tab.finger_up()
  if interruption == :sketchbook { tab.press("escape") }
  tab.resize(1280, 800)
  tab.press("s")
  wait(500ms)
  swipe_left(tab)
  expect whereabouts(tab) == "You are one step left"
  tab.finger_down(thicket_canvas, 3.0, 790.0, finger: 2)
  tab.finger_up(finger: 2)
  expect text_of(tab, ".advice") == "Only leaves. That costs 2."
}

// Where the map along the bottom draws the searcher's head.
fn head_on_map(tab: BrowserTab) -> Vector {
  wait(500ms)
  head = tab.bounding_box(css("circle.searcher"))
  Vector { x: head.x, y: head.y }
}

// Begins a drag, and then goes on by this many pixels in so many moves.
fn head_after_moves(tab: BrowserTab, by: Vector, moves: Int) -> Vector {
  tab.press("s")
  tab.point_at(thicket_canvas, 100.0, 200.0)
  tab.pointer_down()
  for move in 0..=moves {
    pixel = Vector { x: 120.0, y: 200.0 } + by * (F64(move) / F64(moves))
    tab.point_at(thicket_canvas, pixel.x, pixel.y)
  }

  tab.pointer_up()
  head_on_map(tab)
}

// A dense screen reports a slow drag in half pixels.
test "a slow drag leans on a large screen" {
  set_time_limit(120s)
  tab = open_walk(first, width: 2560, height: 1440)
  expect head_after_moves(tab, Vector { x: 10.0 }, 20).x > head_after_moves(tab, Vector {}, 1).x
}

test "a drag leans just as far, however many moves it's made in" {
  set_time_limit(120s)
  (width, height) = each((390, 800), (1280, 800), (1920, 1080))
  tab = open_walk(first, width: width, height: height)
  by = Vector { x: 10.0, y: 10.0 }

  // A lean of one unit moves the head on the map by less than a tenth of a pixel.
  expect (head_after_moves(tab, by, 20) - head_after_moves(tab, by, 1)).length() < 0.1
}

test "letting go of Shift just before the arrow doesn't lean, though the arrow repeats" {
  tab = open_walk(first)
  tab.key_down("shift")
  tab.key_down("right")
  tab.key_up("shift")
  tab.key_repeat("right")
  wait(500ms)
  tab.key_up("right")
  expect whereabouts(tab) == "You are at the start"
}

type Release = shift_let_go | dialog_opened

test "an arrow that the page has let go of moves nothing until it's pressed again" {
  set_time_limit(120s)
  release: Release = each(:shift_let_go, :dialog_opened)
  tab = open_walk(first)
  for arrow in ["left", "right", "up", "down"] {
    if release == :shift_let_go { tab.key_down("shift") }
    tab.key_down(arrow)
    match release {
      :shift_let_go => tab.key_up("shift")
      :dialog_opened => {
        tab.press("?")
        tab.press("escape")
      }
    }

    tab.press("s")
    tab.key_repeat(arrow)
    wait(250ms)
    tab.key_up(arrow)
    expect whereabouts(tab) == "You are at the start"
    tab.press(arrow)
    expect whereabouts(tab) != "You are at the start"
  }
}

fn aim_to_corner(tab: BrowserTab) {
  for key in ["shift", "right", "down"] { tab.key_down(key) }
  wait(2s)
  for key in ["right", "down", "shift"] { tab.key_up(key) }
}

test "the aim stays on the screen when the window shrinks" {
  tab = open_walk(first)
  aim_to_corner(tab)
  tab.resize(700, 800)
  wait(500ms)
  expect tab.bounding_box(css(".aim")).x < 700.0
}

test "the aim is put away with its thicket" {
  set_time_limit(120s)
  tab = open_walk(finished_search())
  tab.press("shift+right")
  expect tab.count(css(".aim")) == 1
  tab.press_in("Walk deeper", "enter")
  wait(1s)
  expect tab.count(css(".aim")) == 0
}

// The `left` and the `top` that the page has given an element.
fn place_of(tab: BrowserTab, selector: Str) -> List<Text> {
  style = tab.attribute(css(selector), "style") else panic("it has no style")
  style.split(';').list().map(part => Text(part.trim())).sorted()
}

test "in a window of any shape, the aim is in the clearing, and Enter points there" {
  set_time_limit(120s)
  tab = open_walk(first)
  aim_to_corner(tab)
  for (width, height) in [(700, 800), (390, 700), (844, 340), (1280, 800)] {
    tab.resize(width, height)
    wait(500ms)
    expect tab.bounding_box(css(".aim")).overlaps(tab.bounding_box(css("#clearing")))
    tab.press("enter")
    expect place_of(tab, ".ripple") == place_of(tab, ".aim")
  }
}
