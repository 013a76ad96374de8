// What the searcher sees in a turned window.
import test_tabs { BrowserTab, css, wait }
import ./helpers {
  click_at, closing_score, colors_along, drag, is_inside, is_spent, look_around, open_walk, picture,
  pixel_of, press, reload, ring, ring_next, tall_plan, text_of, thicket_canvas, whereabouts,
  wide_plan,
}
import ./hideout { Hideout }
import ./journal { Journal }
import ./plan { Plan }

with test_tabs

const tall = Journal(tall_plan)
const wide = Journal(wide_plan)

fn turn(tab: BrowserTab, width: Int, height: Int) {
  tab.resize(width, height)
  wait(500ms)
}

// The bare sky changes smoothly, and leaves don't.
fn has_leaves(tab: BrowserTab, from: Vector, to: Vector) -> Bool {
  colors = colors_along(tab, thicket_canvas, from, to, 40)
  List.filled_by(39, i => colors[i].contrast(colors[i + 1])).count(it => it > 0.03) >= 4
}

fn has_leaves_at_both_sides(tab: BrowserTab) -> Bool {
  [2.0, 797.0].all(x => has_leaves(tab, Vector { x, y: 2.0 }, Vector { x, y: 387.0 }))
}

fn has_leaves_at_top_and_bottom(tab: BrowserTab) -> Bool {
  [2.0, 797.0].all(y => has_leaves(tab, Vector { x: 2.0, y }, Vector { x: 387.0, y }))
}

fn expect_rings(tab: BrowserTab, rings: [(F64, F64, F64)]) {
  for (x, y, across) in rings {
    expect ring_next(tab).is_about(x, y, across)
    click_at(tab, ring(tab).middle)
  }

  expect closing_score(tab) == "3 of 30 points · no misses"
}

test "a tall thicket fills a window on its side" {
  set_time_limit(120s)
  tab = open_walk(tall, width: 800, height: 390)
  expect has_leaves_at_both_sides(tab)
  expect_rings(tab, [(532.0, 132.0, 110.0), (425.0, 176.0, 103.0), (302.0, 195.0, 98.0)])
}

test "a wide thicket fills an upright window" {
  set_time_limit(120s)
  tab = open_walk(wide, width: 390, height: 800)
  expect has_leaves_at_top_and_bottom(tab)
  expect_rings(tab, [(220.0, 423.0, 154.0), (107.0, 332.0, 147.0), (230.0, 267.0, 142.0)])
}

test "a drag leans in step with the larger picture" {
  tab = open_walk(tall, width: 800, height: 390)
  drag(tab, 80.0, 0.0)
  expect whereabouts(tab) == "You are one step right"
  expect text_of(tab, ".score") == "Score 0 · finds worth 10"
  drag(tab, 80.0, 0.0)
  expect whereabouts(tab) == "You are two steps right"
  expect text_of(tab, ".score") == "Score 0 · finds worth 6"
}

test "turning there and back keeps the stance, the finds and the score" {
  set_time_limit(120s)
  tab = open_walk(tall, width: 390, height: 800)
  press(tab, "d")
  turn(tab, 800, 390)
  click_at(tab, Vector { x: 302.0, y: 195.0 })
  expect text_of(tab, ".remaining") == "2 still hiding"
  expect text_of(tab, ".score") == "Score 10 · finds worth 10"
  card = tab.bounding_box(css(".fresh-sketch"))
  click_at(tab, Vector { x: card.x + 20.0, y: card.y + 40.0 })
  expect tab.count(css(".fresh-sketch")) == 0
  turn(tab, 390, 800)
  expect whereabouts(tab) == "You are one step right"
  expect text_of(tab, ".remaining") == "2 still hiding"
  expect text_of(tab, ".score") == "Score 10 · finds worth 10"
  click_at(tab, Vector { x: 93.0, y: 405.0 })
  expect text_of(tab, ".advice").starts_with("You've already found that ")
}

test "turning the window on its side doesn't move an insect" {
  set_time_limit(120s)
  plan = Plan { seed: 1 }
  perch = Hideout.grow(plan).perches[0]
  tab = open_walk(Journal(plan))
  tab.resize(600, 900)
  reload(tab)
  press(tab, "h")
  click_at(tab, pixel_of(tab, perch.insect.still_middle(perch.giveaway)))
  expect text_of(tab, ".remaining") == "2 still hiding"
}

test "zooming runs from the larger picture to four times as close" {
  set_time_limit(120s)
  tab = open_walk(tall, width: 800, height: 390)
  opening = picture(tab)
  expect is_spent(tab, "Zoom out")
  press(tab, "x")
  expect picture(tab) == opening
  expect (ring_next(tab).across - 110.0).abs() <= 2.0
  press(tab, "z z z")
  expect (ring(tab).across - 440.0).abs() <= 2.0 and is_spent(tab, "Zoom in")
  press(tab, "s")
  expect picture(tab) == opening
}

test "a tall thicket is larger only in a window that's wider than high" {
  set_time_limit(120s)
  (width, height, x, y, across) = each(
    (1280, 800, 870.0, 281.0, 191.0),
    (800, 800, 544.0, 320.0, 120.0),
    (390, 800, 333.0, 339.0, 115.0),
  )

  tab = open_walk(tall, width: width, height: height)
  expect ring_next(tab).is_about(x, y, across)
}

test "a wide thicket is larger only in a window that's higher than wide" {
  set_time_limit(120s)
  (width, height, x, y, across) =
    each((768, 1024, 417.0, 525.0, 197.0), (800, 390, 418.0, 208.0, 110.0))
  tab = open_walk(wide, width: width, height: height)
  expect ring_next(tab).is_about(x, y, across)
}

test "becoming turned gives the opening view, and other changes of size keep the zoom" {
  set_time_limit(120s)
  tab = open_walk(tall, width: 800, height: 390)
  opening = picture(tab)
  press(tab, "z z z")
  for (width, height) in [(800, 340), (390, 800), (390, 700)] {
    turn(tab, width, height)
    expect is_spent(tab, "Zoom in")
  }

  // Nothing glides behind a dialog, so the view has to be there at once.
  press(tab, "?")
  turn(tab, 800, 390)
  expect picture(tab) == opening
  press(tab, "escape")
  expect picture(tab) == opening and is_spent(tab, "Zoom out")
}

// From where it's given away, each of these insects is beyond a window of 800 by 390.
const outlying = Plan { seed: 6, field: :tall, edition: :second }

// A wide thicket with insects beyond a window of 390 by 800.
const outlying_wide = Plan { seed: 3, field: :wide, edition: :second }

type Looking = shift_and_drag | two_fingers | aim

// Goes as far down the field as the view will go.
fn look_down(tab: BrowserTab, how: Looking) {
  match how {
    :shift_and_drag => look_around(tab, 0.0, -190.0)
    :two_fingers => {
      for move in 0..=10 {
        for finger in [1, 2] {
          (x, y) = (300.0 * F64(finger), 300.0 - 20.0 * F64(move))
          if move == 0 {
            tab.finger_down(thicket_canvas, x, y, finger: finger)
          } else {
            tab.finger_move(thicket_canvas, x, y, finger: finger)
          }
        }
      }

      for finger in [1, 2] { tab.finger_up(finger: finger) }
    }
    :aim => {
      for key in ["shift", "down"] { tab.key_down(key) }
      wait(2s)
      for key in ["down", "shift"] { tab.key_up(key) }
    }
  }

  wait(500ms)
}

test "an insect beyond a turned window is found by looking around, which costs nothing" {
  set_time_limit(120s)
  perch = Hideout.grow(outlying).perches[0]
  tab = open_walk(Journal(outlying), width: 800, height: 390)
  press(tab, "d d")
  drag(tab, 0.0, -100.0)
  beyond = pixel_of(tab, perch.insect.still_middle(perch.giveaway), field: :tall)
  expect beyond.y > 390.0
  look_down(tab, each(:shift_and_drag, :two_fingers, :aim))
  expect whereabouts(tab) == "You are {perch.giveaway.description()}"
  expect has_leaves_at_both_sides(tab)

  // The field's end was 285 pixels from the middle, and is now at the clearing's edge, 139 away.
  click_at(tab, beyond - Vector { y: 146.0 })
  expect text_of(tab, ".remaining") == "2 still hiding"
  expect text_of(tab, ".score") == "Score 6 · finds worth 6"
}

test "looking around brings back no bare edge, and going back to the start undoes it" {
  set_time_limit(120s)
  tab = open_walk(wide, width: 390, height: 800)
  opening = picture(tab)
  near_top = Vector { x: 190.0, y: 200.0 }
  look_around(tab, 0.0, 500.0, from: near_top)
  expect picture(tab) == opening and is_spent(tab, "Back to the start")
  expect tab.count(css(".caption")) == 1
  look_around(tab, -180.0, 500.0, from: near_top)
  expect picture(tab) != opening and has_leaves_at_top_and_bottom(tab)
  expect tab.count(css(".caption")) == 0 and whereabouts(tab) == "You are at the start"
  expect is_spent(tab, "Zoom out") and not is_spent(tab, "Back to the start")
  tab.click("Back to the start")
  wait(500ms)
  expect picture(tab) == opening and is_spent(tab, "Back to the start")
}

test "a window that isn't turned can't look around unzoomed, and keeps nothing of one that could" {
  set_time_limit(120s)
  tab = open_walk(tall, width: 390, height: 800)
  opening = picture(tab)
  look_around(tab, 150.0, 150.0)
  expect picture(tab) == opening
  turn(tab, 800, 390)
  look_around(tab, 0.0, 150.0)
  expect not is_spent(tab, "Back to the start")
  turn(tab, 390, 800)
  expect picture(tab) == opening and is_spent(tab, "Back to the start")
}

fn is_ringed_insect_in_view(tab: BrowserTab) -> Bool {
  is_inside(ring(tab).insect_box(), tab.bounding_box(css("#clearing")))
}

test "hints alone lead to insects beyond either end of a turned window" {
  set_time_limit(120s)
  (plan, width, height) = each((outlying, 800, 390), (outlying_wide, 390, 800))
  tab = open_walk(Journal(plan), width: width, height: height)
  for _ in 0..3 {
    press(tab, "h")
    at_first_hint = picture(tab)
    press(tab, "h")
    expect picture(tab) == at_first_hint and is_spent(tab, "Zoom out")
    expect is_ringed_insect_in_view(tab)
    click_at(tab, ring(tab).middle)
    wait(1s)
  }

  expect closing_score(tab) == "3 of 30 points · no misses"
}

test "a ring that looking around has left out of view comes back with another hint, at no cost" {
  set_time_limit(120s)
  tab = open_walk(Journal(outlying), width: 390, height: 800)
  press(tab, "h h")
  saved = tab.stored(:local, "journal")
  turn(tab, 800, 390)
  look_around(tab, 0.0, 180.0)
  expect ring(tab).middle.y > 390.0
  press(tab, "h")
  expect 54.0 < ring(tab).middle.y < 332.0 and tab.stored(:local, "journal") == saved
}

// Once the window has turned, the same spot of the glass is far away in the window's own pixels.
test "a finger that's down as the window turns neither leans nor misses" {
  set_time_limit(120s)
  (journal, has_slid) = (each(tall, wide), each(false, true))
  tab = open_walk(journal, width: 390, height: 800)
  press(tab, "d")
  saved = tab.stored(:local, "journal")
  tab.finger_down(thicket_canvas, 20.0, 250.0)

  // The page hears of the finger before it paints another frame.
  tab.resize(800, 390)
  if has_slid { tab.finger_move(thicket_canvas, 250.0, 370.0) }
  tab.finger_up()
  wait(500ms)
  expect whereabouts(tab) == "You are one step right" and tab.stored(:local, "journal") == saved
  tab.finger_down(thicket_canvas, 20.0, 250.0)
  tab.finger_up()
  expect text_of(tab, ".advice") == "Only leaves. That costs 2."
}

test "the help says to look around, in a turned window alone" {
  tab = open_walk(tall, width: 800, height: 390)
  press(tab, "?")
  expect text_of(tab, ".turned-note").starts_with("This thicket runs past the edges of your window")
  turn(tab, 390, 800)
  expect tab.count(css(".help")) == 1 and tab.count(css(".turned-note")) == 0
}

test "only a turned window says that insects may be out of view, and to look around" {
  set_time_limit(120s)
  tab = open_walk(Journal(outlying), width: 800, height: 390)
  expect text_of(tab, ".caption h2") == "3 insects are hiding here."
  expect text_of(tab, ".caption .looking")
    == "Some may be out of view. To look around, drag with two fingers, or Shift-drag with a mouse."
  press(tab, "d")
  expect text_of(tab, ".advice") == "Point at any loose outline, or look around."

  upright = open_walk(Journal(outlying), width: 390, height: 800)
  expect text_of(upright, ".caption h2") == "You are looking straight at 3 insects."
  expect upright.count(css(".caption .looking")) == 0
  press(upright, "d")
  expect text_of(upright, ".advice") == "Point at any outline that comes loose."
}

test "turning after a hint keeps its insect in view, and adds no ring" {
  set_time_limit(120s)
  is_ringed = each(true, false)
  tab = open_walk(Journal(Plan { seed: 11, field: :tall, edition: :second }), width: 390)
  press(tab, if is_ringed { "h h" } else { "h" })
  turn(tab, 800, 390)
  if is_ringed {
    expect ring(tab).is_about(439.0, 286.0, 107.0)
  } else {
    expect tab.count(css(".hint-ring")) == 0
  }

  expect whereabouts(tab) == "You are three steps left, on tiptoe"
  click_at(tab, Vector { x: 439.0, y: 286.0 })
  expect text_of(tab, ".remaining") == "2 still hiding"
  expect text_of(tab, ".score") == "Score 1 · finds worth 3"
}

type Meanwhile = nothing | zooming | looking_away | stepping_off_and_back | opening_help

test "whatever was done at a hint's place, turning either way gives the hint's own view" {
  set_time_limit(120s)
  tab = open_walk(Journal(each(outlying, outlying_wide)), width: 390, height: 800)
  press(tab, "h h")
  var (width, height) = (390, 800)
  for meanwhile in Meanwhile.all.flat_map(it => [it, it]) {
    match meanwhile {
      :nothing => {}
      :zooming => press(tab, "z z z")
      :looking_away => {
        press(tab, "z")
        look_around(tab, 150.0, 150.0)
      }
      :stepping_off_and_back =>
        press(tab, if whereabouts(tab).contains("left") { "d a" } else { "a d" })
      :opening_help => press(tab, "z ?")
    }

    (saved, place) = (tab.stored(:local, "journal"), whereabouts(tab))
    (width, height) = (height, width)
    turn(tab, width, height)
    after_turning = ring(tab)
    if meanwhile == :opening_help { tab.press("escape") }
    expect text_of(tab, ".advice") == "The walking leaf is inside the ring."
    expect is_ringed_insect_in_view(tab)
    expect tab.stored(:local, "journal") == saved and whereabouts(tab) == place
    press(tab, "h")
    expect ring(tab) == after_turning
  }
}

test "a hinted insect stays in view as the window's edge is dragged from one shape to the other" {
  set_time_limit(120s)
  plan = each(outlying, outlying_wide)
  tab = open_walk(Journal(plan), width: 600, height: 600)
  press(tab, "h h")
  for long in [601, 700, 900, 1200] {
    if plan.field == :tall { turn(tab, long, 600) } else { turn(tab, 600, long) }
    expect is_ringed_insect_in_view(tab)
  }
}

test "a hint has no hold on turning once its place is left, or its insect is found" {
  set_time_limit(120s)
  tab = open_walk(Journal(outlying), width: 390, height: 800)
  press(tab, "h h")
  if each(true, false) { press(tab, "a") } else { click_at(tab, ring(tab).middle) }
  press(tab, "z")
  turn(tab, 800, 390)
  expect is_spent(tab, "Zoom out")
  press(tab, "z")
  turn(tab, 390, 800)
  expect not is_spent(tab, "Zoom out")
}
