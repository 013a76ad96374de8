import json
import test_tabs { BrowserTab, css, wait }
import ./helpers {
  aim_at, click_at, drag, is_inside, open_walk, press, tall_plan, text_of, thicket_canvas,
  whereabouts, wide_plan,
}
import ./journal { Find, Journal, Page }
import ./plan { Plan }
import ./vector { Vector }

with test_tabs

const card = css(".fresh-sketch")

// Once the katydid is found, a giant leaf insect is behind its card here.
const behind_card = Vector { x: 213.0, y: 189.0 }

fn find_katydid() -> BrowserTab {
  tab = open_walk(Journal(Plan { seed: 1, number: 3, field: :tall }), width: 390)
  press(tab, "h h")
  click_at(tab, Vector { x: 117.0, y: 376.0 })
  wait(1s)
  expect text_of(tab, ".fresh-sketch h3") == "Leaf katydid"
  expect text_of(tab, ".remaining") == "4 still hiding"
  tab
}

test "a new sketch's card goes in the corner that's further from its insect" {
  set_time_limit(120s)
  tab = open_walk(Journal(wide_plan))
  for (x, y, left) in [(680.0, 419.0, 20.0), (499.0, 274.0, 920.0)] {
    press(tab, "h h")
    click_at(tab, Vector { x, y })
    box = tab.bounding_box(card)
    expect (box.x - left).abs() <= 2.0 and (box.y - 76.0).abs() <= 2.0
  }
}

test "a click on a new sketch puts it away, and only the next finds the insect behind it" {
  set_time_limit(120s)
  tab = find_katydid()
  click_at(tab, behind_card)
  expect tab.count(card) == 0 and text_of(tab, ".remaining") == "4 still hiding"
  click_at(tab, behind_card)
  expect text_of(tab, ".advice") == "Giant leaf insect! It's in your sketchbook."
  expect text_of(tab, ".remaining") == "3 still hiding"
}

// Drags sideways, and returns where the map then draws the searcher's head.
fn head_after_drag(tab: BrowserTab, from: Vector, by: F64) -> Text? {
  drag(tab, by, 0.0, from: from)
  tab.attribute(css("circle.searcher"), "cx")
}

test "a drag that begins on a new sketch leans as far as any, and leaves it its five seconds" {
  set_time_limit(120s)
  by = each(60.0, -60.0)
  on_leaves = head_after_drag(find_katydid(), Vector { x: 100.0, y: 550.0 }, by)
  tab = find_katydid()

  // The hint has led to the last stone on the right, so only a drag to the left gets anywhere.
  expect (tab.attribute(css("circle.searcher"), "cx") != on_leaves) == (by < 0.0)
  expect head_after_drag(tab, behind_card, by) == on_leaves
  wait(3250ms)
  expect tab.count(card) == 1 and text_of(tab, ".remaining") == "4 still hiding"
  wait(500ms)
  expect tab.count(card) == 0
}

type Pointing = click | tap | enter | click_as_it_goes

fn point(tab: BrowserTab, how: Pointing, pixel: Vector) {
  match how {
    :click => click_at(tab, pixel)
    :tap => {
      tab.finger_down(thicket_canvas, pixel.x, pixel.y)
      tab.finger_up()
    }
    :enter => {
      aim_at(tab, pixel)
      tab.press("enter")
    }
    :click_as_it_goes => {
      wait(3900ms)
      tab.point_at(thicket_canvas, pixel.x, pixel.y)
      tab.pointer_down()
      wait(200ms)
      tab.pointer_up()
    }
  }
}

test "however a card is pointed at, it's put away and nothing else happens" {
  set_time_limit(120s)
  tab = find_katydid()
  (saved, place) = (tab.stored(:local, "journal"), whereabouts(tab))
  point(tab, each(:click, :tap, :enter, :click_as_it_goes), behind_card)
  expect tab.count(card) == 0 and tab.count(css(".ripple.find")) == 1
  expect tab.stored(:local, "journal") == saved and whereabouts(tab) == place
  expect not text_of(tab, ".advice").starts_with("Only leaves.")
}

// This thicket asks six insects to compare 28 perches. One finds only 21, and another finds none
// that's fair.
test "the caption and the count tell of the insects that really came" {
  set_time_limit(120s)
  plan = Plan { seed: 309, number: 5, field: :tall }
  tab = open_walk(Journal(plan))
  expect tab.is_visible("5 insects are hiding here.")
  expect tab.is_visible("Each had 21 to 28 perches to choose from, and chose to blend in.")
  expect text_of(tab, ".remaining") == "5 still hiding"
    and tab.count(css(".tally .silhouette")) == 5

  // Another tab finds those five, and the walk doesn't wait for a sixth.
  finds = List.filled_by(5, perch => Find { perch, seen_from: start })
  tab.store(:local, "journal", json.encode(Journal { current: Page { plan, finds } }))
  tab.click("Walk deeper")
  wait(1s)
  expect text_of(tab, ".place p") == "Thicket 6 · Guava grove at sunrise"
}

const looking_words =
  "Some may be out of view. To look around, drag with two fingers, or Shift-drag with a mouse."

// Windows that are turned for each field, down to 320 pixels wide and 280 high.
const on_side: List<(Int, Int)> = [
  (1280, 800), (800, 390), (844, 340), (721, 280), (667, 375), (640, 320), (568, 280), (540, 400),
  (480, 320), (400, 280), (320, 280),
]

const upright: List<(Int, Int)> = [
  (768, 1024), (390, 800), (320, 568), (320, 480), (320, 420), (320, 380), (320, 321),
]

fn are_inside(tab: BrowserTab, inner: Str, outer: Str) -> Bool {
  around = tab.bounding_box(css(outer))
  tab.bounding_boxes(css(inner)).all(box => is_inside(box, around))
}

// Every insect of tall_plan is in view at 800 by 390, and the thicket of seed 309 is one short.
test "in every turned window, any thicket's caption and advice say to look around, and fit" {
  set_time_limit(120s)
  (plan, count) = each(
    (tall_plan, 3),
    (Plan { seed: 309, number: 5, field: :tall }, 5),
    (wide_plan, 3),
    (Plan { ..wide_plan, number: 2 }, 4),
  )

  sizes = if plan.field == :tall { on_side } else { upright }
  tab = open_walk(Journal(plan), width: 600, height: 600)
  expect text_of(tab, ".caption h2") == "You are looking straight at {count} insects."
  usual_words = text_of(tab, ".caption p")
  for (width, height) in sizes {
    tab.resize(width, height)
    wait(250ms)
    expect text_of(tab, ".caption h2") == "{count} insects are hiding here."
    expect are_inside(tab, ".caption", "#clearing") and are_inside(tab, ".caption > *", ".caption")

    // Only a window that's both narrow and low goes without the usual words.
    words = tab.texts(css(".caption p"))
    expect words == [looking_words, usual_words]
      or (width < 568 and height < 568 and words == [looking_words])
  }

  tab.press("d")
  for (width, height) in sizes {
    tab.resize(width, height)
    wait(250ms)
    expect text_of(tab, ".advice") == "Point at any loose outline, or look around."
    expect are_inside(tab, ".advice, .controls", "main > footer")
  }
}
