import test_tabs { BrowserTab, css, wait }
import ./helpers { aim_at, click_at, open_walk, text_of, thicket_canvas, whereabouts }
import ./journal { Journal }
import ./plan { Plan }
import ./vector { Vector }

with test_tabs

const card = css(".fresh-sketch")

// Once the katydid is found, a giant leaf insect is behind its card here.
const behind_card = Vector { x: 213.0, y: 189.0 }

fn find_katydid() -> BrowserTab {
  tab = open_walk(Journal(Plan { seed: 1, number: 3, field: :tall }), width: 390)
  tab.press("h")
  tab.press("h")
  wait(500ms)
  click_at(tab, Vector { x: 117.0, y: 376.0 })
  wait(1s)
  expect text_of(tab, ".fresh-sketch h3") == "Leaf katydid"
  expect text_of(tab, ".remaining") == "4 still hiding"
  tab
}

test "a click on a new sketch puts it away, and only the next finds the insect behind it" {
  set_time_limit(120s)
  tab = find_katydid()
  click_at(tab, behind_card)
  expect tab.count(card) == 0 and text_of(tab, ".remaining") == "4 still hiding"
  click_at(tab, behind_card)
  expect text_of(tab, ".advice") == "Giant leaf insect! It's in your sketchbook."
  expect text_of(tab, ".remaining") == "3 still hiding"
}

// Drags sideways, and returns where the map then draws the searcher's head.
fn head_after_drag(tab: BrowserTab, from: Vector, by: F64) -> Text? {
  tab.point_at(thicket_canvas, from.x, from.y)
  tab.pointer_down()
  tab.point_at(thicket_canvas, from.x + by, from.y)
  tab.pointer_up()
  wait(500ms)
  tab.attribute(css("circle.searcher"), "cx")
}

test "a drag that begins on a new sketch leans as far as any, and leaves it its five seconds" {
  set_time_limit(120s)
  by = each(60.0, -60.0)
  on_leaves = head_after_drag(find_katydid(), Vector { x: 100.0, y: 550.0 }, by)
  tab = find_katydid()

  // The hint has led to the last stone on the right, so only a drag to the left gets anywhere.
  expect (tab.attribute(css("circle.searcher"), "cx") != on_leaves) == (by < 0.0)
  expect head_after_drag(tab, behind_card, by) == on_leaves
  wait(3250ms)
  expect tab.count(card) == 1 and text_of(tab, ".remaining") == "4 still hiding"
  wait(500ms)
  expect tab.count(card) == 0
}

type Pointing = click | tap | enter | click_as_it_goes

fn point(tab: BrowserTab, how: Pointing, pixel: Vector) {
  match how {
    :click => click_at(tab, pixel)
    :tap => {
      tab.finger_down(thicket_canvas, pixel.x, pixel.y)
      tab.finger_up()
    }
    :enter => {
      aim_at(tab, pixel)
      tab.press("enter")
    }
    :click_as_it_goes => {
      wait(3900ms)
      tab.point_at(thicket_canvas, pixel.x, pixel.y)
      tab.pointer_down()
      wait(200ms)
      tab.pointer_up()
    }
  }
}

test "however a card is pointed at, it's put away and nothing else happens" {
  set_time_limit(120s)
  tab = find_katydid()
  (saved, place) = (tab.stored(:local, "journal"), whereabouts(tab))
  point(tab, each(:click, :tap, :enter, :click_as_it_goes), behind_card)
  expect tab.count(card) == 0 and tab.count(css(".ripple.find")) == 1
  expect tab.stored(:local, "journal") == saved and whereabouts(tab) == place
  expect not text_of(tab, ".advice").starts_with("Only leaves.")
}
