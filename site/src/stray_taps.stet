// Keeps the taps that make a search's last find from pressing the closing card, whose buttons may
// come up right under the finger. There are two ways that they could.
//
// 1. A browser follows a tap with a click, on whatever is there by then. So the thicket has it send
//    none, by `cancel_click`.
// 2. The second half of a double tap is a real press on the card. So `note_find` and `note_press`
//    keep the two times, and each button asks `is_meant`. That goes by when the press began, so
//    holding it makes no difference.
import browser

must only panic explicitly

// A press that begins within this many milliseconds of a find may be the rest of a double tap.
const double_tap_time = 500.0

// When this tab made its latest find, and when a press on the card began, by the clock that events
// use. A card that's there on opening, or that another tab has brought up, has no find to wait for.
var found_at: F64? = none
var pressed_at: F64? = none

pub fn cancel_click(touch_end: BasicEvent) { touch_end.prevent_default() }

pub fn note_find() { @found_at = window.performance.now() }

pub fn note_press(press: PointerEvent) { @pressed_at = press.time_stamp }

// A key's click has no count, and never has to wait.
pub fn is_meant(click: PointerEvent) -> Bool {
  began = @pressed_at.take() else click.time_stamp
  is_too_soon = @found_at is some(found) and began <= found + double_tap_time
  click.click_count == 0 or not is_too_soon
}
