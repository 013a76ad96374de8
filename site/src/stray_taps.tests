import test_tabs { BrowserTab, becomes_true, css, wait }
import ./helpers {
  closing_score, find_by_hint, nearly_done, open_saved, open_walk, press, text_of, with_finds,
}
import ./plan { Plan }

with test_tabs

// A tap at (232, 660) then finds the last insect, and "Walk deeper" comes up under the finger.
fn open_on_last_insect() -> BrowserTab {
  tab = open_walk(with_finds(Plan { seed: 11, field: :tall, edition: :second }, [1, 2]))
  tab.resize(390, 800)
  press(tab, "h")
  tab
}

// This goes to whatever is there.
fn tap_at(tab: BrowserTab, x: F64, y: F64) {
  tab.finger_down(css("main"), x, y)
  tab.finger_up()
}

test "the tap that makes the last find doesn't also press the button that comes up under it" {
  set_time_limit(120s)
  tab = open_on_last_insect()
  tap_at(tab, 232.0, 660.0)
  wait(1s)
  expect closing_score(tab) == "21 of 30 points · no misses"
  button = tab.bounding_box("Walk deeper")
  expect button.x < 232.0 < button.x + button.width and button.y < 660.0 < button.y + button.height
  tab.tap("Walk deeper")
  wait(1s)
  expect text_of(tab, ".remaining") == "4 still hiding"
}

test "a double tap on the last insect doesn't skip the closing card" {
  set_time_limit(120s)
  tab = open_on_last_insect()
  tap_at(tab, 232.0, 660.0)
  wait(150ms)
  tap_at(tab, 232.0, 660.0)
  expect closing_score(tab) == "21 of 30 points · no misses"
  wait(1s)
  expect text_of(tab, ".place p").starts_with("Thicket 1 ")
  tap_at(tab, 232.0, 660.0)
  wait(1s)
  expect text_of(tab, ".place p").starts_with("Thicket 2 ")
}

fn hold(tab: BrowserTab, button: Str, time: Duration, is_finger: Bool) {
  if is_finger {
    tab.finger_down(button, 20.0, 10.0)
    wait(time)
    tab.finger_up()
  } else {
    tab.point_at(button, 20.0, 10.0)
    tab.pointer_down()
    wait(time)
    tab.pointer_up()
  }
}

// Another tab puts the last insect back, so that it can be found again.
fn find_last_again(tab: BrowserTab) {
  tab.store(:local, "journal", nearly_done())
  find_by_hint(tab)
}

test "a press on the closing card counts just if it begins over half a second after the last find" {
  set_time_limit(120s)
  is_finger = each(true, false)
  tab = open_saved(nearly_done())
  for button in ["Walk deeper", "Start a new walk"] {
    for (delay, held) in [(0ms, 0ms), (490ms, 0ms), (490ms, 300ms)] {
      find_last_again(tab)
      wait(delay)
      hold(tab, button, held, is_finger)
      wait(1s)
      expect text_of(tab, ".remaining") == "All found" and not tab.is_visible("Start over")
    }
  }

  find_last_again(tab)
  wait(510ms)
  hold(tab, "Start a new walk", 0ms, is_finger)
  tab.click("Cancel")
  hold(tab, "Walk deeper", 0ms, is_finger)
  expect text_of(tab, ".advice") == "Pushing on through the leaves…"
}

test "the closing card takes a key at once, and a tap as soon as the page opens on it" {
  set_time_limit(120s)
  tab = open_on_last_insect()
  tap_at(tab, 232.0, 660.0)
  tap_at(tab, 232.0, 660.0)
  if each(true, false) {
    tab.press_in("Walk deeper", "enter")
  } else {
    tab.reload()
    expect becomes_true(400ms, () => tab.is_visible("Walk deeper"))
    tab.tap("Walk deeper")
  }

  expect text_of(tab, ".advice") == "Pushing on through the leaves…"
}
