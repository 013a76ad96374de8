import test_tabs { wait }
import ./helpers { click_at, drag, open_walk, press, text_of, wide_plan, with_finds }
import ./journal { Journal }
import ./plan { Plan }
import ./vector { Vector }

with test_tabs

const first = Plan { seed: 1 }

test "a glide back to the start ends exactly there" {
  tab = open_walk(Journal(first), is_still: false)
  tab.click("Step right")
  wait(1s)
  tab.click("Step left")
  wait(2s)
  click_at(tab, Vector { x: 640.0, y: 400.0 })
  expect text_of(tab, ".advice") == "From here they can't be seen at all. Lean first."
}

test "once all are found, the advice is to see them from the start" {
  tab = open_walk(with_finds(wide_plan, [0, 1, 2]))
  expect text_of(tab, ".remaining") == "All found" and text_of(tab, ".score") == "Score 30"
  expect text_of(tab, ".advice") == "They were in plain sight all along."
  press(tab, "d")
  expect text_of(tab, ".advice") == "Go back to the start to see where they all were."
  press(tab, "s")
  expect text_of(tab, ".advice") == "They were in plain sight all along."
}

test "the advice to lean first goes once the searcher has moved" {
  tab = open_walk(Journal(first))
  click_at(tab, Vector { x: 640.0, y: 400.0 })
  press(tab, "d")
  expect text_of(tab, ".advice") == "Point at any outline that comes loose."
}

test "however the searcher leaves the start, the page stops saying that nothing can be seen" {
  set_time_limit(120s)
  too_soon = "From here they can't be seen at all. Lean first."
  tab = open_walk(Journal(first))
  for key in [none, some("a"), some("d"), some("left"), some("up"), some("h")] {
    press(tab, "s")
    click_at(tab, Vector { x: 640.0, y: 400.0 })
    expect text_of(tab, ".advice") == too_soon
    if key is some(name) { tab.press(name) } else { drag(tab, 100.0, 0.0) }
    expect text_of(tab, ".advice") != too_soon
  }
}
