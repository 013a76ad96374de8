import json
import test_tabs { BrowserTab, css, open_blank_tab, wait }
import ./helpers { text_of, whereabouts }
import ./stance { start }

with test_tabs

const pushing_on = "Pushing on through the leaves…"

// Opens the page on a phone, and lets no time pass.
fn open_saved(text: Str?, width: Int = 390, height: Int = 800) -> BrowserTab {
  tab = open_blank_tab()
  tab.resize(width, height)
  tab.set_reduced_motion(true)
  tab.store(:local, "journal", text)
  tab.visit("/")
  tab.set_frame_rate(4)
  tab
}

const ridge = `{"earlier":[],"current":{"plan":{"seed":7,"number":5,"field":"tall"},"finds":[]}}`

test "the page says that it's pushing on as it opens, and a key then uses no hint" {
  set_time_limit(120s)
  tab = open_saved(ridge)
  expect tab.is_visible(pushing_on)
  tab.press("h")
  wait(1s)
  expect not tab.is_visible(pushing_on) and whereabouts(tab) == "You are at the start"
  expect text_of(tab, ".remaining") == "6 still hiding"
  tab.press("h")
  expect text_of(tab, ".advice") == "One hooded mantis is in clear view from here."
}

type Wait = opening | reloading | walking_on | new_walk | other_tabs_walk

// Leaves the page waiting for a thicket that has all of its insects still to find.
fn begin_wait(kind: Wait) -> BrowserTab {
  finds = List.filled_by(3, perch => Find { perch, seen_from: start })
  fresh = json.encode(Journal(Plan { seed: 2 }))
  finished = json.encode(Journal { current: journal.Page { plan: Plan { seed: 1 }, finds } })
  tab = open_saved(if kind is :opening | :reloading { fresh } else { finished })
  if kind != :opening { wait(1s) }
  match kind {
    :opening => {}
    :reloading => tab.reload()
    :walking_on => tab.click("Walk deeper")
    :new_walk => {
      tab.press("b")
      tab.click("Start a new walk")
      tab.click("Start over")
      tab.press("escape")
    }
    :other_tabs_walk => tab.store(:local, "journal", fresh)
  }

  tab
}

test "in any wait the page says so, and nothing that's pressed counts, then or afterwards" {
  set_time_limit(120s)
  tab = begin_wait(each(:opening, :reloading, :walking_on, :new_walk, :other_tabs_walk))
  bulb = tab.bounding_box(css("button[aria-label=Hint]"))
  expect tab.is_visible(pushing_on) and tab.count(css(".remaining")) == 0

  for key in ["d", "h", "h", "right", "z", "shift+up", "enter"] { tab.press(key) }
  for (x, y) in [(195.0, 400.0), (bulb.x + 10.0, bulb.y + 10.0)] {
    tab.point_at(css("main"), x, y)
    tab.pointer_down()
    tab.pointer_up()
  }

  // These are still down when the thicket comes.
  tab.pointer_down()
  tab.key_down("h")
  expect tab.is_visible(pushing_on)
  wait(2s)
  tab.key_repeat("h")
  tab.key_up("h")
  tab.pointer_up()

  expect text_of(tab, ".advice") == "Drag to lean, or step sideways."
  expect tab.count(css(".caption")) == 1 and tab.count(css(".found, .ripple, .aim")) == 0
  tab.press("h")
  expect text_of(tab, ".advice").ends_with(" is in clear view from here.")
}
