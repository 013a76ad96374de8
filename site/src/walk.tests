import json
import test_tabs { BrowserTab, css, open_blank_tab, wait }
import ./helpers { text_of, whereabouts }

with test_tabs

const pushing_on = "Pushing on through the leaves…"

// Opens the page on a phone, and lets no time pass.
fn open_saved(text: Str?, width: Int = 390, height: Int = 800) -> BrowserTab {
  tab = open_blank_tab()
  tab.resize(width, height)
  tab.set_reduced_motion(true)
  tab.store(:local, "journal", text)
  tab.visit("/")
  tab.set_frame_rate(4)
  tab
}

const ridge = `{"earlier":[],"current":{"plan":{"seed":7,"number":5,"field":"tall"},"finds":[]}}`

test "the page says that it's pushing on as it opens, and a key then uses no hint" {
  set_time_limit(120s)
  tab = open_saved(ridge)
  expect tab.is_visible(pushing_on)
  tab.press("h")
  wait(1s)
  expect not tab.is_visible(pushing_on) and whereabouts(tab) == "You are at the start"
  expect text_of(tab, ".remaining") == "6 still hiding"
  tab.press("h")
  expect text_of(tab, ".advice") == "One hooded mantis is in clear view from here."
}
