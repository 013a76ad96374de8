import json
import test_tabs { BrowserTab, css, open_blank_tab, wait }
import ./helpers { click_at, drag, text_of, whereabouts }
import ./journal { Journal, Page }
import ./plan { Plan }
import ./stance { Stance }
import ./vector { Vector }

with test_tabs

const seventh_seed = Plan { seed: 7, edition: :second }

// A journal as the page wrote it before there were scores.
fn old_journal(finds: Str = "") -> Text {
  `{"earlier":[],"current":{"plan":{"seed":7,"number":1,"field":"wide","edition":"second"},`
    + `"finds":[`
    + finds
    + "]}}"
}

const old_find = `{"perch":1,"seen_from":{"across":300,"rise":0},"was_hinted":false}`

// With no journal, this opens whatever is saved.
fn open(journal: Str? = old_journal(), is_still: Bool = true) -> BrowserTab {
  tab = open_blank_tab()
  tab.set_reduced_motion(is_still)
  if journal is not none { tab.store(:local, "journal", journal) }
  tab.visit("/")
  tab.set_frame_rate(4)
  wait(1s)
  tab
}

fn reload(tab: BrowserTab) {
  tab.reload()
  wait(1s)
}

fn press(tab: BrowserTab, keys: Str) {
  for key in keys.split(' ') { tab.press(key) }
  wait(500ms)
}

// Where each insect of that thicket is, from one, two and three steps right.
table Hider | xs: [F64; 3]             | y: F64 {
  first     | [1127.0, 1093.0, 1058.0] | 588.0
  second    | [430.0, 391.0, 351.0]    | 292.0
  third     | [341.0, 304.0, 267.0]    | 563.0
}

fn find(tab: BrowserTab, hider: Hider, steps: Int) {
  click_at(tab, Vector { x: hider.xs[steps - 1], y: hider.y })
}

fn card_points(tab: BrowserTab) -> Text { text_of(tab, ".fresh-sketch .points") }

test "a find is worth less for each step that has been taken, and keeps its points" {
  set_time_limit(120s)
  tab = open()
  for (steps, hider, points) in [(1, Hider.second, 10), (2, Hider.third, 6), (3, Hider.first, 3)] {
    press(tab, "d")
    find(tab, hider, steps)
    expect card_points(tab) == "{points} points"
  }

  reload(tab)
  press(tab, "b")
  expect text_of(tab, ".sketch .points") == "3 points|10 points|6 points"
}

test "a reload forgets neither a hint nor how far it led" {
  set_time_limit(120s)
  tab = open()
  press(tab, "h")
  expect whereabouts(tab).starts_with("You are three steps right")
  reload(tab)
  press(tab, "d")
  for hider in Hider.all { find(tab, hider, 1) }
  press(tab, "b")
  expect text_of(tab, ".sketch .points") == "1 point|3 points|3 points"
  expect tab.texts(css(".field-note")).map(it => it.contains("with a hint")) == [true, false, false]
}

test "a move counts as soon as it's asked for, though the view never gets there" {
  set_time_limit(120s)
  tab = open(is_still: false)
  press(tab, "a a d d d")
  wait(2s)
  find(tab, :second, 1)
  expect card_points(tab) == "6 points"
}

test "a tab that slept through a hint or a find shows the points that were saved" {
  set_time_limit(120s)
  tab = open()
  press(tab, "d")
  var unheard = Journal(seventh_seed)
  unheard.note_move(seventh_seed, Stance { across: -600 })
  unheard.record(seventh_seed, 1, Stance { across: 300 })
  unheard.note_hint(seventh_seed, 2)
  for (hider, points) in [(Hider.second, "6 points"), (Hider.third, "1 point")] {
    tab.store(:local, "journal", json.encode(Journal(seventh_seed)))
    tab.store(:local, "journal", json.encode(unheard), is_heard: false)
    find(tab, hider, 1)
    expect card_points(tab) == points
  }
}

test "a move or a hint in a tab that slept through a walk costs nothing in the new thicket" {
  set_time_limit(120s)
  tab = open()
  press(tab, "d")
  moved_on = json.encode(Journal(Plan { ..seventh_seed, number: 2 }))
  tab.store(:local, "journal", moved_on, is_heard: false)
  press(tab, each("d", "h"))
  expect text_of(tab, ".remaining") == "4 still hiding"
  expect tab.stored(:local, "journal") == some(moved_on)
}
