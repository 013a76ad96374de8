import json
import test_tabs { BrowserTab, css, wait }
import ./helpers {
  click_at, closing_score, drag, find_by_hint, nearly_done, old_journal, open_saved, press, reload,
  sketch_colors, text_of, whereabouts,
}
import ./journal { Journal }
import ./plan { Plan }
import ./stance { Stance }
import ./vector { Vector }

with test_tabs

const first_thicket = Plan { seed: 7, edition: :second }

// The first thicket, begun before there were scores, but with nothing found yet.
const unsearched = old_journal(first_thicket)

// The same, with a find from then.
const unscored = old_journal(
  first_thicket,
  finds: `{"perch":1,"seen_from":{"across":300,"rise":0},"was_hinted":false}`,
)

// Where each insect of the first thicket is, from one, two and three steps right.
table Hider | xs: [F64; 3]             | y: F64 {
  first     | [1127.0, 1093.0, 1058.0] | 588.0
  second    | [430.0, 391.0, 351.0]    | 292.0
  third     | [341.0, 304.0, 267.0]    | 563.0
}

fn find(tab: BrowserTab, hider: Hider, steps: Int) {
  click_at(tab, Vector { x: hider.xs[steps - 1], y: hider.y })
}

fn card_points(tab: BrowserTab) -> Text { text_of(tab, ".fresh-sketch .points") }

fn score(tab: BrowserTab) -> Text { text_of(tab, ".score") }

// This is only leaves from all three stones.
fn miss(tab: BrowserTab) { click_at(tab, Vector { x: 640.0, y: 300.0 }) }

fn walk_deeper(tab: BrowserTab) {
  wait(750ms)
  tab.click("Walk deeper")
  wait(1s)
}

test "pointing from the start, at a find, at its card or after the last find costs nothing" {
  set_time_limit(120s)
  tab = open_saved(unsearched)
  expect score(tab) == "Score 0 · finds worth 10"
  miss(tab)
  press(tab, "d")
  find(tab, :second, 1)
  find(tab, :second, 1)
  card = tab.bounding_box(css(".fresh-sketch .points"))
  click_at(tab, Vector { x: card.x + 5.0, y: card.y + 5.0 })
  expect score(tab) == "Score 10 · finds worth 10" and tab.count(css(".fresh-sketch")) == 0
  find(tab, :first, 1)
  find(tab, :third, 1)
  expect closing_score(tab) == "30 of 30 points · no misses" and tab.count(css(".drop")) == 0
  press(tab, "d d")
  miss(tab)
  expect text_of(tab, ".advice") == "Only leaves."
  expect closing_score(tab) == "30 of 30 points · no misses" and score(tab) == "Score 30"
}

test "each step lowers a find's worth, a miss costs 2, and the next thicket begins afresh" {
  set_time_limit(120s)
  tab = open_saved(unsearched)
  press(tab, "d")
  find(tab, :second, 1)
  expect card_points(tab) == "10 points"
  press(tab, "d")
  find(tab, :third, 2)
  miss(tab)
  expect card_points(tab) == "6 points" and score(tab) == "Score 14 · finds worth 6"
  expect text_of(tab, ".advice") == "Only leaves. That costs 2."
  press(tab, "b")
  expect text_of(tab, ".sketchbook .result") == "14 points so far · 1 miss"
  press(tab, "escape d")
  find(tab, :first, 3)
  expect card_points(tab) == "3 points" and closing_score(tab) == "17 of 30 points · 1 miss"
  wait(750ms)
  tab.click("Walk deeper")
  expect score(tab) == ""
  wait(1s)
  expect score(tab) == "Score 0 · finds worth 10"
  press(tab, "b")
  tab.click("Earlier page")
  wait(1s)
  expect text_of(tab, ".sketchbook .result") == "17 of 30 points · 1 miss"
  expect text_of(tab, ".sketch .points") == "3 points|10 points|6 points"
}

test "a lean counts to the nearest stone, and neither going back nor a reload undoes it" {
  set_time_limit(120s)
  tab = open_saved(unsearched)
  press(tab, "d")
  drag(tab, 80.0, 0.0)
  expect whereabouts(tab) == "You are one step right" and score(tab) == "Score 0 · finds worth 10"
  drag(tab, 20.0, 0.0)
  expect whereabouts(tab) == "You are two steps right" and score(tab) == "Score 0 · finds worth 6"
  press(tab, "s")
  reload(tab)
  expect score(tab) == "Score 0 · finds worth 6"
  press(tab, "d")
  find(tab, :second, 1)
  expect score(tab) == "Score 6 · finds worth 6"
  press(tab, "a a a a")
  expect whereabouts(tab) == "You are three steps left" and score(tab) == "Score 6 · finds worth 3"
}

test "crouching, tiptoe and zoom are free, and a held arrow counts" {
  set_time_limit(120s)
  tab = open_saved(unsearched)
  drag(tab, 0.0, 300.0)
  drag(tab, 0.0, -390.0)
  press(tab, "z z z")
  expect score(tab) == "Score 0 · finds worth 10"
  tab.key_down("left")
  wait(1s)
  expect score(tab) == "Score 0 · finds worth 6"
}

test "misses that take the score to 0 still count against later finds, after a reload too" {
  set_time_limit(120s)
  tab = open_saved(unsearched)
  press(tab, "d")
  for _ in 0..6 { miss(tab) }
  expect score(tab) == "Score 0 · finds worth 10"
  reload(tab)
  press(tab, "d")
  find(tab, :second, 1)
  expect score(tab) == "Score 0 · finds worth 10" and text_of(tab, ".remaining") == "2 still hiding"
  find(tab, :third, 1)
  expect score(tab) == "Score 8 · finds worth 10"
  find(tab, :first, 1)
  expect closing_score(tab) == "18 of 30 points · 6 misses"
}

test "two tabs share their misses, and how far either has been" {
  set_time_limit(120s)
  (one, other) = (open_saved(unsearched), open_saved(none))
  press(one, "d d")
  miss(one)
  press(other, "d")
  miss(other)
  find(other, :second, 1)
  for tab in [one, other] {
    expect score(tab) == "Score 2 · finds worth 6"
      and text_of(tab, ".remaining") == "2 still hiding"
  }
}

test "a tab that slept through the last find can't change the settled score" {
  set_time_limit(120s)
  tab = open_saved(unsearched)
  press(tab, "d")
  var finished = Journal(first_thicket)
  for perch in 0..3 {
    finished.record(first_thicket, perch, Stance { across: 300 })
  }

  tab.store(:local, "journal", json.encode(finished), is_heard: false)
  miss(tab)
  expect text_of(tab, ".advice") == "Only leaves."
  expect closing_score(tab) == "30 of 30 points · no misses"
}

test "a thicket that had a find before there were scores isn't scored, but the next is" {
  set_time_limit(120s)
  tab = open_saved(unscored)
  expect text_of(tab, ".remaining") == "2 still hiding" and score(tab) == "Not scored"
  expect tab.count(css(".drop, .drop-note")) == 0
  press(tab, "d")
  miss(tab)
  expect text_of(tab, ".advice") == "Only leaves."
  find(tab, :first, 1)
  find(tab, :third, 1)
  expect card_points(tab) == "Not scored" and closing_score(tab) == "Not scored"
  press(tab, "b")
  expect tab.texts(css(".sketchbook :is(.result, .points)")) == List.filled(4, "Not scored")
  press(tab, "escape")
  walk_deeper(tab)
  expect score(tab) == "Score 0 · finds worth 10"
}

test "a find from before there were scores has the pictures of one that's made there now" {
  set_time_limit(120s)
  old_tab = open_saved(unscored)
  press(old_tab, "b")
  old_colors = sketch_colors(old_tab, [1])
  tab = open_saved(unsearched)
  press(tab, "d")
  find(tab, :second, 1)
  press(tab, "b")
  expect sketch_colors(tab, [1]) == old_colors
}

test "a reload forgets neither a hint nor how far it led" {
  set_time_limit(120s)
  tab = open_saved(unsearched)
  press(tab, "h")
  expect whereabouts(tab).starts_with("You are three steps right")
  reload(tab)
  press(tab, "d")
  for hider in Hider.all { find(tab, hider, 1) }
  expect closing_score(tab) == "7 of 30 points · no misses"
  press(tab, "b")
  expect text_of(tab, ".sketch .points") == "1 point|3 points|3 points"
  expect tab.texts(css(".field-note")).map(it => it.contains("with a hint")) == [true, false, false]
}

test "a move counts as soon as it's asked for, though the view never gets there" {
  set_time_limit(120s)
  tab = open_saved(unsearched, is_still: false)
  press(tab, "a a d d d")
  wait(2s)
  find(tab, :second, 1)
  expect card_points(tab) == "6 points"
}

test "a tab that slept through a hint or a find shows the points that were saved" {
  set_time_limit(120s)
  tab = open_saved(unsearched)
  press(tab, "d")
  var unheard = Journal(first_thicket)
  unheard.note_move(first_thicket, Stance { across: -600 })
  unheard.record(first_thicket, 1, Stance { across: 300 })
  unheard.note_hint(first_thicket, 2)
  for (hider, points) in [(Hider.second, "6 points"), (Hider.third, "1 point")] {
    tab.store(:local, "journal", json.encode(Journal(first_thicket)))
    tab.store(:local, "journal", json.encode(unheard), is_heard: false)
    find(tab, hider, 1)
    expect card_points(tab) == points
  }
}

test "a move, a hint or a miss in a tab that slept through a walk costs nothing in the new thicket" {
  set_time_limit(120s)
  tab = open_saved(unsearched)
  press(tab, "d")
  moved_on = json.encode(Journal(Plan { ..first_thicket, number: 2 }))
  tab.store(:local, "journal", moved_on, is_heard: false)
  if each(some("d"), some("h"), none) is some(key) { tab.press(key) } else { miss(tab) }
  wait(500ms)
  expect text_of(tab, ".remaining") == "4 still hiding"
  expect tab.stored(:local, "journal") == some(moved_on)
}

fn x_on_map(tab: BrowserTab, selector: Str) -> F64 {
  tab.attribute(css(selector), "x1")?.to_float() else panic("it isn't on the map")
}

test "the worth drops just where the map's post is, on either side, and the post moves on" {
  set_time_limit(120s)
  (key, side, post) =
    each(("a", -1.0, ".drop:first-of-type line"), ("d", 1.0, ".drop:last-of-type line"))
  tab = open_saved(unsearched)
  for (worth, next, steps) in [(10, 6, 2), (6, 3, 3)] {
    expect text_of(tab, ".drop text") == "{next}|{next}"
    expect text_of(tab, ".drop-note")
      == "Finds drop to {next} points at {steps} steps, on either side."
    post_x = x_on_map(tab, post)
    tab.press(key)
    drag(tab, side * 83.0, 0.0)
    expect (x_on_map(tab, "line.searcher") - post_x) * side < 0.0
    expect score(tab) == "Score 0 · finds worth {worth}"
    tab.press("s")
    for _ in 1..steps { tab.press(key) }
    drag(tab, side * 85.0, 0.0)
    expect (x_on_map(tab, "line.searcher") - post_x) * side > 0.0
    expect score(tab) == "Score 0 · finds worth {next}"
  }

  expect tab.count(css(".drop, .drop-note")) == 0
}

fn finish_by_hints(tab: BrowserTab) {
  while text_of(tab, ".remaining") != "All found" { find_by_hint(tab) }
}

fn walk_by_hints(tab: BrowserTab) {
  for number in 1..=7 {
    if number > 1 { walk_deeper(tab) }
    expect tab.count(css(".walk-total")) == 0
    finish_by_hints(tab)
    expect tab.is_visible("Start a new walk") == (number == 7)
  }
}

fn walk_total(tab: BrowserTab) -> Text { text_of(tab, ".walk-total :is(li, p)") }

fn book_score(tab: BrowserTab) -> Text {
  tab.press("b")
  words = text_of(tab, ".walk-score")
  tab.press("escape")
  words
}

test "a first walk's total is the best, after a reload, a later thicket and a new walk too" {
  set_time_limit(300s)
  tab = open_saved(unsearched)
  expect book_score(tab) == "This walk: 0 so far"
  walk_by_hints(tab)
  expect walk_total(tab) == "3|4|5|5|6|6|6|This walk: 35 of 350|A new best!"
  reload(tab)
  expect walk_total(tab) == "3|4|5|5|6|6|6|This walk: 35 of 350|A new best!"
  walk_deeper(tab)
  finish_by_hints(tab)
  expect closing_score(tab) == "6 of 60 points · no misses" and walk_total(tab) == ""
  expect book_score(tab) == "This walk: 35 of 350 · Your best: 35"
  tab.press("b")
  tab.click("Start a new walk")
  tab.click("Start over")
  reload(tab)
  expect book_score(tab) == "This walk: 0 so far · Your best: 35"
}

test "a walk with an unscored thicket gets no total, and sets no best" {
  set_time_limit(300s)
  tab = open_saved(unscored)
  walk_by_hints(tab)
  expect closing_score(tab) == "6 of 60 points · no misses"
  expect walk_total(tab) == "No total for this walk, since a thicket has no score."
  expect book_score(tab) == "No total for this walk" and tab.stored(:local, "best") is none
}

test "only a higher total is a new best, even in a tab that slept through the last" {
  set_time_limit(120s)
  (best, misses, card, kept) = each(
    (35, 0, "3|4|5|5|6|6|6|This walk: 35 of 350|Your best: 35", 35),
    (35, 2, "0|4|5|5|6|6|6|This walk: 32 of 350|Your best: 35", 35),
    (34, 0, "3|4|5|5|6|6|6|This walk: 35 of 350|A new best!", 35),
  )

  tab = open_saved(nearly_done(first_misses: misses))
  tab.store(:local, "best", "\{\"total\":{best}}", is_heard: false)
  find_by_hint(tab)
  expect walk_total(tab) == card
  reload(tab)
  expect walk_total(tab) == card and tab.stored(:local, "best") == some("\{\"total\":{kept}}")
}

test "the last card asks before a new walk, and an arrow that was held doesn't lean in that" {
  set_time_limit(120s)
  tab = open_saved(nearly_done())
  expect book_score(tab) == "This walk: 34 so far"
  find_by_hint(tab)
  wait(750ms)
  tab.click("Start a new walk")
  tab.click("Cancel")
  expect walk_total(tab).ends_with("A new best!")
  tab.key_down("left")
  tab.click("Start a new walk")
  tab.key_up("left")
  tab.click("Start over")
  wait(2s)
  expect score(tab) == "Score 0 · finds worth 10"
  expect book_score(tab) == "This walk: 0 so far · Your best: 35"
}

test "a best is saved at once, and outlasts a damaged journal" {
  set_time_limit(120s)
  tab = open_saved(nearly_done())
  find_by_hint(tab)
  tab.store(:local, "journal", `{"current":`, is_heard: false)
  reload(tab)
  expect book_score(tab) == "This walk: 0 so far · Your best: 35"
}

test "a best that couldn't be saved is shown, and is saved before its walk is abandoned" {
  set_time_limit(120s)
  tab = open_saved(nearly_done())
  tab.set_storage_full(true)
  find_by_hint(tab)
  expect book_score(tab) == "This walk: 35 of 350 · Your best: 35"
  tab.set_storage_full(false)
  tab.press_in("Start a new walk", "enter")
  tab.click("Start over")
  reload(tab)
  expect book_score(tab) == "This walk: 0 so far · Your best: 35"
}

test "the last card fits the clearing of every screen" {
  set_time_limit(120s)
  tab = open_saved(nearly_done())
  tab.store(:local, "best", each(none, some(`{"total":350}`)))
  find_by_hint(tab)
  for (width, height) in [(1280, 800), (390, 700), (320, 568), (844, 340), (640, 320), (568, 280)] {
    tab.resize(width, height)
    (card, clearing) = (tab.bounding_box(css(".farewell")), tab.bounding_box(css("#clearing")))
    expect card.x >= 0.0 and card.x + card.width <= F64(width)
    expect card.y >= clearing.y and card.y + card.height <= clearing.y + clearing.height
    expect not tab.overflows_horizontally(css(".farewell, .walk-total, .walk-total li"))
  }
}

test "the help explains scoring, and the first caption has a word on it that fits every screen" {
  set_time_limit(120s)
  tab = open_saved(unsearched)
  expect text_of(tab, ".caption p").ends_with("loose. The less you stray, the more you score.")
  for (width, height) in [(1280, 800), (320, 568), (844, 340), (667, 375), (640, 320), (568, 280)] {
    tab.resize(width, height)
    expect tab.bounding_box(css(".caption")).y >= tab.bounding_box(css("#clearing")).y
  }

  tab.press("?")
  expect tab.bounding_box(css(".help h2")).y >= 0.0
  expect tab.texts(css(".scoring dd")) == [
    "10 points",
    "6 points",
    "3 points",
    "1 point, and the steps that it walks you count",
    "Pointing at only leaves costs 2, except from the start",
  ]
}
