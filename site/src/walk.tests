// The saved walk: old journals, waiting for a thicket, other tabs, and journals that are damaged.
import json
import test_tabs { BrowserTab, css, wait }
import ./helpers {
  begin_opening, click_at, find_by_hint, find_insect, lean_to, old_journal, open_saved, open_walk,
  pixel_of, reload, ring_next, sketch_colors, text_of, whereabouts,
}
import ./journal { Find, Page }
import ./perch { Perch }
import ./plan { Number }
import ./stance { start }
import ./vector { Vector }

with test_tabs

const first = Plan { seed: 1 }
const waiting_words = "Pushing on through the leaves…"

// A tall thicket, as the page saved it before there were editions.
fn old_tall(seed: u32, number: Number) -> Text { old_journal(Plan { seed, number, field: :tall }) }

test "an old ridge keeps its insects" {
  set_time_limit(120s)
  tab = open_saved(old_tall(7, 5), width: 390)
  expect (ring_next(tab).middle - Vector { x: 105.0, y: 212.0 }).length() < 1.5
  expect whereabouts(tab) == "You are one step left, on tiptoe"
  expect text_of(tab, ".advice") == "The hooded mantis is inside the ring."
}

test "an old ridge keeps its sketches once the searcher has walked on" {
  set_time_limit(120s)
  tab = open_saved(old_tall(17, 10), width: 390)
  expect (ring_next(tab).middle - Vector { x: 78.0, y: 294.0 }).length() < 1.5
  expect whereabouts(tab) == "You are two steps right, crouching"
  expect text_of(tab, ".advice") == "The hooded mantis is inside the ring."
  for _ in 0..6 { find_by_hint(tab) }
  tab.press("b")
  before = sketch_colors(tab, [0, 1, 2, 3, 4, 5])
  tab.press("escape")
  tab.click("Walk deeper")
  wait(1s)
  tab.press("b")
  tab.click("Earlier page")
  expect text_of(tab, ".place p") == "Thicket 11 · Guava grove at sunrise"
  expect sketch_colors(tab, [0, 1, 2, 3, 4, 5]) == before
}

test "walking on from an old thicket begins a new one, whose insects stay put after a reload" {
  set_time_limit(120s)
  tab = open_saved(old_tall(7, 4), width: 390)
  for _ in 0..5 { find_by_hint(tab) }
  wait(1s)
  tab.click("Walk deeper")
  wait(1s)
  expect text_of(tab, ".place p") == "Thicket 5 · Moonlit ridge"
  for i, it in Hideout.grow(Plan { seed: 7, number: 5, field: :tall, edition: :second }).perches {
    expect text_of(tab, ".remaining") == "{6 - i} still hiding"
    middle = ring_next(tab).middle
    expect (middle - pixel_of(tab, it.insect.still_middle(it.giveaway), field: :tall)).length()
      < 1.0
    click_at(tab, middle)
    if i == 0 { reload(tab) }
  }
}

test "the page says that it's pushing on as it opens, and a key then uses no hint" {
  set_time_limit(120s)
  tab = begin_opening(old_tall(7, 5), width: 390)
  tab.set_frame_rate(4)
  expect tab.is_visible(waiting_words)
  tab.press("h")
  wait(1s)
  expect not tab.is_visible(waiting_words) and whereabouts(tab) == "You are at the start"
  expect text_of(tab, ".remaining") == "6 still hiding"
  tab.press("h")
  expect text_of(tab, ".advice") == "One hooded mantis is in clear view from here."
}

type Wait = opening | reloading | walking_on | new_walk | other_tabs_walk

// Leaves the page waiting for a thicket that has all of its insects still to find.
fn begin_wait(kind: Wait) -> BrowserTab {
  finds = List.filled_by(3, perch => Find { perch, seen_from: start })
  fresh = json.encode(Journal(Plan { seed: 2 }))
  finished = json.encode(Journal { current: Page { plan: first, finds } })
  tab = begin_opening(if kind is :opening | :reloading { fresh } else { finished }, width: 390)
  tab.set_frame_rate(4)
  if kind != :opening { wait(1s) }
  match kind {
    :opening => {}
    :reloading => tab.reload()
    :walking_on => tab.click("Walk deeper")
    :new_walk => {
      tab.press("b")
      tab.click("Start a new walk")
      tab.click("Start over")
      tab.press("escape")
    }
    :other_tabs_walk => tab.store(:local, "journal", fresh)
  }

  tab
}

test "in any wait the page says so, and nothing that's pressed counts, then or afterwards" {
  set_time_limit(120s)
  tab = begin_wait(each(:opening, :reloading, :walking_on, :new_walk, :other_tabs_walk))
  bulb = tab.bounding_box(css("button[aria-label=Hint]"))
  expect tab.is_visible(waiting_words) and text_of(tab, ".remaining") == ""

  for key in ["d", "h", "h", "right", "z", "shift+up", "enter"] { tab.press(key) }
  for (x, y) in [(195.0, 400.0), (bulb.x + 10.0, bulb.y + 10.0)] {
    tab.point_at(css("main"), x, y)
    tab.pointer_down()
    tab.pointer_up()
  }

  // These are still down when the thicket comes.
  tab.pointer_down()
  tab.key_down("h")
  expect tab.is_visible(waiting_words)
  wait(2s)
  tab.key_repeat("h")
  tab.key_up("h")
  tab.pointer_up()

  expect text_of(tab, ".advice") == "Drag to lean, or step sideways."
  expect tab.count(css(".caption")) == 1 and tab.count(css(".found, .ripple, .aim")) == 0
  tab.press("h")
  expect text_of(tab, ".advice").ends_with(" is in clear view from here.")
}

test "two tabs share one search" {
  set_time_limit(120s)
  perches = Hideout.grow(first).perches
  one = open_walk(Journal(first))
  other = open_walk(Journal(first))
  find_insect(one, perches[0])
  find_insect(other, perches[0])
  find_insect(other, perches[1])
  expect text_of(one, ".remaining") == "1 still hiding"
    and text_of(other, ".remaining") == "1 still hiding"
  find_insect(one, perches[2])
  wait(1s)
  one.click("Walk deeper")
  other.click("Walk deeper")
  wait(2s)
  for tab in [one, other] {
    expect text_of(tab, ".place p") == "Thicket 2 · Bamboo brake in the mist"
    expect text_of(tab, ".remaining") == "4 still hiding"
  }
}

test "a search goes on when nothing can be saved" {
  perches = Hideout.grow(first).perches
  tab = open_walk(Journal(first))
  tab.set_storage_full(true)
  find_insect(tab, perches[0])
  find_insect(tab, perches[1])
  expect text_of(tab, ".remaining") == "1 still hiding"
}

// A lean may save, and so catch up. The unheard journal comes after it, so that the find meets it.
fn find_unaware_of(tab: BrowserTab, perch: Perch, unheard: Journal) {
  lean_to(tab, perch.giveaway)
  tab.store(:local, "journal", json.encode(unheard), is_heard: false)
  click_at(tab, pixel_of(tab, perch.insect.still_middle(perch.giveaway)))
}

test "a tab that slept through another's walk doesn't count its find in the new thicket" {
  set_time_limit(120s)
  tab = open_walk(Journal(first))
  moved_on = Journal {
    earlier: [Page { plan: first }],
    current: Page { plan: Plan { seed: 1, number: 2 } },
  }

  find_unaware_of(tab, Hideout.grow(first).perches[0], moved_on)
  wait(1s)
  expect text_of(tab, ".place p") == "Thicket 2 · Bamboo brake in the mist"
  expect text_of(tab, ".remaining") == "4 still hiding"
}

test "a tab that slept through the start of a new walk catches up at its next find" {
  set_time_limit(120s)
  second = Plan { seed: 1, number: 2 }
  tab = open_walk(Journal(second))
  find_unaware_of(tab, Hideout.grow(second).perches[3], Journal(Plan { seed: 9 }))
  wait(1s)
  expect text_of(tab, ".place p") == "Thicket 1 · Guava grove at sunrise"
  expect text_of(tab, ".remaining") == "3 still hiding"
}

test "a damaged journal gives a fresh thicket" {
  tab = open_walk(Journal(Plan { seed: 1, number: 2 }))
  tab.store(:local, "journal", `{"current":{"plan":{"seed":1,"number":0}}}`, is_heard: false)
  reload(tab)
  expect text_of(tab, ".place p") == "Thicket 1 · Guava grove at sunrise"
}

test "the thicket that takes a damaged journal's place is still there after a reload" {
  set_time_limit(120s)
  tab = open_walk(Journal(first))
  tab.store(:local, "journal", `{"current":`, is_heard: false)
  reload(tab)
  before = ring_next(tab)
  reload(tab)
  expect ring_next(tab) == before
}

test "whatever was saved, opening the page leaves a journal that can be read, and loses nothing" {
  set_time_limit(120s)
  damage = each(
    none,
    some(""),
    some(`{"current":{"plan":{"seed":1,"number":0}}}`),
    some(`{"current":{"plan":{"seed":1,"field":"round"}}}`),
  )

  tab = open_saved(damage)
  expect json.try_decode<Journal>(tab.stored(:local, "journal") else "") is not none
  expect tab.stored(:local, "journal.unread") == damage
}

const lost_words = "Your saved walk couldn't be read, so this is a new one."
const damaged = `{"earlier":[{"plan"`

test "a walk that can't be read is replaced with a word, which goes at the first step" {
  set_time_limit(120s)
  tab = open_saved(damaged, width: 390)
  expect text_of(tab, ".place p") == "Thicket 1 · Guava grove at sunrise"
  expect text_of(tab, ".remaining") == "3 still hiding" and tab.is_visible(lost_words)
  expect tab.stored(:local, "journal.unread") == some(damaged)
  replacement = tab.stored(:local, "journal")

  // Neither time nor a click is a move.
  click_at(tab, Vector { x: 195.0, y: 300.0 })
  wait(10s)
  expect tab.is_visible(lost_words)
  tab.press("d")
  wait(250ms)
  expect not tab.is_visible(lost_words)
  tab.press("s")
  wait(250ms)
  expect not tab.is_visible(lost_words)
  reload(tab)
  expect tab.stored(:local, "journal") == replacement and not tab.is_visible(lost_words)
}

test "the page says that a walk was lost just when it has replaced one on opening" {
  set_time_limit(120s)
  (text, is_lost) = each<(Text?, Bool)>(
    (none, false),
    (some(old_tall(1, 1)), false),
    (some(""), true),
    (
      some(`{"earlier":[],"current":{"plan":{"seed":1,"number":0,"field":"tall"},"finds":[]}}`),
      true,
    ),
    (some(`{"current":{"plan":{"seed":1,"edition":"next"}}}`), true),
  )

  tab = open_saved(text, width: 390)
  expect tab.is_visible(lost_words) == is_lost
  tab.press("b")
  tab.click("Start a new walk")
  tab.click("Start over")
  tab.press("escape")
  expect not tab.is_visible(lost_words)
  wait(1s)
  expect tab.count(css(".caption")) == 1 and not tab.is_visible(lost_words)
}

test "the word of a lost walk is whole, and clear of all else, on every screen" {
  set_time_limit(120s)
  tab = open_saved(damaged, width: 390)
  sizes = [
    (1280, 800), (390, 800), (320, 568), (320, 500), (320, 400), (844, 340), (667, 375), (568, 280),
  ]
  for (width, height) in sizes {
    tab.resize(width, height)
    wait(250ms)
    box = tab.bounding_box(css(".lost-walk"))
    expect box.x >= 0.0 and box.x + box.width <= F64(width)
    expect box.y >= 0.0 and box.y + box.height <= F64(height)
    expect not tab.overflows_horizontally(css(".lost-walk"))
    expect not tab.bounding_boxes(css(".pill, .advice, .place, .caption"))
      .any(it => it.overlaps(box))
  }
}
