import test_tabs { BrowserTab, css, wait }
import ./helpers { click_at, open_saved, open_walk, pixel_of, press, text_of, thicket_canvas }
import ./hideout { Hideout }
import ./journal { Find, Journal, Page }
import ./plan { Plan }

with test_tabs

test "the controls fit the screen, and keep out of the clearing" {
  set_time_limit(120s)
  tab = open_walk(Journal(Plan { seed: 1, number: 5 }))
  sizes = [
    (1280, 800), (1001, 700), (721, 700), (390, 800), (320, 568), (844, 390), (667, 375),
    (568, 280),
  ]
  for (width, height) in sizes {
    tab.resize(width, height)
    wait(500ms)
    clearing = tab.bounding_box(css("#clearing"))
    for box in tab.bounding_boxes(css(".pill, .advice, .place")) {
      expect box.x >= 0.0 and box.x + box.width <= F64(width) and not box.overlaps(clearing)
    }

    (pill, score) = (tab.bounding_box(css(".tally")), tab.bounding_box(css(".score")))
    expect score.y + score.height <= pill.y + pill.height and score.height >= 16.0
    expect not tab.overflows_horizontally(css(".tally, .place h1"))
  }
}

// Finds a thicket's last insect, which brings up both its sketch and the closing card.
fn finish_search(width: Int, height: Int) -> BrowserTab {
  plan = Plan { seed: 1 }
  perch = Hideout.grow(plan).perches[2]
  finds = List.filled_by(2, i => Find { perch: i, seen_from: perch.giveaway })
  tab = open_walk(Journal { current: Page { plan, finds } }, width: width, height: height)
  press(tab, "h")
  click_at(tab, pixel_of(tab, perch.insect.still_middle(perch.giveaway)))
  wait(1s)
  expect tab.count(css(".fresh-sketch")) == 1
  tab
}

test "on a small phone on its side, the last sketch leaves the way on within reach" {
  tab = finish_search(667, 320)
  button = tab.bounding_box("Walk deeper")
  expect not tab.bounding_boxes(css(".pill")).any(pill => pill.overlaps(button))
}

test "the cards that end a search keep to the screen, and off the controls" {
  set_time_limit(120s)
  tab = finish_search(1280, 800)
  sizes = [(1280, 800), (390, 700), (320, 568), (844, 340), (667, 375), (640, 320), (568, 280)]
  for (width, height) in sizes {
    tab.resize(width, height)
    controls = tab.bounding_boxes(css(".controls, header button"))
    cards = tab.bounding_boxes(css(".fresh-sketch, .farewell"))
    expect cards.size == 2
    for card in cards {
      expect card.x >= 0.0 and card.x + card.width <= F64(width)
      expect card.y >= 0.0 and card.y + card.height <= F64(height)
      expect not controls.any(control => control.overlaps(card))
    }
  }
}

test "a phone gets a tall thicket, of the newest edition" {
  tab = open_saved(none, is_still: false, width: 390)
  expect (tab.stored(:local, "journal") else "").contains(`"field":"tall","edition":"second"`)
}

test "a finger finds an insect on a phone's dense screen" {
  plan = Plan { seed: 1, field: :tall }
  perch = Hideout.grow(plan).perches[0]
  tab = open_walk(Journal(plan))
  tab.resize(390, 800, pixel_ratio: 3.0)
  tab.click("Hint")
  wait(1s)
  pixel = pixel_of(tab, perch.insect.still_middle(perch.giveaway), field: :tall)
  tab.finger_down(thicket_canvas, pixel.x, pixel.y)
  tab.finger_up()
  expect text_of(tab, ".remaining") == "2 still hiding"
}

test "random use breaks nothing" {
  set_time_limit(120s)
  open_walk(Journal(Plan { seed: 1 }), width: 800, height: 600).run_random_steps(40)
}
