import test_tabs { css, open_blank_tab, wait }
import ./helpers { open_walk, pixel_of, text_of, thicket_canvas }
import ./hideout { Hideout }
import ./journal { Journal }
import ./plan { Plan }

with test_tabs

test "the controls fit the screen, and keep out of the clearing" {
  set_time_limit(120s)
  tab = open_walk(Journal(Plan { seed: 1, number: 5 }))
  for (width, height) in [(1280, 800), (390, 800), (320, 568), (844, 390), (667, 375)] {
    tab.resize(width, height)
    wait(500ms)
    clearing = tab.bounding_box(css("#clearing"))
    for box in tab.bounding_boxes(css(".pill, .advice, .place")) {
      expect box.x >= 0.0 and box.x + box.width <= F64(width) and not box.overlaps(clearing)
    }
  }
}

test "a phone gets a tall thicket" {
  tab = open_blank_tab()
  tab.resize(390, 800)
  tab.visit("/")
  tab.set_frame_rate(4)
  wait(500ms)
  expect (tab.stored(:local, "journal") else "").contains(`"field":"tall"`)
}

test "a finger finds an insect on a phone's dense screen" {
  plan = Plan { seed: 1, field: :tall }
  perch = Hideout.grow(plan).perches[0]
  tab = open_walk(Journal(plan))
  tab.resize(390, 800, pixel_ratio: 3.0)
  tab.click("Hint")
  wait(1s)
  pixel = pixel_of(tab, perch.insect.still_middle(perch.giveaway), field: :tall)
  tab.finger_down(thicket_canvas, pixel.x, pixel.y)
  tab.finger_up()
  expect text_of(tab, ".remaining") == "2 still hiding"
}

test "random use breaks nothing" {
  set_time_limit(120s)
  open_walk(Journal(Plan { seed: 1 }), width: 800, height: 600).run_random_steps(40)
}
