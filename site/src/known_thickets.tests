// The browser saves only plans and finds, so a plan has to grow the same thicket in every version
// of the page. If a test here fails, the change would move the insects of a search that's under
// way, and redraw old sketches. Don't update the answers. Add an Edition, and give only new plans
// that one.
import codec
import sha256
import test_tabs
import ./color { Color }
import ./helpers { click_at, lean_to, open_saved, pixel_of, text_of }
import ./hideout { Hideout }
import ./plan { Plan }
import ./pose { Glance }
import ./stance { Stance }
import ./vector { Frame, Vector }

fn point_text(point: Vector) -> Text { "{point.x.to_fixed(3)} {point.y.to_fixed(3)} " }

fn frame_text(frame: Frame) -> Text {
  point_text(frame.origin) + point_text(frame.along) + point_text(frame.across)
}

// A digest of every leaf and insect. Seen from the side in a gust, their tilt and sway count too.
fn fingerprint(hideout: Hideout) -> Text {
  glance = Glance { eye: Vector { x: 700.0, y: -200.0 }, time: 1.3 }
  blades = hideout.thicket.blades.map(it => {
    colors: List<Color> = [it.lit, it.shaded, it.vein]
    it.shape.name + frame_text(it.pose.frame(glance)) + colors.map(color => color.css()).join("")
  })

  insects = hideout.perches.map(it => {
    "{it.insect.layer} {it.insect.poise} " + it.insect.spots(glance).map(point_text).join("")
  })

  codec.hex(sha256.sha256((blades + insects).join("\n"))[..8])
}

fn survey(plan: Plan) -> List<Text> {
  hideout = Hideout.grow(plan)
  perches = hideout.perches.map(it => {
    Vector { x, y } = it.insect.pose.rest.origin
    "{it.insect.species.name} at {x.to_fixed(1)}, {y.to_fixed(1)} blends {it.blend}, "
      + "and shows {it.giveaway.description()}"
  })

  perches + [fingerprint(hideout)]
}

test "a first thicket grows as it always has" {
  expect survey(Plan { seed: 1 }) == [
    "walking_leaf at 432.5, -64.7 blends 704, and shows two steps right",
    "walking_leaf at 241.7, 202.7 blends 751, and shows three steps left, on tiptoe",
    "walking_leaf at -5.5, -135.2 blends 764, and shows one step right, crouching",
    "cac41bb49763c912",
  ]
}

test "a thicket that had to be grown twice grows as it always has" {
  set_time_limit(120s)
  expect survey(Plan { seed: 1, number: 2, field: :tall }) == [
    "giant_leaf at -53.5, -10.4 blends 703, and shows one step right",
    "walking_leaf at -244.4, -202.2 blends 540, and shows one step left",
    "giant_leaf at -166.3, -403.8 blends 666, and shows two steps left",
    "walking_leaf at 208.2, 156.4 blends 692, and shows one step left",
    "6e6de240df2e67ea",
  ]
}

test "a third thicket from the last seed grows as it always has" {
  set_time_limit(120s)
  expect survey(Plan { seed: 4294967295, number: 3 }) == [
    "katydid at 270.2, 139.6 blends 808, and shows three steps left",
    "giant_leaf at 471.4, -165.3 blends 776, and shows three steps right",
    "walking_leaf at 58.0, 150.6 blends 791, and shows one step right, crouching",
    "katydid at 434.9, 270.9 blends 824, and shows two steps left, on tiptoe",
    "giant_leaf at -305.7, 106.4 blends 765, and shows three steps right, crouching",
    "8070b5ba285f86e0",
  ]
}

test "a tall fourth thicket grows as it always has" {
  set_time_limit(120s)
  expect survey(Plan { seed: 250, number: 4, field: :tall }) == [
    "moth at 253.8, -250.5 blends 793, and shows three steps right, on tiptoe",
    "katydid at 127.7, 442.2 blends 786, and shows three steps left, on tiptoe",
    "giant_leaf at 237.5, 59.5 blends 792, and shows three steps right, crouching",
    "walking_leaf at -154.3, -211.4 blends 742, and shows one step right",
    "moth at -54.1, -10.8 blends 750, and shows three steps right, crouching",
    "d223a30142ead67c",
  ]
}

test "a thicket with few free perches grows as it always has" {
  set_time_limit(120s)
  expect survey(Plan { seed: 0, number: 5 }) == [
    "mantis at 559.8, 30.6 blends 894, and shows three steps right",
    "moth at -651.6, -59.7 blends 784, and shows three steps left, on tiptoe",
    "katydid at -401.9, 178.2 blends 864, and shows one step left, crouching",
    "giant_leaf at -513.0, -232.1 blends 758, and shows two steps left",
    "walking_leaf at 122.0, -8.9 blends 674, and shows one step left, on tiptoe",
    "mantis at 87.5, -212.7 blends 529, and shows three steps left, crouching",
    "3970a755b2e153fa",
  ]
}

test "a sixth thicket grows as it always has" {
  set_time_limit(120s)
  expect survey(Plan { seed: 77, number: 6 }) == [
    "walking_leaf at -166.4, 87.1 blends 772, and shows three steps right",
    "mantis at 158.4, -263.0 blends 860, and shows three steps right, on tiptoe",
    "moth at 136.0, 152.9 blends 810, and shows three steps right, crouching",
    "katydid at 658.6, 264.7 blends 795, and shows two steps right, crouching",
    "giant_leaf at -377.3, 129.7 blends 770, and shows three steps left",
    "walking_leaf at -543.5, -33.8 blends 790, and shows three steps right, on tiptoe",
    "39b419e3235d838e",
  ]
}

test "a thicket whose last insect had to scout again grows as it always has" {
  set_time_limit(120s)
  expect survey(Plan { seed: 0, number: 7, field: :tall }) == [
    "giant_leaf at 95.9, 154.6 blends 810, and shows two steps right, crouching",
    "walking_leaf at 157.3, -512.5 blends 911, and shows three steps right, crouching",
    "mantis at 185.5, 486.5 blends 849, and shows two steps right, crouching",
    "moth at 286.3, 99.2 blends 813, and shows on the middle stone, on tiptoe",
    "katydid at 266.0, -162.6 blends 795, and shows one step right, on tiptoe",
    "giant_leaf at -120.6, -165.8 blends 742, and shows on the middle stone, on tiptoe",
    "267b07ea1f6e8846",
  ]
}

test "a thicket far into a walk grows as it always has" {
  set_time_limit(120s)
  expect survey(Plan { seed: 3639700191, number: 500 }) == [
    "mantis at 599.3, 117.2 blends 868, and shows three steps right, crouching",
    "moth at 439.9, -13.6 blends 853, and shows three steps right, on tiptoe",
    "katydid at -433.6, -272.4 blends 887, and shows one step left",
    "giant_leaf at 120.9, -226.0 blends 812, and shows three steps right, on tiptoe",
    "walking_leaf at -313.6, 30.4 blends 884, and shows two steps left, crouching",
    "mantis at -169.6, -200.5 blends 829, and shows one step left, crouching",
    "3104bc0730f99852",
  ]
}

test "a tall thicket of the second edition grows as it always has" {
  set_time_limit(120s)
  expect survey(Plan { seed: 7, number: 5, field: :tall, edition: :second }) == [
    "mantis at -210.2, -77.5 blends 938, and shows three steps left, on tiptoe",
    "moth at -127.1, -299.0 blends 827, and shows three steps left",
    "katydid at -21.3, -450.7 blends 814, and shows one step left, on tiptoe",
    "giant_leaf at -53.0, 4.3 blends 665, and shows three steps left",
    "walking_leaf at -74.3, 480.5 blends 754, and shows three steps left",
    "mantis at 165.1, -7.5 blends 832, and shows two steps right, crouching",
    "c02dacaf7f335834",
  ]
}

test "a crowded wide thicket of the second edition grows as it always has" {
  set_time_limit(120s)
  expect survey(Plan { seed: 39, number: 5, edition: :second }) == [
    "mantis at 280.9, -107.4 blends 880, and shows two steps right",
    "moth at -558.3, -224.8 blends 890, and shows three steps left, crouching",
    "katydid at -120.4, 209.5 blends 830, and shows three steps left, on tiptoe",
    "giant_leaf at -552.8, 34.3 blends 903, and shows three steps left, crouching",
    "walking_leaf at 566.7, 179.6 blends 883, and shows three steps right",
    "mantis at -143.8, -63.3 blends 811, and shows three steps right, on tiptoe",
    "b94f243e47e33902",
  ]
}

// The tests above run as native code, and this one runs the page's own JavaScript.
test "a search that an earlier version saved goes on with its insects in place" with test_tabs {
  saved = `{"earlier":[],"current":{"plan":{"seed":1,"number":1,"field":"wide"},"finds":[`
    + `{"perch":1,"seen_from":{"across":-900,"rise":300},"was_hinted":false}]}}`
  tab = open_saved(saved)
  expect text_of(tab, ".remaining") == "2 still hiding"

  // From a small lean, each insect is still within a few units of where it is from the start.
  lean_to(tab, Stance { across: 60 })
  click_at(tab, pixel_of(tab, Vector { x: 241.7, y: 202.7 }))
  expect text_of(tab, ".advice") == "You've already found that walking leaf."
  click_at(tab, pixel_of(tab, Vector { x: 432.5, y: -64.7 }))
  click_at(tab, pixel_of(tab, Vector { x: -5.5, y: -135.2 }))
  expect text_of(tab, ".remaining") == "All found"
}
