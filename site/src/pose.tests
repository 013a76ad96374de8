const upright = Frame {
  origin: Vector { x: 10.0, y: 20.0 },
  along: Vector { y: -100.0 },
  across: Vector { x: 30.0 },
}

test "near and far things slide opposite ways, and the heart stays still" {
  glance = Glance { eye: Vector { x: 200.0, y: 40.0 } }
  expect Pose { rest: upright, depth: 0.25 }.frame(glance).origin == Vector { x: 60.0, y: 30.0 }
  expect Pose { rest: upright, depth: -0.25 }.frame(glance).origin == Vector { x: -40.0, y: 10.0 }
  expect Pose { rest: upright, depth: 0.0 }.frame(glance) == upright
}

test "what's carried stays attached, from any side and in any gust" (x: i8, y: i8, tenths: u8) {
  sway = Sway { phase: 1.0, base: Vector { x: 2.0 }, tip: Vector { x: 9.0, y: 3.0 } }
  twig = Pose { rest: upright, depth: 0.1, tip_tilt: 0.05, side_tilt: -0.02, sway }
  point = Vector { x: 0.6, y: 0.4 }
  leaf = twig.carrying(point, Vector { x: 50.0 }, Vector { y: 20.0 })
  glance = Glance { eye: Vector { x: F64(x), y: F64(y) }, time: F64(tenths) / 10.0 }
  expect (leaf.frame(glance).origin - twig.frame(glance).place(point)).length() < 0.000001
}

test "the breeze moves things, and repeats itself" {
  pose = Pose { rest: upright, depth: 0.0, sway: Sway { tip: Vector { x: 9.0 }, flutter: 0.1 } }
  early = pose.frame(Glance { time: 1.0 }).along
  expect (early - upright.along).length() > 5.0
  expect (early - pose.frame(Glance { time: 1.0 + breeze_period }).along).length() < 0.000001
}
