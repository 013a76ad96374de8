import ./thicket { Blade }
import ./vector { Frame }

const white = Color.hex(0xffffff)
const gray = Color.hex(0xcccccc)

// A leaf of one color, which is centered on (0, 0).
fn leaf(size: F64, depth: F64, color: Color) -> Blade {
  rest = Frame {
    origin: Vector { x: -size / 2.0 },
    along: Vector { x: size },
    across: Vector { y: size / 2.0 },
  }

  Blade { outline: :lobe, pose: Pose { rest, depth }, lit: color, shaded: color, vein: color }
}

fn insect_in(thicket: Thicket) -> Insect {
  rest = Frame { origin: Vector {}, along: Vector { x: 100.0 }, across: Vector { y: 100.0 } }
  Insect { species: :walking_leaf, pose: Pose { rest, depth: 0.0 }, layer: thicket.layer_at(0.0) }
}

// A white leaf is behind the insect from the start, and slides off a gray wall to either side.
fn white_on_gray() -> List<Blade> { [leaf(9000.0, 0.5, gray), leaf(260.0, 0.4, white)] }

const far_right = Stance { across: 900 }

test "the skin is the color behind it from the start, and shows once that has slid away" {
  thicket = Thicket(:grove, white_on_gray())
  insect = insect_in(thicket)
  expect insect.skin(thicket, 0.0).all(color => color == white)
  expect insect.contrast(thicket, Glance {}) == 0.0
  expect insect.contrast(thicket, Glance { eye: far_right.eye() }).is_near(0.2, 0.000001)
  expect insect.is_exposed(thicket, far_right) and not insect.is_exposed(thicket, stance.start)
  expect 500 < insect.blend(thicket) < 1000
}

test "an insect isn't exposed while a leaf is in the way" {
  var screen = leaf(260.0, -0.2, gray)
  screen.pose.rest.origin.x += 180.0
  thicket = Thicket(:grove, white_on_gray() + [screen])
  insect = insect_in(thicket)
  expect insect.openness(thicket, Glance { eye: far_right.eye() }) == 0.0
  expect not insect.is_exposed(thicket, far_right)
  expect insect.is_exposed(thicket, Stance { across: -900 })
}

test "an insect on a plain wall blends perfectly, and is never exposed" (place: Stance) {
  thicket = Thicket(:grove, [leaf(9000.0, 0.5, gray)])
  expect insect_in(thicket).blend(thicket) == 1000
  expect not insect_in(thicket).is_exposed(thicket, place)
}

test "poise keeps a faint outline faint, but never dims a clear one" {
  pale = Color.hex(0xe6e6e6)
  faint = Thicket(:grove, [leaf(9000.0, 0.5, pale), leaf(260.0, 0.4, white)])
  clear = Thicket(:grove, white_on_gray())
  (plain, poised) = (insect_in(clear), Insect { ..insect_in(clear), poise: 14 })
  expect plain.looseness(faint, far_right.eye()).is_near(0.57, 0.01)
  expect poised.looseness(faint, far_right.eye()).is_near(0.02, 0.01)
  expect poised.looseness(clear, far_right.eye()) == 1.0
  expect plain.looseness(clear, Vector {}) == 0.0
}
