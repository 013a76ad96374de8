import ./hideout { Hideout }
import ./plan { Plan }
import ./thicket { Blade }
import ./vector { Frame }

const white = Color.hex(0xffffff)
const gray = Color.hex(0xcccccc)

// A leaf of one color, which is centered on (0, 0).
fn leaf(size: F64, depth: F64, color: Color) -> Blade {
  rest = Frame {
    origin: Vector { x: -size / 2.0 },
    along: Vector { x: size },
    across: Vector { y: size / 2.0 },
  }

  Blade { shape: :lobe, pose: Pose { rest, depth }, lit: color, shaded: color, vein: color }
}

fn insect_in(thicket: Thicket) -> Insect {
  rest = Frame { origin: Vector {}, along: Vector { x: 100.0 }, across: Vector { y: 100.0 } }
  Insect { species: :walking_leaf, pose: Pose { rest, depth: 0.0 }, layer: thicket.layer_at(0.0) }
}

// A white leaf is behind the insect from the start, and slides off a gray wall to either side.
fn white_on_gray() -> List<Blade> { [leaf(9000.0, 0.5, gray), leaf(260.0, 0.4, white)] }

const far_right = Stance { across: 900 }

test "the skin is the color behind it from the start, and shows once that has slid away" {
  thicket = Thicket(:grove, white_on_gray())
  insect = insect_in(thicket)
  expect insect.skin(thicket, 0.0).all(color => color == white)
  expect insect.contrast(thicket, Glance {}) == 0.0
  expect insect.contrast(thicket, Glance { eye: far_right.eye() }).is_near(0.2, 0.000001)
  expect insect.is_exposed(thicket, far_right) and not insect.is_exposed(thicket, stance.start)
  expect 500 < insect.blend(thicket) < 1000
}

test "an insect isn't exposed while a leaf is in the way" {
  var screen = leaf(260.0, -0.2, gray)
  screen.pose.rest.origin.x += 180.0
  thicket = Thicket(:grove, white_on_gray() + [screen])
  insect = insect_in(thicket)
  expect insect.openness(thicket, Glance { eye: far_right.eye() }) == 0.0
  expect not insect.is_exposed(thicket, far_right)
  expect insect.is_exposed(thicket, Stance { across: -900 })
}

test "an insect on a plain wall blends perfectly, and is never exposed" (place: Stance) {
  thicket = Thicket(:grove, [leaf(9000.0, 0.5, gray)])
  expect insect_in(thicket).blend(thicket) == 1000
  expect not insect_in(thicket).is_exposed(thicket, place)
}

test "poise keeps a faint outline faint, but never dims a clear one" {
  pale = Color.hex(0xe6e6e6)
  faint = Thicket(:grove, [leaf(9000.0, 0.5, pale), leaf(260.0, 0.4, white)])
  clear = Thicket(:grove, white_on_gray())
  (plain, poised) = (insect_in(clear), Insect { ..insect_in(clear), poise: 14 })
  expect plain.looseness(faint, far_right.eye()).is_near(0.57, 0.01)
  expect poised.looseness(faint, far_right.eye()).is_near(0.02, 0.01)
  expect poised.looseness(clear, far_right.eye()) == 1.0
  expect plain.looseness(clear, Vector {}) == 0.0
}

test "exposure is judged at every half second of the breeze" {
  expect moments.sorted() == List.filled_by(24, i => F64(i) / 2.0) and breeze_period == 12.0
}

test "an insect isn't exposed if a leaf swings over it in just one gust" {
  var screen = leaf(260.0, -0.2, gray)
  screen.pose.rest.origin += Vector { x: 180.0, y: -4000.0 }
  screen.pose.sway.base = Vector { y: 4000.0 }
  screen.pose.sway.tip = screen.pose.sway.base
  thicket = Thicket(:grove, white_on_gray() + [screen])
  insect = insect_in(thicket)
  expect insect.is_clear(thicket, Glance { eye: far_right.eye() })
  expect not insect.is_clear(thicket, Glance { eye: far_right.eye(), time: 1.5 })
  expect not insect.is_exposed(thicket, far_right)
}

// A plain model of the measure. It looks at every blade, and goes by depths and not by layers.
fn blades_at(point: Vector, thicket: Thicket, glance: Glance) -> List<Blade> {
  thicket.blades.filter(it => it.shape.half_at(it.pose.frame(glance).locate(point)) is not none)
}

fn color_under(spot: Vector, insect: Insect, thicket: Thicket, glance: Glance) -> Color {
  point = insect.pose.frame(glance).place(spot)
  behind = blades_at(point, thicket, glance).filter(it => it.pose.depth > insect.pose.depth)
  blade = behind.reversed().min_by(it => it.pose.depth)
    else return thicket.habitat.sky_at(point, glance.eye)
  half = blade.shape.half_at(blade.pose.frame(glance).locate(point))
  if half == some(:low) { blade.lit } else { blade.shaded }
}

fn plain_contrast(insect: Insect, thicket: Thicket, glance: Glance) -> F64 {
  var total = 0.0
  for spot in insect.species.spots() {
    skin = color_under(spot, insect, thicket, Glance { time: glance.time })
    total += skin.contrast(color_under(spot, insect, thicket, glance))
  }

  total / F64(insect.species.spots().size)
}

fn plain_openness(insect: Insect, thicket: Thicket, glance: Glance) -> F64 {
  open = insect.species.spots().count(spot => {
    point = insect.pose.frame(glance).place(spot)
    blades_at(point, thicket, glance).all(it => it.pose.depth > insect.pose.depth)
  })

  F64(open) / F64(insect.species.spots().size)
}

test "in a grown thicket, the measure agrees with a plain model" {
  set_time_limit(120s)
  hideout = Hideout.grow(Plan { seed: 12, number: 5 })
  for i, it in hideout.perches {
    for place in [it.giveaway, Stance { across: 350 * i - 900, rise: 300 - 120 * i }] {
      glance = Glance { eye: place.eye(), time: 1.9 * F64(i) }
      expect it.insect.contrast(hideout.thicket, glance)
        == plain_contrast(it.insect, hideout.thicket, glance)
      expect it.insect.openness(hideout.thicket, glance)
        == plain_openness(it.insect, hideout.thicket, glance)
    }
  }
}

test "the more an insect differs from what slides behind it, the worse it blends" {
  blends = [0xffffff, 0xf0f0f0, 0xcccccc, 0x808080].map(wall => {
    thicket = Thicket(:grove, [leaf(9000.0, 0.5, Color.hex(wall)), leaf(260.0, 0.4, white)])
    insect_in(thicket).blend(thicket)
  })

  expect 1000 == blends[0] > blends[1] > blends[2] > blends[3]
}
