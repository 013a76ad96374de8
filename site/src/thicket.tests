import random
import ./growth

const red = Color.hex(0xff0000)
const blue = Color.hex(0x0000ff)

// A leaf that runs from (0, 0) to (100, 0), lit above its rib and black below.
fn leaf(depth: F64, lit: Color) -> Blade {
  rest = Frame { origin: Vector {}, along: Vector { x: 100.0 }, across: Vector { y: 40.0 } }
  Blade { shape: :lobe, pose: Pose { rest, depth }, lit, shaded: Color.hex(0), vein: lit }
}

fn color_at(thicket: Thicket, layer: Int, point: Vector, eye: Vector) -> Color {
  thicket.color_behind(thicket.seen_near(point, Vector {}, Glance { eye }), layer, point, eye)
}

test "a near leaf hides a far one until the eye moves" {
  thicket = Thicket(:grove, [leaf(-0.2, red), leaf(0.2, blue)])
  expect color_at(thicket, 2, Vector { x: 50.0, y: -5.0 }, Vector {}) == red
  expect color_at(thicket, 2, Vector { x: 50.0, y: 5.0 }, Vector {}) == Color.hex(0)
  expect color_at(thicket, thicket.layer_at(0.0), Vector { x: 50.0, y: -5.0 }, Vector {}) == blue
  expect color_at(thicket, 2, Vector { x: 110.0, y: -5.0 }, Vector { x: 300.0 }) == blue
  expect color_at(thicket, 2, Vector { x: -10.0, y: -5.0 }, Vector { x: 300.0 }) == red
}

test "only a leaf in front covers a point" {
  thicket = Thicket(:grove, [leaf(0.1, red)])
  seen = thicket.seen_near(Vector {}, Vector { x: 200.0, y: 200.0 }, Glance {})
  expect is_covered(seen, thicket.layer_at(0.2), Vector { x: 50.0 })
  expect not is_covered(seen, thicket.layer_at(0.0), Vector { x: 50.0 })
  expect not is_covered(seen, thicket.layer_at(0.2), Vector { x: 150.0 })
}

test "the sky shows where there's no leaf" {
  thicket = Thicket(:grove, [])
  expect color_at(thicket, 0, habitat.sun_seen_by(Vector {}), Vector {}) == Color.hex(0xfff6c4)
  expect color_at(thicket, 0, Vector { x: 9000.0 }, Vector {}) == Color.hex(0x0b2218)
}

test "no part of a blade is ever outside its bounds" (seed: u8, place: stance.Stance, tenths: u8) {
  var rng = random.new(seed)
  thicket = growth.grow(Habitat.of_thicket(seed), Vector { x: 200.0, y: 200.0 }, edit rng)
  glance = Glance { eye: place.eye(), time: F64(tenths) / 10.0 }
  for layer, blade in thicket.blades {
    (bounds, frame) = (thicket.bounds[layer], blade.pose.frame(glance))
    middle = Vector { x: bounds.x, y: bounds.y } + glance.eye * bounds.depth
    for x in [0.0, 0.1, 0.3, 0.6, 1.0] {
      for edge in [blade.shape.low, blade.shape.high] {
        expect (frame.place(edge.point_at(x)) - middle).length() <= bounds.radius
      }
    }
  }
}

test "every blade that's over one of some points is seen there" (seed: u8, place: stance.Stance) {
  var rng = random.new(seed)
  thicket = growth.grow(Habitat.of_thicket(seed), Vector { x: 200.0, y: 200.0 }, edit rng)
  glance = Glance { eye: place.eye(), time: 12.0 * rng.float() }
  points = List.filled_by(rng.below(6), _ => Vector.polar(7.0 * rng.float(), 150.0 * rng.float()))
  (from, to) = (rng.below(50), thicket.blades.size - rng.below(50))
  layers = thicket.seen_over(points, from, to, glance).map(it => it.layer)
  expect layers == layers.sorted() and layers.all(layer => from <= layer < to)
  for layer in from..to {
    Blade { shape, pose, .. } = thicket.blades[layer]
    is_over = points.any(point => shape.half_at(pose.frame(glance).locate(point)) is not none)
    expect layers.has(layer) or not is_over
  }
}
