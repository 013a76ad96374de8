// Grows a thicket from a seed. Tall canes stand at every depth, sprigs branch from the canes, and
// leaves grow along the sprigs.
import math { pi, tau }
import random { Rng }
import ./color { Color }
import ./habitat { Habitat, Plant }
import ./pose { Pose, Sway }
import ./shape { Shape }
import ./thicket { Blade, Thicket }
import ./vector { Frame, Vector }

const nearest = -0.34
const furthest = 0.48
const rows = 12

// Beyond this depth, the haze makes both halves of a leaf one color.
const deepest_gloss = 0.3

// How far the head can go, across and up. These are stance.stet's `most_across` and `most_rise`,
// and are written out so that a saved plan grows the same leaves even if those change. A longer
// path would need a new Edition, with its own reach.
const path_reach = Vector { x: 900.0, y: 300.0 }

const bark = Color.hex(0x4a3a22)

// Fills a picture that reaches this far from its middle, whatever the searcher's stance.
pub fn grow(habitat: Habitat, reach: Vector, edit rng: Rng) -> Thicket {
  var blades = List<Blade>()
  for row in 0..rows {
    depth = nearest + (furthest - nearest) * F64(row) / F64(rows - 1)
    row_reach = reach + path_reach * depth.abs()

    // The front rows are thin, so that there are windows to look through.
    gap = if depth < -0.15 { 2000.0 } else if depth < 0.0 { 1200.0 } else { 680.0 - depth * 700.0 }
    var x = -row_reach.x + gap * rng.float()
    while x < row_reach.x {
      foot = Vector { x, y: row_reach.y + 100.0 }
      grow_cane(habitat, foot, depth + spread(edit rng, 0.025), edit rng, edit blades)
      x += gap * (1.0 + spread(edit rng, 0.35))
    }
  }

  Thicket(habitat, blades)
}

// A number that's up to `most` either side of zero.
fn spread(edit rng: Rng, most: F64) -> F64 { (rng.float() * 2.0 - 1.0) * most }

fn either_side(edit rng: Rng) -> F64 {
  if rng.chance(0.5) { 1.0 } else { -1.0 }
}

// Far things look smaller.
fn scale_at(depth: F64) -> F64 { 1.0 - depth * 0.6 }

fn grow_cane(habitat: Habitat, foot: Vector, depth: F64, edit rng: Rng, edit blades: List<Blade>) {
  plant = habitat.plants[rng.below(3)]
  height = foot.y * 2.0
  bend = either_side(edit rng) * (130.0 + 70.0 * rng.float()) * scale_at(depth)
  along = Vector { x: spread(edit rng, 420.0) - bend, y: -height }
  cane = Pose { rest: Frame { origin: foot, along, across: Vector { x: bend } }, depth }
  blades.push(stem(habitat, plant, cane))

  var side = either_side(edit rng)
  var share = 0.1 * rng.float()
  while share < 1.0 {
    grow_sprig(habitat, plant, sprig_on(cane, share, side, edit rng), edit rng, edit blades)
    side = -side
    share += (170.0 + 130.0 * rng.float()) * scale_at(depth) / height
  }
}

// A sprig rises from its cane, and droops toward its tip.
fn sprig_on(cane: Pose, share: F64, side: F64, edit rng: Rng) -> Pose {
  length = (290.0 + 150.0 * rng.float()) * scale_at(cane.depth)
  along = Vector.polar(-pi / 2.0 + side * (0.45 + 0.9 * rng.float()), length)
  droop = along.turned() * side * (0.2 + 0.12 * rng.float())
  Pose {
    ..cane.carrying(Shape.stem.rib.point_at(share), along, droop),
    tip_tilt: spread(edit rng, 0.05),
    sway: Sway {
      // Gusts travel across the thicket, so neighbors swing nearly together.
      phase: cane.rest.origin.x / 400.0 + spread(edit rng, 1.0),
      tip: along.turned() * 0.022,
    },
  }
}

fn grow_sprig(
  habitat: Habitat,
  plant: Plant,
  sprig: Pose,
  edit rng: Rng,
  edit blades: List<Blade>,
) {
  blades.push(stem(habitat, plant, sprig))
  age = rng.float()
  shade = rng.float().powi(2) * 0.62
  gap = plant.length * plant.spacing * scale_at(sprig.depth) / sprig.rest.along.length()
  var side = either_side(edit rng)
  var share = 1.0
  while share > 0.16 {
    pose = leaf_on(sprig, plant, share, side, edit rng)
    leaf_age = (age * 0.6 + (1.0 - share) * 0.4 + spread(edit rng, 0.14)).clamp(0.0, 1.0)
    blades.push(leaf(habitat, plant, pose, leaf_age, shade))
    side = -side
    share -= gap
  }
}

fn leaf_on(sprig: Pose, plant: Plant, share: F64, side: F64, edit rng: Rng) -> Pose {
  heading = sprig.rest.along + sprig.rest.across * (1.5 * share.sqrt())
  splay = if share == 1.0 { 0.0 } else { side * (1.15 - 0.45 * share) }
  length = plant.length * scale_at(sprig.depth) * (1.15 - 0.3 * share + spread(edit rng, 0.14))
  along = Vector.polar(heading.y.atan2(heading.x) + splay + spread(edit rng, 0.2), length)

  // A leaf's low half is the lit one, so it's turned to face up.
  across = along.turned() * (plant.width * (1.0 + spread(edit rng, 0.15))).copysign(along.x)
  pose = sprig.carrying(Shape.stem.rib.point_at(share), along, across)
  Pose {
    ..pose,
    tip_tilt: spread(edit rng, length * 0.00022),
    side_tilt: spread(edit rng, length * plant.width * 0.00035),
    sway: Sway { ..pose.sway, flutter: 0.018 / plant.width, flutter_phase: rng.float() * tau },
  }
}

// Some sprigs are in the sun and some in shade, which gives a slipped patch something to show
// against.
fn leaf(habitat: Habitat, plant: Plant, pose: Pose, age: F64, shade: F64) -> Blade {
  (glow, gloom) = (Color.hex(habitat.glow), Color.hex(habitat.gloom))
  color = Color.hex(plant.young).mixed(Color.hex(plant.old), age).mixed(gloom, shade)
  gloss = if pose.depth < deepest_gloss { 1.0 } else { 0.0 }
  Blade {
    shape: plant.shape,
    pose,
    lit: habitat.through_air(color.mixed(glow, 0.08 * gloss), pose),
    shaded: habitat.through_air(color.mixed(gloom, 0.18 * gloss), pose),
    vein: habitat.through_air(color.mixed(glow, 0.3), pose),
  }
}

fn stem(habitat: Habitat, plant: Plant, pose: Pose) -> Blade {
  color = habitat.through_air(bark.mixed(Color.hex(plant.old), 0.35), pose)
  Blade { shape: :stem, pose, lit: color, shaded: color, vein: color }
}
