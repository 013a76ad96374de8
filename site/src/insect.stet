// An insect on its perch, and how much of it shows.
//
// Each point of its skin has the color of whatever lies behind that point from the starting
// viewpoint. So from there it can't be seen at all, and from anywhere else it wears a piece of the
// thicket that has slid out of place.
import ./anatomy { body_radius }
import ./color { Color }
import ./pose { Glance, Pose, breeze_period }
import ./species { Species }
import ./stance { Stance }
import ./thicket { Seen, Thicket, is_covered }
import ./vector { Vector }

// `layer` is how many of the thicket's blades are behind it. The more `poise` it has, the longer
// its outline holds as its skin slips.
pub data Insect { species: Species, pose: Pose, layer: Int, poise: Int = 2 }

pub fn Insect.middle(self, glance: Glance) -> Vector { @pose.frame(glance).origin }

// Where its middle would be if there were no breeze.
pub fn Insect.still_middle(self, stance: Stance) -> Vector {
  @pose.rest.origin + stance.eye() * @pose.depth
}

pub fn Insect.radius(self) -> F64 { @pose.rest.along.length() * body_radius * 1.01 }

// The blades that may be behind it or over it.
pub fn Insect.surroundings(self, thicket: Thicket, glance: Glance) -> List<Seen> {
  thicket.seen_near(@middle(glance), Vector { x: @radius(), y: @radius() }, glance)
}

// Whether its body is over a point, whatever else may be in front.
pub fn Insect.has(self, point: Vector, glance: Glance) -> Bool {
  @species.anatomy().has(@pose.frame(glance).locate(point))
}

// The same for its outline, whether or not that has come loose yet.
pub fn Insect.outline_has(self, point: Vector, glance: Glance) -> Bool {
  @species.anatomy().outline_has(@pose.frame(glance).locate(point))
}

// Points all round its outline, each as near to this one as its own piece of the outline comes.
pub fn Insect.outline_near(self, point: Vector, glance: Glance) -> List<Vector> {
  frame = @pose.frame(glance)
  @species.anatomy().outline_near(frame.locate(point)).map(it => frame.place(it))
}

// Where each of its spots appears.
pub fn Insect.spots(self, glance: Glance) -> List<Vector> {
  frame = @pose.frame(glance)
  @species.spots().map(spot => frame.place(spot))
}

// The color behind each spot.
pub fn Insect.backdrop(self, thicket: Thicket, glance: Glance) -> List<Color> {
  spots = @spots(glance)
  seen = thicket.seen_over(spots, 0, @layer, glance)
  spots.map(spot => thicket.color_behind(seen, @layer, spot, glance.eye))
}

pub fn Insect.skin(self, thicket: Thicket, time: F64) -> List<Color> {
  @backdrop(thicket, Glance { time })
}

// The mean contrast between two lists of colors, spot for spot.
fn mismatch(skin: [Color], backdrop: [Color]) -> F64 {
  claim if identical(skin, backdrop) { not (result > 0.0) }

  var total = 0.0
  for i, color in skin {
    invariant if identical(skin, backdrop) { not (total > 0.0) }

    total += color.contrast(backdrop[i])
  }

  total / F64(skin.size)
}

// How far its skin is from what's behind it.
pub fn Insect.contrast(self, thicket: Thicket, glance: Glance) -> F64 {
  // From the start there's no difference at all, at any moment of the breeze.
  claim if identical(glance.eye, Vector {}) { not (result > 0.0) }

  mismatch(@skin(thicket, glance.time), @backdrop(thicket, glance))
}

// The share of it that has no leaf or stem in front.
pub fn Insect.openness(self, thicket: Thicket, glance: Glance) -> F64 {
  spots = @spots(glance)
  seen = thicket.seen_over(spots, @layer, thicket.blades.size, glance)
  F64(spots.count(spot => not is_covered(seen, @layer, spot))) / F64(spots.size)
}

pub const clear_openness = 0.9
pub const clear_contrast = 0.13

pub fn Insect.is_clear(self, thicket: Thicket, glance: Glance) -> Bool {
  // README.md's numbers are written out, so that a slip in a constant breaks the proof.
  claim result == (@openness(thicket, glance) >= 0.9 and @contrast(thicket, glance) >= 0.13)

  @openness(thicket, glance) >= clear_openness and @contrast(thicket, glance) >= clear_contrast
}

// How far its outline has come loose, from 0 while its skin still passes for the thicket, to 1 once
// the contrast is clear. This leaves out the breeze, which would make the outline flicker.
pub fn Insect.looseness(self, thicket: Thicket, eye: Vector) -> F64 {
  claim if identical(eye, Vector {}) { result == 0.0 }

  contrast = @contrast(thicket, Glance { eye })
  if contrast > 0.0 { min(contrast / clear_contrast, 1.0).powi(@poise) } else { 0.0 }
}

// Every half second of the breeze. They're out of order, so that a bad one turns up early.
const moments: List<F64> = List.filled_by(24, i => F64(i * 7 % 24) * breeze_period / 24.0)

// Being clear in one lucky gust isn't enough.
pub fn Insect.is_exposed(self, thicket: Thicket, stance: Stance) -> Bool {
  moments.all(time => @is_clear(thicket, Glance { eye: stance.eye(), time }))
}

// The first places that a searcher is likely to look from.
const peeks: List<Stance> = [-450, -250, -100, 100, 250, 450].map(across => Stance { across })
  + [-200, 200].map(rise => Stance { rise })

// How well it still matches the thicket once the searcher has moved. It's 1000 for a perfect match.
pub fn Insect.blend(self, thicket: Thicket) -> Int {
  skin = @skin(thicket, 0.0)
  var total = 0.0
  for peek in peeks {
    total += mismatch(skin, @backdrop(thicket, Glance { eye: peek.eye() }))
  }

  (1000.0 - 2500.0 * total / F64(peeks.size)).to_int_clamped(0, 1000)
}
