// A thicket, and what an eye sees in it.
import ./color { Color }
import ./habitat { Habitat }
import ./pose { Glance, Pose }
import ./shape { Shape, most_height }
import ./stance
import ./vector { Frame, Vector }

const furthest_eye = F64(stance.most_across).hypot(F64(stance.most_rise))

// A leaf or a stem. Each side of its rib is one flat color.
pub data Blade { shape: Shape, pose: Pose, lit: Color, shaded: Color, vein: Color }

// A circle that holds a blade from every stance and in every gust, once it has slid with the eye.
data Bounds { x: F64, y: F64, depth: F64, radius: F64 }

// The blades go from back to front. A blade's place in that order is its *layer*.
pub type Thicket {
  pub readonly habitat: Habitat,
  pub readonly blades: List<Blade>,
  bounds: List<Bounds>,
}

pub fn Thicket.new(habitat: Habitat, blades: [Blade]) -> Thicket {
  sorted = blades.sorted_by(blade => -blade.pose.depth)
  bounds = sorted.map(blade => bounds_of(blade.pose))
  Thicket { habitat, blades: sorted, bounds }
}

fn bounds_of(pose: Pose) -> Bounds {
  middle = pose.rest.place(Vector { x: 0.5 })
  (half, side) = (pose.rest.along / 2.0, pose.rest.across * most_height)
  tilt = (pose.tip_tilt.abs() / 2.0 + pose.side_tilt.abs() * most_height) * furthest_eye
  flutter = 2.0 * side.length() * pose.sway.flutter
  swing = max(pose.sway.base.length(), pose.sway.tip.length()) + flutter
  Bounds {
    x: middle.x,
    y: middle.y,
    depth: pose.depth + pose.tip_tilt / 2.0,
    radius: max((half + side).length(), (half - side).length()) + tilt + swing,
  }
}

// How many blades are behind something at this depth.
pub fn Thicket.layer_at(self, depth: F64) -> Int {
  @blades.partition_point(blade => blade.pose.depth > depth)
}

// A blade, as one glance sees it.
pub data Seen { layer: Int, shape: Shape, frame: Frame }

// The blades that may show within `reach` of a point, across and down, from back to front.
pub fn Thicket.seen_near(self, middle: Vector, reach: Vector, glance: Glance) -> List<Seen> {
  @seen_between(0, @blades.size, middle, reach, glance)
}

// The blades that may be over any of these points, from one layer up to another.
pub fn Thicket.seen_over(self, points: [Vector], from: Int, to: Int, glance: Glance) -> List<Seen> {
  var least = points.first() else return []
  var most = least
  for point in points {
    least = Vector { x: min(least.x, point.x), y: min(least.y, point.y) }
    most = Vector { x: max(most.x, point.x), y: max(most.y, point.y) }
  }

  @seen_between(from, to, (least + most) / 2.0, (most - least) / 2.0, glance)
}

fn Thicket.seen_between(
  self,
  from: Int,
  to: Int,
  middle: Vector,
  reach: Vector,
  glance: Glance,
) -> List<Seen> {
  var seen = List<Seen>()
  for layer in from..to {
    bounds = @bounds[layer]
    if (bounds.x + glance.eye.x * bounds.depth - middle.x).abs() <= reach.x + bounds.radius
        and (bounds.y + glance.eye.y * bounds.depth - middle.y).abs() <= reach.y + bounds.radius {
      blade = @blades[layer]
      seen.push(Seen { layer, shape: blade.shape, frame: blade.pose.frame(glance) })
    }
  }

  seen
}

// Whether any of these blades, from this layer forward, is over a point.
pub fn is_covered(seen: [Seen], layer: Int, point: Vector) -> Bool {
  seen.any(it => it.layer >= layer and it.shape.half_at(it.frame.locate(point)) is not none)
}

// The color that shows at a point if this layer and all that's in front of it is taken away.
pub fn Thicket.color_behind(self, seen: [Seen], layer: Int, point: Vector, eye: Vector) -> Color {
  for it in reverse seen {
    if it.layer >= layer { continue }
    half = it.shape.half_at(it.frame.locate(point)) else continue
    return if half == :low { @blades[it.layer].lit } else { @blades[it.layer].shaded }
  }

  @habitat.sky_at(point, eye)
}
