// How something flat hangs in the thicket, and so where it appears to an eye at a given moment.
//
// The searcher keeps looking at the thicket's heart while they circle it. So the heart seems to
// stay still, what's behind it slides the way that the eye goes, and what's in front slides the
// other way. A *depth* is that rate of sliding: 0 at the heart, and larger further back.
import math { tau }
import ./vector { Frame, Vector }

// The breeze repeats itself after this many seconds.
pub const breeze_period = 12.0

// An eye, as its offset from the starting viewpoint, at a time in seconds.
pub data Glance { eye: Vector = Vector {}, time: F64 = 0.0 }

pub fn Glance.from_start(self) -> Glance { Glance { time: @time } }

// A sprig and all that's on it swing together, since they share a phase. The strongest gust moves
// the base and the tip by these distances. On top of that, the tip flutters by a share of the
// width.
pub data Sway {
  phase: F64 = 0.0,
  base: Vector = Vector {},
  tip: Vector = Vector {},
  flutter: F64 = 0.0,
  flutter_phase: F64 = 0.0,
}

// `rest` is where it appears from the starting viewpoint in still air. It's tilted by being deeper
// at its tip, or at one side, than at its base.
pub data Pose {
  rest: Frame,
  depth: F64,
  tip_tilt: F64 = 0.0,
  side_tilt: F64 = 0.0,
  sway: Sway = Sway {},
}

pub fn Pose.frame(self, glance: Glance) -> Frame {
  turn = glance.time * tau / breeze_period
  gust = (2.0 * turn + @sway.phase).sin()
  flutter = (5.0 * turn + @sway.flutter_phase).sin() * @sway.flutter
  Frame {
    origin: @rest.origin + glance.eye * @depth + @sway.base * gust,
    along: @rest.along
      + glance.eye * @tip_tilt
      + (@sway.tip - @sway.base) * gust
      + @rest.across * flutter,
    across: @rest.across + glance.eye * @side_tilt - @rest.along * (flutter * @squatness()),
  }
}

// The square of the width over the length, by which a flutter turns a shape without shearing it.
fn Pose.squatness(self) -> F64 {
  (along, across) = (@rest.along, @rest.across)
  (across.x * across.x + across.y * across.y) / (along.x * along.x + along.y * along.y)
}

// The pose of something that grows or perches on this one, at a point of its shape.
pub fn Pose.carrying(self, point: Vector, along: Vector, across: Vector) -> Pose {
  swing = @sway.base + (@sway.tip - @sway.base) * point.x
  Pose {
    rest: Frame { origin: @rest.place(point), along, across },
    depth: @depth + @tip_tilt * point.x + @side_tilt * point.y,
    sway: Sway { phase: @sway.phase, base: swing, tip: swing },
  }
}
