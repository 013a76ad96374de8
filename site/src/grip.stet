// Two or more fingers, which carry the picture and zoom it.
//
// A browser reports their moves one at a time, so fingers that move together seem to part and close
// again. If each step were applied to the last, a limit on the view could swallow one and keep its
// undoing. So the view is worked out from where the fingers took hold, and where they are now.
import ./framing { Framing, Screen }
import ./plan { Field }
import ./vector { Vector }

data Finger { id: Int, from: Vector, at: Vector }

// `held` is the view as the fingers took hold, and `given` is the last that they've made of it.
pub type Grip {
  fingers: List<Finger> = [],
  held: Framing = Framing {},
  given: Framing? = none,
  moved_at: F64 = 0.0,
}

pub fn Grip.new() -> Grip { Grip {} }

pub fn Grip.press(edit self, id: Int, pixel: Vector) {
  @lift(id)
  @fingers.push(Finger { id, from: pixel, at: pixel })
}

pub fn Grip.lift(edit self, id: Int) {
  @fingers.retain(it => it.id != id)
  @given = none
}

// Returns the view to go to from `framing`, or none unless this is one of several fingers.
pub fn Grip.move(
  edit self,
  id: Int,
  pixel: Vector,
  time: F64,
  framing: Framing,
  screen: Screen,
  field: Field,
) -> Framing? {
  moved = try @fingers.find_where(it => it.id == id)
  Finger { from, at, .. } = @fingers[moved]

  // Fingers that have gone past a limit needn't come all the way back before the view follows.
  // Moves that were made together have one time, and mustn't be split.
  is_turning_back = time != @moved_at and (pixel - at).dot(at - from) < 0.0
  if is_turning_back or @given != some(framing) {
    for edit it in @fingers { it.from = it.at }
    @held = framing
  }

  @fingers[moved].at = pixel
  @moved_at = time
  if @fingers.size < 2 { return none }
  (before, now) = (@fingers.map(it => it.from), @fingers.map(it => it.at))
  @given = @held.carried(middle_of(before), middle_of(now), growth(before, now), screen, field)
  @given
}

fn middle_of(pixels: [Vector]) -> Vector {
  Vector { x: pixels.sum(it => it.x), y: pixels.sum(it => it.y) } / F64(pixels.size)
}

// Fingers that are on the same spot count as a pixel apart.
fn spread_of(pixels: [Vector]) -> F64 {
  middle = middle_of(pixels)
  max(pixels.sum(it => (it - middle).length()), 1.0)
}

// Rounding mustn't take the zoom off one of its limits.
fn growth(before: [Vector], now: [Vector]) -> F64 {
  ratio = spread_of(now) / spread_of(before)
  if ratio.is_near(1.0, 0.0001) { 1.0 } else { ratio }
}
