// Where the searcher can put their head. A path of seven stones curves round the thicket, and the
// search starts upright on the middle one. Every Stance can be reached, and nothing else can.
import json { Json }
import ./vector { Vector }

pub const stride = 300
pub const most_across = 3 * stride
pub const most_rise = 300

pub type Across = Int where -most_across <= it <= most_across
pub type Rise = Int where -most_rise <= it <= most_rise

// How far the head is to the right of where it started, and how far above.
pub data Stance { across: Across = 0, rise: Rise = 0 }
pub Stance is Json

pub type Side = left | right

pub const start = Stance {}

// Each stone, crouching, upright and on tiptoe. Insects judge their perches from these.
pub const lookouts: List<Stance> = list_lookouts()

fn list_lookouts() -> List<Stance> {
  var stances = List<Stance>()
  for stone in -3..=3 {
    for height in -1..=1 {
      stance = Stance { across: stone * stride, rise: height * most_rise }
      if stance != start { stances.push(stance) }
    }
  }

  stances
}

// Moves the head as far as it can go toward where it's asked.
pub fn Stance.leaned(self, across: Int, rise: Int) -> Stance {
  Stance {
    across: @across + across.clamp(-most_across - @across, most_across - @across),
    rise: @rise + rise.clamp(-most_rise - @rise, most_rise - @rise),
  }
}

// The same, for an offset in the picture's own units.
pub fn Stance.leaned_by(self, offset: Vector) -> Stance {
  @leaned(offset.x.round().to_int_clamped(), (-offset.y).round().to_int_clamped())
}

// Goes to the next stone on that side, if there is one.
pub fn Stance.stepped(self, side: Side) -> Stance {
  claim result.across % stride == 0 and result.rise == @rise
  claim if side == :left and @across > -most_across { 0 < @across - result.across <= stride }
  claim if side == :right and @across < most_across { 0 < result.across - @across <= stride }

  stone = match side {
    :left => @across.ceil_div(stride) - 1
    :right => @across.floor_div(stride) + 1
  }

  Stance { across: stone.clamp(-3, 3) * stride, rise: @rise }
}

// The eye's offset in the picture's own units.
pub fn Stance.eye(self) -> Vector { Vector { x: F64(@across), y: F64(-@rise) } }

// How many steps from the start the nearest stone is, on either side.
pub fn Stance.steps(self) -> Int { (@across.abs() + stride / 2) / stride }

// Such as "two steps left, crouching".
pub fn Stance.description(self) -> Text {
  if self == start { return "at the start" }
  side = if @across < 0 { "left" } else { "right" }
  place = match @steps() {
    0 => if @across == 0 { "on the middle stone" } else { "leaning {side}" }
    1 => "one step {side}"
    2 => "two steps {side}"
    else => "three steps {side}"
  }

  if @rise.abs() < most_rise / 3 { return place }
  if @rise > 0 { "{place}, on tiptoe" } else { "{place}, crouching" }
}

pub proof fn every_stance_is_reachable(from: Stance, to: Stance) {
  claim from.leaned(to.across - from.across, to.rise - from.rise) == to
}
