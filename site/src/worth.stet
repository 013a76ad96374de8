// What a find is worth, which goes by how far the searcher has been, and what a miss costs.
import ./stance { Across, Stance, stride }

pub type Points = Int where 1 <= it <= 10

pub const most_points: Points = 10
pub const hinted_points: Points = 1
pub const miss_cost = 2

// The first of these takes in the middle stone too.
pub table Range | worth: Points {
  one_step      | 10
  two_steps     | 6
  three_steps   | 3
}

pub fn Range.of(stance: Stance) -> Range {
  claim result.worth
    == if stance.across.abs() < 450 { 10 } else if stance.across.abs() < 750 { 6 } else { 3 }

  match stance.steps() {
    0 | 1 => :one_step
    2 => :two_steps
    else => :three_steps
  }
}

pub fn Range.holds(self, stance: Stance) -> Bool { Int(Range.of(stance)) <= Int(self) }

// The nearest place, on either side, where finds are worth less, and what they're worth there.
pub data Drop { across: Across, worth: Points }

pub fn Range.next_drop(self) -> Drop? {
  claim every stance: Stance {
    (Range.of(stance).worth < @worth) == (result is some(it) and stance.across.abs() >= it.across)
  }

  claim if result is some(it) { it.worth == Range.of(Stance { across: it.across }).worth }

  match self {
    :one_step => Drop { across: stride + stride / 2, worth: Range.two_steps.worth }
    :two_steps => Drop { across: 2 * stride + stride / 2, worth: Range.three_steps.worth }
    :three_steps => none
  }
}
