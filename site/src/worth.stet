// What a find is worth, which goes by how far the searcher has been, and what a miss costs.
import ./stance { Stance }

pub type Points = Int where 1 <= it <= 10

pub const most_points: Points = 10
pub const hinted_points: Points = 1
pub const miss_cost = 2

// The first of these takes in the middle stone too.
pub table Range | worth: Points {
  one_step      | 10
  two_steps     | 6
  three_steps   | 3
}

pub fn Range.of(stance: Stance) -> Range {
  claim result.worth
    == if stance.across.abs() < 450 { 10 } else if stance.across.abs() < 750 { 6 } else { 3 }

  match stance.steps() {
    0 | 1 => :one_step
    2 => :two_steps
    else => :three_steps
  }
}

pub fn Range.holds(self, stance: Stance) -> Bool { Int(Range.of(stance)) <= Int(self) }
