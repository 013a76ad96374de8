// A plan is all that's needed to grow a thicket and its insects, the same every time.
import json { Json }
import ./habitat { Habitat }
import ./species { Species }
import ./vector { Vector }

// Insects keep to a field, which reaches this far from the picture's middle, and which fits on
// the screen unless the window is turned. A phone that's held upright gets a tall one.
pub table Field | half_width: F64 | half_height: F64 {
  wide          | 760.0           | 370.0
  tall          | 370.0           | 600.0
}

pub fn Field.reach(self) -> Vector { Vector { x: @half_width, y: @half_height } }

pub fn Field.holds(self, middle: Vector, radius: F64) -> Bool {
  middle.x.abs() + radius <= @half_width and middle.y.abs() + radius <= @half_height
}

// The first thicket of a walk is number 1.
pub type Number = Int where it >= 1

// A plan grows by the edition that it was begun in, so a row here can never change.
//
// An insect that finds no fair perch among about `most_scouted` doesn't come, and isn't counted.
// Its thicket is then grown again, up to `most_regrowths` times. That's what takes the time, so the
// second edition gives up on a crowded thicket sooner, and has smaller insects in a tall field.
pub table Edition | most_scouted: Size | most_regrowths: Size | tall_scale: F64 {
  first           | 300                | 5                    | 1.0
  second          | 112                | 11                   | 0.8
}

pub const newest_edition = Edition.second

// A plan that was saved before there were editions is of the first.
pub data Plan { seed: u32, number: Number = 1, field: Field = :wide, edition: Edition = :first }
pub Plan is Json

pub fn Plan.habitat(self) -> Habitat { Habitat.of_thicket(@number) }

// Each thicket brings one more species, until they've all been met.
pub fn Plan.newest_species(self) -> Species { Species.all[min(@number, Species.all.size) - 1] }

// How many insects come looking for a perch.
pub table arrivals(number: Int) -> Size {
  1      => 3
  2      => 4
  3 or 4 => 5
  else   => 6
}

// How many perches each of them sets out to compare. This is what makes later insects harder to
// find.
pub table perches_compared(number: Int) -> Size {
  1    => 2
  2    => 5
  3    => 10
  4    => 18
  5    => 28
  6    => 40
  else => 56
}

pub proof fn later_insects_compare_more(earlier: Number, later: Number) {
  require earlier < later
  claim perches_compared(earlier) <= perches_compared(later)
  claim if earlier < 7 { perches_compared(earlier) < perches_compared(later) }
}

// Insects get a little smaller, and a lot more poised, over the first seven thickets.
pub fn Plan.insect_poise(self) -> Int { 2 * min(@number, 7) }

pub fn Plan.insect_scale(self) -> F64 {
  (0.98 - 0.03 * F64(min(@number, 7))) * (if @field == :tall { @edition.tall_scale } else { 1.0 })
}
