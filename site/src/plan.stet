// A plan is all that's needed to grow a thicket and its insects, the same every time.
import json { Json }
import ./habitat { Habitat }
import ./species { Species }
import ./vector { Vector }

// Insects keep to a field, which reaches this far from the picture's middle, and which always fits
// on the screen. A phone that's held upright gets a tall one.
pub table Field | half_width: F64 | half_height: F64 {
  wide          | 760.0           | 370.0
  tall          | 370.0           | 600.0
}

pub fn Field.reach(self) -> Vector { Vector { x: @half_width, y: @half_height } }

pub fn Field.holds(self, middle: Vector, radius: F64) -> Bool {
  middle.x.abs() + radius <= @half_width and middle.y.abs() + radius <= @half_height
}

// The first thicket of a walk is number 1.
pub type Number = Int where it >= 1

pub data Plan { seed: u32, number: Number = 1, field: Field = :wide }
pub Plan is Json

pub fn Plan.habitat(self) -> Habitat { Habitat.of_thicket(@number) }

// Each thicket brings one more species, until they've all been met.
pub fn Plan.newest_species(self) -> Species { Species.all[min(@number, Species.all.size) - 1] }

// How many insects come looking for a perch.
pub table arrivals(number: Int) -> Size {
  1      => 3
  2      => 4
  3 or 4 => 5
  else   => 6
}

// How many perches each of them sets out to compare. This is what makes later insects harder to
// find.
pub table perches_compared(number: Int) -> Size {
  1    => 2
  2    => 5
  3    => 10
  4    => 18
  5    => 28
  6    => 40
  else => 56
}

pub proof fn later_insects_compare_more(earlier: Number, later: Number) {
  require earlier < later
  claim perches_compared(earlier) <= perches_compared(later)
  claim if earlier < 7 { perches_compared(earlier) < perches_compared(later) }
}

// Insects get a little smaller, and a lot more poised, over the first seven thickets.
pub fn Plan.insect_poise(self) -> Int { 2 * min(@number, 7) }
pub fn Plan.insect_scale(self) -> F64 { 0.98 - 0.03 * F64(min(@number, 7)) }
