// Gives up a dense screen's extra pixels if the device can't paint them fast enough. Smooth motion
// matters more here, since it's motion that gives an insect away.

const slow_frame = 0.04
const patience = 20

// `most_ratio` is the most canvas pixels to use for each CSS pixel.
pub type Sharpness { pub readonly most_ratio: F64 = 2.0, strain: Int = 0 }

pub fn Sharpness.new() -> Sharpness { Sharpness {} }

pub fn Sharpness.note_frame(edit self, seconds: F64) {
  @strain = if seconds > slow_frame { @strain + 1 } else { max(@strain - 1, 0) }
  if @strain >= patience {
    @most_ratio = max(@most_ratio - 0.5, 1.0)
    @strain = 0
  }
}

test "a run of slow frames costs sharpness, and an odd one doesn't" {
  var sharpness = Sharpness()
  for frame in 0..300 {
    sharpness.note_frame(if frame % 3 == 0 { 0.1 } else { 0.016 })
  }

  expect sharpness.most_ratio == 2.0
  for _ in 0..20 { sharpness.note_frame(0.1) }
  expect sharpness.most_ratio == 1.5
  for _ in 0..300 { sharpness.note_frame(0.1) }
  expect sharpness.most_ratio == 1.0
}
