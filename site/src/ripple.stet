// The ring that spreads from the latest place that was pointed at.
import ./vector { Vector }
import ./walk

must only panic explicitly

// A new number starts it afresh.
pub data Ripple { number: Int, pixel: Vector, is_find: Bool }

pub var latest: Ripple? = none

pub fn spread_from(pixel: Vector, is_find: Bool) {
  @latest = Ripple { number: (@latest?.number else 0) +% 1, pixel, is_find }
}

task forget_last_thicket {
  restart on walk.plan

  @latest = none
}
