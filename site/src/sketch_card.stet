// The card that shows a new find's sketch for a while.
import page { Rect }
import ./walk

must only panic explicitly

// The perch of the find that's on show.
pub var shown: Int? = none

pub action show(perch: Int) {
  restart if running

  @shown = perch
  await sleep(5s)
  put_away()
}

pub fn put_away() { @shown = none }

// Where the card is on the screen. It lets the pointer through, so that drags lean, and so pointing
// has to be told of it.
pub fn box() -> Rect? { page.rect(".fresh-sketch") }

task forget_last_thicket {
  restart on walk.plan

  put_away()
}
