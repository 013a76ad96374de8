// Turns taps, drags, pinches, the wheel and held keys into the searcher's moves.
import extra/gestures { Motion }
import ./hunt
import ./searcher
import ./vector { Vector }
import ./walk

// How far the head moves for each unit of the picture that's dragged over, and in each second that
// an arrow key is held.
const drag_gain = 1.5
const key_speed = 520.0

var pointers = gestures.Pointers.new()
var held_arrows = Set<Text>()

pub fn press(event: PointerEvent) {
  if event.button == 0 { @pointers.press(event) }
}

pub fn move(event: PointerEvent) {
  motion = @pointers.move(event) else return
  if motion.pointer_count > 1 or event.shift {
    reframe(motion)
  } else {
    searcher.lean(
      Vector { x: motion.dx, y: motion.dy } * (drag_gain / searcher.screen.fit(walk.plan.field))
    )
  }
}

pub fn lift(event: PointerEvent) {
  if @pointers.lift(event) { hunt.point_at(Vector { x: event.x, y: event.y }) }
}

pub fn cancel(event: PointerEvent) { @pointers.cancel(event) }

pub fn turn_wheel(event: PointerEvent) {
  event.prevent_default()
  reframe(gestures.wheel(event, always_zooms: true))
}

fn reframe(motion: Motion) {
  searcher.pan(Vector { x: motion.dx, y: motion.dy })
  searcher.zoom(motion.scale, Vector { x: motion.x, y: motion.y })
}

fn direction_of(key: Str) -> Vector? {
  match key {
    "ArrowLeft" => Vector { x: -1.0 }
    "ArrowRight" => Vector { x: 1.0 }
    "ArrowUp" => Vector { y: -1.0 }
    "ArrowDown" => Vector { y: 1.0 }
    else => none
  }
}

pub fn hold_key(event: KeyEvent) {
  direction = direction_of(event.key) else return
  if event.alt or event.ctrl or event.meta { return }
  event.prevent_default()

  // A tap may be over before the next frame, so it counts for a little by itself.
  if not event.repeat { follow_arrow(direction, 0.04) }
  @held_arrows.add(event.key)
}

pub fn release_key(event: KeyEvent) { @held_arrows.swap_remove(event.key) }

// A key that's let go in another window is never reported.
task release_keys {
  loop {
    await Window.wait_for(["blur"])
    @held_arrows = Set<Text>()
  }
}

pub fn follow_held_keys(seconds: F64) {
  for key in @held_arrows { follow_arrow(direction_of(key) else continue, seconds) }
}

fn follow_arrow(direction: Vector, seconds: F64) { searcher.lean(direction * key_speed * seconds) }
