// Turns taps, drags, pinches, the wheel and held keys into the searcher's moves.
import extra/gestures { Motion }
import ./framing { is_turned }
import ./gesture { Gesture }
import ./hunt
import ./searcher
import ./sketch_card
import ./vector { Vector }
import ./walk

// How far the head moves for each unit of the picture that's dragged over, and in each second that
// an arrow key is held.
const drag_gain = 1.5
const lean_speed = 520.0

// In pixels a second.
const aim_speed = 380.0

var gesture = Gesture()
var was_turned = false
var held_arrows = Set<Text>()
var is_shift_held = false

// Where the keyboard is pointing, in pixels. It's put away when the pointer is used.
var aimed: Vector? = none
pub live aim = @aimed.map(pixel => searcher.screen.in_clearing(pixel))
pub live focal_pixel = @aim else searcher.screen.clearing_middle

// Each thicket has a canvas of its own. It doesn't have the focus, and may never hear the lift of a
// finger that went down on the last one.
task forget_last_thicket {
  restart on walk.plan

  @gesture = Gesture()
  @aimed = none
}

// A finger that's down as the window turns lands somewhere else in it, and mustn't lean or miss.
// Its event may come before the next frame has measured the screen, so this asks the window.
fn forget_gesture_on_turning() {
  (width, height) = Window.size()
  is_turned_now = is_turned(Vector { x: F64(width), y: F64(height) }, walk.plan.field)
  if is_turned_now != @was_turned { @gesture = Gesture() }
  @was_turned = is_turned_now
}

pub fn press(event: PointerEvent) {
  if walk.was_waiting_at(event.time_stamp) { return }
  forget_gesture_on_turning()
  @aimed = none
  @gesture.press(event, sketch_card.box())
}

pub fn move(event: PointerEvent) {
  forget_gesture_on_turning()
  field = walk.plan.field
  movement = @gesture.move(event, searcher.goal_framing, searcher.screen, field) else return
  match movement {
    :carry(framing) => searcher.take_view(framing)
    :drag(motion) if event.shift => reframe(motion)
    :drag(motion) => {
      scale = searcher.screen.least_scale(field)
      searcher.lean(Vector { x: motion.dx, y: motion.dy } * (drag_gain / scale))
    }
  }
}

pub fn lift(event: PointerEvent) {
  forget_gesture_on_turning()
  if @gesture.lift(event) {
    hunt.point_at(Vector { x: event.x, y: event.y }, box_at_press: @gesture.card_box)
  }
}

pub fn cancel(event: PointerEvent) { @gesture.cancel(event) }

pub fn turn_wheel(event: PointerEvent) {
  event.prevent_default()
  if walk.was_waiting_at(event.time_stamp) { return }
  reframe(gestures.wheel(event, always_zooms: true))
}

fn reframe(motion: Motion) {
  searcher.pan(Vector { x: motion.dx, y: motion.dy })
  searcher.zoom(motion.scale, Vector { x: motion.x, y: motion.y })
}

fn direction_of(key: Str) -> Vector? {
  match key {
    "ArrowLeft" => Vector { x: -1.0 }
    "ArrowRight" => Vector { x: 1.0 }
    "ArrowUp" => Vector { y: -1.0 }
    "ArrowDown" => Vector { y: 1.0 }
    else => none
  }
}

pub fn hold_key(event: KeyEvent) {
  @is_shift_held = event.shift
  direction = direction_of(event.key) else return
  if event.alt or event.ctrl or event.meta { return }
  event.prevent_default()
  if walk.was_waiting_at(event.time_stamp) { return }

  // Enter has to reach the thicket, and not the last button that was pressed.
  if event.shift { Window.focus("thicket") }

  // A repeat mustn't take hold of an arrow that release_keys has let go of.
  if event.repeat { return }

  // A tap may be over before the next frame, so it counts for a little by itself.
  follow_arrow(direction, 0.04)
  @held_arrows.add(event.key)
}

pub fn release_key(event: KeyEvent) {
  // Letting go of Shift a moment early shouldn't turn an aim into a lean.
  if event.key == "Shift" { release_keys() }
  @held_arrows.swap_remove(event.key)
}

pub fn release_keys() { @held_arrows = Set<Text>() }

// A key that's let go in another window is never reported.
task release_keys_on_blur {
  loop {
    await Window.wait_for(["blur"])
    release_keys()
  }
}

pub fn follow_held_keys(seconds: F64) {
  for key in @held_arrows { follow_arrow(direction_of(key) else continue, seconds) }
}

fn follow_arrow(direction: Vector, seconds: F64) {
  if @is_shift_held {
    move_aim(direction * aim_speed * seconds)
  } else {
    searcher.lean(direction * lean_speed * seconds)
  }
}

// At the clearing's edge, the aim pushes a close view along.
fn move_aim(by: Vector) {
  wanted = @focal_pixel + by
  allowed = searcher.screen.in_clearing(wanted)
  searcher.pan(allowed - wanted)
  @aimed = allowed
}

// The first press only shows where the aim is.
pub fn point_with_keys(event: KeyEvent) {
  if walk.was_waiting_at(event.time_stamp) { return }
  if @aim is some(pixel) { hunt.point_at(pixel) } else { @aimed = @focal_pixel }
}
