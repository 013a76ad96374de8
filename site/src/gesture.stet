// All that's known of the fingers, or the mouse, that are down on the thicket.
import page { Rect }
import extra/gestures { Motion, Pointers }
import ./framing { Framing, Screen }
import ./grip { Grip }
import ./plan { Field }
import ./vector { Vector }

// `pointers` tells a tap from a drag, and `grip` works out the view that several fingers make. They
// always hold the same fingers, since only these methods change them, and a gesture is only ever
// forgotten whole. `card_box` is where a new sketch's card was at the latest press.
pub type Gesture { pointers: Pointers, grip: Grip, pub readonly card_box: Rect? = none }

// One pointer makes a drag, and several carry the picture to a new view.
pub type Movement = drag(Motion) | carry(Framing)

pub fn Gesture.new() -> Gesture { Gesture { pointers: Pointers(), grip: Grip() } }

pub fn Gesture.press(edit self, event: PointerEvent, card_box: Rect?) {
  @card_box = card_box
  if event.button != 0 { return }
  @pointers.press(event)
  @grip.press(event.id, Vector { x: event.x, y: event.y })
}

// Returns none if the pointer isn't down, or if its press may still be a tap.
pub fn Gesture.move(
  edit self,
  event: PointerEvent,
  framing: Framing,
  screen: Screen,
  field: Field,
) -> Movement? {
  pixel = Vector { x: event.x, y: event.y }
  carried = @grip.move(event.id, pixel, event.time_stamp, framing, screen, field)
  motion = try @pointers.move(event)
  if motion.pointer_count > 1 { :carry(try carried) } else { :drag(motion) }
}

// Returns whether it was a tap or a click.
pub fn Gesture.lift(edit self, event: PointerEvent) -> Bool {
  @grip.lift(event.id)
  @pointers.lift(event)
}

pub fn Gesture.cancel(edit self, event: PointerEvent) {
  @grip.lift(event.id)
  @pointers.cancel(event)
}
