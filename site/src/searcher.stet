// Where the searcher is and what they're looking at. Controls set a goal, and the view glides to
// it.
import ./framing { Framing, Screen }
import ./pose { Glance }
import ./stance { Side, Stance }
import ./vector { Vector }
import ./walk

pub var stance = Stance {}
var eye = Vector {}
var breeze_time = 0.0

pub var screen = Screen { size: Vector {}, clearing_middle: Vector {}, clearing_size: Vector {} }
var framing = Framing {}

pub live glance = Glance { eye: @eye, time: @breeze_time }
pub live lens = @framing.lens(@screen, walk.plan.field)

pub fn fit_to(screen: Screen) { @screen = screen }

pub fn step(side: Side) { @stance = @stance.stepped(side) }

// With reduced motion the air is still, and the view goes straight to its goal.
pub fn advance(seconds: F64, is_still: Bool) {
  share = if is_still { 1.0 } else { 1.0 - (-6.0 * seconds).exp() }
  if not is_still { @breeze_time += seconds }
  gap = @stance.eye() - @eye
  @eye = if gap.length() * (1.0 - share) < 0.5 { @stance.eye() } else { @eye + gap * share }
}
