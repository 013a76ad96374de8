// Where the searcher is and what they're looking at. Controls set a goal, and the view glides to
// it.
import ./framing { Framing, Screen, is_turned }
import ./pose { Glance }
import ./stance { Side, Stance, start }
import ./vector { Circle, Vector }
import ./walk

// The higher a pace is, the sooner the view catches up with its goal.
table Pace  | rate: F64 {
  strolling | 4.5
  brisk     | 16.0
}

pub var stance = start
pub var goal_framing = Framing {}
pub var has_moved = false
var pace = Pace.strolling

// A stance is in whole units, so the fraction that a lean leaves over is carried to the next.
var spare_lean = Vector {}

pub var eye = Vector {}
var framing = Framing {}
var breeze_time = 0.0
pub var screen = Screen { size: Vector {}, clearing_middle: Vector {}, clearing_size: Vector {} }

pub live glance = Glance { eye: @eye, time: @breeze_time }
pub live lens = @framing.lens(@screen, walk.plan.field)
pub live is_window_turned = is_turned(@screen.size, walk.plan.field)
pub live is_at_start = @stance == start
pub live is_reframed = @goal_framing != Framing {}

// `hinted` is round the insect that the page says is in view, if there is one.
pub fn fit_to(screen: Screen, hinted: Circle?) {
  // No change of window moves the searcher, or saves anything.
  claim @stance == old @stance and identical(@eye, old @eye)
  claim never uses Storage.set

  if screen == @screen { return }
  field = walk.plan.field
  if fresh_view(screen, hinted) is some(fresh) {
    @goal_framing = fresh
    @framing = fresh
  }

  @screen = screen
  @goal_framing = @goal_framing.kept_in(screen, field)
  @framing = @framing.kept_in(screen, field)
}

// The view to start afresh with in a window of a new size, or none if the present one is kept.
fn fresh_view(screen: Screen, hinted: Circle?) -> Framing? {
  field = walk.plan.field
  has_turned = is_turned(screen.size, field) != is_turned(@screen.size, field)
  if hinted is some(circle) {
    // A window may turn in many steps, as when its edge is dragged.
    is_cut_off = @goal_framing.zoom == 1.0
      and @goal_framing.shows(circle, @screen, field)
      and not @goal_framing.kept_in(screen, field).shows(circle, screen, field)
    if has_turned or is_cut_off { return Framing.taking_in(circle, screen, field) }
  }

  if has_turned and is_turned(screen.size, field) { Framing {} } else { none }
}

// A move counts toward the score at once, and not when the view has caught up.
fn head_for(goal: Stance, pace: Pace) {
  @stance = goal
  @pace = pace
  walk.note_move(goal)
}

// Leans by a distance in the picture's units, where y points down.
pub fn lean(by: Vector) {
  wanted = by + @spare_lean
  whole = Vector { x: wanted.x.round(), y: wanted.y.round() }
  @spare_lean = wanted - whole
  head_for(@stance.leaned_by(whole), :brisk)
}

pub fn step(side: Side) { head_for(@stance.stepped(side), :strolling) }

// Walks to a stance, and takes the opening view from there.
pub fn go_to(goal: Stance) {
  head_for(goal, :strolling)
  @spare_lean = Vector {}
  @goal_framing = Framing {}
}

// Makes sure that a circle of the field is in view.
pub fn look_toward(circle: Circle) {
  @goal_framing = Framing.taking_in(circle, @screen, walk.plan.field)
}

// Every search begins at the start, with no glide that could give an insect away.
pub fn arrive() {
  go_to(start)
  @eye = Vector {}
  @framing = Framing {}
  @has_moved = false
}

pub fn take_view(framing: Framing) { @goal_framing = framing }

pub fn zoom(factor: F64, pixel: Vector) {
  about = @goal_framing.lens(@screen, walk.plan.field).point_at(pixel)
  @goal_framing = @goal_framing.zoomed(factor, about, @screen, walk.plan.field)
}

// Drags a close view, or a turned window's, by some pixels.
pub fn pan(pixels: Vector) {
  scale = @goal_framing.lens(@screen, walk.plan.field).scale
  @goal_framing = @goal_framing.panned(-pixels / scale, @screen, walk.plan.field)
}

// With reduced motion the air is still, and the view goes straight to its goal.
pub fn advance(seconds: F64, is_still: Bool) {
  if not @is_at_start or @is_reframed { @has_moved = true }
  if not is_still { @breeze_time += seconds }
  @framing = @framing.toward(@goal_framing, if is_still { 1.0 } else { share_at(:brisk, seconds) })
  gap = (@eye - @stance.eye()) * (if is_still { 0.0 } else { 1.0 - share_at(@pace, seconds) })
  @eye = if gap.length() < 0.5 { @stance.eye() } else { @stance.eye() + gap }
}

// How much of the way to its goal the view goes in this time.
fn share_at(pace: Pace, seconds: F64) -> F64 { 1.0 - (-pace.rate * seconds).exp() }
