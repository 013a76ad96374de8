// Pointing at things, and what the page says about it.
import page { Rect }
import ./hints
import ./pointing { Card, Touch, outcome_of }
import ./searcher
import ./species { Species }
import ./stance { start }
import ./stray_taps
import ./vector { Vector }
import ./walk
import ./worth { miss_cost }

must only panic explicitly

// How near a click or a fingertip has to be, in pixels.
const pointer_reach = 14.0

type Remark = found(Species) | found_before(Species) | only_leaves | missed | too_soon

// A ring that spreads from the latest place that was pointed at. A new number starts it afresh.
pub data Ripple { number: Int, pixel: Vector, is_find: Bool }

var remark: Remark? = none
pub var ripple: Ripple? = none

// The perch of the latest find, for as long as its sketch is on show.
pub var fresh_find: Int? = none

pub live advice = match @remark {
  _ if walk.is_waiting => walk.pushing_on
  some(:found(species)) => "{species.title}! It's in your sketchbook."
  some(:found_before(species)) => "You've already found that {species.title.lower_ascii()}."
  some(:only_leaves) => "Only leaves."
  some(:missed) => "Only leaves. That costs {miss_cost}."
  some(:too_soon) if searcher.is_at_start => "From here they can't be seen at all. Lean first."
  some(:too_soon) | none => standing_advice()
}

fn standing_advice() -> Text {
  if hints.in_view is some(insect) {
    name = insect.species.title.lower_ascii()
    return if hints.is_ringed {
      "The {name} is inside the ring."
    } else {
      "One {name} is in clear view from here."
    }
  }

  match (walk.remaining == some(0), searcher.is_at_start) {
    (false, true) => "Drag to lean, or step sideways."
    (false, false) if searcher.is_window_turned => "Point at any loose outline, or look around."
    (false, false) => "Point at any outline that comes loose."
    (true, false) => "Go back to the start to see where they all were."
    (true, true) => "They were in plain sight all along."
  }
}

// Makes way for a hint, whose insect the latest sketch could cover.
pub fn hush() {
  @remark = none
  @fresh_find = none
}

task forget_last_thicket {
  restart on walk.plan

  @remark = none
  @ripple = none
  @fresh_find = none
}

// Where the latest find's card is on the screen. It lets the pointer through, so that drags lean.
pub fn card_box() -> Rect? { page.rect(".fresh-sketch") }

fn card_in(box: Rect) -> Card {
  Card {
    top_left: searcher.lens.point_at(Vector { x: box.x, y: box.y }),
    bottom_right: searcher.lens.point_at(Vector { x: box.x + box.width, y: box.y + box.height }),
  }
}

// A card that was there when a press began still counts, though it may have gone since.
pub fn point_at(pixel: Vector, box_at_press: Rect? = none) {
  box = if card_box() is some(now) { some(now) } else { box_at_press }
  touch = Touch {
    glance: searcher.glance,
    point: searcher.lens.point_at(pixel),
    reach: pointer_reach / searcher.lens.scale,
    card: box.map(it => card_in(it)),
  }

  // Recording a find may bring in another tab's thicket, so keep hold of this one.
  hideout = walk.hideout else return
  outcome = outcome_of(touch, hideout.value, walk.page)
  if outcome != :card {
    @ripple = Ripple { number: (@ripple?.number else 0) +% 1, pixel, is_find: outcome is :found(_) }
  }

  match outcome {
    :card => @fresh_find = none
    :found(perch) => {
      walk.record(perch, start.leaned_by(searcher.eye), hideout.perches.size)
      stray_taps.note_find()
      show_off(perch)
      say(:found(hideout.perches[perch].insect.species))
    }
    :found_before(perch) => say(:found_before(hideout.perches[perch].insect.species))
    :leaves if searcher.eye == Vector {} and walk.remaining != some(0) => say(:too_soon)
    :leaves => say(if walk.note_miss(hideout.perches.size) { :missed } else { :only_leaves })
  }
}

action show_off(perch: Int) {
  restart if running

  @fresh_find = perch
  await sleep(5s)
  @fresh_find = none
}

action say(remark: Remark) {
  restart if running

  @remark = remark
  await sleep(4s)
  @remark = none
}
