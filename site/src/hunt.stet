// Pointing at a pixel: asks the rules what's there, and acts on their answer.
import page { Rect }
import ./advice
import ./pointing { Card, Touch, outcome_of }
import ./ripple
import ./searcher
import ./sketch_card
import ./stance { start }
import ./stray_taps
import ./vector { Vector }
import ./walk

must only panic explicitly

// How near a click or a fingertip has to be, in pixels.
const pointer_reach = 14.0

fn card_in(box: Rect) -> Card {
  Card {
    top_left: searcher.lens.point_at(Vector { x: box.x, y: box.y }),
    bottom_right: searcher.lens.point_at(Vector { x: box.x + box.width, y: box.y + box.height }),
  }
}

// A card that was there when a press began still counts, though it may have gone since.
pub fn point_at(pixel: Vector, box_at_press: Rect? = none) {
  box = if sketch_card.box() is some(now) { some(now) } else { box_at_press }
  touch = Touch {
    glance: searcher.glance,
    point: searcher.lens.point_at(pixel),
    reach: pointer_reach / searcher.lens.scale,
    card: box.map(it => card_in(it)),
  }

  // Recording a find may bring in another tab's thicket, so keep hold of this one.
  hideout = walk.hideout else return
  outcome = outcome_of(touch, hideout.value, walk.page)
  if outcome != :card { ripple.spread_from(pixel, outcome is :found(_)) }
  match outcome {
    :card => sketch_card.put_away()
    :found(perch) => {
      walk.record(perch, start.leaned_by(searcher.eye), hideout.perches.size)
      stray_taps.note_find()
      sketch_card.show(perch)
      advice.say(:found(hideout.perches[perch].insect.species))
    }
    :found_before(perch) => advice.say(:found_before(hideout.perches[perch].insect.species))
    :leaves if searcher.eye == Vector {} and walk.remaining != some(0) => advice.say(:too_soon)
    :leaves => advice.say(if walk.note_miss(hideout.perches.size) { :missed } else { :only_leaves })
  }
}
