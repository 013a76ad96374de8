import ./journal { Find }
import ./plan { Plan }
import ./stance { Stance, lookouts, start }

const first = Plan { seed: 3 }

fn touch_middle(insect: Insect, stance: Stance) -> Touch {
  glance = Glance { eye: stance.eye(), time: 1.7 }
  Touch { glance, point: insect.middle(glance), reach: 16.0 }
}

test "each insect is found from its giveaway, once, and never from the start" {
  hideout = Hideout.grow(first)
  var page = Page { plan: first }
  for perch, it in hideout.perches {
    expect outcome_of(touch_middle(it.insect, start), hideout, page) == :leaves
    touch = touch_middle(it.insect, it.giveaway)
    beside = Touch { ..touch, point: touch.point + Vector { y: it.insect.radius() + 17.0 } }
    expect outcome_of(beside, hideout, page) != :found(perch)
    expect outcome_of(touch, hideout, page) == :found(perch)
    page.finds.push(Find { perch, seen_from: it.giveaway })
    expect outcome_of(touch, hideout, page) == :found_before(perch)
  }
}

test "an insect can't be found through the leaves that cover it" {
  hideout = Hideout.grow(Plan { seed: 3, number: 6 })
  var tried = 0
  for perch, it in hideout.perches {
    for lookout in lookouts {
      touch = touch_middle(it.insect, lookout)
      seen = it.insect.surroundings(hideout.thicket, touch.glance)
      if is_covered(seen, it.insect.layer, touch.point) {
        expect outcome_of(Touch { ..touch, reach: 0.0 }, hideout, Page { plan: first })
          != :found(perch)
        tried += 1
      }
    }
  }

  expect tried > 5
}
