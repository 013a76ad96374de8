// What happens when the searcher points at something.
import ./hideout { Hideout }
import ./insect { Insect }
import ./journal { Page }
import ./pose { Glance }
import ./thicket { Thicket, is_covered }
import ./vector { Vector }

// A fingertip covers everything within `reach` of its point.
pub data Touch { glance: Glance, point: Vector, reach: F64 }

pub type Outcome = found(perch: Int) | found_before(perch: Int) | leaves

// Below this contrast an insect can't be told from the thicket, so hitting it would be pure luck.
const faintest_contrast = 0.015

// Whether a touch lands on a part of the insect that has nothing in front of it.
fn Touch.lands_on(self, insect: Insect, thicket: Thicket) -> Bool {
  seen = insect.surroundings(thicket, @glance)
  var touched = insect.spots(@glance).filter(spot => (spot - @point).length() <= @reach)
  if insect.species.anatomy().has(insect.pose.frame(@glance).locate(@point)) {
    touched.push(@point)
  }

  touched.any(point => not is_covered(seen, insect.layer, point))
}

fn Touch.catches(self, insect: Insect, thicket: Thicket) -> Bool {
  @lands_on(insect, thicket) and insect.contrast(thicket, @glance) >= faintest_contrast
}

pub fn outcome_of(touch: Touch, hideout: Hideout, page: Page) -> Outcome {
  // Only a hidden insect that's under the finger is ever found.
  claim if result is :found(perch) {
    0 <= perch < hideout.perches.size
      and not page.has_found(perch)
      and touch.lands_on(hideout.perches[perch].insect, hideout.thicket)
  }

  // Pointing at a hidden insect that's clearly exposed is never a miss.
  claim every perch, it in hideout.perches {
    if not page.has_found(perch)
        and it.insect.is_clear(hideout.thicket, touch.glance)
        and touch.lands_on(it.insect, hideout.thicket) {
      result is :found(_)
    }
  }

  for perch, it in hideout.perches {
    if not page.has_found(perch) and touch.catches(it.insect, hideout.thicket) {
      return :found(perch)
    }
  }

  perch = hideout.perches.find_where(it => touch.lands_on(it.insect, hideout.thicket))
  if perch is some(known) and page.has_found(known) { :found_before(known) } else { :leaves }
}
