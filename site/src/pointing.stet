// What happens when the searcher points at something.
import ./hideout { Hideout }
import ./insect { Insect }
import ./journal { Page }
import ./pose { Glance }
import ./thicket { is_covered }
import ./vector { Vector }

// The part of the picture that a new sketch's card hides.
pub data Card { top_left: Vector, bottom_right: Vector }

// A fingertip covers everything within `reach` of its point, except what's under the card.
pub data Touch { glance: Glance, point: Vector, reach: F64, card: Card? = none }

pub type Outcome = found(perch: Int) | found_before(perch: Int) | leaves | card

// Below both of these an insect can't be told from the thicket, so hitting it would be pure luck.
const faintest_contrast = 0.015
const faintest_outline = 0.02

fn Touch.card_hides(self, point: Vector) -> Bool {
  @card is some(card)
    and card.top_left.x <= point.x <= card.bottom_right.x
    and card.top_left.y <= point.y <= card.bottom_right.y
}

// Whether the very middle of the fingertip is within an insect's body or its outline.
fn Touch.is_within(self, insect: Insect) -> Bool {
  insect.has(@point, @glance) or insect.rim_has(@point, @glance)
}

// The same, with no card, leaf or body in front.
fn Touch.is_on(self, hideout: Hideout, perch: Int) -> Bool {
  not @card_hides(@point)
    and @is_within(hideout.perches[perch].insect)
    and hideout.is_open(perch, @point, @glance)
}

// Whether this insect is what shows there. A nearer one's outline is painted over it.
fn Touch.is_right_on(self, hideout: Hideout, perch: Int) -> Bool {
  if not @is_on(hideout, perch) { return false }
  for other in 0..hideout.perches.size {
    if hideout.is_in_front(other, perch) and @is_on(hideout, other) { return false }
  }

  true
}

// The points of an insect that the rest of the fingertip may reach.
fn Touch.marks_on(self, insect: Insect) -> List<Vector> {
  insect.spots(@glance) + insect.rim_near(@point, @glance)
}

fn Touch.reaches(self, spot: Vector) -> Bool {
  (spot - @point).length() <= @reach and not @card_hides(@point) and not @card_hides(spot)
}

// Whether any of the fingertip is on a part of the insect that has nothing in front of it.
fn Touch.lands_on(self, hideout: Hideout, perch: Int) -> Bool {
  marks = @marks_on(hideout.perches[perch].insect)
  @is_on(hideout, perch)
    or marks.any(mark => @reaches(mark) and hideout.is_open(perch, mark, @glance))
}

// Of some insects that the fingertip lands on, the one that's closest to its middle.
fn Touch.closest(self, hideout: Hideout, perches: [Int]) -> Int? {
  claim if result is some(perch) { perches.has(perch) } else { perches.is_empty() }

  perches.min_by(perch => {
    @marks_on(hideout.perches[perch].insect)
        .filter(mark => @reaches(mark) and hideout.is_open(perch, mark, @glance))
        .map(mark => (mark - @point).length())
        .min()
      else @reach
  })
}

fn Touch.target(self, hideout: Hideout) -> Int? {
  claim if result is some(perch) { 0 <= perch < hideout.perches.size }

  // Only one insect can show at a point.
  claim every perch in 0..hideout.perches.size {
    @is_right_on(hideout, perch) == (result == some(perch))
  }

  for perch in 0..hideout.perches.size {
    if @is_right_on(hideout, perch) { return perch }
  }

  none
}

// Whether this point of an insect has no leaf over it, and no insect that's nearer.
spec fn is_bare(insect: Insect, point: Vector, hideout: Hideout, glance: Glance) -> Bool {
  not is_covered(insect.surroundings(hideout.thicket, glance), insect.layer, point)
    and every it in hideout.perches {
      not (it.insect.pose.depth < insect.pose.depth and it.insect.has(point, glance))
    }
}

fn Touch.can_make_out(self, hideout: Hideout, perch: Int) -> Bool {
  require 0 <= perch < hideout.perches.size
  spec hider = hideout.perches[perch].insect
  claim if hideout.is_clear(perch, @glance) { result }
  claim if hider.contrast(hideout.thicket, @glance) >= 0.015 { result }
  claim if hider.looseness(hideout.thicket, @glance.eye) >= 0.02 { result }
  claim if identical(@glance.eye, Vector {}) { not result }

  insect = hideout.perches[perch].insect
  insect.contrast(hideout.thicket, @glance) >= faintest_contrast
    or insect.looseness(hideout.thicket, @glance.eye) >= faintest_outline
}

pub fn outcome_of(touch: Touch, hideout: Hideout, page: Page) -> Outcome {
  // Only a hidden insect that's under the finger is ever found.
  claim if result is :found(perch) {
    0 <= perch < hideout.perches.size
      and not page.has_found(perch)
      and touch.lands_on(hideout, perch)
  }

  // It's never found through a leaf, or through an insect that's nearer.
  claim if result is :found(perch) {
    insect = hideout.perches[perch].insect
    (touch.is_within(insect) and is_bare(insect, touch.point, hideout, touch.glance))
      or any mark in touch.marks_on(insect) {
        touch.reaches(mark) and is_bare(insect, mark, hideout, touch.glance)
      }
  }

  // Pointing at the card does nothing else, and nothing is found by reaching under its edge.
  claim (result == :card) == touch.card_hides(touch.point)
  claim if result is :found(perch) {
    insect = hideout.perches[perch].insect
    touch.is_within(insect)
      or any mark in touch.marks_on(insect) { touch.reaches(mark) and not touch.card_hides(mark) }
  }

  // Pointing at an outline that can be seen, with nothing in front of it, is never a miss.
  claim every perch, it in hideout.perches {
    if it.insect.rim_has(touch.point, touch.glance)
        and hideout.is_open(perch, touch.point, touch.glance)
        and (page.has_found(perch)
          or it.insect.looseness(hideout.thicket, touch.glance.eye) >= 0.02) {
      result is not :leaves
    }
  }

  // Pointing at a hidden insect that's clearly exposed is never a miss.
  claim every perch in 0..hideout.perches.size {
    if not page.has_found(perch)
        and hideout.is_clear(perch, touch.glance)
        and touch.lands_on(hideout, perch) {
      result is :found(_)
    }
  }

  // A touch that's right on a hidden insect finds that one, and not its neighbor.
  claim every perch, it in hideout.perches {
    if not page.has_found(perch)
        and it.insect.contrast(hideout.thicket, touch.glance) >= 0.015
        and touch.is_right_on(hideout, perch) {
      result == :found(perch)
    }
  }

  // An outline that the page has drawn is never "only leaves", and a touch right on it finds it.
  claim every perch, it in hideout.perches {
    if not page.has_found(perch)
        and it.insect.looseness(hideout.thicket, touch.glance.eye) >= 0.02
        and touch.lands_on(hideout, perch) {
      result is not :leaves and (if touch.is_right_on(hideout, perch) { result == :found(perch) })
    }
  }

  // A touch that's right on a found insect finds no other, unless that one is clearly exposed.
  claim every perch in 0..hideout.perches.size {
    if page.has_found(perch) and touch.is_right_on(hideout, perch) {
      result == :found_before(perch)
        or (result is :found(other) and hideout.is_clear(other, touch.glance))
    }
  }

  // Nothing is ever found from the start, even by luck.
  claim if identical(touch.glance.eye, Vector {}) { result is not :found(_) }

  // Saying "already found" never gives away an insect that's still hidden.
  claim if result is :found_before(perch) {
    0 <= perch < hideout.perches.size and page.has_found(perch) and touch.lands_on(hideout, perch)
  }

  if touch.card_hides(touch.point) { return :card }
  target = touch.target(hideout)
  if target is some(perch) and not page.has_found(perch) and touch.can_make_out(hideout, perch) {
    return :found(perch)
  }

  is_on_a_find = target is some(perch) and page.has_found(perch)
  var findable = List<Int>(), known = List<Int>()
  for perch in 0..hideout.perches.size {
    invariant every it in known {
      0 <= it < perch and page.has_found(it) and touch.lands_on(hideout, it)
    }

    invariant every it in findable {
      0 <= it < perch
        and not page.has_found(it)
        and touch.lands_on(hideout, it)
        and touch.can_make_out(hideout, it)
        and (not is_on_a_find or hideout.is_clear(it, touch.glance))
    }

    invariant every passed in 0..perch {
      if touch.lands_on(hideout, passed) {
        if page.has_found(passed) {
          not known.is_empty()
        } else if hideout.is_clear(passed, touch.glance)
            or (not is_on_a_find and touch.can_make_out(hideout, passed)) {
          not findable.is_empty()
        }
      }
    }

    if not touch.lands_on(hideout, perch) { continue }
    if page.has_found(perch) {
      known.push(perch)
    } else if touch.can_make_out(hideout, perch)
        and (not is_on_a_find or hideout.is_clear(perch, touch.glance)) {
      findable.push(perch)
    }
  }

  if touch.closest(hideout, findable) is some(perch) { return :found(perch) }
  if target is some(perch) and is_on_a_find { return :found_before(perch) }
  if touch.closest(hideout, known) is some(perch) { :found_before(perch) } else { :leaves }
}
