// What happens when the searcher points at something.
//
// A touch *centers on* what's under its very middle, and *reaches* what's under any of the
// fingertip. An insect's parts are its body and its outline. A part is *open* where no card, leaf
// or other insect's body is in front of it.
import ./hideout { Hideout }
import ./insect { Insect }
import ./journal { Page }
import ./pose { Glance }
import ./thicket { is_covered }
import ./vector { Vector }

// The part of the picture that a new sketch's card hides.
pub data Card { top_left: Vector, bottom_right: Vector }

// A fingertip covers everything within `reach` of its point, except what's under the card.
pub data Touch { glance: Glance, point: Vector, reach: F64, card: Card? = none }

pub type Outcome = found(perch: Int) | found_before(perch: Int) | leaves | card

// Below both of these an insect can't be told from the thicket, so hitting it would be pure luck.
const faintest_contrast = 0.015
const faintest_outline = 0.02

fn Touch.card_hides(self, point: Vector) -> Bool {
  @card is some(card)
    and card.top_left.x <= point.x <= card.bottom_right.x
    and card.top_left.y <= point.y <= card.bottom_right.y
}

// Whatever may be in front.
fn Touch.centers_on_any_part(self, insect: Insect) -> Bool {
  insect.has(@point, @glance) or insect.outline_has(@point, @glance)
}

fn Touch.centers_on_open_part(self, hideout: Hideout, perch: Int) -> Bool {
  not @card_hides(@point)
    and @centers_on_any_part(hideout.perches[perch].insect)
    and hideout.is_open(perch, @point, @glance)
}

// Two insects are open at one point where the nearer one's outline is painted over the other.
fn Touch.centers_on_frontmost_part(self, hideout: Hideout, perch: Int) -> Bool {
  if not @centers_on_open_part(hideout, perch) { return false }
  for other in 0..hideout.perches.size {
    if hideout.is_in_front(other, perch) and @centers_on_open_part(hideout, other) { return false }
  }

  true
}

// The insect that shows at the touch's middle.
fn Touch.frontmost(self, hideout: Hideout) -> Int? {
  claim if result is some(perch) { 0 <= perch < hideout.perches.size }

  // Only one insect can show at a point.
  claim every perch in 0..hideout.perches.size {
    @centers_on_frontmost_part(hideout, perch) == (result == some(perch))
  }

  for perch in 0..hideout.perches.size {
    if @centers_on_frontmost_part(hideout, perch) { return perch }
  }

  none
}

// The points of an insect that the rest of the fingertip may reach.
fn Touch.marks_on(self, insect: Insect) -> List<Vector> {
  insect.spots(@glance) + insect.outline_near(@point, @glance)
}

fn Touch.reaches(self, mark: Vector) -> Bool {
  (mark - @point).length() <= @reach and not @card_hides(@point) and not @card_hides(mark)
}

fn Touch.reaches_open_mark(self, hideout: Hideout, perch: Int, mark: Vector) -> Bool {
  @reaches(mark) and hideout.is_open(perch, mark, @glance)
}

// In a close view a fingertip can fall between the marks, so its middle counts too.
fn Touch.reaches_open_part(self, hideout: Hideout, perch: Int) -> Bool {
  @centers_on_open_part(hideout, perch)
    or @marks_on(hideout.perches[perch].insect)
      .any(mark => @reaches_open_mark(hideout, perch, mark))
}

fn Touch.insects_reached(self, hideout: Hideout) -> List<Int> {
  claim every perch in result {
    0 <= perch < hideout.perches.size and @reaches_open_part(hideout, perch)
  }

  claim every perch in 0..hideout.perches.size {
    if @reaches_open_part(hideout, perch) { result.has(perch) }
  }

  var reached = List<Int>()
  for perch in 0..hideout.perches.size {
    if @reaches_open_part(hideout, perch) { reached.push(perch) }
  }

  reached
}

// Of some insects that the fingertip reaches, the one with an open mark closest to its middle.
fn Touch.closest(self, hideout: Hideout, perches: [Int]) -> Int? {
  claim if result is some(perch) { perches.has(perch) } else { perches.is_empty() }

  perches.min_by(perch => {
    gaps = @marks_on(hideout.perches[perch].insect)
      .filter(mark => @reaches_open_mark(hideout, perch, mark))
      .map(mark => (mark - @point).length())

    // An insect with no mark in reach is touched only by the middle. The frontmost one there has
    // had its turn, so this is one behind it, and it counts as being as far off as any can be.
    gaps.min() else @reach
  })
}

// The claims below write 0.015 and 0.02 out on purpose. Those are README.md's numbers, so a slip in
// a constant breaks the proof, and doesn't change what's promised.
fn Touch.can_make_out(self, hideout: Hideout, perch: Int) -> Bool {
  require 0 <= perch < hideout.perches.size
  spec hider = hideout.perches[perch].insect
  claim if hideout.is_clear(perch, @glance) { result }
  claim if hider.contrast(hideout.thicket, @glance) >= 0.015 { result }
  claim if hider.looseness(hideout.thicket, @glance.eye) >= 0.02 { result }
  claim if identical(@glance.eye, Vector {}) { not result }

  insect = hideout.perches[perch].insect
  insect.contrast(hideout.thicket, @glance) >= faintest_contrast
    or insect.looseness(hideout.thicket, @glance.eye) >= faintest_outline
}

// Whether this point of an insect has no leaf over it, and no insect that's nearer. It restates
// Hideout.is_open on purpose, since a claim that called that would share any slip in it.
spec fn is_bare(insect: Insect, point: Vector, hideout: Hideout, glance: Glance) -> Bool {
  not is_covered(insect.surroundings(hideout.thicket, glance), insect.layer, point)
    and every it in hideout.perches {
      not (it.insect.pose.depth < insect.pose.depth and it.insect.has(point, glance))
    }
}

// A touch goes to the first of these that there is:
// 1. The card, if it centers on that.
// 2. The frontmost insect at its middle, if that's hidden and can be made out.
// 3. The closest hidden insect that it reaches and that can be made out. If the frontmost is a
//    found one, this has to be clearly exposed, or a second click could make a lucky find.
// 4. The frontmost insect, if that's found.
// 5. The closest found insect that it reaches.
// 6. The leaves.
pub fn outcome_of(touch: Touch, hideout: Hideout, page: Page) -> Outcome {
  // THE CARD. Pointing at it does nothing else, and nothing is found by reaching under its edge.
  // `reaches` sees to that already, and the claim says it again in case that slips.
  claim (result == :card) == touch.card_hides(touch.point)
  claim if result is :found(perch) {
    insect = hideout.perches[perch].insect
    touch.centers_on_any_part(insect)
      or any mark in touch.marks_on(insect) { touch.reaches(mark) and not touch.card_hides(mark) }
  }

  // WHAT'S NEVER GIVEN AWAY. Only a hidden insect that's under the finger is ever found.
  claim if result is :found(perch) {
    0 <= perch < hideout.perches.size
      and not page.has_found(perch)
      and touch.reaches_open_part(hideout, perch)
  }

  // It's never found through a leaf, or through an insect that's nearer.
  claim if result is :found(perch) {
    insect = hideout.perches[perch].insect
    (touch.centers_on_any_part(insect) and is_bare(insect, touch.point, hideout, touch.glance))
      or any mark in touch.marks_on(insect) {
        touch.reaches(mark) and is_bare(insect, mark, hideout, touch.glance)
      }
  }

  // Nothing is ever found from the start, even by luck.
  claim if identical(touch.glance.eye, Vector {}) { result is not :found(_) }

  // Saying "already found" never gives away an insect that's still hidden.
  claim if result is :found_before(perch) {
    0 <= perch < hideout.perches.size
      and page.has_found(perch)
      and touch.reaches_open_part(hideout, perch)
  }

  // WHAT'S NEVER A MISS. Reaching a hidden insect that's clearly exposed makes a find.
  claim every perch in 0..hideout.perches.size {
    if not page.has_found(perch)
        and hideout.is_clear(perch, touch.glance)
        and touch.reaches_open_part(hideout, perch) {
      result is :found(_)
    }
  }

  // Pointing at an outline that can be seen, with nothing in front of it, is never "only leaves".
  claim every perch, it in hideout.perches {
    if it.insect.outline_has(touch.point, touch.glance)
        and hideout.is_open(perch, touch.point, touch.glance)
        and (page.has_found(perch)
          or it.insect.looseness(hideout.thicket, touch.glance.eye) >= 0.02) {
      result is not :leaves
    }
  }

  // Nor is reaching a hidden insect whose outline can be seen, and centering on it finds it.
  claim every perch, it in hideout.perches {
    if not page.has_found(perch)
        and it.insect.looseness(hideout.thicket, touch.glance.eye) >= 0.02
        and touch.reaches_open_part(hideout, perch) {
      result is not :leaves
        and (if touch.centers_on_frontmost_part(hideout, perch) { result == :found(perch) })
    }
  }

  // WHICH INSECT WINS. A hidden one at the middle beats its neighbors, once its skin has slipped.
  claim every perch, it in hideout.perches {
    if not page.has_found(perch)
        and it.insect.contrast(hideout.thicket, touch.glance) >= 0.015
        and touch.centers_on_frontmost_part(hideout, perch) {
      result == :found(perch)
    }
  }

  // A found one at the middle gives way only to a hidden one that's clearly exposed.
  claim every perch in 0..hideout.perches.size {
    if page.has_found(perch) and touch.centers_on_frontmost_part(hideout, perch) {
      result == :found_before(perch)
        or (result is :found(other) and hideout.is_clear(other, touch.glance))
    }
  }

  if touch.card_hides(touch.point) { return :card }
  frontmost = touch.frontmost(hideout)
  if frontmost is some(perch) and not page.has_found(perch) and touch.can_make_out(hideout, perch) {
    return :found(perch)
  }

  is_on_a_find = frontmost is some(perch) and page.has_found(perch)
  reached = touch.insects_reached(hideout)
  known = reached.filter(perch => page.has_found(perch))
  findable = reached.filter(perch => {
    not page.has_found(perch)
      and touch.can_make_out(hideout, perch)
      and (not is_on_a_find or hideout.is_clear(perch, touch.glance))
  })

  // An insect in reach is in neither list only if it's hidden, and too faint for this touch.
  prove every perch in reached {
    if page.has_found(perch) {
      not known.is_empty()
    } else if hideout.is_clear(perch, touch.glance)
        or (not is_on_a_find and touch.can_make_out(hideout, perch)) {
      not findable.is_empty()
    }
  }

  if touch.closest(hideout, findable) is some(perch) { return :found(perch) }
  if frontmost is some(perch) and is_on_a_find { return :found_before(perch) }
  if touch.closest(hideout, known) is some(perch) { :found_before(perch) } else { :leaves }
}
