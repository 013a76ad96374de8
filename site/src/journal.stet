// The record of a walk. It has a page for each thicket.
import json { Json }
import ./best { Best }
import ./plan { Field, Plan, newest_edition }
import ./stance { Stance }
import ./worth { Points, Range, hinted_points, miss_cost, most_points }

// `perch` is the insect's position in its hideout's list. A find from before there were scores has
// no points.
pub data Find { perch: Int, seen_from: Stance, was_hinted: Bool = false, points: Points? = none }

// `farthest` is how far the searcher has been, and `hinted` has each perch that a hint was about.
pub data Page {
  plan: Plan,
  finds: List<Find> = [],
  farthest: Range = :one_step,
  hinted: List<Int> = [],
  misses: Size = 0,
}

pub fn Page.is_scored(self) -> Bool { @finds.all(find => find.points is not none) }

// Misses that outweigh the finds so far still count against the next.
pub fn Page.score(self) -> Int? {
  claim (result is none) == any find in @finds { find.points is none }
  claim if result is some(score) {
    score == max(@finds.sum(find => find.points else 0) - 2 * @misses, 0)
  }

  // However a search goes, it's never in debt, and never does better than a perfect one.
  claim if result is some(score) { 0 <= score <= @perfect_score() }

  var earned = 0
  for find in @finds { earned += try find.points }
  max(earned - miss_cost * @misses, 0)
}

// What a finished search is out of, since it has a find for each insect that came.
pub fn Page.perfect_score(self) -> Int {
  claim result == 10 * @finds.size

  most_points * @finds.size
}

pub fn Page.has_found(self, perch: Int) -> Bool { @finds.any(find => find.perch == perch) }

pub fn Page.find_of(self, perch: Int) -> Find? { @finds.first_where(find => find.perch == perch) }

// This is counted afresh from the finds, so there's no tally that could drift.
pub fn Page.remaining(self, insects: Size) -> Size {
  claim result == range_list(0, insects).count(perch => not @has_found(perch))
  claim (result == 0) == every perch in 0..insects { @has_found(perch) }

  var count: Size = 0
  for perch in 0..insects {
    if not @has_found(perch) { count += 1 }
  }

  count
}

// A walk's score is that of its first so many thickets.
pub const walk_length = 7

// How a walk's total compared with the best before it.
pub type Ending = new_best | no_better

pub data Journal { earlier: List<Page> = [], current: Page, ending: Ending? = none }
pub Journal is Json

// Nothing that's done in a walk may take back a find's points, a miss, a hint or a step.
spec fn carries_on(before: Journal, after: Journal) -> Bool {
  (was, now) = (before.current, after.current)
  is_same_search = after.earlier == before.earlier
    and now.plan == was.plan
    and now.finds.size >= was.finds.size
    and now.finds[..was.finds.size] == was.finds
    and now.is_scored() == was.is_scored()
    and now.misses >= was.misses
    and now.farthest.worth <= was.farthest.worth
    and every perch in was.hinted { now.hinted.has(perch) }
  (is_same_search or after.earlier == before.earlier + [was])
    and (before.ending is none or after.ending == before.ending)
}

pub fn Journal.new(plan: Plan) -> Journal { Journal { current: Page { plan } } }

pub fn Journal.pages(self) -> List<Page> { @earlier + [@current] }

pub fn Journal.find_count(self) -> Int {
  @earlier.sum(page => page.finds.size) + @current.finds.size
}

pub fn Journal.counted_pages(self) -> List<Page> {
  pages = @pages()
  pages[..min(pages.size, walk_length)]
}

// The sum so far, with the search that's under way. It's none if a thicket lacks a score.
pub fn Journal.walk_score(self) -> Int? {
  spec all = @earlier + [@current]
  spec counted = all[..min(all.size, 7)]
  claim (result is not none)
    == every i, page in counted { page.plan.number == i + 1 and page.is_scored() }
  claim if result is some(sum) { sum == counted.sum(page => page.score() else 0) }

  var sum = 0
  for i, page in @counted_pages() {
    if page.plan.number != i + 1 { return none }
    sum += try page.score()
  }

  sum
}

pub fn Journal.total(self) -> Int? {
  if @ending is none { none } else { @walk_score() }
}

// Gives the walk its total, if the seventh search is over. That's only done once, since the total
// would tie with the best that it has set.
pub fn Journal.end_walk(edit self, plan: Plan, insects: Size, best: Best) {
  claim carries_on(old self, self)
  spec is_due = old @ending is none
    and old @current.plan == plan
    and plan.number == 7
    and (old @current).remaining(insects) == 0
  claim @earlier == old @earlier and @current == old @current
  claim @ending
    == if is_due and (old self).walk_score() is some(total) {
      some(if best.is_beaten_by(total) { Ending.new_best } else { Ending.no_better })
    } else {
      old @ending
    }

  if @ending is not none or @current.plan != plan or plan.number != walk_length { return }
  if @current.remaining(insects) == 0 and @walk_score() is some(total) {
    @ending = if best.is_beaten_by(total) { :new_best } else { :no_better }
  }
}

// Notes a move that was asked for in the thicket of this plan.
pub fn Journal.note_move(edit self, plan: Plan, to: Stance) {
  claim carries_on(old self, self)
  spec was = old @current
  claim identical(self, Journal {
    ..old self,
    current: Page { ..was, farthest: @current.farthest },
  })

  claim @current.farthest.worth
    == if was.plan == plan {
      min(was.farthest.worth, Range.of(to).worth)
    } else {
      was.farthest.worth
    }

  if @current.plan == plan and not @current.farthest.holds(to) { @current.farthest = Range.of(to) }
}

pub fn Journal.note_hint(edit self, plan: Plan, perch: Int) {
  claim carries_on(old self, self)
  spec was = old @current
  claim identical(self, Journal { ..old self, current: Page { ..was, hinted: @current.hinted } })
  claim every other: Int {
    @current.hinted.has(other) == (was.hinted.has(other) or (was.plan == plan and other == perch))
  }

  if @current.plan == plan and not @current.hinted.has(perch) { @current.hinted.push(perch) }
}

// Notes that pointing got only leaves, and returns whether that cost anything.
pub fn Journal.note_miss(edit self, plan: Plan, insects: Size) -> Bool {
  claim carries_on(old self, self)
  spec was = old @current
  claim result == (was.plan == plan and was.is_scored() and was.remaining(insects) > 0)
  claim identical(self, Journal { ..old self, current: Page { ..was, misses: @current.misses } })
  claim @current.misses == was.misses + (if result { 1 } else { 0 })

  is_miss = @current.plan == plan and @current.is_scored() and @current.remaining(insects) > 0
  if is_miss { @current.misses += 1 }
  is_miss
}

// Adds a find that was made in the thicket of this plan. Another tab may have made the same find,
// or walked on, and then nothing changes.
pub fn Journal.record(edit self, plan: Plan, perch: Int, seen_from: Stance) {
  claim carries_on(old self, self)
  spec was = old @current
  spec is_new = was.plan == plan and not was.has_found(perch)
  claim identical(self, Journal { ..old self, current: Page { ..was, finds: @current.finds } })
  claim @current.finds
    == if is_new { was.finds + [was.new_find(perch, seen_from)] } else { was.finds }

  if @current.plan == plan and not @current.has_found(perch) {
    @current.finds.push(@current.new_find(perch, seen_from))
  }
}

fn Page.new_find(self, perch: Int, seen_from: Stance) -> Find {
  claim result.perch == perch and result.seen_from == seen_from
  claim result.was_hinted == @hinted.has(perch)
  claim result.points
    == if not @is_scored() {
      none
    } else {
      some(if @hinted.has(perch) { 1 } else { @farthest.worth })
    }

  was_hinted = @hinted.has(perch)
  points = if was_hinted { hinted_points } else { @farthest.worth }
  Find { perch, seen_from, was_hinted, points: if @is_scored() { some(points) } else { none } }
}

// A new find takes exactly one off the number that remain.
pub proof fn a_find_counts_once(before: Page, after: Page, find: Find, insects: Size) {
  require after.finds == before.finds + [find] and not before.has_found(find.perch)
  claim after.remaining(insects)
    == before.remaining(insects) - (if 0 <= find.perch < insects { 1 } else { 0 })

  if insects > 0 { a_find_counts_once(before, after, find, insects - 1) }
}

// Turns to a new page, but only once the search of this plan's thicket is over.
pub fn Journal.walk_on(edit self, from: Plan, insects: Size, field: Field) {
  claim carries_on(old self, self)
  spec is_over = old @current.plan == from and (old @current).remaining(insects) == 0
  claim if not is_over { identical(self, old self) }
  claim if is_over {
    @earlier == old @earlier + [old @current] and @current == Page { plan: @current.plan }
  }

  // It's the same walk, one thicket further on, so its insects are never an earlier thicket's.
  claim if is_over {
    @current.plan.seed == from.seed
      and @current.plan.field == field
      and @current.plan.edition == newest_edition
      and @current.plan.number == min(from.number + 1, Int.max_value())
  }

  if @current.plan != from or @current.remaining(insects) > 0 { return }
  @earlier.push(@current)
  number = from.number.saturating_add(1)
  @current = Page { plan: Plan { ..from, number, field, edition: newest_edition } }
}
