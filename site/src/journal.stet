// The record of a walk, which is all that the page saves. It has a page for each thicket.
import json { Json }
import ./plan { Field, Plan, newest_edition }
import ./stance { Stance }

// `perch` is the insect's position in its hideout's list.
pub data Find { perch: Int, seen_from: Stance, was_hinted: Bool = false }

pub data Page { plan: Plan, finds: List<Find> = [] }

pub fn Page.has_found(self, perch: Int) -> Bool { @finds.any(find => find.perch == perch) }

pub fn Page.find_of(self, perch: Int) -> Find? { @finds.first_where(find => find.perch == perch) }

// This is counted afresh from the finds, so there's no tally that could drift.
pub fn Page.remaining(self, insects: Size) -> Size {
  claim result == range_list(0, insects).count(perch => not @has_found(perch))
  claim (result == 0) == every perch in 0..insects { @has_found(perch) }

  var count: Size = 0
  for perch in 0..insects {
    if not @has_found(perch) { count += 1 }
  }

  count
}

pub data Journal { earlier: List<Page> = [], current: Page }
pub Journal is Json

pub fn Journal.new(plan: Plan) -> Journal { Journal { current: Page { plan } } }

pub fn Journal.pages(self) -> List<Page> { @earlier + [@current] }

pub fn Journal.find_count(self) -> Int {
  @earlier.sum(page => page.finds.size) + @current.finds.size
}

// Adds a find that was made in the thicket of this plan. Another tab may have made the same find,
// or walked on, and then nothing changes.
pub fn Journal.record(edit self, plan: Plan, find: Find) {
  spec is_new = old @current.plan == plan and not (old @current).has_found(find.perch)
  claim @current.plan == old @current.plan and @earlier == old @earlier
  claim @current.finds == if is_new { old @current.finds + [find] } else { old @current.finds }

  if @current.plan == plan and not @current.has_found(find.perch) { @current.finds.push(find) }
}

// A new find takes exactly one off the number that remain.
pub proof fn a_find_counts_once(before: Page, after: Page, find: Find, insects: Size) {
  require after.finds == before.finds + [find] and not before.has_found(find.perch)
  claim after.remaining(insects)
    == before.remaining(insects) - (if 0 <= find.perch < insects { 1 } else { 0 })

  if insects > 0 { a_find_counts_once(before, after, find, insects - 1) }
}

// Turns to a new page, but only once the search of this plan's thicket is over.
pub fn Journal.walk_on(edit self, from: Plan, insects: Size, field: Field) {
  spec is_over = old @current.plan == from and (old @current).remaining(insects) == 0
  claim if not is_over { identical(self, old self) }
  claim if is_over {
    @earlier == old @earlier + [old @current] and @current.finds.is_empty()
  }

  // It's the same walk, one thicket further on, so its insects are never an earlier thicket's.
  claim if is_over {
    @current.plan.seed == from.seed
      and @current.plan.field == field
      and @current.plan.edition == newest_edition
      and @current.plan.number == min(from.number + 1, Int.max_value())
  }

  if @current.plan != from or @current.remaining(insects) > 0 { return }
  @earlier.push(@current)
  number = from.number.saturating_add(1)
  @current = Page { plan: Plan { ..from, number, field, edition: newest_edition } }
}
