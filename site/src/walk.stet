// The walk so far. The thicket, its insects and the number that remain all follow from the saved
// journal, so a reload or a second tab shows the very same search.
import storage
import worker
import ./best { Best }
import ./hideout { Hideout }
import ./journal { Journal }
import ./plan { Field, Plan, newest_edition }
import ./stance { Stance }

var first_journal = new_journal()
live saved = storage.slot("journal", @first_journal)
live saved_best = storage.slot("best", Best {})

pub live journal = @saved.value
pub live page = @journal.current
pub live plan = @page.plan

// The journal's total is counted too, in case it was saved and the best wasn't.
pub live best = @saved_best.value.counting(@journal.total())

data Grown { plan: Plan, hideout: Frozen<Hideout> }

var last_grown: Grown? = none

// When that was first on the screen, by the clock that frames and events use.
var shown_at: F64? = none

// This plan's thicket, from when it's ready to be painted.
pub live grown = if @last_grown is some(it) and it.plan == @plan { some(it.hideout) } else { none }

// The thicket that's being searched, and its count. Both are none while the page waits for one.
pub live hideout = if @shown_at is none or walk_on.running { none } else { @grown }
pub live remaining = @hideout.map(it => @page.remaining(it.perches.size))
pub live is_waiting = @hideout is none

pub const pushing_on = "Pushing on through the leaves…"

// Growing can take a second or more, so a worker does it, unless none can be started.
pub fn grow(plan: Plan) -> Frozen<Hideout> {
  from_worker = await worker.run(() => Hideout.grow(plan))
  Frozen.of(from_worker else Hideout.grow(plan))
}

task grow_thicket {
  restart on @plan

  @last_grown = none
  @shown_at = none
  wanted = @plan
  @last_grown = Grown { plan: wanted, hideout: await grow(wanted) }
}

pub fn note_shown(time: F64) {
  if @shown_at is none { @shown_at = time }
}

// A busy page hears of a press late, so one that was made in the wait may arrive after it.
pub fn was_waiting_at(time: F64) -> Bool {
  @is_waiting or (@shown_at is some(shown) and time < shown)
}

fn new_journal() -> Journal {
  seed = u32(Random.below(1 << 32))
  Journal(Plan { seed, field: field_for_window(), edition: newest_edition })
}

fn field_for_window() -> Field {
  (width, height) = Window.size()
  if width < height { :tall } else { :wide }
}

// Any save may bring in another tab's thicket, and a move in the wait for that isn't made in it.
pub fn note_move(to: Stance) {
  if @is_waiting or @page.farthest.holds(to) { return }
  searched = @plan
  @saved.change(it => it.note_move(searched, to))
}

pub fn note_hint(perch: Int) {
  searched = @plan
  @saved.change(it => it.note_hint(searched, perch))
}

pub fn note_miss(insects: Size) -> Bool {
  searched = @plan
  @saved.change(it => it.note_miss(searched, insects))
}

pub fn record(perch: Int, seen_from: Stance, insects: Size) {
  @saved_best.read_again()
  (searched, to_beat) = (@plan, @saved_best.value)
  @saved.change(it => {
    it.record(searched, perch, seen_from)
    it.end_walk(searched, insects, to_beat)
  })

  keep_best()
}

fn keep_best() {
  total = @journal.total() else return
  @saved_best.change(it => it = it.counting(total))
}

// The picture fades out first.
pub action walk_on() {
  skip if running

  insects = @grown?.perches.size else return
  (searched, field) = (@plan, field_for_window())
  await sleep(400ms)
  @saved.change(it => it.walk_on(searched, insects, field))
}

pub fn start_over() {
  keep_best()
  @saved.set(new_journal())
}

// The thicket that took the place of an unreadable journal, if that happened as this page opened.
var stand_in: Plan? = none
pub live is_stand_in = @stand_in == some(@plan)

// Without this, a reload before the first find would grow another thicket.
task save_first_thicket {
  if @saved.found is not none { return }

  // A slot doesn't save its own default over text that it can't read, so that takes another
  // journal. The text is kept under "journal.unread".
  fresh = if @saved.is_unreadable { new_journal() } else { @first_journal }
  if @saved.is_unreadable { @stand_in = fresh.current.plan }
  @saved.set(fresh)
}
