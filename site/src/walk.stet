// The walk so far. The saved journal is the only state: the thicket, its insects and the number
// that remain all follow from it, so a reload or a second tab shows the very same search.
import storage
import ./hideout { Hideout }
import ./journal { Find, Journal }
import ./plan { Field, Plan, newest_edition }

var first_journal = new_journal()
live saved = storage.slot("journal", @first_journal)

pub live journal = @saved.value
pub live page = @journal.current
pub live plan = @page.plan
pub live hideout = Frozen.of(Hideout.grow(@plan))
pub live remaining = @page.remaining(@hideout.perches.size)

fn new_journal() -> Journal {
  seed = u32(Random.below(1 << 32))
  Journal(Plan { seed, field: field_for_window(), edition: newest_edition })
}

fn field_for_window() -> Field {
  (width, height) = Window.size()
  if width < height { :tall } else { :wide }
}

pub fn record(find: Find) {
  searched = @plan
  @saved.change(it => it.record(searched, find))
}

// Growing the next thicket holds the page up for a moment, so the picture fades out first.
pub action walk_on() {
  skip if running

  (searched, insects, field) = (@plan, @hideout.perches.size, field_for_window())
  await sleep(400ms)
  @saved.change(it => it.walk_on(searched, insects, field))
}

pub fn start_over() { @saved.set(new_journal()) }

// Without this, a reload before the first find would grow another thicket.
task save_first_thicket {
  if @saved.found is not none { return }

  // A slot doesn't save its own default over text that it can't read, so that takes another
  // journal. The text is kept under "journal.unread".
  @saved.set(if @saved.is_unreadable { new_journal() } else { @first_journal })
}
