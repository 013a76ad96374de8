// The walk so far. The saved journal is the only state: the thicket, its insects and the number
// that remain all follow from it, so a reload or a second tab shows the very same search.
import storage
import ./hideout { Hideout }
import ./journal { Journal }
import ./plan { Field, Plan }

var first_journal = new_journal()
live saved = storage.slot("journal", @first_journal)

pub live journal = @saved.value
pub live plan = @journal.current.plan
pub live hideout = Frozen.of(Hideout.grow(@plan))

fn new_journal() -> Journal {
  Journal(Plan { seed: u32(Random.below(1 << 32)), field: field_for_window() })
}

fn field_for_window() -> Field {
  (width, height) = Window.size()
  if width < height { :tall } else { :wide }
}

// Without this, a reload before the first find would grow another thicket.
task save_first_thicket {
  if @saved.found is none { @saved.set(@first_journal) }
}
