// What the buttons and their keys do.
import widgets/dialog
import widgets/shortcuts { Command }
import ./advice
import ./hints
import ./input
import ./searcher
import ./sketch_card
import ./stance { start }
import ./walk

pub type Move =
  | step_left
  | step_right
  | go_to_start
  | zoom_in
  | zoom_out
  | hint
  | open_sketchbook
  | open_help

pub type Dialog = sketchbook | help

const zoom_factor = 1.6

pub const commands: List<Command<Move>> = [
  Command { id: :step_left, label: "Step left", keys: "a" },
  Command { id: :step_right, label: "Step right", keys: "d" },
  Command { id: :go_to_start, label: "Back to the start", keys: "s" },
  Command { id: :zoom_in, label: "Zoom in", keys: "z" },
  Command { id: :zoom_out, label: "Zoom out", keys: "x" },
  Command { id: :hint, label: "Hint", keys: "h" },
  Command { id: :open_sketchbook, label: "Sketchbook", keys: "b" },
  Command { id: :open_help, label: "How to search", keys: "?" },
]

var listener = shortcuts.Listener()
var is_key_from_wait = false
pub var open_dialog: Dialog? = none

fn open(which: Dialog) {
  input.release_keys()
  @open_dialog = which
}

pub fn close_dialog() { @open_dialog = none }

pub fn press(event: KeyEvent) {
  // A key that went down in a wait doesn't start to count when it repeats.
  if event.repeat and @is_key_from_wait { return }
  @is_key_from_wait = walk.was_waiting_at(event.time_stamp)
  if @listener.press(event, commands) is some(move) { run(move, event.time_stamp) }
}

pub fn run(move: Move, asked_at: F64) {
  if walk.was_waiting_at(asked_at) and move is not :open_sketchbook | :open_help { return }
  match move {
    :step_left => searcher.step(:left)
    :step_right => searcher.step(:right)
    :go_to_start => searcher.go_to(start)
    :zoom_in => searcher.zoom(zoom_factor, input.focal_pixel)
    :zoom_out => searcher.zoom(1.0 / zoom_factor, input.focal_pixel)
    :hint => {
      // The latest remark would stand in for the hint's words, and the card could cover its insect.
      advice.hush()
      sketch_card.put_away()
      hints.ask()
    }
    :open_sketchbook => open(:sketchbook)
    :open_help => open(:help)
  }
}

pub fn start_over() {
  input.release_keys()
  is_sure = await dialog.confirm(
    "Start a new walk?",
    detail: "This empties the sketchbook, and goes back to a first thicket.",
    accept: "Start over",
    is_destructive: true,
  )

  if is_sure { walk.start_over() }
}
