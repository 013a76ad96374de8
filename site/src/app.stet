// The Leaf That Walks: a search for insects that are invisible from where the searcher starts.
import icons { Icon }
import widgets/dialog { ConfirmDialog }
import widgets/tooltips { Tooltips }
import ./advice
import ./cast { Cast, FullCast }
import ./commands
import ./controls { Controls, MoveButton }
import ./help { Help }
import ./input
import ./overlays { Caption, Farewell, FreshSketch, HintRing, LostWalk, Ripple }
import ./pointing
import ./sketchbook { Sketchbook }
import ./stage { Stage }
import ./tally { Place, Tally }
import ./walk

with Cast = FullCast {}

// Whatever handlers are added later, only pointing at an insect takes one off the count.
claim before walk.record(perch, _, _) { pointing.outcome_of returned :found(perch) }

// Only pointing at leaves is ever charged as a miss.
claim before walk.note_miss(_) { pointing.outcome_of returned :leaves }

// A search is abandoned only after the searcher has agreed to it.
claim before walk.start_over() { dialog.confirm returned true }

// Nothing else changes the saved journal or the best.
claim never uses Storage.set except [
  walk.note_move,
  walk.note_hint,
  walk.note_miss,
  walk.record,
  walk.walk_on,
  walk.start_over,
  walk.save_first_thicket,
]

view Page() {
  <main
    class="dark"
    on.keydown={
      input.hold_key(event)
      commands.press(event)
    }
    on.keyup={input.release_key(event)}
    // A trackpad's pinch comes as a wheel with Ctrl, and mustn't magnify the page either.
    on.wheel={if event.ctrl { event.prevent_default() }}
  >
    <Stage/>
    <HintRing/>
    <Ripple/>
    <header>
      <Place/><Tally/>
      <div class="pill">
        <MoveButton move={:open_sketchbook}><Icon name={icons.book_open}/></MoveButton>
        <MoveButton move={:open_help}><Icon name={icons.circle_question_mark}/></MoveButton>
      </div>
    </header>
    <div id="clearing"><LostWalk/><Caption/><Farewell/><FreshSketch/></div>
    <footer>
      <p class="advice" role="status">{advice.words}</p>
      <Controls/>
    </footer>
    match commands.open_dialog {
      some(:sketchbook) => <Sketchbook on.close={commands.close_dialog()}/>
      some(:help) => <Help on.close={commands.close_dialog()}/>
      none => {}
    }
    <ConfirmDialog/>
    <Tooltips/>
  </main>
}
