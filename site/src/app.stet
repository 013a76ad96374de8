// The Leaf That Walks: a search for insects that are invisible from where the searcher starts.
import icons { Icon }
import widgets/dialog { ConfirmDialog }
import widgets/tooltips { Tooltips }
import ./cast { Cast, FullCast }
import ./commands
import ./controls { Controls, MoveButton }
import ./help { Help }
import ./hunt
import ./input
import ./overlays { Caption, Farewell, FreshSketch, HintRing, Ripple }
import ./sketchbook { Sketchbook }
import ./stage { Stage }
import ./tally { Place, Tally }

with Cast = FullCast {}

view Page() {
  <main
    class="dark"
    on.keydown={
      input.hold_key(event)
      commands.press(event)
    }
    on.keyup={input.release_key(event)}
  >
    <Stage/>
    <HintRing/>
    <Ripple/>
    <header>
      <Place/><Tally/>
      <div class="pill">
        <MoveButton move={:open_sketchbook}><Icon name={icons.book_open}/></MoveButton>
        <MoveButton move={:open_help}><Icon name={icons.circle_question_mark}/></MoveButton>
      </div>
    </header>
    <div id="clearing"><Caption/><Farewell/><FreshSketch/></div>
    <footer>
      <p class="advice" role="status">{hunt.advice}</p>
      <Controls/>
    </footer>
    match commands.open_dialog {
      some(:sketchbook) => <Sketchbook on.close={commands.close_dialog()}/>
      some(:help) => <Help on.close={commands.close_dialog()}/>
      none => {}
    }
    <ConfirmDialog/>
    <Tooltips/>
  </main>
}
