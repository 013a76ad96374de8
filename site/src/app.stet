// The Leaf That Walks: a search for insects that are invisible from where the searcher starts.
import widgets/tooltips { Tooltips }
import ./commands
import ./controls { Controls }
import ./hunt
import ./input
import ./overlays { Caption, Farewell, Ripple }
import ./stage { Stage }
import ./tally { Place, Tally }

view Page() {
  <main
    class="dark"
    on.keydown={
      input.hold_key(event)
      commands.press(event)
    }
    on.keyup={input.release_key(event)}
  >
    <Stage/>
    <Ripple/>
    <header><Place/><Tally/></header>
    <div id="clearing"><Caption/><Farewell/></div>
    <footer>
      <p class="advice" role="status">{hunt.advice}</p>
      <Controls/>
    </footer>
    <Tooltips/>
  </main>
}
