// The Leaf That Walks: a search for insects that are invisible from where the searcher starts.
import widgets/tooltips { Tooltips }
import ./commands
import ./controls { Controls }
import ./input
import ./stage { Stage }

view Page() {
  <main
    class="dark"
    on.keydown={
      input.hold_key(event)
      commands.press(event)
    }
    on.keyup={input.release_key(event)}
  >
    <Stage/>
    <header></header>
    <div id="clearing"></div>
    <footer><Controls/></footer>
    <Tooltips/>
  </main>
}
