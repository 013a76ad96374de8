// How to search, with every control.
import widgets/dialog
import widgets/shortcuts
import ./commands
import ./journal { walk_length }
import ./searcher
import ./worth { Range, hinted_points, miss_cost }

pub view Help(on.close) {
  <dialog.Dialog class="help" aria-label="How to search" on.close={on.close()}>
    // With the focus on the button, the help would open scrolled to its end.
    <h2 tabindex="-1" autofocus>"How to search"</h2>
    <p>
      "From the start, the insects can't be seen at all. As you move, near and far leaves slide "
      "apart, and each insect is left wearing the wrong piece of thicket. Every one is in clear "
      "view from somewhere on the path, so try crouching and standing on tiptoe too."
    </p>
    if searcher.is_window_turned {
      <p class="turned-note">
        "This thicket runs past the edges of your window, and insects may be out there. Drag with "
        "Shift, or with two fingers, to look around for free."
      </p>
    }
    <dl class="gestures">
      <dt>"Lean"</dt><dd>"Drag, or hold the arrow keys"</dd>
      <dt>"Zoom"</dt><dd>"Scroll or pinch"</dd>
      <dt>"Look around up close"</dt><dd>"Drag with Shift, or with two fingers"</dd>
      <dt>"Point at an insect"</dt>
      <dd>"Click or tap, or aim with Shift and the arrows and press Enter"</dd>
    </dl>
    <shortcuts.Sheet commands={commands.commands}/>
    <h3>"Scoring"</h3>
    <p>
      "A find's worth goes by the farthest that you've been from the start in this thicket, to the "
      "nearest stone. Going back doesn't undo that, but crouching, tiptoe and zoom are free. The "
      "orange posts on the path's map show where the worth next drops."
    </p>
    <dl class="gestures scoring">
      <dt>"Up to one step"</dt><dd>"{Range.one_step.worth} points"</dd>
      <dt>"Two steps"</dt><dd>"{Range.two_steps.worth} points"</dd>
      <dt>"Three steps"</dt><dd>"{Range.three_steps.worth} points"</dd>
      <dt>"With a hint"</dt><dd>"{hinted_points} point, and the steps that it walks you count"</dd>
      <dt>"A miss"</dt><dd>"Pointing at only leaves costs {miss_cost}, except from the start"</dd>
    </dl>
    <p>
      "A search never scores below 0, and its last find settles it. Thickets 1 to {walk_length} add "
      "up to the walk's score, and the sketchbook keeps your best."
    </p>
    <footer><button class="primary" on.click={on.close()}>"Back to the thicket"</button></footer>
  </dialog.Dialog>
}
