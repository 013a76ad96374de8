// How to search, with every control.
import widgets/dialog
import widgets/shortcuts
import ./commands

pub view Help(on.close) {
  <dialog.Dialog class="help" aria-label="How to search" on.close={on.close()}>
    <h2>"How to search"</h2>
    <p>
      "From the start, the insects can't be seen at all. As you move, near and far leaves slide "
      "apart, and each insect is left wearing the wrong piece of thicket. Every one is in clear "
      "view from somewhere on the path, so try crouching and standing on tiptoe too."
    </p>
    <dl class="gestures">
      <dt>"Lean"</dt><dd>"Drag, or hold the arrow keys"</dd>
      <dt>"Zoom"</dt><dd>"Scroll or pinch"</dd>
      <dt>"Look around up close"</dt><dd>"Drag with Shift, or with two fingers"</dd>
      <dt>"Point at an insect"</dt>
      <dd>"Click or tap, or aim with Shift and the arrows and press Enter"</dd>
    </dl>
    <shortcuts.Sheet commands={commands.commands}/>
    <footer><button class="primary" on.click={on.close()}>"Back to the thicket"</button></footer>
  </dialog.Dialog>
}
