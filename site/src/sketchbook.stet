// The sketchbook, which has a page for each thicket and a sketch for each find.
import icons { Icon }
import widgets/dialog
import ./commands
import ./hideout { Hideout }
import ./journal { Find, Page }
import ./painter { Painter }
import ./plates { Plates }
import ./scores { FindPoints, WalkSoFar, search_result }
import ./species { note }
import ./tally { Silhouette }
import ./walk

pub view Sketchbook(on.close) {
  var chosen_page = walk.journal.earlier.size
  var is_tracing = false

  // Another tab may begin a new walk while this is open.
  live last_page = walk.journal.earlier.size
  live page_number = min(@chosen_page, @last_page)
  live page = walk.journal.earlier.get(@page_number) else walk.page
  live is_over = @page_number < @last_page or walk.remaining == some(0)

  <dialog.Dialog class="sketchbook light" aria-label="Sketchbook" on.close={on.close()}>
    <div class="book-bar">
      <hgroup>
        <h2>{@page.plan.habitat().title}</h2>
        <p>
          "Page {@page_number + 1} of {@last_page + 1} · {walk.journal.find_count().with_noun("find", "finds")} in all"
        </p>
      </hgroup>
      <div class="book-scores">
        <p class="result">{search_result(@page, @is_over)}</p><WalkSoFar/>
      </div>
      <button
        class="ghost icon"
        aria-label="Earlier page"
        disabled={@page_number == 0}
        on.click={@chosen_page = @page_number - 1}
      >
        <Icon name={icons.arrow_left}/>
      </button>
      <button
        class="ghost icon"
        aria-label="Later page"
        disabled={@page_number == @last_page}
        on.click={@chosen_page = @page_number + 1}
      >
        <Icon name={icons.arrow_right}/>
      </button>
      <button class="ghost icon" aria-label="Close" autofocus on.click={on.close()}>
        <Icon name={icons.x}/>
      </button>
    </div>
    <div class="sketches" class.traced={@is_tracing}><Spread page={@page} key={@page.plan}/></div>
    <div class="book-bar">
      <label>
        <input type="checkbox" role="switch" checked={edit @is_tracing}/>"Trace the hidden outlines"
      </label>
      <button class="ghost small" on.click={await commands.start_over()}>"Start a new walk"</button>
    </div>
  </dialog.Dialog>
}

// An earlier thicket is grown again from its plan, so that no pictures have to be saved.
view Spread(page: Page) {
  var regrown: Frozen<Hideout>? = none

  live is_current = page.plan == walk.plan
  live hideout = if @is_current { walk.grown } else { @regrown }

  task regrow {
    run while not @is_current

    @regrown = await walk.grow(page.plan)
  }

  if @hideout is some(grown) {
    <Sketches page={page} hideout={grown}/>
  } else {
    <p class="sketch blank" role="status">
      if @is_current { {walk.pushing_on} } else { "Leafing back…" }
    </p>
  }
}

view Sketches(page: Page, hideout: Frozen<Hideout>) {
  var painter = Frozen.of(Painter(hideout.value))

  for perch, it in hideout.perches key perch {
    if page.find_of(perch) is some(find) {
      <Sketch hideout={hideout} painter={@painter} find={find}/>
    } else {
      <article class="sketch blank">
        <Silhouette species={it.insect.species}/>
        <h3>{it.insect.species.title}</h3>
        <p>"Still hiding"</p>
      </article>
    }
  }
}

view Sketch(hideout: Frozen<Hideout>, painter: Frozen<Painter>, find: Find) {
  perch = hideout.perches[find.perch]
  kind = perch.insect.species

  <article class="sketch">
    <Plates hideout={hideout} painter={painter} find={find}/>
    <h3>"{kind.title} " <i>{kind.latin}</i></h3>
    <FindPoints find={find}/>
    <p class="field-note">
      "Spotted {find.seen_from.description()}"
      if find.was_hinted { ", with a hint" }
      ". Its perch blended {perch.blend / 10}%."
    </p>
    <p class="lore">{note(kind)}</p>
  </article>
}
