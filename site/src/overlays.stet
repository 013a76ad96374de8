// What's shown over the thicket: the opening notices, a new sketch, a closing card, and rings.
import ./commands
import ./hideout { Hideout }
import ./hints
import ./journal { Find, walk_length }
import ./painter { Painter }
import ./plates { Plates }
import ./ripple
import ./scores { FindPoints, WalkTotal, search_result }
import ./searcher
import ./sketch_card
import ./stance { start }
import ./stray_taps
import ./tally { Silhouette }
import ./walk

// This lets the pointer through, and goes as soon as the searcher moves.
pub view Caption() {
  hideout = walk.hideout else return

  if searcher.has_moved or not walk.page.finds.is_empty() { return }

  count = hideout.perches.size

  <section class="caption" class.turned={searcher.is_window_turned}>
    <Silhouette species={walk.plan.newest_species()}/>
    if searcher.is_window_turned {
      <h2>"{count.with_noun("insect is", "insects are")} hiding here."</h2>
      <p class="looking">
        "Some may be out of view. To look around, drag with two fingers, or Shift-drag with a mouse."
      </p>
    } else {
      <h2>"You are looking straight at {count.with_noun("insect", "insects")}."</h2>
    }
    if walk.plan.number == 1 {
      <p>
        "Each wears exactly the colors that lie behind it, but only from this spot. Drag to lean, and watch for an outline to come loose. "
        <b>"The less you stray, the more you score."</b>
      </p>
    } else if hideout.choice_range() is some((fewest, most)) {
      choice =
        (if fewest < most { "{fewest} to " } else { "" }) + most.with_noun("perch", "perches")
      <p>"Each had {choice} to choose from, and chose to blend in."</p>
    }
  </section>
}

pub view LostWalk() {
  if not walk.is_stand_in or searcher.has_moved { return }
  <p class="lost-walk" role="alert">"Your saved walk couldn't be read, so this is a new one."</p>
}

pub view FreshSketch() {
  hideout = walk.hideout else return

  if sketch_card.shown is some(perch) and walk.page.find_of(perch) is some(find) {
    <SketchCard hideout={hideout} find={find} key={find}/>
  }
}

// The card goes in the corner that's further from its insect.
view SketchCard(hideout: Frozen<Hideout>, find: Find) {
  var painter = Frozen.of(Painter(hideout.value))

  insect = hideout.perches[find.perch].insect

  <aside class="fresh-sketch light" class.on-left={insect.still_middle(find.seen_from).x > 0.0}>
    <Plates hideout={hideout} painter={@painter} find={find}/>
    <h3>{insect.species.title}</h3>
    <FindPoints find={find}/>
  </aside>
}

pub view Farewell() {
  live ends_walk = walk.plan.number == walk_length

  if walk.remaining != some(0) { return }
  <section class="farewell" class.ends-walk={@ends_walk} aria-label="This search's result">
    <hgroup>
      <h2>"You've found them all."</h2>
      <p class="result">{search_result(walk.page, true)}</p>
      if not @ends_walk {
        <p class="onward">"There are more further in, on well-chosen perches."</p>
      }
    </hgroup>
    if @ends_walk { <WalkTotal/> }
    <div class="ways-on" on.pointerdown={stray_taps.note_press(event)}>
      <button class="primary" on.click={if stray_taps.is_meant(event) { walk.walk_on() }}>
        "Walk deeper"
      </button>
      if @ends_walk {
        <button on.click={if stray_taps.is_meant(event) { await commands.start_over() }}>
          "Start a new walk"
        </button>
      }
    </div>
  </section>
}

pub view HintRing() {
  insect = hints.in_view else return

  if not hints.is_ringed { return }

  middle = searcher.lens.pixel_of(insect.still_middle(start.leaned_by(searcher.eye)))

  <div
    class="hint-ring"
    style.left="{middle.x}px"
    style.top="{middle.y}px"
    style.width="{insect.radius() * searcher.lens.scale * 3.0}px"
  ></div>
}

pub view Ripple() {
  latest = ripple.latest else return

  <div
    class="ripple"
    class.find={latest.is_find}
    key={latest.number}
    style.left="{latest.pixel.x}px"
    style.top="{latest.pixel.y}px"
  ></div>
}
