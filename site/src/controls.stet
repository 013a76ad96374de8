// The bar along the bottom, with the buttons that move the searcher and a map of where they are.
import icons { Icon }
import ./commands { Move }
import ./framing { most_zoom }
import ./searcher
import ./stance { Stance, most_across, most_rise, stride }
import ./vector { Vector }
import ./walk
import ./worth { Drop }

pub view Controls() {
  live zoom = searcher.goal_framing.zoom

  // Being inert keeps a press that begins in a wait from ending as a click after it.
  <div class="controls" inert={walk.is_waiting}>
    <div class="pill">
      <MoveButton move={:go_to_start} is_spent={searcher.is_at_start and not searcher.is_reframed}>
        <Icon name={icons.locate_fixed}/>
      </MoveButton>
      <MoveButton move={:step_left} is_spent={searcher.stance.across == -most_across}>
        <Icon name={icons.chevron_left}/>
      </MoveButton>
      <PathMap/>
      <MoveButton move={:step_right} is_spent={searcher.stance.across == most_across}>
        <Icon name={icons.chevron_right}/>
      </MoveButton>
      <MoveButton move={:zoom_out} is_spent={@zoom == 1.0}>
        <Icon name={icons.zoom_out}/>
      </MoveButton>
      <MoveButton move={:zoom_in} is_spent={@zoom == most_zoom}>
        <Icon name={icons.zoom_in}/>
      </MoveButton>
    </div>
    <div class="pill">
      <MoveButton move={:hint} is_spent={walk.remaining == some(0)}>
        <Icon name={icons.lightbulb}/>
      </MoveButton>
    </div>
  </div>
}

// A spent button isn't disabled, since that would take the keyboard's focus away from it.
pub view MoveButton(move: Move, is_spent: Bool = false, children: view()) {
  command = commands.commands.first_where(it => it.id == move) else return

  <button
    class="ghost icon"
    aria-label={command.label}
    aria-disabled={is_spent}
    data-tip={command.label}
    data-tip-keys={command.keys.upper_ascii()}
    on.click={commands.run(move, event.time_stamp)}
  >
    children()
  </button>
}

// The path is seen from behind the searcher, and curves round the thicket at the top.
fn on_map(across: F64) -> Vector {
  angle = across / F64(most_across) * 0.95
  Vector { x: 75.0 + 80.0 * angle.sin(), y: 12.0 + 24.0 * angle.cos() }
}

view PathMap() {
  live feet = on_map(searcher.eye.x)
  live head_y = @feet.y - 13.0 + 6.0 * searcher.eye.y / F64(most_rise)
  live is_scoring = walk.page.is_scored() and walk.remaining is some(count) and count > 0
  live drop = if @is_scoring { walk.page.farthest.next_drop() } else { none }

  <svg
    class="path-map"
    viewBox="0 0 150 44"
    role="img"
    aria-label="You are {searcher.stance.description()}"
  >
    for stone in -3..=3 {
      place = on_map(F64(stone * stride))
      <ellipse class="stone" class.start={stone == 0} cx={place.x} cy={place.y} rx="6.5" ry="3"/>
    }
    if @drop is some(drop) { <DropPosts drop={drop}/> }
    <line class="searcher" x1={@feet.x} y1={@feet.y} x2={@feet.x} y2={@head_y}/>
    <circle class="searcher" cx={@feet.x} cy={@head_y} r="3.2"/>
  </svg>
  if @drop is some(drop) {
    steps = Stance { across: drop.across }.steps()
    <p class="drop-note sr-only">
      "Finds drop to {drop.worth} points at {steps} steps, on either side."
    </p>
  }
}

// A post on each side of the path, with what finds are worth beyond it.
view DropPosts(drop: Drop) {
  for side in [-1, 1] {
    foot = on_map(F64(side * drop.across))
    <g class="drop">
      <line x1={foot.x} y1={foot.y + 6.0} x2={foot.x} y2={foot.y - 9.0}/>
      <text x={foot.x} y={foot.y - 13.0}>"{drop.worth}"</text>
    </g>
  }
}
