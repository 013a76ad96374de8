// A find's two pictures: hidden, as it was from the start, and exposed.
import browser
import ./hideout { Hideout }
import ./insect { Insect }
import ./journal { Find }
import ./lens { Lens }
import ./painter { Painter, Shot, Showing }
import ./paths
import ./pose { Glance }
import ./stance { Stance, start }
import ./vector { Vector }

// A plate is a square of this many pixels.
const side = 440

pub view Plates(hideout: Frozen<Hideout>, painter: Frozen<Painter>, find: Find) {
  insect = hideout.perches[find.perch].insect
  exposed = hideout.best_view(find.perch, find.seen_from)

  <div class="plates">
    <figure class="hidden-plate">
      <canvas
        width={side}
        height={side}
        role="img"
        aria-label="Nothing but leaves"
        on.mount={paint(element, hideout.value, painter.value, find.perch, start)}
      ></canvas>
      <Tracing insect={insect}/>
      <figcaption>"hidden"</figcaption>
    </figure>
    <figure class="exposed-plate">
      <canvas
        width={side}
        height={side}
        role="img"
        aria-label="The insect, with its outline loose"
        on.mount={paint(element, hideout.value, painter.value, find.perch, exposed)}
      ></canvas>
      <figcaption>"exposed"</figcaption>
    </figure>
  </div>
}

fn lens_on(insect: Insect, glance: Glance) -> Lens {
  size = Vector { x: F64(side), y: F64(side) }
  Lens.aimed(size, insect.middle(glance), size / 2.0, size.x / (2.3 * insect.radius()))
}

fn paint(
  canvas: HTMLCanvasElement,
  hideout: Hideout,
  painter: Painter,
  perch: Int,
  stance: Stance,
) {
  pen = canvas.get_context("2d") else return
  glance = Glance { eye: stance.eye() }
  insect = hideout.perches[perch].insect
  var showings = List.filled(hideout.perches.size, Showing {})
  showings[perch].looseness = insect.looseness(hideout.thicket, glance.eye)
  painter.paint(pen, hideout, Shot { glance, lens: lens_on(insect, glance), showings })
}

// Shows where the insect is in its hidden picture, for anyone who doesn't believe it.
view Tracing(insect: Insect) {
  frame = lens_on(insect, Glance {}).project(insect.pose.frame(Glance {}))

  <svg class="tracing" viewBox="0 0 {side} {side}" aria-hidden="true">
    <path d={paths.silhouette(insect.species.anatomy(), frame: frame)}/>
  </svg>
}
