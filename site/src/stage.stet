// The canvas that fills the window, and the loop that paints it.
import browser
import ./commands
import ./framing { Screen }
import ./hideout { Hideout }
import ./hints
import ./input
import ./painter { Painter, Shot, Showing }
import ./searcher
import ./sharpness { Sharpness }
import ./stray_taps
import ./vector { Vector }
import ./walk

// A larger canvas than this costs frames, and looks no better.
const most_pixels = 3_500_000.0

// A found insect takes this many seconds to turn its true color.
const blush_time = 0.7

live looseness: List<F64> = match walk.grown {
  some(hideout) => hideout.perches.map(it => it.insect.looseness(hideout.thicket, searcher.eye))
  none => []
}

// How far each insect has blushed.
var blushes: List<F64> = []

pub view Stage() {
  hideout = walk.grown else return

  <canvas
    class="thicket"
    class.leaving={walk.walk_on.running}
    key={walk.plan}
    id="thicket"
    tabindex="0"
    role="application"
    on.keydown={if event.key == "Enter" and not event.repeat { input.point_with_keys(event) }}
    aria-label="The thicket"
    on.pointerdown={input.press(event)}
    on.pointermove={input.move(event)}
    on.pointerup={input.lift(event)}
    on.pointercancel={input.cancel(event)}
    on.touchend={stray_taps.cancel_click(event)}
    on.wheel={input.turn_wheel(event)}
    on.mount={await animate(element, hideout)}
  ></canvas>
  <div class="sunlight"></div>
  if input.aim is some(aim) {
    <div class="aim" style.left="{aim.x}px" style.top="{aim.y}px"></div>
  }
}

fn animate(canvas: HTMLCanvasElement, hideout: Frozen<Hideout>) {
  pen = canvas.get_context("2d") else return
  painter = Painter(hideout.value)
  searcher.arrive()
  @blushes = List.filled(hideout.perches.size, 0.0)
  var sharpness = Sharpness()
  var painted: Shot? = none
  var last_frame = await Window.next_frame()
  loop {
    measure(canvas)
    shot = current_shot(pixel_ratio(sharpness))
    if painted != some(shot) {
      resize(canvas, shot.lens.size)
      painter.paint(pen, hideout.value, shot)
      painted = shot
    }

    // A hidden tab gets no frames, so a long gap counts as a short one.
    now = await Window.next_frame()
    walk.note_shown(now)
    seconds = min(now - last_frame, 250.0) / 1000.0
    last_frame = now
    sharpness.note_frame(seconds)
    if commands.open_dialog is none { advance(seconds) }
  }
}

fn advance(seconds: F64) {
  input.follow_held_keys(seconds)
  searcher.advance(seconds, Window.matches_media("(prefers-reduced-motion: reduce)"))
  for perch in 0..@blushes.size {
    if walk.page.has_found(perch) {
      @blushes[perch] = min(@blushes[perch] + seconds / blush_time, 1.0)
    }
  }
}

fn current_shot(pixel_ratio: F64) -> Shot {
  showings =
    List.filled_by(@blushes.size, i => Showing { looseness: @looseness[i], blush: @blushes[i] })
  Shot { glance: searcher.glance, lens: searcher.lens.sharpened(pixel_ratio), showings }
}

fn measure(canvas: HTMLCanvasElement) {
  size = Vector { x: F64(canvas.client_width), y: F64(canvas.client_height) }
  clearing = document.element("div#clearing").get_bounding_client_rect()
  clearing_size = Vector { x: clearing.width, y: clearing.height }
  clearing_middle = Vector { x: clearing.x, y: clearing.y } + clearing_size / 2.0
  searcher.fit_to(Screen { size, clearing_middle, clearing_size }, hints.circle_in_view)
}

fn pixel_ratio(sharpness: Sharpness) -> F64 {
  size = searcher.screen.size
  min(
    min(window.device_pixel_ratio, sharpness.most_ratio),
    (most_pixels / max(size.x * size.y, 1.0)).sqrt(),
  )
}

// Setting a canvas's size wipes it, even if the size is the same.
fn resize(canvas: HTMLCanvasElement, size: Vector) {
  (width, height) = (size.x.to_int_clamped(1, 16384), size.y.to_int_clamped(1, 16384))
  if canvas.width != width { canvas.width = width }
  if canvas.height != height { canvas.height = height }
}
