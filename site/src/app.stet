import browser
import ./foliage { Palette }
import ./hideout { Hideout }
import ./lens { Lens }
import ./plan { Plan }
import ./pose { Glance }
import ./vector { Vector }

fn animate(canvas: HTMLCanvasElement) {
  pen = canvas.get_context("2d") else return
  hideout = Hideout.grow(Plan { seed: 1 })
  palette = Palette(hideout.thicket)
  loop {
    glance = Glance { time: await Window.next_frame() / 1000.0 }
    canvas.width = canvas.client_width
    canvas.height = canvas.client_height
    size = Vector { x: F64(canvas.width), y: F64(canvas.height) }
    lens = Lens.aimed(size, Vector {}, size / 2.0, size.x / 1700.0)
    palette.paint_sky(pen, glance.eye, lens)
    for blade in hideout.thicket.seen_near(Vector {}, size / 2.0 / lens.scale, glance) {
      palette.paint(pen, blade, lens)
    }
  }
}

view Page() {
  <canvas
    class="thicket"
    role="img"
    aria-label="A thicket"
    on.mount={await animate(element)}
  ></canvas>
}
