// Paints leaves, stems and the sky.
import browser
import ./color { Color }
import ./habitat { Habitat, haze_share, sky_radius, sun_seen_by }
import ./lens { Lens }
import ./paths
import ./shape { Shape }
import ./thicket { Blade, Seen, Thicket }
import ./vector { Frame, Vector }

data Stencil { whole: Path2D, low_half: Path2D, veins: Path2D }

// A coat that wouldn't show is left out, since each one costs as much as a whole leaf.
data Ink { shaded: Text, lit: Text?, vein: Text? }

// What a thicket is painted with. It's worked out once, and not for every frame.
pub type Palette { habitat: Habitat, stencils: List<Stencil>, inks: List<Ink> }

// Veins are lost in the haze beyond this depth.
const deepest_veins = 0.22

pub fn Palette.new(thicket: Thicket) -> Palette {
  stencils = Shape.all.map(shape => Stencil {
    whole: Path2D(paths.whole(shape)),
    low_half: Path2D(paths.low_half(shape)),
    veins: Path2D(paths.veins(shape)),
  })

  inks = thicket.blades.map(blade => Ink {
    shaded: blade.shaded.css(),
    lit: if blade.lit != blade.shaded { blade.lit.css() } else { none },
    vein: if shows_veins(blade) { blade.vein.css() } else { none },
  })

  Palette { habitat: thicket.habitat, stencils, inks }
}

fn shows_veins(blade: Blade) -> Bool {
  blade.shape is :oval | :heart and blade.pose.depth < deepest_veins
}

// Makes the pen draw in a shape's own space.
pub fn hold(pen: CanvasRenderingContext2D, frame: Frame) {
  Frame { origin, along, across } = frame
  pen.set_transform(along.x, along.y, across.x, across.y, origin.x, origin.y)
}

pub fn fill(pen: CanvasRenderingContext2D, path: Path2D, color: Str) {
  pen.fill_style = color
  pen.fill(path, :nonzero)
}

pub fn Palette.paint(self, pen: CanvasRenderingContext2D, blade: Seen, lens: Lens) {
  (stencil, ink) = (@stencils[Int(blade.shape)], @inks[blade.layer])
  hold(pen, lens.project(blade.frame))
  fill(pen, stencil.whole, ink.shaded)
  if ink.lit is some(lit) { fill(pen, stencil.low_half, lit) }
  if ink.vein is some(vein) { fill(pen, stencil.veins, vein) }
}

// The same coats in the other order, for a pen that paints beneath what's already there.
pub fn Palette.paint_underneath(self, pen: CanvasRenderingContext2D, blade: Seen, lens: Lens) {
  (stencil, ink) = (@stencils[Int(blade.shape)], @inks[blade.layer])
  hold(pen, lens.project(blade.frame))
  if ink.vein is some(vein) { fill(pen, stencil.veins, vein) }
  if ink.lit is some(lit) { fill(pen, stencil.low_half, lit) }
  fill(pen, stencil.whole, ink.shaded)
}

pub fn Palette.paint_sky(self, pen: CanvasRenderingContext2D, eye: Vector, lens: Lens) {
  sun = lens.pixel_of(sun_seen_by(eye))
  sky = pen.create_radial_gradient(sun.x, sun.y, 0, sun.x, sun.y, sky_radius * lens.scale)
  sky.add_color_stop(0, Color.hex(@habitat.glow).css())
  sky.add_color_stop(haze_share, Color.hex(@habitat.haze).css())
  sky.add_color_stop(1, Color.hex(@habitat.gloom).css())
  pen.reset_transform()
  pen.fill_style = sky
  pen.fill_rect(0, 0, lens.size.x, lens.size.y)
}
