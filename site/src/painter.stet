// Paints a hideout: the thicket from back to front, with each insect at its own depth.
import browser
import ./anatomy { outline_width }
import ./cast { Cast }
import ./color { Color }
import ./foliage { Palette, fill, hold }
import ./hideout { Hideout }
import ./insect { Insect }
import ./lens { Lens }
import ./paths
import ./pose { Glance }
import ./species { Species }
import ./vector { Frame, Vector }

// How an insect is shown, over and above its skin. Both run from 0 to 1. `looseness` is how far
// its outline has come loose, and `blush` is how far it has turned its true color.
pub data Showing { looseness: F64 = 0.0, blush: F64 = 0.0 }

data Cutout { silhouette: Path2D, markings: Path2D, joints: Path2D, eyes: Path2D }

pub type Painter { palette: Palette, cutouts: List<Cutout> }

pub fn Painter.new(hideout: Hideout) -> Painter {
  Painter { palette: Palette(hideout.thicket), cutouts: Species.all.map(cut_out) }
}

fn cut_out(species: Species) -> Cutout {
  anatomy = species.anatomy()
  Cutout {
    silhouette: Path2D(paths.silhouette(anatomy)),
    markings: Path2D(paths.markings(anatomy)),
    joints: Path2D(paths.trunk(anatomy)),
    eyes: Path2D(paths.eyes(anatomy)),
  }
}

// One picture. It has a Showing for each perch.
pub data Shot { glance: Glance, lens: Lens, showings: List<Showing> }

pub fn Painter.paint(self, pen: CanvasRenderingContext2D, hideout: Hideout, shot: Shot) {
  Shot { glance, lens, .. } = shot
  @palette.paint_sky(pen, glance.eye, lens)
  blades =
    hideout.thicket.seen_near(lens.point_at(lens.size / 2.0), lens.size / 2.0 / lens.scale, glance)
  order = List
    .filled_by(if Cast.has_insects() { hideout.perches.size } else { 0 }, i => i)
    .sorted_by(i => -hideout.perches[i].insect.pose.depth)
  var next = 0
  for perch in order {
    insect = hideout.perches[perch].insect
    while next < blades.size and blades[next].layer < insect.layer {
      @palette.paint(pen, blades[next], lens)
      next += 1
    }

    // From the start, a hidden insect's skin is the very picture that's already there. Painting it
    // again would only smooth the leaves' edges a little differently, and give it away.
    showing = shot.showings[perch]
    if glance.eye == (Vector {}) and showing.blush == 0.0 { continue }
    @paint_outline(pen, insect, shot, showing)
    @paint_skin(pen, hideout, insect, shot)
    @paint_features(pen, insect, shot, showing)
  }

  for blade in blades[next..] { @palette.paint(pen, blade, lens) }
}

// The skin goes on top of this, and leaves only what sticks out: a shadow and the outline.
fn Painter.paint_outline(
  self,
  pen: CanvasRenderingContext2D,
  insect: Insect,
  shot: Shot,
  showing: Showing,
) {
  strength = max(showing.looseness, showing.blush)
  if strength == 0.0 { return }
  silhouette = @cutouts[Int(insect.species)].silhouette
  frame = insect.pose.frame(shot.glance)
  underside = frame.origin + Vector { x: 2.0, y: 3.0 } + shot.glance.eye * 0.004
  hold(pen, shot.lens.project(Frame { ..frame, origin: underside }))
  fill(pen, silhouette, "rgb(8 16 10 / {0.6 * strength})")
  hold(pen, shot.lens.project(frame))
  pen.line_join = :round
  pen.line_width = outline_width
  pen.stroke_style = showing.blush_or("rgb(255 252 220 / {0.85 * strength})")
  pen.stroke(silhouette)
}

fn Showing.blush_or(self, color: Str) -> Text {
  if @blush > 0.0 { "rgb(20 24 10 / {0.8 * @blush})" } else { color }
}

// Cuts the insect's shape out of the picture, and fills the hole from behind with the thicket as
// the starting viewpoint sees it. Clipping to the shape would be simpler, but each leaf would then
// leak a little at the edge, and betray an insect that ought to be invisible.
fn Painter.paint_skin(
  self,
  pen: CanvasRenderingContext2D,
  hideout: Hideout,
  insect: Insect,
  shot: Shot,
) {
  start = shot.glance.from_start()
  middle = shot.lens.pixel_of(insect.middle(shot.glance))
  skin_lens = Lens.aimed(shot.lens.size, insect.middle(start), middle, shot.lens.scale)
  reach = (insect.radius() * shot.lens.scale).ceil() + 2.0

  pen.save()
  pen.reset_transform()
  pen.begin_path()
  pen.rect(middle.x.round() - reach, middle.y.round() - reach, reach * 2.0, reach * 2.0)
  pen.clip()

  pen.global_composite_operation = :destination_out
  hold(pen, shot.lens.project(insect.pose.frame(shot.glance)))
  fill(pen, @cutouts[Int(insect.species)].silhouette, "black")

  pen.global_composite_operation = :destination_over
  for blade in reverse insect.surroundings(hideout.thicket, start) {
    if blade.layer < insect.layer { @palette.paint_underneath(pen, blade, skin_lens) }
  }

  @palette.paint_sky(pen, start.eye, skin_lens)
  pen.restore()
}

fn Painter.paint_features(
  self,
  pen: CanvasRenderingContext2D,
  insect: Insect,
  shot: Shot,
  showing: Showing,
) {
  strength = max(showing.looseness, showing.blush)
  if strength == 0.0 { return }
  cutout = @cutouts[Int(insect.species)]
  hold(pen, shot.lens.project(insect.pose.frame(shot.glance)))
  pen.global_alpha = max(0.24 * showing.looseness, 0.85 * showing.blush)
  fill(pen, cutout.silhouette, Color.hex(insect.species.color).css())
  pen.global_alpha = 0.35 * strength
  fill(pen, cutout.markings, "#1d2a10")
  pen.line_width = 0.006
  pen.stroke_style = "#1d2a10"
  pen.stroke(cutout.joints)
  pen.global_alpha = strength
  fill(pen, cutout.eyes, "#2a1608")
  pen.global_alpha = 1
}
