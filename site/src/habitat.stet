// The places that a searcher walks through, with their light and their plants.
import ./color { Color }
import ./pose { Pose }
import ./shape { Shape }
import ./vector { Vector }

// `width` is a leaf's half width as a share of its length, and `spacing` is the gap between leaves
// as another. Leaves range in color from `young` to `old`.
pub table Plant | shape: Shape | length: F64 | width: F64 | spacing: F64 | young: Int | old: Int {
  guava         | :oval        | 124.0       | 0.27       | 0.42         | 0x9cc63f   | 0x3f8f35
  pepper        | :heart       | 122.0       | 0.40       | 0.62         | 0x3fa862   | 0x16694a
  fern          | :sickle      | 78.0        | 0.17       | 0.24         | 0xb9d65a   | 0x6aa83c
  bamboo        | :sickle      | 165.0       | 0.11       | 0.24         | 0xc4d463   | 0x5d9c4a
  taro          | :heart       | 170.0       | 0.42       | 0.66         | 0x3d9c7d   | 0x1d6159
  almond        | :oval        | 124.0       | 0.31       | 0.46         | 0xe5a030   | 0xb8432a
  bracken       | :sickle      | 80.0        | 0.18       | 0.25         | 0xe3bd55   | 0xa8702f
  laurel        | :oval        | 116.0       | 0.25       | 0.40         | 0x8e9c38   | 0x4e6b2e
  caladium      | :heart       | 118.0       | 0.39       | 0.62         | 0xd9698a   | 0x7c3563
  eucalypt      | :sickle      | 136.0       | 0.17       | 0.32         | 0x8fc7c0   | 0x43849a
  moonvine      | :heart       | 108.0       | 0.41       | 0.62         | 0x4f8fb8   | 0x2b4f8a
}

// Behind everything is a `glow` that fades through `haze` to `gloom`. Far leaves take on its color,
// and near ones the gloom.
pub table Habitat | title: Str                 | glow: Int | haze: Int | gloom: Int | plants: [Plant; 3] {
  grove           | "Guava grove at sunrise"   | 0xfff6c4  | 0x8fbf7a  | 0x0b2218   | [:guava, :pepper, :fern]
  brake           | "Bamboo brake in the mist" | 0xf1fbef  | 0x93c2b0  | 0x0c2426   | [:bamboo, :taro, :bamboo]
  dry_wood        | "Dry-season wood"          | 0xffedbd  | 0xd6a262  | 0x26140d   | [:almond, :laurel, :bracken]
  gully           | "Caladium gully at dusk"   | 0xffd9b8  | 0xb07f95  | 0x1c1226   | [:caladium, :pepper, :laurel]
  ridge           | "Moonlit ridge"            | 0xe2f1ff  | 0x5a7fb5  | 0x080f24   | [:eucalypt, :moonvine, :taro]
}

// Thickets are numbered from 1, and go round the habitats in turn.
pub fn Habitat.of_thicket(number: Int) -> Habitat {
  Habitat.all[(number - 1).floor_mod(Habitat.all.size)]
}

// The sky is a round glow, which has turned to haze at this share of its radius.
pub const sky_radius = 1350.0
pub const haze_share = 0.4

pub fn sun_seen_by(eye: Vector) -> Vector { Vector { x: -120.0, y: -260.0 } + eye * 0.65 }

pub fn Habitat.sky_at(self, point: Vector, eye: Vector) -> Color {
  share = min((point - sun_seen_by(eye)).length() / sky_radius, 1.0)
  haze = Color.hex(@haze)
  if share < haze_share {
    Color.hex(@glow).mixed(haze, share / haze_share)
  } else {
    haze.mixed(Color.hex(@gloom), (share - haze_share) / (1.0 - haze_share))
  }
}

// A color as it looks through the air between the searcher and this pose.
pub fn Habitat.through_air(self, color: Color, pose: Pose) -> Color {
  if pose.depth > 0.0 {
    color.mixed(@sky_at(pose.rest.place(Vector { x: 0.5 }), Vector {}), min(pose.depth * 1.4, 0.8))
  } else {
    color.mixed(Color.hex(@gloom), min(pose.depth * -1.7, 0.7))
  }
}
