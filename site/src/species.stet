// The kinds of insect, in the order that a searcher meets them.
import ./anatomy { Anatomy }
import ./vector { Vector }

// `length` is in the picture's units. Once it's found it blushes to `color`, in the top bar too.
pub table Species | title: Str          | latin: Str                  | length: F64 | color: Int {
  walking_leaf    | "Walking leaf"      | "Phyllium philippinicum"    | 150.0       | 0xd7f25c
  giant_leaf      | "Giant leaf insect" | "Pulchriphyllium giganteum" | 165.0       | 0xffd04d
  katydid         | "Leaf katydid"      | "Microcentrum rhombifolium" | 145.0       | 0xff9db8
  moth            | "Emerald moth"      | "Geometra papilionaria"     | 135.0       | 0x8ff5d4
  mantis          | "Hooded mantis"     | "Choeradodis rhombicollis"  | 155.0       | 0xffac63
}

pub table note(species: Species) -> Str {
  :walking_leaf => "Rocks as it walks, so that even its steps pass for wind."
  :giant_leaf   => "Has ragged edges, as if something had been nibbling it."
  :katydid      => "Its wing has a midrib and side veins. A rare few are pink."
  :moth         => "Rests with its wings spread flat, and fades as a leaf does."
  :mantis       => "Wears a leaf for a hood, and waits for lunch to land."
}

// These are in the same order as the table.
const anatomies: List<Anatomy> = [
  anatomy.walking_leaf(),
  anatomy.giant_leaf(),
  anatomy.katydid(),
  anatomy.moth(),
  anatomy.mantis(),
]

const spots_of_each: List<List<Vector>> = anatomies.map(it => it.spots())

pub fn Species.anatomy(self) -> read Anatomy { anatomies[Int(self)] }
pub fn Species.spots(self) -> [Vector] { spots_of_each[Int(self)] }

test "every body fits its radius with its outline, and has enough spots to be judged by" {
  for species in Species.all {
    expect species.spots().size >= 30
    for part in species.anatomy().parts {
      for tenths in 0..=10 {
        for edge in [part.shape.low, part.shape.high] {
          on_edge = part.frame.place(edge.point_at(F64(tenths) / 10.0))
          expect on_edge.length() + anatomy.outline_width / 2.0 <= anatomy.body_radius
        }
      }
    }
  }
}

test "a walking leaf has a body and a leg on each side, with gaps between" {
  body = Species.walking_leaf.anatomy()
  expect body.has(Vector {}) and not body.has(Vector { x: 0.09, y: 0.3 })
  expect body.has(Vector { x: 0.35, y: 0.11 }) and body.has(Vector { x: 0.35, y: -0.11 })
}
