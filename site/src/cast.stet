// Whether the insects are painted. On the page they always are. A test leaves them out of a
// picture, to have the bare thicket to compare their camouflage with.

pub port Cast {
  has_insects() -> Bool
}

pub data FullCast {}

pub FullCast is Cast {
  fn has_insects(self) -> Bool { true }
}
