import ./plan { Edition }
import ./pose { breeze_period }

test "every insect that comes finds a perch" {
  set_time_limit(120s)
  edition: Edition = each(:first, :second)
  for field in Field.all {
    for i, number in [1, 2, 3, 4, 5, 6, 7, 9, 1_000_000] {
      hideout = Hideout.grow(Plan { seed: u32(i * 7919), number, field, edition })
      expect hideout.perches.size == [3, 4, 5, 5, 6, 6, 6, 6, 6][i]
    }
  }
}

test "a plan always grows the same perches, and another seed grows others" {
  perches = Hideout.grow(Plan { seed: 5 }).perches
  expect perches == Hideout.grow(Plan { seed: 5 }).perches
  expect perches != Hideout.grow(Plan { seed: 6 }).perches
}

// The proof covers 24 moments of the breeze, and this tries the moments between them.
test "an insect keeps to its perch, unseen from the start and plain from its giveaway" {
  set_time_limit(120s)
  (field, edition) = each((Field.wide, Edition.first), (Field.tall, Edition.second))
  for number in 1..=7 {
    hideout = Hideout.grow(Plan { seed: u32(number), number, field, edition })
    for it in hideout.perches {
      for tick in 0..60 {
        time = F64(tick) * breeze_period / 60.0
        glance = Glance { eye: it.giveaway.eye(), time }
        swing = it.insect.middle(glance) - it.insect.still_middle(it.giveaway)
        expect swing.length() <= perch.most_swing
        expect it.insect.contrast(hideout.thicket, Glance { time }) == 0.0
        expect it.insect.openness(hideout.thicket, glance) >= 0.8
        expect it.insect.contrast(hideout.thicket, glance) >= 0.11
      }
    }
  }
}

// Of 43,000 insects that were surveyed, this one's contrast fell furthest between those moments.
test "an insect whose contrast dips in a gust keeps its whole outline" {
  hideout = Hideout.grow(Plan { seed: 250, number: 4, field: :tall })
  Perch { insect, giveaway, .. } = hideout.perches[3]
  contrasts = List.filled_by(120, tick => {
    insect.contrast(hideout.thicket, Glance { eye: giveaway.eye(), time: F64(tick) / 10.0 })
  })

  expect (contrasts.min() else 0.0).is_near(0.104, 0.001)
  expect insect.looseness(hideout.thicket, giveaway.eye()) == 1.0
}

// The proof keeps insects apart by circles round their perches, and this looks at their bodies.
test "from its giveaway, an insect is inside the field with no other over it" (
  seed: u32,
  field: Field,
  edition: Edition,
  tenths: u8,
) {
  set_time_limit(120s)
  hideout = Hideout.grow(Plan { seed, field, edition })
  for perch, it in hideout.perches {
    glance = Glance { eye: it.giveaway.eye(), time: F64(tenths) / 10.0 }
    expect (it.insect.middle(glance) - it.insect.still_middle(it.giveaway)).length() <= 12.0
    expect it.insect.looseness(hideout.thicket, glance.eye) == 1.0
    nearer = hideout.perches.filter(other => other.insect.pose.depth < it.insect.pose.depth)
    for spot in it.insect.spots(glance) {
      expect spot.x.abs() <= field.half_width and spot.y.abs() <= field.half_height
      expect not nearer.any(other => other.insect.has(spot, glance))
    }

    expect hideout.is_clear(perch, Glance { eye: glance.eye, time: F64(tenths / 5) / 2.0 })
  }
}

fn mean_blend(number: Int, field: Field, edition: Edition) -> Int {
  blends = [0, 1, 2, 3].flat_map(seed => {
    Hideout.grow(Plan { seed: u32(seed), number, field, edition }).perches.map(it => it.blend)
  })

  blends.sum() / blends.size
}

// Thickets that are five apart have the same habitat.
test "later insects blend in better" {
  set_time_limit(120s)
  (field, edition) = each((Field.wide, Edition.first), (Field.tall, Edition.second))
  expect mean_blend(6, field, edition) >= mean_blend(1, field, edition) + 25
  expect mean_blend(7, field, edition) >= mean_blend(2, field, edition) + 15
}

test "an insect is sketched from where it was found, unless another was in the way" {
  hideout = Hideout.grow(Plan { seed: 209, number: 2 })
  (near, far, in_line) = (3, 1, Stance { across: 900, rise: 200 })
  expect hideout.perches[far].insect.is_exposed(hideout.thicket, in_line)
  expect hideout.best_view(far, in_line) == hideout.perches[far].giveaway
  expect hideout.best_view(near, in_line) == in_line
  expect hideout.best_view(near, start) == hideout.perches[near].giveaway
}

// The proof takes each insect's options as given, and this looks at what they are.
test "where there's room, an insect compares all the perches that its thicket asks for" {
  set_time_limit(120s)
  edition: Edition = each(:first, :second)
  for number in 1..=8 {
    hideout = Hideout.grow(Plan { seed: 40, number, edition })
    wanted = [2, 5, 10, 18, 28, 40, 56, 56][number - 1]
    expect hideout.perches[0].options.size == wanted
    for it in hideout.perches {
      places = it.options.map(option => option.pose.rest.origin.x.to_fixed(6))
      expect Set.of(places).size == it.options.size and it.options.size <= wanted
      expect it.options.all(option => option.species == it.insect.species)
    }
  }
}

test "where there's little room, the last insects compare fewer" {
  set_time_limit(120s)
  hideout = Hideout.grow(Plan { seed: 0, number: 5 })
  expect hideout.perches.map(it => it.options.size) == [28, 28, 28, 28, 23, 9]
}
