test "a lean stops at the end of the path" {
  expect start.leaned(250, -40) == Stance { across: 250, rise: -40 }
  expect start.leaned(5000, 5000) == Stance { across: 900, rise: 300 }
  expect start.leaned(Int.min_value(), Int.min_value()) == Stance { across: -900, rise: -300 }
}

test "a step lands on the next stone, even from between two" {
  leaning = Stance { across: 420, rise: 70 }
  expect leaning.stepped(:left) == Stance { across: 300, rise: 70 }
  expect leaning.stepped(:right) == Stance { across: 600, rise: 70 }
  expect start.stepped(:left).stepped(:right) == start
  expect Stance { across: -900 }.stepped(:left) == Stance { across: -900 }
}

test "the lookouts are three heights on seven stones, but for the start" {
  expect Set.of(lookouts).size == 20 and not lookouts.has(start)
}

test "a stance is put into words by its nearest stone" {
  expect start.description() == "at the start"
  expect Stance { across: -149, rise: 99 }.description() == "leaning left"
  expect Stance { across: 150 }.description() == "one step right"
  expect Stance { across: -600, rise: -100 }.description() == "two steps left, crouching"
  expect Stance { across: 900, rise: 300 }.description() == "three steps right, on tiptoe"
  expect Stance { rise: 300 }.description() == "on the middle stone, on tiptoe"
}

test "a lean by the gap between two eyes goes from the one stance to the other" (
  from: Stance,
  to: Stance,
) {
  expect from.leaned_by(to.eye() - from.eye()) == to
}
