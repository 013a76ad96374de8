const first = Plan { seed: 7 }

const one_right = Stance { across: 300 }

fn find(perch: Int) -> Find { Find { perch, seen_from: one_right, points: 10 } }

test "the count ignores repeats, strays, and finds from another thicket" {
  var journal = Journal(first)
  journal.record(first, 2, one_right)
  journal.record(first, 2, one_right)
  journal.record(first, 9, one_right)
  journal.record(Plan { seed: 8 }, 0, one_right)
  expect journal.current.finds == [find(2), find(9)] and journal.current.remaining(3) == 2
}

test "the walk goes on once, and only when every insect is found" {
  var journal = Journal(first)
  journal.record(first, 1, one_right)
  journal.walk_on(first, 2, :tall)
  expect journal.current.plan == first
  journal.record(first, 0, one_right)
  journal.walk_on(first, 2, :tall)
  journal.walk_on(first, 2, :tall)
  expect journal.pages().map(page => page.plan)
    == [first, Plan { seed: 7, number: 2, field: :tall, edition: :second }]
  expect journal.find_count() == 2
}

test "a journal reads back as it was saved" (journal: Journal) {
  expect json.try_decode<Journal>(json.encode(journal)) == some(journal)
}
