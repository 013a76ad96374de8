const first = Plan { seed: 7 }

fn find(perch: Int) -> Find { Find { perch, seen_from: Stance { across: 300 } } }

test "the count ignores repeats, strays, and finds from another thicket" {
  var journal = Journal(first)
  journal.record(first, find(2))
  journal.record(first, find(2))
  journal.record(first, find(9))
  journal.record(Plan { seed: 8 }, find(0))
  expect journal.current.finds == [find(2), find(9)] and journal.current.remaining(3) == 2
}

test "the walk goes on once, and only when every insect is found" {
  var journal = Journal(first)
  journal.record(first, find(1))
  journal.walk_on(first, 2, :tall)
  expect journal.current.plan == first
  journal.record(first, find(0))
  journal.walk_on(first, 2, :tall)
  journal.walk_on(first, 2, :tall)
  expect journal.pages().map(page => page.plan)
    == [first, Plan { seed: 7, number: 2, field: :tall, edition: :second }]
  expect journal.find_count() == 2
}

test "a journal reads back as it was saved" (journal: Journal) {
  expect json.try_decode<Journal>(json.encode(journal)) == some(journal)
}
