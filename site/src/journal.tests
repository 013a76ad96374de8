const first = Plan { seed: 7 }

const one_right = Stance { across: 300 }

fn find(perch: Int) -> Find { Find { perch, seen_from: one_right, points: 10 } }

test "the count ignores repeats, strays, and finds from another thicket" {
  var journal = Journal(first)
  journal.record(first, 2, one_right)
  journal.record(first, 2, one_right)
  journal.record(first, 9, one_right)
  journal.record(Plan { seed: 8 }, 0, one_right)
  expect journal.current.finds == [find(2), find(9)] and journal.current.remaining(3) == 2
}

test "the walk goes on once, and only when every insect is found" {
  var journal = Journal(first)
  journal.record(first, 1, one_right)
  journal.walk_on(first, 2, :tall)
  expect journal.current.plan == first
  journal.record(first, 0, one_right)
  journal.walk_on(first, 2, :tall)
  journal.walk_on(first, 2, :tall)
  expect journal.pages().map(page => page.plan)
    == [first, Plan { seed: 7, number: 2, field: :tall, edition: :second }]
  expect journal.find_count() == 2
}

test "a journal reads back as it was saved" (journal: Journal) {
  expect json.try_decode<Journal>(json.encode(journal)) == some(journal)
}

type Deed = move(Stance) | hint(u8) | miss | find(u8) | reload

// A search's score and its finds' points, worked out from all that was done, by the rules under
// "Scoring" in README.md. It's a plain model, so it uses none of the code that scores.
fn modeled(deeds: [Deed], insects: Int) -> (Int, List<Int>) {
  var found = Set<Int>(), points = List<Int>(), misses = 0
  for at, deed in deeds {
    if deed == :miss and found.size < insects { misses += 1 }
    :find(which) = deed else continue
    perch = Int(which) % insects
    if found.has(perch) { continue }
    found.add(perch)
    been = deeds[..at].filter_map(it => if it is :move(to) { some(to.description()) } else { none })
    points.push(
      if deeds[..at].any(it => it is :hint(other) and Int(other) % insects == perch) {
        1
      } else if been.any(it => it.starts_with("three steps")) {
        3
      } else if been.any(it => it.starts_with("two steps")) {
        6
      } else {
        10
      }
    )
  }

  (max(points.sum() - 2 * misses, 0), points)
}

fn act_out(edit journal: Journal, deed: Deed, insects: Size, best: Best) {
  plan = journal.current.plan
  match deed {
    :move(to) => journal.note_move(plan, to)
    :hint(which) => journal.note_hint(plan, Int(which) % insects)
    :miss => _ = journal.note_miss(plan, insects)
    :find(which) => {
      journal.record(plan, Int(which) % insects, one_right)
      journal.end_walk(plan, insects, best)
    }
    :reload => journal = json.decode<Journal>(json.encode(journal))
  }
}

test "a walk of nine thickets, some of them short, scores as a plain model does" (
  searches: [List<Deed>; 9],
  earlier_best: u8?,
) {
  var journal = Journal(first), sum = 0, best = Best { total: earlier_best.map(it => Int(it)) }
  for i, insects in [3, 4, 4, 5, 6, 6, 5, 6, 6] {
    var deeds = copy searches[i]
    for perch in 0..insects { deeds.push(:find(u8(perch))) }
    deeds.extend(searches[i])
    for at, deed in deeds {
      act_out(edit journal, deed, insects, best)
      best = best.counting(journal.total())
      (score, points) = modeled(deeds[..at + 1], insects)
      expect journal.current.score() == some(score)
      expect journal.current.finds.filter_map(find => find.points.map(it => Int(it))) == points
      expect journal.walk_score() == some(if i < 7 { sum + score } else { sum })
      expect (journal.total() is not none) == (i > 6 or (i == 6 and points.size == insects))
    }

    if i < 7 { sum += modeled(deeds, insects).0 }
    expect journal.current.perfect_score() == 10 * insects
    journal.walk_on(journal.current.plan, insects, :wide)
  }

  to_beat = earlier_best.map(it => Int(it)) else -1
  expect journal.total() == some(sum) and best.total == some(max(sum, to_beat))
  expect journal.ending == some(if sum > to_beat { Ending.new_best } else { Ending.no_better })
}

test "a first total of 0 is a best, and a walk that began further in has none" {
  expect Best {}.counting(0) == Best { total: 0 } and not Best { total: 0 }.is_beaten_by(0)
  expect Journal(Plan { seed: 7, number: 7 }).walk_score() is none
}
