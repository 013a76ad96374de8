import math { tau }
import random { Rng }
import ./journal { Find }
import ./perch { Perch }
import ./plan { Plan }
import ./stance { Stance, lookouts, start }

const first = Plan { seed: 3 }

fn touch_middle(insect: Insect, stance: Stance) -> Touch {
  glance = Glance { eye: stance.eye(), time: 1.7 }
  Touch { glance, point: insect.middle(glance), reach: 16.0 }
}

test "each insect is found from its giveaway, once, and never from the start" {
  hideout = Hideout.grow(first)
  var page = Page { plan: first }
  for perch, it in hideout.perches {
    expect outcome_of(touch_middle(it.insect, start), hideout, page) == :leaves
    touch = touch_middle(it.insect, it.giveaway)
    beside = Touch { ..touch, point: touch.point + Vector { y: it.insect.radius() + 17.0 } }
    expect outcome_of(beside, hideout, page) != :found(perch)
    expect outcome_of(touch, hideout, page) == :found(perch)
    page.finds.push(Find { perch, seen_from: it.giveaway })
    expect outcome_of(touch, hideout, page) == :found_before(perch)
  }
}

test "an insect can't be found through the leaves that cover it" {
  hideout = Hideout.grow(Plan { seed: 3, number: 6 })
  var tried = 0
  for perch, it in hideout.perches {
    for lookout in lookouts {
      touch = touch_middle(it.insect, lookout)
      seen = it.insect.surroundings(hideout.thicket, touch.glance)
      if is_covered(seen, it.insect.layer, touch.point) {
        expect outcome_of(Touch { ..touch, reach: 0.0 }, hideout, Page { plan: first })
          != :found(perch)
        tried += 1
      }
    }
  }

  expect tried > 5
}

// Points that lie close together all along an insect's edges, in its own space.
fn edge_points(insect: Insect) -> List<Vector> {
  insect.species.anatomy().parts.flat_map(part => {
    [part.shape.low, part.shape.high].flat_map(edge => {
      List.filled_by(201, i => part.frame.place(edge.point_at((F64(i) / 200.0).powi(2))))
    })
  })
}

// Half of the outline's width sticks out past the edge, and pointing allows it 0.001 more.
const past_edge = 0.013

fn is_over(insect: Insect, point: Vector, glance: Glance) -> Bool {
  on_body = insect.pose.frame(glance).locate(point)
  on_body.length() < 1.0
    and (insect.species.anatomy().has(on_body)
      or edge_points(insect).any(it => (it - on_body).length() <= past_edge))
}

// A plain model, which looks at every blade and insect and takes the nearest by its depth.
fn insect_showing_at(point: Vector, hideout: Hideout, glance: Glance) -> Int? {
  var nearest: Int? = none, depth = 1.0
  for perch, it in hideout.perches {
    pose = it.insect.pose
    if pose.depth < depth and is_over(it.insect, point, glance) {
      nearest = perch
      depth = pose.depth
    }
  }

  if nearest is none or is_behind_a_leaf(point, depth, hideout, glance) { none } else { nearest }
}

fn is_behind_a_leaf(point: Vector, depth: F64, hideout: Hideout, glance: Glance) -> Bool {
  hideout.thicket.blades.any(it => {
    it.pose.depth <= depth and it.shape.half_at(it.pose.frame(glance).locate(point)) is not none
  })
}

// From this stance no leaf hides either insect, but the near one covers most of the far one.
const overlapping = Plan { seed: 209, number: 2 }
const in_line = Stance { across: 900, rise: 200 }
const near = 3
const far = 1

fn page_with(perches: [Int]) -> Page {
  Page { plan: overlapping, finds: perches.map(perch => Find { perch, seen_from: start }) }
}

test "a pinpoint finds just the insect that shows there" {
  set_time_limit(120s)
  hideout = Hideout.grow(overlapping)
  touch = touch_middle(hideout.perches[far].insect, in_line)
  var on_both = 0, on_far_one = 0
  for column in -12..=12 {
    for row in -12..=12 {
      point = touch.point + Vector { x: F64(column), y: F64(row) } * 9.0
      pinpoint = Touch { ..touch, point, reach: 0.0 }
      showing = insect_showing_at(point, hideout, touch.glance)
      for found in [page_with([]), page_with([near]), page_with([far])] {
        expect outcome_of(pinpoint, hideout, found) == match showing {
          some(perch) if found.has_found(perch) => :found_before(perch)
          some(perch) => :found(perch)
          none => :leaves
        }
      }

      if showing == some(near) and hideout.perches[far].insect.has(point, touch.glance) {
        on_both += 1
      }

      if showing == some(far) { on_far_one += 1 }
    }
  }

  expect on_both > 10 and on_far_one > 10
}

test "a broad fingertip takes the insect at its middle, though it reaches another" {
  set_time_limit(120s)
  hideout = Hideout.grow(overlapping)
  glance = Glance { eye: in_line.eye() }
  for perch in [near, far] {
    point = hideout.perches[perch].insect.spots(glance)
        .first_where(spot => { insect_showing_at(spot, hideout, glance) == some(perch) })
      else panic("it's out of sight")
    touch = Touch { glance, point, reach: 50.0 }
    expect touch.reaches_open_part(hideout, near) and touch.reaches_open_part(hideout, far)
    expect not touch.reaches_open_part(hideout, 0)
    expect outcome_of(touch, hideout, page_with([])) == :found(perch)

    // Only the one in front is clear enough to be found by a touch on the other's body.
    expect outcome_of(touch, hideout, page_with([perch]))
      == if perch == near { :found_before(near) } else { :found(near) }
  }
}

test "a near miss counts if the outline is within the fingertip's reach" {
  hideout = Hideout.grow(first)
  perch = hideout.perches[0]
  touch = touch_middle(perch.insect, perch.giveaway)
  point = touch.point + Vector { x: perch.insect.radius() + 5.0 }
  frame = perch.insect.pose.frame(touch.glance)
  gap = edge_points(perch.insect)
      .map(it => frame.place(it))
      .map(it => it + (point - it) * (past_edge * frame.along.length() / (point - it).length()))
      .filter(spot => not is_behind_a_leaf(spot, perch.insect.pose.depth, hideout, touch.glance))
      .map(spot => (spot - point).length())
      .min()
    else panic("it's out of sight")
  page = Page { plan: first }
  expect outcome_of(Touch { ..touch, point, reach: gap + 0.1 }, hideout, page) == :found(0)
  expect outcome_of(Touch { ..touch, point, reach: gap - 0.1 }, hideout, page) == :leaves
}

// After this small lean the outline shows, though a gust all but lines the skin up again.
test "an outline that has come loose can be pointed at in any gust" {
  plan = Plan { seed: 5198, field: :tall }
  hideout = Hideout.grow(plan)
  insect = hideout.perches[1].insect
  glance = Glance { eye: Stance { across: 13, rise: 3 }.eye(), time: 2.63 }
  expect insect.looseness(hideout.thicket, glance.eye) > 0.15
  expect insect.contrast(hideout.thicket, glance) < 0.015
  touch = Touch { glance, point: insect.middle(glance), reach: 16.0 }
  expect outcome_of(touch, hideout, Page { plan }) == :found(1)
}

test "a fingertip beside a card doesn't reach the insect that's under it" {
  hideout = Hideout.grow(first)
  Perch { insect, giveaway, .. } = hideout.perches[0]
  middle = touch_middle(insect, giveaway)
  corner = Vector { x: insect.radius(), y: insect.radius() }
  card = Card { top_left: middle.point - corner, bottom_right: middle.point + corner }
  page = Page { plan: first }
  expect outcome_of(Touch { ..middle, card }, hideout, page) == :card
  for side in [Vector { x: 1.0 }, Vector { x: -1.0 }, Vector { y: 1.0 }, Vector { y: -1.0 }] {
    beside = Touch { ..middle, point: middle.point + side * (corner.x + 1.0), reach: corner.x }
    expect outcome_of(beside, hideout, page) == :found(0)
    expect outcome_of(Touch { ..beside, card }, hideout, page) != :found(0)
  }

  // What sticks out from under a card can still be found.
  half = Card { ..card, bottom_right: middle.point + Vector { x: -1.0, y: corner.y } }
  expect outcome_of(Touch { ..middle, card: half }, hideout, page) == :found(0)
}

// Somewhere under the painter's pen, which is 0.024 of a body wide, as it goes round each part.
fn points_of_outline(insect: Insect, glance: Glance, edit rng: Rng) -> List<Vector> {
  var points = List<Vector>()
  for part in insect.species.anatomy().parts {
    for edge in [part.shape.low, part.shape.high] {
      for x in [0.0, rng.float() * 0.1, rng.float(), rng.float(), 1.0] {
        on_body = part.frame.place(edge.point_at(x)) + Vector.polar(rng.float() * tau, 0.012)
        points.push(insect.pose.frame(glance).place(on_body))
      }
    }
  }

  points
}

// The closer the view, the less of the picture a fingertip covers, so a pinpoint is the worst case.
test "pointing at any species' outline does what pointing at the insect does, at any zoom" {
  set_time_limit(120s)
  plan = Plan { seed: 3, number: 5, edition: :second }
  hideout = Hideout.grow(plan)
  expect Set.of(hideout.perches.map(it => it.insect.species)).size == 5
  var rng = random.new(1)
  for perch, it in hideout.perches {
    glance = Glance { eye: it.giveaway.eye(), time: rng.float() * 12.0 }
    bare = points_of_outline(it.insect, glance, edit rng)
      .filter(point => not is_behind_a_leaf(point, it.insect.pose.depth, hideout, glance))
    expect bare.size > 40
    found = Page { plan, finds: [Find { perch, seen_from: it.giveaway }] }
    for point in bare {
      touch = Touch { glance, point, reach: [0.0, 1.5, 4.0, 30.0][rng.below(4)] }
      expect outcome_of(touch, hideout, Page { plan }) == :found(perch)
      expect outcome_of(touch, hideout, found) == :found_before(perch)
    }
  }
}

test "where an outline lies over a farther insect, pointing is at the one whose outline it is" {
  set_time_limit(120s)
  hideout = Hideout.grow(overlapping)
  glance = Glance { eye: in_line.eye() }
  var rng = random.new(1)
  var outline = List<Vector>()
  for _ in 0..10 {
    outline += points_of_outline(hideout.perches[near].insect, glance, edit rng)
  }

  over_far_one = outline.filter(
    point => hideout.perches[far].insect.has(point, glance) and hideout.is_open(far, point, glance)
  )
  expect over_far_one.size > 10
  for point in over_far_one {
    touch = Touch { glance, point, reach: 4.0 }
    expect outcome_of(touch, hideout, page_with([])) == :found(near)
    expect outcome_of(touch, hideout, page_with([far])) == :found(near)
    expect outcome_of(touch, hideout, page_with([near])) == :found_before(near)
  }
}

// A click on the outline's last pixel may be a hair's breadth outside it.
test "a touch just beside an outline is at that insect, though it reaches another" {
  set_time_limit(120s)
  hideout = Hideout.grow(overlapping)
  glance = Glance { eye: in_line.eye() }
  for perch in [0, far, near] {
    insect = hideout.perches[perch].insect
    frame = insect.pose.frame(glance)
    beside = edge_points(insect)
        .map(it => frame.place(it * (1.0 + 0.02 / it.length())))
        .filter(point => not hideout.perches.any(it => it.insect.has(point, glance)))
        .filter(point => not is_behind_a_leaf(point, insect.pose.depth, hideout, glance))
        .max_by(point => (point - insect.middle(glance)).length())
      else panic("it's out of sight")
    touch = Touch { glance, point: beside, reach: 300.0 }
    expect [0, far, near].all(
      it => touch.reaches_open_part(hideout, it) and not touch.centers_on_open_part(hideout, it)
    )
    expect outcome_of(touch, hideout, page_with([])) == :found(perch)
    expect outcome_of(touch, hideout, page_with([0, 1, 2, 3])) == :found_before(perch)
  }
}
