import test_tabs { BrowserTab, wait }
import ./framing { most_zoom }
import ./helpers {
  Ring, is_spent, look_around, old_journal, open_walk, press, ring, ring_next, tall_plan,
  thicket_canvas, wide_plan,
}
import ./journal { Journal }

const phone = Screen {
  size: Vector { x: 390.0, y: 800.0 },
  clearing_middle: Vector { x: 195.0, y: 402.0 },
  clearing_size: Vector { x: 390.0, y: 596.0 },
}

// Fingers on a phone, and the view that they've made.
data Hand { field: Field, framing: Framing, grip: Grip = Grip(), time: F64 = 0.0 }

fn Hand.move(edit self, id: Int, pixel: Vector) {
  @framing = @grip.move(id, pixel, @time, @framing, phone, @field) else panic("it has no grip")
}

// Moves both fingers at one moment, along the middle of the clearing.
fn Hand.move_both(edit self, first_x: F64, second_x: F64) {
  @time += 16.0
  for id, x in [first_x, second_x] { @move(id, Vector { x, y: 402.0 }) }
}

fn hand_at(first_x: F64, second_x: F64, field: Field) -> Hand {
  var hand = Hand { field, framing: Framing {} }
  for id, x in [first_x, second_x] { hand.grip.press(id, Vector { x, y: 402.0 }) }
  hand
}

data Step { x: i8, y: i8, is_backward: Bool }

test "fingers that keep their distance never change the zoom, wherever they wander" (
  field: Field,
  zoom_step: u8,
  has_third: Bool,
  gap: (i8, i8),
  steps: List<Step>,
) {
  zoom = [1.0, 1.6, 3.9, most_zoom][Int(zoom_step % 4)]
  var hand = Hand { field, framing: Framing { zoom } }
  var pixels: List<Vector> = [Vector { x: 150.3, y: 400.7 }]
  pixels.push(pixels[0] + Vector { x: F64(gap.0), y: F64(gap.1) })
  if has_third { pixels.push(Vector { x: 60.0, y: 300.0 }) }
  for id, pixel in pixels { hand.grip.press(id, pixel) }
  for step in steps {
    hand.time += 16.0
    for turn in 0..pixels.size {
      id = if step.is_backward { pixels.size - 1 - turn } else { turn }
      pixels[id] += Vector { x: F64(step.x), y: F64(step.y) } * 1.1
      hand.move(id, pixels[id])
    }

    expect hand.framing.zoom == zoom
  }
}

test "a drag carries the picture as far as the field allows, however late one finger is heard" (
  field: Field,
  zoom_step: u8,
  by: (i8, i8),
  turns: List<Bool>,
) {
  before = Framing { zoom: [1.0, 1.6, 3.9, most_zoom][Int(zoom_step % 4)] }
  var hand = Hand { ..hand_at(150.0, 80.0, field), framing: before }
  whole = Vector { x: F64(by.0), y: F64(by.1) } * 6.0
  var done = [0, 0]
  for is_second in turns + List.filled_by(16, i => i % 2 == 0) {
    id = if is_second { 1 } else { 0 }
    done[id] = min(done[id] + 1, 8)
    hand.time += 16.0
    hand.move(id, Vector { x: [150.0, 80.0][id], y: 402.0 } + whole * F64(done[id]) / 8.0)
  }

  panned = before.panned(-whole / before.lens(phone, field).scale, phone, field)
  expect hand.framing.zoom == before.zoom and (hand.framing.middle - panned.middle).length() < 0.001
}

test "a pinch stops at each limit, and turns back from it at once" {
  var hand = hand_at(185.0, 205.0, :tall)
  for (reach, zoom) in [(20.0, 2.0), (100.0, 4.0), (50.0, 2.0), (10.0, 1.0), (15.0, 1.5)] {
    hand.move_both(195.0 - reach, 195.0 + reach)
    expect hand.framing.zoom.is_near(zoom, 0.000001)
  }
}

test "a drag that has gone past the field's end turns back at once" {
  var hand = hand_at(0.0, 70.0, :wide)
  hand.move_both(300.0, 370.0)
  at_end = hand.framing.lens(phone, :wide)
  expect at_end.pixel_of(-Field.wide.reach()).x.is_near(0.0, 0.001)
  hand.move_both(280.0, 350.0)
  expect hand.framing.lens(phone, :wide).origin.x.is_near(at_end.origin.x - 20.0, 0.001)
}

test "the picture doesn't jump when a finger comes or goes, or when a key has changed the view" {
  var hand = hand_at(185.0, 205.0, :tall)
  hand.move_both(175.0, 215.0)
  hand.grip.press(2, Vector { x: 20.0, y: 200.0 })
  hand.move_both(175.0, 215.0)
  hand.grip.lift(2)
  hand.move_both(175.0, 215.0)
  expect hand.framing.zoom == 2.0 and hand.framing.middle.length() < 0.001
  hand.framing = Framing {}
  hand.move_both(165.0, 225.0)
  expect hand.framing.zoom == 1.5
  hand.grip.lift(1)
  expect hand.grip.move(0, Vector {}, 99.0, hand.framing, phone, :tall) is none
}

// The rest of these put fingers on the page itself, in windows that are turned and that aren't.
data Stroke { from: Vector, by: Vector }

// Puts the fingers down in order. A browser reports their moves one at a time, the last one's
// first.
fn slide(tab: BrowserTab, strokes: [Stroke], moves: Int) {
  for i, it in strokes {
    tab.finger_down(thicket_canvas, it.from.x, it.from.y, finger: i + 1)
  }

  for move in 1..=moves {
    for i, it in reverse strokes {
      to = it.from + it.by * F64(move) / F64(moves)
      tab.finger_move(thicket_canvas, to.x, to.y, finger: i + 1)
    }
  }

  for i in 0..strokes.size { tab.finger_up(finger: i + 1) }
  wait(250ms)
}

fn rightward(x: F64, y: F64, by: F64) -> Stroke {
  Stroke { from: Vector { x, y }, by: Vector { x: by } }
}

test "two fingers that stay apart look around without zooming, and two that spread zoom"
    with test_tabs {
  set_time_limit(120s)
  tab = open_walk(Journal(wide_plan), width: 390, height: 800)
  expect ring_next(tab).is_about(220.0, 423.0, 154.0)
  slide(tab, [rightward(150.0, 400.0, 140.0), rightward(80.0, 400.0, 140.0)], 7)
  expect ring(tab).is_about(360.0, 423.0, 154.0)
  press(tab, "h")
  slide(tab, [rightward(185.0, 423.0, -35.0), rightward(255.0, 423.0, 35.0)], 7)
  expect ring(tab).is_about(220.0, 423.0, 308.0)
}

test "two fingers that stay apart don't zoom out of the closest view" with test_tabs {
  set_time_limit(120s)
  tab = open_walk(Journal(wide_plan))
  press(tab, "h h z z z")
  expect ring(tab).is_about(802.0, 520.0, 979.0)
  slide(tab, [rightward(530.0, 400.0, 140.0), rightward(600.0, 400.0, 140.0)], 7)
  expect ring(tab).is_about(942.0, 520.0, 979.0)
}

fn Ring.is_like(self, other: Ring) -> Bool {
  (@middle - other.middle).length() < 0.5 and (@across - other.across).abs() < 0.05
}

// A drag with Shift has one pointer, so it shows how far the field lets the picture go. In a move
// of 70, one finger lands right on the other, and in a longer one it passes it.
test "two fingers carry the picture just as a drag with Shift does, in any order, speed and zoom"
    with test_tabs {
  set_time_limit(300s)
  tab = open_walk(Journal(each(wide_plan, tall_plan)), width: 390, height: 800)
  press(tab, "h")
  for keys in ["h", "h z", "h z z z"] {
    for (by, moves) in [(Vector { x: 140.0 }, 2), (Vector { x: -110.0, y: 190.0 }, 1)] {
      press(tab, keys)
      look_around(tab, by.x, by.y)
      (carried, limits) = (ring(tab), ["Zoom in", "Zoom out"].map(it => is_spent(tab, it)))
      strokes = [120.0, 190.0].map(x => Stroke { from: Vector { x, y: 400.0 }, by })
      for order in [strokes, strokes.reversed()] {
        for key in keys.split(' ') { tab.press(key) }
        slide(tab, order, moves)
        expect ring(tab).is_like(carried)
        expect ["Zoom in", "Zoom out"].map(it => is_spent(tab, it)) == limits
      }
    }
  }
}

// It stays down through a turn of the window, or into a new thicket.
test "a finger that the page has forgotten has no part in the next two" with test_tabs {
  set_time_limit(120s)
  is_turning = each(true, false)
  tab = if is_turning {
    open_walk(Journal(wide_plan), width: 800, height: 390)
  } else {
    open_walk(Journal(tall_plan), width: 390, height: 800)
  }

  tab.finger_down(thicket_canvas, 300.0, 200.0, finger: 3)
  if is_turning {
    tab.resize(390, 800)
  } else {
    tab.store(:local, "journal", old_journal(wide_plan))
  }

  wait(1s)
  expect ring_next(tab).is_about(220.0, 423.0, 154.0)
  slide(tab, [rightward(150.0, 400.0, 140.0), rightward(80.0, 400.0, 140.0)], 2)
  expect ring(tab).is_about(360.0, 423.0, 154.0)
}
