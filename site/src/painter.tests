// These compare the canvas, pixel for pixel, with the same picture painted with no insects.
import test_tabs { BrowserTab, css, wait }
import ./cast { FullCast }
import ./helpers {
  aim_at, box_middle, click_at, color_on, drag, is_spent, lean_to, open_walk, pixel_of, press, ring,
  tall_plan, text_of, thicket_canvas, whereabouts, wide_plan,
}
import ./journal { Find, Journal, Page }
import ./perch { most_swing }
import ./plan { Field, Plan }
import ./stance { Stance, start }

with test_tabs, Cast = FullCast {}

// Every pixel of a line that runs `reach` steps to either side of its middle.
fn line_through(middle: Vector, step: Vector, reach: F64) -> List<Vector> {
  steps = reach.to_int_clamped(0, 1000)
  List.filled_by(2 * steps + 1, i => middle + step * F64(i - steps))
}

// A row and a column, which cross an insect's body, its edge and its shadow.
fn cross_through(middle: Vector, reach: F64) -> List<Vector> {
  line_through(middle, Vector { x: 1.0 }, reach) + line_through(middle, Vector { y: 1.0 }, reach)
}

fn cross_on(tab: BrowserTab, insect: Insect, stance: Stance, field: Field = :wide) -> List<Vector> {
  middle = insect.still_middle(stance)
  edge = middle + Vector { x: insect.radius() + most_swing }
  pixel = pixel_of(tab, middle, field: field)
  cross_through(pixel, pixel_of(tab, edge, field: field).x - pixel.x)
}

// The colors of some pixels as they're painted, and at the same moment with no insects.
data Pair { painted: List<Color>, bare: List<Color> }

fn with_and_without(tab: BrowserTab, pixels: [Vector], pixel_ratio: F64 = 1.0) -> Pair {
  tab.set_reduced_motion(true)
  wait(250ms)
  painted = pixels.map(pixel => color_on(tab, thicket_canvas, pixel))

  // The canvas is painted again only when something changes, such as its size.
  box = tab.bounding_box(thicket_canvas)
  (width, height) = (box.width.to_int_clamped(), box.height.to_int_clamped())
  tab.resize(width + 10, height, pixel_ratio: pixel_ratio)
  wait(250ms)
  Cast.has_insects.answer_next(false)
  tab.resize(width, height, pixel_ratio: pixel_ratio)
  wait(250ms)
  Pair { painted, bare: pixels.map(pixel => color_on(tab, thicket_canvas, pixel)) }
}

fn Pair.count_unlike(self) -> Int {
  List.filled_by(@painted.size, i => @painted[i] != @bare[i]).count(it => it)
}

// Between them, these thickets have every habitat and every species.
test "from the start, not one pixel gives an insect away in the breeze" {
  set_time_limit(120s)
  plan = Plan { seed: 8, number: each(1..=5) }
  tab = open_walk(Journal(plan), is_still: false)
  wait(250ms * plan.number)
  pixels = Hideout.grow(plan).perches.flat_map(it => cross_on(tab, it.insect, start))
  expect with_and_without(tab, pixels).count_unlike() == 0
}

test "nor does one in the closest view" {
  set_time_limit(120s)
  plan = Plan { seed: 1 }
  insect = Hideout.grow(plan).perches[2].insect
  tab = open_walk(Journal(plan), is_still: false)
  middle = pixel_of(tab, insect.still_middle(start))

  // The keys zoom about the aim, so the insect stays close to where it was.
  aim_at(tab, middle)
  press(tab, "z z z")
  wait(500ms)
  aim = tab.bounding_box(css(".aim"))
  expect is_spent(tab, "Zoom in") and (box_middle(aim) - middle).length() < 11.0
  pixels =
    line_through(middle, Vector { x: 1.0 }, 380.0) + line_through(middle, Vector { y: 1.0 }, 260.0)
  expect with_and_without(tab, pixels).count_unlike() == 0
}

test "nor on a phone's dense screen" {
  set_time_limit(120s)
  plan = Plan { seed: 1, field: :tall }
  tab = open_walk(Journal(plan))
  tab.resize(390, 800, pixel_ratio: 3.0)
  wait(250ms)
  pixels = Hideout.grow(plan).perches.flat_map(it => cross_on(tab, it.insect, start, field: :tall))
  expect with_and_without(tab, pixels, pixel_ratio: 3.0).count_unlike() == 0
}

test "nor in a turned window's larger picture" {
  set_time_limit(120s)
  plan = tall_plan
  tab = open_walk(Journal(plan), width: 800, height: 390)
  pixels = Hideout.grow(plan).perches
    .flat_map(it => cross_on(tab, it.insect, start, field: :tall))
    .filter(pixel => 0.0 <= pixel.y < 389.0)
  expect pixels.size > 300 and with_and_without(tab, pixels).count_unlike() == 0
}

test "nor after a walk back to the start, with another insect found" {
  set_time_limit(120s)
  plan = Plan { seed: 1 }
  finds: List<Find> = [Find { perch: 0, seen_from: start }]
  tab = open_walk(Journal { current: Page { plan, finds } }, is_still: false)
  tab.press("d")
  wait(1s)
  tab.press("s")
  wait(2s)
  pixels = Hideout.grow(plan).perches[1..].flat_map(it => cross_on(tab, it.insect, start))
  expect with_and_without(tab, pixels).count_unlike() == 0
}

test "nor in a find's hidden sketch" {
  set_time_limit(120s)
  finds: List<Find> = [Find { perch: 1, seen_from: Stance { across: 300 } }]
  tab = open_walk(Journal { current: Page { plan: Plan { seed: 1 }, finds } })
  plate = css(".hidden-plate canvas")
  var pictures = List<List<Color>>()
  for has_insects in [true, false] {
    // The hidden plate is the first to be painted.
    Cast.has_insects.answer_next(has_insects)
    press(tab, "b")
    half = tab.bounding_box(plate).width / 2.0
    pixels = cross_through(Vector { x: half, y: half }, half - 1.0)
    pictures.push(pixels.map(pixel => color_on(tab, plate, pixel)))
    tab.press("escape")
  }

  expect Pair { painted: pictures[0], bare: pictures[1] }.count_unlike() == 0
}

// This shows that the tests above would see an insect.
test "from its giveaway, an insect changes the pixels that it covers" {
  set_time_limit(120s)
  plan = Plan { seed: 1 }
  perch = Hideout.grow(plan).perches[0]
  tab = open_walk(Journal(plan))
  lean_to(tab, perch.giveaway)
  expect with_and_without(tab, cross_on(tab, perch.insect, perch.giveaway)).count_unlike() > 100
}

// The most that any channel differs by, out of 255.
fn gap(one: Color, other: Color) -> F64 {
  max(
    (one.red - other.red).abs(),
    max((one.green - other.green).abs(), (one.blue - other.blue).abs()),
  )
}

// The skin has slid by about a pixel, which can show only where the thicket's color changes.
test "a hair's breadth from the start, there's still no edge, shadow or tint" {
  set_time_limit(120s)
  (number, zoom) = each((1, 1.0), (2, 1.6))
  plan = Plan { seed: 1, number }
  tab = open_walk(Journal(plan), is_still: false)
  drag(tab, 30.0, 0.0)
  drag(tab, -29.0, 0.0)
  if zoom > 1.0 { tab.press("z") }
  expect whereabouts(tab) == "You are leaning right"

  // Each insect gets a band that's three pixels high, so a pixel's neighbors are close in the list.
  pixels = Hideout.grow(plan).perches
    .map(it => pixel_of(tab, it.insect.still_middle(start) * zoom))
    .filter(middle => 100.0 < middle.x < 1180.0 and 10.0 < middle.y < 790.0)
    .flat_map(middle => line_through(middle, Vector { x: 1.0 }, 90.0))
    .flat_map(pixel => line_through(pixel, Vector { y: 1.0 }, 1.0))
  Pair { painted, bare } = with_and_without(tab, pixels)
  var plain = 0
  for i in 7..pixels.size - 7 by 3 {
    if bare[i - 7..i + 8].all(color => gap(color, bare[i]) <= 1.0) {
      expect gap(painted[i], bare[i]) <= 2.0
      plain += 1
    }
  }

  expect plain > 100 and painted != bare
}

// An insect's shadow darkens the leaves, so the last pixel that it makes paler is its outline's.
test "the outermost pixels of a painted outline find its insect, in any window and at any zoom" {
  set_time_limit(120s)
  (width, height, keys) = each((390, 800, "h h"), (1280, 800, "h h z z"), (2560, 1440, "h h z z"))
  tab = open_walk(Journal(wide_plan), width: width, height: height)
  press(tab, keys)
  (middle, step) = (ring(tab).middle, ring(tab).insect_box().width / 2.0 / 80.0)
  rays =
    List.filled_by(6, i => List.filled_by(80, n => middle + Vector.polar(F64(i), F64(n) * step)))
  pixels = rays.flat_map(ray => ray).map(it => Vector { x: it.x.floor(), y: it.y.floor() })
  Pair { painted, bare } = with_and_without(tab, pixels)
  for ray in 0..6 {
    outermost = List
        .filled_by(80, n => ray * 80 + n)
        .last_where(i => painted[i].red > bare[i].red + 8.0)
      else panic("it isn't painted")
    click_at(tab, pixels[outermost])
    expect text_of(tab, ".advice")
      == if ray == 0 {
        "Walking leaf! It's in your sketchbook."
      } else {
        "You've already found that walking leaf."
      }

    // The first find's card has to go, since it could be in the way.
    if ray == 0 { wait(5s) }
  }
}
