// What the page tests share.
import json
import test_tabs { BoundingBox, BrowserTab, css, open_blank_tab, wait }
import ./color { Color }
import ./journal { Find, Journal, Page }
import ./perch { Perch }
import ./plan { Field, Plan }
import ./stance { Stance }
import ./vector { Vector }

pub const thicket_canvas = css(".thicket")

// A first thicket of each shape. Many tests know at which pixels their insects are.
pub const wide_plan = Plan { seed: 128, field: :wide, edition: :second }
pub const tall_plan = Plan { seed: 187, field: :tall, edition: :second }

// Visits the page and lets no time pass, so it's still waiting for its thicket. With no text for
// the journal, it has whatever is saved. In still air, a test knows just where everything is.
pub fn begin_opening(
  saved: Str?,
  is_still: Bool = true,
  width: Int = 1280,
  height: Int = 800,
) -> BrowserTab {
  tab = open_blank_tab()
  tab.resize(width, height)
  tab.set_reduced_motion(is_still)
  if saved is not none { tab.store(:local, "journal", saved) }
  tab.visit("/")
  tab
}

// The same, and then waits for the thicket, with few frames a second so that time passes quickly.
pub fn open_saved(
  saved: Str?,
  is_still: Bool = true,
  width: Int = 1280,
  height: Int = 800,
) -> BrowserTab {
  tab = begin_opening(saved, is_still: is_still, width: width, height: height)

  // The worker takes this long in a test, and the breeze starts when it's done.
  wait(10ms)
  tab.set_frame_rate(4)
  wait(1s)
  tab
}

// The same, on a journal as today's page would save it.
pub fn open_walk(
  journal: Journal,
  is_still: Bool = true,
  width: Int = 1280,
  height: Int = 800,
) -> BrowserTab {
  open_saved(json.encode(journal), is_still: is_still, width: width, height: height)
}

// A journal as the page saved it before there were scores. A plan of the first edition is older
// still, and names no edition. This is written out by hand, so that it can't follow today's types.
pub fn old_journal(plan: Plan, finds: Str = "") -> Text {
  edition = if plan.edition == :first { "" } else { ",\"edition\":\"{plan.edition.name}\"" }
  fields = "\"seed\":{plan.seed},\"number\":{plan.number},\"field\":\"{plan.field.name}\"{edition}"
  `{"earlier":[],"current":{"plan":{` + fields + `},"finds":[` + finds + "]}}"
}

// A search with these perches found, from one step right, for 10 points each.
pub fn with_finds(plan: Plan, perches: [Int]) -> Journal {
  finds = perches.map(perch => Find { perch, seen_from: Stance { across: 300 }, points: 10 })
  Journal { current: Page { plan, finds } }
}

// The journal of a walk by hints, with one insect left in the seventh thicket.
pub fn nearly_done(first_misses: Size = 0) -> Text {
  var journal = Journal(Plan { seed: 7, edition: :second })
  for _ in 0..first_misses { _ = journal.note_miss(journal.current.plan, 3) }
  for found in [3, 4, 5, 5, 6, 6, 5] {
    plan = journal.current.plan
    for perch in 0..found {
      journal.note_hint(plan, perch)
      journal.record(plan, perch, Stance { across: 300 })
    }

    if plan.number < 7 { journal.walk_on(plan, found, :wide) }
  }

  json.encode(journal)
}

pub fn reload(tab: BrowserTab) {
  tab.reload()
  wait(1s)
}

pub fn box_middle(box: BoundingBox) -> Vector {
  Vector { x: box.x + box.width / 2.0, y: box.y + box.height / 2.0 }
}

// Where a point of the picture is on the screen when nothing is zoomed.
pub fn pixel_of(tab: BrowserTab, point: Vector, field: Field = :wide) -> Vector {
  box = tab.bounding_box(css("#clearing"))
  scale = min(box.width / field.half_width, box.height / field.half_height) / 2.0

  // The picture is larger in a turned window.
  window = tab.bounding_box(css("main"))
  ratio = if field == :tall { window.width / window.height } else { window.height / window.width }
  box_middle(box) + point * scale * max(ratio, 1.0)
}

pub fn color_on(tab: BrowserTab, canvas: Str, pixel: Vector) -> Color {
  color = tab.color_at(canvas, pixel.x, pixel.y)
  Color { red: F64(color.r), green: F64(color.g), blue: F64(color.b) }
}

pub fn is_found_walking_leaf(color: Color) -> Bool { color.contrast(Color.hex(0xd7f25c)) < 0.12 }

// The colors at so many even steps along a line of a canvas, from one end to the other.
pub fn colors_along(
  tab: BrowserTab,
  canvas: Str,
  from: Vector,
  to: Vector,
  count: Size,
) -> List<Color> {
  List.filled_by(count, i => color_on(tab, canvas, from + (to - from) * (F64(i) / F64(count - 1))))
}

fn size_of(tab: BrowserTab, target: Str) -> Vector {
  box = tab.bounding_box(target)
  Vector { x: box.width, y: box.height }
}

fn diagonal(tab: BrowserTab, canvas: Str, count: Size) -> List<Color> {
  size = size_of(tab, canvas)
  colors_along(tab, canvas, size * 0.05, size * 0.95, count)
}

// Enough of the thicket's picture to tell it from another.
pub fn picture(tab: BrowserTab) -> List<Color> { diagonal(tab, thicket_canvas, 40) }

// The same for both pictures of each find on the sketchbook's open page, which has just these.
pub fn sketch_colors(tab: BrowserTab, perches: [Int]) -> List<Color> {
  wait(1s)
  expect tab.count(css(".sketch canvas")) == 2 * perches.size
  perches.flat_map(perch => {
    ["hidden", "exposed"].flat_map(plate => {
      diagonal(tab, css(".sketch:nth-child({perch + 1}) .{plate}-plate canvas"), 12)
    })
  })
}

// Drags the mouse by so many pixels, from the middle of the window unless it's told where.
pub fn drag(tab: BrowserTab, x: F64, y: F64, from: Vector? = none) {
  begin = from else size_of(tab, thicket_canvas) / 2.0
  tab.point_at(thicket_canvas, begin.x, begin.y)
  tab.pointer_down()
  tab.point_at(thicket_canvas, begin.x + x, begin.y + y)
  tab.pointer_up()
  wait(500ms)
}

pub fn look_around(tab: BrowserTab, x: F64, y: F64, from: Vector? = none) {
  tab.key_down("shift")
  drag(tab, x, y, from: from)
  tab.key_up("shift")
}

pub fn is_spent(tab: BrowserTab, button: Str) -> Bool {
  tab.attribute(button, "aria-disabled") == some("true")
}

pub fn whereabouts(tab: BrowserTab) -> Text {
  tab.attribute(css(".path-map"), "aria-label") else ""
}

// Drags until the searcher, who is at the start, has this stance.
pub fn lean_to(tab: BrowserTab, stance: Stance) {
  scale = (pixel_of(tab, Vector { x: 1.0 }) - pixel_of(tab, Vector {})).x
  offset = stance.eye() * scale / 1.5
  drag(tab, offset.x, offset.y)
}

// Presses keys such as "h h z", and waits for the view to follow.
pub fn press(tab: BrowserTab, keys: Str) {
  for key in keys.split(' ') { tab.press(key) }
  wait(500ms)
}

pub fn click_at(tab: BrowserTab, pixel: Vector) {
  tab.point_at(thicket_canvas, pixel.x, pixel.y)
  tab.pointer_down()
  tab.pointer_up()
}

// Taps an arrow with Shift until the aim is within a tap of its goal.
fn aim_along(tab: BrowserTab, distance: F64, back: Str, forward: Str) {
  for _ in 0..(distance.abs() / 15.2).round().to_int_clamped() {
    tab.press("shift+{if distance < 0.0 { back } else { forward }}")
  }
}

// Moves the keyboard's aim from the middle of the clearing to a pixel.
pub fn aim_at(tab: BrowserTab, pixel: Vector) {
  gap = pixel - pixel_of(tab, Vector {})
  aim_along(tab, gap.x, "left", "right")
  aim_along(tab, gap.y, "up", "down")
}

// Goes to where an insect is given away, and clicks on it.
pub fn find_insect(tab: BrowserTab, perch: Perch) {
  tab.press("s")
  lean_to(tab, perch.giveaway)
  click_at(tab, pixel_of(tab, perch.insect.still_middle(perch.giveaway)))
}

pub fn text_of(tab: BrowserTab, selector: Str) -> Text { tab.texts(css(selector)).join("|") }

pub fn closing_score(tab: BrowserTab) -> Text { text_of(tab, ".farewell .result") }

// The ring that a second hint draws round an insect, in pixels.
pub data Ring { middle: Vector, across: F64 }

pub fn ring(tab: BrowserTab) -> Ring {
  box = tab.bounding_box(css(".hint-ring"))
  Ring { middle: box_middle(box), across: box.width }
}

// Rings the first insect that's still hiding.
pub fn ring_next(tab: BrowserTab) -> Ring {
  press(tab, "h h")
  ring(tab)
}

pub fn find_by_hint(tab: BrowserTab) { click_at(tab, ring_next(tab).middle) }

pub fn Ring.is_about(self, x: F64, y: F64, across: F64) -> Bool {
  [@middle.x - x, @middle.y - y, @across - across].all(gap => gap.abs() <= 2.0)
}

// The square that just holds the insect. The ring is half as wide again.
pub fn Ring.insect_box(self) -> BoundingBox {
  side = @across / 1.5
  BoundingBox { x: @middle.x - side / 2.0, y: @middle.y - side / 2.0, width: side, height: side }
}

pub fn is_inside(inner: BoundingBox, outer: BoundingBox) -> Bool {
  outer.x <= inner.x
    and outer.y <= inner.y
    and inner.x + inner.width <= outer.x + outer.width
    and inner.y + inner.height <= outer.y + outer.height
}
