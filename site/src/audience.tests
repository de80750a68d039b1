// What the page's tests share.
import test_tabs {
  BoundingBox, BrowserTab, TestColor, becomes_true, css, open_blank_tab, open_tab, role,
}

// Few frames make a drop quick to test, and don't change where she goes.
pub fn take_a_seat() -> BrowserTab {
  tab = open_tab("/")
  tab.set_frame_rate(5)
  tab
}

pub fn touch_screen(width: Int, height: Int) -> BrowserTab {
  tab = open_blank_tab()
  tab.add_touch_screen()
  tab.visit("/")
  tab.resize(width, height)
  tab.set_frame_rate(5)
  tab
}

// Takes off what she's wearing, and winds these on in order.
pub fn wind(tab: BrowserTab, wraps: Str) {
  if tab.is_enabled("Unwind all") { tab.click("Unwind all") }
  for wrap in wraps.words() { tab.click(role(:button, wrap)) }
}

// Winds her, lets her go, and waits for the review.
pub fn perform(tab: BrowserTab, wraps: Str, pull: Int) {
  wind(tab, wraps)
  tab.type("Pull", "{pull}")
  tab.click("Let go")
  expect becomes_true(15s, () => tab.count(css(".review")) == 1)
}

// Opens the replay of the drop that's being reviewed, paused at the release.
pub fn rewind(tab: BrowserTab) {
  tab.click("Replay")
  tab.click("Pause")
  tab.type("Moment", "0")
}

// A replay's time, and what the announcer says.
pub fn cue_sheet(tab: BrowserTab) -> Text {
  "{listed(tab, selector: ".time")}: {listed(tab, selector: ".announcer")}"
}

pub fn listed(tab: BrowserTab, selector: Str = ".cue b") -> Text {
  tab.texts(css(selector)).join(" ")
}

pub fn all_that_is_saved(tab: BrowserTab) -> List<(Text, Text?)> {
  tab.stored_keys(:local).sorted().map(key => (key, tab.stored(:local, key)))
}

pub const laptop = BoundingBox { x: 0.0, y: 0.0, width: 1280.0, height: 800.0 }
pub const phone = BoundingBox { x: 0.0, y: 0.0, width: 390.0, height: 800.0 }

pub fn page_top(tab: BrowserTab) -> F64 { tab.bounding_box(css("html")).y }

// Boxes are measured in fractions of a pixel, and scrolled in whole ones.
pub fn is_inside(box: BoundingBox, frame: BoundingBox) -> Bool {
  box.x > frame.x - 1.0
    and box.y > frame.y - 1.0
    and box.x + box.width < frame.x + frame.width + 1.0
    and box.y + box.height < frame.y + frame.height + 1.0
}

pub fn are_inside(tab: BrowserTab, target: Str, frame: BoundingBox) -> Bool {
  tab.bounding_boxes(target).all(box => is_inside(box, frame))
}

// A place on a canvas is in its own centimeters. On the close-up it's measured from her waist.
pub table Canvas | label: Str                  | width: F64 | left: F64 | top: F64 {
  stage          | "The stage"                 | 1200.0     | 0.0       | 0.0
  close_up       | "A close-up of the acrobat" | 190.0      | -95.0     | -125.0
}

pub fn stage() -> Text { role(:img, Canvas.stage.label) }
pub fn close_up() -> Text { role(:img, Canvas.close_up.label) }

// The canvas as a target, and the place in the screen's pixels from its corner.
fn locate(tab: BrowserTab, canvas: Canvas, x: F64, y: F64) -> (Text, F64, F64) {
  target = role(:img, canvas.label)
  scale = tab.bounding_box(target).width / canvas.width
  (target, (x - canvas.left) * scale, (y - canvas.top) * scale)
}

pub fn point_at(tab: BrowserTab, x: F64, y: F64, canvas: Canvas = :stage) {
  (target, across, down) = locate(tab, canvas, x, y)
  tab.point_at(target, across, down)
}

pub fn touch_at(tab: BrowserTab, x: F64, y: F64, canvas: Canvas = :stage, finger: Int = 1) {
  (target, across, down) = locate(tab, canvas, x, y)
  tab.finger_down(target, across, down, finger: finger)
}

pub fn slide_finger_to(tab: BrowserTab, x: F64, y: F64) {
  (target, across, down) = locate(tab, :stage, x, y)
  tab.finger_move(target, across, down)
}

// Takes hold of her where she waits in Act I, and leaves the mouse's button down.
pub fn drag_her_to(tab: BrowserTab, x: F64, y: F64) {
  point_at(tab, 600.0, 310.0)
  tab.pointer_down()
  point_at(tab, x, y)
}

pub fn paint_at(tab: BrowserTab, x: F64, y: F64, canvas: Canvas = :stage) -> TestColor {
  (target, across, down) = locate(tab, canvas, x, y)
  tab.color_at(target, across, down)
}

// Her bodice is the only solid teal that moves.
pub fn has_her_bodice_at(tab: BrowserTab, x: F64, y: F64, canvas: Canvas = :stage) -> Bool {
  color = paint_at(tab, x, y, canvas: canvas)
  color.a == 255 and color.g > color.r + 40
}

pub fn has_her_waist_at(tab: BrowserTab, x: F64, y: F64) -> Bool {
  [-12.0, -6.0, 0.0, 6.0, 12.0].any(aside => has_her_bodice_at(tab, x + aside, y - 22.0))
}

pub fn has_ribbon_at(tab: BrowserTab, x: F64, y: F64, canvas: Canvas = :stage) -> Bool {
  color = paint_at(tab, x, y, canvas: canvas)
  color.a > 200 and color.r > color.g + 90
}

pub fn has_a_rose_at(tab: BrowserTab, x: F64, y: F64) -> Bool {
  color = paint_at(tab, x, y - 16.0)
  color.a == 255 and color.r > 150 and color.g < 100
}
