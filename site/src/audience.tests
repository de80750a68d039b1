// What the page's tests share.
import test_tabs {
  BoundingBox, BrowserTab, TestColor, becomes_true, css, open_blank_tab, role, wait,
}

// With a pull of 50° left, each of these wins Act I with three stars. They're named for their runs
// of cartwheels, and the first is the prompter's.
pub const triple_win = "Arms Waist Arms Arms Arms Waist"
pub const quadruple_win = "Waist Arms Arms Arms Arms Waist"

// So does this in Act VIII, with a pull of 65° right.
pub const finale_win = "Arms Waist Waist Arms Slipknot Waist Hitch Slipknot Knees Knees"

// Opens the page, with any text that's given for the saved stars or windings already stored.
pub fn take_a_seat(
  has_touch: Bool = false,
  progress: Str? = none,
  promptbook: Str? = none,
) -> BrowserTab {
  tab = open_blank_tab()
  if has_touch { tab.add_touch_screen() }
  if progress is some(text) { tab.store(:local, "progress", text) }
  if promptbook is some(text) { tab.store(:local, "promptbook", text) }
  tab.visit("/")

  // Few frames make a drop quick to test, and don't change where she goes.
  tab.set_frame_rate(5)
  tab
}

pub fn touch_screen(width: Int, height: Int) -> BrowserTab {
  tab = take_a_seat(has_touch: true)
  tab.resize(width, height)
  tab
}

// Acts count from 1 here, as on the page. The test fails unless the act has these stars.
pub fn choose_act(tab: BrowserTab, number: Int, stars: Int = 0) {
  tab.click(role(:tab, "Act {number}, {stars.with_noun("star", "stars")}"))
}

// Takes off what she's wearing, and winds these on in order.
pub fn wind(tab: BrowserTab, wraps: Str) {
  if tab.is_enabled("Unwind all") { tab.click("Unwind all") }
  for wrap in wraps.words() { tab.click(role(:button, wrap)) }
}

pub fn start_a_drop(tab: BrowserTab, wraps: Str, pull: Int) {
  wind(tab, wraps)
  tab.type("Pull", "{pull}")
  tab.click("Let go")
}

// Winds her, lets her go, and waits for the review.
pub fn perform(tab: BrowserTab, wraps: Str, pull: Int) {
  start_a_drop(tab, wraps, pull)
  expect becomes_true(15s, () => tab.count(css(".review")) == 1)
}

// She misses four of Act VIII's five roses.
pub fn fumble_the_finale(tab: BrowserTab) {
  choose_act(tab, 8)
  perform(tab, "Arms Arms Knees Knees Waist Hitch Waist Knees", -45)
}

// Opens the replay of the drop that's being reviewed, paused at the release.
pub fn rewind(tab: BrowserTab) {
  tab.click("Replay")
  tab.click("Pause")
  tab.type("Moment", "0")
}

pub fn replay_to_the_end(tab: BrowserTab) {
  tab.click("Replay")
  tab.press_in("Moment", "end")
}

pub fn announcement(tab: BrowserTab) -> Text { listed(tab, selector: ".announcer") }

// Each new thing that the announcer says, while this much time passes.
pub fn calls_during(tab: BrowserTab, time: Duration) -> List<Text> {
  var calls = List<Text>()
  for _ in 0..time.ms() / 100 {
    wait(100ms)
    call = announcement(tab)
    if calls.last() != call { calls.push(call) }
  }

  calls
}

pub fn time_and_announcement(tab: BrowserTab) -> Text {
  "{listed(tab, selector: ".time")}: {announcement(tab)}"
}

pub fn listed(tab: BrowserTab, selector: Str = ".cue b") -> Text {
  tab.texts(css(selector)).join(" ")
}

pub fn all_that_is_saved(tab: BrowserTab) -> List<(Text, Text?)> {
  tab.stored_keys(:local).sorted().map(key => (key, tab.stored(:local, key)))
}

pub fn window_of(width: Int, height: Int) -> BoundingBox {
  BoundingBox { x: 0.0, y: 0.0, width: F64(width), height: F64(height) }
}

pub const laptop = window_of(1280, 800)
pub const phone = window_of(390, 800)

pub fn page_top(tab: BrowserTab) -> F64 { tab.bounding_box(css("html")).y }

// Boxes are measured in fractions of a pixel, and scrolled in whole ones.
pub fn is_inside(box: BoundingBox, frame: BoundingBox) -> Bool {
  box.x > frame.x - 1.0
    and box.y > frame.y - 1.0
    and box.x + box.width < frame.x + frame.width + 1.0
    and box.y + box.height < frame.y + frame.height + 1.0
}

pub fn are_inside(tab: BrowserTab, target: Str, frame: BoundingBox) -> Bool {
  tab.bounding_boxes(target).all(box => is_inside(box, frame))
}

// A place on a canvas is in its own centimeters. On the close-up it's measured from her waist.
pub table Canvas | label: Str                  | width: F64 | left: F64 | top: F64 {
  stage          | "The stage"                 | 1200.0     | 0.0       | 0.0
  close_up       | "A close-up of the acrobat" | 190.0      | -95.0     | -125.0
}

pub fn stage() -> Text { role(:img, Canvas.stage.label) }
pub fn close_up() -> Text { role(:img, Canvas.close_up.label) }

// The canvas as a target, and the place in the screen's pixels from its corner.
fn locate(tab: BrowserTab, canvas: Canvas, x: F64, y: F64) -> (Text, F64, F64) {
  target = role(:img, canvas.label)
  scale = tab.bounding_box(target).width / canvas.width
  (target, (x - canvas.left) * scale, (y - canvas.top) * scale)
}

pub fn point_at(tab: BrowserTab, x: F64, y: F64, canvas: Canvas = :stage) {
  (target, across, down) = locate(tab, canvas, x, y)
  tab.point_at(target, across, down)
}

pub fn touch_at(tab: BrowserTab, x: F64, y: F64, canvas: Canvas = :stage, finger: Int = 1) {
  (target, across, down) = locate(tab, canvas, x, y)
  tab.finger_down(target, across, down, finger: finger)
}

pub fn slide_finger_to(tab: BrowserTab, x: F64, y: F64) {
  (target, across, down) = locate(tab, :stage, x, y)
  tab.finger_move(target, across, down)
}

// Takes hold of her where she waits in Act I, and leaves the mouse's button down.
pub fn drag_her_to(tab: BrowserTab, x: F64, y: F64) {
  point_at(tab, 600.0, 310.0)
  tab.pointer_down()
  point_at(tab, x, y)
}

pub fn paint_at(tab: BrowserTab, x: F64, y: F64, canvas: Canvas = :stage) -> TestColor {
  (target, across, down) = locate(tab, canvas, x, y)
  tab.color_at(target, across, down)
}

// Her bodice is the only solid teal that moves.
pub fn has_her_bodice_at(tab: BrowserTab, x: F64, y: F64, canvas: Canvas = :stage) -> Bool {
  color = paint_at(tab, x, y, canvas: canvas)
  color.a == 255 and color.g > color.r + 40
}

pub fn has_her_waist_at(tab: BrowserTab, x: F64, y: F64) -> Bool {
  [-12.0, -6.0, 0.0, 6.0, 12.0].any(aside => has_her_bodice_at(tab, x + aside, y - 22.0))
}

pub fn has_ribbon_at(tab: BrowserTab, x: F64, y: F64, canvas: Canvas = :stage) -> Bool {
  color = paint_at(tab, x, y, canvas: canvas)
  color.a > 200 and color.r > color.g + 90
}

pub fn has_a_rose_at(tab: BrowserTab, x: F64, y: F64) -> Bool {
  color = paint_at(tab, x, y - 16.0)
  color.a == 255 and color.r > 150 and color.g < 100
}
