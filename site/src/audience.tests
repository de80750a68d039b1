// What the page's tests share.
import test_tabs {
  BoundingBox, BrowserTab, TestColor, becomes_true, css, open_blank_tab, open_tab, role,
}

pub fn stage() -> Text { role(:img, "The stage") }

// Few frames make a drop quick to test, and don't change where she goes.
pub fn take_a_seat() -> BrowserTab {
  tab = open_tab("/")
  tab.set_frame_rate(5)
  tab
}

pub fn touch_screen(width: Int, height: Int) -> BrowserTab {
  tab = open_blank_tab()
  tab.add_touch_screen()
  tab.visit("/")
  tab.resize(width, height)
  tab.set_frame_rate(5)
  tab
}

// Takes off what she's wearing, and winds these on in order.
pub fn wind(tab: BrowserTab, wraps: Str) {
  if tab.is_enabled("Unwind all") { tab.click("Unwind all") }
  for wrap in wraps.words() { tab.click(role(:button, wrap)) }
}

// Winds her, lets her go, and waits for the review.
pub fn perform(tab: BrowserTab, wraps: Str, pull: Int) {
  wind(tab, wraps)
  tab.type("Pull", "{pull}")
  tab.click("Let go")
  expect becomes_true(15s, () => tab.count(css(".review")) == 1)
}

// Opens the replay of the drop that's being reviewed, paused at the release.
pub fn rewind(tab: BrowserTab) {
  tab.click("Replay")
  tab.click("Pause")
  tab.type("Moment", "0")
}

// A replay's time, and what the announcer says.
pub fn cue_sheet(tab: BrowserTab) -> Text {
  "{listed(tab, selector: ".time")}: {listed(tab, selector: ".announcer")}"
}

pub fn listed(tab: BrowserTab, selector: Str = ".cue b") -> Text {
  tab.texts(css(selector)).join(" ")
}

pub fn all_that_is_saved(tab: BrowserTab) -> List<(Text, Text?)> {
  tab.stored_keys(:local).sorted().map(key => (key, tab.stored(:local, key)))
}

pub const laptop = BoundingBox { x: 0.0, y: 0.0, width: 1280.0, height: 800.0 }
pub const phone = BoundingBox { x: 0.0, y: 0.0, width: 390.0, height: 800.0 }

pub fn page_top(tab: BrowserTab) -> F64 { tab.bounding_box(css("html")).y }

// Boxes are measured in fractions of a pixel, and scrolled in whole ones.
pub fn is_inside(box: BoundingBox, frame: BoundingBox) -> Bool {
  box.x > frame.x - 1.0
    and box.y > frame.y - 1.0
    and box.x + box.width < frame.x + frame.width + 1.0
    and box.y + box.height < frame.y + frame.height + 1.0
}

pub fn are_inside(tab: BrowserTab, target: Str, frame: BoundingBox) -> Bool {
  tab.bounding_boxes(target).all(box => is_inside(box, frame))
}

// The rest take a place in the theater's own centimeters.
pub fn point_at(tab: BrowserTab, x: F64, y: F64) {
  scale = tab.bounding_box(stage()).width / 1200.0
  tab.point_at(stage(), x * scale, y * scale)
}

pub fn paint_at(tab: BrowserTab, x: F64, y: F64) -> TestColor {
  scale = tab.bounding_box(stage()).width / 1200.0
  tab.color_at(stage(), x * scale, y * scale)
}

// Her bodice is the only solid teal that moves.
pub fn has_her_waist_at(tab: BrowserTab, x: F64, y: F64) -> Bool {
  [-12.0, -6.0, 0.0, 6.0, 12.0].any(aside => {
    color = paint_at(tab, x + aside, y - 22.0)
    color.a == 255 and color.g > color.r + 40
  })
}

pub fn has_a_rose_at(tab: BrowserTab, x: F64, y: F64) -> Bool {
  color = paint_at(tab, x, y - 16.0)
  color.a == 255 and color.r > 150 and color.g < 100
}
