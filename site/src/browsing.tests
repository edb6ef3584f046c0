// Helpers for the tests that open the page. The GPU is drawn in software, so they only draw when
// they're about to look.
import test_tabs { BrowserTab, TestColor, css, open_blank_tab, wait }

pub const frame = 200ms

pub fn open_page() -> BrowserTab {
  tab = open_blank_tab()
  tab.add_gpu()
  tab.resize(960, 640)
  tab.set_frame_rate(5)
  tab.visit("/")
  tab.set_gpu_drawing(false)
  wait(frame * 2)
  tab
}

pub fn draw(tab: BrowserTab) {
  tab.set_gpu_drawing(true)
  wait(frame * 2)
  tab.set_gpu_drawing(false)
}

// The world hears of a click at the next frame.
pub fn click(tab: BrowserTab, target: Str) {
  tab.click(target)
  wait(frame)
}

pub fn text(tab: BrowserTab, selector: Str) -> Text { tab.texts(css(selector)).join(" | ") }

// A place on the canvas, in paces from its middle, when it shows this many from top to bottom.
pub fn pixel_of(tab: BrowserTab, paces_shown: F64, x: F64, y: F64) -> (F64, F64) {
  box = tab.bounding_box(css("canvas"))
  (box.width / 2.0 + x * box.height / paces_shown, box.height / 2.0 + y * box.height / paces_shown)
}

pub fn brightness(color: TestColor) -> Int { color.r + color.g + color.b }
