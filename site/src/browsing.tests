// Helpers for the tests that open the page. The GPU is drawn in software, so they only draw when
// they're about to look.
import random
import test_tabs { BoundingBox, BrowserTab, TestColor, css, open_blank_tab, wait }

pub const frame = 200ms

pub fn open_page(
  width: Int = 960,
  height: Int = 640,
  reduces_motion: Bool = false,
  address: Str = "/",
  has_touch_screen: Bool = false,
) -> BrowserTab {
  tab = open_blank_tab()
  tab.add_gpu()
  if has_touch_screen { tab.add_touch_screen() }
  tab.resize(width, height)
  tab.set_reduced_motion(reduces_motion)
  tab.set_frame_rate(5)
  tab.visit(address)
  tab.set_gpu_drawing(false)
  wait(frame * 2)
  tab
}

pub fn draw(tab: BrowserTab) {
  tab.set_gpu_drawing(true)
  wait(frame * 2)
  tab.set_gpu_drawing(false)
}

// The world hears of a click at the next frame.
pub fn click(tab: BrowserTab, target: Str) {
  tab.click(target)
  wait(frame)
}

pub fn text(tab: BrowserTab, selector: Str) -> Text { tab.texts(css(selector)).join(" | ") }

pub fn choose(tab: BrowserTab, maze: Str) {
  tab.type("Maze", maze)
  wait(frame)
}

// The bare floor shows this many paces from top to bottom. The helpers below take places on it.
const paces_shown = 9.0

fn pixel_of(tab: BrowserTab, x: F64, y: F64) -> (F64, F64) {
  box = tab.bounding_box(css("canvas"))
  (box.width / 2.0 + x * box.height / paces_shown, box.height / 2.0 + y * box.height / paces_shown)
}

pub fn point_at(tab: BrowserTab, x: F64, y: F64) {
  (across, down) = pixel_of(tab, x, y)
  tab.point_at(css("canvas"), across, down)
}

// With one point, this is a click.
pub fn use_tool(tab: BrowserTab, tool: Str, points: [(F64, F64)]) {
  click(tab, tool)
  for k, point in points {
    point_at(tab, point.0, point.1)
    if k == 0 { tab.pointer_down() }
  }

  tab.pointer_up()
  tab.hover(css("h1"))
  wait(frame)
}

pub fn color_at(tab: BrowserTab, x: F64, y: F64) -> TestColor {
  (across, down) = pixel_of(tab, x, y)
  tab.color_at(css("canvas"), across, down)
}

pub fn brightness(color: TestColor) -> Int { color.r + color.g + color.b }

// Time is stopped, as it is from the start for someone who has asked for less motion.
pub fn bare_floor(
  width: Int = 960,
  reduces_motion: Bool = false,
  has_touch_screen: Bool = false,
) -> BrowserTab {
  tab = open_page(width: width, reduces_motion: reduces_motion, has_touch_screen: has_touch_screen)
  choose(tab, "Bare floor")
  if not reduces_motion { click(tab, "Pause") }
  tab
}

// Draws rooms a pace apart from west to east, with the middle of the row in the middle of the view.
pub fn draw_row(tab: BrowserTab, rooms: Int) {
  end = F64(rooms - 1) / 2.0
  use_tool(tab, "Draw", [(-end, 0.0), (end + 0.1, 0.0)])
  expect figures(tab) == "{rooms} | Step 0 | 0 walkers in {rooms} rooms"
}

pub fn twelve_rooms() -> BrowserTab {
  tab = bare_floor(width: 1280)
  draw_row(tab, 12)
  tab
}

// The time on the slider, the step and the census.
pub fn figures(tab: BrowserTab) -> Text {
  "{tab.value("Time")} | {text(tab, "#steps")} | {text(tab, "#census")}"
}

// Pours into the west end of the twelve rooms, and takes 20 steps.
pub fn watch_a_crowd(tab: BrowserTab) {
  use_tool(tab, "Pour", [(-5.5, 0.0)])
  tab.type("Speed", "8")
  for _ in 0..20 { tab.press(".") }
  wait(1s)
  expect figures(tab) == "33 | Step 20 | 10,000 walkers in 12 rooms"
}

pub fn end_of_slider(tab: BrowserTab) -> Text? { tab.attribute("Time", "max") }

pub fn question(tab: BrowserTab) -> Text { text(tab, "dialog h2") }

pub fn click_floor(tab: BrowserTab) {
  point_at(tab, 0.0, 2.0)
  tab.pointer_down()
  tab.pointer_up()
  wait(frame)
}

const file_name = "given.maze"

// The world takes a frame to get a small save ready, and another to change to it.
fn give_file(tab: BrowserTab, file: [u8], hand_over: fn()) {
  tab.add_file(file_name, "application/octet-stream", file)
  hand_over()
  wait(2 * frame)
}

// Chooses the file with Open.
pub fn open_file(tab: BrowserTab, file: [u8]) {
  give_file(tab, file, () => tab.type(css("input[type=file]"), file_name))
}

// Drops the file on the maze, or on a question that's in front of it.
pub fn drop_file(tab: BrowserTab, file: [u8]) {
  target = css(if question(tab) == "" { "canvas" } else { "dialog" })
  give_file(tab, file, () => tab.drop_files(target, [file_name]))
}

pub fn latest_download(tab: BrowserTab) -> List<u8> {
  tab.downloads().last()?.body else panic("nothing was saved")
}

pub fn window_of(width: Int, height: Int) -> BoundingBox {
  BoundingBox { x: 0.0, y: 0.0, width: F64(width), height: F64(height) }
}

pub fn is_inside(box: BoundingBox, outer: BoundingBox) -> Bool {
  outer.x <= box.x <= outer.x + outer.width - box.width
    and outer.y <= box.y <= outer.y + outer.height - box.height
}

// Windows from 640 by 320 up. Some are on each side of every size where the layout changes, and the
// rest are drawn at random.
pub fn windows() -> List<(Int, Int)> {
  var dice = random.new(26), sizes = List<(Int, Int)>()
  for width in [640, 719, 720, 1366] {
    for height in [320, 479, 480, 599, 600, 650] { sizes.push((width, height)) }
  }

  for _ in 0..12 { sizes.push((640 + dice.below(500), 320 + dice.below(500))) }
  sizes
}
