// Whose counts are on show, as a person sees them.
import math { tau }
import shading { direction, vec2 }
import test_tabs { BrowserTab, css, wait }
import ./browsing { choose, click, frame, is_inside, open_page, text, use_tool, windows }
import ./floor { center, place_of }
import ./forging { forged, link_for }
import ./rules/state { Edit }
import ./save { Save }
import ./world { World }

with test_tabs

fn counts(tab: BrowserTab) -> List<Int> {
  tab.texts(css(".inspector li"))
    .map(count => count.replace(",", "").replace(" next", "").to_int() else panic("it's no number"))
}

// The place is in paces from the middle of the canvas, each of which is `scale` pixels.
fn touch(tab: BrowserTab, x: F64, y: F64, scale: F64) {
  box = tab.bounding_box(css("canvas"))
  tab.finger_down(css("canvas"), box.width / 2.0 + x * scale, box.height / 2.0 + y * scale)
  tab.finger_up()
  wait(frame)
}

fn rose_in_step_1(width: Int, height: Int, has_touch_screen: Bool = false) -> BrowserTab {
  tab = open_page(
    width: width,
    height: height,
    reduces_motion: true,
    has_touch_screen: has_touch_screen,
  )
  click(tab, "Play")
  click(tab, "Pause")
  expect text(tab, "#steps") == "Step 1"
  tab
}

test "the room that a finger chose stays chosen as the view pulls back, and when the tool changes" {
  set_time_limit(20m)
  tab = rose_in_step_1(390, 664, has_touch_screen: true)
  click(tab, "Look")
  box = tab.bounding_box(css("canvas"))
  rose = World(:rose, vec2(F32(box.width), F32(box.height)))
  maze = rose.player.state().maze
  hub = maze.rooms.max_by(room => room.exits.size) else panic("there are no rooms")
  beside = center(maze, hub.exits[0].to)
  touch(tab, F64(beside.x), F64(beside.y), box.width / F64(rose.viewport.camera().size.x))
  expect text(tab, ".inspector p") == "6,250 walkers coming. Sent so far:"

  click(tab, "Step forward")
  wait(2s)
  var before = counts(tab)
  expect text(tab, "#steps") == "Step 2" and before.size == 4 and before.sum() == 6250
  tab.type("Speed", "4")
  click(tab, "Play")
  while (tab.value("Time").to_int() else 0) < 30 {
    wait(frame)
    now = counts(tab)
    expect now.size == 4
    for k, count in now { expect count >= before[k] }
    before = now
  }

  click(tab, "Pause")
  touch(tab, 0.0, 0.0, 1.0)
  expect counts(tab).size == 16
  click(tab, "Pour")
  expect counts(tab).size == 16
}

test "the room that a finger chose stays chosen when an erasure is undone, and shows while it exists" {
  set_time_limit(20m)
  tab = open_page(reduces_motion: true, has_touch_screen: true)
  choose(tab, "Bare floor")
  use_tool(tab, "Draw", [(-2.0, 0.0), (2.1, 0.0)])
  use_tool(tab, "Erase", [(-2.0, 0.0)])
  click(tab, "Look")
  touch(tab, 2.0, 0.0, tab.bounding_box(css("canvas")).height / 9.0)
  expect text(tab, "#census") == "0 walkers in 4 rooms" and counts(tab) == [0]

  // This moves the floor, too.
  for button in ["Step back", "Show the whole maze"] {
    click(tab, button)
    tab.resize(800, 700)
    wait(frame)
    expect text(tab, "#census") == "0 walkers in 5 rooms" and counts(tab) == [0]
    expect tab.attribute(css(".inspector .arrow"), "aria-label") == "west"
  }

  tab.type("Time", "0")
  wait(frame)
  expect counts(tab).is_empty()
  tab.type("Time", "6")
  wait(frame)
  expect counts(tab) == [0]
}

fn point_at_the_middle(tab: BrowserTab) {
  box = tab.bounding_box(css("canvas"))
  tab.point_at(css("canvas"), box.width / 2.0, box.height / 2.0)
  wait(frame)
}

test "on a small laptop, all 16 counts of the rose's middle room are in sight" {
  set_time_limit(20m)
  (width, height) = each((1366, 657), (1280, 585))
  tab = rose_in_step_1(width, height)
  point_at_the_middle(tab)
  expect counts(tab) == List.filled(16, 6250)
  for box in tab.bounding_boxes(css(".inspector li")) { expect box.y + box.height <= F64(height) }
  expect text(tab, "#census") == "100,000 walkers in 1,025 rooms"
}

// Which of the counts are neither off the screen nor scrolled out of their panel.
fn counts_in_sight(tab: BrowserTab) -> List<Size> {
  (page, panel) = (tab.bounding_box(css(".app")), tab.bounding_box(css(".inspector")))
  var seen = List<Size>()
  for k, box in tab.bounding_boxes(css(".inspector li")) {
    if is_inside(box, page) and is_inside(box, panel) { seen.push(k) }
  }

  seen
}

test "in any window, 16 counts need no scrolling" {
  set_time_limit(20m)
  tab = rose_in_step_1(1280, 800)
  for (width, height) in windows() + [(320, 568), (390, 664)] {
    tab.resize(width, height)
    point_at_the_middle(tab)
    expect counts_in_sight(tab).size == 16
  }
}

// A hub in the middle of a ring of rooms, which has dealt out one walker less than two to each.
fn busy_hub(exits: Size) -> Save {
  hub = place_of(vec2(0, 0))
  spokes = List.filled_by(exits, k => {
    Edit.corridor(hub, place_of(direction(F32(k) / F32(exits) * tau) * F32(exits) / 6))
  })

  forged(:blank, spokes + [:pour(hub, 2 * exits - 1)], 1)
}

test "in any window, the mouse alone can scroll through a hub's counts, past other rooms" {
  set_time_limit(20m)
  exits: Size = each(17, 90)
  tab = open_page(address: link_for(busy_hub(exits)))
  wait(3 * frame)
  click(tab, "Look")
  for (width, height) in [(1366, 657), (1280, 585), (640, 320), (700, 650), (390, 664)] {
    tab.resize(width, height)
    box = tab.bounding_box(css("canvas"))

    // The mouse comes in at a corner, and leaves by way of the room that's due east.
    tab.point_at(css("canvas"), box.width - 2.0, 2.0)
    point_at_the_middle(tab)
    tab.pointer_down()
    tab.pointer_up()
    scale = min(box.width, box.height) / (F64(exits) / 3.0 + 2.5)
    east = F64(exits) / 6.0 * min(scale, min(box.width, box.height) / 9.0)
    tab.point_at(css("canvas"), box.width / 2.0 + east, box.height / 2.0)
    wait(frame)
    expect counts(tab) == [0]
    tab.hover("Play")
    wait(frame)
    expect counts(tab).size == exits and counts(tab).sum() == 2 * exits - 1

    var seen = Set<Size>()
    for _ in 0..12 {
      for k in counts_in_sight(tab) { seen.add(k) }
      tab.point_at(css(".inspector"), 60.0, 60.0)
      tab.scroll_by(css(".inspector"), 0.0, 100.0)
    }

    expect seen.size == exits and tab.bounding_box(css("canvas")) == box
  }
}
