// What lies where on the page.
import shading { vec2 }
import test_tabs { BoundingBox, BrowserTab, css, wait }
import ./browsing {
  choose, click, drop_file, frame, is_inside, open_page, text, window_of, windows,
}
import ./floor { point_of }
import ./pen { Tool }
import ./picture/patches
import ./scenes/scene { Scene }
import ./world { World }

with test_tabs

fn controls(tab: BrowserTab) -> List<BoundingBox> {
  tab.bounding_boxes(css("button, input, select"))
}

// Where each room of a scene is on the page, once it has been opened.
fn rooms(tab: BrowserTab, scene: Scene) -> List<BoundingBox> {
  canvas = tab.bounding_box(css("canvas"))
  world = World(scene, vec2(F32(canvas.width), F32(canvas.height)))
  camera = world.viewport.camera()
  scale = F32(canvas.width) / camera.size.x
  side = F64(2 * patches.reach * scale)
  world.player.state().maze.rooms.map(room => {
    corner = (point_of(room.place) - patches.reach - camera.top_left) * scale
    BoundingBox {
      x: canvas.x + F64(corner.x),
      y: canvas.y + F64(corner.y),
      width: side,
      height: side,
    }
  })
}

test "no control covers a room of the labyrinth" {
  set_time_limit(20m)
  (width, height) = each((1280, 800), (390, 844))
  tab = open_page(width: width, height: height)
  choose(tab, "Labyrinth")
  boxes = controls(tab)
  expect rooms(tab, :labyrinth).count(room => boxes.any(box => box.overlaps(room))) == 0
}

// Framing may put a room anywhere on the canvas, and viewport.tests checks that it puts none
// outside.
test "whatever the window's size, no control lies over the canvas, and the key is in sight" {
  set_time_limit(20m)
  tab = open_page()
  choose(tab, "Labyrinth")
  for (width, height) in [
    (1280, 800), (1920, 600), (720, 900), (719, 900), (844, 390), (390, 844), (320, 568),
  ] {
    tab.resize(width, height)
    canvas = tab.bounding_box(css("canvas"))
    expect canvas.height > 150.0 and not controls(tab).any(box => box.overlaps(canvas))

    key = tab.bounding_box(css(".key"))
    expect is_inside(key, window_of(width, height))
    expect not (controls(tab) + [canvas]).any(box => box.overlaps(key))
    expect not tab.overflows_horizontally(css(".key"))
    for box in tab.bounding_boxes(css(".saves button")) {
      expect is_inside(box, window_of(width, height))
    }
  }
}

test "on a phone or a desktop, the Walkers box and its buttons are in sight, and overlap nothing" {
  set_time_limit(20m)
  tab = open_page(
    width: 390,
    height: 844,
    reduces_motion: true,
    has_touch_screen: each(true, false),
  )
  tab.type("Walkers", "200,000")
  for (width, height) in [(390, 844), (375, 667), (360, 740), (320, 568), (1280, 800)] {
    tab.resize(width, height)
    boxes = tab.bounding_boxes(css(".pouring input, .pouring button"))
    expect boxes.size == 5 and not tab.overflows_horizontally("Walkers")
    for box in boxes {
      expect is_inside(box, window_of(width, height))
        and not box.overlaps(tab.bounding_box(css("canvas")))
      expect controls(tab).count(other => other.overlaps(box)) == 1
    }
  }
}

// A message's own button doesn't count.
fn controls_under(tab: BrowserTab, selector: Str) -> Int {
  cover = tab.bounding_box(css(selector))
  tab.bounding_boxes(css(":is(button, input, select):not(.toast *)"))
    .count(box => box.overlaps(cover))
}

test "on a phone, messages cover no control, however many there are" {
  set_time_limit(20m)
  tab = open_page(width: 390, height: 844, reduces_motion: true, has_touch_screen: true)
  click(tab, "Copy link")
  expect tab.is_visible("Link copied.")
  expect controls_under(tab, ".toast") == 0

  for _ in 0..6 { drop_file(tab, [1, 2, 3]) }
  for (width, height) in [(390, 844), (320, 568), (844, 390), (667, 375)] {
    tab.resize(width, height)
    (list, canvas) = (tab.bounding_box(css(".toasts")), tab.bounding_box(css("canvas")))
    expect tab.count(css(".toast")) > 1 and list.overlaps(canvas)
    expect controls_under(tab, ".toasts") == 0

    // None has spilled out of the list, or it would get this click.
    click(tab, "Play")
    click(tab, "Pause")
  }

  // This is too low to have any room for the maze, but a message can still be read.
  tab.resize(568, 320)
  expect tab.bounding_box(css(".toasts")).height > 50.0
}

test "a short window has room for the maze, Play and the time slider, whatever the tool" {
  set_time_limit(20m)
  (width, height, is_phone) = each((683, 330, false), (640, 320, false), (667, 375, true))
  tab = open_page(width: width, height: height, reduces_motion: true, has_touch_screen: is_phone)
  for tool in reverse Tool.all {
    click(tab, tool.label)
    canvas = tab.bounding_box(css("canvas"))
    expect canvas.width >= 300.0
      and canvas.height >= 150.0
      and is_inside(canvas, window_of(width, height))
    for control in ["Play", "Time"] {
      expect is_inside(tab.bounding_box(control), window_of(width, height))
    }
  }

  tab.click("Walkers")
  tab.type("Walkers", "7")
  tab.click(css("canvas"))
  tab.type("Speed", "0")
  click(tab, "Save")
  expect text(tab, "#census") == "100,007 walkers in 1,025 rooms" and tab.downloads().size == 1
  expect text(tab, "#speed") == "1 step in 4 seconds"
}

test "from 640 by 320 up, the maze has room, and the wheel brings every control into sight" {
  set_time_limit(20m)
  tab = open_page(reduces_motion: true, has_touch_screen: each(false, true))

  // Pour has the most controls, and a room's counts take space from them.
  click(tab, "Look")
  tab.tap(css("canvas"))
  click(tab, "Pour")
  expect tab.count(css(".inspector li")) == 16
  for (width, height) in windows() {
    tab.resize(width, height)
    (page, canvas) = (tab.bounding_box(css(".app")), tab.bounding_box(css("canvas")))
    expect canvas.width >= 300.0
      and canvas.height >= 150.0
      and is_inside(page, window_of(width, height))
    for box in [canvas] + tab.bounding_boxes(css(".transport :is(button, input)")) {
      expect is_inside(box, page)
    }

    (counts, total) = (tab.bounding_box(css(".inspector")), controls(tab).size)
    var seen = Set<Size>()
    tab.scroll_by(css(".scene"), 0.0, -1000.0)
    for _ in 0..14 {
      for k, box in controls(tab) {
        if is_inside(box, page) and not box.overlaps(counts) { seen.add(k) }
      }

      if seen.size == total { break }

      // Each turn is as far as it can be without passing over a control, which is up to 44 high.
      tab.scroll_by(css(".controls"), 0.0, tab.bounding_box(css(".controls")).height - 50.0)
    }

    expect seen.size == total
  }
}
