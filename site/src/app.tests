import test_tabs { BrowserTab, TestColor, css, open_tab, wait }
import ./browsing {
  bare_floor, brightness, choose, click, color_at, draw, open_page, point_at, text, use_tool,
}
import ./scenes/scene { Scene }

with test_tabs

// Colors along a line from the middle of the canvas outward.
fn spoke(tab: BrowserTab) -> List<TestColor> {
  draw(tab)
  box = tab.bounding_box(css("canvas"))
  List.filled_by(
    12,
    k => tab.color_at(
      css("canvas"),
      box.width / 2.0 - 20.0 * F64(k + 1),
      box.height / 2.0 + 7.0 * F64(k),
    ),
  )
}

test "the crowd spreads and changes the quilt, and a rewind brings back the very same picture" {
  set_time_limit(20m)
  tab = open_page()
  expect text(tab, "#census") == "100,000 walkers in 1,025 rooms"
  click(tab, "Rewind")
  wait(2s)
  start = spoke(tab)
  expect brightness(start[0]) > 700 and brightness(start[8]) < 250

  click(tab, "Play")
  wait(7500ms)
  click(tab, "Pause")
  expect text(tab, "#steps") == "Step 8"
  later = spoke(tab)
  for k, color in later { expect color != start[k] }

  click(tab, "Rewind")
  wait(4s)
  expect text(tab, "#steps") == "Step 4"
  wait(6s)
  expect text(tab, "#steps") == "Step 0" and tab.is_visible("Play") and tab.is_disabled("Rewind")
  expect spoke(tab) == start
}

test "time can be sped up, scrubbed and stepped" {
  set_time_limit(20m)
  tab = open_page()
  expect text(tab, "#speed") == "1 step a second"
  tab.type("Speed", "5")
  wait(2s)
  expect text(tab, "#speed") == "8 steps a second" and text(tab, "#steps") == "Step 17"
  tab.type("Time", "5")
  wait(1s)
  expect text(tab, "#steps") == "Step 5"
  click(tab, "Step back")
  expect text(tab, "#steps") == "Step 4"
  click(tab, "Step forward")
  click(tab, "Step forward")
  wait(1s)
  expect text(tab, "#steps") == "Step 6"
}

test "the maze outlasts the loss of the GPU" {
  set_time_limit(20m)
  tab = open_page()
  wait(2s)
  click(tab, "Pause")
  wait(2s)
  before = spoke(tab)
  tab.lose_gpu()
  wait(10s)
  expect text(tab, "#steps") == "Step 3" and spoke(tab) == before
}

test "a browser that has no GPU is told so" {
  expect open_tab("/").is_visible("This page needs WebGPU.")
}

// Rooms at just 1, 2 and 3 paces east, so that the picture can be probed to a hundredth of a pace.
// The middle one's door points west.
fn three_rooms() -> BrowserTab {
  tab = bare_floor()
  for x in [1.0, 2.0, 3.0] { use_tool(tab, "Draw", [(x, 0.0)]) }
  use_tool(tab, "Draw", [(1.0, 0.0), (3.0, 0.0)])
  tab
}

fn is_floor(color: TestColor) -> Bool { brightness(color) < 70 }
fn is_gold(color: TestColor) -> Bool { color.r > color.g > color.b + 30 }
fn is_indigo(color: TestColor) -> Bool { color.b > 40 and color.b > color.r + color.g }

test "drawn rooms show with their corridors and doors, colored by the way the doors point" {
  set_time_limit(20m)
  tab = three_rooms()
  draw(tab)
  expect text(tab, "#census") == "0 walkers in 3 rooms"
  expect is_gold(color_at(tab, 1.0, 0.35)) and is_indigo(color_at(tab, 2.0, 0.35))
  expect is_floor(color_at(tab, 1.0, 0.8))
  expect brightness(color_at(tab, 1.3, 0.0)) < brightness(color_at(tab, 1.3, 0.15)) * 2 / 3
  expect brightness(color_at(tab, 1.93, 0.0)) > 350

  use_tool(tab, "Turn door", [(2.0, 0.0)])
  use_tool(tab, "Erase", [(1.0, 0.0)])
  draw(tab)
  expect text(tab, "#census") == "0 walkers in 2 rooms"
  expect is_floor(color_at(tab, 1.0, 0.35)) and is_gold(color_at(tab, 2.0, 0.35))
  expect brightness(color_at(tab, 2.07, 0.0)) > 350

  click(tab, "Step back")
  click(tab, "Step back")
  draw(tab)
  expect is_gold(color_at(tab, 1.0, 0.35)) and is_indigo(color_at(tab, 2.0, 0.35))
}

test "a poured crowd shows in the corridor that it takes, and a second has its own color" {
  set_time_limit(20m)
  tab = three_rooms()
  use_tool(tab, "Pour", [(1.0, 0.0)])
  click(tab, "Step forward")
  wait(2s)
  draw(tab)
  expect text(tab, "#census") == "10,000 walkers in 3 rooms"
  expect color_at(tab, 1.6, 0.05).r > 220 and brightness(color_at(tab, 2.6, 0.05)) < 200

  use_tool(tab, "Pour", [(3.0, 0.0)])
  draw(tab)
  waiting = color_at(tab, 3.3, 0.0)
  expect waiting.b > 150 and waiting.b > waiting.r + 50

  click(tab, "100,000")
  for _ in 0..2 { use_tool(tab, "Pour", [(3.0, 0.0)]) }
  expect text(tab, "#census") == "200,000 walkers in 3 rooms"
  expect text(tab, "#hint") == "The maze can't hold any more walkers."
  click(tab, "Remove all walkers")
  expect text(tab, "#census") == "0 walkers in 3 rooms"
}

test "a one-way corridor has an arrow, and a drag with Look moves the maze" {
  set_time_limit(20m)
  tab = three_rooms()
  use_tool(tab, "One way", [(2.0, 0.0), (3.0, 0.0)])
  use_tool(tab, "Look", [(0.0, 0.0), (-2.0, 2.0)])
  draw(tab)
  expect brightness(color_at(tab, 0.53, 2.0)) > 450 and brightness(color_at(tab, 0.46, 2.0)) < 200
  expect brightness(color_at(tab, -0.47, 2.0)) < 200
}

test "a lone walker's tour is announced and drawn, and a rewind takes both back" {
  set_time_limit(20m)
  tab = three_rooms()
  use_tool(tab, "Lone walker", [(1.0, 0.0)])
  click(tab, "Step forward")
  wait(1s)
  draw(tab)
  wandering = "The walker is wandering. No repeat has been seen yet."
  expect text(tab, ".banner") == wandering
  expect brightness(color_at(tab, 1.5, 0.26)) == 765 and brightness(color_at(tab, 2.5, -0.25)) < 250

  click(tab, "Play")
  wait(4s)
  click(tab, "Pause")
  tab.type("Time", "19")
  wait(4s)
  draw(tab)
  expect text(tab, ".banner") == "A tour of 4 steps. The walker and every door now repeat for ever."

  // The ribbon runs along both sides of both corridors, in a different color each time.
  lanes =
    [(1.5, 0.26), (2.5, 0.26), (2.5, -0.26), (1.5, -0.26)].map(((x, y)) => color_at(tab, x, y))
  expect lanes.all(color => brightness(color) > 330) and Set.of(lanes).size == 4

  tab.type("Time", "7")
  wait(1s)
  draw(tab)
  expect text(tab, ".banner") == wandering and brightness(color_at(tab, 2.5, -0.25)) < 250
}

test "a lone walker that's trapped isn't said to have a tour" {
  set_time_limit(20m)
  tab = three_rooms()
  use_tool(tab, "One way", [(2.0, 0.0), (3.0, 0.0)])
  use_tool(tab, "Lone walker", [(1.0, 0.0)])
  click(tab, "Play")
  wait(4s)
  expect text(tab, ".banner") == "The walker is in a room that has no way out."

  // There's no ribbon, so the quilt isn't dimmed for one.
  draw(tab)
  expect brightness(color_at(tab, 1.0, -0.45)) > 300
}

test "pointing at a room rings it, and shows what it has sent each way" {
  set_time_limit(20m)
  tab = three_rooms()
  use_tool(tab, "One way", [(2.0, 0.0), (2.0, 1.2)])
  use_tool(tab, "Pour", [(2.0, 0.0)])
  click(tab, "Step forward")
  point_at(tab, 2.1, 0.1)
  draw(tab)
  expect text(tab, ".inspector p") == "0 walkers coming. Sent so far:"
  expect text(tab, ".inspector li") == "3,333 next | 3,333 | 3,334"
  expect tab.attribute(css(".next .arrow"), "aria-label") == "east"
  expect tab.attribute(css("li:nth-child(2) .arrow"), "aria-label") == "south"
  expect brightness(color_at(tab, 2.0, -0.4)) > 650

  point_at(tab, 2.0, 1.0)
  wait(1s)
  expect text(tab, ".inspector") == "3,333 walkers here, and no way out."
  point_at(tab, -2.0, 0.0)
  wait(1s)
  expect text(tab, ".inspector") == "Point at a room to see how many it has sent down each exit."
}

test "the menu hides the crowd, dims the quilt or changes its colors" {
  set_time_limit(20m)
  tab = three_rooms()
  use_tool(tab, "Draw", [(-3.0, 0.0), (-1.9, 0.0)])
  use_tool(tab, "Pour", [(-3.0, 0.0)])
  click(tab, "Step forward")
  wait(2s)
  pick_style(tab, "Just the quilt")
  expect color_at(tab, -2.4, 0.05).r < 60 and is_gold(color_at(tab, -3.0, 0.5))
  pick_style(tab, "Lights low")
  expect color_at(tab, -2.4, 0.05).r > 220 and color_at(tab, -3.4, 0.3).r < 110
  pick_style(tab, "Color by in, out and round")
  pick_style(tab, "Just the quilt")
  expect is_indigo(color_at(tab, -3.0, 0.5))
}

fn pick_style(tab: BrowserTab, choice: Str) {
  click(tab, "Colors")
  click(tab, choice)
  draw(tab)
}

test "keys work the controls, and the help lists them" {
  set_time_limit(20m)
  tab = open_page()
  for key in ["p", ".", ".", ",", "5"] {
    tab.press(key)
    wait(2s)
  }

  expect text(tab, "#steps") == "Step 2" and tab.is_visible("Play")
  expect text(tab, "#hint") == "Drag to fill the floor with a grid of rooms."
  tab.click("How it works")
  expect tab.has_text(css("dialog"), "Play or pause")
  tab.click("Close")
  expect not tab.is_visible(css("dialog"))
}

test "P pauses the maze that has just been picked, and doesn't pick Penrose" {
  set_time_limit(20m)
  tab = open_page()
  choose(tab, "Knot garden")
  tab.press_in("Maze", "p")
  wait(1s)
  expect tab.value("Maze") == "garden" and tab.is_visible("Play")
}

test "shortcuts work whichever control has the focus" {
  set_time_limit(20m)
  tab = open_page()
  choose(tab, "Knot garden")
  for control in ["Time", "Speed", "Start over", "Erase", "Colors", "Step forward", "Maze"] {
    for (key, button) in [("p", "Play"), ("p", "Pause")] {
      tab.press_in(control, key)
      wait(1s)
      expect tab.is_visible(button) and tab.value("Maze") == "garden"
    }
  }
}

test "picking a tool by its key in the middle of a stroke doesn't use it" {
  set_time_limit(20m)
  tab = three_rooms()
  point_at(tab, 1.0, 0.0)
  tab.pointer_down()
  point_at(tab, 1.5, 0.0)
  wait(1s)

  // The world waits for its GPU, so it hears of these together, as it does when a mouse is moving.
  tab.lose_gpu(missing_for: 1s)
  tab.press("1")
  point_at(tab, 2.0, 0.0)
  tab.pointer_up()
  wait(3s)
  expect text(tab, "#hint") == "Click a room to pour a crowd into it."
  expect text(tab, "#census") == "0 walkers in 3 rooms"
}

test "a drawing isn't thrown away without asking" {
  set_time_limit(20m)
  tab = three_rooms()
  choose(tab, "Cascade")
  click(tab, "Cancel")
  expect text(tab, "#census") == "0 walkers in 3 rooms" and tab.value("Maze") == "blank"
  click(tab, "Start over")
  click(tab, "Throw away")
  expect text(tab, "#census") == "0 walkers in 0 rooms"
}

test "nor are doors that were turned by hand, though a pour is" {
  set_time_limit(20m)
  tab = open_page()
  choose(tab, "Knot garden")
  use_tool(tab, "Pour", [(0.4, 0.4)])
  click(tab, "Start over")
  expect text(tab, "#census") == "1 walker in 84 rooms" and not tab.is_visible("Throw away")
  use_tool(tab, "Turn door", [(0.4, 0.4)])
  click(tab, "Start over")
  expect tab.is_visible("Throw away")
}

test "the browser asks before a drawing is lost with the page, and only then" {
  set_time_limit(20m)
  tab = three_rooms()
  tab.reload()
  expect tab.browser_messages() == ["Leave site?"]
  wait(1s)
  tab.reload()
  expect tab.browser_messages() == ["Leave site?"]
}

test "on a phone, one finger draws and two only move the view" {
  set_time_limit(20m)
  tab = open_page(width: 390)
  choose(tab, "Bare floor")
  expect not tab.overflows_horizontally(css(".app"))

  canvas = css("canvas")
  tab.finger_down(canvas, 100.0, 100.0)
  tab.finger_move(canvas, 195.0, 100.0)
  tab.finger_up()
  tab.finger_down(canvas, 100.0, 200.0)
  tab.finger_down(canvas, 200.0, 200.0, finger: 2)
  tab.finger_move(canvas, 300.0, 200.0, finger: 2)
  tab.finger_up(finger: 2)
  tab.finger_move(canvas, 20.0, 200.0)
  tab.finger_up()
  wait(1s)
  expect text(tab, "#census") == "0 walkers in 3 rooms"
}

test "every maze starts paused for someone who has asked for less motion" {
  set_time_limit(20m)
  tab = open_page(reduces_motion: true)
  wait(3s)
  expect text(tab, "#steps") == "Step 0" and tab.is_visible("Play")

  for scene in reverse Scene.all {
    choose(tab, scene.title)
    expect text(tab, "#steps") == "Step 0" and tab.is_visible("Play")
  }

  click(tab, "Play")
  click(tab, "Start over")
  expect text(tab, "#steps") == "Step 0" and tab.is_visible("Play")
}

test "playing makes a rewound edit again, unless it has been forgotten" {
  set_time_limit(20m)
  tab = three_rooms()
  use_tool(tab, "Erase", [(3.0, 0.0)])
  expect tab.is_disabled("Forget the rest")
  click(tab, "Step back")
  click(tab, "Play")
  expect text(tab, "#census") == "0 walkers in 2 rooms"
  click(tab, "Step back")
  click(tab, "Forget the rest")
  click(tab, "Play")
  expect text(tab, "#census") == "0 walkers in 3 rooms"
}
