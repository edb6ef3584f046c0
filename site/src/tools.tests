// The tools and the hints, as a person sees them.
import test_tabs { BrowserTab, becomes_true, css, wait }
import ./browsing {
  bare_floor, choose, click, drop_file, end_of_slider, figures, frame, open_page, point_at, text,
  use_tool,
}

import ./forging { forged }
import ./rules/place { Place, pace }
import ./rules/state { Edit }

with test_tabs

// Nine rooms, three by three, in the middle of the view.
fn patch() -> BrowserTab {
  tab = bare_floor()
  use_tool(tab, "Weave", [(0.0, 0.0)])
  expect figures(tab) == "1 | Step 0 | 0 walkers in 9 rooms"
  tab
}

fn pour_in_the_middle(tab: BrowserTab, typed: Str) {
  click(tab, "Pour")
  tab.type("Walkers", typed)
  use_tool(tab, "Pour", [(0.0, 0.0)])
}

// Each count of the room at this place, after the way that its arrow points.
fn ways_and_counts(tab: BrowserTab, x: F64, y: F64) -> List<Text> {
  point_at(tab, x, y)
  wait(frame)
  counts = tab.texts(css(".inspector li"))
  named = List.filled_by(counts.size, k => {
    way = tab.attribute(css(".inspector li:nth-child({k + 1}) .arrow"), "aria-label") else ""
    "{way} {counts[k]}"
  })

  named.sorted()
}

test "turning a door starts its counts again, and one Step back brings them back" {
  set_time_limit(20m)
  tab = patch()
  pour_in_the_middle(tab, "10")
  click(tab, "Step forward")
  wait(1s)
  dealt: List<Text> = ["east 3", "north 3", "south 2 next", "west 2"]
  expect ways_and_counts(tab, 0.0, 0.0) == dealt
  use_tool(tab, "Turn door", [(0.0, 0.0)])
  expect ways_and_counts(tab, 0.0, 0.0) == ["east 0", "north 0", "south 0", "west 0 next"]
  click(tab, "Step back")
  expect ways_and_counts(tab, 0.0, 0.0) == dealt and text(tab, "#steps") == "Step 1"
}

test "an erased room's walkers all go to one of the nearest, and the ring that's left has a tour" {
  set_time_limit(20m)
  tab = patch()
  pour_in_the_middle(tab, "10")
  use_tool(tab, "Erase", [(0.0, 0.0)])
  point_at(tab, 0.0, -1.0)
  wait(frame)
  expect text(tab, ".inspector p") == "10 walkers coming. Sent so far:"
  expect text(tab, "#census") == "10 walkers in 8 rooms"

  use_tool(tab, "Lone walker", [(0.0, -1.0)])
  click(tab, "Play")
  wait(10s)
  expect text(tab, ".banner strong") == "A tour of 16 steps."
}

// A test's tab can't drag with the right button, so test/right_button.py does that.
test "a right click pours nobody, nor does Ctrl+Enter, and an Enter that's held pours once" {
  set_time_limit(20m)
  tab = patch()
  click(tab, "Pour")
  tab.type("Walkers", "7")
  tab.right_click(css("canvas"))
  tab.focus(css("canvas"))
  tab.press("ctrl+enter")
  wait(frame)
  expect figures(tab) == "1 | Step 0 | 0 walkers in 9 rooms"

  tab.key_down("enter")
  for _ in 0..5 { tab.key_repeat("enter") }
  tab.key_up("enter")
  wait(frame)
  expect figures(tab) == "2 | Step 0 | 7 walkers in 9 rooms" and end_of_slider(tab) == "2"
}

test "a second walker lowers the top speed, until it's taken back" {
  set_time_limit(20m)
  tab = open_page(reduces_motion: true)
  choose(tab, "Knot garden")
  tab.type("Speed", "17")
  tab.type("Walkers", "1")
  wait(frame)
  expect text(tab, "#speed") == "30,000 steps a second"
  use_tool(tab, "Pour", [(0.4, 0.4)])
  expect text(tab, "#census") == "2 walkers in 84 rooms"
  expect text(tab, "#speed") == "60 steps a second"
  click(tab, "Step back")
  expect text(tab, "#census") == "1 walker in 84 rooms"
  expect text(tab, "#speed") == "30,000 steps a second"
}

// It's 71 rooms by 57, so there's one in the very middle, and the view's corner is bare floor.
fn full_maze() -> List<u8> {
  places = List.filled_by(4000, k => Place { x: k % 71 * pace, y: k / 71 * pace })
  weaves = List.filled_by(160, k => Edit.weave(places[25 * k..25 * k + 25]))
  forged(:blank, weaves, 0).to_file()
}

fn click_corner(tab: BrowserTab) {
  tab.point_at(css("canvas"), 2.0, 2.0)
  tab.pointer_down()
  tab.pointer_up()
  wait(frame)
}

test "a maze with 4,000 rooms says that it can have no more, until one is erased" {
  set_time_limit(20m)
  no_more = "The maze can't have any more rooms."
  tab = open_page(reduces_motion: true)
  drop_file(tab, full_maze())
  expect becomes_true(10s, () => figures(tab) == "160 | Step 0 | 0 walkers in 4,000 rooms")
  for tool in ["Draw", "One way", "Weave"] {
    click(tab, tool)
    click_corner(tab)
    expect text(tab, "#hint") == no_more and end_of_slider(tab) == "160"
    expect figures(tab) == "160 | Step 0 | 0 walkers in 4,000 rooms"
  }

  use_tool(tab, "Erase", [(0.0, 0.0)])
  click(tab, "Draw")
  expect text(tab, "#hint") == "Drag to lay a line of rooms, or from room to room to join them."
  click_corner(tab)
  expect figures(tab) == "162 | Step 0 | 0 walkers in 4,000 rooms" and text(tab, "#hint") == no_more
}
