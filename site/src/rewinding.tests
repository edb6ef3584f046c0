// Rewinding past a drawing, as a person sees it.
import test_tabs { BrowserTab, wait }
import ./browsing { choose, click, frame, open_page, point_at, text, use_tool }

with test_tabs

// Time is stopped.
fn twelve_rooms() -> BrowserTab {
  tab = open_page(width: 1280)
  choose(tab, "Bare floor")
  click(tab, "Pause")
  use_tool(tab, "Draw", [(-5.5, 0.0), (5.6, 0.0)])
  expect figures(tab) == "12 | Step 0 | 0 walkers in 12 rooms"
  tab
}

fn figures(tab: BrowserTab) -> Text {
  "{tab.value("Time")} | {text(tab, "#steps")} | {text(tab, "#census")}"
}

fn watch_a_crowd(tab: BrowserTab) {
  use_tool(tab, "Pour", [(-5.5, 0.0)])
  tab.type("Speed", "8")
  for _ in 0..20 { tab.press(".") }
  wait(1s)
  expect figures(tab) == "33 | Step 20 | 10,000 walkers in 12 rooms"
}

const press_again = "Press Rewind again to take back the drawing."

test "Rewind pauses at a drawing and says so, and a second press takes it back" {
  set_time_limit(20m)
  tab = twelve_rooms()
  watch_a_crowd(tab)
  click(tab, "Rewind")
  wait(4s)
  expect figures(tab) == "12 | Step 0 | 0 walkers in 12 rooms"
  expect text(tab, ".banner") == press_again and tab.is_visible("Play")

  click(tab, "Rewind")
  expect text(tab, ".banner") == ""
  wait(3s)
  expect figures(tab) == "0 | Step 0 | 0 walkers in 0 rooms" and text(tab, ".banner") == ""
}

test "holding R doesn't count as pressing it again" {
  set_time_limit(20m)
  tab = twelve_rooms()
  use_tool(tab, "Pour", [(-5.5, 0.0)])
  tab.key_down("r")
  for _ in 0..4 {
    wait(frame)
    tab.key_repeat("r")
  }

  expect tab.value("Time") == "12" and text(tab, ".banner") == press_again
}

fn rewound_drawing() -> BrowserTab {
  tab = twelve_rooms()
  watch_a_crowd(tab)
  for _ in 0..2 {
    click(tab, "Rewind")
    wait(4s)
  }

  expect figures(tab) == "0 | Step 0 | 0 walkers in 0 rooms"
  tab
}

fn end_of_slider(tab: BrowserTab) -> Text? { tab.attribute("Time", "max") }

test "a click after a rewind doesn't forget the drawing unasked" {
  set_time_limit(20m)
  tab = rewound_drawing()
  click(tab, "Draw")
  point_at(tab, 0.0, 2.0)
  tab.pointer_down()
  tab.pointer_up()
  wait(frame)
  expect end_of_slider(tab) == "33"
  expect text(tab, "dialog h2") == "Forget the 12 drawing edits that were rewound?"
}
