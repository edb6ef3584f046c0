// Rewinding past a drawing, as a person sees it.
import test_tabs { BrowserTab, css, wait }
import ./browsing {
  click, click_floor, end_of_slider, figures, frame, point_at, question, text, twelve_rooms,
  use_tool, watch_a_crowd,
}

with test_tabs

const press_again = "Press Rewind again to take back the drawing."

test "Rewind pauses at a drawing and says so, and a second press takes it back" {
  set_time_limit(20m)
  tab = twelve_rooms()
  watch_a_crowd(tab)
  click(tab, "Rewind")
  wait(4s)
  expect figures(tab) == "12 | Step 0 | 0 walkers in 12 rooms"
  expect text(tab, ".banner") == press_again and tab.is_visible("Play")

  click(tab, "Rewind")
  expect text(tab, ".banner") == ""
  wait(3s)
  expect figures(tab) == "0 | Step 0 | 0 walkers in 0 rooms" and text(tab, ".banner") == ""
}

test "holding R doesn't count as pressing it again" {
  set_time_limit(20m)
  tab = twelve_rooms()
  use_tool(tab, "Pour", [(-5.5, 0.0)])
  tab.key_down("r")
  for _ in 0..4 {
    wait(frame)
    tab.key_repeat("r")
  }

  expect tab.value("Time") == "12" and text(tab, ".banner") == press_again
}

fn rewound_drawing() -> BrowserTab {
  tab = twelve_rooms()
  watch_a_crowd(tab)
  click(tab, "Draw")
  for _ in 0..2 {
    click(tab, "Rewind")
    wait(4s)
  }

  expect figures(tab) == "0 | Step 0 | 0 walkers in 0 rooms"
  tab
}

test "a click after a rewind doesn't forget the drawing unasked" {
  set_time_limit(20m)
  tab = rewound_drawing()
  click_floor(tab)
  expect end_of_slider(tab) == "33"
  expect question(tab) == "Forget the 12 drawing edits that were rewound?"

  click(tab, "Forget")
  expect figures(tab) == "0 | Step 0 | 0 walkers in 0 rooms" and end_of_slider(tab) == "0"
  click_floor(tab)
  expect figures(tab) == "1 | Step 0 | 0 walkers in 1 room" and question(tab) == ""
}

test "a drag asks once, and is over even if the button is still down after the answer" {
  set_time_limit(20m)
  tab = rewound_drawing()
  for (answer, end) in [("Keep", "33"), ("Forget", "0")] {
    point_at(tab, -5.0, 3.0)
    tab.pointer_down()
    point_at(tab, -1.0, 3.0)
    wait(frame)
    expect question(tab) == "Forget the 12 drawing edits that were rewound?"
    tab.press_in(answer, "enter")
    wait(frame)
    expect question(tab) == ""
    point_at(tab, 3.0, 3.0)
    tab.pointer_up()
    wait(frame)
    expect figures(tab) == "0 | Step 0 | 0 walkers in 0 rooms"
    expect question(tab) == "" and end_of_slider(tab) == end
  }
}

test "the scissors, keys and a finger all ask about ten edits, and a click forgets nine" {
  set_time_limit(20m)
  tab = twelve_rooms()
  for _ in 0..10 { tab.press(",") }
  wait(3s)
  about_ten = "Forget the 10 drawing edits that were rewound?"
  click(tab, "Forget the rest")
  expect question(tab) == about_ten

  // A shortcut does nothing until there's an answer.
  for key in ["p", "escape"] {
    tab.press(key)
    wait(frame)
  }

  expect question(tab) == "" and tab.value("Time") == "2" and end_of_slider(tab) == "12"

  // The keys aim at the middle of the view. An Enter that's held down isn't an answer.
  click(tab, "Show the whole maze")
  click(tab, "Pour")
  tab.focus(css("canvas"))
  tab.key_down("enter")
  wait(frame)
  tab.key_repeat("enter")
  tab.key_up("enter")
  wait(frame)
  expect question(tab) == about_ten and tab.is_focused("Keep")
  click(tab, "Keep")

  click(tab, "Draw")
  tab.finger_down(css("canvas"), 100.0, 100.0)
  tab.finger_move(css("canvas"), 200.0, 100.0)
  wait(frame)
  tab.finger_up()
  expect question(tab) == about_ten
  click(tab, "Keep")

  click(tab, "Step forward")
  click_floor(tab)
  expect question(tab) == "" and figures(tab) == "4 | Step 0 | 0 walkers in 4 rooms"
}
