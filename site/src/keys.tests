// Using the maze with no mouse.
import test_tabs { BrowserTab, css, wait }
import ./browsing { choose, click, frame, open_page, text }

with test_tabs

// Time is stopped, and the maze has the focus, which Tab brings to it from the last tool.
fn bare_floor() -> BrowserTab {
  tab = open_page()
  choose(tab, "Bare floor")
  click(tab, "Pause")
  tab.press_in("Look", "tab")
  expect tab.is_focused(css("canvas"))
  tab
}

// Words are keys, and Shift is held from a ( to a ).
fn press(tab: BrowserTab, keys: Str) {
  for key in keys.words() {
    match key {
      "(" => tab.key_down("shift")
      ")" => tab.key_up("shift")
      else => tab.press(key)
    }
  }

  wait(frame)
}

test "a maze can be drawn, filled and counted by keys alone" {
  set_time_limit(20m)
  tab = bare_floor()
  press(tab, "( right right right right ) left left 1 enter .")
  expect text(tab, "#census") == "10,000 walkers in 3 rooms"
  expect text(tab, ".inspector li") == "5,000 | 5,000 next"
}
