// Using the maze with no mouse.
import test_tabs { BrowserTab, css, wait }
import ./browsing { bare_floor, figures, frame, point_at, text, use_tool }
import ./pen { Tool }

with test_tabs

// The maze has the focus, which Tab brings to it from the last tool.
fn focused_floor() -> BrowserTab {
  tab = bare_floor()
  tab.press_in("Look", "tab")
  expect tab.is_focused(css("canvas"))
  tab
}

// Words are keys, and Shift is held from a ( to a ).
fn press(tab: BrowserTab, keys: Str) {
  for key in keys.words() {
    match key {
      "(" => tab.key_down("shift")
      ")" => tab.key_up("shift")
      else => tab.press(key)
    }
  }

  wait(frame)
}

test "a maze can be drawn, filled and counted by keys alone" {
  set_time_limit(20m)
  tab = focused_floor()
  press(tab, "( right right right right ) left left 1 enter .")
  expect text(tab, "#census") == "10,000 walkers in 3 rooms"
  expect text(tab, ".inspector li") == "5,000 | 5,000 next"
}

// Each tool is used at the middle of a woven patch, and if it makes strokes, from there to the
// east.
const tools: List<Tool> = [Tool.weave] + Tool.all.reversed()

fn figures_and_counts(tab: BrowserTab) -> (Text, Text) { (figures(tab), text(tab, ".inspector")) }

test "keys do with every tool just what a mouse does" {
  set_time_limit(20m)
  by_mouse = focused_floor()
  expected = tools.map(tool => {
    use_tool(by_mouse, tool.label, [(0.0, 0.0)])
    if tool.makes_strokes { use_tool(by_mouse, tool.label, [(0.0, 0.0), (2.0, 0.0)]) }
    point_at(by_mouse, 0.0, 0.0)
    wait(frame)
    figures_and_counts(by_mouse)
  })

  // Only Look makes no edit, and so leaves the slider where it was.
  expect Set.of(expected.map(seen => Text(seen.0.cut('|').0))).size == tools.size - 1
  by_mouse.close()

  tab = focused_floor()
  for k, tool in tools {
    press(tab, "{Int(tool) + 1} enter")
    if tool.makes_strokes {
      press(tab, "( right right right right ) left left left left")
    }

    expect figures_and_counts(tab) == expected[k]
  }
}

test "keys zoom, and go every way, and a stroke ends when Shift is let go" {
  set_time_limit(20m)
  tab = focused_floor()
  press(tab, "+ ( up up ) down down down down ( left left ) right right up up")
  expect text(tab, "#census") == "0 walkers in 4 rooms"
  expect tab.attribute(css(".inspector .arrow"), "aria-label") == "north"

  // The room that's a pace to the north is further off once the view is closer.
  point_at(tab, 0.0, -2.0)
  wait(frame)
  expect tab.attribute(css(".inspector .arrow"), "aria-label") == "south"
  press(tab, "- -")
  point_at(tab, 0.0, -2.0)
  wait(frame)
  expect not tab.is_visible(css(".inspector .arrow"))
}
