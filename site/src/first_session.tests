// README.md's first session, step by step. Keep the two alike.
import test_tabs { css, wait }
import ./browsing { bare_floor, click, figures, frame, point_at, text, use_tool }

with test_tabs

test "the first session in README.md gives the figures that it shows" {
  set_time_limit(20m)

  // Any dot will do, and a hand may miss it by a few pixels.
  (x, y) = each((0.0, 0.0), (-1.92, 1.06))
  tab = bare_floor()
  use_tool(tab, "Weave", [(x, y)])
  expect text(tab, "#census") == "0 walkers in 9 rooms"

  click(tab, "Pour")
  tab.type("Walkers", "10")
  use_tool(tab, "Pour", [(x, y)])
  expect text(tab, "#census") == "10 walkers in 9 rooms"

  click(tab, "Step forward")
  point_at(tab, x, y)
  wait(1s)
  ways = [1, 2, 3, 4].map(k => tab.attribute(css("li:nth-child({k}) .arrow"), "aria-label") else "")
  expect text(tab, "#steps") == "Step 1" and ways.join(" ") == "east south west north"
  expect text(tab, ".inspector li") == "3 | 2 next | 2 | 3"

  click(tab, "Rewind")
  wait(2s)
  expect figures(tab) == "1 | Step 0 | 0 walkers in 9 rooms"
  expect text(tab, ".banner") == "Press Rewind again to take back the drawing."

  use_tool(tab, "Lone walker", [(x, y)])
  click(tab, "Play")
  wait(10s)
  expect text(tab, ".banner strong") == "A tour of 24 steps."
}
