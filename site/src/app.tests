import test_tabs { BrowserTab, TestColor, css, open_tab, wait }
import ./browsing { brightness, click, draw, open_page, text }

with test_tabs

// Colors along a line from the middle of the canvas outward.
fn spoke(tab: BrowserTab) -> List<TestColor> {
  draw(tab)
  box = tab.bounding_box(css("canvas"))
  List.filled_by(
    12,
    k => tab.color_at(
      css("canvas"),
      box.width / 2.0 - 20.0 * F64(k + 1),
      box.height / 2.0 + 7.0 * F64(k),
    ),
  )
}

test "the crowd spreads and changes the quilt, and a rewind brings back the very same picture" {
  set_time_limit(180s)
  tab = open_page()
  expect text(tab, "#census") == "100,000 walkers in 1,025 rooms"
  click(tab, "Rewind")
  wait(2s)
  start = spoke(tab)
  expect brightness(start[0]) > 700 and brightness(start[8]) < 250

  click(tab, "Play")
  wait(7500ms)
  click(tab, "Pause")
  expect text(tab, "#steps") == "Step 8"
  later = spoke(tab)
  for k, color in later { expect color != start[k] }

  click(tab, "Rewind")
  wait(4s)
  expect text(tab, "#steps") == "Step 4"
  wait(6s)
  expect text(tab, "#steps") == "Step 0" and tab.is_visible("Play") and tab.is_disabled("Rewind")
  expect spoke(tab) == start
}

test "time can be sped up, scrubbed and stepped" {
  set_time_limit(120s)
  tab = open_page()
  expect text(tab, "#speed") == "1 step a second"
  tab.type("Speed", "5")
  wait(2s)
  expect text(tab, "#speed") == "8 steps a second" and text(tab, "#steps") == "Step 17"
  tab.type("Time", "5")
  wait(1s)
  expect text(tab, "#steps") == "Step 5"
  click(tab, "Step back")
  expect text(tab, "#steps") == "Step 4"
  click(tab, "Step forward")
  click(tab, "Step forward")
  wait(1s)
  expect text(tab, "#steps") == "Step 6"
}

test "the maze outlasts the loss of the GPU" {
  set_time_limit(120s)
  tab = open_page()
  wait(2s)
  click(tab, "Pause")
  wait(2s)
  before = spoke(tab)
  tab.lose_gpu()
  wait(10s)
  expect text(tab, "#steps") == "Step 3" and spoke(tab) == before
}

test "a browser that has no GPU is told so" {
  expect open_tab("/").is_visible("This page needs WebGPU.")
}
