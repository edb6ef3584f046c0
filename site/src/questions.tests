// Answering the page's questions, whatever else is going on.
import test_tabs { BrowserTab, css, wait }
import ./browsing {
  choose, click, click_floor, figures, frame, open_page, question, text, use_tool,
}

with test_tabs

// The rooms have been drawn and not saved, and the slider is at the start.
fn thirteen_rewound(has_touch_screen: Bool = false) -> BrowserTab {
  tab = open_page(width: 1280, reduces_motion: true, has_touch_screen: has_touch_screen)
  choose(tab, "Bare floor")
  use_tool(tab, "Draw", [(-6.0, 0.0), (6.1, 0.0)])
  expect figures(tab) == "13 | Step 0 | 0 walkers in 13 rooms"
  tab.type("Time", "0")
  wait(frame)
  tab
}

fn lose_gpu_for_good(tab: BrowserTab) {
  tab.lose_gpu(missing_for: 1h)
  wait(3s)
  expect text(tab, ".notice") == "This page needs WebGPU."
}

test "with the GPU gone, Keep and Forget are heard, and the drawing can be saved" {
  set_time_limit(20m)
  (answer, rooms) = each(("Keep", 13), ("Forget", 0))
  tab = thirteen_rewound()
  click_floor(tab)
  expect question(tab) == "Forget the 13 drawing edits that were rewound?"
  lose_gpu_for_good(tab)
  click(tab, answer)
  expect question(tab) == ""
  click(tab, "Save")
  file = tab.downloads()[0].body
  tab.close()

  working = open_page()
  working.add_file("row.maze", "application/octet-stream", file)
  working.drop_files(css("canvas"), ["row.maze"])
  wait(2 * frame)
  click(working, "Play")
  wait(4s)
  expect text(working, "#census") == "0 walkers in {rooms} rooms"
}
