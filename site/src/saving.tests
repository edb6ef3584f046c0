// Saving, sharing and opening, as a person sees them.
import test_tabs { BrowserTab, css, wait }
import ./browsing { click, figures, frame, text, twelve_rooms, use_tool, watch_a_crowd }

import ./save

with test_tabs

fn latest_toast(tab: BrowserTab) -> Text {
  (tab.texts(css(".toast")).last() else "").replace(" ×", "")
}

test "Save and Copy link give the same maze, by keys or touch, and even once the GPU has gone" {
  set_time_limit(20m)
  tab = twelve_rooms()
  watch_a_crowd(tab)
  tab.tap("Copy link")
  wait(frame)
  expect latest_toast(tab) == "Link copied." and tab.address() == "/"
  (page, some(fragment)) = (tab.copied() else "").cut('#') else panic("the link has no save")
  expect page.starts_with("http") and page.ends_with("/")

  tab.lose_gpu(missing_for: 1m)
  wait(3s)
  tab.press_in("Save", "enter")
  wait(frame)
  [file] = tab.downloads() else panic("there wasn't just one file")
  expect file.name == "bare-floor-step-20.maze" and file.body == save.file_in(fragment)
  expect figures(tab) == "33 | Step 20 | 10,000 walkers in 12 rooms"
}

test "a maze that's too big for a link isn't copied" {
  set_time_limit(20m)
  tab = twelve_rooms()
  for _ in 0..8 { tab.scroll_by(css("canvas"), 0.0, 500.0) }
  use_tool(tab, "Weave", [(-6.0, -3.0), (6.0, -3.0), (-6.0, 3.0), (6.0, 3.0)])
  wait(1s)
  click(tab, "Copy link")
  expect latest_toast(tab) == "Too big for a link. Save a file instead." and tab.copied() is none
}
