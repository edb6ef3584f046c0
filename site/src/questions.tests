// Answering the page's questions, whatever else is going on.
import test_tabs { BrowserTab, css, wait }
import ./browsing {
  bare_floor, choose, click, click_floor, draw_row, drop_file, figures, frame, is_inside,
  latest_download, open_page, question, text, windows,
}

import ./forging { forged }

with test_tabs

// The rooms have been drawn and not saved, and the slider is at the start.
fn thirteen_rewound(has_touch_screen: Bool = false) -> BrowserTab {
  tab = bare_floor(width: 1280, reduces_motion: true, has_touch_screen: has_touch_screen)
  draw_row(tab, 13)
  tab.type("Time", "0")
  wait(frame)
  tab
}

const outage = 1m

// The next tab is in the same browser, so it has to wait for the GPU.
fn close(tab: BrowserTab) {
  tab.close()
  wait(outage)
}

fn lose_gpu_for_good(tab: BrowserTab) {
  tab.lose_gpu(missing_for: outage)
  wait(3s)
  expect text(tab, ".notice") == "This page needs WebGPU."
}

test "with the GPU gone, Keep and Forget are heard, and the drawing can be saved" {
  set_time_limit(20m)
  (answer, rooms) = each(("Keep", 13), ("Forget", 0))
  tab = thirteen_rewound()
  click_floor(tab)
  expect question(tab) == "Forget the 13 drawing edits that were rewound?"
  lose_gpu_for_good(tab)
  click(tab, answer)
  expect question(tab) == ""
  click(tab, "Save")
  file = latest_download(tab)
  close(tab)

  working = open_page()
  drop_file(working, file)
  click(working, "Play")
  wait(4s)
  expect text(working, "#census") == "0 walkers in {rooms} rooms"
}

table Cause | accept: Str  | decline: Str {
  edit      | "Forget"     | "Keep"
  new_maze  | "Throw away" | "Cancel"
  file      | "Throw away" | "Cancel"
}

fn raise(tab: BrowserTab, cause: Cause) {
  match cause {
    :edit => click(tab, "Forget the rest")
    :new_maze => choose(tab, "Knot garden")
    :file => drop_file(tab, forged(:cascade, [], 0).to_file())
  }

  expect question(tab) != ""
}

// A browser takes two seconds to find that a GPU which was `just_lost` has `gone`.
type Gpu = working | just_lost | gone

// What the page shows, and what it saves, after each answer.
fn outcomes(cause: Cause, gpu: Gpu) -> List<(Text, List<u8>)> {
  var seen = List<(Text, List<u8>)>()
  for answer in [cause.decline, "escape", cause.accept] {
    tab = thirteen_rewound()
    raise(tab, cause)
    match gpu {
      :working => {}
      :just_lost => tab.lose_gpu(missing_for: outage)
      :gone => lose_gpu_for_good(tab)
    }

    if answer == "escape" { tab.press(answer) } else { tab.click(answer) }
    wait(frame)
    expect question(tab) == ""
    shown = figures(tab)
    files = tab.downloads().size
    click(tab, "Save")
    expect tab.downloads().size == files + 1
    seen.push((shown, latest_download(tab)))
    close(tab)
  }

  seen
}

test "every answer to every question does with no GPU just what it does with one" {
  set_time_limit(20m)
  cause = each(Cause.all)
  expected = outcomes(cause, :working)
  expect expected[0] == expected[1] and expected[0] != expected[2]
  for gpu in [Gpu.just_lost, :gone] { expect outcomes(cause, gpu) == expected }
}

test "on a phone, Link copied doesn't cover a question, and one tap answers it" {
  set_time_limit(20m)
  tab = thirteen_rewound(has_touch_screen: true)
  for (width, height) in [(360, 640), (375, 667), (390, 664), (844, 390)] {
    tab.resize(width, height)
    for (button, answer) in [("Start over", "Cancel"), ("Forget the rest", "Keep")] {
      for pressed in ["Copy link", "Copy link", button] { click(tab, pressed) }
      expect tab.count(css(".toast")) >= 2
      dialog = tab.bounding_box(css("dialog"))
      expect not tab.bounding_boxes(css(".toast")).any(box => box.overlaps(dialog))
      tab.tap(answer)
      wait(frame)
      expect question(tab) == "" and tab.attribute("Time", "max") == "13"
    }
  }
}

test "in any window, no number of messages covers a question, and a refused save is told of" {
  set_time_limit(20m)
  tab = thirteen_rewound(has_touch_screen: each(false, true))
  cause = each(Cause.edit, Cause.new_maze)

  // Later messages mustn't push the refusals out of sight.
  for _ in 0..12 { drop_file(tab, [1, 2, 3]) }
  for _ in 0..3 { click(tab, "Copy link") }
  raise(tab, cause)
  for (width, height) in windows() + [(320, 568), (360, 640), (390, 844)] {
    tab.resize(width, height)
    (page, dialog) = (tab.bounding_box(css(".app")), tab.bounding_box(css("dialog")))
    expect tab.count(css(".toast")) == 15 and is_inside(dialog, page)
    expect not tab.bounding_boxes(css(".toasts, .toast")).any(box => box.overlaps(dialog))
    parts = tab.bounding_boxes(css("dialog :is(h2, button):not(.toast *)"))
    expect parts.size == 3 and parts.all(box => is_inside(box, dialog))

    list = tab.bounding_box(css(".toasts"))
    refusals = tab.bounding_boxes(css(".toast", showing: "That isn't a saved maze"))
    expect refusals.any(box => is_inside(box, list) and is_inside(box, page))
  }
}
