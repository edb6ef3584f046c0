// The Walkers box, as a person sees it.
import test_tabs { BrowserTab, css, wait }
import ./browsing {
  bare_floor, brightness, choose, click, color_at, draw, draw_row, drop_file, figures, frame,
  latest_download, point_at, text, use_tool,
}

with test_tabs

const usual_hint = "Click a room to pour a crowd into it."

fn ready_to_pour() -> BrowserTab {
  tab = bare_floor()
  draw_row(tab, 3)
  click(tab, "Pour")
  tab
}

// This goes straight from the box to the room, with no frame between.
fn pour(tab: BrowserTab, typed: Str, x: F64) {
  tab.type("Walkers", typed)
  point_at(tab, x, 0.0)
  tab.pointer_down()
  tab.pointer_up()
  wait(frame)
}

fn pressed(tab: BrowserTab) -> Text { text(tab, ".pouring [aria-pressed=true]") }

fn counts_at(tab: BrowserTab, x: F64) -> Text {
  point_at(tab, x, 0.0)
  wait(frame)
  text(tab, ".inspector p, .inspector li")
}

test "seven are poured, and a door deals them out" {
  set_time_limit(20m)
  tab = ready_to_pour()
  pour(tab, "7", 0.0)
  expect figures(tab) == "4 | Step 0 | 7 walkers in 3 rooms" and pressed(tab) == ""

  // The click has taken the focus from the box, so the shortcuts work again.
  tab.press(".")
  wait(1s)
  expect counts_at(tab, 0.0) == "0 walkers coming. Sent so far: | 3 next | 4"
  expect counts_at(tab, -1.0) == "4 walkers coming. Sent so far: | 0 next"
  expect tab.value("Walkers") == "7"
}

test "a pour of one finds its tour, and has its ribbon" {
  set_time_limit(20m)
  tab = ready_to_pour()
  pour(tab, "1", 0.0)
  click(tab, "Play")
  wait(8s)
  click(tab, "Pause")
  draw(tab)
  expect text(tab, ".banner strong") == "A tour of 4 steps."
  for (x, y) in [(-0.5, 0.26), (0.5, 0.26), (0.5, -0.26), (-0.5, -0.26)] {
    expect brightness(color_at(tab, x, y)) > 330
  }
}

test "a typed pour adds as many as there's room for" {
  set_time_limit(20m)
  tab = ready_to_pour()
  pour(tab, "150000", -1.0)
  pour(tab, "60000", 1.0)
  expect counts_at(tab, -1.0) == "150,000 walkers coming. Sent so far: | 0 next"
  expect counts_at(tab, 1.0) == "50,000 walkers coming. Sent so far: | 0 next"
  expect text(tab, "#hint") == "The maze can't hold any more walkers."
  tab.type("Walkers", "")
  expect text(tab, "#hint") == "Type a whole number from 1 to 200,000."
  click(tab, "Step back")
  expect figures(tab) == "4 | Step 0 | 150,000 walkers in 3 rooms"
}

test "anything but a whole number from 1 to 200,000 gets a hint, and pours nobody" {
  set_time_limit(20m)
  tab = ready_to_pour()
  for typed in ["", "0", "200001", "-3", "2.5", "1,5", "ten"] {
    pour(tab, typed, 0.0)
    expect text(tab, "#hint") == "Type a whole number from 1 to 200,000." and pressed(tab) == ""
    expect figures(tab) == "3 | Step 0 | 0 walkers in 3 rooms" and tab.value("Walkers") == typed
  }

  click(tab, "100")
  expect (tab.value("Walkers"), pressed(tab), text(tab, "#hint")) == ("100", "100", usual_hint)
  use_tool(tab, "Pour", [(0.0, 0.0)])
  expect text(tab, "#census") == "100 walkers in 3 rooms"
}

test "typing sets off no shortcut, and the number stays until another maze is opened" {
  set_time_limit(20m)
  tab = ready_to_pour()
  use_tool(tab, "Look", [(0.0, 0.0), (3.0, 0.0)])
  click(tab, "Pour")
  for keys in ["0.pr", "12,345"] {
    tab.type("Walkers", "")
    for key in keys.chars {
      tab.press_in("Walkers", "{key}")
      wait(frame)
    }

    expect tab.value("Walkers") == keys and tab.is_visible("Play")
    expect figures(tab) == "3 | Step 0 | 0 walkers in 3 rooms"
  }

  // The row is still where it was dragged to.
  expect text(tab, "#hint") == usual_hint
  expect counts_at(tab, 4.0) == "0 walkers coming. Sent so far: | 0 next"

  click(tab, "Look")
  use_tool(tab, "Pour", [(3.0, 0.0)])
  expect tab.value("Walkers") == "12,345" and text(tab, "#census") == "12,345 walkers in 3 rooms"
  tab.type("Walkers", " 10000 ")
  expect pressed(tab) == "10,000" and tab.value("Walkers") == " 10000 "

  tab.type("Walkers", "7")
  choose(tab, "Penrose")
  click(tab, "Cancel")
  expect tab.value("Walkers") == "7"
  choose(tab, "Penrose")
  click(tab, "Throw away")
  expect tab.value("Walkers") == "10,000" and pressed(tab) == "10,000"
  use_tool(tab, "Pour", [(0.0, 0.0)])
  expect text(tab, "#census").starts_with("110,000 walkers")
}

test "opening a save sets the box to 10,000, but one that's refused doesn't" {
  set_time_limit(20m)
  tab = ready_to_pour()
  pour(tab, "7", 0.0)
  click(tab, "Save")
  file = latest_download(tab)
  for (dropped, left) in [(file[1..], "7"), (file[..], "10,000")] {
    drop_file(tab, dropped)
    expect tab.value("Maze") == "blank" and text(tab, "#census") == "7 walkers in 3 rooms"
    click(tab, "Pour")
    expect tab.value("Walkers") == left
  }
}

test "a number that's typed while the GPU has gone is the one that's poured" {
  set_time_limit(20m)
  tab = ready_to_pour()
  tab.lose_gpu(missing_for: 10s)
  wait(3s)
  expect tab.is_visible("This page needs WebGPU.")
  tab.type("Walkers", "7")
  wait(15s)
  use_tool(tab, "Pour", [(0.0, 0.0)])
  expect text(tab, "#census") == "7 walkers in 3 rooms"
}

test "the box works by keys alone, and by touch" {
  set_time_limit(20m)
  tab = ready_to_pour()
  tab.press_in("Look", "tab")
  expect tab.is_focused("Walkers")
  tab.type("Walkers", "7")
  for key in ["enter", "tab", "tab", "tab", "tab", "enter"] { tab.press(key) }
  wait(frame)
  expect figures(tab) == "4 | Step 0 | 7 walkers in 3 rooms"

  tab.tap("Walkers")
  expect tab.is_focused("Walkers")
  tab.type("Walkers", "65,536")
  tab.tap(css("canvas"))
  wait(frame)
  expect figures(tab) == "5 | Step 0 | 65,543 walkers in 3 rooms"
}

test "a pour during a slow step comes after it" {
  set_time_limit(20m)
  tab = ready_to_pour()
  tab.type("Speed", "0")
  pour(tab, "100", 0.0)
  for button in ["Play", "Pause", "Step forward"] {
    tab.click(button)
    wait(1s)
  }

  pour(tab, "100", 0.0)
  wait(10s)
  expect figures(tab) == "7 | Step 2 | 200 walkers in 3 rooms" and tab.is_visible("Play")
  expect counts_at(tab, 0.0) == "200 walkers coming. Sent so far: | 50 | 50 next"
  for x in [-1.0, 1.0] {
    expect counts_at(tab, x) == "0 walkers coming. Sent so far: | 50 next"
  }
}

test "a pour comes after five quick presses of Step forward, and one Step back takes it away" {
  set_time_limit(20m)
  tab = ready_to_pour()
  pour(tab, "7", 0.0)
  for _ in 0..5 { tab.click("Step forward") }
  pour(tab, "7", 0.0)
  wait(3s)
  expect figures(tab) == "10 | Step 5 | 14 walkers in 3 rooms" and tab.is_visible("Play")
  expect counts_at(tab, 0.0) == "7 walkers coming. Sent so far: | 10 next | 11"
  click(tab, "Step back")
  expect figures(tab) == "9 | Step 5 | 7 walkers in 3 rooms"
}
