// Saving, sharing and opening, as a person sees them.
import test_tabs { BrowserTab, TestColor, css, wait }
import ./browsing {
  choose, click, click_floor, color_at, draw, drop_file, end_of_slider, figures, frame,
  latest_download, open_file, open_page, point_at, question, text, twelve_rooms, use_tool,
  watch_a_crowd,
}

import ./forging { forged, forged_at, link_for }
import ./page/sharing { Copier }
import ./picture/style { Style }
import ./rules/place { Place }
import ./rules/state { Edit }
import ./save { Save }

with test_tabs

fn latest_toast(tab: BrowserTab) -> Text {
  (tab.texts(css(".toast")).last() else "").replace(" ×", "")
}

test "Save and Copy link give the same maze, by keys or touch, and even once the GPU has gone" {
  set_time_limit(20m)
  tab = twelve_rooms()
  watch_a_crowd(tab)
  tab.tap("Copy link")
  wait(frame)
  expect latest_toast(tab) == "Link copied." and tab.address() == "/"
  (page, some(fragment)) = (tab.copied() else "").cut('#') else panic("the link has no save")
  expect page.starts_with("http") and page.ends_with("/")

  tab.lose_gpu(missing_for: 1m)
  wait(3s)
  tab.press_in("Save", "enter")
  wait(frame)
  [file] = tab.downloads() else panic("there wasn't just one file")
  expect file.name == "bare-floor-step-20.maze" and file.body == save.file_in(fragment)
  expect figures(tab) == "33 | Step 20 | 10,000 walkers in 12 rooms"
}

data StubbornClipboard {}

StubbornClipboard is Copier {
  fn put(self, _text: Text) -> Copier.put { :refused }
}

test "the link is shown if the browser won't copy it" with Copier = StubbornClipboard {} {
  set_time_limit(20m)
  tab = open_page(reduces_motion: true)
  click(tab, "Copy link")
  field = css("dialog input")
  expect tab.value(field).ends_with(link_for(forged(:rose, [], 0)))
  expect tab.is_focused(field) and latest_toast(tab) == ""
  click(tab, "Close")
  tab.click("How it works")
  expect tab.has_text(css("dialog"), "Nothing is kept unless you save it.")
}

test "a maze that's too big for a link isn't copied" {
  set_time_limit(20m)
  tab = twelve_rooms()
  for _ in 0..8 { tab.scroll_by(css("canvas"), 0.0, 500.0) }
  use_tool(tab, "Weave", [(-6.0, -3.0), (6.0, -3.0), (-6.0, 3.0), (6.0, 3.0)])
  wait(1s)
  click(tab, "Copy link")
  expect latest_toast(tab) == "Too big for a link. Save a file instead." and tab.copied() is none
}

const refusal = "That isn't a saved maze, or it's damaged."
const throw_away = "Throw away what you've drawn?"

fn follow(tab: BrowserTab, link: Str) {
  tab.visit(link)
  wait(2 * frame)
}

test "a file that's saved opens paused in a fresh page, when it's chosen or dropped" {
  set_time_limit(20m)
  tab = twelve_rooms()
  watch_a_crowd(tab)
  click(tab, "Save")
  file = latest_download(tab)
  tab.reload()
  wait(2 * frame)
  expect tab.browser_messages().is_empty() and tab.value("Maze") == "rose"

  open_file(tab, file)
  expect figures(tab) == "33 | Step 20 | 10,000 walkers in 12 rooms" and end_of_slider(tab) == "33"
  expect tab.value("Maze") == "blank" and tab.is_visible("Play")
  click(tab, "Start over")
  expect figures(tab) == "0 | Step 0 | 0 walkers in 0 rooms" and end_of_slider(tab) == "0"

  drop_file(tab, file)
  expect figures(tab) == "33 | Step 20 | 10,000 walkers in 12 rooms"
}

test "a link opens in a fresh page or this one, and stays in the address until another maze" {
  set_time_limit(20m)
  turns: List<(Size, Edit)> = [
    (5, :turn(Place { x: 500, y: 500 })),
    (10, :turn(Place { x: 1500, y: 500 })),
  ]
  style = Style { emphasis: :quilt, coloring: :compass }
  link = link_for(Save { ..forged_at(:patchwork, turns, 16), time: 8, style })
  at_time_8 = "8 | Step 7 | 100,000 walkers in 1,232 rooms"

  tab = open_page(address: link)
  wait(2 * frame)
  expect figures(tab) == at_time_8 and end_of_slider(tab) == "16" and tab.is_visible("Play")
  expect text(tab, ".key li") == "north | east | south | west"
  click(tab, "Copy link")
  expect (tab.copied() else "").ends_with(link)

  click(tab, "Step forward")
  tab.reload()
  wait(4 * frame)
  expect figures(tab) == at_time_8 and tab.address() == link
  follow(tab, link[..link.size - 10])
  expect latest_toast(tab) == refusal and figures(tab) == at_time_8 and tab.address() == link

  choose(tab, "Labyrinth")
  expect tab.address() == "/"
  for _ in 0..2 {
    follow(tab, link)
    expect figures(tab) == at_time_8 and tab.address() == link
    click(tab, "Step forward")
  }
}

test "a tour that was saved opens with its news, and its ribbon all there at once" {
  set_time_limit(20m)
  tab = open_page(address: link_for(forged(:garden, [], 1388)))
  wait(2 * frame)
  expect text(tab, ".banner") == "The walker is wandering. No repeat has been seen yet."
  wandering = across_the_middle(tab)
  click(tab, "Step forward")
  expect text(tab, ".banner strong") == "A tour of 288 steps."

  follow(tab, link_for(forged(:garden, [], 1500)))
  expect text(tab, ".banner strong") == "A tour of 288 steps."
  at_first = across_the_middle(tab)
  wait(4s)
  expect across_the_middle(tab) == at_first and at_first != wandering
}

fn across_the_middle(tab: BrowserTab) -> List<TestColor> {
  draw(tab)
  List.filled_by(12, k => color_at(tab, F64(k) * 0.37 - 2.0, 0.2))
}

test "a link that's cut short gives a fresh page the message and Rose window" {
  set_time_limit(20m)
  link = link_for(forged(:garden, [], 9))
  tab = open_page(address: link[..link.size - 10])
  expect latest_toast(tab) == refusal and tab.value("Maze") == "rose" and tab.is_visible("Pause")
}

test "a bad save is refused with no question, and a good one asks only about unsaved drawing" {
  set_time_limit(20m)
  tab = twelve_rooms()
  twelve = figures(tab)
  good = forged(:garden, [], 9).to_file()
  var changed = copy good
  changed[good.size / 2] ^= 1
  picture: List<u8> = [0x89, 'P', 'N', 'G', 13, 10, 26, 10]
  bad: List<List<u8>> = [
    [],
    picture,
    good[..good.size / 2],
    changed,
    forged(:cascade, [], 19).to_file(),
    good + List.filled(save.largest_file, u8(0)),
  ]
  for file in bad {
    open_file(tab, file)
    expect latest_toast(tab) == refusal and question(tab) == ""
    expect figures(tab) == twelve and end_of_slider(tab) == "12"
    tab.click("Dismiss")
  }

  click(tab, "Copy link")
  click(tab, "Play")
  for way in ["list", "file", "link"] {
    match way {
      "list" => choose(tab, "Penrose")
      "file" => open_file(tab, good)
      else => follow(tab, link_for(forged(:garden, [], 9)))
    }

    expect question(tab) == throw_away
    click(tab, "Cancel")
    expect figures(tab) == twelve and tab.is_visible("Pause") and tab.address() == "/"
  }

  click(tab, "Save")
  use_tool(tab, "Pour", [(-5.5, 0.0)])
  open_file(tab, good)
  expect figures(tab) == "9 | Step 9 | 1 walker in 84 rooms"

  use_tool(tab, "Turn door", [(0.4, 0.4)])
  open_file(tab, good)
  click(tab, "Throw away")
  expect figures(tab) == "9 | Step 9 | 1 walker in 84 rooms" and end_of_slider(tab) == "9"
}

// The test's browser adds frames of its own while the page is changing, so only world.tests can say
// just how far a save should have got.
fn percent_opened(tab: BrowserTab) -> Int {
  percent = tab.attribute(css("progress"), "value") else ""
  expect text(tab, ".opening") == "Opening… {percent}% Cancel"
  percent.to_int() else panic("there's no progress")
}

test "a long save shows its progress, and Cancel leaves the maze paused as it was" {
  set_time_limit(20m)
  tab = twelve_rooms()
  twelve = figures(tab)
  click(tab, "Save")
  click(tab, "Play")
  long = forged(:rose, [], 5000).to_file()
  open_file(tab, long)
  wait(frame)
  early = percent_opened(tab)
  click_floor(tab)
  expect 0 < early < percent_opened(tab) < 100 and tab.is_disabled("Play")
  expect not tab.bounding_box("Cancel").overlaps(tab.bounding_box(css("canvas")))

  tab.press_in("Cancel", "enter")
  wait(2 * frame)
  expect figures(tab) == twelve and end_of_slider(tab) == "12"
  expect tab.is_enabled("Play") and not tab.is_visible(css(".opening"))

  // Cancel does the same with no GPU.
  click(tab, "Play")
  open_file(tab, long)
  wait(frame)
  tab.lose_gpu(missing_for: 5s)
  wait(3s)
  click(tab, "Cancel")
  wait(5s)
  expect tab.is_enabled("Play") and not tab.is_visible(css(".opening"))

  // A stroke that began while it was opening doesn't go on into the new maze.
  open_file(tab, long)
  point_at(tab, 0.0, 2.0)
  tab.pointer_down()
  follow(tab, link_for(forged(:blank, [], 0)))
  point_at(tab, 3.0, 2.0)
  tab.pointer_up()
  wait(2 * frame)
  expect figures(tab) == "0 | Step 0 | 0 walkers in 0 rooms" and not tab.is_visible(css(".opening"))
}
