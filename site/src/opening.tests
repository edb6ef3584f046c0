import ./forging { forged }
import ./rules/maze { most_walkers }
import ./rules/place { Place, pace }
import ./rules/room { most_rooms }
import ./scenes/scene { Scene }

fn at(x: Int, y: Int) -> Place { Place { x: x * pace, y: y * pace } }

fn opened(saved: Save) -> Timeline? {
  var opening = try Opening.of(saved.to_file())
  while not opening.is_ready {
    if not opening.run(0.1) { return none }
  }

  opening.timeline
}

const two_rooms = Edit.corridor(at(0, 0), at(1, 0))

test "a save opens at its time, with the rest still to come" {
  saved = forged(:blank, [two_rooms, :pour(at(0, 0), 100)], 3)
  timeline = opened(Save { ..saved, time: each(0..=5) }) else panic("it was refused")
  expect timeline.end == 5
    and timeline.present.maze.walkers.first()
      == [none, none, some(0), some(1), some(0), some(1)][timeline.time]
}

test "a save with no edits opens, whether it has an empty batch or none" {
  saved = forged(:garden, [], 5)
  expect saved.batches.size == 1 and opened(saved)?.end == 5
  expect opened(Save { ..saved, batches: [] })?.end == 5
}

// If this fails, people's saves no longer open as they were made. Mend the code, or else raise the
// version in save.stet, so that they're refused.
test "a link from the first version, with every kind of edit, opens as it did then" {
  fragment = "bWF6ZQGGJB_YxubSD91w6_f-GGQYX4LtjQT2wLgMwKSSYViMgTM9dADACwYBwUi-Yhn0ARn0AQrBhwViGVgb"
    + "ABTCAhpiGXwVGfQBYhlYGwAYHsLwomIZ9AEZ9AFiGdwFGfQBGCjBLVxiYhlYGxnoA2IZQB8Z6AMYMsILD2I5"
    + "8wEZ9AEYZBg8wZThYjnbBRn0ARhGwpXbYjnzATnzAWIZ9AE58wEYUMExQ2IZ9AEZ3AXAo28b8lxiOXnB_9E"
  saved = save.from_file(save.file_in(fragment) else []) else panic("it was refused")
  timeline = opened(saved) else panic("it was refused")
  expect (timeline.time, timeline.end, saved.style.emphasis) == (95, 100, :crowd)
  expect fingerprint_of(timeline.present) == 3947924044
}

test "the starting mazes are those that the first version's saves begin from" {
  expect Scene.all.map(scene => fingerprint_of(scene.start())) == [
    1077114183, 1561928814, 2098697011, 3072765143, 86298049, 1752142788, 1285879449, 962747634,
    3332719172,
  ]
}

test "a save is refused if this version would start it from another maze" {
  saved = forged(:garden, [], 5)
  expect opened(saved) is not none
  expect opened(Save { ..saved, fingerprint: saved.fingerprint ^ 1 }) is none
  expect opened(Save { ..saved, scene: :cascade }) is none
}

test "a save is refused if it has an edit beyond the slider's end, two at once, or one that's garbled" {
  saved = forged(:blank, [two_rooms], 0)
  expect opened(saved) is not none and opened(Save { ..saved, time: 0, end: 0 }) is none
  expect opened(Save { ..saved, batches: saved.batches + saved.batches }) is none
  expect opened(Save { ..saved, batches: [saved.batches[0][1..]] }) is none
}

test "a save is refused if its clock runs when nobody can move, even in what's rewound" {
  expect opened(forged(:blank, [two_rooms], 1)) is none
  expect opened(Save { ..forged(:cascade, [], 18), time: 0 }) is not none
  expect opened(Save { ..forged(:cascade, [], 19), time: 0 }) is none
}

test "a save is refused if it pours or weaves as no tool can" {
  half = Edit.pour(at(0, 0), 100_000)
  expect opened(forged(:blank, [two_rooms, half, half], 1)) is not none
  expect opened(forged(:blank, [two_rooms, half, half, half], 1)) is none
  for count in [0, 200_001, 300_000] {
    expect opened(forged(:blank, [two_rooms, :pour(at(0, 0), count)], 0)) is none
  }

  expect opened(forged(:blank, [:weave(List.filled_by(26, k => at(k, 0)))], 0)) is none
}

test "a save is refused if it has over 64,000 exits" {
  set_time_limit(2m)
  var edits = List<Edit>()
  for one in 0..260 {
    for other in 0..one { edits.push(:corridor(at(one, 0), at(other, 0))) }
  }

  expect opened(forged(:blank, edits[..32_000], 0)) is not none
  expect opened(forged(:blank, edits[..32_001], 0)) is none
}

test "a save that would take years to open does a frame's work at a time" {
  saved = forged(:rose, [], Size.largest())
  var opening = Opening.of(saved.to_file()) else panic("it was refused")
  expect opening.run(0.25) and opening.timeline.end == 13 and opening.percent_to_show() is none
  expect opening.run(0.25) and opening.timeline.end == 26 and opening.percent_to_show() == 0
}

test "whatever a file holds, it's refused or opens within the limits" (
  edits: List<Edit>,
  steps: u8,
) {
  timeline = opened(forged(:garden, edits, steps)) else return
  maze = timeline.present.maze
  expect timeline.end == edits.size + steps
  expect maze.rooms.size <= most_rooms and maze.walkers.size <= most_walkers
}
