import ./rules/place { Place }
import ./rules/samples { OneOfSix, row_of }

const entrance = Place { x: 0, y: 0 }

fn with_crowd(count: Size) -> Player {
  var state = State(row_of(5))
  state.apply(:pour(entrance, count))
  Player(state)
}

fn run_until_paused(edit player: Player, steps: F64) {
  for _ in 0..1000 { player.run(steps) }
  expect player.motion == :paused and player.jumping_to is none
}

test "a rewind passes through the same instants, and stops at the start" {
  var player = with_crowd(9), seen = List<(State, F64)>()
  player.run(0.125)
  for _ in 0..20 {
    seen.push((player.state(), player.progress))
    player.run(0.75)
  }

  player.rewind()
  for instant in reverse seen {
    player.run(0.75)
    expect (player.state(), player.progress) == instant
  }

  run_until_paused(edit player, 0.75)
  expect player.state() == with_crowd(9).state()
}

test "single steps stop by themselves, and undo and redo an edit" {
  var player = with_crowd(9)
  player.step_forward()
  run_until_paused(edit player, each(0.3, 50.0))
  expect player.state().steps == 1 and player.progress == 1.0

  player.apply(:clear_walkers)
  player.step_back()
  run_until_paused(edit player, 0.3)
  expect player.state().steps == 1 and player.state().maze.walkers.size == 9

  player.step_forward()
  run_until_paused(edit player, 0.3)
  expect player.state().steps == 1 and player.state().maze.walkers.is_empty()
}

test "three quick presses of a step button make three steps" {
  var player = with_crowd(9)
  player.run(10.0)
  is_back = each(true, false)
  for _ in 0..3 {
    if is_back { player.step_back() } else { player.step_forward() }
    player.run(0.25)
  }

  run_until_paused(edit player, 0.25)
  expect player.timeline.time == (if is_back { 7 } else { 13 })
}

// A press, and how many tenths of a step go by before the next.
data Press { is_back: Bool, tenths: u8 where it < 15 }

test "every press of a step button counts, however they're timed" (
  start: OneOfSix,
  presses: List<Press>,
) {
  var player = with_crowd(9), expected = Int(start)
  player.run(F64(start))
  player.pause()
  for press in presses {
    if press.is_back { player.step_back() } else { player.step_forward() }
    expected = max(expected + (if press.is_back { -1 } else { 1 }), 0)
    player.run(F64(press.tenths) / 10.0)
  }

  run_until_paused(edit player, 0.3)
  expect player.timeline.time == expected and player.progress == 1.0
}

test "a held step key leaves no queue, and nor do steps that nobody can take" {
  var player = with_crowd(9)
  for _ in 0..60 {
    player.step_forward()
    for _ in 0..2 { player.run(1.0 / 60.0) }
  }

  expect player.timeline.time >= 59
  run_until_paused(edit player, 0.1)
  player.apply(:clear_walkers)
  end = player.timeline.time
  for _ in 0..3 { player.step_forward() }
  player.run(0.1)
  player.step_back()
  run_until_paused(edit player, 0.1)
  expect player.timeline.time == end - 1
}

test "an edit stops a rewind or a jump" {
  var player = with_crowd(9)
  player.run(5.0)
  if each(true, false) { player.rewind() } else { player.jump(2) }
  player.apply(:turn(entrance))
  expect player.motion == :paused and player.jumping_to is none
}

test "a whole crowd is rewound, and jumps, over many frames" {
  var player = with_crowd(100_000)
  player.run(1000.0)
  expect player.state().steps == 3

  early = copy player.state()
  for _ in 0..30 { player.run(1000.0) }
  player.rewind()
  run_until_paused(edit player, 2.0)
  expect player.state() == with_crowd(100_000).state()

  player.jump(3)
  run_until_paused(edit player, 2.0)
  expect player.state() == early
}

// It's still at the start, though the slider already shows time 19 of 21.
fn partway_through_a_jump() -> Player {
  var player = with_crowd(100_000)
  for _ in 0..21 { player.run(1.0) }
  player.jump(0)
  player.run(1.0)
  player.jump(19)
  player.run(1.0)
  expect player.timeline.time == 0
  player
}

test "the scissors don't cut off the time that a jump is still heading for" {
  var player = partway_through_a_jump()
  player.forget_future()
  run_until_paused(edit player, 1.0)
  expect player.timeline.time == 19
}

test "playing, pausing, rewinding and stepping go on from where a jump is heading" {
  var player = partway_through_a_jump()
  (control, expected) = each(("play", 21), ("pause", 19), ("rewind", 18), ("on", 20), ("back", 18))
  match control {
    "play" => player.play()
    "pause" => player.pause()
    "rewind" => player.rewind()
    "on" => player.step_forward()
    else => player.step_back()
  }

  for _ in 0..10 { player.run(0.0) }
  expect player.timeline.time == 19
  player.run(1.5)
  expect player.timeline.time == expected
}

test "a rewind in uneven frames gets to the start of a run that has outgrown its checkpoints" {
  set_time_limit(2m)

  // A frame at top speed is an eighth of the way to the next checkpoint, so this asks for 200.
  var player = with_crowd(9), album = List<State>()
  for _ in 0..1600 {
    album.push(player.state())
    player.run(1000.0)
  }

  for frame in [799, 7, 1599, 403, 1202] {
    player.jump(album[frame].steps)
    for _ in 0..12 { player.run(1.0) }
    expect player.motion == :paused and player.state() == album[frame]
  }

  player.rewind()
  for frame in 0..8000 { player.run([1000.0, 0.3, 450.0][frame % 3]) }
  expect player.motion == :paused and player.state() == album[0]
}
