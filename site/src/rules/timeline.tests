import ./place { Place, pace }
import ./samples { row_of, tangle, Corridor, OneOfSix }

type Move =
  | run(OneOfSix)
  | back(u8)
  | save
  | draw(Corridor)
  | cut(Corridor)
  | erase(OneOfSix)
  | turn(OneOfSix)
  | pour(OneOfSix, u8)
  | release(OneOfSix)

fn place(k: OneOfSix) -> Place { Place { x: Int(k) % 3 * pace, y: Int(k) / 3 * pace } }

fn edit_for(move: Move) -> Edit? {
  match move {
    :draw(way) => :one_way(place(way.from), place(way.to))
    :cut(way) => :cut(place(way.from), place(way.to))
    :erase(room) => :erase(place(room))
    :turn(room) => :turn(place(room))
    :pour(room, count) => :pour(place(room), count)
    :release(room) => :release(place(room))
    else => none
  }
}

// With no effort to spare, each try gets just one event further.
fn creep_to(edit timeline: Timeline, time: Size) {
  for _ in 0..=time {
    if timeline.go_to(time, 0) { return }
  }

  panic("it never arrived")
}

test "a timeline agrees with a copy of every moment" (
  corridors: List<Corridor>,
  moves: List<Move>,
) {
  var timeline = Timeline(State(tangle(corridors)))
  var album: List<State> = [timeline.present]
  for move in moves {
    if edit_for(move) is some(change) {
      album.truncate(timeline.time + 1)
      timeline.apply(change)
      album.push(timeline.present)
    }

    match move {
      :run(count) => for _ in 0..count {
        timeline.advance()
        if timeline.time == album.size { album.push(timeline.present) }
      }
      :back(time) => creep_to(edit timeline, Int(time) % album.size)
      :save => timeline.prepare(timeline.time, 1000)
      else => {}
    }

    expect timeline.present == album[timeline.time] and timeline.end == album.size - 1
  }

  for time, state in reverse album {
    expect timeline.go_to(time, 1_000_000_000)
    expect timeline.present == state
  }
}

test "an edit after a rewind drops the edits that were rewound" {
  var timeline = Timeline(State(row_of(3)))
  timeline.advance()
  timeline.apply(:pour(place(0), 7))
  creep_to(edit timeline, 0)
  timeline.apply(:pour(place(1), 2))
  timeline.advance()
  expect timeline.present.maze.walkers == [0, 2]
}

test "a long run keeps few checkpoints, well spread, and still goes back to its start" {
  var timeline = Timeline(State(row_of(3)))
  timeline.apply(:pour(place(0), 7))
  for _ in 0..2000 {
    timeline.advance()
    timeline.prepare(timeline.time, 100_000)
  }

  expect timeline.checkpoints.size == 96
  for time in 0..2000 { expect time - timeline.checkpoint_for(time).time < 80 }
  creep_to(edit timeline, 0)
  expect timeline.present == State(row_of(3))
}

// A door is turned by hand at every tenth event, so that each replay has edits to make again.
fn scripted_edit(time: Size) -> Edit? {
  if time % 10 == 0 { :turn(place(OneOfSix(time / 10 % 3))) } else { none }
}

fn seven_in_a_row() -> State {
  var state = State(row_of(3))
  state.apply(:pour(place(0), 7))
  state
}

test "a far jump crosses a wide gap a frame at a time, with all 96 checkpoints in use" {
  set_time_limit(2m)
  var timeline = Timeline(seven_in_a_row())
  for time in 0..200_000 {
    if scripted_edit(time) is some(change) { timeline.apply(change) } else { timeline.advance() }
  }

  // The far end of every gap, and what a state that knows nothing of timelines is like there.
  expect timeline.checkpoints.size == 96
  goals = timeline.checkpoints[1..].map(saved => Size(saved.time - 1))
  var state = seven_in_a_row(), album = Map<Size, State>()
  for time in 0..200_000 {
    if time == goals.get(album.size) { album[time] = state }
    if scripted_edit(time) is some(change) { state.apply(change) } else { state.step() }
  }

  var longest = 0
  for k in 0..95 {
    goal = goals[k * 37 % 95]
    (from, gap) = (timeline.time, goal - timeline.checkpoint_for(goal).time)
    var frames = 1
    while not timeline.go_to(goal, 250_000) {
      // That effort pays for between 100 and 110 of these events.
      expect frames * 100 < gap
      expect timeline.time == from and timeline.checkpoints.size == 96
      frames += 1
    }

    expect frames * 110 >= gap and timeline.present == album.get(goal)
    longest = max(longest, frames)
  }

  expect longest > 30
}
