// Running the maze backward.
//
// A room doesn't know which way each of its visitors came in, so a step can't be undone from the
// maze alone. But nothing is left to chance, so any moment can be worked out again from an earlier
// one. A timeline keeps every edit and a few checkpoints, and can go back to its very start.
import ./counter { count_one }
import ./state { Edit, State }

const most_checkpoints = 96
const effort_between_checkpoints = 2_000_000

data Checkpoint { time: Size, state: State }

// Time counts events, each of which is an edit if `edits` has one for it, and otherwise a step.
// `end` is the latest time that's been reached.
//
// `lived` has the state as it really was at each time. It's only for proofs, and takes no memory.
pub type Timeline {
  pub readonly present: State,
  pub readonly time: Size = 0,
  pub readonly end: Size = 0,
  pub readonly lived: ProofOnly<List<State>>,
  pub readonly edits: Map<Size, Edit> = Map(),
  checkpoints: List<Checkpoint>,
  unsaved_effort: Int = 0,
}
  claim @time <= @end and @lived.size == @end + 1 and identical(@present, @lived[@time])
  claim every t in 0..@end { leads_to(@lived[t], @edits.get(t), @lived[t + 1]) }
  claim every saved in @checkpoints {
    saved.time <= @end and identical(saved.state, @lived[saved.time])
  }
  // The start is always kept, so every time has a checkpoint at or before it.
  claim 1 <= @checkpoints.size <= most_checkpoints and @checkpoints[0].time == 0
  claim are_in_order(@checkpoints)
  claim 0 <= @unsaved_effort < effort_between_checkpoints

spec fn are_in_order(checkpoints: [Checkpoint]) -> Bool {
  every later in 0..checkpoints.size {
    every earlier in 0..later { checkpoints[earlier].time < checkpoints[later].time }
  }
}

fn after_event(take state: State, change: read Edit?) -> State {
  if change is some(made) { state.apply(made) } else { state.step() }
  state
}

pub spec fn leads_to(earlier: State, change: Edit?, later: State) -> Bool {
  if after_event(earlier, change) returns next { identical(next, later) }
}

pub fn Timeline.new(start: State) -> Timeline {
  claim identical(result.lived, [start])

  Timeline {
    present: start,
    lived: proof_only([start]),
    checkpoints: [Checkpoint { time: 0, state: start }],
  }
}

pub fn Timeline.start(self) -> read State {
  claim identical(result, @lived[0])

  @checkpoints[0].state
}

pub fn Timeline.has_edit_at(self, time: Size) -> Bool { @edits.has(time) }

// How many of the events before this time are steps.
pub fn Timeline.steps_before(self, time: Size) -> Size {
  time - @edits.count((made, _) => made < time)
}

// Whether the event that led to this time was a drawing edit.
pub fn Timeline.follows_drawing(self, time: Size) -> Bool {
  time > 0 and @edits.get(time - 1) is some(change) and change.is_drawing()
}

// The earliest time that can be gone back to from this one without taking back a drawing edit.
pub fn Timeline.end_of_drawing(self, before: Size) -> Size {
  claim result <= before and (result == 0 or @follows_drawing(result))
  claim every time in result + 1..=before { not @follows_drawing(time) }

  var latest: Size = 0
  for time, change in @edits {
    invariant every seen, made in @edits {
      _rest.has(seen) or not (latest <= seen < before and made.is_drawing())
    }

    if latest <= time < before and change.is_drawing() { latest = time + 1 }
  }

  latest
}

// How many drawing edits would be forgotten with the future.
pub fn Timeline.drawing_edits_ahead(self) -> Size {
  @edits.count((time, change) => time >= @time and change.is_drawing())
}

// After a rewind, this goes over the same ground, edits and all.
pub fn Timeline.advance(edit self) {
  claim never panics except [count_one]
  claim @time == old @time + 1 and @end == max(old @end, @time) and identical(@edits, old @edits)
  claim if not (old self).has_edit_at(old @time) { @present.has_stepped(old @present) }
  claim every t in 0..=old @end { identical(@lived[t], (old @lived)[t]) }

  @present = after_event(@present, @edits.get(@time))
  if @time == @end {
    count_one(edit @end)
    @lived = proof_only(@lived + [@present])
  }

  @time += 1
  @keep_present_if_due(@has_edit_at(@time - 1))
}

// An edit starts a new future, in place of any that was rewound.
pub fn Timeline.apply(edit self, change: Edit) {
  claim never panics except [count_one]
  claim @time == old @time + 1 and @end == @time
  claim leads_to(old @present, change, @present) and @has_no_edits_ahead()
  claim @present.edits == old @present.edits + 1 and @present.steps == old @present.steps
  claim every t in 0..=old @time { identical(@lived[t], (old @lived)[t]) }

  @forget_future()
  @edits[@time] = change
  @advance()
}

// Has an edit be made when its time is first reached.
pub fn Timeline.plan(edit self, time: Size, take change: Edit) {
  proved require time >= @end

  @edits[time] = change
}

spec fn Timeline.has_no_edits_ahead(self) -> Bool {
  every time, _ in @edits { time < @time }
}

pub fn Timeline.forget_future(edit self) {
  claim @time == old @time and @end == @time and @has_no_edits_ahead()
  claim every t in 0..=@time { identical(@lived[t], (old @lived)[t]) }

  now = @time
  @checkpoints.retain(saved => saved.time <= now)
  @edits.retain((time, _) => time < now)
  @lived = proof_only(@lived[..now + 1])
  @end = now
}

pub spec fn Timeline.has_history_of(self, other: Timeline) -> Bool {
  identical(@lived, other.lived) and identical(@edits, other.edits)
}

// Whether every time up to this one can still be gone back to, and is as it was.
pub spec fn Timeline.has_kept(self, was: Timeline, until: Size) -> Bool {
  until <= @end
    and until <= was.end
    and (every t in 0..=until { identical(@lived[t], was.lived[t]) })
    and every time, change in was.edits { time >= until or @edits.get(time) == change }
}

// How many of the drawing edits in `was` are no longer here to be played again.
pub spec fn Timeline.drawing_edits_lost(self, was: Timeline) -> Int {
  was.edits.count((time, change) => change.is_drawing() and @edits.get(time) != change)
}

pub proof fn loses_only_what_was_ahead(now: Timeline, was: Timeline) {
  claim if identical(now, was) { now.drawing_edits_lost(was) == 0 }
  claim if now.has_kept(was, was.time) { now.drawing_edits_lost(was) <= was.drawing_edits_ahead() }
}

// This is why a save needs only a start and the edits. It leaves out an event that would panic.
pub proof fn has_one_past(one: Timeline, other: Timeline, time: Size) {
  require identical(one.start(), other.start()) and one.edits == other.edits
  require time <= one.end and time <= other.end
  require every t in 0..time { after_event(one.lived[t], one.edits.get(t)) returns _ }
  claim identical(one.lived[time], other.lived[time])

  if time > 0 { has_one_past(one, other, time - 1) }
}

// How many events would have to be played again to get to this time.
pub spec fn Timeline.distance_to(self, time: Size) -> Int {
  claim 0 <= result <= time

  time - @checkpoint_for(time).time
}

// Goes to any time that's been reached, and every door, count and walker is then as it was. If
// that takes more than `effort`, this stays put and returns false, but the next try has less to do.
pub fn Timeline.go_to(edit self, time: Size, effort: Size) -> Bool {
  require time <= @end
  claim @time == (if result { time } else { old @time })
  claim identical(@present, (old @lived)[@time]) and @has_history_of(old self)

  // Every try ends, and either arrives or gets nearer. So to keep trying is to arrive.
  claim terminates
  claim never panics except [count_one]
  claim result or @distance_to(time) < (old self).distance_to(time)

  reached = @replay(time, effort)
  if reached.time < time {
    @keep(reached)
    return false
  }

  (@present, @time) = (take reached.state, time)
  true
}

// Does some of the work of going to this time, ahead of need.
pub fn Timeline.prepare(edit self, time: Size, effort: Size) {
  require time <= @end
  claim @time == old @time and @has_history_of(old self)

  if @checkpoint_for(time).time < time { @keep(@replay(time, effort)) }
}

// Plays from the latest checkpoint toward `time`, until the effort is spent.
fn Timeline.replay(self, time: Size, effort: Size) -> Checkpoint {
  require time <= @end
  claim result.time <= time and identical(result.state, @lived[result.time])
  claim result.time == time or result.time > @checkpoint_for(time).time

  saved = @checkpoint_for(time)
  var state = copy saved.state, reached = saved.time, spent = 0
  while reached < time and spent <= effort {
    // The same event in the same state has the same result, so a replay never leaves the past.
    invariant reached <= time and identical(state, @lived[reached])

    state = after_event(state, @edits.get(reached))
    spent += effort_of(state, @has_edit_at(reached))
    reached += 1
  }

  Checkpoint { time: reached, state }
}

// ## Checkpoints, which only change how long it takes to go somewhere

// Roughly what an event costs, where moving one walker of a crowd costs 1.
pub fn effort_of(state: State, is_edit: Bool) -> Int {
  state.maze.walkers.size + (if is_edit { 20_000 } else { 400 })
}

fn Timeline.checkpoint_for(self, time: Size) -> read Checkpoint {
  claim result.time <= time
  claim every saved in @checkpoints { saved.time <= result.time or saved.time > time }

  @checkpoints.last_where(saved => saved.time <= time) else never
}

fn Timeline.keep_present_if_due(edit self, is_edit: Bool) {
  claim @time == old @time and identical(@lived, old @lived)

  @unsaved_effort += effort_of(@present, is_edit)
  if @unsaved_effort < effort_between_checkpoints { return }
  @unsaved_effort = 0
  @keep(Checkpoint { time: @time, state: @present })
}

fn Timeline.keep(edit self, take saved: Checkpoint) {
  proved require saved.time <= @end and identical(saved.state, @lived[saved.time])
  claim @time == old @time and identical(@lived, old @lived)
  claim any kept in @checkpoints { kept.time == saved.time }

  time = saved.time
  if @checkpoint_for(time).time == time { return }
  if @checkpoints.size == most_checkpoints {
    _ = @checkpoints.remove(least_useful(@checkpoints, time))
  }

  @checkpoints.insert(@checkpoints.count(other => other.time < time), saved)
}

// The checkpoint that would leave the smallest gap, where a gap far from `focus` counts for less.
fn least_useful(checkpoints: [Checkpoint], focus: Size) -> Size {
  require checkpoints.size > 2
  claim 0 < result < checkpoints.size - 1

  inner = List.filled_by(checkpoints.size - 2, k => k + 1)
  least = inner.min_by(k => {
    gap = checkpoints[k + 1].time - checkpoints[k - 1].time
    i128(gap) * 1000 / ((checkpoints[k].time - focus).abs().isqrt() + 1)
  })

  least else never
}
