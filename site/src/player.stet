// Plays a timeline in either direction, a frame at a time.
import ./effort
import ./rules/counter { count_one }
import ./rules/state { Edit, State }
import ./rules/timeline { Timeline, effort_of, leads_to }

// A rewind that has stopped short of a drawing edit is `paused_at_drawing`.
pub type Motion = paused | paused_at_drawing | playing | rewinding(to: Size) | stepping(to: Size)

pub fn Motion.is_paused(self) -> Bool { self is :paused | :paused_at_drawing }

// - `jumping_to` is a time to get to first, before the motion goes on from there.
// - `progress` is how much of the latest step has been shown, from 0 to 1.
pub type Player {
  pub readonly timeline: Timeline,
  pub readonly motion: Motion = :playing,
  pub readonly jumping_to: Size? = none,
  pub readonly progress: F64 = 1.0,
}
  claim if @jumping_to is some(to) { to <= @timeline.end }
  // A rewind only ever stops at the start, or where a second one would run on to the start.
  claim if @motion is :rewinding(to) {
    to <= (@jumping_to else @timeline.time) and (to == 0 or @timeline.follows_drawing(to))
  }
  claim if @motion == :paused_at_drawing {
    @jumping_to is none and @timeline.follows_drawing(@timeline.time)
  }

pub fn Player.new(start: State) -> Player { Player { timeline: Timeline(start) } }

pub fn Player.paused_in(take timeline: Timeline) -> Player { Player { timeline, motion: :paused } }

pub fn Player.state(self) -> read State { @timeline.present }

// The time on the slider, which a jump may take many frames to get to.
pub fn Player.chosen_time(self) -> Size {
  claim result <= @timeline.end

  @jumping_to else @timeline.time
}

// Whether a press of a step button has still to take effect. An edit, or a halt, would lose it.
pub fn Player.is_stepping(self) -> Bool { @motion is :stepping(_) }

pub fn Player.play(edit self) { @motion = :playing }
pub fn Player.pause(edit self) { @motion = :paused }
pub fn Player.step_forward(edit self) { @motion = :stepping(@time_after_steps() + 1) }
pub fn Player.step_back(edit self) { @motion = :stepping(max(@time_after_steps() - 1, 0)) }

// A rewind stops short of the latest drawing edit. One that begins there runs to the start.
pub fn Player.rewind(edit self) {
  if @motion is :rewinding(_) { return }
  from = @chosen_time()
  @motion =
    :rewinding(if @timeline.follows_drawing(from) { 0 } else { @timeline.end_of_drawing(from) })
}

// A step may be asked for before the last one has been shown.
fn Player.time_after_steps(self) -> Size {
  if @motion is :stepping(to) { to } else { @chosen_time() }
}

pub fn Player.jump(edit self, to: Size) {
  (@motion, @jumping_to) = (:paused, min(to, @timeline.end))
}

// Pauses at the maze that's in view, even if a jump is under way.
pub fn Player.halt(edit self) {
  proved require not @is_stepping()

  (@motion, @jumping_to) = (:paused, none)
}

// This does nothing during a jump, when the present isn't yet the time that was chosen.
pub fn Player.forget_future(edit self) {
  if @jumping_to is none { @timeline.forget_future() }
}

// An edit is made to the maze that's in view, so it ends a jump. It also stops a rewind, which
// would only undo it.
pub fn Player.apply(edit self, change: Edit) {
  proved require not @is_stepping()
  claim never panics except [count_one]
  claim leads_to((old self).state(), change, @state())
  claim @timeline.has_kept(old @timeline, old @timeline.time)
    and @timeline.time > old @timeline.time

  if @motion != :playing { @pause() }
  @jumping_to = none
  @timeline.apply(change)
}

spec fn Player.has_gone_back(self, was: Player, until: Size) -> Bool {
  until <= @timeline.time <= was.timeline.time and @motion.is_paused() == (@timeline.time == until)
}

// Moves on by this many steps, or by as many as there's time for in a frame.
pub fn Player.run(edit self, steps: F64) {
  claim never panics except [count_one]

  // No frame changes the past, so whatever time it shows is as that really was.
  claim @timeline.has_kept(old @timeline, old @timeline.end)

  // A jump comes first, and gets nearer in every frame until it arrives.
  claim if old @jumping_to is some(to) {
    @motion == old @motion
      and if @jumping_to is none {
        @timeline.time == to
      } else {
        @jumping_to == to
          and @timeline.time == old @timeline.time
          and @timeline.distance_to(to) < (old @timeline).distance_to(to)
      }
  }

  // After that, time only goes the way that was asked for, and no further, and a rewind doesn't
  // give up on the way.
  claim @motion.is_paused() or @motion == old @motion
  claim if old @jumping_to is none {
    @jumping_to is none and match old @motion {
      :paused | :paused_at_drawing => identical(self, old self)
      :playing => old @timeline.time <= @timeline.time
      :rewinding(to) => @has_gone_back(old self, to)
      :stepping(to) if to < old @timeline.time => @has_gone_back(old self, to)
      :stepping(to) => old @timeline.time <= @timeline.time <= to
    }
  }

  // Steps end only where they were heading, or where nobody is left to take them.
  claim if old @motion is :stepping(to) and not @is_stepping() {
    @timeline.time == to or @is_idle()
  }

  // The page is told of a pause at a drawing just when a rewind stops short of the start.
  claim (@motion == :paused_at_drawing) == match old @motion {
    :rewinding(_) => @motion.is_paused() and @timeline.time > 0
    else => old @motion == :paused_at_drawing
  }

  if @jumping_to is some(to) {
    if @timeline.go_to(to, effort.for_jumping) { @jumping_to = none }
    return
  }

  affordable = min(steps, F64(effort.for_playing) / F64(effort_of(@state(), false)))
  match @motion {
    :paused | :paused_at_drawing => {}
    :playing => @run_forward(affordable, none)
    :rewinding(to) => {
      @run_backward(affordable, to)
      if @timeline.time == to and to > 0 { @motion = :paused_at_drawing }
    }
    :stepping(to) => {
      // Steps that have piled up take a frame each, so that a held key doesn't leave a queue.
      pace = if (to - @timeline.time).abs() > 1 { max(affordable, 1.0) } else { affordable }
      if to < @timeline.time { @run_backward(pace, to) } else { @run_forward(pace, to) }
    }
  }
}

// In both directions, an edit gets a frame to itself, so a stroke is seen to be drawn or undrawn.
fn Player.run_forward(edit self, steps: F64, until: Size?) {
  proved require @jumping_to is none and @motion is :playing | :stepping(_)

  @progress += steps
  while @progress > 1.0 and @timeline.time != until and not @is_idle() {
    is_edit = @timeline.has_edit_at(@timeline.time)
    @timeline.advance()
    @progress = if is_edit { 1.0 } else { @progress - 1.0 }
  }

  if @progress > 1.0 and until is not none { @pause() }
  @progress = min(@progress, 1.0)
}

// Steps with nobody to take them would only have to be rewound.
fn Player.is_idle(self) -> Bool { @timeline.time == @timeline.end and @state().is_at_rest() }

fn Player.run_backward(edit self, steps: F64, until: Size) {
  proved require until <= @timeline.time and @jumping_to is none
  proved require @motion == :rewinding(until) or @motion == :stepping(until)
  spec goal = (old self).place_behind(steps, until).0
  claim @timeline.time == goal or @timeline.distance_to(goal) < (old @timeline).distance_to(goal)

  (time, progress) = @place_behind(steps, until)
  if time == @timeline.time {
    if time > until { @timeline.prepare(time - 1, effort.for_playing) }
  } else if not @timeline.go_to(time, effort.for_playing) {
    return
  }

  @progress = progress
  if time == until { @pause() }
}

// The time and the progress that are this many steps back, unless an edit or `until` comes first.
fn Player.place_behind(self, steps: F64, until: Size) -> (Size, F64) {
  var time = @timeline.time, progress = @progress - steps
  while time > until {
    if @timeline.has_edit_at(time - 1) {
      return (time - 1, if time == @timeline.time { @progress } else { 1.0 })
    }

    if progress >= 0.0 { return (time, progress) }
    time -= 1
    progress += 1.0
  }

  (time, 1.0)
}
