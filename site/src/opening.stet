// Brings a save back by playing the whole of it again, a frame's worth at a time. Anyone can write
// a file, so each event is checked before it's played.
import ./effort
import ./pen
import ./rules/counter { count_one }
import ./rules/state { Edit, State }
import ./rules/timeline { Timeline }
import ./save { Save, fingerprint_of }

// Every checkpoint has a copy of every exit, so a file with far more could use up the memory. This
// is 16 for each room of a full maze, which is all that straight strokes over a weave can make.
const most_exits = 64_000

// Progress is shown after this long, so that it's in sight by half a second.
const seconds_unseen = 0.45

pub type Opening {
  pub readonly save: Save,
  pub readonly timeline: Timeline,
  pub readonly is_ready: Bool = false,
  batches_read: Size = 0,
  seconds: F64 = 0.0,
}
  claim @timeline.end <= @save.end and @batches_read <= @save.batches.size
  claim @timeline.end == 0 or @batches_read == @save.batches.size
  // If the page wrote these batches, the timeline comes to have just the edits that it wrote.
  claim every written: Map<Size, Edit> {
    if save.hold(@save.batches, written) {
      save.is_part_of(@timeline.edits, written)
        and every batch in @save.batches[..@batches_read] { has_planned(@timeline, batch, written) }
    }
  }
  claim if @is_ready { @batches_read == @save.batches.size }
  claim if @is_ready { @timeline.end == @save.end and @timeline.time == @save.time }

spec fn has_planned(timeline: Timeline, batch: [u8], written: Map<Size, Edit>) -> Bool {
  every time, change in written {
    if save.is_in(batch, time, change) { timeline.edits.get(time) == change }
  }
}

// Returns none if the file is refused at sight.
pub fn Opening.of(file: [u8]) -> Opening? {
  claim if result is some(opening) {
    save.from_file(file) == opening.save
      and fingerprint_of(opening.timeline.start()) == opening.save.fingerprint
  }

  saved = try save.from_file(file)
  start = saved.scene.start()
  if fingerprint_of(start) != saved.fingerprint { return none }
  Opening { save: saved, timeline: Timeline(start) }
}

pub fn Opening.into_timeline(take self) -> Timeline {
  proved require @is_ready
  claim identical(result, @timeline)
  claim every written: Map<Size, Edit> {
    if save.hold(@save.batches, written) { result.edits == written }
  }

  take @timeline
}

// How far it has got, once it has taken long enough to be worth showing.
pub fn Opening.percent_to_show(self) -> Int? {
  if @is_ready or @seconds < seconds_unseen { return none }
  Int(i128(@timeline.end) * 99 / max(@save.end, 1))
}

// Does a frame's work. `seconds` is the time since the last. Returns false if the save turns out to
// have something that the page could never have done.
pub fn Opening.run(edit self, seconds: F64) -> Bool {
  claim never panics except [count_one]
  claim terminates
  claim @save == old @save and identical(@timeline.start(), (old @timeline).start())

  @seconds += seconds
  var spent = 0
  while @batches_read < @save.batches.size {
    if spent >= effort.for_opening { return true }
    batch = @save.batches[@batches_read]
    if not plan_edits(edit @timeline, batch, @save.end) { return false }
    spent += effort.of_reading(batch)
    @batches_read += 1
  }

  while spent < effort.for_opening and @timeline.end < @save.end {
    spent += (play_event(edit @timeline) else return false)
  }

  // The last stretch is a jump back to the saved time.
  if @timeline.end == @save.end {
    @is_ready =
      @timeline.time == @save.time or @timeline.go_to(@save.time, effort.for_jumping_to_saved_time)
  }

  true
}

fn plan_edits(edit timeline: Timeline, batch: [u8], end: Size) -> Bool {
  proved require timeline.end == 0
  claim timeline.end == 0 and identical(timeline.start(), (old timeline).start())
  claim save.is_part_of(old timeline.edits, timeline.edits)
  claim every written: Map<Size, Edit> {
    if save.has_only(batch, written) and save.is_part_of(old timeline.edits, written) {
      save.is_part_of(timeline.edits, written)
        and (not result or has_planned(timeline, batch, written))
    }
  }

  edits = save.edits_in(batch) else return false
  for time, change in edits {
    if time >= end or timeline.has_edit_at(time) { return false }
    timeline.plan(time, change)
  }

  true
}

// Returns roughly the most that the event can have cost, or none if it's refused.
fn play_event(edit timeline: Timeline) -> Int? {
  claim identical(timeline.edits, old timeline.edits) and timeline.end <= old timeline.end + 1

  change = copy timeline.edits.get(timeline.time) else {
    // The clock stops once nobody can move.
    if timeline.present.is_at_rest() { return none }
    timeline.advance()
    return effort.of_saved_step(timeline.present.maze)
  }

  if not pen.is_within_reach(change, timeline.present.maze) { return none }
  timeline.advance()
  exits = timeline.present.maze.rooms.sum(room => room.exits.size)
  if exits > most_exits { return none }
  effort.of_saved_edit(change, timeline.present, exits)
}
