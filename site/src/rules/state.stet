// Everything that a rewind brings back, and the two things that can happen to it: a step or an
// edit.
import ./counter { count_one }
import ./maze { Maze, most_walkers }
import ./place { Place, pace }
import ./room { Room, RoomId, renumbered }
import ./tour { Watch }

// No room is made this close to another.
pub const elbow_room = pace * 3 / 4

// A woven room is joined to all those that are this close.
const weaving_reach = pace * 5 / 4

// An edit names a room by a place that's in it, so any edit makes sense in any maze.
pub type Edit =
  | room(Place)
  | corridor(from: Place, to: Place)
  | one_way(from: Place, to: Place)
  | weave(List<Place>)
  | erase(Place)
  | cut(from: Place, to: Place)
  | turn(Place)
  | pour(into: Place, count: Size)
  | release(Place)
  | clear_walkers

// A drawing edit is one that changes a room.
pub fn Edit.is_drawing(self) -> Bool { self is not :pour(_, _) | :release(_) | :clear_walkers }

// - `footprints` has where the walkers were before each of the last few steps, newest first.
// - `pours` has how many walkers came in each pour, which is how they get their colors.
pub type State {
  pub readonly maze: Maze,
  pub readonly watch: Watch? = none,
  footprints: List<List<RoomId>> = [],
  pub readonly pours: List<Int> = [],
  pub readonly steps: Size = 0,
  pub readonly edits: Size = 0,
}
  claim if @watch is some(watch) { watch.follows(@maze) }
  // The picture draws the walkers of each pour along their footprints, so it needs all of them.
  claim @pours.sum() == @maze.walkers.size
  claim every rooms in @footprints {
    rooms.size == @maze.walkers.size and every at in rooms { at < @maze.rooms.size }
  }

// Any walkers are left out, since they have to come by an edit.
pub fn State.new(take maze: Maze) -> State {
  maze.clear_walkers()
  State { maze }
}

// The length of the lone walker's tour, once that's known.
pub fn State.tour_length(self) -> Size? {
  claim if result is some(length) { tour.repeats_after(@maze, length) }

  // Standing still isn't a tour.
  claim if result is some(length) { length > 1 and not @is_trapped() }

  if @is_trapped() { none } else { @watch?.tour_length }
}

// Whether there's a lone walker, and it has no way out.
pub fn State.is_trapped(self) -> Bool {
  @maze.walkers.size == 1 and @maze.rooms[@maze.walkers[0]].exits.is_empty()
}

// Where the walkers were this many steps ago, or as long ago as is known.
pub fn State.walkers_before(self, steps_ago: Size) -> [RoomId] {
  known = min(steps_ago, @footprints.size)
  if known == 0 { @maze.walkers } else { @footprints[known - 1] }
}

// Whether more steps would show nothing new, since every walker has settled in a dead end.
pub fn State.is_at_rest(self) -> Bool {
  claim if result {
    every at in @maze.walkers { @maze.rooms[at].exits.is_empty() }
  }

  // However many there are, the clock stops once they've all stood in dead ends for two steps.
  claim result
    or @walkers_before(2) != @maze.walkers
    or any at in @maze.walkers { not @maze.rooms[at].exits.is_empty() }

  is_stuck = @walkers_before(2).all(at => @maze.rooms[at].exits.is_empty())
  is_stuck and @walkers_before(2) == @maze.walkers
}

pub fn State.is_searching(self) -> Bool {
  @watch is not none and @tour_length() is none and not @is_trapped()
}

// Whether the maze has moved on from `was` by exactly one step, and that step has been counted.
pub spec fn State.has_stepped(self, was: State) -> Bool {
  @maze.has_stepped(was.maze)
    and @steps == was.steps + 1
    and @edits == was.edits
    and @pours == was.pours
}

pub fn State.step(edit self) {
  claim never panics except [count_one]
  claim @has_stepped(old self)
  claim @maze.walkers.size == old @maze.walkers.size
  claim @walkers_before(1) == old @maze.walkers

  // Only an edit calls off a search, or takes back a tour.
  claim (@watch is none) == (old @watch is none)
  claim if (old self).tour_length() is some(length) { @tour_length() == length }

  if @tour_length() is some(length) {
    proof tour.never_gets_stuck(@maze, length)
  }

  // Two steps are enough to draw a crowd, but a lone walker has a long tail.
  @footprints.insert(0, copy @maze.walkers)
  @footprints.truncate(if @watch is none { 2 } else { 32 })
  if edit @watch is some(watch) { watch.step(edit @maze) } else { @maze.step() }
  count_one(edit @steps)
}

// Whether `change` is aimed at this room. Erasing renumbers the rooms, so it has a rule of its own.
spec fn is_aimed_at(change: Edit, maze: Maze, id: RoomId) -> Bool {
  require id < maze.rooms.size

  match change {
    :corridor(from, to) | :one_way(from, to) | :cut(from, to) => is_an_end(maze, id, from, to)
    :weave(places) => any place in places { maze.rooms[id].place.is_within(weaving_reach, place) }
    :turn(place) => room_at(maze, place) == id
    else => false
  }
}

spec fn is_an_end(maze: Maze, id: RoomId, from: Place, to: Place) -> Bool {
  room_at(maze, from) == id or room_at(maze, to) == id
}

// Whether a room has gained or lost an exit, or else is just as it was, with its door and counts.
spec fn is_rejoined_or_kept(room: Room, was: Room) -> Bool {
  identical(room, was)
    or (any exit in room.exits { not was.leads_to(exit.to) })
    or (any exit in was.exits { not room.leads_to(exit.to) })
}

spec fn has_only_gained_exits(room: Room, was: Room) -> Bool {
  (every exit in was.exits { room.leads_to(exit.to) })
    and (was.exits.is_empty() or room.exits.get(room.door)?.to == was.exits[was.door].to)
}

// Whether this is the room at `to`, and it leads to the one at `from`.
spec fn has_way_back(maze: Maze, id: RoomId, from: Place, to: Place) -> Bool {
  require id < maze.rooms.size

  room_at(maze, to) == id and room_at(maze, from) is some(start) and maze.rooms[id].leads_to(start)
}

// Whether `change` has done its job on the rooms that were there. This says nothing of new rooms.
spec fn has_taken_effect(change: Edit, maze: Maze, was: Maze) -> Bool {
  match change {
    :corridor(from, to) => is_open(maze, was, from, to) and is_open(maze, was, to, from)
    :one_way(from, to) => is_open(maze, was, from, to) and is_closed(maze, was, to, from)
    :cut(from, to) => is_closed(maze, was, from, to) and is_closed(maze, was, to, from)
    :turn(place) => if room_at(was, place) is some(id) { maze.rooms[id].has_turned(was.rooms[id]) }
    :pour(place, count) => is_poured(maze.walkers, was.walkers, room_at(was, place), count)
    :release(place) => is_poured(maze.walkers, [], room_at(was, place), 1)
    :clear_walkers => maze.walkers.is_empty()
    :room(_) | :weave(_) | :erase(_) => true
  }
}

spec fn is_open(maze: Maze, was: Maze, from: Place, to: Place) -> Bool {
  if room_at(was, from) is some(start) and room_at(was, to) is some(end) and start != end {
    maze.rooms[start].has_opened(was.rooms[start], end)
  }
}

spec fn is_closed(maze: Maze, was: Maze, from: Place, to: Place) -> Bool {
  if room_at(was, from) is some(start) and room_at(was, to) is some(end) {
    maze.rooms[start].has_closed(was.rooms[start], end)
  }
}

// The walkers that were there stay where they were, and as many as there's room for join them.
pub spec fn is_poured(walkers: [RoomId], were: [RoomId], room: RoomId?, count: Size) -> Bool {
  into = room else return walkers == were
  walkers.size == min(were.size + count, most_walkers)
    and every k, at in walkers { at == (were.get(k) else into) }
}

pub fn State.apply(edit self, change: Edit) {
  claim never panics except [count_one]
  claim has_taken_effect(change, @maze, old @maze)
  claim @steps == old @steps and @edits == old @edits + 1

  // Any edit starts the search for a lone walker's tour again.
  claim @tour_length() is none
    and @is_searching() == (@maze.walkers.size == 1 and not @is_trapped())

  // An edit leaves alone the door and the counts of every room that it isn't aimed at.
  claim if change is :erase(place) and room_at(old @maze, place) is some(gone) {
    @maze.has_removed(old @maze, gone)
  } else {
    @maze.rooms.size >= old @maze.rooms.size and every id, room in old @maze.rooms {
      is_aimed_at(change, old @maze, RoomId(id)) or identical(@maze.rooms[id], room)
    }
  }

  // Wherever it's aimed, drawing never disturbs a room whose exits it leaves as they were.
  claim if change is not :erase(_) | :turn(_) {
    every id, room in old @maze.rooms { is_rejoined_or_kept(@maze.rooms[id], room) }
  }

  // Drawing takes no corridor away and turns no door, even where it makes new rooms. But a one-way
  // corridor closes the way back.
  claim if change is not :erase(_) | :turn(_) | :cut(_, _) {
    every id, room in old @maze.rooms {
      (change is :one_way(from, to) and has_way_back(old @maze, RoomId(id), from, to))
        or has_only_gained_exits(@maze.rooms[id], room)
    }
  }

  // Bringing walkers in or sending them home changes no room.
  claim if change is :pour(_, _) | :release(_) | :clear_walkers {
    identical(@maze.rooms, old @maze.rooms)
  }

  // Only erasing a room moves a walker.
  claim if change is not :pour(_, _) | :release(_) | :clear_walkers | :erase(_) {
    @maze.walkers == old @maze.walkers
  }

  // Drawing and erasing never lose a walker, or make one.
  claim if change is not :pour(_, _) | :release(_) | :clear_walkers {
    @maze.walkers.size == old @maze.walkers.size
  }

  // What the watch has seen may not be true of the edited maze.
  @watch = none
  match change {
    :room(place) => _ = find_or_add_room(edit @maze, place)
    :corridor(from, to) => open_corridor(edit @maze, from, to, is_one_way: false)
    :one_way(from, to) => open_corridor(edit @maze, from, to, is_one_way: true)
    :weave(places) => weave(edit @maze, places)
    :erase(place) => @erase(place)
    :cut(from, to) => close_corridor(edit @maze, from, to)
    :turn(place) => if room_at(@maze, place) is some(id) { @maze.turn_door(id) }
    :pour(place, count) => @pour(place, count)
    :release(place) => {
      @clear_walkers()
      @pour(place, 1)
    }
    :clear_walkers => @clear_walkers()
  }

  if @maze.walkers.size == 1 { @watch = Watch(@maze) }
  count_one(edit @edits)
}

// The nearest room, unless every room is too far away.
pub fn room_at(maze: Maze, place: Place) -> RoomId? {
  claim (result is none) == every room in maze.rooms { not room.place.is_within(elbow_room, place) }
  claim if result is some(id) { id < maze.rooms.size and id == maze.nearest_room(place) }

  nearest = try maze.nearest_room(place)
  if maze.rooms[nearest].place.is_within(elbow_room, place) { nearest } else { none }
}

fn find_or_add_room(edit maze: Maze, place: Place) -> RoomId? {
  claim if result is some(id) { id < maze.rooms.size }

  if room_at(maze, place) is some(id) { id } else { maze.add_room(place) }
}

spec fn changes_only_ends(maze: Maze, was: Maze, from: Place, to: Place) -> Bool {
  maze.walkers == was.walkers
    and maze.rooms.size >= was.rooms.size
    and every id, room in was.rooms {
      if is_an_end(was, RoomId(id), from, to) {
        is_rejoined_or_kept(maze.rooms[id], room)
      } else {
        identical(maze.rooms[id], room)
      }
    }
}

// Each end is looked up just once, since a new room may be nearer to `from` than its own room is.
fn open_corridor(edit maze: Maze, from: Place, to: Place, is_one_way: Bool) {
  claim changes_only_ends(maze, old maze, from, to)
  claim is_open(maze, old maze, from, to)
  claim every id, room in old maze.rooms {
    (is_one_way and has_way_back(old maze, RoomId(id), from, to))
      or has_only_gained_exits(maze.rooms[id], room)
  }

  claim if is_one_way {
    is_closed(maze, old maze, to, from)
  } else {
    is_open(maze, old maze, to, from)
  }

  start = find_or_add_room(edit maze, from) else return
  end = find_or_add_room(edit maze, to) else return
  maze.open(start, end)
  if is_one_way { maze.close(end, start) } else { maze.open(end, start) }
}

fn close_corridor(edit maze: Maze, from: Place, to: Place) {
  claim changes_only_ends(maze, old maze, from, to)
  claim is_closed(maze, old maze, from, to) and is_closed(maze, old maze, to, from)

  start = room_at(maze, from) else return
  end = room_at(maze, to) else return
  maze.close(start, end)
  maze.close(end, start)
}

// Whether the only rooms that have changed are near these places, and now lead to a new room.
spec fn is_woven_from(maze: Maze, was: Maze, places: [Place]) -> Bool {
  maze.walkers == was.walkers
    and maze.rooms.size >= was.rooms.size
    and every id, room in was.rooms {
      identical(maze.rooms[id], room)
        or ((any place in places { room.place.is_within(weaving_reach, place) })
          and maze.rooms[id].place == room.place
          and has_only_gained_exits(maze.rooms[id], room)
          and any exit in maze.rooms[id].exits { exit.to >= was.rooms.size })
    }
}

fn weave(edit maze: Maze, places: [Place]) {
  claim is_woven_from(maze, old maze, places)

  for place in places { weave_room(edit maze, place) }
}

fn weave_room(edit maze: Maze, place: Place) {
  claim is_woven_from(maze, old maze, [place])

  if room_at(maze, place) is not none { return }
  added = maze.add_room(place) else return
  for other in 0..added {
    invariant is_woven_from(maze, old maze, [place]) and added < maze.rooms.size

    if maze.rooms[other].place.is_within(weaving_reach, place) { maze.join(added, other) }
  }
}

fn State.erase(edit self, place: Place) {
  proved require @watch is none
  claim @watch is none and @maze.walkers.size == old @maze.walkers.size
  claim if room_at(old @maze, place) is some(id) {
    @maze.has_removed(old @maze, id)
  } else {
    identical(@maze, old @maze)
  }

  gone = room_at(@maze, place) else return
  @maze.remove_room(gone)
  for edit rooms in @footprints { move_footprints(edit rooms, @maze, gone) }
}

// Those in the room that has gone move to where their walkers are now.
fn move_footprints(edit rooms: List<RoomId>, maze: Maze, gone: RoomId) {
  proved require rooms.size == maze.walkers.size and gone <= maze.rooms.size
  proved require every at in rooms { at <= maze.rooms.size }
  claim rooms.size == maze.walkers.size and every at in rooms { at < maze.rooms.size }

  for walker, edit at in rooms {
    at = if at == gone { maze.walkers[walker] } else { renumbered(at, gone) }
  }
}

fn State.pour(edit self, place: Place, count: Size) {
  proved require @watch is none

  into = room_at(@maze, place) else return
  before = @maze.walkers.size
  @maze.pour(into, count)
  poured = @maze.walkers.size - before
  @pours.push(poured)
  for edit rooms in @footprints { rooms.grow_by(poured, into) }
}

fn State.clear_walkers(edit self) {
  proved require @watch is none

  @maze.clear_walkers()
  (@footprints, @pours) = ([], [])
}
