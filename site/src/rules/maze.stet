// The rooms, the corridors between them, and the walkers.
import ./place { Place }
import ./room { Room, RoomId, Spin, most_rooms, notch_after, renumbered }

pub const most_walkers = 200_000

// A walker is known by its position in `walkers`, which has the room whose door it will use next.
pub type Maze { pub readonly rooms: List<Room> = [], pub readonly walkers: List<RoomId> = [] }
  claim @rooms.size <= most_rooms and @walkers.size <= most_walkers
  // No walker is outside the maze, and every corridor leads to another of its rooms.
  claim every at in @walkers { at < @rooms.size }
  claim every id, room in @rooms {
    every exit in room.exits { exit.to < @rooms.size and exit.to != id }
  }

pub fn Maze.new() -> Maze { Maze {} }

// Where a door points once this many more visitors have passed.
pub spec fn door_after(room: Room, visitors: Int) -> Int {
  decreases visitors
  claim 0 <= result < max(room.exits.size, 1)

  if visitors <= 0 {
    room.door
  } else {
    notch_after(door_after(room, visitors - 1), room.exits.size)
  }
}

// Where a walker in room `at` goes, if this many are ahead of it. In a dead end, it stays.
pub spec fn destination(rooms: [Room], at: RoomId, ahead: Int) -> RoomId {
  require at < rooms.size

  if rooms[at].exits.is_empty() { at } else { rooms[at].exits[door_after(rooms[at], ahead)].to }
}

// Whether this is `was` once each walker in turn has gone through one door.
pub spec fn Maze.has_stepped(self, was: Maze) -> Bool {
  @walkers.size == was.walkers.size
    and @rooms.size == was.rooms.size
    and (every k, at in was.walkers {
      @walkers[k] == destination(was.rooms, at, was.walkers[..k].count(other => other == at))
    })
    and every id, room in was.rooms {
      has_dealt(@rooms[id], room, was.walkers.count(at => at == id))
    }
}

// The door turns a notch for each visitor, and every one that leaves is counted.
spec fn has_dealt(room: Room, was: Room, visitors: Int) -> Bool {
  room.is_joined_like(was)
    and room.door == door_after(was, visitors)
    and (was.exits.is_empty() or room.total_sent() == was.total_sent() + visitors)
}

pub fn Maze.step(edit self) {
  claim @has_stepped(old self)

  for walker in 0..@walkers.size {
    // The walkers ahead of this one have gone through, and each has turned its door a notch.
    invariant every k, at in (old @walkers)[..walker] {
      @walkers[k] == destination(old @rooms, at, (old @walkers)[..k].count(other => other == at))
    }

    invariant every id, room in old @rooms {
      has_dealt(@rooms[id], room, (old @walkers)[..walker].count(at => at == id))
    }

    edit room = @rooms[@walkers[walker]]
    if not room.exits.is_empty() { @walkers[walker] = room.send() }
  }
}

// Of two rooms that are just as near, the earlier wins.
spec fn Maze.is_as_near(self, id: Int, other: Int, to: Place) -> Bool {
  require 0 <= id < @rooms.size and 0 <= other < @rooms.size

  lead = @rooms[other].place.distance_squared(to) - @rooms[id].place.distance_squared(to)
  lead > 0 or (lead == 0 and id <= other)
}

pub fn Maze.nearest_room(self, to: Place, except: RoomId? = none) -> RoomId? {
  claim if result is some(id) { id < @rooms.size and id != except }
  claim every other in 0..@rooms.size {
    RoomId(other) == except or (result is some(id) and @is_as_near(id, other, to))
  }

  var nearest: RoomId? = none, least = 0
  for id, room in @rooms {
    invariant if nearest is some(best) {
      best < id and least == @rooms[best].place.distance_squared(to)
    }

    distance = room.place.distance_squared(to)
    if RoomId(id) != except and (nearest is none or distance < least) {
      (nearest, least) = (RoomId(id), distance)
    }
  }

  nearest
}

// ## Edits

// Whether every walker is as it was, and so is every room but these, with its door and its counts.
spec fn Maze.differs_only_in(self, edited: [RoomId], was: Maze) -> Bool {
  @walkers == was.walkers
    and @rooms.size == was.rooms.size
    and every id, room in was.rooms { edited.has(RoomId(id)) or identical(@rooms[id], room) }
}

// Returns none if the maze is full.
pub fn Maze.add_room(edit self, place: Place, spin: Spin = :clockwise) -> RoomId? {
  claim @walkers == old @walkers
  claim (result is none) == (old @rooms.size == most_rooms)
  claim if result is some(id) {
    id == old @rooms.size and identical(@rooms, old @rooms + [Room(place, spin)])
  } else {
    identical(@rooms, old @rooms)
  }

  if @rooms.size == most_rooms { return none }
  @rooms.push(Room(place, spin))
  RoomId(@rooms.size - 1)
}

// Opens a corridor that goes one way.
pub fn Maze.open(edit self, from: RoomId, to: RoomId) {
  require from < @rooms.size and to < @rooms.size
  claim @differs_only_in([from], old self)
  claim if from == to {
    identical(self, old self)
  } else {
    @rooms[from].has_opened((old @rooms)[from], to)
  }

  toward = @rooms[to].place
  if from != to { @rooms[from].open_exit(to, toward) }
}

pub fn Maze.close(edit self, from: RoomId, to: RoomId) {
  require from < @rooms.size
  claim @differs_only_in([from], old self) and @rooms[from].has_closed((old @rooms)[from], to)

  @rooms[from].close_exit(to)
}

// Opens a corridor that goes both ways.
pub fn Maze.join(edit self, one: RoomId, other: RoomId) {
  require one < @rooms.size and other < @rooms.size
  claim @differs_only_in([one, other], old self)
  claim if one == other {
    identical(self, old self)
  } else {
    @rooms[one].has_opened((old @rooms)[one], other)
      and @rooms[other].has_opened((old @rooms)[other], one)
  }

  @open(one, other)
  @open(other, one)
}

pub fn Maze.turn_door(edit self, id: RoomId) {
  require id < @rooms.size
  claim @differs_only_in([id], old self) and @rooms[id].has_turned((old @rooms)[id])

  @rooms[id].turn_by_hand()
}

// Whether this is `was` without the room `gone`. Its walkers move to the nearest room, and if it's
// the last one, it stays until they've gone.
pub spec fn Maze.has_removed(self, was: Maze, gone: RoomId) -> Bool {
  require gone < was.rooms.size

  refuge = was.nearest_room(was.rooms[gone].place, except: gone) else {
    return if was.walkers.is_empty() { identical(self, Maze()) } else { identical(self, was) }
  }

  @rooms.size == was.rooms.size - 1
    and @walkers.size == was.walkers.size
    and (every id, room in @rooms {
      room.has_forgotten(was.rooms[if id < gone { id } else { id + 1 }], gone)
    })
    and every k, at in was.walkers {
      @walkers[k] == renumbered(if at == gone { refuge } else { at }, gone)
    }
}

pub fn Maze.remove_room(edit self, gone: RoomId) {
  require gone < @rooms.size
  claim @walkers.size == old @walkers.size and @has_removed(old self, gone)

  refuge = @nearest_room(@rooms[gone].place, except: gone) else {
    if @walkers.is_empty() { @rooms.clear() }
    return
  }

  @walkers = @walkers.map(at => renumbered(if at == gone { refuge } else { at }, gone))
  _ = @rooms.remove(gone)
  for edit room in @rooms { room.forget(gone) }
}

// Pours in as many of them as there's room for.
pub fn Maze.pour(edit self, into: RoomId, count: Size) {
  require into < @rooms.size
  claim @walkers.size == min(old @walkers.size + count, most_walkers)
  claim every k, at in @walkers { at == ((old @walkers).get(k) else into) }
  claim identical(@rooms, old @rooms)

  @walkers.grow_by(min(count, most_walkers - @walkers.size), into)
}

pub fn Maze.clear_walkers(edit self) {
  claim @walkers.is_empty() and identical(@rooms, old @rooms)

  @walkers = []
}
