// The rooms, the corridors between them, and the walkers.
import ./place { Place }
import ./room { Room, RoomId, Spin, most_rooms, notch_after, renumbered }

pub const most_walkers = 200_000

// A walker is known by its position in `walkers`, which has the room whose door it will use next.
pub type Maze { pub readonly rooms: List<Room> = [], pub readonly walkers: List<RoomId> = [] }
  claim @rooms.size <= most_rooms and @walkers.size <= most_walkers
  // No walker is outside the maze, and no corridor leads out of it.
  claim every at in @walkers { at < @rooms.size }
  claim every room in @rooms {
    every exit in room.exits { exit.to < @rooms.size }
  }

pub fn Maze.new() -> Maze { Maze {} }

// Where a door points once this many more visitors have passed.
pub spec fn door_after(room: Room, visitors: Int) -> Int {
  decreases visitors
  claim 0 <= result < max(room.exits.size, 1)

  if visitors <= 0 {
    room.door
  } else {
    notch_after(door_after(room, visitors - 1), room.exits.size)
  }
}

// Where a walker in room `at` goes, if this many are ahead of it. In a dead end, it stays.
pub spec fn destination(rooms: [Room], at: RoomId, ahead: Int) -> RoomId {
  require at < rooms.size

  if rooms[at].exits.is_empty() { at } else { rooms[at].exits[door_after(rooms[at], ahead)].to }
}

// Each walker in turn goes through one door.
pub fn Maze.step(edit self) {
  claim @walkers.size == old @walkers.size and @rooms.size == old @rooms.size
  claim every k, at in old @walkers {
    @walkers[k] == destination(old @rooms, at, (old @walkers)[..k].count(other => other == at))
  }

  claim every id, room in old @rooms {
    @rooms[id].door == door_after(room, (old @walkers).count(at => at == id))
  }

  claim every id, room in old @rooms { @rooms[id].is_joined_like(room) }

  // Every walker that leaves a room is counted.
  claim every id, room in old @rooms {
    room.exits.is_empty()
      or @rooms[id].total_sent() == room.total_sent() + (old @walkers).count(at => at == id)
  }

  for walker in 0..@walkers.size {
    invariant every k, at in (old @walkers)[..walker] {
      @walkers[k] == destination(old @rooms, at, (old @walkers)[..k].count(other => other == at))
    }

    invariant every id, room in old @rooms {
      @rooms[id].door == door_after(room, (old @walkers)[..walker].count(at => at == id))
    }

    edit room = @rooms[@walkers[walker]]
    if not room.exits.is_empty() { @walkers[walker] = room.send() }
  }
}

pub fn Maze.nearest_room(self, to: Place, except: RoomId? = none) -> RoomId? {
  claim if result is some(id) { id < @rooms.size and id != except }

  var nearest: RoomId? = none, least = 0
  for id, room in @rooms {
    distance = room.place.distance_squared(to)
    if RoomId(id) != except and (nearest is none or distance < least) {
      (nearest, least) = (RoomId(id), distance)
    }
  }

  nearest
}

// ## Edits

// Returns none if the maze is full.
pub fn Maze.add_room(edit self, place: Place, spin: Spin = :clockwise) -> RoomId? {
  claim @walkers == old @walkers

  if @rooms.size == most_rooms { return none }
  @rooms.push(Room(place, spin))
  RoomId(@rooms.size - 1)
}

// Opens a corridor that goes one way.
pub fn Maze.open(edit self, from: RoomId, to: RoomId) {
  claim @walkers == old @walkers

  toward = @rooms[to].place
  if from != to { @rooms[from].open_exit(to, toward) }
}

pub fn Maze.close(edit self, from: RoomId, to: RoomId) {
  claim @walkers == old @walkers

  @rooms[from].close_exit(to)
}

// Opens a corridor that goes both ways.
pub fn Maze.join(edit self, one: RoomId, other: RoomId) {
  @open(one, other)
  @open(other, one)
}

pub fn Maze.turn_door(edit self, id: RoomId) {
  claim @walkers == old @walkers

  @rooms[id].turn_by_hand()
}

// The room's walkers move to the nearest room. If it's the last one, it stays until they've gone.
pub fn Maze.remove_room(edit self, gone: RoomId) {
  claim @walkers.size == old @walkers.size

  refuge = @nearest_room(@rooms[gone].place, except: gone) else {
    if @walkers.is_empty() { @rooms.clear() }
    return
  }

  @walkers = @walkers.map(at => renumbered(if at == gone { refuge } else { at }, gone))
  _ = @rooms.remove(gone)
  for edit room in @rooms { room.forget(gone) }
}

// Pours in as many of them as there's room for.
pub fn Maze.pour(edit self, into: RoomId, count: Size) {
  require into < @rooms.size
  claim @walkers.size == min(old @walkers.size + count, most_walkers)
  claim every k, at in @walkers { at == ((old @walkers).get(k) else into) }

  @walkers.grow_by(min(count, most_walkers - @walkers.size), into)
}

pub fn Maze.clear_walkers(edit self) { @walkers = [] }
