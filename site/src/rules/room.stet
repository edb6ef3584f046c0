// A room and its revolving door. Other modules can't write a room's fields, so nothing that they do
// can make a door unfair.
import ./counter { count_one }
import ./place { Place }

pub const most_rooms = 4000

// A room's position in its maze's list.
pub type RoomId = u16 where it < most_rooms

// `sent` counts the walkers that have left this way since the room was last edited.
pub data Exit { to: RoomId, bearing: Int, sent: Size = 0 }

pub table Spin     | sign: Int {
  clockwise        | 1
  counterclockwise | -1
}

// The exits are in the order that the door comes to them, and `door` is the one that the next
// visitor will take.
pub type Room {
  pub readonly place: Place,
  pub readonly spin: Spin,
  pub readonly exits: List<Exit> = [],
  pub readonly door: Size = 0,
}
  claim @door < max(@exits.size, 1)
  // The counts sent down the exits never differ by more than one.
  claim every a in 0..@exits.size {
    every b in 0..@exits.size { @exits[a].sent <= @exits[b].sent + 1 }
  }
  // That lasts because the door comes to the exits that are behind before those that are ahead.
  claim every a in 0..@exits.size {
    every b in 0..@exits.size {
      if comes_first(@door, a, b) { @exits[a].sent <= @exits[b].sent }
    }
  }
  claim are_in_order(@exits)

// Whether the exits are in order of bearing, and no two lead to the same room.
spec fn are_in_order(exits: [Exit]) -> Bool {
  every later in 0..exits.size {
    every earlier in 0..later {
      exits[earlier].bearing <= exits[later].bearing and exits[earlier].to != exits[later].to
    }
  }
}

spec fn comes_first(door: Int, a: Int, b: Int) -> Bool {
  door <= a < b or b < door <= a or a < b < door
}

// Where a door points after one more notch.
pub spec fn notch_after(door: Int, exit_count: Int) -> Int {
  if door + 1 < exit_count { door + 1 } else { 0 }
}

// Whether two rooms are alike in all but their doors and counts.
pub spec fn Room.is_joined_like(self, other: Room) -> Bool {
  @stands_like(other) and @exits.size == other.exits.size and every k in 0..@exits.size {
    @exits[k].to == other.exits[k].to and @exits[k].bearing == other.exits[k].bearing
  }
}

spec fn Room.stands_like(self, other: Room) -> Bool {
  @place == other.place and @spin == other.spin
}

pub spec fn Room.has_sent_nobody(self) -> Bool {
  every exit in @exits { exit.sent == 0 }
}

pub spec fn Room.total_sent(self) -> Int { @exits.sum(exit => exit.sent) }

pub fn Room.new(place: Place, spin: Spin = :clockwise) -> Room { Room { place, spin } }

pub fn Room.leads_to(self, other: RoomId) -> Bool { @exits.any(exit => exit.to == other) }

// Lets one visitor through, turns the door a notch, and returns the room that the visitor goes to.
pub fn Room.send(edit self) -> RoomId {
  require not @exits.is_empty()
  claim result == (old @exits)[old @door].to
  claim @door == notch_after(old @door, @exits.size)
  claim @is_joined_like(old self)
  claim @total_sent() == (old self).total_sent() + 1
  claim every k in 0..@exits.size {
    @exits[k].sent == (old @exits)[k].sent + (if k == old @door { 1 } else { 0 })
  }

  taken = @door
  count_one(edit @exits[taken].sent)
  @door = if taken + 1 == @exits.size { 0 } else { taken + 1 }
  @exits[taken].to
}

// ## Edits, each of which starts the counts again

// Whether this is `was` with an exit to `to`. The door goes on pointing at the same exit, and if
// there was one to `to` already, nothing changes.
pub spec fn Room.has_opened(self, was: Room, to: RoomId) -> Bool {
  if was.leads_to(to) { return identical(self, was) }
  @leads_to(to)
    and (every exit in was.exits { @leads_to(exit.to) })
    and (every exit in @exits { exit.to == to or was.leads_to(exit.to) })
    and (was.exits.is_empty() or @exits[@door].to == was.exits[was.door].to)
    and @stands_like(was)
    and @has_sent_nobody()
}

pub fn Room.open_exit(edit self, to: RoomId, toward: Place) {
  claim @has_opened(old self, to)
  claim every exit in @exits {
    (any was in old @exits { was.to == exit.to and was.bearing == exit.bearing })
      or (exit.to == to and exit.bearing == @place.bearing(toward) * @spin.sign)
  }

  if @leads_to(to) { return }
  bearing = @place.bearing(toward) * @spin.sign
  at = @exits.count(exit => exit.bearing <= bearing)
  prove every k in 0..@exits.size { (@exits[k].bearing <= bearing) == (k < at) }
  door = if at <= @door { @door + 1 } else { @door }
  self = @rebuilt(@exits[..at] + [Exit { to, bearing }] + @exits[at..], door)
}

fn Room.rebuilt(self, exits: [Exit], door: Size) -> Room {
  proved require are_in_order(exits)
  claim result.exits.size == exits.size and result.stands_like(self)
  claim every k in 0..exits.size { result.exits[k] == Exit { ..exits[k], sent: 0 } }
  claim result.door == (if door < exits.size { door } else { 0 })

  Room {
    place: @place,
    spin: @spin,
    exits: exits.map(exit => Exit { ..exit, sent: 0 }),
    door: if door < exits.size { door } else { 0 },
  }
}

// Where the door leads, or if that's to `closed`, where the next exit does.
spec fn Room.next_room_but(self, closed: RoomId) -> RoomId {
  require not @exits.is_empty()

  @exits[if @exits[@door].to == closed { notch_after(@door, @exits.size) } else { @door }].to
}

// Whether this is `was` without its exit to `to`. If there was none, nothing changes.
pub spec fn Room.has_closed(self, was: Room, to: RoomId) -> Bool {
  if not was.leads_to(to) { return identical(self, was) }
  (every exit in was.exits { exit.to == to or @leads_to(exit.to) })
    and (every exit in @exits { exit.to != to and was.leads_to(exit.to) })
    and (@exits.is_empty() or @exits[@door].to == was.next_room_but(to))
    and @stands_like(was)
    and @has_sent_nobody()
}

pub fn Room.close_exit(edit self, to: RoomId) {
  claim @has_closed(old self, to)

  if not @leads_to(to) { return }
  door = @exits[..@door].count(exit => exit.to != to)
  proof keeps_its_turn(@exits, to, @door)
  proof keeps_its_turn(@exits, to, notch_after(@door, @exits.size))
  self = @rebuilt(@exits.filter(exit => exit.to != to), door)
}

// An exit that stays open comes just after those that stay open ahead of it.
proof fn keeps_its_turn(exits: [Exit], closed: RoomId, k: Int) {
  require 0 <= k < exits.size

  spec kept = exits.filter(exit => exit.to != closed)
  spec ahead = exits[..k].count(exit => exit.to != closed)
  claim if exits[k].to != closed { ahead < kept.size and kept[ahead] == exits[k] }
}

pub spec fn Room.has_turned(self, was: Room) -> Bool {
  @is_joined_like(was) and @door == notch_after(was.door, was.exits.size) and @has_sent_nobody()
}

// Turns the door a notch with nobody in it.
pub fn Room.turn_by_hand(edit self) {
  claim @has_turned(old self)

  self = @rebuilt(@exits, @door + 1)
}

// Whether this is `was` once another room has been removed. Unless it led there, only the numbers
// of its neighbors change.
pub spec fn Room.has_forgotten(self, was: Room, gone: RoomId) -> Bool {
  if not was.leads_to(gone) {
    return @stands_like(was)
      and @door == was.door
      and @exits.size == was.exits.size
      and every k, exit in was.exits { @exits[k] == Exit { ..exit, to: renumbered(exit.to, gone) } }
  }

  (every exit in was.exits { exit.to == gone or @leads_to(renumbered(exit.to, gone)) })
    and (every exit in @exits {
      any other in was.exits { other.to != gone and exit.to == renumbered(other.to, gone) }
    })
    and (@exits.is_empty() or @exits[@door].to == renumbered(was.next_room_but(gone), gone))
    and @stands_like(was)
    and @has_sent_nobody()
}

// When a room is removed, the ones after it move up in the list.
pub fn Room.forget(edit self, gone: RoomId) {
  claim @has_forgotten(old self, gone)

  @close_exit(gone)
  self = Room { ..self, exits: @exits.map(exit => Exit { ..exit, to: renumbered(exit.to, gone) }) }
}

pub fn renumbered(id: RoomId, gone: RoomId) -> RoomId {
  if id > gone { id - 1 } else { id }
}
