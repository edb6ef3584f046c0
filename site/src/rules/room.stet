// A room and its revolving door. Other modules can't write a room's fields, so nothing that they do
// can make a door unfair.
import ./place { Place }

pub const most_rooms = 4000

// A room's position in its maze's list.
pub type RoomId = u16 where it < most_rooms

// `sent` counts the walkers that have left this way since the room was last edited.
pub data Exit { to: RoomId, bearing: Int, sent: Size = 0 }

pub table Spin     | sign: Int {
  clockwise        | 1
  counterclockwise | -1
}

// The exits are in the order that the door comes to them, and `door` is the one that the next
// visitor will take.
pub type Room {
  pub readonly place: Place,
  pub readonly spin: Spin,
  pub readonly exits: List<Exit> = [],
  pub readonly door: Size = 0,
}
  claim @door < max(@exits.size, 1)
  // The counts sent down the exits never differ by more than one.
  claim every a in 0..@exits.size {
    every b in 0..@exits.size { @exits[a].sent <= @exits[b].sent + 1 }
  }
  // That lasts because the door comes to the exits that are behind before those that are ahead.
  claim every a in 0..@exits.size {
    every b in 0..@exits.size {
      if comes_first(@door, a, b) { @exits[a].sent <= @exits[b].sent }
    }
  }

spec fn comes_first(door: Int, a: Int, b: Int) -> Bool {
  door <= a < b or b < door <= a or a < b < door
}

// Where a door points after one more notch.
pub spec fn notch_after(door: Int, exit_count: Int) -> Int {
  if door + 1 < exit_count { door + 1 } else { 0 }
}

// Whether two rooms have the same exits, whatever their doors and counts.
pub spec fn Room.is_joined_like(self, other: Room) -> Bool {
  @exits.size == other.exits.size
    and every k in 0..@exits.size { @exits[k].to == other.exits[k].to }
}

pub spec fn Room.total_sent(self) -> Int { @exits.sum(exit => exit.sent) }

pub fn Room.new(place: Place, spin: Spin = :clockwise) -> Room { Room { place, spin } }

pub fn Room.leads_to(self, other: RoomId) -> Bool { @exits.any(exit => exit.to == other) }

// Lets one visitor through, turns the door a notch, and returns the room that the visitor goes to.
pub fn Room.send(edit self) -> RoomId {
  require not @exits.is_empty()
  claim result == (old @exits)[old @door].to
  claim @door == notch_after(old @door, @exits.size)
  claim @is_joined_like(old self)
  claim @total_sent() == (old self).total_sent() + 1
  claim every k in 0..@exits.size {
    @exits[k].sent == (old @exits)[k].sent + (if k == old @door { 1 } else { 0 })
  }

  taken = @door
  @exits[taken].sent += 1
  @door = if taken + 1 == @exits.size { 0 } else { taken + 1 }
  @exits[taken].to
}

// ## Edits, each of which starts the counts again

// The door goes on pointing at the same exit.
pub fn Room.open_exit(edit self, to: RoomId, toward: Place) {
  claim every exit in @exits { exit.to == to or (old self).leads_to(exit.to) }

  if @leads_to(to) { return }
  bearing = @place.bearing(toward) * @spin.sign
  at = @exits.count(exit => exit.bearing <= bearing)
  door = if at <= @door { @door + 1 } else { @door }
  self = @rebuilt(@exits[..at] + [Exit { to, bearing }] + @exits[at..], door)
}

fn Room.rebuilt(self, exits: [Exit], door: Size) -> Room {
  claim result.exits.size == exits.size
  claim every k in 0..exits.size { result.exits[k].to == exits[k].to }

  Room {
    place: @place,
    spin: @spin,
    exits: exits.map(exit => Exit { ..exit, sent: 0 }),
    door: if door < exits.size { door } else { 0 },
  }
}

// If the door pointed at that exit, it points at the next.
pub fn Room.close_exit(edit self, to: RoomId) {
  claim every exit in @exits { exit.to != to and (old self).leads_to(exit.to) }

  if not @leads_to(to) { return }
  door = @exits[..@door].count(exit => exit.to != to)
  self = @rebuilt(@exits.filter(exit => exit.to != to), door)
}

// Turns the door a notch with nobody in it.
pub fn Room.turn_by_hand(edit self) {
  claim @is_joined_like(old self)

  self = @rebuilt(@exits, @door + 1)
}

// When a room is removed, the ones after it move up in the list.
pub fn Room.forget(edit self, gone: RoomId) {
  claim every exit in @exits {
    any was in old @exits { was.to != gone and exit.to == renumbered(was.to, gone) }
  }

  @close_exit(gone)
  self = Room { ..self, exits: @exits.map(exit => Exit { ..exit, to: renumbered(exit.to, gone) }) }
}

pub fn renumbered(id: RoomId, gone: RoomId) -> RoomId {
  if id > gone { id - 1 } else { id }
}
