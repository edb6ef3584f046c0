// How much work a frame may do, and what each piece of work costs.
//
// It's all in the unit of `effort_of`, where moving one walker of a crowd costs 1. A million of
// those take from 10 to 30 ms, depending on the machine. The scripts in slow/ time real frames.
import ./pen { Tool }
import ./rules/maze { Maze }
import ./rules/state { Edit, State }
import ./rules/timeline { effort_of }

// ## What a frame may spend

// Playing and rewinding are watched, so they leave most of a frame for the picture: 3 to 8 ms.
pub const for_playing = 250_000

// The rest are waited for, so they give up smoothness to be over sooner.
pub const for_jumping = 4 * for_playing
pub const for_opening = 5 * for_playing
pub const for_requests = 20 * for_playing

// The jump that ends an opening can come in the same frame as the last of its events.
pub const for_jumping_to_saved_time = for_opening / 2

// ## What things cost. Each is roughly the most that it can be.

// Hurrying runs the player once, and it does the most in a jump.
pub const of_hurrying = for_jumping

const per_request = 200
const per_saved_byte = 4
const per_saved_step = 50

// A tool looks through all the rooms, and the eraser through the corridors too.
const per_room_searched = 3
const per_room_searched_by_eraser = 8

// A save's weave looks for each of its places among all the rooms.
const per_room_and_woven_place = 2

// An edit looks through the earlier ones, of which a save can have a million.
const per_earlier_edit = 2

// Erasing a room renumbers every exit, walker and footprint. An opening counts the exits anyway,
// but a request goes by the rooms, at about four exits each.
const per_exit_renumbered = 8
const per_room_renumbered = 30
const per_walker_renumbered = 2

// A lone walker's watch may look at every door, and gets through this many for a cost of 1.
const doors_watched_per_unit = 10

// `rooms` and `edits` are how many there were before the request, and `state` is what it led to.
pub fn of_request(tool: Tool, rooms: Size, edits: Size, state: State) -> Int {
  per_room = if tool == :erase { per_room_searched_by_eraser } else { per_room_searched }
  editing = if state.edits != edits { effort_of(state, true) + per_earlier_edit * edits } else { 0 }
  renumbering = if state.maze.rooms.size < rooms {
    per_room_renumbered * rooms + per_walker_renumbered * state.maze.walkers.size
  } else {
    0
  }

  per_request + per_room * rooms + editing + renumbering
}

pub fn of_reading(batch: [u8]) -> Int { per_saved_byte * batch.size }

pub fn of_saved_step(maze: Maze) -> Int {
  per_saved_step + maze.walkers.size + maze.rooms.size / doors_watched_per_unit
}

// `state` is what the edit led to, and has this many exits.
pub fn of_saved_edit(change: Edit, state: State, exits: Int) -> Int {
  effort_of(state, true) + match change {
    :weave(places) => per_room_and_woven_place * places.size * state.maze.rooms.size
    :erase(_) => per_exit_renumbered * exits + per_walker_renumbered * state.maze.walkers.size
    else => exits
  }
}
