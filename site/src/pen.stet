// Turns a person's strokes into edits. It leaves out any edit that would change nothing, since that
// would still have to be rewound.
import shading { Vec2, saturate, vec2 }
import unicode
import ./floor { place_of, point_of }
import ./rules/maze { Maze, most_walkers }
import ./rules/place { Coordinate, Place, pace }
import ./rules/room { most_rooms }
import ./rules/state { Edit, room_at }

// A tool that doesn't make strokes is used by a tap, and a drag then moves the view.
pub table Tool | label: Str    | makes_strokes: Bool {
  pour         | "Pour"        | false
  release      | "Lone walker" | false
  draw         | "Draw"        | true
  one_way      | "One way"     | true
  weave        | "Weave"       | true
  erase        | "Erase"       | true
  turn         | "Turn door"   | false
  look         | "Look"        | false
}

pub type PourSize = Int where 1 <= it <= most_walkers

pub const pour_sizes: List<PourSize> = [100, 10_000, 100_000]
pub const first_pour_size: PourSize = 10_000
pub const weave_radius: F32 = 1.6
const most_woven_at_once = 25

// A stroke has to come this close to a room's door to take it in.
const door_reach: F32 = 0.36
const corridor_reach: F32 = 0.14

// Commas are optional, but they have to be just where the number would be printed with them.
pub fn read_pour_size(typed: Str) -> PourSize? {
  claim if result is some(read_as) {
    unicode.trim(typed).parse_digits(10) == read_as or unicode.trim(typed) == read_as.with_commas()
  }

  text = unicode.trim(typed)
  size = try PourSize.of(try text.replace(",", "").parse_digits(10))
  if text.has(',') and text != size.with_commas() { none } else { size }
}

// - There's no `pour_size` while what a person has typed for it isn't one.
// - `last_room` is the latest room in the stroke that's being drawn.
pub type Pen {
  pub readonly tool: Tool,
  pub readonly pour_size: PourSize?,
  last_room: Place? = none,
}

pub fn Pen.new(tool: Tool, pour_size: PourSize?) -> Pen { Pen { tool, pour_size } }

pub fn Pen.lift(edit self) { @last_room = none }

// Call this for points that are close together along a stroke. One that strays off the floor draws
// along its edge.
pub fn Pen.use_at(edit self, maze: Maze, point: Vec2) -> Edit? {
  claim never panics
  claim if result is some(change) { is_within_reach(change, maze) }

  match @tool {
    :draw | :one_way => @draw(maze, point_of(place_of(point)))
    :weave => weave(maze, point)
    :erase => erase(maze, point)
    else => @tap(maze, place_of(point))
  }
}

// Whether an edit keeps within what a tool can do at once. One from a file may not.
pub fn is_within_reach(change: Edit, maze: Maze) -> Bool {
  match change {
    :weave(places) => places.size <= most_woven_at_once
    :pour(_, count) => PourSize.of(count) is not none and maze.walkers.size < most_walkers
    else => true
  }
}

fn Pen.tap(self, maze: Maze, place: Place) -> Edit? {
  id = try room_at(maze, place)
  match @tool {
    :pour if @pour_size == 1 and maze.walkers.is_empty() => :release(place)
    :pour if maze.walkers.size < most_walkers => :pour(place, try @pour_size)
    :release => :release(place)
    :turn if maze.rooms[id].exits.size > 1 => :turn(place)
    else => none
  }
}

fn room_within(maze: Maze, distance: F32, point: Vec2) -> Place? {
  place = maze.rooms[try maze.nearest_room(place_of(point))].place
  if (point_of(place) - point).length() <= distance { place } else { none }
}

// A stroke joins the rooms that it passes through, and makes a new one wherever there's space.
fn Pen.draw(edit self, maze: Maze, point: Vec2) -> Edit? {
  from = @last_room else return @begin_drawing(maze, place_of(point))
  to = room_within(maze, door_reach, point) else try new_room(maze, from, point)
  if to == from { return none }

  @last_room = to
  (leads_on, leads_back) = (leads(maze, from, to), leads(maze, to, from))
  if @tool == :one_way {
    if leads_on and not leads_back { none } else { :one_way(from, to) }
  } else {
    if leads_on and leads_back { none } else { :corridor(from, to) }
  }
}

fn Pen.begin_drawing(edit self, maze: Maze, place: Place) -> Edit? {
  if room_at(maze, place) is some(id) {
    @last_room = maze.rooms[id].place
    return none
  }

  if is_full(maze) { return none }
  @last_room = place
  :room(place)
}

fn new_room(maze: Maze, from: Place, point: Vec2) -> Place? {
  has_space = (point_of(from) - point).length() >= 0.96 and room_within(maze, 0.8, point) is none
  if has_space and not is_full(maze) { place_of(point) } else { none }
}

fn is_full(maze: Maze) -> Bool { maze.rooms.size == most_rooms }

fn leads(maze: Maze, from: Place, to: Place) -> Bool {
  room_at(maze, from) is some(start)
    and room_at(maze, to) is some(end)
    and maze.rooms[start].leads_to(end)
}

// Fills the free squares of a grid.
fn weave(maze: Maze, point: Vec2) -> Edit? {
  squares = List.filled_by(25, k => point.map(F32.round) + vec2(F32(k % 5 - 2), F32(k / 5 - 2)))
  near = squares.filter(square => (square - point).length() <= weave_radius).map(place_of)
  free = near.filter(place => room_at(maze, place) is none)
  if free.is_empty() or is_full(maze) { none } else { :weave(free) }
}

fn erase(maze: Maze, point: Vec2) -> Edit? {
  // Walkers keep the last room from being erased.
  if maze.rooms.size == 1 and not maze.walkers.is_empty() { return none }
  if room_within(maze, door_reach, point) is some(place) { return :erase(place) }
  here = place_of(point)
  for room in maze.rooms {
    for exit in room.exits {
      other = maze.rooms[exit.to].place
      if is_aside(here.y, room.place.y, other.y) or is_aside(here.x, room.place.x, other.x) {
        continue
      }

      if distance_from_line(point, point_of(room.place), point_of(other)) <= corridor_reach {
        return :cut(room.place, other)
      }
    }
  }

  none
}

// Rules out most corridors at little cost, by one coordinate of their ends. The margin is well over
// `corridor_reach`, so rounding can't matter.
fn is_aside(here: Coordinate, from: Coordinate, to: Coordinate) -> Bool {
  here < min(from, to) - pace / 4 or here > max(from, to) + pace / 4
}

fn distance_from_line(point: Vec2, from: Vec2, to: Vec2) -> F32 {
  along = saturate((point - from).dot(to - from) / (to - from).length_squared())
  (point - from.mix(to, along)).length()
}
