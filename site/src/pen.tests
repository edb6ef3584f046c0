import ./rules/room { RoomId }

// What the eraser should do, found by measuring to every door and every corridor.
fn erase_plainly(maze: Maze, point: Vec2) -> Edit? {
  door = point_of(maze.rooms[try maze.nearest_room(place_of(point))].place)
  if (door - point).length() <= 0.36 { return :erase(place_of(door)) }
  corridors =
    maze.rooms.flat_map(room => room.exits.map(exit => (room.place, maze.rooms[exit.to].place)))
  (from, to) = try corridors.first_where(
    ((from, to)) => distance_from_line(point, point_of(from), point_of(to)) <= 0.14
  )
  :cut(from, to)
}

test "the eraser takes the door that it's on, or else the first corridor, however long or slanted" (
  spots: [(i8, i8); 6],
  ways: [(u8, u8); 8],
) {
  // The second is by the floor's edge, where points are least exact.
  origin = each(vec2(0, 0), vec2(996, -996))
  var maze = Maze()
  for (x, y) in spots {
    place = place_of(origin + vec2(F32(x / 16), F32(y / 16)) / 2)
    if room_at(maze, place) is none { _ = maze.add_room(place) }
  }

  for (from, to) in ways {
    maze.open(RoomId(from % maze.rooms.size), RoomId(to % maze.rooms.size))
  }

  for k in 0..70 * 70 {
    point = origin + vec2(F32(k % 70 - 35), F32(k / 70 - 35)) * 0.13
    expect erase(maze, point) == erase_plainly(maze, point)
  }
}

test "every size is read, with or without its commas" {
  for size in 1..=200_000 {
    expect read_pour_size("{size}") == size and read_pour_size(size.with_commas()) == size
  }
}

test "spaces at either end don't matter, and nor do zeros in front" {
  for typed in [" 1200", "1,200  ", "\t1200\u{a0}", "001200"] {
    expect read_pour_size(typed) == 1200
  }
}

test "nothing else is a size" {
  for typed in [
    "", " ", ",", "0", "200001", "200,001", "-3", "+3", "2.5", "2.0", "1e3", "0x10", "ten", "1,5",
    "1,0000", "1,00,000", "1,,000", ",100", "100,", "0,007", "1 000", "1_000",
    "18446744073709551623",
  ] {
    expect read_pour_size(typed) is none
  }
}
