// Places on the floor. They're whole numbers, so the rules never depend on rounding.

// Neighboring rooms are about this far apart.
pub const pace = 1000
pub const farthest = 1000 * pace

pub type Coordinate = Int where -farthest <= it <= farthest

// As on the screen, y runs down.
pub data Place { x: Coordinate, y: Coordinate }

// A link has no room for the names of the fields.
pub Place is StandIn {
  is_lossless = true

  fn stand_in(self) -> (Coordinate, Coordinate) { (@x, @y) }

  fn from_stand_in(take pair: (Coordinate, Coordinate)) -> Place? { Place { x: pair.0, y: pair.1 } }
}

pub fn Place.distance_squared(self, other: Place) -> Int {
  (across, down) = (other.x - @x, other.y - @y)
  across * across + down * down
}

pub fn Place.is_within(self, distance: Coordinate, other: Place) -> Bool {
  @distance_squared(other) <= distance * distance
}

const quarter_turn = 1000

// A number that grows as the way to `other` turns clockwise from east. It isn't an angle, but it
// puts directions in the same order.
pub fn Place.bearing(self, other: Place) -> Int {
  (across, down) = (other.x - @x, other.y - @y)
  lean = down * quarter_turn / max(across.abs() + down.abs(), 1)
  if across < 0 { return 2 * quarter_turn - lean }
  if down < 0 { 4 * quarter_turn + lean } else { lean }
}

test "bearings go clockwise from east" {
  ways: List<(Coordinate, Coordinate)> = [
    (5, 0), (5, 5), (0, 5), (-5, 5), (-5, 0), (-5, -5), (0, -5), (5, -5),
  ]
  bearings = ways.map(((x, y)) => Place { x: 0, y: 0 }.bearing(Place { x, y }))
  expect bearings == [0, 500, 1000, 1500, 2000, 2500, 3000, 3500]
}
