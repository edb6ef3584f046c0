// How fast the maze runs.

const steps_per_second: List<F64> = [
  0.25, 0.5, 1, 2, 4, 8, 15, 30, 60, 120, 250, 500, 1000, 2000, 4000, 8000, 15_000, 30_000,
]

// A position in that list.
pub type Gear = Int where 0 <= it <= 17

pub fn rate(gear: Gear) -> F64 { steps_per_second[gear] }

// A crowd takes too long to move for the highest gears.
pub fn top_gear(walkers: Size) -> Gear {
  if walkers <= 1 { 17 } else { 8 }
}

// How long a door's swing is shown for. The lower limit keeps the quilt from flashing.
pub fn swing_seconds(gear: Gear) -> F64 { (0.55 / rate(gear)).clamp(0.3, 1.2) }
