// How fast the maze runs.
import ./player { Player }

const steps_per_second: List<F64> = [
  0.25, 0.5, 1, 2, 4, 8, 15, 30, 60, 120, 250, 500, 1000, 2000, 4000, 8000, 15_000, 30_000,
]

// A position in that list.
pub type Gear = Int where 0 <= it <= 17

pub fn rate(gear: Gear) -> F64 { steps_per_second[gear] }

// A crowd takes too long to move for the highest gears.
pub fn top_gear(walkers: Size) -> Gear {
  if walkers <= 1 { 17 } else { 8 }
}

// How long a door's swing is shown for. The lower limit keeps the quilt from flashing.
pub fn swing_seconds(gear: Gear) -> F64 { (0.55 / rate(gear)).clamp(0.3, 1.2) }

const strolling: Gear = 4
const seconds_before_hurrying = 4.0
const seconds_per_gear = 0.8

// A lone walker may take a million steps to settle. So until a person picks a speed, it sets out
// slowly, hurries more and more, and slows down again once its tour has been found. It hurries in a
// rewind too.
pub type Gearbox { chosen: Gear, is_automatic: Bool = true, hurried: F64 = 0.0 }

pub fn Gearbox.new(gear: Gear) -> Gearbox { Gearbox { chosen: gear } }

pub fn Gearbox.shift(edit self, gear: Gear) { (@chosen, @is_automatic) = (gear, false) }

pub fn Gearbox.begin_search(edit self) { (@hurried, @is_automatic) = (0.0, true) }

pub fn Gearbox.run(edit self, player: Player, seconds: F64) {
  has_far_to_go = match player.motion {
    :playing => player.state().is_searching()
    :rewinding(_) => player.state().watch is not none
    else => false
  }

  @hurried = if has_far_to_go { @hurried + seconds } else { 0.0 }
}

pub fn Gearbox.gear(self, walkers: Size) -> Gear {
  if walkers != 1 or not @is_automatic { return min(@chosen, top_gear(walkers)) }
  gear = F64(strolling) + (@hurried - seconds_before_hurrying) / seconds_per_gear
  gear.to_int_clamped(strolling, top_gear(walkers))
}
