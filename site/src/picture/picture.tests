import random
import shading { direction, vec2 }
import extra/gestures { Motion }
import ../pen { Tool }
import ../request { Request }
import ../scenes/scene { Scene }
import ../speed
import ../world { World }

const canvas_size = vec2(900, 900)

// One or two requests, aimed near the middle of the view so that they run into each other.
fn some_requests(edit dice: random.Rng, end: Size) -> List<Request> {
  (x, y) = (300.0 + dice.float() * 300.0, 300.0 + dice.float() * 300.0)
  motion = Motion { x, y, dx: 450.0 - y, dy: x - 450.0 }
  (tool, pixel) = (Tool.all[dice.below(Tool.all.size)], vec2(F32(x), F32(y)))
  match dice.below(20) {
    0..=3 => [:pick(tool), :tap(pixel)]
    4..=6 => [:pick(tool), :drag(motion)]
    7 => [:drag(motion), :lift]
    8 => [:nudge_tool(vec2(1, 0)), :show_all]
    9..=11 => [:play, :hover(pixel)]
    12 => [:rewind]
    13 => [:step_back]
    14 => [:step_forward]
    15 => [:jump(dice.below(end + 1))]
    16 => [:pause, :forget_future]
    17 => [:clear_walkers]
    18 => [:shift(speed.Gear(dice.below(9)))]
    else => [:pick(:release), :tap(pixel)]
  }
}

// The page keeps a picture until the world's revision changes, and a stale one could panic.
test "a picture that follows any session shows what a new one would" (seed: u64) {
  set_time_limit(2m)
  var dice = random.new(seed), world = World(each(Scene.blank, Scene.garden), canvas_size)
  world.obey(:measure(100))
  var revision = world.revision(), picture = Picture(world.player.state(), :compass)
  for _ in 0..40 {
    for request in some_requests(edit dice, world.report().end) {
      while world.waits_for_steps(request) { world.hurry_steps() }
      world.obey(request)
    }

    if world.report().question is not none {
      world.obey(if dice.below(2) == 0 { :keep } else { :forget })
    }

    world.run(0.25, canvas_size)
    state = world.player.state()
    if replace(edit revision, world.revision()) != revision { picture = Picture(state, :compass) }

    // This is long enough for every dial to finish its swing.
    picture.follow(state, 1, 0.5)
    var fresh = Picture(state, :compass)
    fresh.follow(state, 1, 0.5)
    expect picture.patches.items() == fresh.patches.items()
    expect picture.grooves.items() == fresh.grooves.items()
    expect (picture.ribbon is none) == (state.tour_length() is none)
    expect picture.crowd.map(crowd.sparks) == fresh.crowd.map(crowd.sparks)
    for id, dial in fresh.dials {
      (shown, right) = (picture.dials[id].face(), dial.face())
      expect shown.color == right.color and shown.light == right.light
      expect (direction(shown.angle) - direction(right.angle)).length() < 0.001
    }
  }
}
