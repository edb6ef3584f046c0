import ../rules/place { Place }
import ../rules/samples { row_of }

fn four_in_the_middle() -> State {
  var state = State(row_of(3))
  state.apply(:pour(Place { x: 1000, y: 0 }, 4))
  state
}

// Where each spark is in the middle of a step.
pub fn sparks(crowd: Crowd) -> List<Vec2> {
  List.filled_by(crowd.tickets.size, walker => crowd.position(walker, 0.5))
}

test "walkers leave a door one after another, by each exit in turn" {
  var state = four_in_the_middle()
  state.step()
  crowd = Crowd(state)
  expected: [F32; 4] = [0.4, 1.35, 0.9, 1.0]
  for walker, x in expected { expect (crowd.position(walker, 0.6).x - x).abs() < 0.01 }
}

test "nobody jumps between one step and the next" {
  var state = four_in_the_middle(), crowd = Crowd(state)
  for _ in 0..5 {
    before = List.filled_by(4, walker => crowd.position(walker, 1))
    state.step()
    crowd.follow(state)
    for walker, point in before { expect (crowd.position(walker, 0) - point).length() < 0.001 }
  }
}

test "each walker of any pour has that pour's color, and its own place in the line" (
  sizes: List<u8>,
) {
  pours = sizes.map(size => Int(size) + 1) + [1, 7, 1000]
  var expected = List<u32>()
  for pour, count in pours {
    for k in 0..count {
      expected.push(palette.dye(pour).with_alpha(F32(k * 255 / count) / 255).to_bytes())
    }
  }

  expect tickets_for(pours) == expected
}
