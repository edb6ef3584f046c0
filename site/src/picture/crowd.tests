import ../rules/place { Place }
import ../rules/samples { row_of }

fn four_in_the_middle() -> State {
  var state = State(row_of(3))
  state.apply(:pour(Place { x: 1000, y: 0 }, 4))
  state
}

// Where each spark is in the middle of a step.
pub fn sparks(crowd: Crowd) -> List<Vec2> {
  List.filled_by(crowd.tickets.size, walker => crowd.position(walker, 0.5))
}

test "walkers leave a door one after another, by each exit in turn" {
  var state = four_in_the_middle()
  state.step()
  crowd = Crowd(state)
  expected: [F32; 4] = [0.4, 1.35, 0.9, 1.0]
  for walker, x in expected { expect (crowd.position(walker, 0.6).x - x).abs() < 0.01 }
}

test "nobody jumps between one step and the next" {
  var state = four_in_the_middle(), crowd = Crowd(state)
  for _ in 0..5 {
    before = List.filled_by(4, walker => crowd.position(walker, 1))
    state.step()
    crowd.follow(state)
    for walker, point in before { expect (crowd.position(walker, 0) - point).length() < 0.001 }
  }
}
