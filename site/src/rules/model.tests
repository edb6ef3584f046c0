// A slow, plain maze to compare the real one with. It shares no code with the rules: it knows a
// room by its place and not by a number, and puts exits in order by their true angles.
import math { tau }
import random
import ./maze { Maze }
import ./place { Place }
import ./state { Edit, State }

data Way { to: Place, sent: Int = 0 }
data Chamber { place: Place, is_clockwise: Bool = true, ways: List<Way> = [], door: Place? = none }
type Model { chambers: List<Chamber>, walkers: List<Place> = [] }

fn distance(a: Place, b: Place) -> F64 { F64((a.x - b.x).pow(2) + (a.y - b.y).pow(2)).sqrt() }

fn Chamber.angle_to(self, to: Place) -> F64 {
  angle = F64(to.y - @place.y).atan2(F64(to.x - @place.x))
  clockwise = ((if angle < 0.0 { angle + tau } else { angle }) * 1e6).round()
  if @is_clockwise { clockwise } else { -clockwise }
}

fn Chamber.turn(edit self) {
  faced = @ways.find_where(way => way.to == @door) else return
  @door = @ways[(faced + 1) % @ways.size].to
}

fn Chamber.restart(edit self) {
  for edit way in @ways { way.sent = 0 }
}

fn Chamber.open(edit self, to: Place) {
  if to == @place or @ways.any(way => way.to == to) { return }
  @ways = (@ways + [Way { to }]).sorted_by(way => @angle_to(way.to))
  if @door is none { @door = to }
  @restart()
}

fn Chamber.close(edit self, to: Place) {
  if not @ways.any(way => way.to == to) { return }
  if @door == to { @turn() }
  @ways.retain(way => way.to != to)
  if @ways.is_empty() { @door = none }
  @restart()
}

fn Model.chamber(self, place: Place) -> edit Chamber {
  @chambers.first_where(chamber => chamber.place == place) else panic("there's no room there")
}

fn Model.nearest(self, to: Place) -> Place? {
  @chambers.min_by(chamber => distance(chamber.place, to))?.place
}

fn Model.find(self, place: Place) -> Place? {
  nearest = try @nearest(place)
  if distance(nearest, place) <= 750.0 { nearest } else { none }
}

fn Model.find_or_add(edit self, place: Place) -> Place {
  if @find(place) is some(found) { return found }
  @chambers.push(Chamber { place })
  place
}

fn Model.step(edit self) {
  for walker in 0..@walkers.size {
    at = @walkers[walker]
    to = @chamber(at).door else continue
    for edit way in @chamber(at).ways {
      if way.to == to { way.sent += 1 }
    }

    @chamber(at).turn()
    @walkers[walker] = to
  }
}

fn Model.apply(edit self, change: Edit) {
  match change {
    :room(place) => _ = @find_or_add(place)
    :corridor(from, to) | :one_way(from, to) => {
      start = @find_or_add(from)
      end = @find_or_add(to)
      @chamber(start).open(end)
      if change is :corridor(_, _) { @chamber(end).open(start) } else { @chamber(end).close(start) }
    }
    :weave(places) => for place in places { @weave(place) }
    :erase(place) => if @find(place) is some(gone) { @erase(gone) }
    :cut(from, to) => if @find(from) is some(start) and @find(to) is some(end) {
      @chamber(start).close(end)
      @chamber(end).close(start)
    }
    :turn(place) => if @find(place) is some(turned) {
      @chamber(turned).turn()
      @chamber(turned).restart()
    }
    :pour(place, count) => if @find(place) is some(into) { @walkers.grow_by(count, into) }
    :release(place) => @walkers = if @find(place) is some(into) { [into] } else { [] }
    :clear_walkers => @walkers = []
  }
}

fn Model.weave(edit self, place: Place) {
  if @find(place) is not none { return }
  var added = Chamber { place }
  for edit chamber in @chambers {
    if distance(chamber.place, place) > 1250.0 { continue }
    chamber.open(place)
    added.open(chamber.place)
  }

  @chambers.push(added)
}

fn Model.erase(edit self, gone: Place) {
  if @chambers.size == 1 and not @walkers.is_empty() { return }
  @chambers.retain(chamber => chamber.place != gone)
  for edit chamber in @chambers { chamber.close(gone) }
  refuge = @nearest(gone) else return
  @walkers = @walkers.map(at => if at == gone { refuge } else { at })
}

fn model_of(maze: Maze) -> Model {
  chambers = maze.rooms.map(room => Chamber {
    place: room.place,
    is_clockwise: room.spin == :clockwise,
    ways: room.exits.map(exit => Way { to: maze.rooms[exit.to].place, sent: exit.sent }),
    door: room.exits.get(room.door).map(exit => maze.rooms[exit.to].place),
  })

  Model { chambers, walkers: maze.walkers.map(at => maze.rooms[at].place) }
}

// Quarter paces on a small floor, so that edits overlap, tie, and fall just at the limit of a
// reach.
fn some_place(edit dice: random.Rng) -> Place {
  Place { x: dice.below(11) * 250, y: dice.below(11) * 250 }
}

fn some_edit(edit dice: random.Rng) -> Edit {
  from = some_place(edit dice)
  to = some_place(edit dice)
  edits: List<Edit> = [
    :room(from), :corridor(from, to), :corridor(to, from), :one_way(from, to), :one_way(to, from),
    :weave([from, to]), :erase(from), :cut(from, to), :turn(from), :pour(from, 2), :pour(from, 11),
    :release(from), :clear_walkers,
  ]

  edits[dice.below(edits.size)]
}

// Its last rooms are in the corner where the edits fall.
const grid: List<Place> =
  List.filled_by(36, k => Place { x: (5 - k % 6) * 1000, y: (5 - k / 6) * 1000 })

test "steps and edits agree with a plain model" (seed: u64, is_large: Bool) {
  var dice = random.new(seed), maze = Maze()
  _ = maze.add_room(some_place(edit dice), :counterclockwise)
  var state = State(maze), model = model_of(maze)
  for turn in 0..60 {
    change = if turn == 0 and is_large { Edit.weave(grid) } else { some_edit(edit dice) }
    state.apply(change)
    model.apply(change)
    expect model_of(state.maze) == model

    for _ in 0..dice.below(4) {
      state.step()
      model.step()
      expect model_of(state.maze) == model
    }
  }
}
