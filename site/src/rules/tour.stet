// Noticing when a lone walker has settled into a tour.
//
// The walker comes back to the same room again and again, which means nothing while any door
// differs. So a watch marks the walker and all the doors, and waits for them to come round. The
// walker may not have settled when the mark was made, so now and then the watch makes a new one.
import ./counter { count_one }
import ./maze { Maze }
import ./room { RoomId, most_rooms, notch_after }

// All that decides what a lone walker will do.
pub spec data Pose { at: Int, doors: [Int] }

pub spec fn pose_of(maze: Maze) -> Pose {
  Pose { at: maze.walkers.first() else 0, doors: maze.rooms.map(room => Int(room.door)) }
}

// For each room, where its exits lead.
pub spec fn plan_of(maze: Maze) -> [[RoomId]] {
  maze.rooms.map(room => room.exits.map(exit => exit.to))
}

pub spec fn next_pose(plan: [[RoomId]], pose: Pose) -> Pose {
  exits = plan.get(pose.at) else return pose
  door = pose.doors.get(pose.at) else return pose
  to = exits.get(door) else return pose
  Pose { at: to, doors: pose.doors.with_item_at(pose.at, notch_after(door, exits.size)) }
}

pub spec fn pose_after(plan: [[RoomId]], pose: Pose, steps: Int) -> Pose {
  decreases steps

  if steps <= 0 { pose } else { next_pose(plan, pose_after(plan, pose, steps - 1)) }
}

// Whether the walker and every door will be just as they are now, after this many steps.
pub spec fn repeats_after(maze: Maze, steps: Int) -> Bool {
  maze.walkers.size == 1
    and steps > 0
    and pose_after(plan_of(maze), pose_of(maze), steps) == pose_of(maze)
}

pub type Watch {
  marked_room: RoomId,
  marked_doors: List<Int>,
  since_mark: Size = 0,
  patience: Int,
  pub readonly tour_length: Size? = none,
}
  claim @patience >= 0

// Whether what the watch believes is true of this maze.
pub spec fn Watch.follows(self, maze: Maze) -> Bool {
  if @tour_length is some(length) { return repeats_after(maze, length) }
  mark = Pose { at: @marked_room, doors: @marked_doors }
  maze.walkers.size == 1 and pose_after(plan_of(maze), mark, @since_mark) == pose_of(maze)
}

pub fn Watch.new(maze: Maze) -> Watch {
  require maze.walkers.size == 1
  claim result.follows(maze)

  // If every corridor goes both ways, a tour takes each exit at most once, so that's long enough to
  // wait.
  mark(maze, maze.rooms.sum(room => room.exits.size))
}

fn mark(maze: Maze, patience: Int) -> Watch {
  proved require patience >= 0

  Watch { marked_room: maze.walkers[0], marked_doors: doors_of(maze), patience }
}

fn doors_of(maze: Maze) -> List<Int> { maze.rooms.map(room => Int(room.door)) }

// Moves the walker on by one room, and looks for a repeat.
pub fn Watch.step(edit self, edit maze: Maze) {
  proved require @follows(maze)
  claim @follows(maze) and maze.has_stepped(old maze)

  step_alone(edit maze)
  if @tour_length is some(length) {
    proof steps_commute(plan_of(maze), pose_of(old maze), length)
    return
  }

  count_one(edit @since_mark)
  if @is_at_mark(maze) {
    @tour_length = @since_mark
  } else if @since_mark >= @patience {
    // One-way corridors can make a tour of any length, so each wait is longer than the last.
    self = mark(maze, @patience + @patience / 4 + 1)
  }
}

fn step_alone(edit maze: Maze) {
  proved require maze.walkers.size == 1
  claim maze.has_stepped(old maze) and plan_of(maze) == plan_of(old maze)
  claim pose_of(maze) == next_pose(plan_of(maze), pose_of(old maze))

  maze.step()
}

fn Watch.is_at_mark(self, maze: Maze) -> Bool {
  maze.walkers[0] == @marked_room and doors_of(maze) == @marked_doors
}

// This is why a tour that has come round once goes on coming round.
proof fn steps_commute(plan: [[RoomId]], pose: Pose, steps: Int) {
  claim pose_after(plan, next_pose(plan, pose), steps)
    == next_pose(plan, pose_after(plan, pose, steps))
}

// A walker that's on a tour can't be about to enter a dead end, or it would never come round.
pub proof fn never_gets_stuck(maze: Maze, length: Int) {
  require repeats_after(maze, length)

  spec plan = plan_of(maze)
  spec next = next_pose(plan, pose_of(maze))
  claim if next_pose(plan, next) == next { next == pose_of(maze) }

  if next_pose(plan, next) == next { stays_stuck(plan, pose_of(maze), length) }
}

proof fn stays_stuck(plan: [[RoomId]], pose: Pose, steps: Int) {
  spec next = next_pose(plan, pose)

  require steps > 0 and next_pose(plan, next) == next

  claim pose_after(plan, pose, steps) == next

  if steps > 1 { stays_stuck(plan, pose, steps - 1) }
}

// ## Where a lone walker will go

spec fn room_after(maze: Maze, steps: Int) -> Int {
  pose_after(plan_of(maze), pose_of(maze), steps).at
}

// A way through a room, in by one corridor and out by another or the same.
pub data Passage { from: RoomId, through: RoomId, to: RoomId }

spec fn Passage.begins_after(self, maze: Maze, steps: Int) -> Bool {
  @from == room_after(maze, steps)
    and @through == room_after(maze, steps + 1)
    and @to == room_after(maze, steps + 2)
}

// A long tour has millions of passages to look up, and a number is quicker for that than a record.
fn Passage.key(self) -> Int { (Int(@from) * most_rooms + @through) * most_rooms + @to }

// `passages` has those that a lone walker in `maze` will begin in this many `steps`, in the order
// that it first comes to them. With one-way corridors, a tour may make the same one thousands of
// times, and be too long to follow all at once.
pub type Survey {
  pub readonly maze: ProofOnly<Maze>,
  pub readonly steps: Size = 0,
  pub readonly passages: List<Passage> = [],
  seen: Set<Int> = Set(),
  next: Passage,
  rehearsal: Maze,
}
  // None is left out, made up or listed twice.
  claim every k in 0..@steps {
    any passage in @passages { passage.begins_after(@maze, k) }
  }
  claim every passage in @passages {
    any k in 0..@steps { passage.begins_after(@maze, k) }
  }
  claim every later in 0..@passages.size {
    every earlier in 0..later { @passages[earlier] != @passages[later] }
  }
  claim every made: Passage { @seen.has(made.key()) == @passages.has(made) }
  // The rehearsal's walker is at the far end of the next passage.
  claim @next.begins_after(@maze, @steps)
  claim @rehearsal.walkers.size == 1 and plan_of(@rehearsal) == plan_of(@maze)
  claim pose_of(@rehearsal) == pose_after(plan_of(@maze), pose_of(@maze), @steps + 2)

pub fn Survey.new(maze: Maze) -> Survey {
  require maze.walkers.size == 1
  claim identical(result.maze, maze) and result.steps == 0

  var rehearsal = copy maze
  step_alone(edit rehearsal)
  through = rehearsal.walkers[0]
  step_alone(edit rehearsal)
  next = Passage { from: maze.walkers[0], through, to: rehearsal.walkers[0] }
  Survey { maze: proof_only(maze), next, rehearsal }
}

pub fn Survey.step(edit self) {
  claim identical(@maze, old @maze) and @steps == old @steps + 1

  if @seen.add(@next.key()) { @passages.push(@next) }
  step_alone(edit @rehearsal)
  @next = Passage { from: @next.through, through: @next.to, to: @rehearsal.walkers[0] }
  count_one(edit @steps)
}

// Whether it has every passage that the walker will ever make, however long it goes on.
pub spec fn Survey.is_complete(self) -> Bool {
  every k: Int {
    k < 0 or any passage in @passages { passage.begins_after(@maze, k) }
  }
}

pub proof fn once_round_is_enough(survey: Survey) {
  require repeats_after(survey.maze, survey.steps)
  claim survey.is_complete()

  prove every k: Int {
    k < 0 or any passage in survey.passages { passage.begins_after(survey.maze, k) }
  } by {
    if k >= 0 { lists_passage(survey, k) }
  }
}

proof fn lists_passage(survey: Survey, k: Int) {
  require repeats_after(survey.maze, survey.steps) and k >= 0
  decreases k
  claim any passage in survey.passages { passage.begins_after(survey.maze, k) }

  if k >= survey.steps {
    lists_passage(survey, k - survey.steps)
    comes_round(survey.maze, survey.steps, k)
  }
}

proof fn comes_round(maze: Maze, length: Int, steps: Int) {
  require repeats_after(maze, length) and steps >= length
  decreases steps
  claim pose_after(plan_of(maze), pose_of(maze), steps)
    == pose_after(plan_of(maze), pose_of(maze), steps - length)

  if steps > length { comes_round(maze, length, steps - 1) }
}
