// Noticing when a lone walker has settled into a tour.
//
// The walker comes back to the same room again and again, which means nothing while any door
// differs. So a watch marks the walker and all the doors, and waits for them to come round. The
// walker may not have settled when the mark was made, so now and then the watch makes a new one.
import ./counter { count_one }
import ./maze { Maze }
import ./room { RoomId, notch_after }

// All that decides what a lone walker will do.
pub spec data Pose { at: Int, doors: [Int] }

pub spec fn pose_of(maze: Maze) -> Pose {
  Pose { at: maze.walkers.first() else 0, doors: maze.rooms.map(room => Int(room.door)) }
}

// For each room, where its exits lead.
pub spec fn plan_of(maze: Maze) -> [[RoomId]] {
  maze.rooms.map(room => room.exits.map(exit => exit.to))
}

pub spec fn next_pose(plan: [[RoomId]], pose: Pose) -> Pose {
  exits = plan.get(pose.at) else return pose
  door = pose.doors.get(pose.at) else return pose
  to = exits.get(door) else return pose
  Pose { at: to, doors: pose.doors.with_item_at(pose.at, notch_after(door, exits.size)) }
}

pub spec fn pose_after(plan: [[RoomId]], pose: Pose, steps: Int) -> Pose {
  decreases steps

  if steps <= 0 { pose } else { next_pose(plan, pose_after(plan, pose, steps - 1)) }
}

// Whether the walker and every door will be just as they are now, after this many steps.
pub spec fn repeats_after(maze: Maze, steps: Int) -> Bool {
  maze.walkers.size == 1
    and steps > 0
    and pose_after(plan_of(maze), pose_of(maze), steps) == pose_of(maze)
}

pub type Watch {
  marked_room: RoomId,
  marked_doors: List<Int>,
  since_mark: Size = 0,
  patience: Int,
  pub readonly tour_length: Size? = none,
}
  claim @patience >= 0

// Whether what the watch believes is true of this maze.
pub spec fn Watch.follows(self, maze: Maze) -> Bool {
  if @tour_length is some(length) { return repeats_after(maze, length) }
  mark = Pose { at: @marked_room, doors: @marked_doors }
  maze.walkers.size == 1 and pose_after(plan_of(maze), mark, @since_mark) == pose_of(maze)
}

pub fn Watch.new(maze: Maze) -> Watch {
  require maze.walkers.size == 1
  claim result.follows(maze)

  // If every corridor goes both ways, a tour takes each exit at most once, so that's long enough to
  // wait.
  mark(maze, maze.rooms.sum(room => room.exits.size))
}

fn mark(maze: Maze, patience: Int) -> Watch {
  proved require patience >= 0

  Watch { marked_room: maze.walkers[0], marked_doors: doors_of(maze), patience }
}

fn doors_of(maze: Maze) -> List<Int> { maze.rooms.map(room => Int(room.door)) }

// Moves the walker on by one room, and looks for a repeat.
pub fn Watch.step(edit self, edit maze: Maze) {
  proved require @follows(maze)
  claim @follows(maze) and maze.has_stepped(old maze)

  step_alone(edit maze)
  if @tour_length is some(length) {
    proof steps_commute(plan_of(maze), pose_of(old maze), length)
    return
  }

  count_one(edit @since_mark)
  if @is_at_mark(maze) {
    @tour_length = @since_mark
  } else if @since_mark >= @patience {
    // One-way corridors can make a tour of any length, so each wait is longer than the last.
    self = mark(maze, @patience + @patience / 4 + 1)
  }
}

fn step_alone(edit maze: Maze) {
  proved require maze.walkers.size == 1
  claim maze.has_stepped(old maze) and plan_of(maze) == plan_of(old maze)
  claim pose_of(maze) == next_pose(plan_of(maze), pose_of(old maze))

  maze.step()
}

fn Watch.is_at_mark(self, maze: Maze) -> Bool {
  maze.walkers[0] == @marked_room and doors_of(maze) == @marked_doors
}

// This is why a tour that has come round once goes on coming round.
proof fn steps_commute(plan: [[RoomId]], pose: Pose, steps: Int) {
  claim pose_after(plan, next_pose(plan, pose), steps)
    == next_pose(plan, pose_after(plan, pose, steps))
}

// The next rooms whose doors a lone walker will go through, in order.
pub fn route(maze: Maze, length: Size) -> List<RoomId> {
  require maze.walkers.size == 1

  var rehearsal = copy maze, rooms = List<RoomId>()
  for _ in 0..length {
    rooms.push(rehearsal.walkers[0])
    rehearsal.step()
  }

  rooms
}
