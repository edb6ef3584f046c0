// All that goes on behind the page. It takes a person's requests, and reports what to tell them.
import shading { Vec2, mix, smoothstep, vec2 }
import extra/gestures
import ./aim { Aim }
import ./floor { center, place_of }
import ./inspection { Inspection, inspect }
import ./opening { Opening }
import ./pen { Pen, Tool, first_pour_size, weave_radius }
import ./picture/guides { Ring }
import ./picture/style { Style }
import ./player { Motion, Player }
import ./request { Request }
import ./room_name { RoomName }
import ./rules/counter { count_one }
import ./rules/room { RoomId }
import ./rules/state { Edit, is_poured, room_at }
import ./rules/timeline
import ./rules/tour
import ./save { Save, fingerprint_of }
import ./scenes/scene { Scene }
import ./speed { Gear, Gearbox }
import ./viewport { Viewport }

part world/claims

// A scene that opens close up pulls back over this many steps.
const opening_steps: F32 = 36
const stroke_spacing: F32 = 0.1

// Steps this long can bring the middle of the view within a stroke's reach of any door.
const nudge_length: F32 = 0.5

// A person is asked before this many drawing edits are forgotten at once.
const edits_worth_asking_about = 10

// Something for the page to act on once. `refused` and `ready` are about the save that's opening.
pub type Notice = download(name: Text, Save) | copy_link(Save) | refused | ready

// - While a person is being asked whether to forget some drawing edits, `question` has their
//   number.
// - `has_drawing` is whether a drawing edit has been made since the maze was opened or saved.
// - While there's an `opening`, the player is held just as it was.
pub type World {
  pub readonly player: Player,
  pub readonly viewport: Viewport = Viewport(),
  pub readonly scene: Scene,
  pub readonly style: Style,
  gearbox: Gearbox,
  pen: Pen,
  aim: Aim = Aim(),
  opening_zoom: F32,
  changes: Size = 0,
  has_drawing: Bool = false,
  question: Size? = none,
  opening: Opening? = none,
  notices: List<Notice> = [],
}
  claim @opening is none or @question is none
  // The number is true, and the clock stands still so that it stays true.
  claim if @question is some(count) {
    count == @player.timeline.drawing_edits_ahead()
      and count >= 10
      and @player.motion == :paused
      and @player.jumping_to is none
  }

// `size` is the canvas's. The maze is framed from the start, since a person may be quicker than the
// first frame.
pub fn World.new(scene: Scene, size: Vec2) -> World {
  World.around(Player(scene.start()), scene, scene.style(), size)
}

fn World.around(take player: Player, scene: Scene, style: Style, size: Vec2) -> World {
  pen = Pen(if scene == :blank { :draw } else { :pour }, first_pour_size)
  var world = World {
    player,
    scene,
    pen,
    style,
    gearbox: Gearbox(scene.gear),
    opening_zoom: scene.zoom,
  }

  world.frame(size)
  world
}

// This differs whenever anything but steps has changed the maze.
pub fn World.revision(self) -> (Int, Int) { (@changes, @player.state().edits) }

pub fn World.gear(self) -> Gear { @gearbox.gear(@player.state().maze.walkers.size) }

// Whether the request has to wait for `hurry_steps`. While a save is opening, an edit is dropped.
pub fn World.waits_for_steps(self, request: Request) -> Bool {
  @player.is_stepping() and @opening is none and request.comes_after_steps(@pen.tool)
}

// Takes a frame's worth of the steps that have been asked for, whatever the speed. The view stays
// still, so that a click which is waiting lands where it was aimed.
pub fn World.hurry_steps(edit self) {
  proved require @player.is_stepping() and @opening is none
  claim never panics except [count_one]
  claim identical(self, World { ..old self, player: @player })
  claim @player.timeline.has_kept(old @player.timeline, old @player.timeline.end)

  @player.run(speed.rate(speed.top_gear(@player.state().maze.walkers.size)))
}

pub fn World.obey(edit self, request: Request) {
  proved require not @waits_for_steps(request)

  // The past. These and the rest are spelled out in world/claims.stet.
  claim edits_only_by_tool(old self, request, self)
  claim keeps_the_past(old self, request, self)
  claim heeds_the_answer(old self, request, self)
  claim asks_before_forgetting(old self, request, self) by {
    timeline.loses_only_what_was_ahead(@player.timeline, old @player.timeline)
  }

  // The controls for time.
  claim keeps_step_presses(old self, request, self)
  claim keeps_the_slider(old self, request, self)
  claim rewinds_to_drawing(old self, request, self)

  // The tools, and the chosen room.
  claim edits_once_a_tap(old self, request, self)
  claim keeps_the_number(old self, request, self)
  claim pours_the_number(old self, request, self)
  claim keeps_the_chosen_room(old self, request, self)

  // Saves.
  claim notes_unsaved_drawing(old self, request, self)
  claim saves_everything(request, self)
  claim opens_just_the_file(old self, request, self)
  claim saves_cost_nothing(old self, request, self)

  if not @hears(request) { return }
  match request {
    :open(scene) => @replace_with(World(scene, @viewport.size))
    :save => {
      @has_drawing = false
      steps = @player.timeline.steps_before(@player.chosen_time())
      @notices.push(:download(save.file_name(@scene, steps), @to_save()))
    }
    :copy_link => @notices.push(:copy_link(@to_save()))
    :begin_opening(file) => @begin_opening(file)
    :finish_opening => @finish_opening()
    :abandon_opening => @opening = none
    :play => @player.play()
    :pause => @player.pause()
    :rewind => @player.rewind()
    :step_forward => @player.step_forward()
    :step_back => @player.step_back()
    :jump(time) => @player.jump(time)
    :forget_future => if @player.jumping_to is none and not @stop_to_ask() {
      @player.forget_future()
    }
    :keep => @question = none
    :forget => if @question.take() is not none { @player.forget_future() }
    :shift(gear) => @gearbox.shift(gear)
    :pan(motion) => @viewport.follow(motion)
    :show_all => {
      @opening_zoom = 1
      @viewport.resume_framing()
    }
    :restyle(style) => @style = style
    :pick(tool) => @pen = Pen(tool, @pen.pour_size)
    :measure(size) => @pen = Pen(@pen.tool, size)
    :hover(pixel) => @aim.hover(pixel)
    :choose(pixel) => @aim.choose_by_finger(@player.timeline, @viewport.point_under(pixel))
    :tap(pixel) => @tap(@viewport.point_under(pixel))
    :drag(motion) => if @pen.tool.makes_strokes {
      @stroke(motion)
    } else {
      @viewport.follow(motion)
    }
    :stroke_point(point) => if @pen.tool.makes_strokes { @use_tool(point) }
    :nudge(way) => _ = @viewport.slide(way * nudge_length)
    :nudge_tool(way) => {
      motion = @viewport.slide(way * nudge_length)
      if @pen.tool.makes_strokes { @stroke(motion) }
    }
    :lift => @pen.lift()
    :clear_walkers => @apply(:clear_walkers)
  }
}

pub fn World.take_notices(edit self) -> List<Notice> { replace(edit @notices, []) }

fn World.replace_with(edit self, take next: World) {
  self = World { ..next, changes: @changes + 1, notices: @notices }
}

fn World.hears(self, request: Request) -> Bool {
  // Whatever could answer a question, or save the drawing, gets through with no GPU.
  claim if result and @question is not none { is_about_view(request) or not request.needs_gpu }

  request.is_heard(@pen.tool, is_asking: @question is not none, is_opening: @opening is not none)
}

fn World.to_save(self) -> Save {
  Save {
    scene: @scene,
    fingerprint: fingerprint_of(@player.timeline.start()),
    style: @style,
    batches: save.batches_of(@player.timeline.edits),
    time: @player.chosen_time(),
    end: @player.timeline.end,
  }
}

fn World.begin_opening(edit self, file: [u8]) {
  @opening = Opening.of(file)
  if @opening is none { return @notices.push(:refused) }

  // A link or a dropped file can come while the question is open, and that's as good as Keep.
  @question = none
}

fn World.finish_opening(edit self) {
  if @opening?.is_ready != true { return }
  opening = @opening.take() else never
  (scene, style) = (opening.save.scene, opening.save.style)
  @replace_with(
    World.around(Player.paused_in(opening.into_timeline()), scene, style, @viewport.size)
  )
}

pub fn World.tool(self) -> Tool { @pen.tool }

// A quick stroke is heard at just a few points, so this fills in the ones between.
pub fn World.points_along(self, motion: gestures.Motion) -> List<Vec2> {
  from = @viewport.point_under(vec2(F32(motion.x - motion.dx), F32(motion.y - motion.dy)))
  to = @viewport.point_under(vec2(F32(motion.x), F32(motion.y)))
  count = max(((to - from).length() / stroke_spacing).ceil().to_int_clamped(), 1)
  var points = List<Vec2>()
  for k in 0..=count { points.push(from.mix(to, F32(k) / F32(count))) }
  points
}

fn World.tap(edit self, point: Vec2) {
  proved require @question is none and @opening is none
  proved require @pen.tool == :look or not @player.is_stepping()

  if @pen.tool == :look { @aim.tap_with_look(@player.timeline, point) } else { @use_tool(point) }
}

fn World.stroke(edit self, motion: gestures.Motion) {
  proved require @question is none and @opening is none and not @player.is_stepping()
  claim never panics except [count_one]
  claim @has_noted_any_drawing(old self) and @has_only_added_edits(old self)
  claim @aim.is_hovering() == (old @aim).is_hovering()

  for point in @points_along(motion) {
    if @question is none { @use_tool(point) }
  }
}

fn World.use_tool(edit self, point: Vec2) {
  proved require @question is none and @opening is none and not @player.is_stepping()
  claim never panics except [count_one]
  claim @has_noted_any_drawing(old self) and @has_only_added_edits(old self)
  claim if (old @pen).tool == :pour and @question is none { @has_poured(old self, point) }
  claim @aim.is_hovering() == (old @aim).is_hovering()

  if @pen.tool.makes_strokes { @viewport.hold_still() }
  rooms = @player.state().maze.rooms.size
  if @pen.use_at(@player.state().maze, point) is some(change) { @apply(change) }
  if @player.state().maze.rooms.size > rooms { @aim.notice_new_room(@player.timeline) }
}

fn World.apply(edit self, change: Edit) {
  proved require @question is none and @opening is none and not @player.is_stepping()
  claim never panics except [count_one]
  claim @has_noted_any_drawing(old self) and @has_only_added_edits(old self)

  if @stop_to_ask() { return }
  @player.apply(change)
  count_one(edit @changes)
  if change.is_drawing() { @has_drawing = true }
  if change is :release(_) { @gearbox.begin_search() }
}

// Raises the question if too much drawing would be forgotten with the future, and returns whether
// it has.
fn World.stop_to_ask(edit self) -> Bool {
  proved require @opening is none and not @player.is_stepping()

  count = @player.timeline.drawing_edits_ahead()
  if count < edits_worth_asking_about { return false }
  @player.halt()
  @pen.lift()
  @question = count
  true
}

// Moves on by one frame. `size` is the canvas's.
pub fn World.run(edit self, seconds: F64, size: Vec2) {
  claim never panics except [count_one]

  // No frame loses a time that's been reached, or changes how things were then.
  claim @player.timeline.has_kept(old @player.timeline, old @player.timeline.end)
  claim @player.timeline.drawing_edits_lost(old @player.timeline) == 0
  claim @has_drawing == old @has_drawing

  // Neither the clock nor the window changes which room is chosen.
  claim @aim.chosen == old @aim.chosen and @aim.is_hovering() == (old @aim).is_hovering()

  // The maze stands still while a save is opening, and is just as it was if that's refused.
  claim if old @opening is not none { identical(@player, old @player) }
  claim if @opening is some(next) { next.save == (old @opening)?.save }

  if @opening is none {
    @player.run(seconds * speed.rate(@gear()))
    @gearbox.run(@player, seconds)
  } else {
    @go_on_opening(seconds)
  }

  @frame(size)
}

fn World.go_on_opening(edit self, seconds: F64) {
  edit opening = @opening else return
  if opening.is_ready { return }
  if not opening.run(seconds) {
    @opening = none
    @notices.push(:refused)
  } else if opening.is_ready {
    @notices.push(:ready)
  }
}

fn World.frame(edit self, size: Vec2) {
  opened = smoothstep(0, opening_steps, F32(@player.state().steps) + F32(@player.progress))
  @viewport.resize(size)
  @viewport.frame(@player.state().maze, 1 / mix(1 / @opening_zoom, 1, opened))
}

fn World.room_on_show(self) -> RoomId? { @aim.room_on_show(@player.timeline, @viewport) }

pub fn World.cursor(self) -> Ring? {
  if @pen.tool == :weave and @aim.point(@viewport) is some(point) {
    Ring { center: point, radius: weave_radius }
  } else {
    Ring { center: center(@player.state().maze, try @room_on_show()), radius: 0.4 }
  }
}

pub data Report {
  scene: Scene = :rose,
  motion: Motion = :paused,
  gear: Gear = 2,
  style: Style = Style {},
  tool: Tool = :pour,
  time: Size = 0,
  end: Size = 0,
  is_jumping: Bool = false,
  steps: Size = 0,
  rooms: Size = 0,
  walkers: Size = 0,
  tour_length: Size? = none,
  is_trapped: Bool = false,
  inspection: Inspection? = none,
  has_drawing: Bool = false,
  question: Size? = none,
  percent_opened: Int? = none,
}

pub fn World.report(self) -> Report {
  claim never panics

  // The tour that's announced is real, and the counts that are shown are the room's own, and fair.
  claim if result.tour_length is some(length) { tour.repeats_after(@player.state().maze, length) }
  claim if @room_on_show() is some(id) { result.inspection == inspect(@player.state().maze, id) }
  claim if result.inspection is some(room) {
    every one in room.tallies {
      every other in room.tallies { one.sent <= other.sent + 1 }
    }
  }

  // With no mouse over the maze, any counts are of a room that's just where the chosen one stood.
  claim if not @aim.is_hovering() and result.inspection is not none {
    @room_on_show() is some(id) and @player.state().maze.rooms[id].place == @aim.chosen?.place
  }

  state = @player.state()
  Report {
    scene: @scene,
    motion: if @opening is none { @player.motion } else { :paused },
    gear: @gear(),
    style: @style,
    tool: @pen.tool,
    time: @player.chosen_time(),
    end: @player.timeline.end,
    is_jumping: @player.jumping_to is not none,
    steps: state.steps,
    rooms: state.maze.rooms.size,
    walkers: state.maze.walkers.size,
    tour_length: state.tour_length(),
    is_trapped: state.is_trapped(),
    inspection: @room_on_show().map(id => inspect(state.maze, id)),
    has_drawing: @has_drawing,
    question: @question,
    percent_opened: @opening?.percent_to_show(),
  }
}
