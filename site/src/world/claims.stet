// The words that world.stet's claims use. A function of `was`, `request` and `now` is a rule of
// `World.obey`, which is proved of the world before and after any request.
part of world

// ## Kinds of request

// The claims sort requests for themselves, so that a slip in request.stet's table can't change
// them.
spec fn is_about_view(request: Request) -> Bool {
  request is :hover(_) | :choose(_) | :pan(_) | :restyle(_) | :shift(_)
}

spec fn is_about_saves(request: Request) -> Bool {
  request is :save | :copy_link | :begin_opening(_) | :finish_opening | :abandon_opening
}

spec fn may_edit(request: Request) -> Bool {
  request is :tap(_) | :drag(_) | :stroke_point(_) | :nudge_tool(_) | :clear_walkers
}

spec fn finishes_opening(was: World, request: Request) -> Bool {
  request is :finish_opening and was.opening is some(next) and next.is_ready
}

spec fn replaces_maze(was: World, request: Request) -> Bool {
  request is :open(_) or finishes_opening(was, request)
}

spec fn agrees_to_forget(was: World, request: Request) -> Bool {
  request is :forget and was.question is not none
}

spec fn World.is_free(self) -> Bool { @question is none and @opening is none }

// ## The past

// Only a tool, or opening a maze, changes a door or a walker.
spec fn edits_only_by_tool(was: World, request: Request, now: World) -> Bool {
  replaces_maze(was, request)
    or may_edit(request)
    or identical(now.player.state(), was.player.state())
}

// Only opening a maze forgets the past, and only an edit or the scissors forgets what was rewound.
spec fn keeps_the_past(was: World, request: Request, now: World) -> Bool {
  match request {
    _ if replaces_maze(was, request) => true
    :forget_future | :forget =>
      now.player.timeline.has_kept(was.player.timeline, was.player.timeline.time)
    _ if may_edit(request) => now.has_only_added_edits(was)
    else => identical(now.player.timeline, was.player.timeline)
  }
}

// Whether the timeline is untouched, or else has gained edits and kept all that came before them.
// They may only take the place of a future that wasn't worth asking about.
spec fn World.has_only_added_edits(self, was: World) -> Bool {
  (now, before) = (@player.timeline, was.player.timeline)
  identical(now, before)
    or (now.time > before.time
      and now.present.edits > before.present.edits
      and now.has_kept(before, before.time)
      and before.drawing_edits_ahead() < edits_worth_asking_about
      and now.drawing_edits_ahead() == 0
      and @question is none)
}

// Whatever raises the question isn't carried out. Either answer closes it, and Forget drops all
// that's after the moment in view.
spec fn heeds_the_answer(was: World, request: Request, now: World) -> Bool {
  (if now.question is not none { identical(now.player.timeline, was.player.timeline) })
    and (if request is :keep | :forget { now.question is none })
    and (if agrees_to_forget(was, request) { now.player.timeline.end == was.player.timeline.time })
}

// Short of opening a maze, ten drawing edits are never forgotten at once without agreement.
spec fn asks_before_forgetting(was: World, request: Request, now: World) -> Bool {
  replaces_maze(was, request)
    or agrees_to_forget(was, request)
    or now.player.timeline.drawing_edits_lost(was.player.timeline) < 10
}

// ## The controls for time

// Only another control for time, or opening a maze, does away with a press of a step button.
spec fn keeps_step_presses(was: World, request: Request, now: World) -> Bool {
  if was.player.is_stepping() and not replaces_maze(was, request) {
    request is :play | :pause | :rewind | :step_forward | :step_back | :jump(_)
      or identical(now.player, was.player)
  }
}

// No other control moves the slider, so none gives up a jump or cuts off where it's going.
spec fn keeps_the_slider(was: World, request: Request, now: World) -> Bool {
  replaces_maze(was, request) or may_edit(request) or match request {
    :jump(time) if was.is_free() => now.player.chosen_time() == min(time, now.player.timeline.end)
    else => now.player.chosen_time() == was.player.chosen_time()
  }
}

// Rewind heads for the end of the latest drawing edit, or from there for the start. Pressing it on
// the way changes nothing.
spec fn rewinds_to_drawing(was: World, request: Request, now: World) -> Bool {
  if request is :rewind and was.is_free() {
    (past, from) = (now.player.timeline, now.player.chosen_time())
    match (was.player.motion, now.player.motion) {
      (:rewinding(_), _) => identical(now, was)
      (_, :rewinding(to)) if past.follows_drawing(from) => to == 0
      (_, :rewinding(to)) => every time in to + 1..=from { not past.follows_drawing(time) }
      else => false
    }
  }
}

// ## The tools, and the chosen room

// A tap makes at most one edit, and dragging a tool that's used by a tap makes none.
spec fn edits_once_a_tap(was: World, request: Request, now: World) -> Bool {
  match request {
    :tap(_) => now.player.state().edits <= was.player.state().edits + 1
    :drag(_) | :stroke_point(_) | :nudge(_) | :nudge_tool(_) =>
      was.pen.tool.makes_strokes or identical(now.player, was.player)
    else => true
  }
}

// The number to pour is the last that was typed, until another maze is opened.
spec fn keeps_the_number(was: World, request: Request, now: World) -> Bool {
  match request {
    _ if replaces_maze(was, request) => now.pen.pour_size == 10_000
    :measure(size) => now.pen.pour_size == size
    else => now.pen.pour_size == was.pen.pour_size
  }
}

// A tap with Pour adds just that many, unless it raises the question.
spec fn pours_the_number(was: World, request: Request, now: World) -> Bool {
  if request is :tap(pixel) and was.pen.tool == :pour and was.is_free() and now.question is none {
    now.has_poured(was, was.viewport.point_under(pixel))
  }
}

// Whether the pen's number of walkers, or as many as there was room for, have joined the others in
// the room at `point`, and no room has changed. If any have, that's one edit.
spec fn World.has_poured(self, was: World, point: Vec2) -> Bool {
  (now, before) = (@player.state().maze, was.player.state().maze)
  count = was.pen.pour_size else return identical(@player, was.player)
  is_poured(now.walkers, before.walkers, room_at(before, place_of(point)), count)
    and identical(now.rooms, before.rooms)
    and @player.state().edits
      == was.player.state().edits + Int(now.walkers.size > before.walkers.size)
}

// A room stays chosen until the maze is touched again or another is opened, and only a mouse that
// comes over the maze takes its counts away.
spec fn keeps_the_chosen_room(was: World, request: Request, now: World) -> Bool {
  (not now.aim.is_hovering() or was.aim.is_hovering() or request is :hover(some(_)))
    and match request {
      _ if replaces_maze(was, request) => now.aim.chosen is none
      :choose(pixel) => not now.aim.is_hovering()
        and now.aim.chosen
          == RoomName.at(now.player.timeline, place_of(now.viewport.point_under(pixel)))
      :tap(_) | :drag(_) | :stroke_point(_) | :nudge_tool(_) => true
      else => now.aim.chosen == was.aim.chosen
    }
}

// ## Saves

// Whatever changes a room counts as drawing, which the page asks about before it's thrown away,
// until the page has been given it to download.
spec fn notes_unsaved_drawing(was: World, request: Request, now: World) -> Bool {
  if replaces_maze(was, request) or request is :save {
    not now.has_drawing
  } else {
    now.has_noted_any_drawing(was)
  }
}

spec fn World.has_noted_any_drawing(self, was: World) -> Bool {
  @has_drawing
    or (not was.has_drawing
      and identical(@player.state().maze.rooms, was.player.state().maze.rooms))
}

// What's saved or copied is the whole of this maze.
spec fn saves_everything(request: Request, now: World) -> Bool {
  match request {
    :save => now.notices.last() is some(:download(_, saved)) and now.is_held_in(saved)
    :copy_link => now.notices.last() is some(:copy_link(saved)) and now.is_held_in(saved)
    else => true
  }
}

// Whether a save has this world's starting maze, its colors, and the slider's time and end.
spec fn World.is_set_like(self, saved: Save) -> Bool {
  saved.scene == @scene
    and saved.style == @style
    and saved.time == @player.chosen_time()
    and saved.end == @player.timeline.end
}

spec fn World.is_held_in(self, saved: Save) -> Bool {
  @is_set_like(saved) and save.hold(saved.batches, @player.timeline.edits)
}

// The save that's opening is the one in the latest file, and it opens paused at its time.
spec fn opens_just_the_file(was: World, request: Request, now: World) -> Bool {
  given = if request is :begin_opening(file) { save.from_file(file) } else { was.opening?.save }
  (if now.opening is some(next) { next.save == given })
    and (if finishes_opening(was, request) and was.opening is some(next) {
      now.is_opened_from(next)
    })
}

spec fn World.is_opened_from(self, opening: Opening) -> Bool {
  @is_set_like(opening.save)
    and @player.motion == :paused
    and @player.jumping_to is none
    and identical(@player.timeline, opening.timeline)
    and every written: Map<Size, Edit> {
      if save.hold(opening.save.batches, written) { @player.timeline.edits == written }
    }
}

// Saving doesn't change the maze or stop the clock. Nor does trying a save, whatever is asked for
// meanwhile, unless it takes the maze's place.
spec fn saves_cost_nothing(was: World, request: Request, now: World) -> Bool {
  if not replaces_maze(was, request) and (is_about_saves(request) or was.opening is not none) {
    identical(now.player, was.player) and now.scene == was.scene
  }
}
