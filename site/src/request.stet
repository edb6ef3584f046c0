// All that a person can ask of the world, and what becomes of each request on its way there.
//
// The page drops a request that `needs_gpu` if it has found that there's none. The inbox passes on
// the rest, each in its `turn`. The world then obeys one if it's `heard`, and otherwise drops it.
// To add a request, give it a row here, and an arm in `World.obey`.
import shading { Vec2 }
import extra/gestures { Motion }
import ./pen { PourSize, Tool }
import ./picture/style { Style }
import ./scenes/scene { Scene }
import ./speed { Gear }

pub table Request         | turn: Turn               | heard: Heard     | needs_gpu: Bool {
  // Watching. A mouse or the keys `hover`. A finger can't, so it has to `choose` (aim.stet).
  hover(pixel: Vec2?)     | :ahead                   | :always          | true
  choose(pixel: Vec2)     | :ahead                   | :always          | true
  pan(Motion)             | :ahead                   | :always          | true
  restyle(Style)          | :ahead                   | :always          | true
  shift(Gear)             | :ahead                   | :always          | true
  show_all                | :in_order                | :unless_asking   | true
  nudge(way: Vec2)        | :in_order                | :unless_asking   | true

  // Time. Canceling a save pauses, and has to work with no GPU.
  play                    | :ahead_unless_stepping   | :when_free       | true
  pause                   | :ahead_unless_stepping   | :when_free       | false
  rewind                  | :in_order                | :when_free       | true
  step_forward            | :in_order                | :when_free       | true
  step_back               | :in_order                | :when_free       | true
  jump(Size)              | :in_order                | :when_free       | true
  forget_future           | :after_steps             | :when_free       | true

  // Tools. If `measure` were ever dropped, a pour could differ from what's in the Walkers box.
  pick(Tool)              | :in_order                | :unless_asking   | true
  measure(PourSize?)      | :in_order                | :always          | false
  tap(pixel: Vec2)        | :after_steps_unless_look | :when_free       | true
  drag(Motion)            | :as_stroke               | :free_or_panning | true
  stroke_point(Vec2)      | :after_steps_if_stroke   | :when_free       | true
  nudge_tool(way: Vec2)   | :after_steps_if_stroke   | :when_free       | true
  lift                    | :end_of_stroke           | :unless_asking   | true
  clear_walkers           | :after_steps             | :when_free       | true

  // The answers to the question of whether to forget rewound drawing.
  keep                    | :in_order                | :always          | false
  forget                  | :in_order                | :always          | false

  // Mazes and saves. `begin_opening` gets a file ready, and `finish_opening` puts it in view.
  open(Scene)             | :in_order                | :always          | false
  save                    | :in_order                | :always          | false
  copy_link               | :in_order                | :always          | false
  begin_opening(List<u8>) | :in_order                | :always          | false
  finish_opening          | :in_order                | :always          | false
  abandon_opening         | :in_order                | :always          | false
}

// Requests never pass each other, except that some pass a long stroke that's still being made.
pub type Turn =
  // It can't change the stroke's edits, so it goes ahead.
  | ahead
  // So does this, except that it would call off any steps that the stroke is waiting for.
  | ahead_unless_stepping
  // It waits for the stroke, as all those below do.
  | in_order
  // It also waits for earlier presses of the step buttons, which an edit would lose.
  | after_steps
  // These do so only with a tool that could make it an edit.
  | after_steps_unless_look
  | after_steps_if_stroke
  // With a tool that makes strokes, it's split into a `stroke_point` for each point on the floor.
  | as_stroke
  // It joins the stroke, so that it doesn't hold up those that could go ahead.
  | end_of_stroke

// The world is free unless it's asking whether to forget rewound drawing, or a save is opening.
pub type Heard =
  | always
  // A person can still look round while a save is opening.
  | unless_asking
  // The rest of a stroke, or a shortcut, could change what the question is about.
  | when_free
  // A drag is `when_free` with a tool that makes strokes. Otherwise it only pans, `unless_asking`.
  | free_or_panning

// This is judged by the tool alone, since what it will do depends on the maze that the steps lead
// to.
pub fn Request.comes_after_steps(self, tool: Tool) -> Bool {
  match @turn {
    :ahead | :ahead_unless_stepping | :in_order | :end_of_stroke => false
    :after_steps => true
    :after_steps_unless_look => tool != :look
    :after_steps_if_stroke | :as_stroke => tool.makes_strokes
  }
}

pub fn Request.is_heard(self, tool: Tool, is_asking: Bool, is_opening: Bool) -> Bool {
  match @heard {
    :always => true
    :unless_asking => not is_asking
    :when_free => not is_asking and not is_opening
    :free_or_panning => not is_asking and not (is_opening and tool.makes_strokes)
  }
}
