// The controls for time.
import icons { Icon }
import ../request { Request }
import ../speed { Gear }
import ./stage { ask }

live is_running = stage.report.motion is :playing | :rewinding(_)

// The maze is held still while a save is opening.
live is_held = stage.report.percent_opened is not none

pub live play_or_pause: Request = if @is_running { :pause } else { :play }

pub view Transport() {
  report = stage.report

  <footer class="transport">
    <Buttons/>
    <label class="scrubber">
      <span id="steps">"Step {report.steps.with_commas()}"</span>
      <input
        type="range"
        aria-label="Time"
        min="0"
        max={report.end}
        disabled={@is_held}
        value={report.time}
        on.input={ask(:jump(value))}
      />
    </label>
    <button
      class="ghost icon"
      aria-label="Forget the rest"
      data-tip="Forget the steps and edits that were rewound"
      disabled={report.time == report.end or report.is_jumping or @is_held}
      on.click={ask(:forget_future)}
    >
      <Icon name={icons.scissors}/>
    </button>
    <label class="speed">
      <span id="speed">{describe(report.gear)}</span>
      <input
        type="range"
        aria-label="Speed"
        min="0"
        max={speed.top_gear(report.walkers)}
        value={report.gear}
        on.input={ask(:shift(value))}
      />
    </label>
  </footer>
}

fn describe(gear: Gear) -> Text {
  rate = speed.rate(gear)
  if rate < 1.0 { return "1 step in {(1.0 / rate).to_fixed(0)} seconds" }
  "{rate.to_int_clamped().with_noun("step", "steps")} a second"
}

view Buttons() {
  motion = stage.report.motion
  is_stuck = stage.report.time == 0 or @is_held

  <div class="buttons">
    <button aria-pressed={motion is :rewinding(_)} disabled={is_stuck} on.click={ask(:rewind)}>
      <Icon name={icons.rewind}/>"Rewind"
    </button>
    <button
      class="ghost icon"
      aria-label="Step back"
      data-tip="Step back, or undo an edit"
      disabled={is_stuck}
      on.click={ask(:step_back)}
    >
      <Icon name={icons.step_back}/>
    </button>
    <button class="primary" disabled={@is_held} on.click={ask(@play_or_pause)}>
      if @is_running {
        <Icon name={icons.pause}/> "Pause"
      } else {
        <Icon name={icons.play}/> "Play"
      }
    </button>
    <button
      class="ghost icon"
      aria-label="Step forward"
      data-tip="Step forward"
      disabled={@is_held}
      on.click={ask(:step_forward)}
    >
      <Icon name={icons.step_forward}/>
    </button>
  </div>
}
