// The tools that a person can use on the maze.
import icons { Icon }
import ../pen { PourSize, Tool, first_pour_size, pour_sizes, read_pour_size }
import ../rules/maze { most_walkers }
import ../rules/room { most_rooms }
import ../world { Report }
import ./stage { ask }

// What's in the Walkers box. It's kept here since the world's report is a frame behind the keys.
var typed = first_pour_size.with_commas()
live pour_size = read_pour_size(@typed)

fn type_in_box(text: Str) {
  @typed = text
  ask(:measure(@pour_size))
}

pub fn fill_box(size: PourSize) { type_in_box(size.with_commas()) }

table instructions(tool: Tool) -> Str {
  :pour    => "Click a room to pour a crowd into it."
  :release => "Click a room to send the crowd home, and set one walker going there."
  :draw    => "Drag to lay a line of rooms, or from room to room to join them."
  :one_way => "Drag to lay corridors that only go the way that you drag."
  :weave   => "Drag to fill the floor with a grid of rooms."
  :erase   => "Drag over a door to remove its room, or between two to cut a corridor."
  :turn    => "Click a room to turn its door one notch."
  :look    => "Drag to move, and scroll or pinch to zoom."
}

fn hint(report: Report) -> Str {
  match report.tool {
    :pour if @pour_size is none => "Type a whole number from 1 to 200,000."
    :pour if report.walkers == most_walkers => "The maze can't hold any more walkers."
    :draw | :one_way | :weave if report.rooms == most_rooms => "The maze can't have any more rooms."
    else => instructions(report.tool)
  }
}

pub view Toolbox() {
  report = stage.report

  <section class="toolbox">
    <div class="tools" role="group" aria-label="Tools">
      for tool in Tool.all {
        <button class="ghost" aria-pressed={report.tool == tool} on.click={ask(:pick(tool))}>
          <ToolIcon tool={tool}/>{tool.label}
        </button>
      }
    </div>
    // The hint comes last, so that a longer one doesn't move the box that's being typed in.
    if report.tool == :pour { <PourOptions/> }
    <p id="hint" class="muted">{hint(report)}</p>
  </section>
}

view PourOptions() {
  <div class="pouring">
    <label>
      <span>"Walkers"</span>
      <input
        aria-label="Walkers"
        inputmode="numeric"
        autocomplete="off"
        aria-describedby="hint"
        aria-invalid={@pour_size is none}
        value={@typed}
        on.input={type_in_box(value)}
      />
    </label>
    <div class="segmented" role="group" aria-label="Walkers to pour">
      for size in pour_sizes {
        <button class="small" aria-pressed={@pour_size == size} on.click={fill_box(size)}>
          {size.with_commas()}
        </button>
      }
    </div>
    <button
      class="ghost icon"
      aria-label="Remove all walkers"
      data-tip="Remove all walkers"
      disabled={stage.report.walkers == 0}
      on.click={ask(:clear_walkers)}
    >
      <Icon name={icons.user_x}/>
    </button>
  </div>
}

view ToolIcon(tool: Tool) {
  match tool {
    :pour => <Icon name={icons.sparkles}/>
    :release => <Icon name={icons.footprints}/>
    :draw => <Icon name={icons.pencil}/>
    :one_way => <Icon name={icons.move_right}/>
    :weave => <Icon name={icons.grid_3x3}/>
    :erase => <Icon name={icons.eraser}/>
    :turn => <Icon name={icons.rotate_cw}/>
    :look => <Icon name={icons.hand}/>
  }
}
