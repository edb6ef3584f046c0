// The tools that a person can use on the maze.
import icons { Icon }
import ../pen { Tool, pour_sizes }
import ../rules/maze { most_walkers }
import ../rules/room { most_rooms }
import ../world { Report }
import ./stage { ask }

table instructions(tool: Tool) -> Str {
  :pour    => "Click a room to pour a crowd into it."
  :release => "Click a room to send the crowd home, and set one walker going there."
  :draw    => "Drag to lay a line of rooms, or from room to room to join them."
  :one_way => "Drag to lay corridors that only go the way that you drag."
  :weave   => "Drag to fill the floor with a grid of rooms."
  :erase   => "Drag over a door to remove its room, or between two to cut a corridor."
  :turn    => "Click a room to turn its door one notch."
  :look    => "Drag to move, and scroll or pinch to zoom."
}

fn hint(report: Report) -> Str {
  match report.tool {
    :pour if report.walkers == most_walkers => "The maze can't hold any more walkers."
    :draw | :one_way | :weave if report.rooms == most_rooms => "The maze can't have any more rooms."
    else => instructions(report.tool)
  }
}

pub view Toolbox() {
  report = stage.report

  <section class="toolbox">
    <div class="tools" role="group" aria-label="Tools">
      for tool in Tool.all {
        <button class="ghost" aria-pressed={report.tool == tool} on.click={ask(:pick(tool))}>
          <ToolIcon tool={tool}/>{tool.label}
        </button>
      }
    </div>
    <p id="hint" class="muted">{hint(report)}</p>
    if report.tool == :pour { <PourOptions/> }
  </section>
}

view PourOptions() {
  <div class="pouring">
    <div class="segmented" role="group" aria-label="Walkers to pour">
      for size in pour_sizes {
        <button
          class="small"
          aria-pressed={stage.report.pour_size == size}
          on.click={ask(:measure(size))}
        >
          {size.with_commas()}
        </button>
      }
    </div>
    <button
      class="ghost icon"
      aria-label="Remove all walkers"
      data-tip="Remove all walkers"
      disabled={stage.report.walkers == 0}
      on.click={ask(:clear_walkers)}
    >
      <Icon name={icons.user_x}/>
    </button>
  </div>
}

view ToolIcon(tool: Tool) {
  match tool {
    :pour => <Icon name={icons.sparkles}/>
    :release => <Icon name={icons.footprints}/>
    :draw => <Icon name={icons.pencil}/>
    :one_way => <Icon name={icons.move_right}/>
    :weave => <Icon name={icons.grid_3x3}/>
    :erase => <Icon name={icons.eraser}/>
    :turn => <Icon name={icons.rotate_cw}/>
    :look => <Icon name={icons.hand}/>
  }
}
