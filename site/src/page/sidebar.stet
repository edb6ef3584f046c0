// The panel beside the maze.
import icons { Icon }
import router
import widgets/dialog
import ../scenes/scene { Scene }
import ./inspector { Inspector }
import ./sharing { CopyLinkButton, SaveButton }
import ./stage { ask }
import ./toolbox { Toolbox }

pub view Sidebar() {
  <aside class="sidebar">
    <h1>"Revolving Door Maze"</h1>
    <ScenePicker/>
    <Toolbox/>
    <Inspector/>
  </aside>
}

task ask_before_losing_drawing {
  run while stage.report.has_drawing

  await router.ask_before_leaving("Throw away what you've drawn?")
}

// A rewind can't take this back.
action open(scene: Scene) {
  skip if running

  if stage.report.has_drawing {
    is_sure = await dialog.confirm(
      "Throw away what you've drawn?",
      accept: "Throw away",
      is_destructive: true,
    )
    if not is_sure { return }
  }

  ask(:open(scene))
}

view ScenePicker() {
  report = stage.report

  <section class="scene">
    <div class="picker">
      <select aria-label="Maze" value={report.scene} on.change={open(value)}>
        for scene in Scene.all { <option value={scene.name}>{scene.title}</option> }
      </select>
      <button
        class="ghost icon"
        aria-label="Start over"
        data-tip="Start this maze over"
        on.click={open(report.scene)}
      >
        <Icon name={icons.rotate_ccw}/>
      </button>
    </div>
    <div class="saves">
      <SaveButton/>
      <CopyLinkButton/>
    </div>
    <p class="muted caption">{report.scene.caption()}</p>
    <p id="census">
      "{report.walkers.with_noun("walker", "walkers")} in {report.rooms.with_noun("room", "rooms")}"
    </p>
  </section>
}
