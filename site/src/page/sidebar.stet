// The panel beside the maze.
import icons { Icon }
import ../scenes/scene { Scene }
import ./inspector { Inspector }
import ./opener { OpenButton }
import ./sharing { CopyLinkButton, SaveButton }
import ./stage
import ./toolbox { Toolbox }

pub view Sidebar() {
  <aside class="sidebar">
    <div class="controls">
      <h1>"Revolving Door Maze"</h1>
      <ScenePicker/>
      <Toolbox/>
    </div>
    <Inspector/>
  </aside>
}

view ScenePicker() {
  report = stage.report

  <section class="scene">
    <div class="picker">
      <select aria-label="Maze" value={report.scene} on.change={opener.open(:scene(value))}>
        for scene in Scene.all { <option value={scene.name}>{scene.title}</option> }
      </select>
      <button
        class="ghost icon"
        aria-label="Start over"
        data-tip="Start this maze over"
        on.click={opener.open(:scene(report.scene))}
      >
        <Icon name={icons.rotate_ccw}/>
      </button>
    </div>
    <div class="saves">
      <SaveButton/>
      <OpenButton/>
      <CopyLinkButton/>
    </div>
    <p class="muted caption">{report.scene.caption()}</p>
    <p id="census">
      "{report.walkers.with_noun("walker", "walkers")} in {report.rooms.with_noun("room", "rooms")}"
    </p>
  </section>
}
