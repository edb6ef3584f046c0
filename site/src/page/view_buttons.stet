// The buttons that change how the maze is seen.
import icons { Icon }
import widgets/menus
import ../picture/palette { Coloring }
import ../picture/style { Emphasis, Style }
import ./stage { ask }

pub view ViewButtons() {
  <StyleMenu current={stage.report.style}/>
  <button
    class="ghost icon"
    aria-label="Show the whole maze"
    data-tip="Show the whole maze"
    on.click={ask(:show_all)}
  >
    <Icon name={icons.scan}/>
  </button>
}

view StyleMenu(current: Style) {
  <menus.Menu class="ghost icon" aria-label="Colors" data-tip="Colors">
    view label() { <Icon name={icons.palette}/> }
    for emphasis in Emphasis.all {
      <menus.RadioItem
        checked={current.emphasis == emphasis}
        on.click={ask(:restyle(Style { ..current, emphasis }))}
      >
        {emphasis.label}
      </menus.RadioItem>
    }
    <hr/>
    for coloring in Coloring.all {
      <menus.RadioItem
        checked={current.coloring == coloring}
        on.click={ask(:restyle(Style { ..current, coloring }))}
      >
        {coloring.label}
      </menus.RadioItem>
    }
  </menus.Menu>
}
