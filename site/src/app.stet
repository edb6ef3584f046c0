// The page: a maze, with its controls round it.
import uploads { DropZone }
import widgets/dialog { ConfirmDialog }
import widgets/toasts { ToastList }
import widgets/tooltips { Tooltips }
import ./page/banner { Banner }
import ./page/color_key { ColorKey }
import ./page/help { Help }
import ./page/opener { OpeningProgress }
import ./page/question { Question }
import ./page/sharing { LinkToSelect }
import ./page/sidebar { Sidebar }
import ./page/stage { Stage }
import ./page/transport { Transport }
import ./page/view_buttons { ViewButtons }

with sharing.Copier = sharing.BrowserCopier {}

view Page() {
  <DropZone class="app dark" on.keydown={help.press(event)} on.files={opener.open_first(value)}>
    <Sidebar/>
    <main class="stage">
      <Stage/>
      <Banner/>
    </main>
    <div class="viewbar">
      if stage.report.percent_opened is some(percent) {
        <OpeningProgress percent={percent}/>
      } else {
        <ColorKey/>
      }
      <ViewButtons/>
      <Help/>
    </div>
    <Transport/>
    <Tooltips/>
    <ToastList/>
    <ConfirmDialog/>
    <LinkToSelect/>
    if stage.report.question is some(count) { <Question drawing_edits={count}/> }
  </DropZone>
}
