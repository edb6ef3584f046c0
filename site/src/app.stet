// The page: a maze, with its controls round it.
import widgets/dialog { ConfirmDialog }
import widgets/toasts { ToastList }
import widgets/tooltips { Tooltips }
import ./page/banner { Banner }
import ./page/color_key { ColorKey }
import ./page/help { Help }
import ./page/question { Question }
import ./page/sharing { LinkToSelect }
import ./page/sidebar { Sidebar }
import ./page/stage { Stage }
import ./page/transport { Transport }
import ./page/view_buttons { ViewButtons }

view Page() {
  <div class="app dark" on.keydown={help.press(event)}>
    <Sidebar/>
    <main class="stage">
      <Stage/>
      <Banner/>
    </main>
    <div class="viewbar">
      <ColorKey/>
      <ViewButtons/>
      <Help/>
    </div>
    <Transport/>
    <Tooltips/>
    <ToastList/>
    <ConfirmDialog/>
    <LinkToSelect/>
    if stage.report.question is some(count) { <Question drawing_edits={count}/> }
  </div>
}
