// Opens another maze, from the list, a file or a link. A save is checked right through before
// anything is asked, so a bad one only ever gets the message.
import icons { Icon }
import router
import uploads { FileButton }
import widgets/dialog
import widgets/toasts
import ../pen { first_pour_size }
import ../save
import ../scenes/scene { Scene }
import ./pointer
import ./stage { ask }
import ./toolbox

// A link is known by what follows its #.
pub type Choice = scene(Scene) | file(File) | link(Text)

// The links that the present maze and the one that's opening came by, or "" if they didn't.
var link = ""
var next_link = ""

task ask_before_losing_drawing {
  run while stage.report.has_drawing

  await router.ask_before_leaving("Throw away what you've drawn?")
}

// Following a link to this page doesn't load it again. The event comes even if the link is the one
// that's already in the address.
task follow_links {
  loop {
    fragment = Window.address().cut('#').1 else ""
    if fragment.is_empty() { @link = "" } else { open(:link(fragment)) }
    await Window.wait_for(["popstate"])
  }
}

pub action open(choice: Choice) {
  restart if running

  offer_save.stop()
  ask(:abandon_opening)
  @next_link = if choice is :link(fragment) { fragment } else { "" }
  match choice {
    :scene(scene) => if await agree_to_replace() {
      stage.open_scene(scene)
      start_afresh()
    }
    :file(file) if Files.size(file) > save.largest_file => refuse()
    :file(file) => begin(await Files.read_bytes(file))
    :link(fragment) => begin(save.file_in(fragment))
  }
}

pub fn open_first(files: [File]) {
  if files.first() is some(file) { open(:file(file)) }
}

fn begin(file: List<u8>?) {
  if file is some(bytes) { ask(:begin_opening(bytes)) } else { refuse() }
}

pub fn refuse() {
  toasts.show("That isn't a saved maze, or it's damaged.", kind: :error, duration: 10s)
  show_link()
}

pub action offer_save() {
  restart if running

  if await agree_to_replace() {
    stage.open_ready_save()
    start_afresh()
  }
}

// A rewind can't bring back a maze that's replaced. If a person declines, the other is abandoned.
fn agree_to_replace() -> Bool {
  is_sure = not stage.report.has_drawing
    or await dialog.confirm(
      "Throw away what you've drawn?",
      accept: "Throw away",
      is_destructive: true,
    )
  if not is_sure { abandon() }
  is_sure
}

// Sets up the rest of the page for a new maze.
fn start_afresh() {
  // A button or a finger may still be down, and mustn't draw on the new maze.
  pointer.let_go()
  toolbox.fill_box(first_pour_size)
  @link = @next_link
  show_link()
}

fn abandon() {
  ask(:abandon_opening)
  show_link()
}

// A reload opens what's in the address, so that's the present maze's link and no other.
fn show_link() {
  path = Window.address().cut('#').0
  address = if @link.is_empty() { "{path}" } else { "{path}#{@link}" }
  if address != Window.address() and Href.on_this_site(address) is some(to) { router.replace(to) }
}

pub view OpenButton() {
  <FileButton class="small" multiple={false} on.files={open_first(value)}>
    <Icon name={icons.folder_open}/>"Open"
  </FileButton>
}

pub view OpeningProgress(percent: Int) {
  fn cancel() {
    abandon()
    ask(:pause)
  }

  <div class="opening">
    <label for="opened">"Opening… {percent}%"</label>
    <progress id="opened" max="100" value={percent}></progress>
    <button class="small" on.click={cancel()}>"Cancel"</button>
  </div>
}
