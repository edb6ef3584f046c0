// The keyboard's shortcuts, and the dialog that explains the toy.
import icons { Icon }
import widgets/dialog { Dialog }
import widgets/shortcuts { Command }
import ../pen { Tool }
import ../request { Request }
import ./keys
import ./stage { ask }
import ./transport

live commands: List<Command<Request>> = [
  Command { id: transport.play_or_pause, label: "Play or pause", keys: "p" },
  Command { id: :rewind, label: "Rewind", keys: "r" },
  Command { id: :step_back, label: "Step back", keys: "," },
  Command { id: :step_forward, label: "Step forward", keys: "." },
  Command { id: :show_all, label: "Show the whole maze", keys: "0" },
]
  + Tool.all.map(tool => Command {
    id: Request.pick(tool),
    label: tool.label,
    keys: "{Int(tool) + 1}",
  })

var listener = shortcuts.Listener()

pub fn press(event: KeyEvent) {
  // Only a box with a caret keeps its keys. The list of mazes would take P for Penrose.
  key = KeyEvent { ..event, in_text_field: event.selection is not none }
  request = @listener.press(key, @commands) else return

  // Holding R isn't the second press that takes back a drawing.
  if not (event.repeat and request is :rewind) { ask(request) }
}

pub view Help() {
  var is_open = false

  <button
    class="ghost icon"
    aria-label="How it works"
    data-tip="How it works"
    on.click={@is_open = true}
  >
    <Icon name={icons.info}/>
  </button>
  if @is_open {
    <Dialog class="help" aria-label="About the maze" on.close={@is_open = false}>
      <header>
        <h2>"How it works"</h2>
        <button on.click={@is_open = false}>"Close"</button>
      </header>
      <Explanation/>
      <AboutSaves/>
      <p><strong>"Keys. "</strong>"Tab to the maze. {keys.instructions}"</p>
      <shortcuts.Sheet commands={@commands}/>
    </Dialog>
  }
}

view Explanation() {
  <p>
    <strong>"Doors. "</strong>
    "A walker leaves a room the way that its door points, and the door then turns to the next "
    "exit. So the counts sent down a room's exits never differ by more than one. Editing a room "
    "starts its counts again, and it's dim until someone goes through."
  </p>
  <p>
    <strong>"Colors. "</strong>
    "A room's color shows the way that its door points, either by the compass, or in toward the "
    "middle of the floor, out from it and round it. A way that's in between has a color in between."
  </p>
  <p>
    <strong>"Time. "</strong>
    "Rewinding puts every door and walker back exactly, and takes back your edits too, though it "
    "pauses before it takes back a drawing. Playing makes them again, unless you first make a new "
    "one or press the scissors. You're asked before ten or more drawing edits are forgotten."
  </p>
  <p>
    <strong>"Tours. "</strong>
    "Once a lone walker is back in a room with every door as it was, it must repeat itself for "
    "ever, and its tour is drawn as a ribbon. Two-way corridors soon lead to that. One-way "
    "corridors can make a tour too long to wait for."
  </p>
}

view AboutSaves() {
  <p>
    <strong>"Saving. "</strong>
    "Nothing is kept unless you save it. Save downloads the maze with its whole past, even what's "
    "rewound, and your colors, but not the view, the tool or the speed. Copy link puts the same in "
    "an address to share, unless that would be over 8,000 characters. You're asked before drawing "
    "is thrown away, if you've done it since you last pressed Save or opened a maze. Copying a "
    "link isn't saving."
  </p>
  <p>
    <strong>"Opening. "</strong>
    "Choose a file with Open, drop it on the page, or follow a link. It opens paused where it was "
    "saved. A long past takes a while to work out, and until then your maze stays, paused, and you "
    "can cancel. A save that's damaged or cut short is refused, and costs you nothing."
  </p>
}
