// Save and Copy link, which send a maze out of the page.
import browser
import icons { Icon }
import widgets/dialog { Dialog }
import widgets/toasts
import ../save { Save, link_to }
import ./stage { ask }

// The clipboard has a port of its own, so that a test can have it refuse.
pub port Copier {
  put(text: Text) within 10s -> copied | refused
}

pub data BrowserCopier {}

pub BrowserCopier is Copier {
  fn put(self, text: Text) -> Copier.put {
    if await Clipboard.write(text) { :copied } else { :refused }
  }
}

// A link that the browser wouldn't copy.
var link_to_select: Text? = none

pub fn download(name: Str, saved: Save) {
  file = saved.to_file()
  Files.download(Files.from_bytes(name, "application/octet-stream", file))
  if file.size > save.largest_file {
    toasts.show("This maze has too many edits to be opened again.", kind: :error, duration: 0s)
  }
}

pub action copy_link(saved: Save) {
  restart if running

  link = link_to(window.location.href.cut('#').0, saved.to_file()) else {
    toasts.show("Too big for a link. Save a file instead.", kind: :warning)
    return
  }

  if await Copier.put(link) is :copied {
    toasts.show("Link copied.", kind: :success)
  } else {
    @link_to_select = link
  }
}

pub view SaveButton() {
  <button class="small" on.click={ask(:save)}><Icon name={icons.download}/>"Save"</button>
}

pub view CopyLinkButton() {
  <button class="small" on.click={ask(:copy_link)}><Icon name={icons.link}/>"Copy link"</button>
}

pub view LinkToSelect() {
  link = @link_to_select else return

  <Dialog aria-label="Link to this maze" on.close={@link_to_select = none}>
    <label>
      "This browser wouldn't copy the link, so copy it from here."
      <input readonly autofocus value={link} on.mount={element.select()}/>
    </label>
    <footer><button on.click={@link_to_select = none}>"Close"</button></footer>
  </Dialog>
}
