// The buttons that act on the whole design.
import browser
import icons { Icon }
import widgets/toasts
import ../music/link
import ../state/workshop
import ./downloads { Downloads }
import ./help { Help }
import ./yours { Yours }

pub view Toolbar() {
  <div class="row toolbar">
    <button
      class="ghost icon"
      aria-label="Undo"
      data-tip="Undo"
      disabled={not workshop.can_undo}
      on.click={workshop.undo()}
    >
      <Icon name={icons.undo_2}/>
    </button>
    <button
      class="ghost icon"
      aria-label="Redo"
      data-tip="Redo"
      disabled={not workshop.can_redo}
      on.click={workshop.redo()}
    >
      <Icon name={icons.redo_2}/>
    </button>
    <Yours/>
    <button class="ghost" on.click={await copy_link()}><Icon name={icons.link}/>"Copy link"</button>
    <Downloads/>
    <Help/>
  </div>
}

fn copy_link() {
  address = "{window.location.href.cut('#').0}#{link.encode(workshop.design)}"
  if await Clipboard.write(address) {
    toasts.show("Copied a link to this snowflake.", kind: :success)
  } else {
    toasts.show("This browser wouldn't copy the link.", kind: :error)
  }
}
