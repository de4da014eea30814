import site
import widgets/dialog { ConfirmDialog }
import widgets/toasts { ToastList }
import widgets/tooltips { Tooltips }
import ./audio/output { BrowserOutput, Output }
import ./state/keeper
import ./state/player
import ./state/shelf { Shelf }
import ./state/workshop
import ./views/flake { Flake }
import ./views/gallery { Gallery }
import ./views/help
import ./views/keys
import ./views/lanes { Lanes }
import ./views/ornament_list { OrnamentList }
import ./views/settings { Settings }
import ./views/toolbar { Toolbar }
import ./views/transport { Transport }

// The built page works in any folder of a site.
const config = site.Config { base: "./" }

with Output = BrowserOutput {}

// No snowflake is deleted until the person has said yes.
claim before keeper.delete_own(_, _, _) { dialog.confirm returned true }
claim never uses Shelf.discard except [keeper.delete_own]

view Page() {
  <div class="machine dark" on.keydown={handle_key(event)}>
    <header>
      <hgroup>
        <h1>"Snowflake Ornament Machine"</h1>
        <p>"Six slow notes, a few ornaments, and ornaments on the ornaments."</p>
      </hgroup>
      <Toolbar/>
    </header>
    <main>
      <section class="stage" aria-label="Snowflake">
        <Flake/>
        <Transport/>
        <Gallery/>
      </section>
      <OrnamentList/>
      <div class="listening">
        <Settings/>
        <Lanes/>
      </div>
    </main>
    <div class="warnings">
      if keeper.is_list_unreadable {
        <p class="alert warning" role="alert">
          "Your list of snowflakes can't be read, so Yours is empty. Its text is kept, and your "
          "next pick or edit starts a new list."
        </p>
      }
      if keeper.is_out_of_room {
        <p class="alert danger" role="alert">
          "Your changes couldn't be saved, because this browser can't store any more. To make "
          "room, delete a snowflake from Yours."
        </p>
      }
    </div>
    <ConfirmDialog/>
    <ToastList/>
    <Tooltips/>
  </div>
}

fn handle_key(event: KeyEvent) {
  shortcut = keys.take_shortcut(event) else return
  if event.repeat and shortcut is :play | :grow { return }
  match shortcut {
    :play => player.toggle()
    :grow => player.grow_from_seed()
    :undo => workshop.undo()
    :redo => workshop.redo()
    :help => help.open()
  }
}
