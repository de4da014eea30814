// The page's keyboard shortcuts. app.stet carries them out, and Help lists them.
import widgets/shortcuts { Command, Listener }

pub type Shortcut = play | grow | undo | redo | help

pub const commands: List<Command<Shortcut>> = [
  Command { id: :play, label: "Play or pause", keys: "p" },
  Command { id: :grow, label: "Hear it grow", keys: "g" },
  Command { id: :undo, label: "Undo", keys: "mod+z" },
  Command { id: :redo, label: "Redo", keys: "mod+shift+z" },
  Command { id: :help, label: "Show this help", keys: "?" },
]

var listener = Listener()

// The shortcut that this press makes, if any. The browser then doesn't act on the key.
pub fn take_shortcut(event: KeyEvent) -> Shortcut? {
  // A name has no Undo of its own, so these two are taken here, before the listener can leave them
  // to a text field. The browser's menu has them too, and NameField, in ornament_editor.stet, sees
  // to that.
  if undo_or_redo(event) is some(shortcut) {
    event.prevent_default()
    return shortcut
  }

  @listener.press(event, commands)
}

fn undo_or_redo(event: KeyEvent) -> Shortcut? {
  pressed = try shortcuts.keys_of(event)
  commands.first_where(it => it.id is :undo | :redo and it.keys == pressed)?.id
}
