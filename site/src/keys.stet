// The keyboard's shortcuts.
import browser
import icons { Icon }
import widgets/menus
import widgets/shortcuts { Command }
import ./editing
import ./player
import ./pointer
import ./studio

type Shortcut = play | rewind | add_fan | add_chord | remove | leave | undo | redo

const commands: List<Command<Shortcut>> = [
  Command { id: :play, label: "Play or pause", keys: "space" },
  Command { id: :rewind, label: "Back to the start", keys: "0" },
  Command { id: :add_fan, label: "Add a fan", keys: "f" },
  Command { id: :add_chord, label: "Add a chord", keys: "c" },
  Command { id: :remove, label: "Remove what's selected", keys: "delete" },
  Command { id: :leave, label: "Cancel or deselect", keys: "escape" },
  Command { id: :undo, label: "Undo", keys: "mod+z" },
  Command { id: :redo, label: "Redo", keys: "mod+shift+z" },
]

// These are other keyboards' keys for the same things, so the list on the page leaves them out.
const aliases: List<Command<Shortcut>> = [
  Command { id: :remove, label: "Remove", keys: "backspace" },
  Command { id: :redo, label: "Redo", keys: "mod+y" },
]

var listener = shortcuts.Listener()

pub fn press(event: KeyEvent) {
  shortcut = @listener.press(event, commands + aliases) else return
  if event.repeat and shortcut is not :undo | :redo { return }
  match shortcut {
    :play => player.toggle()
    :rewind => player.seek(0.0)
    :add_fan => editing.add_fan()
    :add_chord => editing.add_marker()
    :remove => if not is_menu_open() { editing.remove_selected() }
    :leave => if pointer.is_busy { pointer.cancel() } else { studio.select(:nothing) }
    :undo => editing.undo()
    :redo => editing.redo()
  }
}

// A menu takes the letters for itself, but lets other keys through. It keeps its own state, so only
// the page can say whether it's open.
fn is_menu_open() -> Bool { window.document.query_selector("[role=menu]") is not none }

pub view KeyHelp() {
  <menus.Popover class="ghost icon wide-only" aria-label="Keys" data-tip="Keys" popup_label="Keys">
    view label() { <Icon name={icons.keyboard}/> }
    <shortcuts.Sheet commands={commands}/>
    <p class="muted">"The arrow keys move whichever flag, grip or playhead has the focus."</p>
    <p class="muted">
      "On a written note in the panel, Up and Down move it, and Delete removes it."
    </p>
    <p class="muted">"Enter on a flag or the playhead holds that moment."</p>
  </menus.Popover>
}
