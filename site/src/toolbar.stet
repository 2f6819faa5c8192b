// The bar along the top of the page, and the keys that do the same things.
import icons { Icon }
import widgets/shortcuts
import ./file_buttons { FileButtons }
import ./issuing { IssueButtons }
import ./workspace

type Command = undo | redo | save

const commands = [
  shortcuts.Command { id: Command.undo, label: "Undo", keys: "mod+z" },
  shortcuts.Command { id: Command.redo, label: "Redo", keys: "mod+shift+z" },
  shortcuts.Command { id: Command.save, label: "Save file", keys: "mod+s" },
]

var listener = shortcuts.Listener()

pub fn press(key: KeyEvent) {
  match @listener.press(key, commands) else return {
    :undo => workspace.go_back()
    :redo => workspace.go_forward()
    :save => file_buttons.save()
  }
}

pub view Toolbar() {
  <header class="top-bar">
    <span class="app-name"><Icon name={icons.battery_charging}/>"Battery Test Plan Writer"</span>
    <FileButtons/>
    <button
      class="ghost icon"
      aria-label="Undo"
      data-tip="Undo"
      disabled={not workspace.can_undo}
      on.click={workspace.go_back()}
    >
      <Icon name={icons.undo_2}/>
    </button>
    <button
      class="ghost icon"
      aria-label="Redo"
      data-tip="Redo"
      disabled={not workspace.can_redo}
      on.click={workspace.go_forward()}
    >
      <Icon name={icons.redo_2}/>
    </button>
    <IssueButtons/>
  </header>
}
