// The keys that do what the toolbar's Undo, Redo and Save file do.
import browser
import widgets/shortcuts
import ./file_buttons
import ./workspace

type Command = undo | redo | save

const commands = [
  shortcuts.Command { id: Command.undo, label: "Undo", keys: "mod+z" },
  shortcuts.Command { id: Command.redo, label: "Redo", keys: "mod+shift+z" },
  shortcuts.Command { id: Command.save, label: "Save file", keys: "mod+s" },
]

// The window hears a key wherever it's pressed. A handler in the page wouldn't hear one in a
// dialog, and a shortcuts.Listener would leave Ctrl+Z in a field to the browser.
pub fn listen() {
  window.on_keydown(key => press(key), capture: true)
  window.on_beforeinput(input => replace_own_undo(input), capture: true)
}

fn press(key: KeyboardEvent) {
  // Once the focused control is disabled or gone, Stet sends a copy of each key as well.
  if not key.is_trusted { return }
  command = command_of(key) else return
  key.prevent_default()
  run(command)
}

// The browser's own undo, which its menus offer too, would take back part of an edit, and perhaps
// in some other field.
fn replace_own_undo(input: InputEvent) {
  command: Command = match input.input_type {
    "historyUndo" => :undo
    "historyRedo" => :redo
    else => return
  }

  input.prevent_default()
  run(command)
}

fn command_of(key: KeyboardEvent) -> Command? {
  if key.is_composing { return none }
  (shift, ctrl, alt, meta) = (key.shift_key, key.ctrl_key, key.alt_key, key.meta_key)
  keys = try shortcuts.keys_of(KeyEvent { key: key.key, code: key.code, shift, ctrl, alt, meta })
  commands.first_where(command => command.keys == keys)?.id
}

// The Replace question is about the plan as it stands, so that can only be saved meanwhile.
fn run(command: Command) {
  match command {
    :undo => if not file_buttons.is_asking { workspace.undo() }
    :redo => if not file_buttons.is_asking { workspace.redo() }
    :save => file_buttons.save()
  }
}
