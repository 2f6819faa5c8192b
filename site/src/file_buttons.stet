// Starts another plan, or saves this one to a file.
import browser
import icons { Icon }
import uploads { FileButton }
import widgets/dialog
import widgets/menus { Menu, MenuItem }
import widgets/toasts
import ./draft { Draft }
import ./plan_file
import ./workspace

// A plan that's waiting to take this one's place, and what to call it.
var offered: (Draft, Text)? = none

pub live is_asking = @offered is not none

// `replace_plan` takes it from there, and asks first if it has to.
fn offer_plan(other: Draft, name: Str) { @offered = (other, name) }

// The page asks this itself. Stet declines a question from the file button's handler, because it
// takes that button to have moved on once the file is chosen.
task replace_plan {
  restart on @offered

  (other, name) = copy (@offered else return)
  may_replace = workspace.is_untouched()
    or await dialog.confirm(
      "Replace this plan with {name}?",
      detail: "The browser keeps only one plan, for all its tabs. To keep this one too, save it as a file first.",
      accept: "Replace",
      is_destructive: true,
    )
  if may_replace {
    workspace.replace_draft(other)
    toasts.show("Opened {name}. Undo brings back the plan that you had.")
  }

  @offered = none
}

action open(file: File) {
  queue if running

  text = await Files.read_text(file)
  if text is some(contents) and plan_file.decode(contents) is some(opened) {
    offer_plan(opened, "the file")
  } else {
    toasts.show("That file isn't a plan that was saved from this page.", kind: :error)
  }
}

pub fn save() {
  Files.download(File([plan_file.encode(workspace.typed)], plan_file.name(workspace.typed)))
}

pub view FileButtons() {
  <Menu class="ghost" aria-label="New">
    view label() {
      <Icon name={icons.file_plus}/> <span class="wide-only">"New"</span>
    }
    <MenuItem on.click={offer_plan(workspace.blank_draft(), "a blank plan")}>"Blank plan"</MenuItem>
    <MenuItem on.click={offer_plan(workspace.sample_draft(), "the sample")}>"Sample test"</MenuItem>
  </Menu>
  <FileButton
    class="ghost"
    aria-label="Open"
    accept=".json"
    multiple={false}
    on.files={for file in value { open(file) }}
  >
    <Icon name={icons.folder_open}/>
    <span class="wide-only">"Open"</span>
  </FileButton>
  <button class="ghost" aria-label="Save file" on.click={save()}>
    <Icon name={icons.download}/>
    <span class="wide-only">"Save file"</span>
  </button>
}
