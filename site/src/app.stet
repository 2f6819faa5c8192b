// An editor for a battery site's test procedure, beside the formal plan that it produces.
import extra/panes { Pane, Panes }
import widgets/dialog
import widgets/tabs
import widgets/toasts
import widgets/tooltips
import ./attention { Side }
import ./issuing { BrowserPrinter, Printer }
import ./keyboard
import ./notice_wording
import ./preview { Preview }
import ./site_form { DocumentFields, SiteFields, StartFields }
import ./step_list { StepList }
import ./time_warning { TimeWarning }
import ./toolbar { Toolbar }
import ./workspace

with Printer = BrowserPrinter {}

// Whichever button does it, the page only copies the notice of a plan that's fit to issue.
claim before Clipboard.write(text) {
  any notice_wording.as_text(_, _) returned notice { notice == text }
}

// The browser keeps one plan, and Undo doesn't outlast the tab. So nothing replaces a plan that has
// been worked on, unless the engineer has agreed.
claim before workspace.replace_draft(_) {
  workspace.is_untouched() returned true or dialog.confirm returned true
}

const side_by_side = [
  Pane { label: "Editor", size: 590, least: 380 },
  Pane { label: "Preview", least: 640 },
]

fn has_room_for_both() -> Bool { Window.size().0 >= 1024 }

var is_wide = has_room_for_both()

task follow_window {
  loop {
    await Window.wait_for(["resize"])
    @is_wide = has_room_for_both()
    attention.keep_cursor_in_sight()
  }
}

view Page() {
  <div class="app" on.mount={keyboard.listen()}>
    <Toolbar/>
    <main>
      if not @is_wide { <SideTabs/> }
      <Sides/>
    </main>
    <dialog.ConfirmDialog/>
    <toasts.ToastList/>
    <tooltips.Tooltips/>
  </div>
}

// The same two sides are drawn at every width, and in a narrow window the styles hide one. So a
// change of size disturbs no field, and the plan can be printed from either tab.
view Sides() {
  <tabs.Panel
    id="sides"
    role={if not @is_wide { "tabpanel" }}
    tabindex={if not @is_wide { "0" }}
    class="sides showing-{attention.side.name}"
    class.one-side={not @is_wide}
  >
    <Panes panes={side_by_side}>
      view pane(index) {
        if index == 0 { <Editor/> } else { <Preview/> }
      }
    </Panes>
  </tabs.Panel>
}

view SideTabs() {
  <tabs.Tabs
    id="sides"
    aria-label="Views"
    items={Side.all}
    selected={attention.side}
    on.select={attention.show(value)}
  >
    view label(side) {
      {side.label}
      if side == :preview and not workspace.current.is_fit_to_issue() {
        " "
        <span class="badge danger">"Unfit"</span>
      }
    }
  </tabs.Tabs>
  if attention.side == :editor { <TimeWarning/> }
}

view Editor() {
  <div class="editor" on.focusout={workspace.finish_typing()}>
    if workspace.was_unreadable {
      <p class="alert warning">
        "The plan that this browser had kept couldn't be read, so this is a different one."
      </p>
    }
    <SiteFields/>
    <StartFields/>
    <StepList/>
    <DocumentFields/>
  </div>
}
