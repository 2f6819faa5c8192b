// The document, under a bar that says whether it's fit to issue.
import icons { Icon }
import ./advice
import ./attention
import ./paper { Paper }
import ./time_warning { TimeWarning }
import ./workspace

pub view Preview() {
  live attended = workspace.typed.steps.find_where(step => step.id == attention.step)

  <div class="preview">
    <Status/>
    <div class="desk" tabindex="0" role="region" aria-label="Preview of the plan">
      <Paper typed={workspace.typed} current={workspace.current} attended={@attended}/>
    </div>
  </div>
}

view Status() {
  is_fit = workspace.current.is_fit_to_issue()

  <div class="status-bar" class.unfit={not is_fit}>
    <Icon name={if is_fit { icons.circle_check } else { icons.triangle_alert }}/>
    <p id="fitness" role="status">
      if is_fit {
        <b>"Fit to issue."</b>
      } else {
        <b>"Unfit to issue."</b>
        " {advice.to_make_fit(workspace.current)}"
      }
    </p>
    if not is_fit {
      <button class="link" on.click={attention.go_to_first_problem()}>"Show me"</button>
    }
    <TimeWarning is_in_bar/>
    <nav aria-label="Sections">
      <button class="ghost small" on.click={Window.scroll_to("paper")}>"Summary"</button>
      <button class="ghost small" on.click={Window.scroll_to("procedure")}>"Procedure"</button>
      <button class="ghost small" on.click={Window.scroll_to("notice")}>"Notice"</button>
    </nav>
  </div>
}
