// The document, under a bar that says whether it's fit to issue.
import icons { Icon }
import ./advice
import ./paper { Paper }
import ./workspace

pub view Preview() {
  <div class="preview">
    <Status/>
    <div class="desk" tabindex="0" role="region" aria-label="Preview of the plan">
      <Paper typed={workspace.typed} current={workspace.current}/>
    </div>
  </div>
}

view Status() {
  is_fit = workspace.current.is_fit_to_issue()

  <div class="status-bar" class.unfit={not is_fit}>
    <Icon name={if is_fit { icons.circle_check } else { icons.triangle_alert }}/>
    <p id="fitness" role="status">
      if is_fit {
        <b>"Fit to issue."</b>
      } else {
        <b>"Unfit to issue."</b>
        " {advice.to_make_fit(workspace.current)}"
      }
    </p>
  </div>
}
