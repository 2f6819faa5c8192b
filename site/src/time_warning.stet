// Warns of a time in the plan that's at odds with the present one.
import ./present_time { Warning }
import ./site_clock
import ./wording
import ./workspace

// The present time is kept in this view, where the document and the notice can't read it.
pub view TimeWarning(is_in_bar: Bool = false) {
  var present_minute = site_clock.to_minute(Clock.now())

  // This looks often, since the clock jumps when a laptop wakes.
  task follow_clock {
    loop {
      await sleep(1s)
      @present_minute = site_clock.to_minute(Clock.now())
    }
  }

  <p class="time-warning" class.in-bar={is_in_bar} role="status">
    if present_time.warning(workspace.typed, workspace.current, @present_minute) is some(warning) {
      <b>{in_words(warning)}</b>
    }
  </p>
}

fn in_words(warning: Warning) -> Text {
  match warning {
    :start_passed => "This test's start has passed."
    :future_finish => "A recorded finish is in the future."
    :overdue(position) => "Step {wording.step_number(position)} should have finished by now."
  }
}
