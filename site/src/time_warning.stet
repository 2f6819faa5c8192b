// Warns of a time in the plan that's at odds with the present one.
import ./reading
import ./site_clock
import ./workspace

// The present time is kept in this view, where the document and the notice can't read it.
pub view TimeWarning(is_in_bar: Bool = false) {
  var present_minute = site_clock.to_minute(Clock.now())

  // This looks often, since the clock jumps when a laptop wakes.
  task follow_clock {
    loop {
      await sleep(1s)
      @present_minute = site_clock.to_minute(Clock.now())
    }
  }

  <p class="time-warning" class.in-bar={is_in_bar} role="status">
    if workspace.typed.has_begun() {
      if reading.has_future_finish(workspace.typed, @present_minute) {
        <b>"A recorded finish is in the future."</b>
      }
    } else if reading.has_start_passed(workspace.typed, @present_minute) {
      <b>"This test's start has passed."</b>
    }
  </p>
}
