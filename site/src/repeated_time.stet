// Offers both showings of a time, if it's one that the clocks repeat.
import zone { LocalTime }
import ./site_clock { Showing }
import ./workspace

pub view RepeatedTime(
  group: HtmlName,
  verb: Str,
  wall: LocalTime?,
  chosen: Showing,
  on.choose: Showing,
  ...fieldset,
) {
  clock = workspace.typed.clock() else return
  shown = wall else return
  first = clock.minute_of(shown, :first) else return
  second = clock.minute_of(shown, :second) else return

  if first != second {
    <fieldset ...>
      <legend>"The clocks show this time twice. {verb} at"</legend>
      for (showing, minute) in [(Showing.first, first), (Showing.second, second)] key showing {
        <label>
          <input
            type="radio"
            name={group}
            checked={chosen == showing}
            on.change={on.choose(showing)}
          />
          {clock.zoned_time(minute)}
        </label>
      }
    </fieldset>
  }
}
