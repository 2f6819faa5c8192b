// Offers both showings of a time, if it's one that the clocks repeat.
import ./site_clock { Showing }
import ./typed_moment { TypedMoment }
import ./workspace

pub view RepeatedTime(
  group: HtmlName,
  verb: Str,
  moment: TypedMoment?,
  on.choose: Showing,
  ...fieldset,
) {
  clock = workspace.typed.clock() else return
  typed = moment else return
  first = clock.minute_of(typed.wall, :first) else return
  second = clock.minute_of(typed.wall, :second) else return

  if first != second {
    <fieldset ...>
      <legend>"The clocks show this time twice. {verb} at"</legend>
      for (showing, minute) in [(Showing.first, first), (Showing.second, second)] key showing {
        <label>
          <input
            type="radio"
            name={group}
            checked={typed.showing == showing}
            on.change={on.choose(showing)}
          />
          {clock.zoned_time(minute)}
        </label>
      }
    </fieldset>
  }
}
