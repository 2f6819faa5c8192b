import ./fixtures { sample_with }

// What's said when this is typed in each of the fields that take decimals.
fn advice_for(text: Str) -> List<Text> {
  of_site = [Field.capacity, :power_limit, :losses, :standby_load, :start_level].map(
    field => for_field(field, sample_with([:enter(field, text)]))
  )
  of_site + [StepField.level, :power].map(field => {
    typed = sample_with([:step(1, :enter(field, text))])
    :flagged(problem) = Plan(typed).verdicts[0] else panic("the step wasn't flagged")
    for_step(problem, typed.steps[0])
  })
}

test "a figure that's in range is told what else is wrong with it" {
  (text, reason) = each(("16.6667", "decimal"), ("12,5", "comma"))
  expect advice_for(text).filter(sentence => not sentence.contains(reason)).is_empty()
}

// A date field that shows 31 February gives the page no text.
test "a date that's in range is told that it has to exist" {
  expect for_field(:start_date, sample_with([:enter(:start_date, "")])).contains("exists")
}

test "the list of things to fix says that the date and the time are the start's" {
  typed = sample_with([:enter(:start_date, ""), :enter(:start_time, "19:"), :enter(:zone, "")])
  expect to_make_fit(Plan(typed)) == "Fix: start date, start time, time zone."
}
