import ./clock_fixtures { ModelClock, Night, date_on, time_on }

test "each minute around a change of the clocks is written as they show it, and reads back" (
  night: Night,
) {
  model = ModelClock(night)
  clock = SiteClock.named(night.zone) else panic("each night has a zone")
  for minute in model.from - 90..model.from + 90 {
    (written, face) = (TypedMoment.at(minute, clock), model.face(minute))
    expect (written.date_text(), written.time_text()) == ("{date_on(face)}", time_on(face))
    again = TypedMoment.read(Date.parse(written.date_text()), written.time_text(), written.showing)
    expect again is some(moment) and moment.minute(clock) == minute
  }
}

test "going round the clock's face keeps the choice of first or second" (showing: Showing) {
  late = TypedMoment.read(Date.parse("2027-12-31"), "23:30", showing) else panic("it can be read")
  expect late.plus_on_face(45) == TypedMoment.read(Date.parse("2028-01-01"), "00:15", showing)
}
