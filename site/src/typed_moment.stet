// A moment as the engineer gives it. The test's start is one, and so is each record's finish.
import time { Date }
import zone { LocalTime }
import ./entry
import ./site_clock { Showing, SiteClock }

// A date and a time by the site's clock, and which is meant if the clock shows that twice.
pub data TypedMoment { wall: LocalTime, showing: Showing }

// The caller reads the date, since only a start is limited to certain years.
pub fn TypedMoment.read(date: Date?, time: Str, showing: Showing) -> TypedMoment? {
  TypedMoment { wall: LocalTime { date: try date, time: try entry.time_of_day(time) }, showing }
}

pub fn TypedMoment.at(minute: Int, clock: SiteClock) -> TypedMoment {
  TypedMoment { wall: clock.shows(minute), showing: clock.showing_at(minute) }
}

// Returns none if the clocks skip it.
pub fn TypedMoment.minute(self, clock: SiteClock) -> Int? { clock.minute_of(@wall, @showing) }

// Goes round the clock's face, as if the clocks never changed.
pub fn TypedMoment.plus_on_face(self, minutes: Int) -> TypedMoment? {
  TypedMoment { ..self, wall: try @wall.plus(1m * minutes) }
}

// What goes in its date field and its time field.
pub fn TypedMoment.date_text(self) -> Text { "{@wall.date}" }

pub fn TypedMoment.time_text(self) -> Text {
  "{@wall.time.hour.zero_pad(2)}:{@wall.time.minute.zero_pad(2)}"
}
