// The clock on the site's wall. A schedule counts real minutes, and this turns them into dates and
// times, so that a test can run past midnight or through a change to summer time.
import time { Date, TimeOfDay }
import tzdata
import zone { LocalTime, Zone }

const ms_per_minute = 60_000

// When the clocks go back, they show some times twice.
pub type Showing = first | second

pub type SiteClock { pub readonly zone_name: Text, rules: Zone }

pub fn SiteClock.named(zone_name: Str) -> SiteClock? {
  SiteClock { zone_name, rules: try tzdata.load(zone_name) }
}

fn to_moment(minute: Int) -> Moment {
  Moment.checked_from_ms(minute * ms_per_minute) else panic("no plan runs for that long")
}

pub fn to_minute(moment: Moment) -> Int { moment.ms().floor_div(ms_per_minute) }

pub fn SiteClock.shows(self, minute: Int) -> LocalTime { @rules.to_local(to_moment(minute)) }

// Returns none for a time that the clocks skip. `showing` only matters for one that they repeat.
pub fn SiteClock.minute_of(self, wall: LocalTime, showing: Showing) -> Int? {
  match @rules.to_moment(wall) {
    :unique(moment) => to_minute(moment)
    :ambiguous(first, second) => to_minute(if showing == :first { first } else { second })
    :skipped(_, _) => none
  }
}

pub fn SiteClock.showing_at(self, minute: Int) -> Showing {
  if @minute_of(@shows(minute), :first) == minute { :first } else { :second }
}

// How long it is from `now` until the clock next shows this time, which is 0 if it does already.
// Returns none if the clocks will jump over it.
pub fn SiteClock.minutes_until(self, wanted: TimeOfDay, now: Int) -> Int? {
  var date = @shows(now).date
  loop {
    match @rules.to_moment(LocalTime { date, time: wanted }) {
      :unique(moment) => if to_minute(moment) >= now { return to_minute(moment) - now }
      :ambiguous(first, second) => for moment in [first, second] {
        if to_minute(moment) >= now { return to_minute(moment) - now }
      }
      :skipped(before, _) => if @offset(now) == @offset(to_minute(before)) { return none }
    }

    date = try date.plus_days(1)
  }
}

// The minutes after `from`, up to and including `until`, at which the clocks are changed.
pub fn SiteClock.changes(self, from: Int, until: Int) -> List<Int> {
  var found = List<Int>(), last = to_moment(from)
  while @rules.next_change(last) is some(change) and to_minute(change) <= until {
    minute = to_minute(change)

    // A zone's rules also list the times when only its abbreviation changes.
    if @offset(minute) != @offset(minute - 1) { found.push(minute) }
    last = change
  }

  found
}

fn SiteClock.format(self, pattern: Str, minute: Int) -> Text {
  @rules.format(pattern, to_moment(minute))
}

pub fn SiteClock.time(self, minute: Int) -> Text { @format("%H:%M", minute) }
pub fn SiteClock.day(self, minute: Int) -> Text { @format("%-d %b", minute) }
pub fn SiteClock.date(self, minute: Int) -> Text { @format("%a %-d %b %Y", minute) }
pub fn SiteClock.offset(self, minute: Int) -> Text { @format("UTC%:z", minute) }

// As in "01:30 BST". The zone's abbreviation tells apart the two halves of a repeated hour.
pub fn SiteClock.zoned_time(self, minute: Int) -> Text {
  abbreviation = @format("%Z", minute)
  is_a_number = abbreviation.starts_with("+") or abbreviation.starts_with("-")
  "{@time(minute)} {if is_a_number { @offset(minute) } else { abbreviation }}"
}

pub fn SiteClock.in_full(self, minute: Int) -> Text { "{@zoned_time(minute)} on {@date(minute)}" }
