// Awkward nights, with their clock changes written out by hand, to check the site's clock against.
import time

// How many minutes a clock is ahead of UTC, and what the document calls that.
pub table Season | offset: Int | label: Str {
  gmt            | 0           | "GMT"
  bst            | 60          | "BST"
  est            | -300        | "EST"
  edt            | -240        | "EDT"
  clt            | -240        | "UTC-04:00"
  clst           | -180        | "UTC-03:00"
  lhst           | 630         | "UTC+10:30"
  lhdt           | 660         | "UTC+11:00"
  npt            | 345         | "UTC+05:45"
}

// The clocks change at `from`, in UTC, and change back at `until`. Each row is right for a year.
// Santiago's clocks change at midnight, and Lord Howe's by half an hour. In Kathmandu, only the
// year changes.
pub table Night  | zone: Str             | from: Str          | until: Str         | usual: Season | changed: Season {
  london_back    | "Europe/London"       | "2027-10-31T01:00" | "2028-03-26T01:00" | :bst          | :gmt
  london_on      | "Europe/London"       | "2027-03-28T01:00" | "2027-10-31T01:00" | :gmt          | :bst
  new_york_back  | "America/New_York"    | "2027-11-07T06:00" | "2028-03-12T07:00" | :edt          | :est
  santiago_back  | "America/Santiago"    | "2027-04-04T03:00" | "2027-09-05T04:00" | :clst         | :clt
  santiago_on    | "America/Santiago"    | "2027-09-05T04:00" | "2028-04-02T03:00" | :clt          | :clst
  lord_howe_back | "Australia/Lord_Howe" | "2027-04-03T15:00" | "2027-10-02T15:30" | :lhdt         | :lhst
  lord_howe_on   | "Australia/Lord_Howe" | "2027-10-02T15:30" | "2028-04-01T15:00" | :lhst         | :lhdt
  new_year       | "Asia/Kathmandu"      | "2027-12-31T18:15" | "2027-12-31T18:15" | :npt          | :npt
}

pub const minutes_per_day = 1440
const weekdays = ["Mon", "Tue", "Wed", "Thu", "Fri", "Sat", "Sun"]

// A "face" is what a clock shows, counted in minutes from the start of 1970.
pub data ModelClock { night: Night, from: Int, until: Int }

pub fn ModelClock.new(night: Night) -> ModelClock {
  ModelClock { night, from: utc(night.from), until: utc(night.until) }
}

pub fn utc(text: Str) -> Int {
  (time.parse("{text}:00Z") else panic("not a time")).ms() / 60_000
}

pub fn date_on(face: Int) -> time.Date { time.Date.from_day_number(face / minutes_per_day) }
pub fn time_on(face: Int) -> Text { "{(face / 60 % 24).zero_pad(2)}:{(face % 60).zero_pad(2)}" }

fn ModelClock.season(self, minute: Int) -> Season {
  if @from <= minute < @until { @night.changed } else { @night.usual }
}

pub fn ModelClock.face(self, minute: Int) -> Int { minute + @season(minute).offset }

// What the clock is about to show when it's changed.
pub fn ModelClock.face_at_change(self) -> Int { @from + @night.usual.offset }

pub fn ModelClock.first_showing(self, face: Int) -> Int? {
  for minute in face - minutes_per_day..face + minutes_per_day {
    if @face(minute) == face { return minute }
  }

  none
}

pub fn ModelClock.last_showing(self, face: Int) -> Int? {
  for minute in reverse face - minutes_per_day..face + minutes_per_day {
    if @face(minute) == face { return minute }
  }

  none
}

// Watches the clock until it shows the time of day on `wanted`, or jumps over that.
pub fn ModelClock.wait(self, wanted: Int, now: Int) -> Int? {
  var minute = now
  loop {
    to_go = (wanted - @face(minute)).floor_mod(minutes_per_day)
    if to_go == 0 { return minute - now }
    if to_go < @face(minute + 1) - @face(minute) { return none }
    minute += 1
  }
}

pub fn ModelClock.in_full(self, minute: Int) -> Text {
  date = date_on(@face(minute))
  (weekday, month) = (weekdays[date.weekday() - 1], time.month_names[date.month - 1][..3])
  "{time_on(@face(minute))} {@season(minute).label} on {weekday} {date.day} {month} {date.year}"
}
