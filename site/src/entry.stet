// Reads what the engineer types. Each function returns none for anything but one clear value in
// range, so nothing is rounded or guessed at. That's why "1,250" is refused: it's a thousand times
// more in some countries than in others.
import time { Date, TimeOfDay }
import ./battery { KilowattHours, Kilowatts, Level, Loss, Minutes, StandbyKilowatts }

// A date field passes through the years 2, 20 and 202 while 2027 is typed.
pub const first_year = 2000
pub const last_year = 2999

type Tenths = Decimal(1)
type Thousandths = Decimal(3)

pub fn capacity(mwh: Str) -> KilowattHours? {
  KilowattHours.of((try Thousandths.read(mwh.trim())).units)
}

pub fn power(mw: Str) -> Kilowatts? { Kilowatts.of((try Thousandths.read(mw.trim())).units) }

pub fn standby_load(mw: Str) -> StandbyKilowatts? {
  claim if mw.is_blank() { result == 0 }

  if mw.is_blank() { return 0 }
  StandbyKilowatts.of((try Thousandths.read(mw.trim())).units)
}

pub fn level(percent: Str) -> Level? { Level.of(try tenths_of_percent(percent)) }

pub fn loss(percent: Str) -> Loss? { Loss.of(try tenths_of_percent(percent)) }

fn tenths_of_percent(text: Str) -> Int? {
  number = text.trim().strip_suffix("%") else text
  Tenths.read(number.trim())?.units
}

pub fn minutes(text: Str) -> Minutes? {
  count = try text.trim().to_int()
  if count == 0 { none } else { Minutes.of(count) }
}

pub fn date(text: Str) -> Date? {
  day = try Date.parse(text)
  if first_year <= day.year <= last_year { day } else { none }
}

// Reads a 24-hour time, written as 08:30, 8:30 or 0830.
pub fn time_of_day(text: Str) -> TimeOfDay? {
  typed = text.trim()
  if typed.size < 4 { return none }
  if typed.has(':') { return TimeOfDay.parse("{typed.pad_start(5, fill: '0')}:00") }
  if typed.size > 4 { return none }
  digits = try typed.parse_digits(10)
  TimeOfDay.of(digits / 100, digits % 100, 0)
}

// Every figure in range can be entered, and is read in its own unit: 1.250 MW is 1,250 kW.
pub proof fn reads_figures(text: Str) {
  claim every kwh: KilowattHours {
    if text == fixed_point_text(kwh, 3) { capacity(text) == kwh }
  }

  claim every kw: Kilowatts {
    if text == fixed_point_text(kw, 3) { power(text) == kw }
  }

  claim every kw: StandbyKilowatts {
    if text == fixed_point_text(kw, 3) { standby_load(text) == kw }
  }

  claim every tenths: Level {
    if text == fixed_point_text(tenths, 1) { level(text) == tenths }
  }

  claim every tenths: Loss {
    if text == fixed_point_text(tenths, 1) { loss(text) == tenths }
  }

  claim every count: Minutes {
    if count > 0 and text == "{count}" { minutes(text) == count }
  }
}
