expect capacity(" 49.95 ") == 49_950
expect power("0.001") == 1
expect level("12.5") == 125
expect level("100 %") == 1000
expect loss("0") == 0
expect minutes("90") == 90

test "a number that's unclear or out of range is refused, and never rounded" {
  expect capacity(each("", "0", "-5", "1,250", "ten", "1.0005", "100001")) is none
  expect power(each("0", "10000.001")) is none
}

test "a standby load is from 0 to 10,000 MW, and blank is none" {
  expect standby_load(each("", " ", "\u{200B}", "0", "0.000")) == 0
  expect standby_load(" 0.001 ") == 1 and standby_load("10000") == 10_000_000
  expect standby_load(each("0,5", "-0.001", "0.0005", "10000.001", "none")) is none
}

test "levels stop at 100%, and losses just short of it" {
  expect level(each("", "100.1", "-1", "50.55")) is none
  expect loss("100") is none
}

test "a duration is a whole number of minutes, from one to a year's" {
  expect minutes(each("0", "-1", "1.5", "525601", "99999999999999999999")) is none
}

test "a time may be written in three ways" {
  expect time_of_day(each("08:30", "8:30", " 0830 ")) == TimeOfDay.of(8, 30, 0)
}

test "every minute of the day is read, in each of those ways" {
  for hour in 0..24 {
    for minute in 0..60 {
      for start in ["{hour.zero_pad(2)}:", "{hour}:", hour.zero_pad(2)] {
        expect time_of_day("{start}{minute.zero_pad(2)}") == TimeOfDay.of(hour, minute, 0)
      }
    }
  }
}

test "a half-typed or impossible time is refused" {
  expect time_of_day(each("", "8", "8:", "8:3", ":30", "830", "24:00", "0860", "08:30:15")) is none
  expect time_of_day("00830") is none
}

test "a half-typed or impossible date is refused" {
  expect date("2028-02-29") == Date.of(2028, 2, 29)
  expect date(each("", "0202-01-15", "2027-02-29")) is none
}

expect capacity("1e3") == 1_000_000
