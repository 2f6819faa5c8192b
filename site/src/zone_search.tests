import ./clock_fixtures { utc }
import ./site_clock { SiteClock }

test "every zone comes first when its whole name is typed" {
  set_time_limit(120s)
  for name in tzdata.names() { expect offered(name.lower_ascii()).first() == name }
}

test "every city comes before the zones that only contain its letters" {
  set_time_limit(120s)
  for name in tzdata.names() {
    city = name.cut_last('/').1 else continue
    expect "/{offered(city.replace("_", " ")).first() else city}".ends_with("/{city}")
  }
}

fn offset_of(name: Str) -> Text {
  clock = SiteClock.named(name) else panic("only zones are offered")
  clock.offset(utc("2027-01-15T12:00"))
}

test "an offset never leads to a zone on the other side of Greenwich" {
  sign = each("+", "-")
  for hours in 1..=14 {
    expect offered("GMT{sign}{hours}").all(name => offset_of(name).starts_with("UTC{sign}"))
  }
}
