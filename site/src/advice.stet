// Says what's wrong with a field or a step, and how to put it right.
import ./battery
import ./draft { Draft, Field }
import ./entry
import ./reading

const max_mw = battery.max_kilowatts / 1000
const max_mwh = battery.max_kilowatt_hours / 1000

pub fn for_field(field: Field, typed: Draft) -> Text {
  match field {
    :site_name => "Name the site."
    :title => "Give the test a title."
    :operator => "Name the grid operator."
    :capacity => "Enter a capacity from 0.001 to {max_mwh} MWh, with up to three decimals."
    :power_limit => "Enter a power limit from 0.001 to {max_mw} MW, with up to three decimals."
    :losses => "Enter charging losses from 0 to 99.9%, with up to one decimal."
    :start_level => "Enter a starting charge from 0 to 100%, with up to one decimal."
    :start_date => "Enter a start date in the years {entry.first_year} to {entry.last_year}."
    :start_time if reading.is_start_skipped(typed) =>
      "The clocks go forward over that start time. Choose another."
    :start_time => "Enter a 24-hour start time, such as 19:30."
    :zone => "Choose a time zone from the list, such as Europe/London."
    :reference | :connection | :author | :phone => panic("an optional field is never at fault")
  }
}
