import time { Date }
import ./draft { Change, Draft, Record }
import ./sample

// The sample on Friday 15 January 2027 in London, with these changes made to it.
pub fn sample_with(changes: [Change]) -> Draft {
  var typed = sample.capacity_test(Date { year: 2027, month: 1, day: 15 }, "Europe/London")
  for change in changes { typed.apply(change) }
  typed
}

// Marks a step done, with this record.
pub fn done(id: Int, time: Str, level: Str, date: Str = "2027-01-15") -> Change {
  :record(id, :mark_done(Record { date, time, level }))
}

// Step 3.2 waits until 21:00, and a slip makes it begin at 21:19.
pub const missed_wait: List<Change> = [
  :step(2, :set_kind(:wait_until)),
  :step(2, :enter(:until, "21:00")),
  :slip(60),
]
