// The plans that someone can start from.
import time { Date }
import ./draft { Draft, Step }

pub fn blank(date: Date, zone: Str) -> Draft {
  Draft { start_date: "{date}", start_time: "09:00", zone, start_level: "50", steps: [] }
}

// An evening's test of a made-up site, whose last step runs past midnight.
pub fn capacity_test(date: Date, zone: Str) -> Draft {
  Draft {
    site_name: "Harrow Fen Storage",
    capacity: "100",
    power_limit: "50",
    losses: "8",
    start_date: "{date}",
    start_time: "19:00",
    zone,
    start_level: "40",
    title: "Capacity acceptance test",
    reference: "HF-COM-014",
    operator: "Eastern Grid Control",
    connection: "Harrow Fen 132 kV",
    author: "Maya Okafor",
    phone: "01632 960 214",
    steps: [
      Step {
        id: 1,
        kind: :charge_to,
        level: "100",
        note: "Record the meter readings before starting.",
      },
      Step { id: 2, kind: :rest, minutes: "60", note: "Log cell voltages and temperatures." },
      Step {
        id: 3,
        kind: :discharge_to,
        level: "10",
        note: "The owner's engineer is to witness this step.",
      },
      Step { id: 4, kind: :rest, minutes: "30" },
      Step { id: 5, kind: :charge_to, level: "50", power: "25" },
    ],
  }
}
