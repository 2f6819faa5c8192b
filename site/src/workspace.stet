// The page's state: the draft, which is kept in the browser, and the plan that follows from it.
import locale
import storage
import time { Date }
import ./draft { Change, Draft }
import ./plan { Plan }
import ./sample

// A new plan is for about a week's time.
var usual_date: Date = time.date(Clock.now() + 24h * 7)

live store = storage.slot("draft", sample_draft())

pub live typed = @store.value
pub live current = Plan(@typed)

fn own_zone() -> Text { locale.zone_name() else "UTC" }

fn sample_draft() -> Draft { sample.capacity_test(@usual_date, own_zone()) }

pub fn apply(change: Change) { @store.change(it => it.apply(change)) }
