// Writes the model's whole numbers in the units that an engineer reads.
import ./battery { Battery }

type Tenths = Decimal(1)
type Thousandths = Decimal(3)

fn nearest(amount: Int, unit: Int) -> Int { (amount + unit / 2) / unit }

fn thousandths_text(count: Int) -> Text { Thousandths.units(count).text().without_trailing_zeros() }

pub fn power(kilowatts: Int) -> Text { "{thousandths_text(kilowatts)} MW" }

pub fn kilowatt_hours(kwh: Int) -> Text { "{thousandths_text(kwh)} MWh" }

pub fn energy(watt_minutes: Int) -> Text { kilowatt_hours(battery.nearest_kwh(watt_minutes)) }

fn tenths_text(count: Int) -> Text { Tenths.units(count).text().without_trailing_zeros() }

pub fn percent(tenths: Int) -> Text { "{tenths_text(tenths)}%" }

// To the nearest tenth of a percent.
pub fn bare_level(charge: Int, site: Battery) -> Text {
  tenths_text(nearest(charge, site.charge_at(1)))
}

pub fn level(charge: Int, site: Battery) -> Text { "{bare_level(charge, site)}%" }

pub fn duration(minutes: Int) -> Text {
  if minutes < 60 { return "{minutes} min" }
  if minutes % 60 == 0 { "{minutes / 60} h" } else { "{minutes / 60} h {minutes % 60} min" }
}
