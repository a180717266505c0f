// Decides which products are worth checking tonight, and in what order.
import json { Json }
import time { Date }
import ./shelf { Count, DatedLimits, Limits, Shelf }

pub data Watched {
  sku: Text,
  name: Text,
  cost_cents: Count,
  notice_days: Count,
  last_checked_at: Moment?,
  shelf: Shelf,
}

pub data Item {
  sku: Text,
  name: Text,
  likely_waste_units: Count,
  likely_waste_cents: Count,
  needs_full_count: Bool,
  last_checked_at: Moment?,
  batches: List<DatedLimits>,  // The dates to look for, earliest first.
}

pub Item is Json { writes_null = true }

// A date that has passed stays due.
fn is_due(date: Date, today: Date, notice_days: Count) -> Bool {
  time.days_between(today, date) <= notice_days
}

// Shoppers often reach past the older goods, so the guess is two thirds of the way to the most.
fn likely_units(limits: Limits) -> Count { (limits.least + 2 * limits.most).ceil_div(3) }

fn item_for(product: Watched, today: Date) -> Item? {
  stock = product.shelf
  due = stock.dates().filter(date => is_due(date, today, product.notice_days))
  if due.is_empty() and not stock.needs_full_count { return none }

  // Adding up each date's own limits would count units that can only be one date or the other.
  units = likely_units(stock.limits_of(date => is_due(date, today, product.notice_days)))
  Item {
    sku: product.sku,
    name: product.name,
    likely_waste_units: units,
    likely_waste_cents: units * product.cost_cents,
    needs_full_count: stock.needs_full_count,
    last_checked_at: product.last_checked_at,
    batches: due.map(date => stock.dated_limits(date)),
  }
}

// Products whose likely waste is the same stay in the order that they came in.
pub fn worth_checking(products: [Watched], today: Date) -> List<Item> {
  products
    .filter_map(product => item_for(product, today))
    .sorted_by(item => -item.likely_waste_cents)
}
