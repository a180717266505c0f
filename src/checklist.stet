// Decides which products are worth checking tonight, and in what order.
import json { Json }
import time { Date }
import ./shelf { Count, DatedLimits, Limits, Shelf }

pub data Watched {
  sku: Text,
  name: Text,
  cost_cents: Count,
  notice_days: Count,
  last_checked_at: Moment?,
  shelf: Shelf,
}

pub data Item {
  sku: Text,
  name: Text,
  likely_waste_units: Count,
  likely_waste_cents: Count,
  needs_full_count: Bool,
  last_checked_at: Moment?,
  batches: List<DatedLimits>,  // The dates to look for, earliest first.
}

pub Item is Json { writes_null = true }

// A date that has passed stays due.
fn is_due(date: Date, today: Date, notice_days: Count) -> Bool {
  time.days_between(today, date) <= notice_days
}

// Shoppers often reach past the older goods, so the guess is two thirds of the way to the most.
fn likely_units(limits: Limits) -> Count {
  claim if limits.least <= limits.most { limits.least <= result <= limits.most }

  (limits.least + 2 * limits.most).ceil_div(3)
}

// The item names the product, and each of its batches that could expire.
spec fn Item.warns_of(self, product: Watched, today: Date) -> Bool {
  @sku == product.sku and @needs_full_count == product.shelf.needs_full_count and every date: Date {
    if could_expire(product, date, today) {
      any batch in @batches { batch.date == date }
    }
  }
}

// The batch could be on the shelf, and its date is within the notice or has passed.
spec fn could_expire(product: Watched, date: Date, today: Date) -> Bool {
  product.shelf.most(date) > 0 and date.day_number() <= today.day_number() + product.notice_days
}

spec fn needs_checking(product: Watched, today: Date) -> Bool {
  product.shelf.needs_full_count or any date: Date { could_expire(product, date, today) }
}

// All that the item says is true of the product. It has each batch once, and only if it could
// expire.
spec fn Item.describes(self, product: Watched, today: Date) -> Bool {
  dates = @batches.map(batch => batch.date)
  thirds = product.shelf.least_among(dates) + 2 * product.shelf.most_among(dates)
  @name == product.name
    and @last_checked_at == product.last_checked_at
    and @likely_waste_units == thirds.ceil_div(3)
    and @likely_waste_cents == @likely_waste_units * product.cost_cents
    and shelf.are_rising(dates)
    and every batch in @batches {
      could_expire(product, batch.date, today)
        and batch.least == product.shelf.least(batch.date)
        and batch.most == product.shelf.most(batch.date)
    }
}

// Whatever the guess is, it never hides goods that could be wasted, or some that are sure to be.
spec fn Item.admits_its_waste(self) -> Bool {
  every batch in @batches {
    @likely_waste_units > 0 and @likely_waste_units >= batch.least
  }
}

// So a search by these two facts finds just the products that need checking, as aisles.stet's does.
pub proof fn the_first_date_decides(product: Watched, today: Date) {
  claim needs_checking(product, today)
    == (product.shelf.needs_full_count
      or (product.shelf.first_date() is some(first)
        and first.day_number() <= today.day_number() + product.notice_days))
}

fn item_for(product: Watched, today: Date) -> Item? {
  claim (result is not none) == needs_checking(product, today)
  claim if result is some(item) {
    item.warns_of(product, today) and item.describes(product, today) and item.admits_its_waste()
  }

  stock = product.shelf
  due = stock.dates().filter(date => is_due(date, today, product.notice_days))
  if due.is_empty() and not stock.needs_full_count { return none }

  prove shelf.are_rising(due)
  batches = due.map(date => stock.dated_limits(date))
  prove batches.map(batch => batch.date) == due

  // Adding up each date's own limits would count units that can only be one date or the other.
  units = likely_units(stock.limits_of(due))
  Item {
    sku: product.sku,
    name: product.name,
    likely_waste_units: units,
    likely_waste_cents: units * product.cost_cents,
    needs_full_count: stock.needs_full_count,
    last_checked_at: product.last_checked_at,
    batches,
  }
}

// Products whose likely waste is the same stay in the order that they came in.
pub fn worth_checking(products: [Watched], today: Date) -> List<Item> {
  claim every product in products {
    if needs_checking(product, today) {
      any item in result { item.warns_of(product, today) }
    }
  }

  // Nothing else is listed, and nothing twice.
  claim result.size == products.count(product => needs_checking(product, today))
  claim every item in result {
    any product in products {
      needs_checking(product, today)
        and item.warns_of(product, today)
        and item.describes(product, today)
    }
  }

  claim every item in result { item.admits_its_waste() }
  claim every i in 1..result.size {
    result[i - 1].likely_waste_cents >= result[i].likely_waste_cents
  }

  products
    .filter_map(product => item_for(product, today))
    .sorted_by(item => -item.likely_waste_cents)
}
