// What could remain of one product's stock, date by date.
//
// A sale doesn't say which date it took, but it can only take goods that had already arrived. So
// the shelf keeps its arrivals in order, as lots, and each lot has a ceiling on what's left of it
// and all earlier lots together. That gives the exact limits of any set of dates.
import json { Json }
import time { Date }

pub type Count = Int where 0 <= it

// Some packages that have the same last selling date.
pub data Goods { date: Date, units: Count }

data Lot {
  date: Date,
  units: Count,    // The most that could remain of this lot, were it not for the ceilings.
  ceiling: Count,  // The most that could remain of this lot and all earlier ones together.
}

pub type Shelf {
  lots: List<Lot> = [],

  // More was sold or seen than the records allow, so there may be goods that they don't know of.
  pub readonly needs_full_count: Bool = false,
}

pub Shelf is Json { is_saved = true }

pub fn Shelf.new() -> Shelf { Shelf {} }

// ## Limits

pub data Limits { least: Count, most: Count }

// What remains of the chosen dates if shoppers took them only when there was nothing else.
fn most_of(lots: [Lot], is_chosen: fn(Date) -> Bool) -> Count {
  var most: Count = 0
  for lot in lots {
    most = min(if is_chosen(lot.date) { most + lot.units } else { most }, lot.ceiling)
  }

  most
}

fn total_of(lots: [Lot]) -> Count { most_of(lots, _ => true) }

// The units of all dates that the records say are left.
pub fn Shelf.total(self) -> Count { total_of(@lots) }

// The limits of the chosen dates together.
pub fn Shelf.limits_of(self, is_chosen: fn(Date) -> Bool) -> Limits {
  Limits {
    least: @total() - most_of(@lots, date => not is_chosen(date)),
    most: most_of(@lots, is_chosen),
  }
}

pub fn Shelf.limits(self, date: Date) -> Limits { @limits_of(each => each == date) }

// The dates that could still be on the shelf, earliest first.
pub fn Shelf.dates(self) -> List<Date> {
  var dates = List<Date>()
  for lot in @lots { dates.push_unique(lot.date) }
  dates.sorted()
}

// ## Changes

// Returns the lots once it's known that they hold no more than `limit` in all. Those that have to
// be empty are dropped.
fn capped(lots: [Lot], limit: Count) -> List<Lot> {
  last = lots.last() else return []
  ceiling = min(last.ceiling, limit)
  var kept = capped(lots[..lots.size - 1], ceiling)
  if last.units > 0 and ceiling > 0 { kept.push(Lot { ..last, ceiling }) }
  kept
}

pub fn Shelf.add(edit self, goods: Goods) {
  if goods.units == 0 { return }
  @lots.push(Lot { date: goods.date, units: goods.units, ceiling: @total() + goods.units })
}

pub fn Shelf.sell(edit self, units: Count) {
  total = @total()
  if units > total { @needs_full_count = true }
  @lots = capped(@lots, total - min(units, total))
}
