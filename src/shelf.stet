// What could remain of one product's stock, date by date.
//
// A sale doesn't say which date it took, but it can only take goods that had already arrived. So
// the shelf keeps its arrivals in order, as lots, and each lot has a ceiling on what's left of it
// and all earlier lots together. That gives the exact limits of any set of dates.
import json { Json }
import time { Date }

part proofs/rank, proofs/packages, proofs/counts, proofs/shortfalls

pub type Count = Int where 0 <= it

// Postgres has no year 0.
pub type SellingDate = Date where it.year >= 1, "can't be in the year 0"

// Some packages that have the same last selling date.
pub data Goods { date: Date, units: Count }

data Lot {
  date: Date,
  units: Count,    // The most that could remain of this lot, were it not for the ceilings.
  ceiling: Count,  // The most that could remain of this lot and all earlier ones together.
}

pub type Shelf {
  lots: List<Lot> = [],

  // A sale, waste or a count didn't fit the records, so there may be goods that they don't know of.
  pub readonly needs_full_count: Bool = false,
}
  // A lot is dropped once it has to be empty, so a date has a lot just if some of it could remain.
  claim every lot in @lots { lot.units > 0 and lot.ceiling > 0 }

pub Shelf is Json { is_saved = true }

pub fn Shelf.new() -> Shelf { Shelf {} }

pub fn Shelf.lot_count(self) -> Int { @lots.size }

// ## Limits

pub data Limits { least: Count, most: Count }

// What remains of the chosen dates if shoppers took them only when there was nothing else.
fn most_of(lots: [Lot], is_chosen: fn(Date) -> Bool) -> Count {
  claim every choice: Choice {
    if every date: Date { is_chosen(date) == choice.has(date) } { result == rank(lots, choice) }
  }

  var most: Count = 0
  for lot in lots {
    most = min(if is_chosen(lot.date) { most + lot.units } else { most }, lot.ceiling)
  }

  most
}

fn total_of(lots: [Lot]) -> Count {
  claim result == rank(lots, all_dates())

  most_of(lots, _ => true)
}

// The units of all dates that the records say are left.
pub fn Shelf.total(self) -> Count { total_of(@lots) }

// The limits of some dates together, and of one date, for claims.
pub spec fn Shelf.most_among(self, dates: [Date]) -> Int { rank(@lots, among(dates)) }

pub spec fn Shelf.least_among(self, dates: [Date]) -> Int {
  rank(@lots, all_dates()) - rank(@lots, among(dates).others())
}

pub spec fn Shelf.most(self, date: Date) -> Int { @most_among([date]) }
pub spec fn Shelf.least(self, date: Date) -> Int { @least_among([date]) }

// The limits of these dates together.
pub fn Shelf.limits_of(self, dates: [Date]) -> Limits {
  claim result.least <= result.most
  claim result.most == @most_among(dates) and result.least == @least_among(dates)
  claim every date in dates { @least(date) <= result.least and @most(date) <= result.most } by {
    rank_grows(@lots, among([date]), among(dates))
    rank_grows(@lots, among(dates).others(), among([date]).others())
  }

  proof rank_splits(@lots, among(dates))
  Limits {
    least: @total() - most_of(@lots, date => not dates.has(date)),
    most: most_of(@lots, date => dates.has(date)),
  }
}

pub fn Shelf.limits(self, date: Date) -> Limits { @limits_of([date]) }

pub data DatedLimits is Json { date: Date, least: Count, most: Count }

pub fn Shelf.dated_limits(self, date: Date) -> DatedLimits {
  claim result.date == date and result.least <= result.most
  claim result.least == @least(date) and result.most == @most(date)

  limits = @limits(date)
  DatedLimits { date, least: limits.least, most: limits.most }
}

pub spec fn are_rising(dates: [Date]) -> Bool {
  every j in 0..dates.size {
    every i in 0..j { dates[i] < dates[j] }
  }
}

// The dates that could still be on the shelf, earliest first.
pub fn Shelf.dates(self) -> List<Date> {
  claim every date: Date { result.has(date) == (@most(date) > 0) } by { lots_remain(@lots, date) }
  claim are_rising(result)

  var dates = List<Date>()
  for lot in @lots {
    invariant every j in 0..dates.size {
      every i in 0..j { dates[i] != dates[j] }
    }

    dates.push_unique(lot.date)
  }

  dates.sorted()
}

// The earliest date that could still be on the shelf.
pub fn Shelf.first_date(self) -> Date? {
  claim if result is some(first) { @most(first) > 0 }
  claim every date: Date {
    if @most(date) > 0 {
      result is some(first) and first.day_number() <= date.day_number()
    }
  }

  @dates().first()
}

// ## Changes

// Returns the lots once it's known that they hold no more than `limit` in all. Those that have to
// be empty are dropped.
fn capped(lots: [Lot], limit: Count) -> List<Lot> {
  claim terminates
  claim every choice: Choice { rank(result, choice) == min(rank(lots, choice), limit) }
  claim every lot in result { lot.units > 0 and lot.ceiling > 0 }

  last = lots.last() else return []
  ceiling = min(last.ceiling, limit)

  // allow(deep-input): It goes one deep for each lot, and quota.stet limits those.
  var kept = capped(lots[..lots.size - 1], ceiling)
  if last.units > 0 and ceiling > 0 { kept.push(Lot { ..last, ceiling }) }
  kept
}

// Returns the lots once `units` of `date` are known to have outlasted every sale so far, and have
// been set aside. They come from that date's latest lots, since the fewest sales could reach those.
fn set_aside(lots: [Lot], date: Date, units: Count) -> List<Lot> {
  proved require units <= rank(lots, among([date]))
  claim terminates
  claim every choice: Choice {
    rank(result, choice) == rank_without(lots, choice, date, units)
  }

  last = lots.last() else return []
  proof plus_grows(lots[..lots.size - 1], date)
  taken = if last.date == date { min(units, last.units) } else { 0 }

  // allow(deep-input): It goes one deep for each lot, and quota.stet limits those.
  var kept = set_aside(lots[..lots.size - 1], date, units - taken)
  kept.push(Lot { date: last.date, units: last.units - taken, ceiling: last.ceiling - units })
  kept
}

// The lots of that date keep their ceilings, which still bind the earlier ones.
fn emptied(lots: [Lot], date: Date) -> List<Lot> {
  claim every choice: Choice { rank(result, choice) == rank(lots, choice.minus(date)) }

  lots.map(lot => if lot.date == date { Lot { ..lot, units: 0 } } else { lot })
}

fn tidied(lots: [Lot]) -> List<Lot> {
  claim every choice: Choice { rank(result, choice) == rank(lots, choice) }

  capped(lots, total_of(lots))
}

fn Shelf.add(edit self, goods: Goods) {
  claim @needs_full_count == old @needs_full_count
  claim every choice: Choice {
    rank(@lots, choice) == rank(old @lots, choice) + units_in(goods, choice)
  }

  if goods.units == 0 { return }
  @lots.push(Lot { date: goods.date, units: goods.units, ceiling: @total() + goods.units })
}

pub fn Shelf.sell(edit self, units: Count) {
  claim every date: Date { @most(date) <= (old self).most(date) }
  claim @needs_full_count == (old @needs_full_count or units > rank(old @lots, all_dates()))
  claim every choice: Choice {
    rank(@lots, choice)
      == min(rank(old @lots, choice), max(rank(old @lots, all_dates()) - units, 0))
  }

  total = @total()
  if units > total { @needs_full_count = true }
  @lots = capped(@lots, total - min(units, total))
}

// These goods were still there, so the sales must have come from the others.
fn Shelf.remove(edit self, goods: Goods) {
  spec known = min(goods.units, (old self).most(goods.date))
  claim @needs_full_count == (old @needs_full_count or goods.units > known)
  claim every choice: Choice {
    rank(@lots, choice) == rank_without(old @lots, choice, goods.date, known)
  }

  most = @limits(goods.date).most
  if goods.units > most { @needs_full_count = true }
  @lots = tidied(set_aside(@lots, goods.date, min(goods.units, most)))
}

// The counted goods become the newest lot, since no earlier sale took them.
fn Shelf.count(edit self, found: Goods) {
  spec known = min(found.units, (old self).most(found.date))
  claim @most(found.date) == found.units
  claim @needs_full_count
    == (old @needs_full_count
      or not (old self).least(found.date) <= found.units <= (old self).most(found.date))
  claim every choice: Choice {
    rank(@lots, choice)
      == rank_without(old @lots, choice.minus(found.date), found.date, known)
        + units_in(found, choice)
  }

  // What's missing may have been sold, in place of goods of another date that are still there. Each
  // count narrows the limits for the next, so this also finds dates that are only short together.
  if found.units < @limits(found.date).least { @needs_full_count = true }
  @remove(found)
  proof rank_of_nothing(@lots, among([found.date]).minus(found.date))
  @lots = tidied(emptied(@lots, found.date))
  @add(found)
}

fn Shelf.holding(found: [Goods]) -> Shelf {
  claim not result.needs_full_count
  claim every choice: Choice {
    rank(result.lots, choice) == found.sum(goods => units_in(goods, choice))
  }

  var shelf = Shelf()
  for goods in found { shelf.add(goods) }

  shelf
}

// Everything that's on the shelf.
pub data FullCount { found: List<Goods> }

// What an employee recorded.
pub type Event =
  | added  // The product was put in the catalog.
  | delivered(Goods)
  | returned(Goods)
  | wasted(Goods)
  | counted(Goods)
  | fully_counted(FullCount)

pub Event is Json {
  tag = :member("kind")
  is_saved = true
}

// The event says that goods of this date are on the shelf.
spec fn Event.shows(self, date: Date) -> Bool {
  match self {
    :added | :wasted(_) => false
    :delivered(goods) | :returned(goods) | :counted(goods) => goods.date == date and goods.units > 0
    :fully_counted(full) => any goods in full.found { goods.date == date and goods.units > 0 }
  }
}

// The event says that no goods of this date are on the shelf.
spec fn Event.rules_out(self, date: Date) -> Bool {
  match self {
    :added | :delivered(_) | :returned(_) | :wasted(_) => false
    :counted(found) => found.date == date and found.units == 0
    :fully_counted(_) => not @shows(date)
  }
}

// The date was gone before the events, or one of them ruled it out, and none has shown it since.
pub spec fn is_gone_after(events: [Event], date: Date, was_gone: Bool) -> Bool {
  last = events.last() else return was_gone
  last.rules_out(date)
    or (not last.shows(date) and is_gone_after(events[..events.size - 1], date, was_gone))
}

pub fn Shelf.apply(edit self, event: Event) {
  claim every date: Date {
    if event.rules_out(date) { @most(date) == 0 }
  }

  claim if event is :counted(found) { @most(found.date) == found.units }
  claim if old @needs_full_count and event is not :fully_counted(_) { @needs_full_count }

  // No arithmetic brings a date back. Someone has to see its goods.
  claim every date: Date {
    if not event.shows(date) { @most(date) <= (old self).most(date) }
  }

  match event {
    :added => {}
    :delivered(goods) | :returned(goods) => @add(goods)
    :wasted(goods) => @remove(goods)
    :counted(found) => @count(found)
    :fully_counted(full) => self = Shelf.holding(full.found)
  }
}

// ## Steps of a history
// proofs/packages.stet says what these claims mean for the limits.

pub fn Shelf.after_sale(self, units: Count) -> Shelf {
  claim every date: Date { result.most(date) <= @most(date) }
  claim result.is_right_after_sale(self, units)
  claim if @needs_full_count { result.needs_full_count }

  proof held_is_at_most_all()
  var next = copy self
  if units > 0 { next.sell(units) }
  next
}

fn Shelf.after_event(self, event: Event) -> Shelf {
  var next = copy self
  next.apply(event)
  next
}

pub fn Shelf.after_events(self, events: [Event]) -> Shelf {
  claim result.is_right_after_events(self, events, events.size)
  claim every date: Date {
    if is_gone_after(events, date, @most(date) == 0) { result.most(date) == 0 }
  }

  claim result.believes(events)
  claim result.loses_nothing_quietly(self, events)
  claim if events.last() is some(:fully_counted(_)) { not result.needs_full_count }

  var next = copy self
  for at, event in events {
    // The shelf is right about the events so far.
    invariant next.is_right_after_events(self, events, at)

    // It has each date that they counted at its last count.
    invariant next.believes(events[..at])

    // It has lost nothing without asking for a full count.
    invariant next.loses_nothing_quietly(self, events[..at])

    proof one_more_event(self, events, at, next)
    proof one_more_belief(events[..at + 1], next)
    proof one_more_balance(self, events[..at + 1], next)
    next = next.after_event(event)
  }

  next
}
