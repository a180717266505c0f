// Works out a product's batches from its records.
//
// A batch is all of a product's goods that have one last selling date. Once it's confirmed gone, a
// later delivery with that date is a new batch, so only the latest batch of a date can be open.
import sql { Row }
import time { Date }
import ./shelf { Count, Event, Goods }

// What the records say of one batch.
pub data Tally { delivered: Count = 0, returned: Count = 0, confirmed_gone_at: Moment? = none }
pub Tally is Row

pub fn Tally.is_gone(self) -> Bool { @confirmed_gone_at is not none }

// ## One date
// Its batches are listed from the earliest.

// What a record says of one date.
type Sighting =
  | delivered(Count)
  | returned(Count)
  | found
  | ruled_out
  | kept_gone  // It's ruled out, and a batch is confirmed gone even if that has to be an empty one.

// What a record did to the latest batch of a date. `before` is none if it began that batch.
pub data Effect { date: Date, before: Tally?, has_confirmed_gone: Bool = false }

// A check counted goods of a batch that was gone.
pub data WasGone { date: Date }

// Returns none if the batches are as they were.
fn apply(edit batches: List<Tally>, date: Date, sighting: Sighting, at: Moment) -> Effect? {
  // A batch that's gone is left as it was, unless it's the latest and goods are returned.
  claim every i in 0..(old batches).size {
    if (old batches)[i].is_gone()
        and not (sighting is :returned(_) and i == (old batches).size - 1) {
      i < batches.size and batches[i] == (old batches)[i]
    }
  }

  claim fails == (sighting is :found and (old batches).last() is some(batch) and batch.is_gone())
  claim if sighting is :ruled_out | :kept_gone and batches.last() is some(batch) { batch.is_gone() }
  claim if sighting is :kept_gone { not batches.is_empty() }

  // Its effect is enough to undo it.
  claim if succeeds {
    old batches == if result is some(effect) { undone(batches, effect) } else { batches }
  }

  latest = batches.last()
  is_open = latest is some(batch) and not batch.is_gone()

  // Goods that turn up with a date that was never delivered begin a batch.
  before: Tally? = if is_open or sighting is :returned(_) { latest } else { none }
  var after: Tally = before else Tally {}
  match sighting {
    :delivered(units) => after.delivered += units
    :returned(units) => {
      after.returned += units
      after.confirmed_gone_at = none
    }
    :found => {
      if is_open { return none }
      if latest is not none { fail WasGone { date } }
    }
    :ruled_out => {
      if not is_open { return none }
      after.confirmed_gone_at = at
    }
    :kept_gone => after.confirmed_gone_at = at
  }

  if before is not none { _ = batches.pop() }
  batches.push(after)
  Effect { date, before, has_confirmed_gone: after.is_gone() }
}

spec fn undone(batches: [Tally], effect: Effect) -> [Tally] {
  earlier = batches[..max(batches.size - 1, 0)]
  if effect.before is some(batch) { earlier + [batch] } else { earlier }
}

fn undo(edit batches: List<Tally>, effect: Effect) {
  claim batches == undone(old batches, effect)

  _ = batches.pop() else panic("an effect leaves a batch")
  if effect.before is some(batch) { batches.push(batch) }
}

// ## One product

// The batches of each date. Those that the records in hand can't reach may be left out.
pub data Tallies { by_date: Map<Date, List<Tally>> = Map() }

fn counted(found: Goods) -> Sighting {
  if found.units > 0 { :found } else { :ruled_out }
}

// What a record says of each date that it names.
fn sightings(events: [Event]) -> Map<Date, Sighting> {
  var seen = Map<Date, Sighting>()
  for event in events {
    match event {
      :added | :wasted(_) => {}
      :delivered(goods) => seen[goods.date] = :delivered(goods.units)
      :returned(goods) => seen[goods.date] = :returned(goods.units)
      :counted(found) => seen[found.date] = counted(found)
      :fully_counted(full) => for found in full.found { seen[found.date] = counted(found) }
    }
  }

  seen
}

// A full check also rules out every date that it doesn't name.
pub fn is_full_check(events: [Event]) -> Bool { events.any(event => event is :fully_counted(_)) }

// The dates that a record delivers, returns or counts.
pub fn dates_in(events: [Event]) -> List<Date> { sightings(events).keys() }

// The earliest date of which a check confirmed a batch gone, and that these events don't rule out.
pub fn first_unconfirmed(old_effects: [Effect], events: [Event]) -> Date? {
  (seen, is_full) = (sightings(events), is_full_check(events))
  old_effects
    .filter(effect => effect.has_confirmed_gone)
    .map(effect => effect.date)
    .filter(date => if seen.get(date) is some(said) { said != :ruled_out } else { not is_full })
    .min()
}

// Adds one record, which says at most one thing of each date. Returns its effects. A check
// confirms a batch of each date in `kept_gone` gone, whatever came before it.
pub fn Tallies.add(edit self, events: [Event], at: Moment, kept_gone: [Date] = []) -> List<Effect> {
  var seen = sightings(events), effects = List<Effect>()
  if is_full_check(events) {
    for date, _ in @by_date { _ = seen.get_or_insert(date, :ruled_out) }
  }

  for date in kept_gone { seen[date] = :kept_gone }
  for date, sighting in seen {
    edit batches = @by_date.get_or_insert(date, [])
    if apply(edit batches, date, sighting, at) is some(effect) { effects.push(effect) }
  }

  effects
}

// The dates of which a check has to confirm a batch gone again, given its effects before a change
// that cancelled these events. Those are the batches that may have been left empty. Any other is
// either still open, or has been confirmed gone by an earlier check.
pub fn Tallies.dates_to_keep_gone(self, old_effects: [Effect], cancelled: [Event]) -> List<Date> {
  old_effects
    .filter(effect => {
      was_empty = effect.before is none
      has_batch = @by_date.get(effect.date) is some(batches) and not batches.is_empty()
      has_lost_delivery =
        cancelled.any(event => event is :delivered(goods) and goods.date == effect.date)
      effect.has_confirmed_gone and (was_empty or has_lost_delivery or not has_batch)
    })
    .map(effect => effect.date)
}

// Takes back what the last record did.
pub fn Tallies.undo(edit self, effects: [Effect]) {
  for effect in effects { undo(edit @by_date.get_or_insert(effect.date, []), effect) }
}
