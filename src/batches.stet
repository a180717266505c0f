// Saves each product's batches, which tally.stet works out. What each record did to them is saved
// too, so that they can be taken back to any recent point without reading the history before it.
import error
import json { Json }
import sql { Row }
import time { Date }
import server/db { Page, Tx }
import server/row_ids { Id }
import ./access { Products }
import ./ledger { Locked, Plan }
import ./replay { Record }
import ./shelf { Count, Shelf }
import ./tally { Effect, Tallies, Tally }

data Saved is Row { id: Int, date: Date, tally: Tally }

data SavedEffect is Row {
  entry_id: Int,
  date: Date,
  has_begun: Bool,
  has_confirmed_gone: Bool,
  before: Tally,
}

fn SavedEffect.of(entry_id: Int, effect: Effect) -> SavedEffect {
  SavedEffect {
    entry_id,
    date: effect.date,
    has_begun: effect.before is none,
    has_confirmed_gone: effect.has_confirmed_gone,
    before: effect.before else Tally {},
  }
}

fn SavedEffect.effect(self) -> Effect {
  Effect {
    date: @date,
    before: if @has_begun { none } else { @before },
    has_confirmed_gone: @has_confirmed_gone,
  }
}

// ## Recording

// Saves a change to the records, to the batches and to the shelf.
pub fn record(edit tx: Tx, edit product: Locked, plan: Plan) {
  (before, after) = (plan.before.later.map(each => each.record.id), plan.after.later)
  undone = effects_of(edit tx, before)
  if plan.cancelled is some(cancelled) {
    refuse_to_undo_gone(plan, undone.get(cancelled.id) else [])
  }

  saved = within_reach(edit tx, product.id, undone, after)

  var tallies = Tallies {}
  for date, rows in saved { tallies.by_date[date] = rows.map(each => each.tally) }
  for id in reverse before { tallies.undo(undone.get(id) else []) }

  var effects = List<SavedEffect>()
  for each in after {
    // A correction answers for the batches that the record it replaces confirmed gone.
    is_new = each.id == plan.added?.id
    did = undone.get(if is_new { plan.cancelled?.id else each.id } else { each.id }) else []
    kept_gone = tallies.dates_to_keep_gone(did, plan.cancelled?.events else [])
    done = tallies.add(each.events, each.at, kept_gone) catch e {
      message: error.Sentence = if is_new {
        "That batch was confirmed gone. Record these goods as a return, and send the check again."
      } else {
        "A later check counted goods of a batch that would be gone by then."
      }

      fail confirmed_gone(message, e.date)
    }

    for effect in done { effects.push(SavedEffect.of(each.id, effect)) }
  }

  product.record(edit tx, plan)
  for date, batches in tallies.by_date {
    save_date(edit tx, product.id, date, saved.get(date) else [], batches)
  }

  if not undone.is_empty() {
    tx.execute("delete from {access.effects()} where entry_id = any({undone.keys()})")
  }

  _ = tx.insert_all(access.effects(), effects)
}

fn confirmed_gone(message: error.Sentence, date: Date) -> error.Error {
  error.with_field(error.conflict(message, code: "confirmed_gone"), "{date}")
}

// A check that confirmed a batch gone can only give its place to one that does too.
fn refuse_to_undo_gone(plan: Plan, did: [Effect]) {
  if tally.first_unconfirmed(did, plan.events_in_place()) is some(date) {
    fail confirmed_gone("That check confirmed a batch gone, which can't be taken back.", date)
  }
}

// By the id of each record that had any.
fn effects_of(edit tx: Tx, ids: [Int]) -> Map<Int, List<Effect>> {
  var effects = Map<Int, List<Effect>>()
  if ids.is_empty() { return effects }

  for row in tx.all<SavedEffect>("select * from {access.effects()} where entry_id = any({ids})") {
    effects.get_or_insert(row.entry_id, []).push(row.effect())
  }

  effects
}

// The batches that can be reached by undoing these effects, and then adding these records.
fn within_reach(
  edit tx: Tx,
  product_id: Id<Products>,
  undone: Map<Int, List<Effect>>,
  records: [Record],
) -> Map<Date, List<Saved>> {
  var dates = Set<Date>()
  for _, effects in undone { dates.extend(effects.map(effect => effect.date)) }
  for each in records { dates.extend(tally.dates_in(each.events)) }
  if records.any(each => each.events.any(event => event is :fully_counted(_))) {
    dates.extend(open_dates(edit tx, product_id))
  }

  // Each record that's undone takes at most one batch from a date.
  latest_batches(edit tx, product_id, dates.keys(), undone.size + 1)
}

fn open_dates(edit tx: Tx, product_id: Id<Products>) -> List<Date> {
  tx.all<Date>("""
    select date from {access.batches()} where product_id = {product_id} and confirmed_gone_at is null
    """)
}

// The last `count` batches of each date, from the earliest.
fn latest_batches(
  edit tx: Tx,
  product_id: Id<Products>,
  dates: [Date],
  count: Int,
) -> Map<Date, List<Saved>> {
  rows = tx.all<Saved>("""
    select latest.* from unnest({dates}::date[]) wanted (date), lateral (
      select * from {access.batches()} where product_id = {product_id} and date = wanted.date
      order by id desc limit {count}) latest
    order by latest.id
    """)
  rows.group_by(each => each.date)
}

// A date's rows are in the order of its batches.
fn save_date(edit tx: Tx, product_id: Id<Products>, date: Date, saved: [Saved], batches: [Tally]) {
  // A row that's gone only opens again for a batch that has had a return. Any other gets a new one.
  var kept = min(saved.size, batches.size)
  if kept > 0 and saved[kept - 1].tally.is_gone() {
    if not batches[kept - 1].is_gone() and batches[kept - 1].returned == 0 { kept -= 1 }
  }

  for row in saved[kept..] { tx.delete(access.batches(), row) }
  for at, batch in batches {
    if saved[..kept].get(at) is some(was) {
      tx.save(access.batches(), was, Saved { ..was, tally: batch })
    } else {
      tx.execute("""
        insert into {access.batches()} (product_id, date, delivered, returned, confirmed_gone_at)
        values ({product_id}, {date}, {batch.delivered}, {batch.returned}, {batch.confirmed_gone_at})
        """)
    }
  }
}

// ## Reading

pub data Batch {
  id: Int,
  date: Date,
  least: Count,
  most: Count,
  delivered: Count,
  returned: Count,
  confirmed_gone_at: Moment?,
}

pub Batch is Json { writes_null = true }

fn Saved.with_limits(self, stock: Shelf) -> Batch {
  // What the shelf has of this date belongs to the open batch.
  limits = if not @tally.is_gone() {
    stock.limits(@date)
  } else {
    shelf.Limits { least: 0, most: 0 }
  }

  Batch {
    id: @id,
    date: @date,
    least: limits.least,
    most: limits.most,
    delivered: @tally.delivered,
    returned: @tally.returned,
    confirmed_gone_at: @tally.confirmed_gone_at,
  }
}

// The latest dates come first.
pub fn page(edit tx: Tx, product_id: Id<Products>, wanted: db.PageRequest) -> Page<Batch> {
  stock = ledger.shelf_of(edit tx, product_id)
  rows = access.batches().where("product_id = {product_id}")
  saved = tx.page<Saved>(rows, "date desc, id desc", wanted)
  Page { items: saved.items.map(batch => batch.with_limits(stock)), next: saved.next }
}
