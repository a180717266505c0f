// Saves each product's batches, which tally.stet works out. What each record did to them is saved
// too, so that they can be taken back to any recent point without reading the history before it.
import error
import json { Json }
import sql { Row }
import time { Date }
import server/db { Page, Tx }
import server/row_ids { Id }
import ./access { Products }
import ./ledger { Plan }
import ./replay { Record }
import ./shelf { Count, Shelf }
import ./tally { Effect, Tallies, Tally }

data Saved is Row { id: Int, date: Date, tally: Tally }

data SavedEffect is Row {
  entry_id: Int,
  date: Date,
  has_begun: Bool,
  has_confirmed_gone: Bool,
  before: Tally,
}

fn SavedEffect.of(entry_id: Int, effect: Effect) -> SavedEffect {
  SavedEffect {
    entry_id,
    date: effect.date,
    has_begun: effect.before is none,
    has_confirmed_gone: effect.has_confirmed_gone,
    before: effect.before else Tally {},
  }
}

fn SavedEffect.effect(self) -> Effect {
  Effect {
    date: @date,
    before: if @has_begun { none } else { @before },
    has_confirmed_gone: @has_confirmed_gone,
  }
}

// ## Revising

// What a plan does to a product's batches.
pub type Revision {
  product_id: Id<Products>,
  old_rows: Map<Date, List<Saved>>,
  new_batches: Tallies,
  stale_record_ids: List<Int>,  // The records whose saved effects no longer hold.
  new_effects: List<SavedEffect>,
}

// By the id of each record that had any.
type EffectsByRecord = Map<Int, List<Effect>>

// Takes the batches back to the plan's start, and then forward through the planned records. Fails
// with 409 if a batch that was confirmed gone wouldn't stay gone.
pub fn revise(edit tx: Tx, product_id: Id<Products>, plan: Plan) -> Revision {
  old_ids = plan.before.later.map(entry => entry.record.id)
  old_effects = effects_of(edit tx, old_ids)
  refuse_to_undo_gone(plan, old_effects)

  old_rows = within_reach(edit tx, product_id, old_effects, plan.after.later)
  var tallies = Tallies {}
  for date, rows in old_rows { tallies.by_date[date] = rows.map(each => each.tally) }
  for id in reverse old_ids { tallies.undo(old_effects.get(id) else []) }

  var new_effects = List<SavedEffect>()
  for record in plan.after.later {
    for effect in add_planned(edit tallies, plan, record, old_effects) {
      new_effects.push(SavedEffect.of(record.id, effect))
    }
  }

  Revision {
    product_id,
    old_rows,
    new_batches: tallies,
    stale_record_ids: old_effects.keys(),
    new_effects,
  }
}

fn confirmed_gone(message: error.Sentence, date: Date) -> error.Error {
  error.with_field(error.conflict(message, code: "confirmed_gone"), "{date}")
}

// A check that confirmed a batch gone can only give its place to one that does too.
fn refuse_to_undo_gone(plan: Plan, old_effects: EffectsByRecord) {
  cancelled = plan.cancelled else return
  unconfirmed =
    tally.first_unconfirmed(old_effects.get(cancelled.id) else [], plan.events_in_place())
  if unconfirmed is some(date) {
    fail confirmed_gone("That check confirmed a batch gone, which can't be taken back.", date)
  }
}

// Adds one of the plan's records, and returns its new effects.
fn add_planned(
  edit tallies: Tallies,
  plan: Plan,
  record: Record,
  old_effects: EffectsByRecord,
) -> List<Effect> {
  // A correction answers for the batches that the record it replaces confirmed gone.
  is_new = record.id == plan.added?.id
  answers_for = if is_new { plan.cancelled?.id else record.id } else { record.id }
  kept_gone =
    tallies.dates_to_keep_gone(old_effects.get(answers_for) else [], plan.cancelled?.events else [])

  tallies.add(record.events, record.at, kept_gone) catch e {
    message: error.Sentence = if is_new {
      "That batch was confirmed gone. Record these goods as a return, and send the check again."
    } else {
      "A later check counted goods of a batch that would be gone by then."
    }

    fail confirmed_gone(message, e.date)
  }
}

fn effects_of(edit tx: Tx, record_ids: [Int]) -> EffectsByRecord {
  var effects = EffectsByRecord()
  if record_ids.is_empty() { return effects }

  rows = tx.all<SavedEffect>("select * from {access.effects()} where entry_id = any({record_ids})")
  for row in rows { effects.get_or_insert(row.entry_id, []).push(row.effect()) }
  effects
}

// The batches that can be reached by undoing these effects, and then adding these records.
fn within_reach(
  edit tx: Tx,
  product_id: Id<Products>,
  old_effects: EffectsByRecord,
  records: [Record],
) -> Map<Date, List<Saved>> {
  var dates = Set<Date>()
  for _, effects in old_effects { dates.extend(effects.map(effect => effect.date)) }
  for each in records { dates.extend(tally.dates_in(each.events)) }
  if records.any(each => tally.is_full_check(each.events)) {
    dates.extend(open_dates(edit tx, product_id))
  }

  // Each record that's undone takes at most one batch from a date.
  latest_batches(edit tx, product_id, dates.keys(), old_effects.size + 1)
}

fn open_dates(edit tx: Tx, product_id: Id<Products>) -> List<Date> {
  tx.all<Date>("""
    select date from {access.batches()} where product_id = {product_id} and confirmed_gone_at is null
    """)
}

// The last `count` batches of each date, from the earliest.
fn latest_batches(
  edit tx: Tx,
  product_id: Id<Products>,
  dates: [Date],
  count: Int,
) -> Map<Date, List<Saved>> {
  rows = tx.all<Saved>("""
    select latest.* from unnest({dates}::date[]) wanted (date), lateral (
      select * from {access.batches()} where product_id = {product_id} and date = wanted.date
      order by id desc limit {count}) latest
    order by latest.id
    """)
  rows.group_by(each => each.date)
}

// ## Saving

pub fn Revision.save(self, edit tx: Tx) {
  for date, batches in @new_batches.by_date {
    save_date(edit tx, @product_id, date, @old_rows.get(date) else [], batches)
  }

  if not @stale_record_ids.is_empty() {
    tx.execute("delete from {access.effects()} where entry_id = any({@stale_record_ids})")
  }

  _ = tx.insert_all(access.effects(), @new_effects)
}

// A date's rows are in the order of its batches.
fn save_date(edit tx: Tx, product_id: Id<Products>, date: Date, saved: [Saved], batches: [Tally]) {
  // A row that's gone only opens again for a batch that has had a return. Any other gets a new one.
  var kept = min(saved.size, batches.size)
  if kept > 0 and saved[kept - 1].tally.is_gone() {
    if not batches[kept - 1].is_gone() and batches[kept - 1].returned == 0 { kept -= 1 }
  }

  for row in saved[kept..] { tx.delete(access.batches(), row) }
  for at, batch in batches {
    if saved[..kept].get(at) is some(was) {
      tx.save(access.batches(), was, Saved { ..was, tally: batch })
    } else {
      tx.execute("""
        insert into {access.batches()} (product_id, date, delivered, returned, confirmed_gone_at)
        values ({product_id}, {date}, {batch.delivered}, {batch.returned}, {batch.confirmed_gone_at})
        """)
    }
  }
}

// ## Reading

pub data Batch {
  id: Int,
  date: Date,
  least: Count,
  most: Count,
  delivered: Count,
  returned: Count,
  confirmed_gone_at: Moment?,
}

pub Batch is Json { writes_null = true }

fn Saved.with_limits(self, stock: Shelf) -> Batch {
  // What the shelf has of this date belongs to the open batch.
  limits = if not @tally.is_gone() {
    stock.limits(@date)
  } else {
    shelf.Limits { least: 0, most: 0 }
  }

  Batch {
    id: @id,
    date: @date,
    least: limits.least,
    most: limits.most,
    delivered: @tally.delivered,
    returned: @tally.returned,
    confirmed_gone_at: @tally.confirmed_gone_at,
  }
}

// The latest dates come first.
pub fn page(edit tx: Tx, product_id: Id<Products>, wanted: db.PageRequest) -> Page<Batch> {
  stock = ledger.shelf_of(edit tx, product_id)
  rows = access.batches().where("product_id = {product_id}")
  saved = tx.page<Saved>(rows, "date desc, id desc", wanted)
  Page { items: saved.items.map(batch => batch.with_limits(stock)), next: saved.next }
}
