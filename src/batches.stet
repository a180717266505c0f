// Saves each product's batches, which tally.stet works out. What each record did to them is saved
// too, so that they can be taken back to any recent point without reading the history before it.
import error
import json { Json }
import sql { Row }
import time { Date }
import server/db { Page, Tx }
import server/row_ids { Id }
import ./access { Products }
import ./ledger { Locked }
import ./shelf { Count, Event, Shelf }
import ./tally { Effect, Tallies, Tally }

data Saved is Row { id: Int, date: Date, tally: Tally }

data SavedEffect is Row {
  entry_id: Int,
  date: Date,
  has_begun: Bool,
  has_confirmed_gone: Bool,
  before: Tally,
}

fn SavedEffect.of(entry_id: Int, effect: Effect) -> SavedEffect {
  SavedEffect {
    entry_id,
    date: effect.date,
    has_begun: effect.before is none,
    has_confirmed_gone: effect.has_confirmed_gone,
    before: effect.before else Tally {},
  }
}

// ## Recording

// Saves what an employee did, to the batches and to the shelf. Returns the record's id.
pub fn record(edit tx: Tx, edit product: Locked, by: Int, events: [Event]) -> Int {
  var dates = Set.of(tally.dates_in(events))
  if events.any(event => event is :fully_counted(_)) {
    dates.extend(open_dates(edit tx, product.id))
  }

  saved = latest_batches(edit tx, product.id, dates.keys(), 1)
  var tallies = Tallies {}
  for date, rows in saved { tallies.by_date[date] = rows.map(each => each.tally) }
  effects = tallies.add(events, product.now) catch e {
    refusal = error.conflict(
      "That batch was confirmed gone. Record these goods as a return, and send the check again.",
      code: "confirmed_gone",
    )
    fail error.with_field(refusal, "{e.date}")
  }

  for date, batches in tallies.by_date {
    save_date(edit tx, product.id, date, saved.get(date) else [], batches)
  }

  id = product.record(edit tx, by, events)
  _ = tx.insert_all(access.effects(), effects.map(effect => SavedEffect.of(id, effect)))
  id
}

fn open_dates(edit tx: Tx, product_id: Id<Products>) -> List<Date> {
  tx.all<Date>("""
    select date from {access.batches()} where product_id = {product_id} and confirmed_gone_at is null
    """)
}

// The last `count` batches of each date, from the earliest.
fn latest_batches(
  edit tx: Tx,
  product_id: Id<Products>,
  dates: [Date],
  count: Int,
) -> Map<Date, List<Saved>> {
  rows = tx.all<Saved>("""
    select latest.* from unnest({dates}::date[]) wanted (date), lateral (
      select * from {access.batches()} where product_id = {product_id} and date = wanted.date
      order by id desc limit {count}) latest
    order by latest.id
    """)
  rows.group_by(each => each.date)
}

// A date's rows are in the order of its batches.
fn save_date(edit tx: Tx, product_id: Id<Products>, date: Date, rows: [Saved], batches: [Tally]) {
  for at, batch in batches {
    if rows.get(at) is some(was) {
      tx.save(access.batches(), was, Saved { ..was, tally: batch })
    } else {
      tx.execute("""
        insert into {access.batches()} (product_id, date, delivered, returned, confirmed_gone_at)
        values ({product_id}, {date}, {batch.delivered}, {batch.returned}, {batch.confirmed_gone_at})
        """)
    }
  }
}

// ## Reading

pub data Batch {
  id: Int,
  date: Date,
  least: Count,
  most: Count,
  delivered: Count,
  returned: Count,
  confirmed_gone_at: Moment?,
}

pub Batch is Json { writes_null = true }

fn Saved.with_limits(self, stock: Shelf) -> Batch {
  // What the shelf has of this date belongs to the open batch.
  limits = if not @tally.is_gone() {
    stock.limits(@date)
  } else {
    shelf.Limits { least: 0, most: 0 }
  }

  Batch {
    id: @id,
    date: @date,
    least: limits.least,
    most: limits.most,
    delivered: @tally.delivered,
    returned: @tally.returned,
    confirmed_gone_at: @tally.confirmed_gone_at,
  }
}

// The latest dates come first.
pub fn page(edit tx: Tx, product_id: Id<Products>, wanted: db.PageRequest) -> Page<Batch> {
  stock = ledger.shelf_of(edit tx, product_id)
  rows = access.batches().where("product_id = {product_id}")
  saved = tx.page<Saved>(rows, "date desc, id desc", wanted)
  Page { items: saved.items.map(batch => batch.with_limits(stock)), next: saved.next }
}
