// A batch is all of a product's goods that have one last selling date. Once it's confirmed gone, a
// later delivery with that date is a new batch, so at most one batch of a date is open.
import error
import json { Json }
import sql { Row }
import time { Date }
import server/db { Page, Tx }
import server/row
import server/row_ids { Id }
import ./access { Products }
import ./ledger { Locked }
import ./shelf { Count, Event, Goods, Shelf }

data Saved is Row {
  id: Int,
  date: Date,
  delivered: Count,
  returned: Count,
  confirmed_gone_at: Moment?,
}

// ## Recording

// Saves what an employee did, to the batches and to the shelf. Returns the record's id.
pub fn record(edit tx: Tx, edit product: Locked, by: Int, events: [Event]) -> Int {
  for event in events {
    match event {
      :delivered(goods) => deliver(edit tx, product.id, goods)
      :returned(goods) => take_back(edit tx, product.id, goods)
      :added | :wasted(_) => {}
      :counted(found) => confirm(edit tx, product.id, found)
      :fully_counted(full) => {
        for found in full.found { confirm(edit tx, product.id, found) }
        dates = full.found.map(found => found.date)
        confirm_gone(edit tx, product.id, "date <> all({dates}::date[])")
      }
    }
  }

  product.record(edit tx, by, events)
}

fn deliver(edit tx: Tx, product_id: Id<Products>, goods: Goods) {
  tx.execute("""
    insert into {access.batches()} (product_id, date, delivered)
    values ({product_id}, {goods.date}, {goods.units})
    on conflict (product_id, date) where confirmed_gone_at is null
    do update set delivered = batch.delivered + excluded.delivered
    """)
}

// The latest batch with this date, which is the open one if any is. Goods that turn up with a date
// that was never delivered begin a batch.
fn latest_or_new(edit tx: Tx, product_id: Id<Products>, date: Date) -> Saved {
  latest = tx.one<Saved>("""
    select * from {access.batches()} where product_id = {product_id} and date = {date}
    order by id desc limit 1
    """)
  latest else row.required(
    tx.execute_one<Saved>(
      "insert into {access.batches()} (product_id, date) values ({product_id}, {date}) returning *"
    )
  )
}

fn take_back(edit tx: Tx, product_id: Id<Products>, goods: Goods) {
  batch = latest_or_new(edit tx, product_id, goods.date)
  reopened = Saved { ..batch, returned: batch.returned + goods.units, confirmed_gone_at: none }
  tx.save(access.batches(), batch, reopened)
}

fn confirm(edit tx: Tx, product_id: Id<Products>, found: Goods) {
  if found.units == 0 {
    return confirm_gone(edit tx, product_id, "date = {found.date}")
  }

  if latest_or_new(edit tx, product_id, found.date).confirmed_gone_at is not none {
    refusal = error.conflict(
      "That batch was confirmed gone. Record these goods as a return, and send the check again.",
      code: "confirmed_gone",
    )
    fail error.with_field(refusal, "{found.date}")
  }
}

fn confirm_gone(edit tx: Tx, product_id: Id<Products>, which: sql.Fragment<Saved>) {
  tx.execute("""
    update {access.batches()} set confirmed_gone_at = {Clock.now()}
    where product_id = {product_id} and confirmed_gone_at is null and {which}
    """)
}

// ## Reading

pub data Batch {
  id: Int,
  date: Date,
  least: Count,
  most: Count,
  delivered: Count,
  returned: Count,
  confirmed_gone_at: Moment?,
}

pub Batch is Json { writes_null = true }

fn Saved.with_limits(self, stock: Shelf) -> Batch {
  // What the shelf has of this date belongs to the open batch.
  limits = if @confirmed_gone_at is none {
    stock.limits(@date)
  } else {
    shelf.Limits { least: 0, most: 0 }
  }

  Batch {
    id: @id,
    date: @date,
    least: limits.least,
    most: limits.most,
    delivered: @delivered,
    returned: @returned,
    confirmed_gone_at: @confirmed_gone_at,
  }
}

// The latest dates come first.
pub fn page(edit tx: Tx, product_id: Id<Products>, wanted: db.PageRequest) -> Page<Batch> {
  stock = ledger.shelf_of(edit tx, product_id)
  rows = access.batches().where("product_id = {product_id}")
  saved = tx.page<Saved>(rows, "date desc, id desc", wanted)
  Page { items: saved.items.map(batch => batch.with_limits(stock)), next: saved.next }
}
