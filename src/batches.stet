// A batch is all of a product's goods that have one last selling date. Once it's confirmed gone, a
// later delivery with that date is a new batch, so at most one batch of a date is open.
import json { Json }
import sql { Row }
import time { Date }
import server/db { Page, Tx }
import server/row_ids { Id }
import ./access { Products }
import ./ledger { Locked }
import ./shelf { Count, Goods, Shelf }

pub fn deliver(edit tx: Tx, product: Locked, goods: Goods) {
  tx.execute("""
    insert into {access.batches()} (product_id, date, delivered)
    values ({product.id}, {goods.date}, {goods.units})
    on conflict (product_id, date) where confirmed_gone_at is null
    do update set delivered = batch.delivered + excluded.delivered
    """)
}

data Saved is Row { id: Int, date: Date, delivered: Count, confirmed_gone_at: Moment? }

pub data Batch {
  id: Int,
  date: Date,
  least: Count,
  most: Count,
  delivered: Count,
  confirmed_gone_at: Moment?,
}

pub Batch is Json { writes_null = true }

fn Saved.with_limits(self, stock: Shelf) -> Batch {
  // What the shelf has of this date belongs to the open batch.
  limits = if @confirmed_gone_at is none {
    stock.limits(@date)
  } else {
    shelf.Limits { least: 0, most: 0 }
  }

  Batch {
    id: @id,
    date: @date,
    least: limits.least,
    most: limits.most,
    delivered: @delivered,
    confirmed_gone_at: @confirmed_gone_at,
  }
}

// The latest dates come first.
pub fn page(edit tx: Tx, product_id: Id<Products>, wanted: db.PageRequest) -> Page<Batch> {
  stock = ledger.shelf_of(edit tx, product_id)
  rows = access.batches().where("product_id = {product_id}")
  saved = tx.page<Saved>(rows, "date desc, id desc", wanted)
  Page { items: saved.items.map(batch => batch.with_limits(stock)), next: saved.next }
}
