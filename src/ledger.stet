// Saves each product's shelf, and the history that led to it.
//
// Transactions are read committed, so every change to a product's stock begins by locking its row.
import error
import json { AsText }
import sql { Row }
import server/db { Tx }
import server/row_ids { Id }
import ./access { Products }
import ./shelf { Count, Event, Shelf }

// A product whose row this transaction has locked.
pub type Locked { pub readonly id: Id<Products>, pub readonly shelf: Shelf }

data Saved is Row { id: Id<Products>, sku: Text, shelf: AsText<Shelf> }

// Returns those that are in the catalog. They're locked in order, so that two receipts can't
// deadlock.
pub fn lock_all(edit tx: Tx, skus: [Text]) -> Map<Text, Locked> {
  rows = tx.all<Saved>("""
    select id, sku, shelf from {access.products()} where sku = any({skus}) order by id for update
    """)
  Map.of(rows, row => (row.sku, Locked { id: row.id, shelf: row.shelf.value }))
}

pub fn lock(edit tx: Tx, sku: Text) -> Locked {
  var found = lock_all(edit tx, [sku])
  error.found(found.swap_remove(sku))
}

pub fn shelf_of(edit tx: Tx, id: Id<Products>) -> Shelf {
  error.found(tx.find<Saved>(access.products(), id)).shelf.value
}

fn Locked.save(self, edit tx: Tx) {
  tx.must_change("update {access.products()} set shelf = {AsText(@shelf)} where id = {@id}")
}

// A quota, which a daily delivery would take years to reach even if nobody ever checked the shelf.
const max_lots = 1000

pub fn Locked.record(edit self, edit tx: Tx, account_id: Int, events: [Event]) {
  now = Clock.now()
  lots_before = @shelf.lot_count()
  for event in events {
    @shelf.apply(event)
    tx.execute("""
      insert into {access.entries()} (product_id, at, account_id, event, shelf)
      values ({@id}, {now}, {account_id}, {AsText(event)}, {AsText(copy @shelf)})
      """)
  }

  if @shelf.lot_count() > max(max_lots, lots_before) {
    fail error.conflict(
      "Too many arrivals of this product could still be on the shelf. Count all of it first.",
      code: "too_many_arrivals",
    )
  }

  @save(edit tx)
}

pub fn Locked.mark_checked(self, edit tx: Tx) {
  tx.must_change("update {access.products()} set last_checked_at = {Clock.now()} where id = {@id}")
}

pub fn Locked.sell(edit self, edit tx: Tx, units: Count) {
  @shelf.sell(units)
  @save(edit tx)
}
