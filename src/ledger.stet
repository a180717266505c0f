// Keeps each product's shelf, and the history that led to it. This file locks and saves a product's
// row, and the parts in ledger/ do the rest.
//
// The history has an entry for each thing that an employee recorded, with the shelf as that left
// it, and the units that were sold before the next. So a sale that arrives late can be put where it
// belongs.
//
// Transactions are read committed, so every change to a product's stock begins by locking its row.
import error
import json { AsText, Json }
import sql { Row }
import server/db { Tx }
import server/row
import server/row_ids { Id }
import ./access { Arrival, Employee, Products }
import ./quota
import ./replay { Draft, Record, Tail }
import ./shelf { Count, Event, Shelf }
import ./timing

part ledger/entries, ledger/selling, ledger/plans, ledger/saving

// A product whose row this transaction has locked.
pub type Locked {
  pub readonly id: Id<Products>,
  pub readonly shelf: Shelf,
  pub readonly is_retired: Bool,
  received_at: Moment,       // When the request reached the server.
  sales_timed_from: Moment,  // Earlier sales may have been saved without their times.
}

data Saved is Row { id: Id<Products>, sku: Text, shelf: AsText<Shelf> }
data LockedRow is Row { product: Saved, retired_at: Moment?, sales_timed_from: Moment }

// Returns those that are in the catalog. They're locked in order, so that two receipts can't
// deadlock.
pub fn lock_all(edit tx: Tx, skus: [Text], arrival: Arrival) -> Map<Text, Locked> {
  rows = tx.all<LockedRow>("""
    select id, sku, shelf, retired_at, sales_timed_from from {access.products()}
    where sku = any({skus}) order by id for update
    """)
  received_at = timing.time_of(edit tx, arrival)
  Map.of(rows, each => {
    (
      each.product.sku,
      Locked {
        id: each.product.id,
        shelf: each.product.shelf.value,
        is_retired: each.retired_at is not none,
        received_at,
        sales_timed_from: each.sales_timed_from,
      },
    )
  })
}

pub fn lock(edit tx: Tx, sku: Text, arrival: Arrival) -> Locked {
  var found = lock_all(edit tx, [sku], arrival)
  error.found(found.swap_remove(sku))
}

pub fn shelf_of(edit tx: Tx, id: Id<Products>) -> Shelf {
  error.found(tx.find<Saved>(access.products(), id)).shelf.value
}

// The other two columns are for finding the products that may be due.
fn Locked.save(self, edit tx: Tx) {
  tx.must_change("""
    update {access.products()}
    set shelf = {AsText(@shelf)}, first_date = {@shelf.first_date()},
      needs_full_count = {@shelf.needs_full_count}
    where id = {@id}
    """)
}
