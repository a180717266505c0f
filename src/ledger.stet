// Saves each product's shelf, and the history that led to it.
//
// The history has an entry for each thing that an employee recorded, with the shelf as that left
// it, and the units that were sold before the next. So a sale that arrives late can be put where it
// belongs.
//
// Transactions are read committed, so every change to a product's stock begins by locking its row.
import error
import json { AsText, Json }
import sql { Row }
import server/db { Page, Tx }
import server/row_ids { Id }
import ./access { Products }
import ./shelf { Count, Event, Shelf }

// A product whose row this transaction has locked.
pub type Locked { pub readonly id: Id<Products>, pub readonly shelf: Shelf }

data Saved is Row { id: Id<Products>, sku: Text, shelf: AsText<Shelf> }

// Returns those that are in the catalog. They're locked in order, so that two receipts can't
// deadlock.
pub fn lock_all(edit tx: Tx, skus: [Text]) -> Map<Text, Locked> {
  rows = tx.all<Saved>("""
    select id, sku, shelf from {access.products()} where sku = any({skus}) order by id for update
    """)
  Map.of(rows, row => (row.sku, Locked { id: row.id, shelf: row.shelf.value }))
}

pub fn lock(edit tx: Tx, sku: Text) -> Locked {
  var found = lock_all(edit tx, [sku])
  error.found(found.swap_remove(sku))
}

pub fn shelf_of(edit tx: Tx, id: Id<Products>) -> Shelf {
  error.found(tx.find<Saved>(access.products(), id)).shelf.value
}

// The other two columns are for finding the products that may be due.
fn Locked.save(self, edit tx: Tx) {
  tx.must_change("""
    update {access.products()}
    set shelf = {AsText(@shelf)}, first_date = {@shelf.dates().min()},
      needs_full_count = {@shelf.needs_full_count}
    where id = {@id}
    """)
}

// A quota, which a daily delivery would take years to reach even if nobody ever checked the shelf.
const max_lots = 1000

// The events of one entry happen at one moment, so no sale comes between them.
data Events { list: List<Event> }
Events is Json { is_saved = true }

pub fn Locked.record(edit self, edit tx: Tx, account_id: Int, events: [Event]) {
  lots_before = @shelf.lot_count()
  for event in events { @shelf.apply(event) }
  if @shelf.lot_count() > max(max_lots, lots_before) {
    fail error.conflict(
      "Too many arrivals of this product could still be on the shelf. Count all of it first.",
      code: "too_many_arrivals",
    )
  }

  tx.execute("""
    insert into {access.entries()} (product_id, at, account_id, events, shelf)
    values ({@id}, {Clock.now()}, {account_id}, {AsText(Events { list: events })}, {AsText(@shelf)})
    """)
  @save(edit tx)
}

pub fn Locked.mark_checked(self, edit tx: Tx) {
  tx.must_change("update {access.products()} set last_checked_at = {Clock.now()} where id = {@id}")
}

data Entry is Row { id: Int, events: AsText<Events>, shelf: AsText<Shelf>, sold_after: Count }

// Takes a sale off the shelf as it was at `sold_at`, or else now, and goes through what has
// happened since again. Returns false if the product wasn't in the catalog then.
pub fn Locked.sell(edit self, edit tx: Tx, units: Count, sold_at: Moment?) -> Bool {
  entries = access.entries().where("product_id = {@id}")
  since = tx.all<Entry>("""
    select * from {entries} where id >= (
      select id from {entries} where {sold_at}::timestamptz is null or at <= {sold_at}
      order by id desc limit 1)
    order by id
    """)
  first = since.first() else return false
  tx.must_change("update {entries} set sold_after = sold_after + {units} where id = {first.id}")

  @shelf = first.shelf.value
  @shelf.sell(first.sold_after + units)
  for entry in since[1..] {
    for event in entry.events.value.list { @shelf.apply(event) }
    if @shelf != entry.shelf.value {
      tx.must_change("update {entries} set shelf = {AsText(copy @shelf)} where id = {entry.id}")
    }

    @shelf.sell(entry.sold_after)
  }

  @save(edit tx)
  true
}

data SavedHappening is Row {
  id: Int,
  at: Moment,
  account_id: Int,
  events: AsText<Events>,
  sold_after: Count,
}

pub data Happening is Json { at: Moment, account_id: Int, events: List<Event>, sold_after: Count }

// The latest come first.
pub fn history(edit tx: Tx, id: Id<Products>, wanted: db.PageRequest) -> Page<Happening> {
  saved = tx.page<SavedHappening>(access.entries().where("product_id = {id}"), "id desc", wanted)
  items = saved.items.map(each => Happening {
    at: each.at,
    account_id: each.account_id,
    events: each.events.value.list,
    sold_after: each.sold_after,
  })

  Page { items, next: saved.next }
}
