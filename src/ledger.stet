// Saves each product's shelf, and the history that led to it.
//
// The history has an entry for each thing that an employee recorded, with the shelf as that left
// it, and the units that were sold before the next. So a sale that arrives late can be put where it
// belongs. Each sale's time is saved too, so that a record can be put among them.
//
// Transactions are read committed, so every change to a product's stock begins by locking its row.
// That can mean a wait, which mustn't put a sale on the wrong side of a count. So the history goes
// by SQL's `now()`, which is when the transaction began, by the one clock that all copies share.
import error
import json { AsText, Json }
import sql { Row }
import server/db { Page, Tx }
import server/row
import server/row_ids { Id }
import ./access { Products }
import ./replay
import ./shelf { Count, Event, Shelf }

// A product whose row this transaction has locked.
pub type Locked {
  pub readonly id: Id<Products>,
  pub readonly shelf: Shelf,
  pub readonly now: Moment,  // When the request was received.
}

data Saved is Row { id: Id<Products>, sku: Text, shelf: AsText<Shelf> }
data LockedRow is Row { product: Saved, now: Moment }

// Returns those that are in the catalog. They're locked in order, so that two receipts can't
// deadlock.
pub fn lock_all(edit tx: Tx, skus: [Text]) -> Map<Text, Locked> {
  rows = tx.all<LockedRow>("""
    select id, sku, shelf, now() from {access.products()} where sku = any({skus})
    order by id for update
    """)
  Map.of(rows, each => {
    (
      each.product.sku,
      Locked { id: each.product.id, shelf: each.product.shelf.value, now: each.now },
    )
  })
}

pub fn lock(edit tx: Tx, sku: Text) -> Locked {
  var found = lock_all(edit tx, [sku])
  error.found(found.swap_remove(sku))
}

pub fn shelf_of(edit tx: Tx, id: Id<Products>) -> Shelf {
  error.found(tx.find<Saved>(access.products(), id)).shelf.value
}

// The other two columns are for finding the products that may be due.
fn Locked.save(self, edit tx: Tx) {
  tx.must_change("""
    update {access.products()}
    set shelf = {AsText(@shelf)}, first_date = {@shelf.first_date()},
      needs_full_count = {@shelf.needs_full_count}
    where id = {@id}
    """)
}

// A quota, which a daily delivery would take years to reach even if nobody ever checked the shelf.
const max_lots = 1000

// The events of one entry happen at one moment, so no sale comes between them.
data Events { list: List<Event> }
Events is Json { is_saved = true }

// Returns the new entry's id.
pub fn Locked.record(edit self, edit tx: Tx, account_id: Int, events: [Event]) -> Int {
  // The new entry and the product both get the shelf that the events lead to.
  claim if succeeds { Locked.add_entry returned _ and Locked.save returned _ }
  claim before Locked.add_entry(_, _, _, entry) {
    entry.events == events and entry.shelf == (old @shelf).after_events(events)
  }

  claim before Locked.save(saved, _) { saved.shelf == (old @shelf).after_events(events) }

  entry = replay.next_entry(@shelf, events)
  if entry.shelf.lot_count() > max(max_lots, @shelf.lot_count()) {
    fail error.conflict(
      "Too many arrivals of this product could still be on the shelf. Count all of it first.",
      code: "too_many_arrivals",
    )
  }

  id = @add_entry(edit tx, account_id, entry)
  @shelf = entry.final_shelf()
  @save(edit tx)
  id
}

fn Locked.add_entry(self, edit tx: Tx, account_id: Int, entry: replay.Entry) -> Int {
  row.required(tx.execute_one<Int>("""
    insert into {access.entries()} (product_id, at, account_id, events, shelf)
    values (
      {@id}, now(), {account_id}, {AsText(Events { list: entry.events })}, {AsText(entry.shelf)})
    returning id
    """))
}

pub fn Locked.mark_checked(self, edit tx: Tx) {
  tx.must_change("update {access.products()} set last_checked_at = {Clock.now()} where id = {@id}")
}

data Entry is Row { id: Int, events: AsText<Events>, shelf: AsText<Shelf>, sold_after: Count }

// The end of a product's history, with the id of each entry's row.
data Recent { ids: List<Int> = [], entries: List<replay.Entry> = [] }

// A late sale has to go through each later entry again, within one request.
const max_later_entries = 1000

// The last entry that was made by now, and by `moment` if there is one, and all that came after it.
// Returns no entries if there's no such one, or if too many came after it to read.
fn Locked.entries_since(self, edit tx: Tx, moment: Moment?) -> Recent {
  entries = access.entries().where("product_id = {@id}")
  rows = tx.all<Entry>("""
    select * from {entries} where id >= (
      select place.id from (
        select id from {entries} where at <= least({moment}::timestamptz, now())
        order by id desc limit 1) place
      where (select count(*) from {entries} where id > place.id) <= {max_later_entries})
    order by id
    """)

  var recent = Recent {}
  for row in take rows {
    recent.ids.push(row.id)
    recent.entries.push(replay.Entry {
      events: take row.events.value.list,
      shelf: take row.shelf.value,
      sold_after: row.sold_after,
    })
  }

  recent
}

fn save_entry(edit tx: Tx, id: Int, was: replay.Entry, now: replay.Entry) {
  entries = access.entries()
  if now.sold_after != was.sold_after {
    tx.must_change("update {entries} set sold_after = {now.sold_after} where id = {id}")
  }

  if now.shelf != was.shelf {
    tx.must_change("update {entries} set shelf = {AsText(now.shelf)} where id = {id}")
  }
}

fn Locked.add_sale(self, edit tx: Tx, units: Count, sold_at: Moment?) {
  tx.execute("""
    insert into {access.sales()} (product_id, at, units)
    values ({@id}, least({sold_at}::timestamptz, now()), {units})
    """)
}

// Takes a sale off the shelf as it was at `sold_at`, or at the latest when it came here, and goes
// through what has happened since again. Returns false if the product wasn't in the catalog then,
// or has had too many records since.
pub fn Locked.sell(edit self, edit tx: Tx, units: Count, sold_at: Moment?) -> Bool {
  // The whole sale is added to the entries that were read, once.
  claim replay.with_sale.calls.size <= 1
  claim before replay.with_sale(entries, sold) {
    any Locked.entries_since(_, _, moment) returned recent {
      moment == sold_at and entries == recent.entries and sold == units
    }
  }

  // It's only passed over if none were read.
  claim if succeeds and not result {
    any Locked.entries_since(_, _, moment) returned recent {
      moment == sold_at and recent.entries.is_empty()
    }
  }

  // Then nothing is saved, so no limit falls.
  claim if succeeds and not result {
    save_entry never called and Locked.save never called and @shelf == old @shelf
  }

  // Its time is saved once, and just if it's taken off.
  claim if succeeds {
    Locked.add_sale.calls.size == if result { 1 } else { 0 }
  }

  claim before Locked.add_sale(_, _, sold, moment) { sold == units and moment == sold_at }

  // The product is saved with the shelf that they end in.
  claim if succeeds and result { Locked.save returned _ }
  claim before Locked.save(saved, _) {
    any replay.with_sale returned redone { saved.shelf == redone[redone.size - 1].final_shelf() }
  }

  recent = @entries_since(edit tx, sold_at)
  if recent.entries.is_empty() { return false }

  redone = replay.with_sale(recent.entries, units)
  for i, id in recent.ids { save_entry(edit tx, id, recent.entries[i], redone[i]) }
  @add_sale(edit tx, units, sold_at)
  @shelf = redone[redone.size - 1].final_shelf()
  @save(edit tx)
  true
}

data SavedHappening is Row {
  id: Int,
  at: Moment,
  received_at: Moment,
  account_id: Int,
  events: AsText<Events>,
  sold_after: Count,
}

pub data Happening is Json {
  id: Int,
  at: Moment,
  received_at: Moment,
  account_id: Int,
  events: List<Event>,
  sold_after: Count,
}

// The latest come first.
pub fn history(edit tx: Tx, id: Id<Products>, wanted: db.PageRequest) -> Page<Happening> {
  saved = tx.page<SavedHappening>(access.entries().where("product_id = {id}"), "id desc", wanted)
  items = saved.items.map(each => Happening {
    id: each.id,
    at: each.at,
    received_at: each.received_at,
    account_id: each.account_id,
    events: each.events.value.list,
    sold_after: each.sold_after,
  })

  Page { items, next: saved.next }
}
