// Saves each product's shelf, and the history that led to it.
//
// The history has an entry for each thing that an employee recorded, with the shelf as that left
// it, and the units that were sold before the next. So a sale that arrives late can be put where it
// belongs. Each sale's time is saved too, so that a record can be put among them.
//
// Transactions are read committed, so every change to a product's stock begins by locking its row.
import error
import json { AsText, Json }
import sql { Row }
import server/db { Tx }
import server/row
import server/row_ids { Id }
import ./access { Arrival, Employee, Products }
import ./quota
import ./replay { Draft, Record, Tail }
import ./shelf { Count, Event, Shelf }
import ./timing

// A product whose row this transaction has locked.
pub type Locked {
  pub readonly id: Id<Products>,
  pub readonly shelf: Shelf,
  pub readonly is_retired: Bool,
  received_at: Moment,       // When the request reached the server.
  sales_timed_from: Moment,  // Earlier sales may have been saved without their times.
}

data Saved is Row { id: Id<Products>, sku: Text, shelf: AsText<Shelf> }
data LockedRow is Row { product: Saved, retired_at: Moment?, sales_timed_from: Moment }

// Returns those that are in the catalog. They're locked in order, so that two receipts can't
// deadlock.
pub fn lock_all(edit tx: Tx, skus: [Text], arrival: Arrival) -> Map<Text, Locked> {
  rows = tx.all<LockedRow>("""
    select id, sku, shelf, retired_at, sales_timed_from from {access.products()}
    where sku = any({skus}) order by id for update
    """)
  received_at = timing.time_of(edit tx, arrival)
  Map.of(rows, each => {
    (
      each.product.sku,
      Locked {
        id: each.product.id,
        shelf: each.product.shelf.value,
        is_retired: each.retired_at is not none,
        received_at,
        sales_timed_from: each.sales_timed_from,
      },
    )
  })
}

pub fn lock(edit tx: Tx, sku: Text, arrival: Arrival) -> Locked {
  var found = lock_all(edit tx, [sku], arrival)
  error.found(found.swap_remove(sku))
}

pub fn shelf_of(edit tx: Tx, id: Id<Products>) -> Shelf {
  error.found(tx.find<Saved>(access.products(), id)).shelf.value
}

// The other two columns are for finding the products that may be due.
fn Locked.save(self, edit tx: Tx) {
  tx.must_change("""
    update {access.products()}
    set shelf = {AsText(@shelf)}, first_date = {@shelf.first_date()},
      needs_full_count = {@shelf.needs_full_count}
    where id = {@id}
    """)
}

// ## Entries

// The events of one entry happen at one moment, so no sale comes between them.
pub data Events { list: List<Event> }
pub Events is Json { is_saved = true }

// Entries are in order of time, and then of `place`. That's an entry's id, unless it has taken the
// place of another.
pub data Position is Row { at: Moment, place: Int }

// After all the entries that have this time.
fn Position.at_end_of(at: Moment) -> Position { Position { at, place: Int.max_value() } }

data Entry is Row {
  id: Int,
  at: Moment,
  events: AsText<Events>,
  shelf: AsText<Shelf>,
  sold_after: Count,
}

fn Entry.replayable(take self) -> replay.Entry {
  replay.Entry {
    record: Record { id: @id, at: @at, events: take @events.value.list, sold_after: @sold_after },
    shelf: take @shelf.value,
  }
}

// Whatever comes late has to go through each later entry again, within one request.
const max_later_entries = 1000

// Starts at the last standing entry before `position`. Returns none if there's no such one, or if
// more than `most` came after it.
fn Locked.read_tail(self, edit tx: Tx, position: Position, most: Int) -> Tail? {
  entries = access.entries().where("product_id = {@id} and cancelled_at is null")
  rows = tx.all<Entry>("""
    select * from {entries} where (at, place) >= (
      select start.at, start.place from (
        select at, place from {entries} where (at, place) < ({position.at}, {position.place})
        order by at desc, place desc limit 1) start
      where (select count(*) from {entries} where (at, place) > (start.at, start.place))
        <= {most})
    order by at, place
    """)

  var read = List<replay.Entry>()
  for row in take rows { read.push(row.replayable()) }
  if read.is_empty() { return none }

  start = read.remove(0)
  Tail { start, later: read }
}

fn update_entry(edit tx: Tx, was: replay.Entry, now: replay.Entry) {
  (entries, id) = (access.entries(), now.record.id)
  if now.record.sold_after != was.record.sold_after {
    tx.must_change("update {entries} set sold_after = {now.record.sold_after} where id = {id}")
  }

  if now.shelf != was.shelf {
    tx.must_change("update {entries} set shelf = {AsText(now.shelf)} where id = {id}")
  }
}

// ## Sales

fn Locked.add_sale(self, edit tx: Tx, units: Count, at: Moment) {
  tx.execute("insert into {access.sales()} (product_id, at, units) values ({@id}, {at}, {units})")
}

// Takes a sale off the shelf as it was at `sold_at`, or at the latest when it came here, and goes
// through what has happened since again. Returns false if the product wasn't in the catalog then,
// or has had too many records since.
pub fn Locked.sell(edit self, edit tx: Tx, units: Count, sold_at: Moment?) -> Bool {
  spec position = Position.at_end_of(timing.counts_from(sold_at, old @received_at))

  // The whole sale is added to the entries that were read, once.
  claim Tail.with_sale.calls.size <= 1
  claim before Tail.with_sale(tail, sold) {
    any Locked.read_tail(_, _, since, _) returned found {
      since == position and found == tail and sold == units
    }
  }

  // It's only passed over if none were read.
  claim if succeeds and not result {
    any Locked.read_tail(_, _, since, _) returned found { since == position and found is none }
  }

  // Then nothing is saved, so no limit falls.
  claim if succeeds and not result {
    update_entry never called and Locked.save never called and @shelf == old @shelf
  }

  // Its time is saved once, and just if it's taken off.
  claim if succeeds {
    Locked.add_sale.calls.size == if result { 1 } else { 0 }
  }

  claim before Locked.add_sale(_, _, sold, moment) { sold == units and moment == position.at }

  // The product is saved with the shelf that they end in.
  claim if succeeds and result { Locked.save returned _ }
  claim before Locked.save(saved, _) {
    any Tail.with_sale returned redone { saved.shelf == redone.final_shelf() }
  }

  at = timing.counts_from(sold_at, @received_at)
  saved = @read_tail(edit tx, Position.at_end_of(at), max_later_entries) else return false
  redone = saved.with_sale(units)
  update_entry(edit tx, saved.start, redone.start)
  for i, entry in redone.later { update_entry(edit tx, saved.later[i], entry) }
  @add_sale(edit tx, units, at)
  @shelf = redone.final_shelf()
  @save(edit tx)
  true
}

// ## Records

// Begins the history of a product that has just been added.
pub fn Locked.begin(self, edit tx: Tx, account_id: Int) {
  id = next_id(edit tx)
  position = Position { at: @received_at, place: id }
  record = Record { id, at: @received_at, events: [:added], sold_after: 0 }
  @add_entry(edit tx, NewRow { id, position, account_id }, replay.Entry { record, shelf: @shelf })
  tx.must_change(
    "update {access.products()} set sales_timed_from = {@received_at} where id = {@id}"
  )
}

fn next_id(edit tx: Tx) -> Int {
  row.required(tx.execute_one<Int>("select nextval('entry_id_seq')"))
}

pub data NewRow { id: Int, position: Position, account_id: Int, replaces: Int? = none }

fn Locked.add_entry(self, edit tx: Tx, new: NewRow, entry: replay.Entry) {
  tx.execute("""
    insert into {access.entries()} (
      id, product_id, at, place, received_at, account_id, replaces, events, shelf, sold_after)
    values (
      {new.id}, {@id}, {new.position.at}, {new.position.place}, {@received_at},
      {new.account_id}, {new.replaces},
      {AsText(Events { list: entry.record.events })}, {AsText(entry.shelf)},
      {entry.record.sold_after})
    """)
}

// A record as an employee sent it.
pub data Sent { events: List<Event>, happened_at: Moment? }

// A record that hasn't been cancelled, and that the caller may cancel.
pub type Standing {
  pub readonly id: Int,
  pub readonly events: List<Event>,
  position: Position,
  caller_id: Int,
}

data FoundRecord is Row {
  account_id: Int,
  events: AsText<Events>,
  position: Position,
  cancelled_at: Moment?,
}

pub fn Locked.find_to_cancel(self, edit tx: Tx, caller: Employee, id: Int) -> Standing {
  found = error.found(tx.one<FoundRecord>("""
    select * from {access.entries()}
    where id = {id} and product_id = {@id} and events -> 'list' -> 0 ->> 'kind' <> 'added'
    """))
  if not caller.may_change_record_of(found.account_id) { fail error.forbidden() }
  if found.cancelled_at is not none {
    fail error.conflict("That record has already been cancelled.", code: "cancelled")
  }

  Standing {
    id,
    events: found.events.value.list,
    position: found.position,
    caller_id: caller.account_id,
  }
}

fn Locked.save_cancellation(self, edit tx: Tx, record: Standing) {
  tx.must_change("""
    update {access.entries()}
    set cancelled_at = {@received_at}, cancelled_by = {record.caller_id}, sold_after = 0
    where id = {record.id}
    """)
}

// A change to the end of a product's history, which hasn't been saved yet.
pub type Plan {
  pub readonly before: Tail,
  pub readonly after: Draft,
  pub readonly cancelled: Standing?,
  pub readonly added: NewRow?,
}
  // No sale is lost, or taken off twice.
  claim @after.units_sold() == @before.units_sold()

  // The entry that it starts from keeps its events, and its shelf.
  claim @after.start.alone() == @before.start.alone()

spec fn Plan.is_new(self, record: Record) -> Bool {
  every each in @before.later { each.record.id != record.id }
}

spec fn Plan.adds(self, events: [Event]) -> Bool {
  @added is some(new) and any each in @after.later { each.id == new.id and each.events == events }
}

// The new record's events, if it has the cancelled one's time and comes between the same records.
pub fn Plan.events_in_place(self) -> [Event] {
  index = @before.later.find_where(each => each.record.id == @cancelled?.id) else return []
  new = @after.later.get(index) else return []
  if new.id == @added?.id and new.at == @before.later[index].record.at { new.events } else { [] }
}

fn too_late() -> error.Error {
  error.conflict("That's too far back in this product's history to be changed.", code: "too_late")
}

fn Locked.units_sold(self, edit tx: Tx, from: Moment, until: Moment?) -> Count {
  row.required(tx.one<Count>("""
    select coalesce(sum(units), 0)::bigint from {access.sales()}
    where product_id = {@id} and at >= {from} and at < coalesce({until}::timestamptz, 'infinity')
    """))
}

// A plan that changes nothing yet, and starts at the last entry before `position`.
fn Locked.plan_from(self, edit tx: Tx, position: Position, most: Int) -> Plan {
  before = @read_tail(edit tx, position, most) else fail too_late()
  after = before.draft()
  Plan { before, after, cancelled: none, added: none }
}

fn Plan.index_of(self, record: Standing) -> Int {
  @after.later.find_where(each => each.id == record.id) else panic("the plan starts before it")
}

fn Plan.cancel(edit self, record: Standing) {
  @after.remove(@index_of(record))
  @cancelled = record
}

// The new record gets the old one's position, and all of its sales.
fn Plan.replace(edit self, record: Standing, id: Int, events: [Event]) {
  index = @index_of(record)
  @after.later[index] = Record { ..@after.later[index], id, events }
  @cancelled = record
  @added = NewRow {
    id,
    position: record.position,
    account_id: record.caller_id,
    replaces: record.id,
  }
}

// Puts the record after all those that happened by its time.
fn Locked.add_to(self, edit tx: Tx, edit plan: Plan, account_id: Int, sent: Sent) {
  at = timing.counts_from(sent.happened_at, @received_at)
  if sent.happened_at is not none and at < @sales_timed_from { fail too_late() }

  id = next_id(edit tx)
  index = plan.after.later.count(each => each.at <= at)
  sold_after = @units_sold(edit tx, at, plan.after.later.get(index)?.at)
  plan.after.insert(index, Record { id, at, events: sent.events, sold_after })
  plan.added = NewRow {
    id,
    position: Position { at, place: id },
    account_id,
    replaces: plan.cancelled?.id,
  }
}

pub fn Locked.plan_to_add(self, edit tx: Tx, account_id: Int, sent: Sent) -> Plan {
  claim if succeeds { result.adds(sent.events) and result.cancelled is none }

  position = Position.at_end_of(timing.counts_from(sent.happened_at, @received_at))
  var plan = @plan_from(edit tx, position, max_later_entries)
  @add_to(edit tx, edit plan, account_id, sent)
  plan
}

pub fn Locked.plan_to_cancel(self, edit tx: Tx, record: Standing) -> Plan {
  claim if succeeds { result.added is none and result.cancelled == record }

  var plan = @plan_from(edit tx, record.position, max_later_entries + 1)  // It's read too.
  plan.cancel(record)
  plan
}

pub fn Locked.plan_to_correct(self, edit tx: Tx, record: Standing, sent: Sent) -> Plan {
  claim if succeeds { result.adds(sent.events) and result.cancelled == record }

  at = if sent.happened_at is none {
    record.position.at
  } else {
    timing.counts_from(sent.happened_at, @received_at)
  }

  start = if at < record.position.at { Position.at_end_of(at) } else { record.position }
  var plan = @plan_from(edit tx, start, max_later_entries + 1)  // It's read too.
  if sent.happened_at is none {
    plan.replace(record, next_id(edit tx), sent.events)
  } else {
    plan.cancel(record)
    @add_to(edit tx, edit plan, record.caller_id, sent)
  }

  plan
}

// Works out each shelf from the change on, and saves them.
pub fn Locked.record(edit self, edit tx: Tx, plan: Plan) {
  // The entries and the product all get the shelves that the planned records lead to.
  claim before Draft.replayed(draft) { draft == plan.after }
  claim before Locked.add_entry(_, _, _, entry) {
    any Draft.replayed returned redone { redone.later.has(entry) and plan.is_new(entry.record) }
  }

  claim before update_entry(_, _, entry) {
    any Draft.replayed returned redone { entry == redone.start or redone.later.has(entry) }
  }

  claim if succeeds and plan.after.later.any(each => plan.is_new(each)) {
    Locked.add_entry returned _
  }

  claim if succeeds and plan.cancelled is not none { Locked.save_cancellation returned _ }
  claim if succeeds { Locked.save returned _ }
  claim before Locked.save(saved, _) {
    any Draft.replayed returned redone { saved.shelf == redone.final_shelf() }
  }

  redone = (copy plan.after).replayed()
  result_shelf = redone.final_shelf()
  quota.refuse_if_exceeded(@shelf, result_shelf)

  if plan.cancelled is some(record) { @save_cancellation(edit tx, record) }
  update_entry(edit tx, plan.before.start, redone.start)
  for entry in redone.later {
    if plan.before.later.first_where(each => each.record.id == entry.record.id) is some(was) {
      update_entry(edit tx, was, entry)
    } else {
      @add_entry(edit tx, plan.added else panic("only it is new"), entry)
    }
  }

  @shelf = result_shelf
  @save(edit tx)
  if plan.before.later.any(each => is_check(each.record.events))
      or plan.after.later.any(each => is_check(each.events)) {
    @save_last_check(edit tx)
  }
}

fn is_check(events: [Event]) -> Bool { events.last() is some(:counted(_) | :fully_counted(_)) }

fn Locked.save_last_check(self, edit tx: Tx) {
  tx.must_change("""
    update {access.products()} set last_checked_at = (
      select entry.at from {access.entries()}
      where entry.product_id = {@id} and entry.cancelled_at is null
        and entry.events -> 'list' -> -1 ->> 'kind' in ('counted', 'fully_counted')
      order by entry.at desc, entry.place desc limit 1)
    where id = {@id}
    """)
}
