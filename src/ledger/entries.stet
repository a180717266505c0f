// Reads and writes the rows of a product's history.
part of ledger

// The events of one entry happen at one moment, so no sale comes between them.
pub data Events { list: List<Event> }
pub Events is Json { is_saved = true }

// Entries are in order of time, and then of `place`. That's an entry's id, unless it has taken the
// place of another.
pub data Position is Row { at: Moment, place: Int }

// After all the entries that have this time.
fn Position.at_end_of(at: Moment) -> Position { Position { at, place: Int.max_value() } }

// ## Reading

data Entry is Row {
  id: Int,
  at: Moment,
  events: AsText<Events>,
  shelf: AsText<Shelf>,
  sold_after: Count,
}

fn Entry.replayable(take self) -> replay.Entry {
  replay.Entry {
    record: Record { id: @id, at: @at, events: take @events.value.list, sold_after: @sold_after },
    shelf: take @shelf.value,
  }
}

// Whatever comes late has to go through each later entry again, within one request.
const max_later_entries = 1000

// Starts at the last standing entry before `position`. Returns none if there's no such one, or if
// more than `most` came after it.
fn Locked.read_tail(self, edit tx: Tx, position: Position, most: Int) -> Tail? {
  entries = access.entries().where("product_id = {@id} and cancelled_at is null")
  rows = tx.all<Entry>("""
    select * from {entries} where (at, place) >= (
      select start.at, start.place from (
        select at, place from {entries} where (at, place) < ({position.at}, {position.place})
        order by at desc, place desc limit 1) start
      where (select count(*) from {entries} where (at, place) > (start.at, start.place))
        <= {most})
    order by at, place
    """)

  var read = List<replay.Entry>()
  for row in take rows { read.push(row.replayable()) }
  if read.is_empty() { return none }

  start = read.remove(0)
  Tail { start, later: read }
}

// ## Writing

fn update_entry(edit tx: Tx, was: replay.Entry, now: replay.Entry) {
  (entries, id) = (access.entries(), now.record.id)
  if now.record.sold_after != was.record.sold_after {
    tx.must_change("update {entries} set sold_after = {now.record.sold_after} where id = {id}")
  }

  if now.shelf != was.shelf {
    tx.must_change("update {entries} set shelf = {AsText(now.shelf)} where id = {id}")
  }
}

fn next_id(edit tx: Tx) -> Int {
  row.required(tx.execute_one<Int>("select nextval('entry_id_seq')"))
}

pub data NewRow { id: Int, position: Position, account_id: Int, replaces: Int? = none }

fn Locked.add_entry(self, edit tx: Tx, new: NewRow, entry: replay.Entry) {
  tx.execute("""
    insert into {access.entries()} (
      id, product_id, at, place, received_at, account_id, replaces, events, shelf, sold_after)
    values (
      {new.id}, {@id}, {new.position.at}, {new.position.place}, {@received_at},
      {new.account_id}, {new.replaces},
      {AsText(Events { list: entry.record.events })}, {AsText(entry.shelf)},
      {entry.record.sold_after})
    """)
}

// Begins the history of a product that has just been added.
pub fn Locked.begin(self, edit tx: Tx, account_id: Int) {
  id = next_id(edit tx)
  position = Position { at: @received_at, place: id }
  record = Record { id, at: @received_at, events: [:added], sold_after: 0 }
  @add_entry(edit tx, NewRow { id, position, account_id }, replay.Entry { record, shelf: @shelf })
  tx.must_change(
    "update {access.products()} set sales_timed_from = {@received_at} where id = {@id}"
  )
}

// ## Cancelling

// A record that hasn't been cancelled, and that the caller may cancel.
pub type Standing {
  pub readonly id: Int,
  pub readonly events: List<Event>,
  position: Position,
  caller_id: Int,
}

data FoundRecord is Row {
  account_id: Int,
  events: AsText<Events>,
  position: Position,
  cancelled_at: Moment?,
}

pub fn Locked.find_to_cancel(self, edit tx: Tx, caller: Employee, id: Int) -> Standing {
  found = error.found(tx.one<FoundRecord>("""
    select * from {access.entries()}
    where id = {id} and product_id = {@id} and events -> 'list' -> 0 ->> 'kind' <> 'added'
    """))
  if not caller.may_change_record_of(found.account_id) { fail error.forbidden() }
  if found.cancelled_at is not none {
    fail error.conflict("That record has already been cancelled.", code: "cancelled")
  }

  Standing {
    id,
    events: found.events.value.list,
    position: found.position,
    caller_id: caller.account_id,
  }
}

fn Locked.save_cancellation(self, edit tx: Tx, record: Standing) {
  tx.must_change("""
    update {access.entries()}
    set cancelled_at = {@received_at}, cancelled_by = {record.caller_id}, sold_after = 0
    where id = {record.id}
    """)
}
