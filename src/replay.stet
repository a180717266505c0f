// Works out a product's shelves from its history, so that a sale or a record counts the same
// however late it arrives.
import time { Date }
import ./shelf { Count, Event, Shelf }

part proofs/history

// One thing that an employee recorded, and the units that were sold before the next.
pub data Record { id: Int, at: Moment, events: List<Event>, sold_after: Count }

// A record, and the shelf as its events left it.
pub data Entry { record: Record, shelf: Shelf }

// The shelf once the entry's sales are taken off.
pub fn Entry.final_shelf(self) -> Shelf { @shelf.after_sale(@record.sold_after) }

pub spec fn Entry.follows(self, previous: Entry) -> Bool {
  previous.final_shelf() returns _
    and previous.final_shelf().after_events(@record.events) returns _
    and @shelf == previous.final_shelf().after_events(@record.events)
}

// No shelf is out of date. So each depends on what happened before it, and not on when it was told.
pub spec fn is_in_step(entries: [Entry]) -> Bool {
  every i in 1..entries.size { entries[i].follows(entries[i - 1]) }
}

// The end of a history, in the order that it happened. Whatever changes comes after `start`, so
// that entry can only gain or lose sales.
pub data Tail { start: Entry, later: List<Entry> }

pub spec fn Tail.entries(self) -> [Entry] { [@start] + @later }

// The product's shelf now.
pub fn Tail.final_shelf(self) -> Shelf {
  claim result == @entries()[@later.size].final_shelf()

  if @later.last() is some(latest) { latest.final_shelf() } else { @start.final_shelf() }
}

// A tail that's being changed. Its later records have no shelves until it's replayed.
pub data Draft { start: Entry, later: List<Record> }

pub fn Tail.draft(self) -> Draft {
  Draft { start: @start, later: @later.map(entry => entry.record) }
}

// Works out each record's shelf from the one before. Every sale and every record comes through
// here.
pub fn Draft.replayed(take self) -> Tail {
  claim result.start == @start and result.later.size == @later.size
  claim every i in 0..@later.size { result.later[i].record == @later[i] }
  claim is_in_step(result.entries())

  var tail = Tail { start: take @start, later: [] }
  for record in take @later {
    after = tail.final_shelf().after_events(record.events)
    tail.later.push(Entry { record, shelf: after })
  }

  tail
}

// ## Adding a sale

// The entry without its sales.
pub spec fn Entry.alone(self) -> Entry { Entry { ..self, record: @record.alone() } }
pub spec fn Record.alone(self) -> Record { Record { ..self, sold_after: 0 } }

// Returns the tail once a sale that came just after its start is added.
pub fn Tail.with_sale(self, units: Count) -> Tail {
  claim result.start.alone() == @start.alone()
  claim result.start.record.sold_after == @start.record.sold_after + units
  claim result.later.size == @later.size
  claim every i in 0..@later.size { result.later[i].record == @later[i].record }
  claim is_in_step(result.entries())

  var draft = @draft()
  draft.start.record.sold_after += units
  draft.replayed()
}

// ## Changing the records

pub spec fn Tail.units_sold(self) -> Int {
  @start.record.sold_after + @later.sum(entry => entry.record.sold_after)
}

pub spec fn Draft.units_sold(self) -> Int {
  @start.record.sold_after + @later.sum(record => record.sold_after)
}

// The record just before `later[index]`.
fn Draft.previous(self, index: Int) -> edit Record {
  if index == 0 { @start.record } else { @later[index - 1] }
}

// The new record takes over some of the sales that followed the one before it.
pub fn Draft.insert(edit self, index: Int, new: Record) {
  require 0 <= index <= @later.size, new.sold_after <= @previous(index).sold_after
  claim @units_sold() == (old self).units_sold() and @start.alone() == (old @start).alone()
  claim @later.size == (old @later).size + 1 and @later[index] == new
  claim @later[index + 1..] == (old @later)[index..]
  claim @keeps_all_before(old self, index)

  @previous(index).sold_after -= new.sold_after
  @later.insert(index, new)
}

// The sales that followed the record then follow the one before it.
pub fn Draft.remove(edit self, index: Int) {
  require 0 <= index < @later.size
  claim @units_sold() == (old self).units_sold() and @start.alone() == (old @start).alone()
  claim @later.size == (old @later).size - 1
  claim @later[index..] == (old @later)[index + 1..]
  claim @keeps_all_before(old self, index)

  removed = @later.remove(index)
  @previous(index).sold_after += removed.sold_after
}

// The records before `index` are as they were, except for the sales that follow the last of them.
spec fn Draft.keeps_all_before(self, was: Draft, index: Int) -> Bool {
  if index > 0 {
    @start == was.start
      and @later[..index - 1] == was.later[..index - 1]
      and @later[index - 1].alone() == was.later[index - 1].alone()
  }
}
