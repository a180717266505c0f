// Works out a product's shelves from its history, so that a sale or a record counts the same
// however late it arrives.
import time { Date }
import ./shelf { Count, Event, Shelf }

part proofs/history

// One thing that an employee recorded, the shelf as that left it, and the units that were sold
// before the next.
pub data Entry { events: List<Event>, shelf: Shelf, sold_after: Count }

// The shelf once the entry's sales are taken off. The latest entry's is the product's shelf.
pub fn Entry.final_shelf(self) -> Shelf { @shelf.after_sale(@sold_after) }

// The entry that comes after one whose final shelf is `before`.
pub fn next_entry(before: Shelf, events: [Event], sold_after: Count = 0) -> Entry {
  Entry { events, shelf: before.after_events(events), sold_after }
}

pub spec fn Entry.follows(self, previous: Entry) -> Bool {
  previous.final_shelf() returns _
    and previous.final_shelf().after_events(@events) returns _
    and @shelf == previous.final_shelf().after_events(@events)
}

// No shelf is out of date. So each depends on what happened before it, and not on when it was told.
pub spec fn is_in_step(entries: [Entry]) -> Bool {
  every i in 1..entries.size { entries[i].follows(entries[i - 1]) }
}

// Returns the entries once a sale that came between the first and the second is added.
pub fn with_sale(entries: [Entry], units: Count) -> List<Entry> {
  require not entries.is_empty()
  claim result.size == entries.size and result[0].shelf == entries[0].shelf
  claim every i in 0..entries.size {
    result[i].events == entries[i].events
      and result[i].sold_after == entries[i].sold_after + if i == 0 { units } else { 0 }
  }

  claim is_in_step(result)

  var redone: List<Entry> = [Entry { ..entries[0], sold_after: entries[0].sold_after + units }]
  for i in 1..entries.size {
    redone.push(next_entry(redone[i - 1].final_shelf(), entries[i].events, entries[i].sold_after))
  }

  redone
}

// ## Changing the records

// An entry without its shelf. A list of these is in the order that they happened.
pub data Record { id: Int, at: Moment, events: List<Event>, sold_after: Count }

pub spec fn units_sold(records: [Record]) -> Int { records.sum(record => record.sold_after) }

// The record without its sales.
pub spec fn Record.alone(self) -> Record { Record { ..self, sold_after: 0 } }

// The new record takes over some of the sales that followed the one before it.
pub fn with_record(records: [Record], position: Int, new: Record) -> List<Record> {
  require 1 <= position <= records.size, new.sold_after <= records[position - 1].sold_after
  claim units_sold(result) == units_sold(records)
  claim result.size == records.size + 1 and result[position] == new
  claim result[position - 1].alone() == records[position - 1].alone()
  claim result[..position - 1] == records[..position - 1]
    and result[position + 1..] == records[position..]

  var changed = copy records
  changed[position - 1].sold_after -= new.sold_after
  changed.insert(position, new)
  changed
}

// The sales that followed the record then follow the one before it.
pub fn without_record(records: [Record], position: Int) -> List<Record> {
  require 1 <= position < records.size
  claim units_sold(result) == units_sold(records)
  claim result.size == records.size - 1
  claim result[position - 1].alone() == records[position - 1].alone()
  claim result[..position - 1] == records[..position - 1]
    and result[position..] == records[position + 1..]

  var changed = copy records
  changed[position - 1].sold_after += records[position].sold_after
  _ = changed.remove(position)
  changed
}

// Returns the entries of these records, where `first` is the shelf that the first one left.
pub fn entries_from(first: Shelf, records: [Record]) -> List<Entry> {
  require not records.is_empty()
  claim result.size == records.size and result[0].shelf == first
  claim every i in 0..records.size {
    result[i].events == records[i].events and result[i].sold_after == records[i].sold_after
  }

  claim is_in_step(result)

  var entries: List<Entry> = [
    Entry { events: records[0].events, shelf: first, sold_after: records[0].sold_after },
  ]
  for i in 1..records.size {
    entries.push(next_entry(entries[i - 1].final_shelf(), records[i].events, records[i].sold_after))
  }

  entries
}
