// What's true of any history that's in step.
part of replay

// The packages that were really on the shelf just after an entry, and just before the next.
pub spec data Period { start: List<Date>, end: List<Date> }

// The events are true, and so are the sales that have arrived. Others may be missing, and goods may
// have been stolen.
spec fn is_true_of(entries: [Entry], periods: [Period]) -> Bool {
  periods.size == entries.size and every i in 0..entries.size {
    shelf.lost_at_least(periods[i].start, periods[i].end, entries[i].record.sold_after)
      and if i > 0 {
        shelf.leads_to(entries[i].record.events, periods[i - 1].end, periods[i].start)
      }
  }
}

// Every sale has arrived, and nothing was stolen.
spec fn is_complete(entries: [Entry], periods: [Period]) -> Bool {
  periods.size == entries.size and every i in 0..entries.size {
    periods[i].start.size - periods[i].end.size == entries[i].record.sold_after
  }
}

pub proof fn a_history_keeps_the_truth(entries: [Entry], periods: [Period], at: Int) {
  require is_in_step(entries), is_true_of(entries, periods), 0 <= at < entries.size
  require entries[0].shelf.covers(periods[0].start)
  claim entries[at].final_shelf().covers(periods[at].end)
  claim if is_complete(entries, periods) and entries[0].shelf.accounts_for(periods[0].start) {
    entries[at].final_shelf().accounts_for(periods[at].end)
      and entries[at].final_shelf().asks_no_more_than(entries[0].shelf)
  }

  an_entry_keeps_the_truth(entries, periods, at)
}

proof fn an_entry_keeps_the_truth(entries: [Entry], periods: [Period], at: Int) {
  require is_in_step(entries), is_true_of(entries, periods), 0 <= at < entries.size
  require entries[0].shelf.covers(periods[0].start)
  claim entries[at].shelf.covers(periods[at].start)
  claim if is_complete(entries, periods) and entries[0].shelf.accounts_for(periods[0].start) {
    entries[at].shelf.accounts_for(periods[at].start)
      and entries[at].shelf.asks_no_more_than(entries[0].shelf)
  }

  if at > 0 {
    an_entry_keeps_the_truth(entries, periods, at - 1)
    prove entries[at].follows(entries[at - 1])
  }
}

// ## Gone stays gone

// A check ruled the date out, or the first shelf had none, and nobody has seen its goods since.
// Sales play no part in this.
spec fn is_gone_by(entries: [Entry], at: Int, date: Date) -> Bool {
  if not 0 <= at < entries.size { return false }
  if at == 0 { return entries[0].shelf.most(date) == 0 }
  shelf.is_gone_after(entries[at].record.events, date, is_gone_by(entries, at - 1, date))
}

pub proof fn no_sale_brings_a_date_back(entries: [Entry], at: Int, date: Date) {
  require is_in_step(entries), 0 <= at < entries.size, is_gone_by(entries, at, date)
  claim entries[at].final_shelf().most(date) == 0

  an_entry_keeps_it_gone(entries, at, date)
}

proof fn an_entry_keeps_it_gone(entries: [Entry], at: Int, date: Date) {
  require is_in_step(entries), 0 <= at < entries.size
  claim if is_gone_by(entries, at, date) { entries[at].shelf.most(date) == 0 }

  if at > 0 {
    an_entry_keeps_it_gone(entries, at - 1, date)
    being_gone_before_only_helps(entries[at].record.events, date)
  }
}

proof fn being_gone_before_only_helps(events: [Event], date: Date) {
  claim if shelf.is_gone_after(events, date, false) { shelf.is_gone_after(events, date, true) }
}

// ## Needing a full count

// A late sale leaves the history in step, so it only ends the need by changing the first shelf.
pub proof fn only_a_full_count_ends_the_need(entries: [Entry], from: Int, at: Int) {
  require is_in_step(entries), 0 <= from <= at < entries.size
  require entries[from].shelf.needs_full_count
  require every i in from + 1..=at { not shelf.has_full_count(entries[i].record.events) }
  claim entries[at].final_shelf().needs_full_count

  an_entry_keeps_the_need(entries, from, at)
}

proof fn an_entry_keeps_the_need(entries: [Entry], from: Int, at: Int) {
  require is_in_step(entries), 0 <= from <= at < entries.size
  require entries[from].shelf.needs_full_count
  require every i in from + 1..=at { not shelf.has_full_count(entries[i].record.events) }
  claim entries[at].shelf.needs_full_count

  if at > from { an_entry_keeps_the_need(entries, from, at - 1) }
}

// ## Staying in step

// The sale leaves the earlier entries alone, so it's enough to read and save the tail.
pub proof fn a_sale_keeps_it_in_step(earlier: [Entry], tail: Tail, units: Count) {
  require is_in_step(earlier + tail.entries())
  require tail.start.record.sold_after + units <= Int.max_value()
  claim is_in_step(earlier + tail.with_sale(units).entries())
}

// So does any change to the records, which starts from an entry whose events and shelf it leaves
// alone. That includes adding a record at the end.
pub proof fn a_change_keeps_it_in_step(earlier: [Entry], tail: Tail, draft: Draft) {
  require is_in_step(earlier + tail.entries())
  require draft.start.record.events == tail.start.record.events
  require draft.start.shelf == tail.start.shelf
  claim is_in_step(earlier + draft.replayed().entries())
}

// Two histories with the same records and sales have the same shelves, however each was arrived at.
pub proof fn only_what_stands_matters(one: [Entry], other: [Entry], at: Int) {
  require is_in_step(one), is_in_step(other), one.size == other.size, 0 <= at < one.size
  require one[0].shelf == other[0].shelf
  require every i in 0..one.size {
    one[i].record.events == other[i].record.events
      and one[i].record.sold_after == other[i].record.sold_after
  }

  claim one[at].shelf == other[at].shelf

  if at > 0 { only_what_stands_matters(one, other, at - 1) }
}
