type Day = Int where 1 <= it <= 3
type Few = Int where 0 <= it <= 4

// A sale is sent at once, or else held back until all the rest has been recorded.
type Action = deliver(Day, Few) | waste(Day, Few) | count(Day, Few) | sell(Few) | sell_late(Few)
type Actions = List<Action> where it.size <= 24

fn march(day: Day) -> Date { Date { year: 2027, month: 3, day } }
fn goods(day: Day, units: Few) -> shelf.Goods { shelf.Goods { date: march(day), units } }

data History { entries: List<Entry> }

// The entries from this one on.
fn History.tail(self, at: Int) -> Tail { Tail { start: @entries[at], later: @entries[at + 1..] } }

fn History.save(edit self, at: Int, tail: Tail) {
  @entries = @entries[..at] + [tail.start] + tail.later
}

fn History.sell(edit self, at: Int, units: Count) { @save(at, @tail(at).with_sale(units)) }

fn record_of(event: Event) -> Record {
  Record { id: 0, at: Moment.epoch(), events: [event], sold_after: 0 }
}

// Adds a record at the end, as the ledger does.
fn History.record(edit self, edit in_order: Shelf, event: Event) {
  in_order.apply(event)
  last = @entries.size - 1
  var draft = @tail(last).draft()
  draft.insert(0, record_of(event))
  @save(last, draft.replayed())
}

test "late sales leave the limits that they would have left on time" (actions: Actions) {
  var in_order = Shelf(), unsent = List<(Int, Count)>()
  var history = History { entries: [Entry { record: record_of(:added), shelf: Shelf() }] }
  for action in actions {
    match action {
      :deliver(day, units) => history.record(edit in_order, :delivered(goods(day, units)))
      :waste(day, units) => history.record(edit in_order, :wasted(goods(day, units)))
      :count(day, units) => history.record(edit in_order, :counted(goods(day, units)))
      :sell(units) => {
        in_order.sell(units)
        history.sell(history.entries.size - 1, units)
      }
      :sell_late(units) => {
        in_order.sell(units)
        unsent.push((history.entries.size - 1, units))
      }
    }
  }

  if each(false, true) { unsent.reverse() }
  for (at, units) in unsent { history.sell(at, units) }

  replayed = history.tail(0).final_shelf()
  expect replayed.needs_full_count == in_order.needs_full_count
  expect replayed.total() == in_order.total()
  for day in 1..=3 {
    expect replayed.limits(march(day)) == in_order.limits(march(day))
  }
}
