type Day = Int where 1 <= it <= 3
type Few = Int where 0 <= it <= 4

// A sale is sent at once, or else held back until all the rest has been recorded.
type Action = deliver(Day, Few) | waste(Day, Few) | count(Day, Few) | sell(Few) | sell_late(Few)
type Actions = List<Action> where it.size <= 24

fn march(day: Day) -> Date { Date { year: 2027, month: 3, day } }
fn goods(day: Day, units: Few) -> shelf.Goods { shelf.Goods { date: march(day), units } }

data History { entries: List<Entry> }

fn History.shelf(self) -> Shelf { @entries[@entries.size - 1].final_shelf() }

fn History.sell(edit self, at: Int, units: Count) {
  @entries = @entries[..at] + with_sale(@entries[at..], units)
}

fn History.record(edit self, edit in_order: Shelf, event: Event) {
  in_order.apply(event)
  @entries.push(next_entry(@shelf(), [event]))
}

test "late sales leave the limits that they would have left on time" (actions: Actions) {
  var in_order = Shelf(), unsent = List<(Int, Count)>()
  var history = History { entries: [next_entry(Shelf(), [:added])] }
  for action in actions {
    match action {
      :deliver(day, units) => history.record(edit in_order, :delivered(goods(day, units)))
      :waste(day, units) => history.record(edit in_order, :wasted(goods(day, units)))
      :count(day, units) => history.record(edit in_order, :counted(goods(day, units)))
      :sell(units) => {
        in_order.sell(units)
        history.sell(history.entries.size - 1, units)
      }
      :sell_late(units) => {
        in_order.sell(units)
        unsent.push((history.entries.size - 1, units))
      }
    }
  }

  if each(false, true) { unsent.reverse() }
  for (at, units) in unsent { history.sell(at, units) }

  replayed = history.shelf()
  expect replayed.needs_full_count == in_order.needs_full_count
  expect replayed.total() == in_order.total()
  for day in 1..=3 {
    expect replayed.limits(march(day)) == in_order.limits(march(day))
  }
}
