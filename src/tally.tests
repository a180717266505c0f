type Day = Int where 1 <= it <= 3
type Few = Int where 0 <= it <= 2
type Action = deliver(Day) | give_back(Day) | count(Day, Few) | count_all(Day, Few)
type Actions = List<Action> where it.size <= 16

fn march(day: Day) -> Date { Date { year: 2027, month: 3, day } }

fn Action.event(self) -> Event {
  match self {
    :deliver(day) => :delivered(Goods { date: march(day), units: 10 })
    :give_back(day) => :returned(Goods { date: march(day), units: 1 })
    :count(day, units) => :counted(Goods { date: march(day), units })
    :count_all(day, units) =>
      :fully_counted(shelf.FullCount { found: [Goods { date: march(day), units }] })
  }
}

fn Tallies.shown(self) -> Text {
  days: List<Day> = [1, 2, 3]
  days
    .flat_map(
      day => @by_date.get(march(day)).map(batches => batches.map(batch => {
        "{day}:{batch.delivered}+{batch.returned}" + if batch.is_gone() { " gone" } else { "" }
      })) else []
    )
    .join(", ")
}

fn tallied(actions: [Action]) -> Text {
  var tallies = Tallies {}
  for action in actions { _ = tallies.add([action.event()], Moment.epoch()) }
  tallies.shown()
}

expect tallied([:deliver(1), :deliver(1), :count(2, 0), :count(3, 1)]) == "1:20+0, 3:0+0"
expect tallied([:deliver(1), :count(1, 0), :deliver(1), :give_back(1)]) == "1:10+0 gone, 1:10+1"
expect tallied([:deliver(1), :deliver(2), :count_all(3, 0), :give_back(2)]) == "1:10+0 gone, 2:10+1"
expect tallied([:deliver(1), :count_all(2, 1), :count(1, 1)]) fails WasGone { .. }

test "undoing records, from the last, goes back through the same batches" (actions: Actions) {
  var tallies = Tallies {}, done = List<(Text, List<Effect>)>()
  for action in actions {
    before = tallies.shown()
    effects = tallies.add([action.event()], Moment.epoch()) catch _ { continue }
    done.push((before, effects))
  }

  while done.pop() is some((before, effects)) {
    tallies.undo(effects)
    expect tallies.shown() == before
  }
}
