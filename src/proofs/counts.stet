// A count fixes both limits of its date, and counting other dates leaves them so.
part of shelf

pub spec fn units_of(found: [Goods], date: Date) -> Int {
  found.sum(goods => if goods.date == date { goods.units } else { 0 })
}

// What the date was counted at, if there have only been counts of other dates since.
pub spec fn last_count(events: [Event], date: Date) -> Int? {
  match try events.last() {
    :fully_counted(full) => units_of(full.found, date)
    :counted(found) => if found.date == date {
      found.units
    } else {
      last_count(events[..events.size - 1], date)
    }
    :added | :delivered(_) | :returned(_) | :wasted(_) => none
  }
}

// There are just this many of the date, however many there are of the others.
spec fn Shelf.has_exactly(self, date: Date, units: Int) -> Bool {
  every choice: Choice {
    if choice.has(date) {
      rank(@lots, choice) == rank(@lots, choice.minus(date)) + units
    }
  }
}

pub spec fn Shelf.believes(self, events: [Event]) -> Bool {
  every date: Date {
    if last_count(events, date) is some(units) { @has_exactly(date, units) }
  }
}

pub proof fn belief_sets_limits(shelf: Shelf, events: [Event], date: Date) {
  require shelf.believes(events)
  claim if last_count(events, date) is some(units) {
    shelf.least(date) == units and shelf.most(date) == units
  }

  rank_of_nothing(shelf.lots, among([date]).minus(date))
  rank_is_same(shelf.lots, all_dates().minus(date), among([date]).others())
}

proof fn one_more_belief(events: [Event], shelf: Shelf) {
  require not events.is_empty(), shelf.believes(events[..events.size - 1])

  spec event = events[events.size - 1]
  claim shelf.after_event(event).believes(events)

  prove every date: Date {
    if last_count(events, date) is some(units) { shelf.after_event(event).has_exactly(date, units) }
  } by {
    if event is :counted(found) {
      if found.date == date {
        a_count_is_exact(shelf, found)
      } else if last_count(events, date) is some(units) {
        a_count_keeps_others_exact(shelf, found, date, units)
      }
    }

    if event is :fully_counted(full) { a_full_count_is_exact(shelf, full, date) }
  }
}

proof fn a_count_is_exact(shelf: Shelf, found: Goods) {
  spec (next, date) = (shelf.after_event(:counted(found)), found.date)
  claim next.has_exactly(date, found.units)

  prove every choice: Choice {
    if choice.has(date) {
      rank(next.lots, choice) == rank(next.lots, choice.minus(date)) + found.units
    }
  } by {
    rank_is_same(shelf.lots, choice.minus(date), choice.minus(date).minus(date))
    rank_is_same(
      shelf.lots,
      choice.minus(date).plus(date),
      choice.minus(date).minus(date).plus(date),
    )
  }
}

proof fn a_count_keeps_others_exact(shelf: Shelf, found: Goods, date: Date, units: Int) {
  require shelf.has_exactly(date, units), found.date != date

  spec (next, other) = (shelf.after_event(:counted(found)), found.date)
  claim next.has_exactly(date, units)

  prove every choice: Choice {
    if choice.has(date) {
      rank(next.lots, choice) == rank(next.lots, choice.minus(date)) + units
    }
  } by {
    rank_is_same(shelf.lots, choice.minus(other).minus(date), choice.minus(date).minus(other))
    rank_is_same(
      shelf.lots,
      choice.minus(other).plus(other).minus(date),
      choice.minus(date).minus(other).plus(other),
    )
  }
}

proof fn a_full_count_is_exact(shelf: Shelf, full: FullCount, date: Date) {
  claim shelf.after_event(:fully_counted(full)).has_exactly(date, units_of(full.found, date))

  prove every choice: Choice {
    if choice.has(date) {
      full.found.sum(goods => units_in(goods, choice))
        == full.found.sum(goods => units_in(goods, choice.minus(date))) + units_of(full.found, date)
    }
  }
}

proof fn rank_is_same(lots: [Lot], one: Choice, other: Choice) {
  require every date: Date { one.has(date) == other.has(date) }
  claim rank(lots, one) == rank(lots, other)
}
