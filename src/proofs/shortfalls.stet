// Goods that the records were sure of can't go missing unless a full count is asked for.
part of shelf

pub spec fn has_full_count(events: [Event]) -> Bool {
  any event in events { event is :fully_counted(_) }
}

// How many packages of these dates the event says came, or went if it's negative.
pub spec fn Event.moves(self, dates: [Date]) -> Int {
  match self {
    :delivered(goods) | :returned(goods) => if dates.has(goods.date) { goods.units } else { 0 }
    :wasted(goods) => if dates.has(goods.date) { -goods.units } else { 0 }
    :added | :counted(_) | :fully_counted(_) => 0
  }
}

pub spec data Dates { list: List<Date> }

// Unless a full count has been made or is needed, none was needed before, and the lower limit of
// any dates together has only fallen by their waste.
pub spec fn Shelf.loses_nothing_quietly(self, earlier: Shelf, events: [Event]) -> Bool {
  if not has_full_count(events) and not @needs_full_count {
    not earlier.needs_full_count and every dates: Dates {
      @least_among(dates.list)
        >= earlier.least_among(dates.list) + events.sum(event => event.moves(dates.list))
    }
  }
}

proof fn one_more_balance(first: Shelf, events: [Event], shelf: Shelf) {
  require not events.is_empty(), shelf.loses_nothing_quietly(first, events[..events.size - 1])

  spec event = events[events.size - 1]
  claim shelf.after_event(event).loses_nothing_quietly(first, events)

  spec next = shelf.after_event(event)
  prove every dates: Dates {
    if event is not :fully_counted(_) and not next.needs_full_count {
      next.least_among(dates.list) >= shelf.least_among(dates.list) + event.moves(dates.list)
    }
  } by {
    an_event_loses_nothing_quietly(shelf, event, dates.list)
  }
}

proof fn an_event_loses_nothing_quietly(shelf: Shelf, event: Event, dates: [Date]) {
  spec next = shelf.after_event(event)
  claim if event is not :fully_counted(_) and not next.needs_full_count {
    next.least_among(dates) >= shelf.least_among(dates) + event.moves(dates)
  }

  spec others = among(dates).others()
  if event is :wasted(goods) { plus_grows(shelf.lots, goods.date) }
  if event is :counted(found) {
    plus_grows(shelf.lots, found.date)
    rank_is_same(shelf.lots, all_dates().minus(found.date), among([found.date]).others())
    rank_is_same(shelf.lots, all_dates().minus(found.date).plus(found.date), all_dates())
    rank_is_same(shelf.lots, others.minus(found.date).plus(found.date), others.plus(found.date))
    rank_grows(shelf.lots, others.minus(found.date), others)
  }
}

// Some dates together are sure to have no more than each of them could have.
pub proof fn least_is_within_each_most(shelf: Shelf, dates: [Date]) {
  claim shelf.least_among(dates) <= dates.sum(date => shelf.most(date))

  most_is_within_each_most(shelf, dates)
}

proof fn most_is_within_each_most(shelf: Shelf, dates: [Date]) {
  claim shelf.most_among(dates) <= dates.sum(date => shelf.most(date))

  if dates.last() is some(last) {
    spec earlier = dates[..dates.size - 1]
    most_is_within_each_most(shelf, earlier)
    rank_of_union(shelf.lots, among(dates), among(earlier), among([last]))
  }
}

proof fn rank_of_union(lots: [Lot], both: Choice, one: Choice, other: Choice) {
  require every date: Date { both.has(date) == (one.has(date) or other.has(date)) }
  claim rank(lots, both) <= rank(lots, one) + rank(lots, other)
}
