// A check's events say what the stocker saw and did.
part of shelf_check

spec fn waste_events(counts: [DateCount]) -> [Event] {
  last = counts.last() else return []
  earlier = waste_events(counts[..counts.size - 1])
  if last.wasted == 0 {
    earlier
  } else {
    earlier + [Event.wasted(Goods { date: last.date, units: last.wasted })]
  }
}

spec fn count_events(check: Check) -> [Event] {
  if check.is_full {
    [Event.fully_counted(FullCount { found: check.counts.map(count => count.found()) })]
  } else {
    check.counts.map(count => Event.counted(count.found()))
  }
}

spec fn thrown_away(counts: [DateCount]) -> [Date] {
  last = counts.last() else return []
  shelf.copies(last.date, last.wasted) + thrown_away(counts[..counts.size - 1])
}

// These are the packages that the stocker left on the shelf.
spec fn Check.is_true_of(self, left: [Date]) -> Bool {
  (every count in @counts { left.count(date => date == count.date) == count.units })
    and if @is_full {
      every date in left {
        any count in @counts { count.date == date }
      }
    }
}

// So the limits go on holding what's really there, by `a_history_keeps_the_truth`.
pub proof fn a_true_check_has_true_events(check: Check, left: [Date]) {
  require are_distinct(check.counts), check.is_true_of(left)
  claim shelf.leads_to(check.events(), left + thrown_away(check.counts), left)

  spec before = left + thrown_away(check.counts)
  waste_is_true(check.counts, left)
  if check.is_full { all_is_counted(check, left) }
  prove every event in count_events(check) { event.is_true_of(left, left) }
  shelf.leads_on_in_place(waste_events(check.counts), count_events(check), before, left)
}

// True or not, a check is believed. No date's count or waste undoes another's.
pub proof fn a_check_sets_its_dates(check: Check, stock: Shelf, count: DateCount) {
  require are_distinct(check.counts), check.counts.has(count)

  spec after = stock.after_events(check.events())
  claim after.least(count.date) == count.units and after.most(count.date) == count.units

  spec events = check.events()
  if check.is_full {
    counted_once(check.counts, count.date)
  } else {
    last_count_is_its_own(waste_events(check.counts), check.counts, count)
  }

  shelf.belief_sets_limits(after, events, count.date)
}

pub proof fn a_full_check_leaves_nothing_else(check: Check, stock: Shelf, date: Date) {
  require are_distinct(check.counts),
    check.is_full,
    every count in check.counts { count.date != date }
  claim stock.after_events(check.events()).most(date) == 0
}

// `few` is any of the check's counts, so it's enough for a few of its dates to be short together.
pub proof fn a_short_check_asks_for_a_full_count(check: Check, stock: Shelf, few: [DateCount]) {
  require are_distinct(check.counts), not check.is_full
  require are_distinct(few), every count in few { check.counts.has(count) }

  spec dates = few.map(count => count.date)
  spec after = stock.after_events(check.events())
  claim if few.sum(count => count.units + count.wasted) < stock.least_among(dates) {
    after.needs_full_count
  }

  prove every count in few { after.most(count.date) == count.units } by {
    a_check_sets_its_dates(check, stock, count)
  }

  units_are_counted(after, few)
  shelf.least_is_within_each_most(after, dates)
  waste_moves(check.counts, dates)
  waste_of_few(check.counts, few)
  counts_move_nothing(check.counts, dates)
}

pub proof fn a_full_check_never_asks_for_another(check: Check, stock: Shelf) {
  require are_distinct(check.counts), check.is_full
  claim not stock.after_events(check.events()).needs_full_count
}

proof fn units_are_counted(after: Shelf, few: [DateCount]) {
  require every count in few { after.most(count.date) == count.units }
  claim few.map(count => count.date).sum(date => after.most(date)) + few.sum(count => count.wasted)
    == few.sum(count => count.units + count.wasted)

  if not few.is_empty() { units_are_counted(after, few[..few.size - 1]) }
}

spec fn wasted_among(counts: [DateCount], dates: [Date]) -> Int {
  counts.sum(count => if dates.has(count.date) { count.wasted } else { 0 })
}

proof fn waste_moves(counts: [DateCount], dates: [Date]) {
  claim waste_events(counts).sum(event => event.moves(dates)) == -wasted_among(counts, dates)
  claim not shelf.has_full_count(waste_events(counts))

  if not counts.is_empty() { waste_moves(counts[..counts.size - 1], dates) }
}

proof fn counts_move_nothing(counts: [DateCount], dates: [Date]) {
  claim counts.map(count => Event.counted(count.found())).sum(event => event.moves(dates)) == 0
}

proof fn waste_of_few(counts: [DateCount], few: [DateCount]) {
  require are_distinct(counts), are_distinct(few), every count in few { counts.has(count) }
  claim wasted_among(counts, few.map(count => count.date)) == few.sum(count => count.wasted)

  if few.last() is some(last) {
    spec rest = few[..few.size - 1]
    waste_of_few(counts, rest)
    waste_of_one_more(counts, rest.map(count => count.date), last)
  }
}

proof fn waste_of_one_more(counts: [DateCount], dates: [Date], one: DateCount) {
  require are_distinct(counts), not dates.has(one.date)
  require every count in counts {
    if count.date == one.date { count == one }
  }

  claim wasted_among(counts, dates + [one.date])
    == wasted_among(counts, dates) + if counts.has(one) { one.wasted } else { 0 }

  if not counts.is_empty() { waste_of_one_more(counts[..counts.size - 1], dates, one) }
}

proof fn last_count_is_its_own(earlier: [Event], counts: [DateCount], count: DateCount) {
  require are_distinct(counts), counts.has(count)

  spec events = earlier + counts.map(each => Event.counted(each.found()))
  claim shelf.last_count(events, count.date) is some(units) and units == count.units

  spec rest = counts[..counts.size - 1]
  if counts[counts.size - 1] != count { last_count_is_its_own(earlier, rest, count) }
}

proof fn counted_once(counts: [DateCount], date: Date) {
  require are_distinct(counts)

  spec units = shelf.units_of(counts.map(count => count.found()), date)
  claim every count in counts {
    if count.date == date { units == count.units }
  }

  claim units == 0 or any count in counts { count.date == date }

  if not counts.is_empty() { counted_once(counts[..counts.size - 1], date) }
}

proof fn waste_is_true(counts: [DateCount], left: [Date]) {
  claim shelf.leads_to(waste_events(counts), left + thrown_away(counts), left)

  if counts.last() is some(last) {
    spec earlier = counts[..counts.size - 1]
    spec middle = left + shelf.copies(last.date, last.wasted)
    waste_is_true(earlier, middle)
    if last.wasted > 0 {
      spec event = Event.wasted(Goods { date: last.date, units: last.wasted })
      shelf.leads_on(waste_events(earlier), event, left + thrown_away(counts), middle, left)
    }
  } else {
    shelf.nothing_leads_nowhere(left)
  }
}

proof fn all_is_counted(check: Check, left: [Date]) {
  require are_distinct(check.counts), check.is_true_of(left), check.is_full
  claim is_permutation(left, shelf.packages_of(check.counts.map(count => count.found())))

  spec packages = shelf.packages_of(check.counts.map(count => count.found()))
  prove every date: Date { left.count_of(date) == packages.count_of(date) } by {
    counted_once(check.counts, date)
    shelf.count_of_found(check.counts.map(count => count.found()), date)
  }
}
