// The limits hold what's really on the shelf. A real shelf is a list of packages, each of which is
// just its date. The lemmas follow it through all that can happen, starting from an empty one.
part of shelf

spec fn held(packages: [Date], choice: Choice) -> Int { packages.count(date => choice.has(date)) }

// There's no more of any choice of dates than the records allow.
pub spec fn Shelf.covers(self, packages: [Date]) -> Bool {
  every choice: Choice { held(packages, choice) <= rank(@lots, choice) }
}

// And no package is missing.
pub spec fn Shelf.accounts_for(self, packages: [Date]) -> Bool {
  @covers(packages) and packages.size == rank(@lots, all_dates())
}

// It only needs a full count if the earlier shelf already did.
pub spec fn Shelf.asks_no_more_than(self, earlier: Shelf) -> Bool {
  earlier.needs_full_count or not @needs_full_count
}

pub proof fn limits_hold_the_truth(shelf: Shelf, packages: [Date], date: Date) {
  require shelf.covers(packages)
  claim packages.count(each => each == date) <= shelf.limits(date).most
  claim if shelf.accounts_for(packages) {
    shelf.limits(date).least <= packages.count(each => each == date)
  }

  held_splits(packages, among([date]))
}

pub proof fn a_new_shelf_is_empty() {
  claim Shelf().accounts_for([]) and not Shelf().needs_full_count
}

// ## Sales and theft

pub spec data Packages { dates: List<Date> }

// Nothing came, and at least this many packages left.
pub spec fn lost_at_least(before: [Date], after: [Date], units: Int) -> Bool {
  after.size <= before.size - units
    and every choice: Choice { held(after, choice) <= held(before, choice) }
}

// Whatever `earlier` was right about, this shelf is right about what a sale left of it.
spec fn Shelf.is_right_after_sale(self, earlier: Shelf, units: Int) -> Bool {
  every before: Packages {
    every after: Packages {
      if earlier.covers(before.dates) and lost_at_least(before.dates, after.dates, units) {
        @covers(after.dates)
          and if earlier.accounts_for(before.dates)
              and before.dates.size - after.dates.size == units {
                @accounts_for(after.dates) and @asks_no_more_than(earlier)
              }
      }
    }
  }
}

// Shoppers may take any packages at all.
pub proof fn a_sale_keeps_the_truth(
  shelf: Shelf,
  before: [Date],
  after: [Date],
  sold: [Date],
  units: Count,
) {
  require shelf.covers(before), is_permutation(before, after + sold), sold.size == units
  claim lost_at_least(before, after, units)
  claim shelf.after_sale(units).covers(after)
  claim if shelf.accounts_for(before) { shelf.after_sale(units).accounts_for(after) }
}

pub proof fn theft_keeps_the_upper_limits(
  shelf: Shelf,
  before: [Date],
  after: [Date],
  stolen: [Date],
) {
  require shelf.covers(before), is_permutation(before, after + stolen)
  claim shelf.covers(after)
}

// ## What employees record

pub spec fn copies(date: Date, units: Int) -> [Date] {
  if units <= 0 { [] } else { copies(date, units - 1) + [date] }
}

pub spec fn packages_of(found: [Goods]) -> [Date] {
  last = found.last() else return []
  packages_of(found[..found.size - 1]) + copies(last.date, last.units)
}

pub spec fn Event.is_true_of(self, before: [Date], after: [Date]) -> Bool {
  match self {
    :added => after == before
    :delivered(goods) | :returned(goods) =>
      is_permutation(after, before + copies(goods.date, goods.units))
    :wasted(goods) => is_permutation(before, after + copies(goods.date, goods.units))
    :counted(found) => after == before and before.count(date => date == found.date) == found.units
    :fully_counted(full) => after == before and is_permutation(before, packages_of(full.found))
  }
}

// A full count puts the records right, whatever was wrong with them.
pub proof fn an_event_keeps_the_truth(shelf: Shelf, event: Event, before: [Date], after: [Date]) {
  require event.is_true_of(before, after), event is :fully_counted(_) or shelf.covers(before)
  claim shelf.after_event(event).covers(after)
  claim if event is :fully_counted(_) or shelf.accounts_for(before) {
    shelf.after_event(event).accounts_for(after)
      and shelf.after_event(event).asks_no_more_than(shelf)
  }

  held_of_all(before)
  match event {
    :added => {}
    :delivered(goods) | :returned(goods) => {
      held_of_parts(after, before, copies(goods.date, goods.units))
      held_of_copies(goods.date, goods.units)
    }
    :wasted(goods) => waste_fits(shelf, goods, before, after)
    :counted(found) => {
      count_fits(shelf, found, before)
      held_splits(before, among([found.date]))
    }
    :fully_counted(full) => {
      prove every choice: Choice {
        held(before, choice) == full.found.sum(goods => units_in(goods, choice))
      } by {
        held_of_found(full.found, choice)
      }
    }
  }
}

// What was really on the shelf before some events, and after each of them.
pub spec data Course { stages: List<List<Date>> }

spec fn Course.fits(self, events: [Event]) -> Bool {
  @stages.size == events.size + 1
    and every i in 0..events.size { events[i].is_true_of(@stages[i], @stages[i + 1]) }
}

// The events, one after another, are true of a shelf that went from `before` to `after`.
pub spec fn leads_to(events: [Event], before: [Date], after: [Date]) -> Bool {
  any course: Course {
    course.fits(events) and course.stages[0] == before and course.stages[events.size] == after
  }
}

proof fn course_leads(course: Course, events: [Event], before: [Date], after: [Date]) {
  require course.fits(events), course.stages[0] == before, course.stages[events.size] == after
  claim leads_to(events, before, after)
}

pub proof fn nothing_leads_nowhere(packages: [Date]) {
  claim leads_to([], packages, packages)

  course_leads(Course { stages: [packages] }, [], packages, packages)
}

pub proof fn leads_on(
  events: [Event],
  event: Event,
  before: [Date],
  middle: [Date],
  after: [Date],
) {
  require leads_to(events, before, middle), event.is_true_of(middle, after)
  claim leads_to(events + [event], before, after)

  prove every course: Course {
    if course.fits(events) and course.stages[0] == before and course.stages[events.size] == middle {
      leads_to(events + [event], before, after)
    }
  } by {
    course_leads(Course { stages: course.stages + [after] }, events + [event], before, after)
  }
}

pub proof fn leads_on_in_place(events: [Event], more: [Event], before: [Date], after: [Date]) {
  require leads_to(events, before, after), every event in more { event.is_true_of(after, after) }
  claim leads_to(events + more, before, after)

  if more.last() is some(last) {
    leads_on_in_place(events, more[..more.size - 1], before, after)
    leads_on(events + more[..more.size - 1], last, before, after, after)
  }
}

// Whatever `earlier` was right about, this shelf is right about once `done` of the events are.
spec fn Shelf.is_right_after_events(self, earlier: Shelf, events: [Event], done: Int) -> Bool {
  0 <= done <= events.size and every course: Course {
    if course.fits(events) and earlier.covers(course.stages[0]) {
      @covers(course.stages[done])
        and if earlier.accounts_for(course.stages[0]) {
          @accounts_for(course.stages[done]) and @asks_no_more_than(earlier)
        }
    }
  }
}

proof fn one_more_event(first: Shelf, events: [Event], at: Int, shelf: Shelf) {
  require at < events.size, shelf.is_right_after_events(first, events, at)
  claim shelf.after_event(events[at]).is_right_after_events(first, events, at + 1)

  spec next = shelf.after_event(events[at])
  prove every course: Course {
    if course.fits(events) and shelf.covers(course.stages[at]) {
      next.covers(course.stages[at + 1])
        and if shelf.accounts_for(course.stages[at]) {
          next.accounts_for(course.stages[at + 1]) and next.asks_no_more_than(shelf)
        }
    }
  } by {
    an_event_keeps_the_truth(shelf, events[at], course.stages[at], course.stages[at + 1])
  }
}

proof fn waste_fits(shelf: Shelf, goods: Goods, before: [Date], after: [Date]) {
  require shelf.covers(before), is_permutation(before, after + copies(goods.date, goods.units))
  claim goods.units <= shelf.most(goods.date) and after.size == before.size - goods.units
  claim every choice: Choice {
    held(after, choice) <= rank_without(shelf.lots, choice, goods.date, goods.units)
  } by {
    held_grows(after, choice, choice.plus(goods.date))
  }

  claim rank_without(shelf.lots, all_dates(), goods.date, goods.units)
    == rank(shelf.lots, all_dates()) - goods.units

  held_of_parts(before, after, copies(goods.date, goods.units))
  held_of_copies(goods.date, goods.units)
  plus_grows(shelf.lots, goods.date)
}

proof fn count_fits(shelf: Shelf, found: Goods, packages: [Date]) {
  require shelf.covers(packages), packages.count(date => date == found.date) == found.units
  claim found.units <= shelf.most(found.date)
  claim every choice: Choice {
    held(packages, choice)
      <= rank_without(shelf.lots, choice.minus(found.date), found.date, found.units)
        + units_in(found, choice)
  } by {
    held_around(packages, choice, found.date)
  }

  claim rank(shelf.lots, all_dates().minus(found.date).plus(found.date))
    <= rank(shelf.lots, all_dates())
}

// ## Counting packages

proof fn held_of_all(packages: [Date]) { claim held(packages, all_dates()) == packages.size }

proof fn held_is_at_most_all() {
  claim every packages: Packages {
    held(packages.dates, all_dates()) == packages.dates.size
      and every choice: Choice { held(packages.dates, choice) <= packages.dates.size }
  }
}

proof fn held_splits(packages: [Date], choice: Choice) {
  claim held(packages, choice) + held(packages, choice.others()) == packages.size
}

proof fn held_grows(packages: [Date], fewer: Choice, more: Choice) {
  require every date: Date {
    if fewer.has(date) { more.has(date) }
  }

  claim held(packages, fewer) <= held(packages, more)
}

proof fn held_around(packages: [Date], choice: Choice, date: Date) {
  spec units = packages.count(each => each == date)
  spec rest = held(packages, choice.minus(date))
  claim held(packages, choice) == rest + if choice.has(date) { units } else { 0 }
  claim held(packages, choice.minus(date).plus(date)) == rest + units
}

proof fn held_of_parts(whole: [Date], one: [Date], other: [Date]) {
  require is_permutation(whole, one + other)
  claim whole.size == one.size + other.size
  claim every choice: Choice {
    held(whole, choice) == held(one, choice) + held(other, choice)
      and 0 <= held(one, choice) <= one.size
      and 0 <= held(other, choice)
  }
}

proof fn held_of_copies(date: Date, units: Int) {
  require units >= 0
  claim every choice: Choice {
    held(copies(date, units), choice) == if choice.has(date) { units } else { 0 }
  }

  claim copies(date, units).size == units

  if units > 0 { held_of_copies(date, units - 1) }
}

proof fn count_of_copies(date: Date, units: Int, other: Date) {
  require units >= 0
  claim copies(date, units).count_of(other) == if other == date { units } else { 0 }

  if units > 0 { count_of_copies(date, units - 1, other) }
}

pub proof fn count_of_found(found: [Goods], date: Date) {
  claim packages_of(found).count_of(date) == units_of(found, date)

  if found.last() is some(last) {
    count_of_found(found[..found.size - 1], date)
    count_of_copies(last.date, last.units, date)
  }
}

proof fn held_of_found(found: [Goods], choice: Choice) {
  claim held(packages_of(found), choice) == found.sum(goods => units_in(goods, choice))

  if found.last() is some(last) {
    held_of_found(found[..found.size - 1], choice)
    held_of_copies(last.date, last.units)
  }
}
