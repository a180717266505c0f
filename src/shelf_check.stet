// What a stocker's check of one product says, as events.
import json { Json }
import time { Date }
import ./shelf { Event, FullCount, Goods, SellingDate, Shelf }

part proofs/checks

type UnitsOrNone = Int where 0 <= it <= 100_000

// `units` are left on the shelf, after the stocker took off those that are `wasted`.
pub data DateCount is Json { date: SellingDate, units: UnitsOrNone, wasted: UnitsOrNone = 0 }
type DateCounts = List<DateCount> where it.size <= 500

// A full check says that no other date is on the shelf.
pub data Check is Json { counts: DateCounts, is_full: Bool = false, happened_at: Moment? = none }

fn DateCount.found(self) -> Goods { Goods { date: @date, units: @units } }

spec fn are_distinct(counts: [DateCount]) -> Bool {
  every j in 0..counts.size {
    every i in 0..j { counts[i].date != counts[j].date }
  }
}

pub fn Check.repeats_a_date(self) -> Bool {
  claim result == not are_distinct(@counts)

  var seen = Set<Date>()
  for at, count in @counts {
    invariant every date: Date {
      seen.has(date) == any each in @counts[..at] { each.date == date }
    }

    if seen.has(count.date) { return true }
    seen.add(count.date)
  }

  false
}

// The waste comes first, since it has already left the goods that are counted.
pub fn Check.events(self) -> List<Event> {
  proved require are_distinct(@counts)
  claim result == waste_events(@counts) + count_events(self)

  var events = List<Event>()
  for count in @counts {
    if count.wasted > 0 {
      events.push(:wasted(Goods { date: count.date, units: count.wasted }))
    }
  }

  found = @counts.map(count => count.found())
  if @is_full {
    events.push(:fully_counted(FullCount { found }))
  } else {
    for goods in found { events.push(:counted(goods)) }
  }

  events
}
