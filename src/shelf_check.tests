fn march(day: time.Day) -> Date { Date { year: 2027, month: 3, day } }

// Ten of each of three dates were delivered, and twelve units were sold. Each count is a day, the
// units left and the units wasted. Shows the limits of each date after the check.
fn checked(counts: [(time.Day, UnitsOrNone, UnitsOrNone)], is_full: Bool = false) -> Text {
  deliveries = [1, 2, 3].map(day => Event.delivered(Goods { date: march(day), units: 10 }))
  check = Check {
    counts: counts.map(((day, units, wasted)) => DateCount { date: march(day), units, wasted }),
    is_full,
  }

  stock = Shelf().after_events(deliveries).after_sale(12).after_events(check.events())
  limits = [1, 2, 3].map(day => stock.limits(march(day))).map(each => "{each.least}-{each.most}")
  limits.join(" ") + if stock.needs_full_count { " unexplained" } else { "" }
}

test "wasted goods weren't sold, and aren't among those that are left" {
  expect checked([(1, 2, 0)]) == "2-2 6-10 6-10"
  expect checked([(1, 2, 7)]) == "2-2 0-9 0-9"
  expect checked([(1, 2, 9)]) == "2-2 0-8 0-8 unexplained"
}

test "several dates tighten the rest together, in either order" {
  expect checked([(1, 0, 6), (2, 4, 1)]) == "0-0 4-4 7-7"
  expect checked([(2, 4, 1), (1, 0, 6)]) == "0-0 4-4 7-7"
  expect checked([(1, 10, 0), (2, 9, 0)]) == "10-10 9-9 0-0 unexplained"
}

test "a full check leaves just what it counted, whatever was wasted" {
  expect checked([(1, 2, 99), (3, 4, 0)], is_full: true) == "2-2 0-0 4-4"
}
