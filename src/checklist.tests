fn march(day: time.Day) -> Date { Date { year: 2027, month: 3, day } }

fn watched(
  sku: Str,
  deliveries: [(time.Day, Count)],
  sold: Count = 0,
  cost_cents: Count = 100,
) -> Watched {
  var stock = Shelf()
  for (day, units) in deliveries {
    stock.apply(:delivered(shelf.Goods { date: march(day), units }))
  }

  stock.sell(sold)
  Watched { sku, name: sku, cost_cents, notice_days: 1, last_checked_at: none, shelf: stock }
}

fn listed(products: [Watched], day: time.Day) -> Text {
  worth_checking(products, march(day)).map(item => "{item.sku}:{item.likely_waste_units}").join(" ")
}

test "a batch is listed from its notice on, even long after its date" {
  milk = watched("milk", [(10, 5)])
  expect listed([milk], 8) == ""
  expect listed([milk], each(9, 10, 11, 31)) == "milk:5"
}

test "a batch that could remain is listed, though it needn't, and one that can't isn't" {
  expect listed([watched("milk", [(10, 1), (20, 50)], sold: 50)], 10) == "milk:1"
  expect listed([watched("milk", [(10, 1), (20, 50)], sold: 51)], 10) == ""
}

test "a product whose records are short is listed, whatever its dates" {
  expect listed([watched("milk", [(20, 5)], sold: 6)], 1) == "milk:0"
}

test "two dates that share their units aren't counted twice" {
  expect listed([watched("milk", [(9, 10), (10, 10)], sold: 10)], 10) == "milk:10"
}

test "the costliest waste comes first, and goods that cost nothing are still listed" {
  products = [
    watched("sample", [(10, 99)], cost_cents: 0),
    watched("maybe", [(10, 9), (20, 9)], sold: 9),
    watched("milk", [(10, 9)]),
    watched("rolls", [(10, 9)]),
    watched("steak", [(10, 1)], cost_cents: 1500),
  ]
  expect listed(products, 10) == "steak:1 milk:9 rolls:9 maybe:6 sample:99"
  expect listed([], 10) == ""
}

test "the first and the last day of the calendar are compared like any other" {
  (first, last) = (Date { year: 0, month: 1, day: 1 }, Date { year: 9999, month: 12, day: 31 })
  expect is_due(first, last, 365) and is_due(last, last, 365) and not is_due(last, first, 365)
}
