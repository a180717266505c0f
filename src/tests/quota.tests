// A shelf may hold at most 1,000 separate arrivals.
import json
import keys
import server/scenarios
import ./helpers/replies { dairy_list, history_of, is_refused, needs_full_count, stock_of }
import ./helpers/requests {
  book, cancel, check_of, counted, deliver, goods, goods_dated, post_milk,
}
import ./helpers/scenes { fake_keys, quiet_moment, today, with_milk }

with scenarios, Keys, keys.KeyChecks = fake_keys()

// Finds one unit of each of this many dates, which are a year apart.
fn check_of_far_dates(first_year: Int, dates: Int) -> json.Writer {
  check_of(List.filled_by(dates, i => goods_dated("{first_year + i}-01-01", 1)))
}

test "a shelf with 1,000 arrivals refuses a return and a count, but takes a full check" {
  with_milk(() => {
    expect post_milk(:checks, check_of_far_dates(3000, 501)).status() == 400
    for first_year in [3000, 3500] { _ = book(:checks, check_of_far_dates(first_year, 500)) }
    expect is_refused(post_milk(:returns, goods(today, 1)), "too_many_arrivals")
    expect is_refused(post_milk(:checks, check_of([counted(today, 3)])), "too_many_arrivals")

    _ = book(:checks, check_of([counted(today, 3)], is_full: true))
    expect stock_of("milk") == "1:3-3" and dairy_list() == "milk 1:3-3"
    expect not needs_full_count("milk")
  })
}

test "the quota of arrivals applies to the shelf that a change results in" {
  with_milk(() => {
    deliver("milk", today, 1)
    early = quiet_moment()
    count = book(:checks, check_of([counted(today, 1)]))
    deliver("milk", today, 1)
    waste = book(:waste, goods(today, 1))
    for (first_year, dates) in [(3000, 500), (3500, 499)] {
      _ = book(:checks, check_of_far_dates(first_year, dates))
    }

    history = history_of("milk").body
    expect is_refused(cancel(waste), "too_many_arrivals")
    expect is_refused(post_milk(:deliveries, goods(2, 1), early), "too_many_arrivals")
    expect history_of("milk").body == history

    // The count makes one arrival of this and the first.
    _ = book(:deliveries, goods(today, 1), early)
    expect is_refused(cancel(count), "too_many_arrivals")
  })
}
