// Records that say when they happened, and go back to that place in the history.
import json
import keys
import time
import server/scenarios
import ./helpers/replies {
  batches_of, dairy_list, history_of, is_refused, last_checked_at, limits_in, needs_full_count,
  sold_after_each, stock_of,
}
import ./helpers/requests {
  Kind, admin, book, check_of, counted, deliver, goods, post_check, post_milk, post_sale_at,
  sample_of, sell,
}
import ./helpers/scenes { fake_keys, next_week, quiet_moment, today, with_milk }

with scenarios, Keys, keys.KeyChecks = fake_keys()

test "a delivery that's booked late puts the older goods back on the list" {
  with_milk(() => {
    deliver("milk", today, 10)
    at = quiet_moment()
    sell("r1", "milk", 10)
    expect dairy_list() == ""
    reply = post_milk(:deliveries, goods(next_week, 20), at)
    expect reply.status() == 201 and limits_in(reply, "batches") == "1:0-10 8:10-20"
    expect dairy_list() == "milk 1:0-10"
  })
}

test "a late record takes over the later sales, and any at its very time" {
  with_milk(() => {
    deliver("milk", today, 10)
    sell("r1", "milk", 3)
    at = quiet_moment()
    sell("r2", "milk", 4)
    is_sale_first = each(false, true)
    if is_sale_first { _ = post_sale_at("r3", at, 1) }
    _ = book(:deliveries, goods(next_week, 10), at)
    if not is_sale_first {
      expect stock_of("milk") == "1:3-7 8:6-10"
      _ = post_sale_at("r3", at, 1)
    }

    expect stock_of("milk") == "1:2-7 8:5-10" and sold_after_each() == [0, 3, 5]
  })
}

test "a late full check says nothing of goods that came after it" {
  with_milk(() => {
    deliver("milk", today, 10)
    at = quiet_moment()
    sell("r1", "milk", 2)
    deliver("milk", next_week, 5)
    _ = book(:checks, check_of([counted(today, 9)], is_full: true), at)
    expect batches_of("milk") == "8:5-5 1:7-7" and not needs_full_count("milk")
    expect admin().get("/products/milk/batches").json_at("items.0.confirmed_gone_at") == "null"
    expect last_checked_at() == json.encode(at)
    expect history_of("milk").json_at("items.1.at") == json.encode(at)
  })
}

test "a record can't be in the future, or from before its product was added" {
  with_milk(() => {
    kind = each(Kind.all)
    body = sample_of(kind)
    expect post_milk(kind, body, Clock.now() + 6m).text_at("field") == "happened_at"
    expect post_milk(kind, body, Clock.now() + 6m).status() == 400
    for at in [Clock.now() - 1h, time.parse("0000-01-01T00:00:00Z") else panic("it's a time")] {
      expect is_refused(post_milk(kind, body, at), "too_late")
    }

    _ = book(kind, body, Clock.now() + 4m)
    history = history_of("milk")
    expect history.int_at("items.size") == 2
    expect history.text_at("items.0.at") == history.text_at("items.0.received_at")
  })
}

test "a late check can't confirm a batch gone that was counted since" {
  with_milk(() => {
    deliver("milk", today, 10)
    at = quiet_moment()
    _ = post_check("milk", [counted(today, 10)])
    history = history_of("milk").body
    body = each(check_of([counted(today, 0)]), check_of([counted(next_week, 1)], is_full: true))
    expect is_refused(post_milk(:checks, body, at), "confirmed_gone")
    expect history_of("milk").body == history and batches_of("milk") == "1:10-10"
  })
}

test "a late check splits a batch, and a return at the same time joins it again" {
  with_milk(() => {
    deliver("milk", today, 10)
    at = quiet_moment()
    deliver("milk", today, 6)
    _ = book(:checks, check_of([counted(today, 0, wasted: 10)]), at)
    expect batches_of("milk") == "1:6-6 1:0-0"
    _ = book(:returns, goods(today, 1), at)
    expect batches_of("milk") == "1:7-7"
  })
}
