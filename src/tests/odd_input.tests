// The ends of the calendar, and a search for any request that breaks the server.
import keys
import server/access_test { Customer }
import server/request_search
import server/scenarios
import ./helpers/replies { dairy_list, stock_of }
import ./helpers/requests {
  Kind, add_account, admin, assign, check_of, counted, deliver, goods, goods_dated, post_check,
  post_milk, post_product, post_record, post_sale, restore, retire, sale, sell,
}
import ./helpers/scenes { fake_keys, with_milk, with_server }

with scenarios, Keys, keys.KeyChecks = fake_keys()

test "dates at the ends of the calendar are kept or refused, and never break a list" {
  with_milk(() => {
    for (date, status) in [("0000-01-01", 400), ("0001-01-01", 201), ("9999-12-31", 201)] {
      one = goods_dated(date, 1)
      for kind in Kind.all {
        expect post_milk(kind, if kind == :checks { check_of([one]) } else { one }).status()
          == status
      }
    }

    expect dairy_list() == "milk 0001-01-01:1-1"
  })
}

test "a sale from the start of the calendar is passed over, and one from its end is refused" {
  with_milk(() => {
    deliver("milk", 3, 10)
    for (sold_at, status) in [
      ("0000-01-01T00:00:00Z", 200),
      ("0001-01-01T00:00:00+14:00", 200),
      ("9999-12-31T23:59:59Z", 400),
    ] {
      expect post_sale(sale(sold_at, [("milk", 1)]).put("sold_at", sold_at)).status() == status
    }

    expect stock_of("milk") == "3:10-10"
  })
}

fn set_up_store(name: Str) -> Customer {
  ann = add_account(name, :stocker)
  _ = post_product(admin(), name)
  _ = assign("dairy", ann.id)
  for day in [1, 3] { deliver(name, day, 2) }
  sell(name, name, 1)
  _ = post_check(name, [counted(1, 0)])
  for kind in [Kind.returns, Kind.waste] {
    _ = post_record(name, kind, goods(1, 1), by: ann.client)
  }

  (one, two) = (check_of([counted(3, 1, wasted: 0)]), check_of([counted(3, 2, wasted: 0)]))
  id = post_record(name, :checks, one, by: ann.client).int_at("record_id")
  corrected = ann.client.post("/products/{name}/history/{id}/correct", two.finish())
  _ = ann.client.post("/products/{name}/history/{corrected.int_at("record_id")}/cancel", "")
  _ = post_record(name, :checks, one, by: ann.client)
  _ = retire(name)
  _ = restore(name)
  Customer { people: [admin(), ann.client] }
}

test "no generated request breaks a rule or gets a 500" (seed: request_search.Seed) {
  set_time_limit(10m)
  request_search.run(with_server, seed, set_up_store, requests: 200)
}
