// Sales that say when they happened, and go back to that place in the history.
import json
import keys
import tasks
import server/db
import server/scenarios
import server/test_db
import ../access
import ./helpers/replies { batches_of, is_refused, needs_full_count, stock_of }
import ./helpers/requests {
  Kind, admin, counted, deliver, goods, post_check, post_milk, post_product, post_record, post_sale,
  post_sale_at, raw_sale, sale, sample_of, sell,
}
import ./helpers/scenes {
  Basket, Sku, add_empty_checks, fake_keys, next_week, quiet_moment, today, with_milk, with_server,
}

with scenarios, Keys, keys.KeyChecks = fake_keys()

test "a late sale isn't taken off a count that already missed its goods" {
  with_milk(() => {
    deliver("milk", 3, 10)
    before_count = quiet_moment()
    _ = post_check("milk", [counted(3, 5)], is_full: each(false, true))
    expect post_sale_at("r1", before_count, 5).json_at("untracked") == "[]"
    expect stock_of("milk") == "3:5-5"
    _ = post_sale_at("r2", quiet_moment(), 1)
    expect stock_of("milk") == "3:4-4"
  })
}

test "a late sale can't have come from a later delivery, and later sales still count" {
  with_milk(() => {
    deliver("milk", 3, 10)
    before_delivery = quiet_moment()
    deliver("milk", 5, 10)
    sell("r1", "milk", 1)
    _ = post_sale_at("r2", before_delivery, 8)
    expect stock_of("milk") == "3:1-2 5:9-10"
    sell("r3", "milk", 1)
    expect stock_of("milk") == "3:0-2 5:8-10"

    history = admin().get("/products/milk/history")
    expect history.json_at("items.0.events.0")
      == `{"kind":"delivered","date":"2027-03-05","units":10}`
    expect history.int_at("items.0.sold_after") == 2 and history.int_at("items.1.sold_after") == 8
    expect history.text_at("items.2.events.0.kind") == "added"
  })
}

test "late sales that race with a check, a delivery and each other all land where they belong" {
  with_milk(() => {
    for day in [3, 5] { deliver("milk", day, 10) }
    before_check = quiet_moment()
    first = each(0..5)
    statuses = simulate(only: [], () => tasks.map_index(5, i => {
      reply = match (first + i) % 5 {
        0 => post_sale_at("r1", before_check, 8)
        1 => post_check("milk", [counted(3, 0, wasted: 4)])
        2 => post_sale_at("r2", before_check, 3)
        3 => post_milk(:deliveries, goods(7, 6))
        else => post_sale_at("r1", before_check, 8)
      }

      reply.status()
    }))

    expect statuses.sorted() == [200, 200, 200, 201, 201]
    expect batches_of("milk") == "7:6-6 5:5-5 3:0-0" and not needs_full_count("milk")
  })
}

test "a sale can't be in the future, and one from before the product was added is passed over" {
  with_milk(() => {
    deliver("milk", 3, 10)
    expect post_sale_at("r1", Clock.now() + 6m, 1).status() == 400
    expect post_sale_at("r1", Clock.now() - 1h, 1).json_at("untracked") == "[0]"
    expect post_sale_at("r2", Clock.now() + 4m, 2).status() == 200
    expect stock_of("milk") == "3:8-8"
  })
}

test "a late receipt passes over a product with an odd line, and its time is part of it" {
  with_milk(() => {
    _ = post_product(admin(), "cream")
    for sku in ["milk", "cream"] { deliver(sku, today, 10) }
    sold_at = quiet_moment()
    deliver("milk", next_week, 10)

    body = raw_sale("r1", [(`"milk"`, "4"), (`"cream"`, "2"), (`"cream"`, "0.5")])
    reply = post_sale(body, sold_at)
    expect reply.status() == 200 and reply.json_at("untracked") == "[1,2]"
    expect is_refused(post_sale(body, quiet_moment()), "receipt_reused")
    expect stock_of("milk") == "1:6-6 8:10-10" and stock_of("cream") == "1:10-10"
  })
}

test "a sale that's taken off is saved once, with the time that it counts from" {
  with_milk(() => {
    deliver("milk", 3, 10)
    sold_at = quiet_moment()
    for _ in 0..2 { _ = post_sale_at("late", sold_at, 1) }
    _ = post_sale_at("ahead", Clock.now() + 4m, 2)
    _ = post_sale_at("passed over", Clock.now() - 1h, 3)
    with db.Pool = db.new_pool(), db.Db = test_db.of_scene() {
      expect db.all<Int>("select units from {access.sales()} order by at") == [1, 2]
      times = db.all<Moment>("select at from {access.sales()} order by at")
      expect times[0] == sold_at and times[1] <= Clock.now()
    }
  })
}

// ## Sales that are very late

test "a product's lines are passed over once more than 1,000 records have followed their sale" {
  set_time_limit(5m)
  with_milk(() => {
    _ = post_product(admin(), "eggs")
    for (sku, units) in [("milk", 50), ("eggs", 5)] { deliver(sku, next_week, units) }
    sold_at = quiet_moment()
    (checks, untracked, milk) = each((1001, "[0]", "8:50-50"), (1000, "[]", "8:49-49"))
    for _ in 0..checks { expect post_check("milk", [counted(20, 0)]).status() == 201 }

    for is_repeat in [false, true] {
      reply = post_sale(sale("r1", [("milk", 1), ("eggs", 1)]), sold_at)
      expect reply.status() == 200
      expect reply.body == "\{\"is_repeat\":{is_repeat},\"untracked\":{untracked}}"
      expect stock_of("milk") == milk and stock_of("eggs") == "8:4-4"
      expect not needs_full_count("milk")
    }
  })
}

table Backlog | records: Int {
  short       | 1
  just_under  | 999
  at_limit    | 1000
  just_over   | 1001
  far_over    | 5000
}

test "a late receipt takes off just the products with at most 1,000 later records, of any kind" (
  backlogs: [(Backlog, Kind, Bool); 3],
  basket: Basket,
) {
  set_time_limit(5m)
  with_server(() => {
    for sku in Sku.all {
      _ = post_product(admin(), sku.name)
      deliver(sku.name, next_week, 50)
      add_empty_checks(sku.name, 2)  // Earlier records don't count, and nor do later sales.
    }

    sold_at = quiet_moment()
    for sku in Sku.all {
      (backlog, last_kind, is_full) = backlogs[Int(sku)]
      add_empty_checks(sku.name, backlog.records - 1)

      // A check is one record, however many dates it has.
      expect post_record(sku.name, last_kind, sample_of(last_kind, is_full)).status() == 201
      sell("later {sku}", sku.name, 1)
    }

    too_late = Sku.all.filter(sku => backlogs[Int(sku)].0.records > 1000)
    var untracked = List<Int>()
    for at, sku in basket {
      if too_late.has(sku) { untracked.push(at) }
    }

    stock_before = too_late.map(sku => stock_of(sku.name))
    reply = post_sale(sale("late", basket.map(sku => (sku.name, 1))), sold_at)
    expect reply.status() == 200 and reply.json_at("untracked") == json.encode(untracked)
    expect too_late.map(sku => stock_of(sku.name)) == stock_before

    sold = test_db.rows("select sum(sold_after) from entry group by product_id order by product_id")
    for sku in Sku.all {
      taken_off = if too_late.has(sku) { 0 } else { basket.count(each => each == sku) }
      expect sold[Int(sku)] == ["{1 + taken_off}"]
    }
  })
}
