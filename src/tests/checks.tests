// Checks, waste and returns that are recorded on time.
import json
import keys
import tasks
import server/scenarios
import ./helpers/replies { batches_of, dairy_list, limits_in, needs_full_count, stock_of }
import ./helpers/requests {
  add_account, admin, counted, deliver, goods, post_check, post_milk, post_sale_at, sell,
}
import ./helpers/scenes {
  fake_keys, next_week, quiet_moment, today, with_milk, with_old_and_fresh_milk,
}

with scenarios, Keys, keys.KeyChecks = fake_keys()

test "waste and a check tighten the limits of the other dates" {
  with_milk(() => {
    ann = add_account("ann", :stocker).client
    for day in [3, 5] { deliver("milk", day, 10) }
    sell("r1", "milk", 8)
    expect limits_in(post_milk(:waste, goods(3, 4), by: ann), "batches") == "3:0-6 5:2-8"
    pulled = `{"counts":[{"date":"2027-03-03","units":0,"wasted":5}]}`  // It needn't say `is_full`.
    expect limits_in(ann.post("/products/milk/checks", pulled), "batches") == "5:3-3"
    expect batches_of("milk") == "5:3-3 3:0-0" and not needs_full_count("milk")
  })
}

test "a full check finds new dates, and confirms that the rest are gone" {
  with_milk(() => {
    deliver("milk", 3, 10)
    _ = post_milk(:waste, goods(4, 1))
    expect needs_full_count("milk")
    _ = post_check("milk", [counted(5, 7)], is_full: true)
    expect batches_of("milk") == "5:7-7 3:0-0" and not needs_full_count("milk")
    expect post_check("milk", [counted(3, 1)]).status() == 409
    expect limits_in(post_check("milk", [], is_full: true), "batches") == ""
  })
}

test "a check counts some date, and none twice" {
  with_milk(() => {
    expect post_check("milk", []).status() == 400
    expect post_check("milk", [counted(3, 1), counted(3, 2)]).status() == 400
    expect post_check("milk", [counted(3, -1)]).status() == 400
  })
}

// ## Batches that are gone

test "a batch that's confirmed gone comes back only by a return" {
  with_milk(() => {
    deliver("milk", 3, 10)
    _ = post_check("milk", [counted(3, 0)])
    refused = post_check("milk", [counted(5, 4), counted(3, 2)], is_full: each(false, true))
    expect refused.status() == 409 and refused.text_at("code") == "confirmed_gone"
    expect refused.text_at("field") == "2027-03-03" and batches_of("milk") == "3:0-0"

    expect post_milk(:returns, goods(3, 2)).status() == 201
    expect batches_of("milk") == "3:2-2"
    expect post_check("milk", [counted(3, 2)]).status() == 201
  })
}

test "a delivery with the date of a batch that's gone is a new batch, which takes any return" {
  with_milk(() => {
    deliver("milk", 3, 10)
    _ = post_check("milk", [counted(3, 0)])
    deliver("milk", 3, 6)
    _ = post_milk(:returns, goods(3, 1))
    expect batches_of("milk") == "3:7-7 3:0-0"
  })
}

test "a return that races with a check leaves the batch and the shelf in agreement" {
  with_milk(() => {
    deliver("milk", 2, 10)
    first = each(0, 1)
    _ = simulate(only: [], () => tasks.map_index(2, i => {
      reply = if i == first {
        post_check("milk", [counted(2, 0)])
      } else {
        post_milk(:returns, goods(2, 1))
      }

      expect reply.status() == 201
    }))

    is_back = admin().get("/products/milk/history").text_at("items.0.events.0.kind") == "returned"
    expect dairy_list() == if is_back { "milk 2:1-1" } else { "milk " }
    expect needs_full_count("milk")  // The check found too few either way.
    expect (admin().get("/products/milk/batches").json_at("items.0.confirmed_gone_at") == "null")
      == is_back
  })
}

test "a batch that only seemed sold out can still be found" {
  with_milk(() => {
    deliver("milk", 3, 10)
    sell("r1", "milk", 10)
    expect post_check("milk", [counted(3, 2)]).status() == 201
    expect batches_of("milk") == "3:2-2" and needs_full_count("milk")
  })
}

// ## Checks that find too few

fn is_listed_for_a_full_count() -> Bool {
  list = admin().get("/aisles/dairy/checklist")
  list.int_at("products.size") == 1 and list.json_at("products.0.needs_full_count") == "true"
}

test "a recount that finds too few lists the product until a full check" {
  with_old_and_fresh_milk(10, () => {
    _ = post_check("milk", [counted(next_week, 10)])
    expect not needs_full_count("milk") and dairy_list() == ""

    expect post_check("milk", [counted(next_week, 1)]).status() == 201
    expect stock_of("milk") == "8:1-1" and is_listed_for_a_full_count()

    _ = post_check("milk", [counted(today, 9), counted(next_week, 1)], is_full: true)
    expect not needs_full_count("milk") and dairy_list() == "milk 1:9-9"
  })
}

test "wasted units count as found, and finding just the lower limit is enough" {
  with_old_and_fresh_milk(8, () => {
    expect stock_of("milk") == "1:2-10 8:2-10"
    _ = post_check("milk", [counted(today, 0, wasted: 2)])
    expect stock_of("milk") == "8:10-10" and not needs_full_count("milk") and dairy_list() == ""
  })
}

test "a check that finds too few is still believed" {
  with_old_and_fresh_milk(8, () => {
    _ = post_check("milk", [counted(today, 0, wasted: 1)])
    expect admin().get("/products/milk/batches").json_at("items.1.confirmed_gone_at") != "null"
    expect batches_of("milk") == "8:10-10 1:0-0" and is_listed_for_a_full_count()
  })
}

test "a check's dates are judged together, in either order" {
  with_old_and_fresh_milk(10, () => {
    expect stock_of("milk") == "1:0-10 8:0-10"
    (fresh, is_full, is_short) = each((5, false, true), (6, false, false), (5, true, false))
    var counts: List<json.Writer> = [counted(today, 4), counted(next_week, fresh)]
    if each(false, true) { counts.reverse() }
    expect post_check("milk", counts, is_full).status() == 201
    expect needs_full_count("milk") == is_short and is_listed_for_a_full_count() == is_short
  })
}

test "late sales end the need for a full count once they explain all that was missing" {
  with_milk(() => {
    deliver("milk", next_week, 10)
    before_count = quiet_moment()
    _ = post_check("milk", [counted(next_week, 7)])
    expect is_listed_for_a_full_count()
    _ = post_sale_at("r1", before_count, 2)
    expect is_listed_for_a_full_count()
    _ = post_sale_at("r2", before_count, 1)
    expect not needs_full_count("milk") and dairy_list() == "" and stock_of("milk") == "8:7-7"
  })
}
