// Products that the store has dropped.
import json
import keys
import tasks
import server/scenarios { Reply, kill, start, wait }
import ../access { Role }
import ./helpers/locks { while_locked }
import ./helpers/replies {
  aisle_names, catalog, dairy_list, each_in, history_of, is_refused, is_retired, moment_in,
  needs_full_count, own_list, products_in, stock_of, tallies,
}
import ./helpers/requests {
  Account, add_account, admin, assign, book, cancel, check_of, correct, counted, deliver, goods,
  post_check, post_milk, post_product, post_record, post_sale, restore, retire, sale, sell,
}
import ./helpers/scenes {
  fake_keys, next_week, quiet_moment, skip, today, with_milk, with_old_and_fresh_milk, with_server,
}

with scenarios, Keys, keys.KeyChecks = fake_keys()

// Milk has sold out and been retired, and butter is still in its aisle.
fn with_retired_milk(scene: fn()) {
  with_milk(() => {
    expect post_product(admin(), "butter").json_at("retired_at") == "null"
    deliver("milk", today, 5)
    sell("r1", "milk", 5)
    expect is_retired(retire("milk"))
    scene()
  })
}

// ## The catalog

test "the catalog gives either the retired products or the rest" {
  with_retired_milk(() => {
    expect catalog() == "butter" and catalog("retired=false") == "butter"
    expect admin().get("/products").json_at("items.0.retired_at") == "null"
    expect catalog("retired=true") == "milk" and catalog("retired=true&aisle=dairy") == "milk"
    expect catalog("retired=true&aisle=deli") == ""
    expect admin().get("/products?retired=maybe").status() == 400
    expect aisle_names() == "dairy" and dairy_list() == ""
  })
}

test "only a manager retires or restores a product, and a repeat changes nothing" {
  with_retired_milk(() => {
    retired = admin().get("/products/milk")
    wait(1m)
    expect is_retired(retired) and retire("milk").body == retired.body
    for role in [Role.stocker, Role.receiver, Role.till] {
      client = add_account(role.name, role).client
      expect client.post("/products/butter/retire", "").status() == 403
      expect client.post("/products/milk/restore", "").status() == 403
    }

    expect retire("ham").status() == 404 and restore("ham").status() == 404
    expect catalog() == "butter"
    for _ in 0..2 { expect not is_retired(restore("milk")) }
    expect catalog() == "butter milk"
    expect retire("milk").text_at("retired_at") > retired.text_at("retired_at")
  })
}

test "a retired product keeps its SKU, and is only restored by its own route" {
  with_retired_milk(() => {
    expect is_refused(post_product(admin(), "milk"), "sku_taken")
    renamed = admin().patch("/products/milk", `{"name":"Old milk"}`)
    expect is_retired(renamed) and renamed.text_at("name") == "Old milk"
    expect admin().patch("/products/milk", `{"retired_at":null}`).status() == 400
  })
}

test "pages of the catalog are full, whatever is retired, and outlast a restart" {
  with_server(() => {
    for sku in ["a", "b", "c", "d", "e"] { _ = post_product(admin(), sku, "tins") }
    for sku in ["d", "b"] { _ = retire(sku) }
    for _ in 0..2 {
      first = admin().get("/products?aisle=tins&limit=2")
      expect each_in(first, "sku") == "a c"
      expect catalog("aisle=tins&limit=2&after={first.text_at("next")}") == "e"
      expect catalog("aisle=tins&limit=2&retired=true") == "b d"
      after_b = admin().get("/products?retired=true&limit=1").text_at("next")
      expect catalog("retired=true&limit=1&after={after_b}") == "d"
      kill()
      start([])
    }
  })
}

// ## Records and sales

// Milk's stock, batches and history, as they're sent.
fn all_about_milk() -> List<Text> {
  ["stock", "batches", "history"].map(path => {
    reply = admin().get("/products/milk/{path}")
    expect reply.status() == 200
    copy reply.body
  })
}

test "retiring and restoring leave a product's limits, batches and history alone" {
  with_old_and_fresh_milk(8, () => {
    _ = post_check("milk", [counted(today, 0)])
    before = all_about_milk()
    expect is_retired(retire("milk")) and all_about_milk() == before
    expect not is_retired(restore("milk")) and all_about_milk() == before
  })
}

test "a retired product refuses a delivery until it's restored, and its gone batch stays gone" {
  with_retired_milk(() => {
    before = all_about_milk()
    expect is_refused(post_milk(:deliveries, goods(today, 3)), "retired")
    expect all_about_milk() == before
    _ = book(:checks, check_of([counted(today, 0)]))
    expect tallies() == "1:5+0 gone"

    _ = restore("milk")
    deliver("milk", today, 3)
    expect dairy_list() == "milk 1:3-3" and tallies() == "1:3+0, 1:5+0 gone"
  })
}

test "a delivery from before its product was retired is refused, unless it had been accepted" {
  with_milk(() => {
    client = admin().with_header("idempotency-key", "k")
    accepted = post_milk(:deliveries, goods(today, 5), by: client)
    at = quiet_moment()
    _ = retire("milk")
    expect is_refused(post_milk(:deliveries, goods(today, 3), at), "retired")
    expect post_milk(:deliveries, goods(today, 5), by: client).body == accepted.body
    expect tallies() == "1:5+0"
  })
}

test "a retired product still takes sales, other records, corrections and cancellations" {
  with_milk(() => {
    ids = [today, next_week].map(day => book(:deliveries, goods(day, 5)))
    _ = retire("milk")
    expect correct(ids[0], goods(today, 9), each(none, Clock.now())).status() == 201
    expect cancel(ids[1]).status() == 200
    expect post_sale(sale("r1", [("milk", 2)])).json_at("untracked") == "[]"
    _ = book(:waste, goods(today, 3))
    _ = book(:returns, goods(today, 1))
    expect stock_of("milk") == "1:5-5"
    _ = book(:checks, check_of([counted(today, 5)]))
    expect is_retired(admin().get("/products/milk"))
  })
}

test "a delivery that waits behind a retirement is refused, and one that's ahead of it counts" {
  with_milk(() => {
    unlocked_at = Clock.now() + 2s
    if each(false, true) {
      while_locked("milk", () => deliver("milk", today, 3), () => { _ = retire("milk") })
      expect stock_of("milk") == "1:3-3"
    } else {
      while_locked(
        "milk",
        () => { _ = retire("milk") },
        () => {
          expect is_refused(post_milk(:deliveries, goods(today, 3)), "retired")
        },
      )
      expect stock_of("milk") == ""
    }

    expect moment_in(admin().get("/products/milk"), "retired_at") >= unlocked_at
  })
}

test "retirements that race with deliveries agree on a time, and no delivery comes after it" {
  with_milk(() => {
    replies = simulate(only: [], () => tasks.map_index(5, i => {
      if i % 2 == 1 { retire("milk") } else { post_milk(:deliveries, goods(today, 1)) }
    }))

    accepted = replies.count(reply => reply.status() == 201)
    expect accepted + replies.count(reply => is_refused(reply, "retired")) == 3
    history = history_of("milk")
    expect history.int_at("items.size") == 1 + accepted and replies[1].body == replies[3].body
    expect moment_in(history, "items.0.at") <= moment_in(replies[1], "retired_at")
  })
}

// ## Aisles and check lists

// Pudding is alone in its aisle, which the scene's stocker has.
fn with_christmas_aisle(scene: fn(Account)) {
  with_milk(() => {
    ann = add_account("ann", :stocker)
    _ = post_product(admin(), "pudding", "christmas")
    expect assign("christmas", ann.id) == 204
    scene(ann)
  })
}

fn christmas_list() -> Reply { admin().get("/aisles/christmas/checklist") }

test "an aisle goes when its last product is retired, and comes back with its stocker" {
  with_christmas_aisle(ann => {
    _ = retire("pudding")
    expect aisle_names() == "dairy" and christmas_list().status() == 404
    expect assign("christmas", access.admin_id) == 404

    back = each(0..3)
    reply = match back {
      0 => restore("pudding")
      1 => post_product(admin(), "pies", "christmas")
      else => admin().patch("/products/milk", `{"aisle":"christmas"}`)
    }

    expect reply.status() < 300 and christmas_list().json_at("products") == "[]"
    expect admin().get("/aisles").json_at("items.0")
      == json.object().put("aisle", "christmas").put("account_id", ann.id).finish()
  })
}

test "an aisle comes back with no stocker if they were taken off it, or left, while it was gone" {
  with_christmas_aisle(ann => {
    _ = retire("pudding")
    expect admin().delete(each("/accounts/{ann.id}", "/aisles/christmas/stocker")).status() == 204
    _ = restore("pudding")
    expect admin().get("/aisles").json_at("items.0") == `{"aisle":"christmas","account_id":null}`
  })
}

test "a retired product's goods are listed when they're due, until they can't be there" {
  with_christmas_aisle(ann => {
    deliver("pudding", 3, 4)
    _ = retire("pudding")
    expect christmas_list().status() == 404 and own_list(ann.client) == ""
    skip(24h)
    expect products_in(christmas_list(), "products") == "pudding 3:4-4"
    expect own_list(ann.client) == "pudding 3:4-4" and aisle_names() == "christmas dairy"

    _ = post_check("pudding", [counted(3, 0, wasted: 4)])
    expect christmas_list().status() == 404 and own_list(ann.client) == ""
    _ = post_record("pudding", :returns, goods(3, 1))
    expect own_list(ann.client) == "pudding 3:1-1"
  })
}

test "a retired product that needs a full count is listed until it has had one" {
  with_milk(() => {
    deliver("milk", next_week, 5)
    _ = retire("milk")
    if each(false, true) {
      sell("r1", "milk", 6)
    } else {
      _ = post_check("milk", [counted(next_week, 0)])
    }

    expect dairy_list() == "milk " and own_list(admin()) == "milk "
    _ = post_check("milk", [], is_full: true)
    expect admin().get("/aisles/dairy/checklist").status() == 404 and own_list(admin()) == ""
  })
}

test "an aisle whose products are all retired is shown and handed over while goods are due" {
  with_christmas_aisle(ann => {
    bo = add_account("bo", :stocker)
    deliver("pudding", today, 12)
    sell("r1", "pudding", 4)
    _ = retire("pudding")
    expect admin().get("/aisles").json_at("items.0")
      == json.object().put("aisle", "christmas").put("account_id", ann.id).finish()
    expect assign("christmas", bo.id) == 204
    expect own_list(bo.client) == "pudding 1:8-8" and own_list(ann.client) == ""

    _ = post_check("pudding", [], is_full: true)
    expect aisle_names() == "dairy" and christmas_list().status() == 404
    expect assign("christmas", ann.id) == 404
  })
}

test "an aisle whose products are all retired comes back when one needs a full count" {
  with_server(() => {
    _ = post_product(admin(), "egg", "easter")
    deliver("egg", next_week, 12)
    _ = retire("egg")
    expect aisle_names() == "" and assign("easter", access.admin_id) == 404
    _ = post_check("egg", [counted(next_week, 20)])
    expect needs_full_count("egg") and aisle_names() == "easter"
    expect assign("easter", access.admin_id) == 204
  })
}

test "pages of aisles are full, and have a retired product's aisle just if its goods are due" {
  with_server(() => {
    for sku in ["a", "b", "c", "d", "e"] { _ = post_product(admin(), sku, aisle: sku) }
    for (sku, day) in [("b", next_week), ("d", today)] {
      deliver(sku, day, 1)
      _ = retire(sku)
    }

    first = admin().get("/aisles?limit=2")
    expect each_in(first, "aisle") == "a c"
    expect each_in(admin().get("/aisles?limit=2&after={first.text_at("next")}"), "aisle") == "d e"
  })
}
