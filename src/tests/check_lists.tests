// Which products an aisle's list has, and whose own lists an aisle is on.
import keys
import tasks
import server/db { Schema }
import server/scenarios
import server/test_db
import ../database
import ../main
import ./helpers/replies { dairy_list, own_list }
import ./helpers/requests {
  add_account, admin, assign, counted, deliver, post_check, post_product, sell,
}
import ./helpers/scenes { fake_keys, skip, with_milk }

with scenarios, Keys, keys.KeyChecks = fake_keys()

test "a batch is on its aisle's list from the day before its date until it's gone" {
  with_milk(() => {
    _ = post_product(admin(), "cheese", cost_cents: 900)
    _ = post_product(admin(), "bread", aisle: "bakery")
    for (sku, day, units) in [
      ("milk", 3, 10),
      ("milk", 20, 10),
      ("cheese", 4, 2),
      ("bread", 3, 1),
    ] {
      deliver(sku, day, units)
    }

    sell("r1", "milk", 12)
    expect dairy_list() == ""
    skip(24h)
    expect dairy_list() == "milk 3:0-8"
    skip(24h * 7)
    expect dairy_list() == "cheese 4:2-2, milk 3:0-8"

    _ = post_check("milk", [counted(3, 1)])
    expect dairy_list() == "cheese 4:2-2, milk 3:1-1"
    expect admin()
      .get("/aisles/dairy/checklist")
      .text_at("products.1.last_checked_at")
      .starts_with("2027-03-09")
    _ = post_check("milk", [counted(3, 0, wasted: 1)])
    expect dairy_list() == "cheese 4:2-2"
    expect admin().get("/aisles/diary/checklist").status() == 404
  })
}

test "a product that sold more than was delivered is listed until all of it is counted" {
  with_milk(() => {
    sell("r1", "milk", 1)
    _ = post_check("milk", [counted(3, 0)])
    expect dairy_list() == "milk "
    _ = post_check("milk", [counted(20, 4)], is_full: true)
    expect dairy_list() == ""
    _ = admin().patch("/products/milk", `{"notice_days":19}`)
    expect dairy_list() == "milk 20:4-4"
  })
}

test "today is the store's date" {
  test_db.run(
    main.main,
    database.Migrations.steps,
    settings: ["TIME_ZONE=Pacific/Auckland"],
    () => {
      _ = post_product(admin(), "milk")
      deliver("milk", 3, 1)
      expect dairy_list() == ""
      skip(2h)  // It's just after midnight there.
      expect dairy_list() == "milk 3:1-1"
    },
  )
}

// ## Stockers

test "a stocker's list has their own aisles, and any that nobody has" {
  with_milk(() => {
    (ann, bo) = (add_account("ann", :stocker), add_account("bo", :stocker))
    _ = post_product(admin(), "bread", aisle: "bakery")
    for sku in ["milk", "bread"] { deliver(sku, 1, 2) }
    expect assign("dairy", ann.id) == 204
    expect own_list(ann.client) == "bread 1:2-2; milk 1:2-2"
    expect own_list(bo.client) == "bread 1:2-2"

    aisles = `[{"aisle":"bakery","account_id":null},{"aisle":"dairy","account_id":2}]`
    expect bo.client.get("/aisles").json_at("items") == aisles

    path = each("/accounts/{ann.id}", "/aisles/dairy/stocker")
    expect admin().delete(path).status() == 204
    expect own_list(bo.client) == "bread 1:2-2; milk 1:2-2"
  })
}

test "an aisle can only be given to someone who can read its list" {
  with_milk(() => {
    (ann, till) = (add_account("ann", :stocker), add_account("till", :till))
    expect assign("dairy", till.id) == 409 and assign("dairy", 99) == 404
    expect assign("diary", ann.id) == 404
    _ = admin().delete("/accounts/{ann.id}")
    expect assign("dairy", ann.id) == 409
  })
}

test "an aisle isn't lost if its stocker leaves just as it's given to them" {
  with_milk(() => {
    ann = add_account("ann", :stocker)
    deliver("milk", 1, 2)
    statuses = tasks.map_index(2, i => {
      if i == 0 { assign("dairy", ann.id) } else { admin().delete("/accounts/{ann.id}").status() }
    })

    expect statuses[1] == 204 and own_list(admin()) == "milk 1:2-2"
  })
}
