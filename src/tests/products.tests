// The catalog of products. retired.tests has those that the store has dropped.
import json
import keys
import server/scenarios { Reply, anonymous }
import ./helpers/requests { add_account, admin, post_product }
import ./helpers/scenes { fake_keys, with_server }

with scenarios, Keys, keys.KeyChecks = fake_keys()

test "a product needs a SKU of its own, and a cost that isn't negative" {
  with_server(() => {
    expect post_product(admin(), "milk").int_at("notice_days") == 1
    expect post_product(admin(), "milk").status() == 409
    expect post_product(admin(), each("", "a/b")).status() == 400
    expect post_product(admin(), "eggs", cost_cents: -1).status() == 400
    expect post_product(anonymous(), "eggs").status() == 401
  })
}

// Each field is at its limit, except that the one named is one longer or larger.
fn post_largest_product(one_over: Str) -> Reply {
  var product = json.object()
  for (field, letter, limit) in [("sku", "s", 64), ("aisle", "a", 64), ("name", "é", 200)] {
    product = product.put(field, letter.repeat(if field == one_over { limit + 1 } else { limit }))
  }

  for (field, limit) in [("cost_cents", 10_000_000), ("notice_days", 365)] {
    product = product.put(field, if field == one_over { limit + 1 } else { limit })
  }

  admin().post("/products", product.finish())
}

test "a product's fields may be as long or as large as their limits, and no more" {
  with_server(() => {
    for field in ["sku", "aisle", "name", "cost_cents", "notice_days"] {
      expect post_largest_product(one_over: field).status() == 400
    }

    expect post_largest_product(one_over: "").status() == 201
  })
}

test "a manager moves a product, and employees find it by its aisle" {
  with_server(() => {
    (ann, till) = (add_account("ann", :stocker).client, add_account("till", :till).client)
    for sku in ["milk", "eggs"] { _ = post_product(admin(), sku) }
    expect ann.patch("/products/eggs", `{"aisle":"baking"}`).status() == 403
    expect admin().patch("/products/eggs", `{"aisle":"baking"}`).int_at("cost_cents") == 100
    expect admin().patch("/products/eggs", `{"sku":"ham"}`).status() == 400

    baking = ann.get("/products?aisle=baking")
    expect baking.int_at("items.size") == 1 and baking.text_at("items.0.sku") == "eggs"
    expect ann.get("/products/milk").text_at("aisle") == "dairy"
    expect ann.get("/products/ham").status() == 404
    expect till.get("/products").status() == 403
  })
}
