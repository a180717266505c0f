// These tests run the real server beside an empty database, on a simulated network and clock.
// The clock starts on 2027-03-01, just after 09:00 UTC.
import json
import keys { FakeKeys }
import server/db { Schema }
import server/scenarios { Reply, TestClient, anonymous, as_user }
import server/test_db

with scenarios

const admin_token: Str = "the admin's token for tests"

// The test database accepts any client, so its password is empty.
with Keys, KeyChecks =
  FakeKeys.with_keys([("DATABASE_URL", "".bytes), ("ADMIN_TOKEN", admin_token.bytes)])

fn with_server(scene: fn()) { test_db.run(main, database.Migrations.steps, scene) }

fn with_token(name: Str, token: Str) -> TestClient {
  as_user(name).with_header("authorization", "Bearer {token}")
}

fn admin() -> TestClient { with_token("admin", admin_token) }

// ## Accounts

data Account { id: Int, client: TestClient }

fn add_account(name: Str, role: Role) -> Account {
  id = admin()
    .post("/accounts", json.object().put("name", name).put("role", role).finish())
    .int_at("id")
  Account {
    id,
    client: with_token(name, admin().post("/accounts/{id}/token", "").text_at("token")),
  }
}

test "only a manager hands out tokens, and a new token ends the last one" {
  with_server(() => {
    ann = add_account("ann", :stocker)
    expect ann.client.get("/products").status() == 200
    expect ann.client.post("/accounts/{ann.id}/token", "").status() == 403
    expect admin().post("/accounts/{ann.id}/token", "").status() == 201
    expect ann.client.get("/products").status() == 401
  })
}

test "a closed account can't sign in or get a token, and the admin's can't be closed" {
  with_server(() => {
    ann = add_account("ann", :stocker)
    expect admin().delete("/accounts/{ann.id}").status() == 204
    expect ann.client.get("/products").status() == 401
    expect admin().post("/accounts/{ann.id}/token", "").status() == 404
    expect admin().get("/accounts").json_at("items.1.is_closed") == "true"
    expect admin().delete("/accounts/1").status() == 409
  })
}

// ## Products

fn post_product(
  client: TestClient,
  sku: Str,
  aisle: Str = "dairy",
  cost_cents: Int = 100,
) -> Reply {
  product = json.object().put("sku", sku).put("name", "Some {sku}").put("aisle", aisle)
  client.post("/products", product.put("cost_cents", cost_cents).finish())
}

test "a product needs a SKU of its own, and a cost that isn't negative" {
  with_server(() => {
    expect post_product(admin(), "milk").int_at("notice_days") == 1
    expect post_product(admin(), "milk").status() == 409
    expect post_product(admin(), each("", "a/b")).status() == 400
    expect post_product(admin(), "eggs", cost_cents: -1).status() == 400
    expect post_product(anonymous(), "eggs").status() == 401
  })
}

test "a manager moves a product, and employees find it by its aisle" {
  with_server(() => {
    (ann, till) = (add_account("ann", :stocker).client, add_account("till", :till).client)
    for sku in ["milk", "eggs"] { _ = post_product(admin(), sku) }
    expect ann.patch("/products/eggs", `{"aisle":"baking"}`).status() == 403
    expect admin().patch("/products/eggs", `{"aisle":"baking"}`).int_at("cost_cents") == 100
    expect admin().patch("/products/eggs", `{"sku":"ham"}`).status() == 400

    baking = ann.get("/products?aisle=baking")
    expect baking.int_at("items.size") == 1 and baking.text_at("items.0.sku") == "eggs"
    expect ann.get("/products/milk").text_at("aisle") == "dairy"
    expect ann.get("/products/ham").status() == 404
    expect till.get("/products").status() == 403
  })
}
