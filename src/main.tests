// These tests run the real server beside an empty database, on a simulated network and clock.
// The clock starts on 2027-03-01, just after 09:00 UTC.
import json
import keys { FakeKeys }
import server/db { Schema }
import server/scenarios { Reply, TestClient, anonymous, as_user }
import server/test_db

with scenarios

const admin_token: Str = "the admin's token for tests"

// The test database accepts any client, so its password is empty.
with Keys, KeyChecks =
  FakeKeys.with_keys([("DATABASE_URL", "".bytes), ("ADMIN_TOKEN", admin_token.bytes)])

fn with_server(scene: fn()) { test_db.run(main, database.Migrations.steps, scene) }

fn with_token(name: Str, token: Str) -> TestClient {
  as_user(name).with_header("authorization", "Bearer {token}")
}

fn admin() -> TestClient { with_token("admin", admin_token) }

// ## Products

fn post_product(
  client: TestClient,
  sku: Str,
  aisle: Str = "dairy",
  cost_cents: Int = 100,
) -> Reply {
  product = json.object().put("sku", sku).put("name", "Some {sku}").put("aisle", aisle)
  client.post("/products", product.put("cost_cents", cost_cents).finish())
}

test "a product needs a SKU of its own, and a cost that isn't negative" {
  with_server(() => {
    expect post_product(admin(), "milk").int_at("notice_days") == 1
    expect post_product(admin(), "milk").status() == 409
    expect post_product(admin(), each("", "a/b")).status() == 400
    expect post_product(admin(), "eggs", cost_cents: -1).status() == 400
    expect post_product(anonymous(), "eggs").status() == 401
  })
}
