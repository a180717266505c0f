// Builds and sends requests, which are the admin's unless `by` says otherwise. The helpers that
// take no SKU are about milk.
import json
import server/scenarios { Reply, TestClient, as_user }
import ../../access { Role }
import ./scenes { admin_token, march }

// Finishes a body, and gives it a time if there is one.
fn timed(body: json.Writer, field: Str, at: Moment?) -> Text {
  if at is some(moment) { body.put(field, moment).finish() } else { body.finish() }
}

// ## Accounts

pub fn with_token(name: Str, token: Str) -> TestClient {
  as_user(name).with_header("authorization", "Bearer {token}")
}

pub fn admin() -> TestClient { with_token("admin", admin_token) }

pub data Account { id: Int, client: TestClient }

pub fn add_account(name: Str, role: Role) -> Account {
  id = admin()
    .post("/accounts", json.object().put("name", name).put("role", role).finish())
    .int_at("id")
  Account {
    id,
    client: with_token(name, admin().post("/accounts/{id}/token", "").text_at("token")),
  }
}

// ## Products and aisles

pub fn post_product(
  client: TestClient,
  sku: Str,
  aisle: Str = "dairy",
  cost_cents: Int = 100,
) -> Reply {
  product = json.object().put("sku", sku).put("name", "Some {sku}").put("aisle", aisle)
  client.post("/products", product.put("cost_cents", cost_cents).finish())
}

pub fn retire(sku: Str) -> Reply { admin().post("/products/{sku}/retire", "") }
pub fn restore(sku: Str) -> Reply { admin().post("/products/{sku}/restore", "") }

pub fn assign(aisle: Str, account_id: Int) -> Int {
  admin()
    .put("/aisles/{aisle}/stocker", json.object().put("account_id", account_id).finish())
    .status()
}

// ## Records

// The kinds of record. Each is named as its route is.
pub type Kind = deliveries | returns | waste | checks

pub fn goods_dated(date: Str, units: Int) -> json.Writer {
  json.object().put("date", date).put("units", units)
}

pub fn goods(day: Int, units: Int) -> json.Writer { goods_dated(march(day), units) }

// What a check says of one date: the units that are left, and any that were wasted.
pub fn counted(day: Int, units: Int, wasted: Int? = none) -> json.Writer {
  if wasted is some(taken_off) {
    goods(day, units).put("wasted", taken_off)
  } else {
    goods(day, units)
  }
}

pub fn check_of(counts: [json.Writer], is_full: Bool = false) -> json.Writer {
  json.object().raw_list("counts", counts.map(count => count.finish())).put("is_full", is_full)
}

// A body for a test to which only the record's kind matters. These never rule out their own dates,
// so they're accepted in any order.
pub fn sample_of(kind: Kind, is_full: Bool = false) -> json.Writer {
  if kind != :checks { return goods(3, 1) }
  check_of([counted(3, 1, wasted: 1), counted(4, 2, wasted: 1)], is_full)
}

pub fn post_record(
  sku: Str,
  kind: Kind,
  body: json.Writer,
  at: Moment? = none,
  by: TestClient = admin(),
) -> Reply {
  by.post("/products/{sku}/{kind}", timed(body, "happened_at", at))
}

pub fn post_check(sku: Str, counts: [json.Writer], is_full: Bool = false) -> Reply {
  post_record(sku, :checks, check_of(counts, is_full))
}

pub fn deliver(sku: Str, day: Int, units: Int) {
  expect post_record(sku, :deliveries, goods(day, units)).status() == 201
}

pub fn post_milk(
  kind: Kind,
  body: json.Writer,
  at: Moment? = none,
  by: TestClient = admin(),
) -> Reply {
  post_record("milk", kind, body, at, by)
}

// Returns the record's id.
pub fn book(kind: Kind, body: json.Writer, at: Moment? = none, by: TestClient = admin()) -> Int {
  reply = post_milk(kind, body, at, by)
  expect reply.status() == 201
  reply.int_at("record_id")
}

pub fn cancel(id: Int, by: TestClient = admin()) -> Reply {
  by.post("/products/milk/history/{id}/cancel", "")
}

pub fn correct(id: Int, body: json.Writer, at: Moment? = none, by: TestClient = admin()) -> Reply {
  by.post("/products/milk/history/{id}/correct", timed(body, "happened_at", at))
}

// ## Sales

// Each line's SKU and units are JSON, as the till wrote them.
pub fn raw_sale(receipt: Str, lines: [(Text, Text)]) -> json.Writer {
  items = lines.map(((sku, units)) => json.object().raw("sku", sku).raw("units", units).finish())
  json.object().put("receipt", receipt).raw_list("lines", items)
}

pub fn sale(receipt: Str, lines: [(Str, Int)]) -> json.Writer {
  raw_sale(receipt, lines.map(((sku, units)) => (json.quote(sku), "{units}")))
}

pub fn post_sale(body: json.Writer, sold_at: Moment? = none, by: TestClient = admin()) -> Reply {
  by.post("/sales", timed(body, "sold_at", sold_at))
}

pub fn post_sale_at(receipt: Str, sold_at: Moment, units: Int) -> Reply {
  post_sale(sale(receipt, [("milk", units)]), sold_at)
}

pub fn sell(receipt: Str, sku: Str, units: Int) {
  expect post_sale(sale(receipt, [(sku, units)])).status() == 200
}
