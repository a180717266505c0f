// Reads replies, and shows them as short texts that a test can compare. The helpers that take no
// SKU are about milk, whose aisle is dairy.
import json
import server/scenarios { Reply, TestClient }
import ./requests { admin }

pub fn is_refused(reply: Reply, code: Str) -> Bool {
  reply.status() == 409 and reply.text_at("code") == code
}

pub fn moment_in(reply: Reply, path: Str) -> Moment { json.decode<Moment>(reply.json_at(path)) }

// Shows one field of each item of a page, as in "eggs milk".
pub fn each_in(page: Reply, field: Str) -> Text {
  List.filled_by(page.int_at("items.size"), i => page.text_at("items.{i}.{field}")).join(" ")
}

// ## Products and aisles

pub fn is_retired(product: Reply) -> Bool {
  expect product.status() == 200
  product.json_at("retired_at") != "null"
}

pub fn catalog(query: Str = "") -> Text { each_in(admin().get("/products?{query}"), "sku") }
pub fn aisle_names() -> Text { each_in(admin().get("/aisles"), "aisle") }

// ## Stock and batches

// Shows each batch as its day in March and its limits, as in "3:0-10".
pub fn limits_in(reply: Reply, path: Str) -> Text {
  List
    .filled_by(reply.int_at("{path}.size"), i => {
      day = reply.text_at("{path}.{i}.date").trim_prefix("2027-03-0").trim_prefix("2027-03-")
      "{day}:{reply.int_at("{path}.{i}.least")}-{reply.int_at("{path}.{i}.most")}"
    })
    .join(" ")
}

pub fn stock_of(sku: Str) -> Text { limits_in(admin().get("/products/{sku}/stock"), "batches") }
pub fn batches_of(sku: Str) -> Text { limits_in(admin().get("/products/{sku}/batches"), "items") }

pub fn needs_full_count(sku: Str) -> Bool {
  admin().get("/products/{sku}/stock").json_at("needs_full_count") == "true"
}

// Shows each of milk's batches as its day, what was delivered and returned, and whether it's gone.
pub fn tallies() -> Text {
  reply = admin().get("/products/milk/batches")
  List
    .filled_by(reply.int_at("items.size"), i => {
      day = reply.text_at("items.{i}.date").last_bytes(2).trim_prefix("0")
      is_gone = reply.json_at("items.{i}.confirmed_gone_at") != "null"
      "{day}:{reply.int_at("items.{i}.delivered")}+{reply.int_at("items.{i}.returned")}"
        + if is_gone { " gone" } else { "" }
    })
    .join(", ")
}

// ## History

pub fn history_of(sku: Str) -> Reply { admin().get("/products/{sku}/history") }

// From the earliest item of milk's history.
pub fn sold_after_each() -> List<Int> {
  history = history_of("milk")
  List
    .filled_by(history.int_at("items.size"), i => history.int_at("items.{i}.sold_after"))
    .reversed()
}

// ## Check lists

// Shows each product and its batches, as in "milk 3:0-10, eggs 2:4-4".
pub fn products_in(reply: Reply, path: Str) -> Text {
  List
    .filled_by(reply.int_at("{path}.size"), i => {
      "{reply.text_at("{path}.{i}.sku")} {limits_in(reply, "{path}.{i}.batches")}"
    })
    .join(", ")
}

pub fn dairy_list() -> Text {
  products_in(admin().get("/aisles/dairy/checklist"), "products")
}

pub fn own_list(client: TestClient) -> Text {
  reply = client.get("/checklist")
  List
    .filled_by(reply.int_at("aisles.size"), i => products_in(reply, "aisles.{i}.products"))
    .join("; ")
}

pub fn last_checked_at() -> Text {
  admin().get("/aisles/dairy/checklist").json_at("products.0.last_checked_at")
}
