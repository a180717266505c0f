// The catalog of products whose dates are watched.
import error
import json { Json }
import sql { Row }
import server/db { Page, Tx }
import server/http { Created, Staff }
import server/owned
import server/row_ids { Id }
import server/verbs { Verbs }
import ./access { Requester, Employee, Products }
import ./ledger

pub fn add_routes(edit router: http.Router<Requester>) {
  router.read("GET /products", list_products)
  router.change("POST /products", add_product)
  router.query("GET /products/:sku", show_product)
  router.change("PATCH /products/:sku", change_product)
  router.change("POST /products/:sku/retire", retire)
  router.change("POST /products/:sku/restore", restore)
}

// SKUs and aisles are used in paths, so they're kept to characters that need no escaping.
fn is_code(text: Str) -> Bool {
  1 <= text.size <= 64 and text.bytes.all(b => b.is_letter() or b.is_digit() or b is '-' | '_')
}

pub type Code = Text where is_code(it), "must be 1 to 64 letters, digits, dashes or underscores"
type Name = Text where 1 <= it.char_count() <= 200
pub type Cents = Int where 0 <= it <= 10_000_000
pub type NoticeDays = Int where 0 <= it <= 365

pub data Product is Row {
  id: Id<Products>,
  sku: Code,
  name: Name,
  aisle: Code,
  cost_cents: Cents,
  notice_days: NoticeDays,  // How long before its last selling date a batch is first listed.
  retired_at: Moment?,
}

pub Product is Json { writes_null = true }

pub fn current() -> sql.Writable<Products, sql.Everyone> {
  access.products().where("retired_at is null")
}

data Filter is http.Query { aisle: Code?, retired: Bool = false }

fn list_products(_: Employee, filter: Filter, paging: owned.Wanted<200>) -> Page<Product> {
  var rows = if filter.retired {
    access.products().where("retired_at is not null")
  } else {
    current()
  }

  if filter.aisle is some(aisle) { rows = rows.where("aisle = {aisle}") }
  db.page<Product>(rows, "sku", paging.page())
}

pub fn find(edit tx: Tx, sku: Code) -> Product {
  error.found(tx.one<Product>("select * from {access.products()} where sku = {sku}"))
}

fn show_product(_: Employee, edit tx: Tx, sku: Code) -> Product { find(edit tx, sku) }

data NewProduct is Json {
  sku: Code,
  name: Name,
  aisle: Code,
  cost_cents: Cents,
  notice_days: NoticeDays = 1,
}

fn add_product(staff: Staff<Requester>, edit tx: Tx, new: NewProduct) -> Created<Product> {
  added = tx.execute_one<Product>("""
    insert into {access.products()} (sku, name, aisle, cost_cents, notice_days)
    values ({new.sku}, {new.name}, {new.aisle}, {new.cost_cents}, {new.notice_days})
    on conflict (sku) do nothing returning *
    """)
    else fail error.conflict("A product already has that SKU.", code: "sku_taken")

  product = ledger.lock(edit tx, added.sku, staff.id.arrival)
  product.begin(edit tx, staff.id.account_id)
  Created(added)
}

// What a manager may change.
data Details is Json, Row { name: Name, aisle: Code, cost_cents: Cents, notice_days: NoticeDays }
data Editable is Row { id: Id<Products>, details: Details }

fn change_product(
  _: Staff<Requester>,
  edit tx: Tx,
  sku: Code,
  patch: http.Patch<Details>,
) -> Product {
  rows = access.products()
  was = error.found(tx.one<Editable>("select * from {rows} where sku = {sku} for update"))
  tx.save(rows, was, Editable { id: was.id, details: patch.applied_to(was.details) })
  find(edit tx, sku)
}

// The time is read once the product is locked, so it's after every delivery that got in first.
fn retire(staff: Staff<Requester>, edit tx: Tx, sku: Code) -> Product {
  id = ledger.lock(edit tx, sku, staff.id.arrival).id
  tx.execute("""
    update {access.products()} set retired_at = clock_timestamp()
    where id = {id} and retired_at is null
    """)
  find(edit tx, sku)
}

fn restore(_: Staff<Requester>, edit tx: Tx, sku: Code) -> Product {
  tx.must_change("update {access.products()} set retired_at = null where sku = {sku}")
  find(edit tx, sku)
}
