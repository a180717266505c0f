// The catalog of products whose dates are watched.
import error
import json { Json }
import sql { Row }
import server/db { Tx }
import server/http { Created, Staff }
import server/row_ids { Id }
import server/verbs { Verbs }
import ./access { Products }

pub fn add_routes(edit router: http.Router<Text>) { router.change("POST /products", add_product) }

// SKUs and aisles are used in paths, so they're kept to characters that need no escaping.
fn is_code(text: Str) -> Bool {
  1 <= text.size <= 64 and text.bytes.all(b => b.is_letter() or b.is_digit() or b is '-' | '_')
}

pub type Code = Text where is_code(it), "must be 1 to 64 letters, digits, dashes or underscores"
type Name = Text where 1 <= it.char_count() <= 200
pub type Cents = Int where 0 <= it <= 10_000_000
pub type NoticeDays = Int where 0 <= it <= 365

pub data Product is Json, Row {
  id: Id<Products>,
  sku: Code,
  name: Name,
  aisle: Code,
  cost_cents: Cents,
  notice_days: NoticeDays,  // How long before its last selling date a batch is first listed.
}

data NewProduct is Json {
  sku: Code,
  name: Name,
  aisle: Code,
  cost_cents: Cents,
  notice_days: NoticeDays = 1,
}

fn add_product(_: Staff<Text>, edit tx: Tx, new: NewProduct) -> Created<Product> {
  Created(
    tx.execute_one<Product>("""
      insert into {access.products()} (sku, name, aisle, cost_cents, notice_days)
      values ({new.sku}, {new.name}, {new.aisle}, {new.cost_cents}, {new.notice_days})
      on conflict (sku) do nothing returning *
      """)
      else fail error.conflict("A product already has that SKU.", code: "sku_taken")
  )
}
