// The routes by which employees record and read a product's stock.
import json { Json }
import time { Date }
import server/db { Page, Tx }
import server/http { Created }
import server/owned
import server/row_ids { Id }
import server/verbs { Verbs }
import ./access { Employee, Products, Receiver }
import ./batches { Batch }
import ./ledger
import ./products { Code }
import ./shelf { Count, DatedLimits, Goods, Shelf }

pub fn add_routes(edit router: http.Router<Text>) {
  router.query("GET /products/:sku/stock", show_stock)
  router.query("GET /products/:sku/batches", list_batches)
  router.change("POST /products/:sku/deliveries", deliver)
}

data Stock is Json {
  product_id: Id<Products>,
  total: Count,
  needs_full_count: Bool,
  batches: List<DatedLimits>,  // Those that could still be on the shelf.
}

fn Stock.of(product_id: Id<Products>, stock: Shelf) -> Stock {
  Stock {
    product_id,
    total: stock.total(),
    needs_full_count: stock.needs_full_count,
    batches: stock.dates().map(date => stock.dated_limits(date)),
  }
}

fn show_stock(_: Employee, edit tx: Tx, sku: Code) -> Stock {
  id = products.find(edit tx, sku).id
  Stock.of(id, ledger.shelf_of(edit tx, id))
}

fn list_batches(_: Employee, edit tx: Tx, sku: Code, paging: owned.Wanted<200>) -> Page<Batch> {
  batches.page(edit tx, products.find(edit tx, sku).id, paging.page())
}

pub type Units = Int where 1 <= it <= 100_000
data SentGoods is Json { date: Date, units: Units }

fn SentGoods.goods(self) -> Goods { Goods { date: @date, units: @units } }

fn deliver(by: Receiver, edit tx: Tx, sku: Code, sent: SentGoods) -> Created<Stock> {
  var product = ledger.lock(edit tx, sku)
  batches.deliver(edit tx, product, sent.goods())
  product.record(edit tx, by.account_id, [:delivered(sent.goods())])
  Created(Stock.of(product.id, product.shelf))
}
