// The routes by which employees record and read a product's stock.
import error
import format { Flat }
import json { Json }
import server/db { Page, Tx }
import server/http { Created }
import server/owned
import server/row_ids { Id }
import server/verbs { Verbs }
import ./access { Employee, Products, Receiver }
import ./batches { Batch }
import ./ledger { Happening }
import ./products { Code }
import ./shelf { Count, DatedLimits, Event, Goods, SellingDate, Shelf }
import ./shelf_check { Check }

pub fn add_routes(edit router: http.Router<Text>) {
  // The work grows with the square of a product's dates, and there may be a thousand.
  router.with(http.Options { cpu: 10s }, group => {
    group.query("GET /products/:sku/stock", show_stock)
    group.query("GET /products/:sku/batches", list_batches)
    group.query("GET /products/:sku/history", show_history)
    group.change("POST /products/:sku/deliveries", deliver)
    group.change("POST /products/:sku/returns", take_back)
    group.change("POST /products/:sku/waste", waste)
    group.change("POST /products/:sku/checks", check_shelf)
  })
}

data Stock is Json {
  product_id: Id<Products>,
  total: Count,
  needs_full_count: Bool,
  batches: List<DatedLimits>,  // Those that could still be on the shelf.
}

fn Stock.of(product_id: Id<Products>, stock: Shelf) -> Stock {
  Stock {
    product_id,
    total: stock.total(),
    needs_full_count: stock.needs_full_count,
    batches: stock.dates().map(date => stock.dated_limits(date)),
  }
}

fn show_stock(_: Employee, edit tx: Tx, sku: Code) -> Stock {
  id = products.find(edit tx, sku).id
  Stock.of(id, ledger.shelf_of(edit tx, id))
}

fn list_batches(_: Employee, edit tx: Tx, sku: Code, paging: owned.Wanted<200>) -> Page<Batch> {
  batches.page(edit tx, products.find(edit tx, sku).id, paging.page())
}

fn show_history(_: Employee, edit tx: Tx, sku: Code, paging: owned.Wanted<200>) -> Page<Happening> {
  ledger.history(edit tx, products.find(edit tx, sku).id, paging.page())
}

pub type Units = Int where 1 <= it <= 100_000
data SentGoods is Json { date: SellingDate, units: Units }

fn SentGoods.goods(self) -> Goods { Goods { date: @date, units: @units } }

data Recorded is Json { record_id: Int, stock: Flat<Stock> }

fn record(edit tx: Tx, sku: Code, by: Int, events: [Event]) -> Created<Recorded> {
  var product = ledger.lock(edit tx, sku)
  record_id = batches.record(edit tx, edit product, by, events)
  if events.any(event => event is :counted(_) | :fully_counted(_)) { product.mark_checked(edit tx) }
  Created(Recorded { record_id, stock: Flat(Stock.of(product.id, product.shelf)) })
}

fn deliver(by: Receiver, edit tx: Tx, sku: Code, sent: SentGoods) -> Created<Recorded> {
  record(edit tx, sku, by.account_id, [:delivered(sent.goods())])
}

fn take_back(by: Employee, edit tx: Tx, sku: Code, sent: SentGoods) -> Created<Recorded> {
  record(edit tx, sku, by.account_id, [:returned(sent.goods())])
}

fn waste(by: Employee, edit tx: Tx, sku: Code, sent: SentGoods) -> Created<Recorded> {
  record(edit tx, sku, by.account_id, [:wasted(sent.goods())])
}

fn check_shelf(by: Employee, edit tx: Tx, sku: Code, sent: Check) -> Created<Recorded> {
  error.check(sent.is_full or not sent.counts.is_empty(), "A check has to count some date.")
  error.check(not sent.repeats_a_date(), "A check can only count each date once.")
  record(edit tx, sku, by.account_id, sent.events())
}
