// The routes by which employees record and read a product's stock.
import error
import format { Flat }
import json { Json }
import server/db { Page, Tx }
import server/http { Created }
import server/owned
import server/row_ids { Id }
import server/verbs { Verbs }
import ./access { Arrival, Requester, Employee, Products, Receiver }
import ./batches { Batch }
import ./changes
import ./history { Happening }
import ./ledger { Sent }
import ./products { Code }
import ./shelf { Count, DatedLimits, Event, Goods, SellingDate, Shelf }
import ./shelf_check { Check }
import ./timing

pub fn add_routes(edit router: http.Router<Requester>) {
  // The work grows with the square of a product's dates, and there may be a thousand.
  router.with(http.Options { cpu: 10s }, group => {
    group.query("GET /products/:sku/stock", show_stock)
    group.query("GET /products/:sku/batches", list_batches)
    group.query("GET /products/:sku/history", show_history)
    group.change("POST /products/:sku/deliveries", deliver)
    group.change("POST /products/:sku/returns", take_back)
    group.change("POST /products/:sku/waste", waste)
    group.change("POST /products/:sku/checks", check_shelf)
    group.change("POST /products/:sku/history/:id/cancel", cancel)
    group.change("POST /products/:sku/history/:id/correct", correct)
  })
}

data Stock is Json {
  product_id: Id<Products>,
  total: Count,
  needs_full_count: Bool,
  batches: List<DatedLimits>,  // Those that could still be on the shelf.
}

fn Stock.of(product_id: Id<Products>, stock: Shelf) -> Stock {
  Stock {
    product_id,
    total: stock.total(),
    needs_full_count: stock.needs_full_count,
    batches: stock.dates().map(date => stock.dated_limits(date)),
  }
}

fn show_stock(_: Employee, edit tx: Tx, sku: Code) -> Stock {
  id = products.find(edit tx, sku).id
  Stock.of(id, ledger.shelf_of(edit tx, id))
}

fn list_batches(_: Employee, edit tx: Tx, sku: Code, paging: owned.Wanted<200>) -> Page<Batch> {
  batches.page(edit tx, products.find(edit tx, sku).id, paging.page())
}

fn show_history(_: Employee, edit tx: Tx, sku: Code, paging: owned.Wanted<200>) -> Page<Happening> {
  history.page(edit tx, products.find(edit tx, sku).id, paging.page())
}

pub type Units = Int where 1 <= it <= 100_000
data SentGoods is Json { date: SellingDate, units: Units, happened_at: Moment? = none }

fn SentGoods.as_record(self, event: fn(Goods) -> Event) -> Sent {
  timing.refuse_if_in_future(@happened_at, "happened_at")
  Sent { events: [event(Goods { date: @date, units: @units })], happened_at: @happened_at }
}

fn check_as_record(check: Check) -> Sent {
  error.check(check.is_full or not check.counts.is_empty(), "A check has to count some date.")
  error.check(not check.repeats_a_date(), "A check can only count each date once.")
  timing.refuse_if_in_future(check.happened_at, "happened_at")
  Sent { events: check.events(), happened_at: check.happened_at }
}

data Recorded is Json { record_id: Int, stock: Flat<Stock> }

fn reply_with_record(plan: ledger.Plan, product: ledger.Locked) -> Created<Recorded> {
  added = plan.added else panic("the plan adds a record")
  Created(Recorded { record_id: added.id, stock: Flat(Stock.of(product.id, product.shelf)) })
}

fn add_record(
  edit tx: Tx,
  sku: Code,
  account_id: Int,
  arrival: Arrival,
  sent: Sent,
) -> Created<Recorded> {
  var product = ledger.lock(edit tx, sku, arrival)
  if product.is_retired and sent.events.last() is some(:delivered(_)) {
    fail error.conflict("That product has been retired.", code: "retired")
  }

  plan = product.plan_to_add(edit tx, account_id, sent)
  changes.save(edit tx, edit product, plan)
  reply_with_record(plan, product)
}

fn deliver(by: Receiver, edit tx: Tx, sku: Code, sent: SentGoods) -> Created<Recorded> {
  // Nothing is recorded unless the product was found not to be retired, under its lock.
  claim before changes.save(_, changed, _) {
    any ledger.lock returned locked { locked.id == changed.id and not locked.is_retired }
  }

  add_record(edit tx, sku, by.account_id, by.arrival, sent.as_record(goods => :delivered(goods)))
}

fn take_back(by: Employee, edit tx: Tx, sku: Code, sent: SentGoods) -> Created<Recorded> {
  add_record(edit tx, sku, by.account_id, by.arrival, sent.as_record(goods => :returned(goods)))
}

fn waste(by: Employee, edit tx: Tx, sku: Code, sent: SentGoods) -> Created<Recorded> {
  add_record(edit tx, sku, by.account_id, by.arrival, sent.as_record(goods => :wasted(goods)))
}

fn check_shelf(by: Employee, edit tx: Tx, sku: Code, sent: Check) -> Created<Recorded> {
  add_record(edit tx, sku, by.account_id, by.arrival, check_as_record(sent))
}

fn cancel(by: Employee, edit tx: Tx, sku: Code, id: Int) -> Stock {
  var product = ledger.lock(edit tx, sku, by.arrival)
  plan = product.plan_to_cancel(edit tx, product.find_to_cancel(edit tx, by, id))
  changes.save(edit tx, edit product, plan)
  Stock.of(product.id, product.shelf)
}

// The old record's kind says how to read the body.
fn correct(
  by: Employee,
  edit tx: Tx,
  sku: Code,
  id: Int,
  as_goods: http.Later<SentGoods>,
  as_check: http.Later<Check>,
) -> Created<Recorded> {
  var product = ledger.lock(edit tx, sku, by.arrival)
  wrong = product.find_to_cancel(edit tx, by, id)
  sent = match wrong.events.last() else panic("a record has events") {
    :delivered(_) => as_goods.read().as_record(goods => :delivered(goods))
    :returned(_) => as_goods.read().as_record(goods => :returned(goods))
    :wasted(_) => as_goods.read().as_record(goods => :wasted(goods))
    :counted(_) | :fully_counted(_) => check_as_record(as_check.read())
    :added => panic("that isn't a record")
  }

  plan = product.plan_to_correct(edit tx, wrong, sent)
  changes.save(edit tx, edit product, plan)
  reply_with_record(plan, product)
}
