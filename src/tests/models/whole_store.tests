// Several products, aisles, stockers and days. The model gives a Shelf each thing in the order that
// it really happened, and works out the batches and the lists from that, with no SQL or history.
import json
import keys
import server/scenarios { Reply, move_clock }
import ../../shelf { Event, FullCount, Shelf }
import ../helpers/model_shelves { Few, dated, march_date, possible_days, shown_limits }
import ../helpers/replies { aisle_names, catalog, is_refused, is_retired, limits_in }
import ../helpers/requests {
  Account, Kind, add_account, admin, assign, counted, deliver, goods, post_check, post_product,
  post_record, post_sale, restore, retire, sale, sell,
}
import ../helpers/scenes { Sku, fake_keys, quiet_moment, with_server }

with scenarios, Keys, keys.KeyChecks = fake_keys()

// A day of March. These come after today, so none is due at first without notice.
type LaterDay = Int where 2 <= it <= 4
type AisleName = dairy | deli
type Stocker = ann | bo
type Notice = Int where 0 <= it <= 2

// What a check does about each date in turn. A full check counts one that it would skip, if it's
// there.
type Look = skip | count | waste_one | waste_all

type Step =
  | deliver(Sku, LaterDay, Few)
  | deliver_unrecorded(Sku, LaterDay)
  | buy(Sku, LaterDay, Few)
  | buy_at_offline_till(Sku, LaterDay, Few)
  | buy_each_at_offline_till(LaterDay)
  | reconnect_till
  | steal(Sku, LaterDay)
  | waste(Sku, LaterDay, Few)
  | give_back(Sku, LaterDay)
  | check(Sku, [Look; 3], Bool)
  | next_day
  | change(Sku, AisleName, Notice)
  | assign(AisleName, Stocker?)
  | retire(Sku)
  | restore(Sku)

type Steps = List<Step> where it.size <= 16

// ## One product

// A sale has the number of its receipt.
type Happening = recorded(Event) | sold(Int, shelf.Count)
data ModelBatch { day: LaterDay, is_gone: Bool = false }

data ModelProduct {
  sku: Sku,
  aisle: AisleName,
  cost_cents: Int,
  notice_days: Int = 1,
  is_retired: Bool = false,
  units: [Int; 5] = [0; 5],  // What's really there, by day.
  has_unrecorded_goods: Bool = false,
  happenings: List<Happening> = [],
  batches: List<ModelBatch> = [],
}

fn ModelProduct.take_up_to(edit self, day: LaterDay, wanted: Int) -> shelf.Count {
  taken = min(wanted, @units[day])
  @units[day] -= taken
  taken
}

fn ModelProduct.latest_batch(self, day: LaterDay) -> Int? {
  @batches.find_last_where(batch => batch.day == day)
}

fn ModelProduct.is_gone(self, day: LaterDay) -> Bool {
  @latest_batch(day) is some(at) and @batches[at].is_gone
}

fn ModelProduct.set_gone(edit self, day: LaterDay, is_gone: Bool) {
  if @latest_batch(day) is some(at) {
    @batches[at].is_gone = is_gone
  } else if not is_gone {
    @batches.push(ModelBatch { day })
  }
}

fn ModelProduct.record(edit self, kind: Kind, day: LaterDay, units: Int, event: Event) {
  expect post_record(@sku.name, kind, goods(day, units)).status() == 201
  @happenings.push(:recorded(event))
}

fn ModelProduct.check(edit self, looks: [Look; 3], is_full: Bool) {
  var counts = List<(LaterDay, shelf.Count, shelf.Count)>()
  for day in 2..=4 {
    look = looks[day - 2]
    wasted = @take_up_to(day, match look {
      :skip | :count => 0
      :waste_one => 1
      :waste_all => 99
    })

    if look != :skip or (is_full and @units[day] > 0) { counts.push((day, @units[day], wasted)) }
  }

  if counts.is_empty() and not is_full { return }
  sent = counts.map(((day, units, wasted)) => counted(day, units, wasted))
  is_refused = counts.any(((day, units, _)) => units > 0 and @is_gone(day))
  expect post_check(@sku.name, sent, is_full).status() == if is_refused { 409 } else { 201 }
  if is_refused { return }

  for (day, _, wasted) in counts { @happenings.push(:recorded(:wasted(dated(day, wasted)))) }
  found = counts.map(((day, units, _)) => dated(day, units))
  if is_full {
    @happenings.push(:recorded(:fully_counted(FullCount { found })))
    @has_unrecorded_goods = false
  } else {
    for each in found { @happenings.push(:recorded(:counted(each))) }
  }

  for day in 2..=4 {
    if is_full or looks[day - 2] != :skip { @set_gone(day, @units[day] == 0) }
  }
}

// ## Running the store

data Receipt { number: Int, sold_at: Moment, lines: List<(Text, Int)> }

data ModelStore {
  products: List<ModelProduct>,  // By Sku.
  accounts: List<Account>,       // By Stocker.
  stockers: Map<AisleName, Stocker> = Map(),
  today: Int = 1,
  receipts: Int = 0,
  unsent: List<Receipt> = [],
}

fn ModelStore.open() -> ModelStore {
  var store = ModelStore {
    products: [
      ModelProduct { sku: :eggs, aisle: :dairy, cost_cents: 100 },
      ModelProduct { sku: :ham, aisle: :deli, cost_cents: 250 },
      ModelProduct { sku: :milk, aisle: :dairy, cost_cents: 100 },
    ],
    accounts: Stocker.all.map(stocker => add_account(stocker.name, :stocker)),
  }

  for each in store.products {
    _ = post_product(admin(), each.sku.name, each.aisle.name, each.cost_cents)
  }

  deliveries: List<(Sku, LaterDay)> = [
    (:eggs, 4),
    (:eggs, 3),
    (:ham, 3),
    (:ham, 4),
    (:milk, 2),
    (:milk, 3),
  ]
  for (sku, day) in deliveries { store.take_step(:deliver(sku, day, 3)) }
  store
}

fn ModelStore.check_out(edit self, skus: [Sku], day: LaterDay, wanted: Int) -> Receipt? {
  @receipts += 1
  var receipt = Receipt { number: @receipts, sold_at: quiet_moment(), lines: [] }
  for sku in skus {
    edit product = @products[Int(sku)]
    units = product.take_up_to(day, wanted)
    product.happenings.push(:sold(receipt.number, units))
    if units > 0 { receipt.lines.push((sku.name, units)) }
  }

  if receipt.lines.is_empty() { none } else { receipt }
}

fn ModelStore.take_step(edit self, step: Step) {
  match step {
    :deliver(sku, day, units) => {
      edit product = @products[Int(sku)]
      if product.is_retired {
        expect is_refused(post_record(sku.name, :deliveries, goods(day, units)), "retired")
        return
      }

      product.units[day] += units
      product.record(:deliveries, day, units, :delivered(dated(day, units)))
      if product.is_gone(day) { product.batches.push(ModelBatch { day }) }
      product.set_gone(day, false)
    }
    :deliver_unrecorded(sku, day) => {
      @products[Int(sku)].units[day] += 4
      @products[Int(sku)].has_unrecorded_goods = true
    }
    :buy(sku, day, wanted) => if @check_out([sku], day, wanted) is some(receipt) {
      sell("r{receipt.number}", sku.name, receipt.lines[0].1)
    }
    :buy_at_offline_till(sku, day, wanted) => if @check_out([sku], day, wanted) is some(receipt) {
      @unsent.push(receipt)
    }
    :buy_each_at_offline_till(day) => if @check_out(Sku.all, day, 2) is some(receipt) {
      @unsent.push(receipt)
    }
    :reconnect_till => while not @unsent.is_empty() {
      receipt = @unsent.swap_remove(0)  // They arrive neither in order nor in reverse.
      lines = receipt.lines.map(((sku, units)) => (sku[..], units))
      reply = post_sale(sale("r{receipt.number}", lines), receipt.sold_at)
      expect reply.json_at("untracked") == "[]"
    }
    :steal(sku, day) => _ = @products[Int(sku)].take_up_to(day, 1)
    :waste(sku, day, wanted) => {
      edit product = @products[Int(sku)]
      units = product.take_up_to(day, wanted)
      if units > 0 {
        product.record(:waste, day, units, :wasted(dated(day, units)))
      }
    }
    :give_back(sku, day) => {
      edit product = @products[Int(sku)]
      product.units[day] += 1
      product.record(:returns, day, 1, :returned(dated(day, 1)))
      product.set_gone(day, false)
    }
    :check(sku, looks, is_full) => @products[Int(sku)].check(looks, is_full)
    :next_day => {
      move_clock(24h)
      @today += 1
    }
    :change(sku, aisle, notice_days) => {
      edit product = @products[Int(sku)]
      (product.aisle, product.notice_days) = (aisle, notice_days)
      details = json.object().put("aisle", aisle.name).put("notice_days", notice_days).finish()
      expect admin().patch("/products/{sku}", details).status() == 200
    }
    :assign(aisle, wanted) => if wanted is some(stocker) {
      exists = @has_aisle(aisle)
      expect assign(aisle.name, @accounts[Int(stocker)].id) == if exists { 204 } else { 404 }
      if exists { @stockers[aisle] = stocker }
    } else if @stockers.swap_remove(aisle) is not none {
      expect admin().delete("/aisles/{aisle}/stocker").status() == 204
    }
    :retire(sku) => {
      expect is_retired(retire(sku.name))
      @products[Int(sku)].is_retired = true
    }
    :restore(sku) => {
      expect not is_retired(restore(sku.name))
      @products[Int(sku)].is_retired = false
    }
  }
}

// ## What the server should say

fn ModelStore.has_aisle(self, aisle: AisleName) -> Bool {
  @products.any(product => product.aisle == aisle and not product.is_retired)
    or not @list_of(aisle).is_empty()
}

fn ModelStore.shelf_of(self, product: ModelProduct) -> Shelf {
  var stock = Shelf()
  for happening in product.happenings {
    match happening {
      :recorded(event) => stock.apply(event)
      :sold(number, units) => if not @unsent.any(each => each.number == number) {
        stock.sell(units)
      }
    }
  }

  stock
}

fn ModelStore.expect_stock(self, product: ModelProduct) {
  stock = @shelf_of(product)
  reply = admin().get("/products/{product.sku}/stock")
  expect limits_in(reply, "batches") == shown_limits(stock, possible_days(stock))
  expect reply.json_at("needs_full_count") == "{stock.needs_full_count}"

  listed = admin().get("/products/{product.sku}/batches")
  batches = product.batches.sorted_by(batch => batch.day).reversed()
  expect limits_in(listed, "items")
    == batches
      .map(batch => shown_limits(if batch.is_gone { Shelf() } else { stock }, [batch.day]))
      .join(" ")
  for i, batch in batches {
    expect (listed.json_at("items.{i}.confirmed_gone_at") != "null") == batch.is_gone
  }

  for day in 2..=4 {
    most = stock.limits(march_date(day)).most
    if product.is_gone(day) { expect most == 0 }
    if not product.has_unrecorded_goods { expect product.units[day] <= most }
  }
}

fn ModelStore.is_due(self, product: ModelProduct, day: Int) -> Bool {
  day - product.notice_days <= @today
}

fn ModelStore.list_of(self, aisle: AisleName) -> List<Text> {
  var items = List<(Int, Int, Text)>()  // They sort by waste, then first date, and then SKU.
  for product in @products {
    stock = @shelf_of(product)
    due = possible_days(stock).filter(day => @is_due(product, day))
    if product.aisle != aisle or (due.is_empty() and not stock.needs_full_count) { continue }

    limits = stock.limits_of(due.map(day => march_date(day)))
    cents = (limits.most - (limits.most - limits.least) / 3) * product.cost_cents
    text = "{product.sku} {shown_limits(stock, due)} {cents} {stock.needs_full_count}"
    items.push((-cents, possible_days(stock).first() else 99, text))
  }

  items.sorted().map(item => item.2)
}

fn items_in(reply: Reply, path: Str) -> List<Text> {
  List.filled_by(reply.int_at("{path}.size"), i => {
    field = "{path}.{i}"
    cents = reply.int_at("{field}.likely_waste_cents")
    limits = limits_in(reply, "{field}.batches")
    "{reply.text_at("{field}.sku")} {limits} {cents} {reply.json_at("{field}.needs_full_count")}"
  })
}

fn ModelStore.expect_lists(self) {
  var everyones_items = List<Text>()
  for stocker in Stocker.all {
    reply = @accounts[Int(stocker)].client.get("/checklist")
    aisles = AisleName.all.filter(aisle => {
      (@stockers.get(aisle) else stocker) == stocker and not @list_of(aisle).is_empty()
    })

    expect reply.int_at("aisles.size") == aisles.size
    for i, aisle in aisles {
      items = items_in(reply, "aisles.{i}.products")
      expect reply.text_at("aisles.{i}.aisle") == aisle.name and items == @list_of(aisle)
      expect aisle_names().contains(aisle.name)  // So a manager can see who has it.
      everyones_items.append(items)
    }
  }

  // Whatever the model makes of the limits, someone is sent to look for goods that are really due.
  for product in @products {
    for day in 2..=4 {
      if product.units[day] > 0 and @is_due(product, day) and not product.has_unrecorded_goods {
        expect everyones_items.any(
          item => item.starts_with(product.sku.name) and item.contains(" {day}:")
        )
      }
    }
  }
}

fn ModelStore.expect_catalog(self) {
  for wanted in [false, true] {
    skus = @products.filter(each => each.is_retired == wanted).map(each => each.sku.name)
    expect catalog("retired={wanted}") == skus.join(" ")
  }

  aisles = AisleName.all.filter(aisle => @has_aisle(aisle))
  expect aisle_names() == aisles.map(aisle => aisle.name).join(" ")
  for aisle in AisleName.all {
    reply = admin().get("/aisles/{aisle}/checklist")
    if aisles.has(aisle) {
      expect items_in(reply, "products") == @list_of(aisle)
    } else {
      expect reply.status() == 404
    }
  }
}

// ## Tests

fn run_store(steps: [Step]) {
  with_server(() => {
    var store = ModelStore.open()
    for step in steps + [:reconnect_till] {
      store.take_step(step)
      store.expect_lists()
      store.expect_catalog()
    }

    for product in store.products { store.expect_stock(product) }
  })
}

test "a whole store's stock and lists agree with a plain model" (steps: Steps) {
  set_time_limit(5m)
  run_store(steps)
}

type FewSteps = List<Step> where it.size <= 8

// The test above seldom retires all of an aisle.
test "whatever follows retiring everything, just the aisles with something to check are shown" (
  steps: FewSteps,
) {
  set_time_limit(5m)
  run_store(
    Sku.all.map(sku => Step.retire(sku))
      + steps
      + AisleName.all.map(aisle => Step.assign(aisle, :bo))
  )
}

// Generated steps seldom put this much on one product.
test "late sales on both sides of checks, waste and a return agree with the model" {
  run_store([
    :assign(:dairy, :ann),
    :assign(:deli, :bo),
    :buy_each_at_offline_till(3),
    :deliver(:milk, 4, 4),
    :buy_at_offline_till(:milk, 2, 1),
    :check(:milk, [:waste_all, :count, :skip], false),
    :buy_at_offline_till(:milk, 4, 2),
    :next_day,
    :buy(:milk, 4, 1),
    :give_back(:milk, 2),
    :buy_at_offline_till(:ham, 4, 1),
    :waste(:ham, 3, 1),
    :reconnect_till,
    :buy(:milk, 3, 1),
    :change(:eggs, :deli, 2),
    :deliver_unrecorded(:ham, 2),
    :buy(:ham, 2, 4),
    :check(:eggs, [:skip, :waste_all, :waste_one], true),
    :deliver(:eggs, 3, 1),
    :assign(:deli, none),
  ])
}
