// These tests run the real server, with the helpers in tests/helpers.
import json
import keys { FakeKeys }
import server/db { Schema }
import server/scenarios {
  CommandResult, Reply, anonymous, becomes_true, consistently, move_clock, run_command, set_peer,
  silence_connections, start, wait,
}
import server/test_db
import ./shelf { Event, FullCount, Shelf }
import ./tests/helpers/locks { during_a_queue }
import ./tests/helpers/model_shelves { Few, dated, march_date, possible_days, shown_limits }
import ./tests/helpers/replies {
  aisle_names, catalog, dairy_list, history_of, is_refused, is_retired, limits_in, needs_full_count,
  tallies,
}
import ./tests/helpers/requests {
  Account, Kind, add_account, admin, assign, cancel, check_of, correct, counted, deliver, goods,
  post_check, post_milk, post_product, post_record, post_sale, post_sale_at, restore, retire, sale,
  sell, with_token,
}
import ./tests/helpers/scenes {
  Sku, fake_keys, quiet_moment, with_eggs_and_milk, with_milk, with_server,
}

with scenarios, Keys, KeyChecks = fake_keys()

// ## Settings

fn fails_naming(setting: Str, ended: CommandResult) -> Bool {
  ended.exit_code != 0 and ended.stderr.contains(setting)
}

test "the server only starts with an admin's token of 16 bytes, and a real time zone"
    with Keys, KeyChecks = FakeKeys.with_keys([("DATABASE_URL", "".bytes)]) {
  test_db.run(main, database.Migrations.steps, autostart: false, () => {
    expect fails_naming("ADMIN_TOKEN", run_command(""))
    Keys.put("ADMIN_TOKEN", "x".repeat(15))
    expect fails_naming("ADMIN_TOKEN", run_command(""))

    token = "x".repeat(16)
    Keys.put("ADMIN_TOKEN", token)
    expect fails_naming("TIME_ZONE", run_command("TIME_ZONE=Europe/Nowhere"))
    start([])
    expect becomes_true(10s, () => with_token("admin", token).get("/accounts").end is :status(200))
  })
}

// ## The health check

fn health() -> Int { anonymous().get("/healthz").status() }

// A slow answer counts toward the time.
fn is_health_within_10s(status: Int) -> Bool {
  began = Clock.now()
  becomes_true(10s, () => health() == status) and Clock.now() - began <= 10s
}

test "the health check fails while the database is cut off, and passes once it's back" {
  with_milk(() => {
    expect health() == 200
    set_peer("sql", :down)
    expect is_health_within_10s(503)
    set_peer("sql", :ok)
    expect is_health_within_10s(200)
  })
}

type Outage = refuses | hangs | drops | goes_silent
type OutageSeconds = Int where 0 <= it <= 20
type Outages = List<(Outage, OutageSeconds)> where 1 <= it.size <= 3

test "whatever cuts the database off, the health check says whether a list can be read" (
  outages: Outages,
  was_busy: Bool,
) {
  set_time_limit(5m)
  with_eggs_and_milk(() => {
    // So every connection is open.
    if was_busy {
      during_a_queue(20, () => {}, () => {})
    }

    for (outage, seconds) in outages {
      if outage == :goes_silent { silence_connections("sql") }
      set_peer("sql", match outage {
        :refuses => :down
        :hangs | :goes_silent => :stall
        :drops => :drop
      })

      expect is_health_within_10s(503)
      wait(250ms)  // Another core may reuse its last answer for this long.
      expect consistently(1s * seconds, () => health() == 503)
      set_peer("sql", :ok)
      expect is_health_within_10s(200) and admin().get("/checklist").status() == 200
    }
  })
}

test "a queue of tills doesn't fail the health check" {
  with_eggs_and_milk(() => {
    during_a_queue(100, () => { expect health() == 200 }, () => { expect health() == 200 })
  })
}

// ## A real shelf
// The test knows what's really on the shelf, and tells the server only what a store would.

type Day = Int where 1 <= it <= 3  // Of March.

type Action =
  | deliver(Day, Few)
  | buy(Day, Few)
  | buy_at_offline_till(Day, Few)
  | reconnect_till
  | steal(Day)
  | waste(Day, Few)
  | give_back(Day)
  | count(Day)
  | count_all
  | waste_and_count(Day, Few, Day)

type Actions = List<Action> where it.size <= 14

// A check can only find too few if it follows a loss that the server doesn't know of.
type Note = theft | unsent_sale | check

data Store {
  units: [Int; 4] = [0; 4],  // By day of March.
  unsent: List<(Moment, Int)> = [],
  receipts: Int = 0,
  has_thief: Bool = false,
  since_full_check: List<Note> = [],
}

fn Store.has_checked_after_a_loss(self) -> Bool {
  first_loss = @since_full_check.find_where(note => note != :check) else return false
  @since_full_check[first_loss..].has(:check)
}

fn Store.take_up_to(edit self, day: Day, wanted: Int) -> Int {
  taken = min(wanted, @units[day])
  @units[day] -= taken
  taken
}

fn Store.send_sale(edit self, sold_at: Moment, units: Int) {
  @receipts += 1
  if units > 0 {
    expect post_sale_at("r{@receipts}", sold_at, units).status() == 200
  }
}

fn Store.act(edit self, action: Action) {
  match action {
    :deliver(day, units) => {
      @units[day] += units
      deliver("milk", day, units)
    }
    :buy(day, wanted) => {
      units = @take_up_to(day, wanted)
      @send_sale(quiet_moment(), units)
    }
    :buy_at_offline_till(day, wanted) => {
      units = @take_up_to(day, wanted)
      @unsent.push((quiet_moment(), units))
      if units > 0 { @since_full_check.push(:unsent_sale) }
    }
    :reconnect_till => {
      while @unsent.pop() is some((sold_at, units)) { @send_sale(sold_at, units) }
      @since_full_check.retain(note => note != :unsent_sale)
    }
    :steal(day) => if @take_up_to(day, 1) == 1 {
      @has_thief = true
      @since_full_check.push(:theft)
    }
    :waste(day, wanted) => {
      units = @take_up_to(day, wanted)
      if units > 0 { expect post_milk(:waste, goods(day, units)).status() == 201 }
    }
    :give_back(day) => {
      @units[day] += 1
      expect post_milk(:returns, goods(day, 1)).status() == 201
    }
    :count(day) => {
      expect post_check("milk", [counted(day, @units[day])]).status() == 201
      @since_full_check.push(:check)
    }
    :waste_and_count(day, wanted, other) => {
      wasted = @take_up_to(day, wanted)
      var counts: List<json.Writer> = [counted(day, @units[day], wasted)]
      if other != day { counts.insert(0, counted(other, @units[other], 0)) }
      expect post_check("milk", counts).status() == 201
      @since_full_check.push(:check)
    }
    :count_all => {
      counts = [1, 2, 3].filter(day => @units[day] > 0).map(day => counted(day, @units[day]))
      expect post_check("milk", counts, is_full: true).status() == 201
      @since_full_check.clear()
    }
  }
}

// `gone` has the batches that were confirmed gone, and haven't had a return since.
fn Store.expect_records_fit(self, edit gone: Set<Int>, action: Action) {
  batches = admin().get("/products/milk/batches")
  var least = [0; 4], most = [0; 4]
  for i in 0..batches.int_at("items.size") {
    id = batches.int_at("items.{i}.id")
    day = batches.text_at("items.{i}.date").last_bytes(2).to_int() else panic("it's a date")
    is_gone = batches.json_at("items.{i}.confirmed_gone_at") != "null"
    if action == :give_back(day) { _ = gone.swap_remove(id) }
    is_in_check = action is :waste_and_count(one, _, other) and (day == one or day == other)
    if action == :count(day) or action == :count_all or is_in_check {
      if @units[day] == 0 { gone.add(id) }
    }

    if is_gone { gone.add(id) }
    if gone.has(id) { expect is_gone and batches.int_at("items.{i}.most") == 0 }
    least[day] += batches.int_at("items.{i}.least")
    most[day] += batches.int_at("items.{i}.most")
  }

  list = dairy_list()
  for day in 1..=3 {
    expect least[day] <= most[day] and @units[day] <= most[day]
    if @unsent.is_empty() and not @has_thief { expect least[day] <= @units[day] }
    expect list.contains(" {day}:") == (day <= 2 and most[day] > 0)  // Today is the 1st.
  }

  if not @has_checked_after_a_loss() { expect not needs_full_count("milk") }
}

test "the limits hold what's really there, and what's due is listed" (actions: Actions) {
  set_time_limit(5m)
  with_milk(() => {
    var store = Store {}, gone = Set<Int>()
    start_of_day: List<Action> = [:deliver(1, 4), :deliver(2, 4)]
    for action in start_of_day + actions + [:reconnect_till] {
      store.act(action)
      store.expect_records_fit(edit gone, action)
    }
  })
}

// ## A whole store
// Several products, aisles, stockers and days. The model gives a Shelf each thing in the order that
// it really happened, and works out the batches and the lists from that, with no SQL or history.

// A day of March. These come after today, so none is due at first without notice.
type LaterDay = Int where 2 <= it <= 4
type AisleName = dairy | deli
type Stocker = ann | bo
type Notice = Int where 0 <= it <= 2

// What a check does about each date in turn. A full check counts one that it would skip, if it's
// there.
type Look = skip | count | waste_one | waste_all

type Step =
  | deliver(Sku, LaterDay, Few)
  | deliver_unrecorded(Sku, LaterDay)
  | buy(Sku, LaterDay, Few)
  | buy_at_offline_till(Sku, LaterDay, Few)
  | buy_each_at_offline_till(LaterDay)
  | reconnect_till
  | steal(Sku, LaterDay)
  | waste(Sku, LaterDay, Few)
  | give_back(Sku, LaterDay)
  | check(Sku, [Look; 3], Bool)
  | next_day
  | change(Sku, AisleName, Notice)
  | assign(AisleName, Stocker?)
  | retire(Sku)
  | restore(Sku)

type Steps = List<Step> where it.size <= 16

// A sale has the number of its receipt.
type Happening = recorded(Event) | sold(Int, shelf.Count)
data ModelBatch { day: LaterDay, is_gone: Bool = false }

data ModelProduct {
  sku: Sku,
  aisle: AisleName,
  cost_cents: Int,
  notice_days: Int = 1,
  is_retired: Bool = false,
  units: [Int; 5] = [0; 5],  // What's really there, by day.
  has_unrecorded_goods: Bool = false,
  happenings: List<Happening> = [],
  batches: List<ModelBatch> = [],
}

fn ModelProduct.take_up_to(edit self, day: LaterDay, wanted: Int) -> shelf.Count {
  taken = min(wanted, @units[day])
  @units[day] -= taken
  taken
}

fn ModelProduct.latest_batch(self, day: LaterDay) -> Int? {
  @batches.find_last_where(batch => batch.day == day)
}

fn ModelProduct.is_gone(self, day: LaterDay) -> Bool {
  @latest_batch(day) is some(at) and @batches[at].is_gone
}

fn ModelProduct.set_gone(edit self, day: LaterDay, is_gone: Bool) {
  if @latest_batch(day) is some(at) {
    @batches[at].is_gone = is_gone
  } else if not is_gone {
    @batches.push(ModelBatch { day })
  }
}

fn ModelProduct.record(edit self, kind: Kind, day: LaterDay, units: Int, event: Event) {
  expect post_record(@sku.name, kind, goods(day, units)).status() == 201
  @happenings.push(:recorded(event))
}

fn ModelProduct.check(edit self, looks: [Look; 3], is_full: Bool) {
  var counts = List<(LaterDay, shelf.Count, shelf.Count)>()
  for day in 2..=4 {
    look = looks[day - 2]
    wasted = @take_up_to(day, match look {
      :skip | :count => 0
      :waste_one => 1
      :waste_all => 99
    })

    if look != :skip or (is_full and @units[day] > 0) { counts.push((day, @units[day], wasted)) }
  }

  if counts.is_empty() and not is_full { return }
  sent = counts.map(((day, units, wasted)) => counted(day, units, wasted))
  is_refused = counts.any(((day, units, _)) => units > 0 and @is_gone(day))
  expect post_check(@sku.name, sent, is_full).status() == if is_refused { 409 } else { 201 }
  if is_refused { return }

  for (day, _, wasted) in counts { @happenings.push(:recorded(:wasted(dated(day, wasted)))) }
  found = counts.map(((day, units, _)) => dated(day, units))
  if is_full {
    @happenings.push(:recorded(:fully_counted(FullCount { found })))
    @has_unrecorded_goods = false
  } else {
    for each in found { @happenings.push(:recorded(:counted(each))) }
  }

  for day in 2..=4 {
    if is_full or looks[day - 2] != :skip { @set_gone(day, @units[day] == 0) }
  }
}

data Receipt { number: Int, sold_at: Moment, lines: List<(Text, Int)> }

data ModelStore {
  products: List<ModelProduct>,  // By Sku.
  accounts: List<Account>,       // By Stocker.
  stockers: Map<AisleName, Stocker> = Map(),
  today: Int = 1,
  receipts: Int = 0,
  unsent: List<Receipt> = [],
}

fn ModelStore.open() -> ModelStore {
  var store = ModelStore {
    products: [
      ModelProduct { sku: :eggs, aisle: :dairy, cost_cents: 100 },
      ModelProduct { sku: :ham, aisle: :deli, cost_cents: 250 },
      ModelProduct { sku: :milk, aisle: :dairy, cost_cents: 100 },
    ],
    accounts: Stocker.all.map(stocker => add_account(stocker.name, :stocker)),
  }

  for each in store.products {
    _ = post_product(admin(), each.sku.name, each.aisle.name, each.cost_cents)
  }

  deliveries: List<(Sku, LaterDay)> = [
    (:eggs, 4),
    (:eggs, 3),
    (:ham, 3),
    (:ham, 4),
    (:milk, 2),
    (:milk, 3),
  ]
  for (sku, day) in deliveries { store.take_step(:deliver(sku, day, 3)) }
  store
}

fn ModelStore.check_out(edit self, skus: [Sku], day: LaterDay, wanted: Int) -> Receipt? {
  @receipts += 1
  var receipt = Receipt { number: @receipts, sold_at: quiet_moment(), lines: [] }
  for sku in skus {
    edit product = @products[Int(sku)]
    units = product.take_up_to(day, wanted)
    product.happenings.push(:sold(receipt.number, units))
    if units > 0 { receipt.lines.push((sku.name, units)) }
  }

  if receipt.lines.is_empty() { none } else { receipt }
}

fn ModelStore.take_step(edit self, step: Step) {
  match step {
    :deliver(sku, day, units) => {
      edit product = @products[Int(sku)]
      if product.is_retired {
        expect is_refused(post_record(sku.name, :deliveries, goods(day, units)), "retired")
        return
      }

      product.units[day] += units
      product.record(:deliveries, day, units, :delivered(dated(day, units)))
      if product.is_gone(day) { product.batches.push(ModelBatch { day }) }
      product.set_gone(day, false)
    }
    :deliver_unrecorded(sku, day) => {
      @products[Int(sku)].units[day] += 4
      @products[Int(sku)].has_unrecorded_goods = true
    }
    :buy(sku, day, wanted) => if @check_out([sku], day, wanted) is some(receipt) {
      sell("r{receipt.number}", sku.name, receipt.lines[0].1)
    }
    :buy_at_offline_till(sku, day, wanted) => if @check_out([sku], day, wanted) is some(receipt) {
      @unsent.push(receipt)
    }
    :buy_each_at_offline_till(day) => if @check_out(Sku.all, day, 2) is some(receipt) {
      @unsent.push(receipt)
    }
    :reconnect_till => while not @unsent.is_empty() {
      receipt = @unsent.swap_remove(0)  // They arrive neither in order nor in reverse.
      lines = receipt.lines.map(((sku, units)) => (sku[..], units))
      reply = post_sale(sale("r{receipt.number}", lines), receipt.sold_at)
      expect reply.json_at("untracked") == "[]"
    }
    :steal(sku, day) => _ = @products[Int(sku)].take_up_to(day, 1)
    :waste(sku, day, wanted) => {
      edit product = @products[Int(sku)]
      units = product.take_up_to(day, wanted)
      if units > 0 {
        product.record(:waste, day, units, :wasted(dated(day, units)))
      }
    }
    :give_back(sku, day) => {
      edit product = @products[Int(sku)]
      product.units[day] += 1
      product.record(:returns, day, 1, :returned(dated(day, 1)))
      product.set_gone(day, false)
    }
    :check(sku, looks, is_full) => @products[Int(sku)].check(looks, is_full)
    :next_day => {
      move_clock(24h)
      @today += 1
    }
    :change(sku, aisle, notice_days) => {
      edit product = @products[Int(sku)]
      (product.aisle, product.notice_days) = (aisle, notice_days)
      details = json.object().put("aisle", aisle.name).put("notice_days", notice_days).finish()
      expect admin().patch("/products/{sku}", details).status() == 200
    }
    :assign(aisle, wanted) => if wanted is some(stocker) {
      exists = @has_aisle(aisle)
      expect assign(aisle.name, @accounts[Int(stocker)].id) == if exists { 204 } else { 404 }
      if exists { @stockers[aisle] = stocker }
    } else if @stockers.swap_remove(aisle) is not none {
      expect admin().delete("/aisles/{aisle}/stocker").status() == 204
    }
    :retire(sku) => {
      expect is_retired(retire(sku.name))
      @products[Int(sku)].is_retired = true
    }
    :restore(sku) => {
      expect not is_retired(restore(sku.name))
      @products[Int(sku)].is_retired = false
    }
  }
}

fn ModelStore.has_aisle(self, aisle: AisleName) -> Bool {
  @products.any(product => product.aisle == aisle and not product.is_retired)
    or not @list_of(aisle).is_empty()
}

fn ModelStore.shelf_of(self, product: ModelProduct) -> Shelf {
  var stock = Shelf()
  for happening in product.happenings {
    match happening {
      :recorded(event) => stock.apply(event)
      :sold(number, units) => if not @unsent.any(each => each.number == number) {
        stock.sell(units)
      }
    }
  }

  stock
}

fn ModelStore.expect_stock(self, product: ModelProduct) {
  stock = @shelf_of(product)
  reply = admin().get("/products/{product.sku}/stock")
  expect limits_in(reply, "batches") == shown_limits(stock, possible_days(stock))
  expect reply.json_at("needs_full_count") == "{stock.needs_full_count}"

  listed = admin().get("/products/{product.sku}/batches")
  batches = product.batches.sorted_by(batch => batch.day).reversed()
  expect limits_in(listed, "items")
    == batches
      .map(batch => shown_limits(if batch.is_gone { Shelf() } else { stock }, [batch.day]))
      .join(" ")
  for i, batch in batches {
    expect (listed.json_at("items.{i}.confirmed_gone_at") != "null") == batch.is_gone
  }

  for day in 2..=4 {
    most = stock.limits(march_date(day)).most
    if product.is_gone(day) { expect most == 0 }
    if not product.has_unrecorded_goods { expect product.units[day] <= most }
  }
}

fn ModelStore.is_due(self, product: ModelProduct, day: Int) -> Bool {
  day - product.notice_days <= @today
}

fn ModelStore.list_of(self, aisle: AisleName) -> List<Text> {
  var items = List<(Int, Int, Text)>()  // They sort by waste, then first date, and then SKU.
  for product in @products {
    stock = @shelf_of(product)
    due = possible_days(stock).filter(day => @is_due(product, day))
    if product.aisle != aisle or (due.is_empty() and not stock.needs_full_count) { continue }

    limits = stock.limits_of(due.map(day => march_date(day)))
    cents = (limits.most - (limits.most - limits.least) / 3) * product.cost_cents
    text = "{product.sku} {shown_limits(stock, due)} {cents} {stock.needs_full_count}"
    items.push((-cents, possible_days(stock).first() else 99, text))
  }

  items.sorted().map(item => item.2)
}

fn items_in(reply: Reply, path: Str) -> List<Text> {
  List.filled_by(reply.int_at("{path}.size"), i => {
    field = "{path}.{i}"
    cents = reply.int_at("{field}.likely_waste_cents")
    limits = limits_in(reply, "{field}.batches")
    "{reply.text_at("{field}.sku")} {limits} {cents} {reply.json_at("{field}.needs_full_count")}"
  })
}

fn ModelStore.expect_lists(self) {
  var everyones_items = List<Text>()
  for stocker in Stocker.all {
    reply = @accounts[Int(stocker)].client.get("/checklist")
    aisles = AisleName.all.filter(aisle => {
      (@stockers.get(aisle) else stocker) == stocker and not @list_of(aisle).is_empty()
    })

    expect reply.int_at("aisles.size") == aisles.size
    for i, aisle in aisles {
      items = items_in(reply, "aisles.{i}.products")
      expect reply.text_at("aisles.{i}.aisle") == aisle.name and items == @list_of(aisle)
      expect aisle_names().contains(aisle.name)  // So a manager can see who has it.
      everyones_items.append(items)
    }
  }

  // Whatever the model makes of the limits, someone is sent to look for goods that are really due.
  for product in @products {
    for day in 2..=4 {
      if product.units[day] > 0 and @is_due(product, day) and not product.has_unrecorded_goods {
        expect everyones_items.any(
          item => item.starts_with(product.sku.name) and item.contains(" {day}:")
        )
      }
    }
  }
}

fn ModelStore.expect_catalog(self) {
  for wanted in [false, true] {
    skus = @products.filter(each => each.is_retired == wanted).map(each => each.sku.name)
    expect catalog("retired={wanted}") == skus.join(" ")
  }

  aisles = AisleName.all.filter(aisle => @has_aisle(aisle))
  expect aisle_names() == aisles.map(aisle => aisle.name).join(" ")
  for aisle in AisleName.all {
    reply = admin().get("/aisles/{aisle}/checklist")
    if aisles.has(aisle) {
      expect items_in(reply, "products") == @list_of(aisle)
    } else {
      expect reply.status() == 404
    }
  }
}

fn run_store(steps: [Step]) {
  with_server(() => {
    var store = ModelStore.open()
    for step in steps + [:reconnect_till] {
      store.take_step(step)
      store.expect_lists()
      store.expect_catalog()
    }

    for product in store.products { store.expect_stock(product) }
  })
}

test "a whole store's stock and lists agree with a plain model" (steps: Steps) {
  set_time_limit(5m)
  run_store(steps)
}

type FewSteps = List<Step> where it.size <= 8

// The test above seldom retires all of an aisle.
test "whatever follows retiring everything, just the aisles with something to check are shown" (
  steps: FewSteps,
) {
  set_time_limit(5m)
  run_store(
    Sku.all.map(sku => Step.retire(sku))
      + steps
      + AisleName.all.map(aisle => Step.assign(aisle, :bo))
  )
}

// Generated steps seldom put this much on one product.
test "late sales on both sides of checks, waste and a return agree with the model" {
  run_store([
    :assign(:dairy, :ann),
    :assign(:deli, :bo),
    :buy_each_at_offline_till(3),
    :deliver(:milk, 4, 4),
    :buy_at_offline_till(:milk, 2, 1),
    :check(:milk, [:waste_all, :count, :skip], false),
    :buy_at_offline_till(:milk, 4, 2),
    :next_day,
    :buy(:milk, 4, 1),
    :give_back(:milk, 2),
    :buy_at_offline_till(:ham, 4, 1),
    :waste(:ham, 3, 1),
    :reconnect_till,
    :buy(:milk, 3, 1),
    :change(:eggs, :deli, 2),
    :deliver_unrecorded(:ham, 2),
    :buy(:ham, 2, 4),
    :check(:eggs, [:skip, :waste_all, :waste_one], true),
    :deliver(:eggs, 3, 1),
    :assign(:deli, none),
  ])
}

// ## Any changes to a history
// The model keeps every record and sale, and works everything out again from the start.

// One of four times that were noted at the start. Without one, it happens as it's sent.
type Slot = Int where 0 <= it <= 3
type TwoDays = Int where 2 <= it <= 3  // Of March.
type Pick = Int where 0 <= it <= 7

// A check finds `units` if it `finds_some`, and otherwise wastes them.
data Body { day: TwoDays, units: Few, finds_some: Bool, is_full: Bool }
type Edit = add(Kind, Body, Slot?) | sell(Few, Slot?) | cancel(Pick) | correct(Pick, Body, Slot?)
type Edits = List<Edit> where it.size <= 16

data Kept {
  id: Int,
  time: Int,
  place: Int,
  kind: Kind,
  body: Body,
  is_cancelled: Bool = false,
  confirmed: List<TwoDays> = [],  // The days of the batches that it confirmed gone.
  emptied: List<TwoDays> = [],    // Those of them that nothing else is left of.
}

fn Body.json(self, kind: Kind) -> json.Writer {
  if kind != :checks { return goods(@day, @units) }
  if @finds_some {
    check_of([counted(@day, @units, wasted: 0)], @is_full)
  } else {
    check_of([counted(@day, 0, wasted: @units)], @is_full)
  }
}

fn Kept.events(self) -> List<Event> {
  sent = dated(@body.day, @body.units)
  found = if @body.finds_some { sent } else { dated(@body.day, 0) }
  count: Event = if @body.is_full {
    :fully_counted(FullCount { found: [found] })
  } else {
    :counted(found)
  }

  match @kind {
    :deliveries => [:delivered(sent)]
    :returns => [:returned(sent)]
    :waste => [:wasted(sent)]
    :checks => if @body.finds_some { [count] } else { [:wasted(sent), count] }
  }
}

fn Kept.finds(self, day: TwoDays) -> Bool {
  @kind == :checks and @body.day == day and @body.finds_some
}

fn Kept.finds_none(self, day: TwoDays) -> Bool {
  @kind == :checks and not @finds(day) and (@body.day == day or @body.is_full)
}

data Counted { delivered: Int = 0, returned: Int = 0, is_gone: Bool = false }
data Books { records: List<Kept> = [], sales: List<(Int, Few)> = [], batches: List<Text> = [] }

// The positions of the standing records, in the order that they happened.
fn Books.standing(self) -> List<Int> {
  List
    .filled_by(@records.size, i => i)
    .filter(i => not @records[i].is_cancelled)
    .sorted_by(i => (@records[i].time, @records[i].place))
}

// Returns false if a batch is counted after it was gone. A delivery of `lost_day` was cancelled.
fn Books.redo_batches(edit self, lost_day: TwoDays?) -> Bool {
  earlier = copy @records
  for edit record in @records { (record.confirmed, record.emptied) = ([], []) }
  @batches.clear()
  for day in 2..=3 {
    var batches = List<Counted>()
    for i in @standing() {
      edit record = @records[i]
      is_open = batches.last() is some(latest) and not latest.is_gone
      is_its_day = record.body.day == day
      if record.kind == :deliveries and is_its_day {
        if not is_open { batches.push(Counted {}) }
        batches[batches.size - 1].delivered += record.body.units
      } else if record.kind == :returns and is_its_day {
        last = batches.pop() else Counted {}
        batches.push(Counted {
          ..last,
          returned: last.returned + record.body.units,
          is_gone: false,
        })
      } else if record.finds(day) and not is_open {
        if not batches.is_empty() { return false }
        batches.push(Counted {})
      } else if record.finds_none(day) and is_open {
        batches[batches.size - 1].is_gone = true
        record.confirmed.push(day)
      } else if earlier[i].confirmed.has(day) {
        if batches.is_empty() or lost_day == day or earlier[i].emptied.has(day) {
          batches.push(Counted { is_gone: true })
          record.confirmed.push(day)
          record.emptied.push(day)
        }
      }
    }

    for batch in batches {
      @batches.insert(
        0,
        "{day}:{batch.delivered}+{batch.returned}" + if batch.is_gone { " gone" } else { "" },
      )
    }
  }

  true
}

// Returns the books once a record is cancelled, added or both, or none if gone wouldn't stay gone.
fn Books.changed(self, cancelled: Int?, added: Kept?) -> Books? {
  var next = copy self, lost_day: TwoDays? = none
  if added is some(new) { next.records.push(new) }
  if cancelled is some(i) {
    was = @records[i]
    next.records[i].is_cancelled = true
    if was.kind == :deliveries { lost_day = was.body.day }
    if not was.confirmed.is_empty() {
      new = try added
      is_in_place =
        new.time == was.time and next.standing().find(@records.size) == @standing().find(i)
      if not is_in_place or not was.confirmed.all(day => new.finds_none(day)) { return none }
      next.records[@records.size] = Kept { ..new, confirmed: was.confirmed, emptied: was.emptied }
    }
  }

  if next.redo_batches(lost_day) { next } else { none }
}

fn Books.sold_between(self, from: Int, until: Int?) -> shelf.Count {
  @sales.sum(((time, units)) => if from <= time < (until else 999) { units } else { 0 })
}

fn Books.expect_server_agrees(self) {
  standing = @standing().map(i => @records[i])
  var sold_after = Map<Int, Int>()
  var stock = Shelf().after_sale(@sold_between(0, standing.first()?.time))
  for i, record in standing {
    units = @sold_between(record.time, standing.get(i + 1)?.time)
    sold_after[record.id] = units
    stock = stock.after_events(record.events()).after_sale(units)
  }

  reply = admin().get("/products/milk/stock")
  expect limits_in(reply, "batches") == shown_limits(stock, possible_days(stock))
  expect reply.json_at("needs_full_count") == "{stock.needs_full_count}"
  expect tallies() == @batches.join(", ")

  history = history_of("milk")
  expect history.int_at("items.size") == @records.size + 1
  var total = history.int_at("items.{@records.size}.sold_after"), last_check = "null"
  for i, record in reverse @records.sorted_by(each => (each.time, each.place, each.id)).reversed() {
    expect history.int_at("items.{i}.id") == record.id
    expect history.json_at("items.{i}.events") == json.encode(record.events())
    expect (history.json_at("items.{i}.cancelled_at") != "null") == record.is_cancelled
    expect history.int_at("items.{i}.sold_after") == (sold_after.get(record.id) else 0)
    total += history.int_at("items.{i}.sold_after")
    if record.kind == :checks and not record.is_cancelled {
      last_check = history.json_at("items.{i}.at")
    }
  }

  expect total == @sold_between(0, none)
  list = admin().get("/aisles/dairy/checklist")
  is_listed = stock.needs_full_count or stock.total() > 0
  expect list.int_at("products.size") == if is_listed { 1 } else { 0 }
  if is_listed {
    expect list.json_at("products.0.last_checked_at") == last_check
  }
}

fn Books.take_reply(edit self, reply: Reply, cancelled: Int?, added: Kept?) {
  if cancelled is some(i) and @records[i].is_cancelled {
    expect is_refused(reply, "cancelled")
  } else if @changed(cancelled, added) is some(next) {
    self = next
    expect reply.status() == if added is none { 200 } else { 201 }
    if added is not none { @records[@records.size - 1].id = reply.int_at("record_id") }
  } else {
    expect is_refused(reply, "confirmed_gone")
  }
}

fn run_edits(edits: [Edit]) {
  with_milk(() => {
    _ = admin().patch("/products/milk", `{"notice_days":9}`)
    slots = List.filled_by(4, _ => quiet_moment())
    var books = Books {}
    for place, change in edits {
      now = slots.size + place
      match change {
        :add(kind, body, slot) => {
          reply = post_milk(kind, body.json(kind), slot.map(i => slots[i]))
          books.take_reply(reply, none, Kept { id: 0, time: slot else now, place, kind, body })
        }
        :sell(units, slot) => {
          sold_at = slot.map(i => slots[i]) else Clock.now() + 1m
          expect post_sale_at("r{place}", sold_at, units).json_at("untracked") == "[]"
          books.sales.push((slot else now, units))
        }
        :cancel(pick) => {
          i = pick % books.records.size
          books.take_reply(cancel(books.records[i].id), i, none)
        }
        :correct(pick, body, slot) => {
          i = pick % books.records.size
          was = books.records[i]
          reply = correct(was.id, body.json(was.kind), slot.map(at => slots[at]))
          (time, new_place) = if slot is some(at) {
            (Int(at), place)
          } else {
            (was.time, was.place)
          }

          books.take_reply(reply, i, Kept { id: 0, time, place: new_place, kind: was.kind, body })
        }
      }

      books.expect_server_agrees()
    }
  })
}

test "whatever is sent late, corrected or cancelled, it's as if what stands had come on time" (
  first: [(Kind, Body, Slot); 4],
  edits: Edits,
) {
  set_time_limit(10m)
  body = Body { day: 2, units: 4, finds_some: false, is_full: false }
  start: List<Edit> = [:add(:deliveries, body, 0), :add(:checks, body, 2)]
  run_edits(start + first.map(((kind, each, slot)) => Edit.add(kind, each, slot)) + edits)
}
