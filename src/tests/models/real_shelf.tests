// This test knows what's really on one product's shelf, and tells the server only what a store
// would.
import json
import keys
import server/scenarios
import ../helpers/model_shelves { Few }
import ../helpers/replies { dairy_list, needs_full_count }
import ../helpers/requests { admin, counted, deliver, goods, post_check, post_milk, post_sale_at }
import ../helpers/scenes { fake_keys, quiet_moment, with_milk }

with scenarios, Keys, keys.KeyChecks = fake_keys()

type Day = Int where 1 <= it <= 3  // Of March.

type Action =
  | deliver(Day, Few)
  | buy(Day, Few)
  | buy_at_offline_till(Day, Few)
  | reconnect_till
  | steal(Day)
  | waste(Day, Few)
  | give_back(Day)
  | count(Day)
  | count_all
  | waste_and_count(Day, Few, Day)

type Actions = List<Action> where it.size <= 14

// A check can only find too few if it follows a loss that the server doesn't know of.
type Note = theft | unsent_sale | check

data Store {
  units: [Int; 4] = [0; 4],  // By day of March.
  unsent: List<(Moment, Int)> = [],
  receipts: Int = 0,
  has_thief: Bool = false,
  since_full_check: List<Note> = [],
}

fn Store.has_checked_after_a_loss(self) -> Bool {
  first_loss = @since_full_check.find_where(note => note != :check) else return false
  @since_full_check[first_loss..].has(:check)
}

fn Store.take_up_to(edit self, day: Day, wanted: Int) -> Int {
  taken = min(wanted, @units[day])
  @units[day] -= taken
  taken
}

fn Store.send_sale(edit self, sold_at: Moment, units: Int) {
  @receipts += 1
  if units > 0 {
    expect post_sale_at("r{@receipts}", sold_at, units).status() == 200
  }
}

fn Store.act(edit self, action: Action) {
  match action {
    :deliver(day, units) => {
      @units[day] += units
      deliver("milk", day, units)
    }
    :buy(day, wanted) => {
      units = @take_up_to(day, wanted)
      @send_sale(quiet_moment(), units)
    }
    :buy_at_offline_till(day, wanted) => {
      units = @take_up_to(day, wanted)
      @unsent.push((quiet_moment(), units))
      if units > 0 { @since_full_check.push(:unsent_sale) }
    }
    :reconnect_till => {
      while @unsent.pop() is some((sold_at, units)) { @send_sale(sold_at, units) }
      @since_full_check.retain(note => note != :unsent_sale)
    }
    :steal(day) => if @take_up_to(day, 1) == 1 {
      @has_thief = true
      @since_full_check.push(:theft)
    }
    :waste(day, wanted) => {
      units = @take_up_to(day, wanted)
      if units > 0 { expect post_milk(:waste, goods(day, units)).status() == 201 }
    }
    :give_back(day) => {
      @units[day] += 1
      expect post_milk(:returns, goods(day, 1)).status() == 201
    }
    :count(day) => {
      expect post_check("milk", [counted(day, @units[day])]).status() == 201
      @since_full_check.push(:check)
    }
    :waste_and_count(day, wanted, other) => {
      wasted = @take_up_to(day, wanted)
      var counts: List<json.Writer> = [counted(day, @units[day], wasted)]
      if other != day { counts.insert(0, counted(other, @units[other], 0)) }
      expect post_check("milk", counts).status() == 201
      @since_full_check.push(:check)
    }
    :count_all => {
      counts = [1, 2, 3].filter(day => @units[day] > 0).map(day => counted(day, @units[day]))
      expect post_check("milk", counts, is_full: true).status() == 201
      @since_full_check.clear()
    }
  }
}

// `gone` has the batches that were confirmed gone, and haven't had a return since.
fn Store.expect_records_fit(self, edit gone: Set<Int>, action: Action) {
  batches = admin().get("/products/milk/batches")
  var least = [0; 4], most = [0; 4]
  for i in 0..batches.int_at("items.size") {
    id = batches.int_at("items.{i}.id")
    day = batches.text_at("items.{i}.date").last_bytes(2).to_int() else panic("it's a date")
    is_gone = batches.json_at("items.{i}.confirmed_gone_at") != "null"
    if action == :give_back(day) { _ = gone.swap_remove(id) }
    is_in_check = action is :waste_and_count(one, _, other) and (day == one or day == other)
    if action == :count(day) or action == :count_all or is_in_check {
      if @units[day] == 0 { gone.add(id) }
    }

    if is_gone { gone.add(id) }
    if gone.has(id) { expect is_gone and batches.int_at("items.{i}.most") == 0 }
    least[day] += batches.int_at("items.{i}.least")
    most[day] += batches.int_at("items.{i}.most")
  }

  list = dairy_list()
  for day in 1..=3 {
    expect least[day] <= most[day] and @units[day] <= most[day]
    if @unsent.is_empty() and not @has_thief { expect least[day] <= @units[day] }
    expect list.contains(" {day}:") == (day <= 2 and most[day] > 0)  // Today is the 1st.
  }

  if not @has_checked_after_a_loss() { expect not needs_full_count("milk") }
}

test "the limits hold what's really there, and what's due is listed" (actions: Actions) {
  set_time_limit(5m)
  with_milk(() => {
    var store = Store {}, gone = Set<Int>()
    start_of_day: List<Action> = [:deliver(1, 4), :deliver(2, 4)]
    for action in start_of_day + actions + [:reconnect_till] {
      store.act(action)
      store.expect_records_fit(edit gone, action)
    }
  })
}
