// Any mix of late records, late sales, corrections and cancellations. The model keeps every record
// and sale, and works everything out again from the start.
import json
import keys
import server/scenarios { Reply }
import ../../shelf { Event, FullCount, Shelf }
import ../helpers/model_shelves { Few, dated, possible_days, shown_limits }
import ../helpers/replies { history_of, is_refused, limits_in, tallies }
import ../helpers/requests {
  Kind, admin, cancel, check_of, correct, counted, goods, post_milk, post_sale_at, sell,
}
import ../helpers/scenes { fake_keys, quiet_moment, with_milk }

with scenarios, Keys, keys.KeyChecks = fake_keys()

// One of four times that were noted at the start. Without one, it happens as it's sent.
type Slot = Int where 0 <= it <= 3
type TwoDays = Int where 2 <= it <= 3  // Of March.
type Pick = Int where 0 <= it <= 7

// A check finds `units` if it `finds_some`, and otherwise wastes them.
data Body { day: TwoDays, units: Few, finds_some: Bool, is_full: Bool }
type Edit = add(Kind, Body, Slot?) | sell(Few, Slot?) | cancel(Pick) | correct(Pick, Body, Slot?)
type Edits = List<Edit> where it.size <= 16

data Kept {
  id: Int,
  time: Int,
  place: Int,
  kind: Kind,
  body: Body,
  is_cancelled: Bool = false,
  confirmed: List<TwoDays> = [],  // The days of the batches that it confirmed gone.
  emptied: List<TwoDays> = [],    // Those of them that nothing else is left of.
}

fn Body.json(self, kind: Kind) -> json.Writer {
  if kind != :checks { return goods(@day, @units) }
  if @finds_some {
    check_of([counted(@day, @units, wasted: 0)], @is_full)
  } else {
    check_of([counted(@day, 0, wasted: @units)], @is_full)
  }
}

fn Kept.events(self) -> List<Event> {
  sent = dated(@body.day, @body.units)
  found = if @body.finds_some { sent } else { dated(@body.day, 0) }
  count: Event = if @body.is_full {
    :fully_counted(FullCount { found: [found] })
  } else {
    :counted(found)
  }

  match @kind {
    :deliveries => [:delivered(sent)]
    :returns => [:returned(sent)]
    :waste => [:wasted(sent)]
    :checks => if @body.finds_some { [count] } else { [:wasted(sent), count] }
  }
}

fn Kept.finds(self, day: TwoDays) -> Bool {
  @kind == :checks and @body.day == day and @body.finds_some
}

fn Kept.finds_none(self, day: TwoDays) -> Bool {
  @kind == :checks and not @finds(day) and (@body.day == day or @body.is_full)
}

data Counted { delivered: Int = 0, returned: Int = 0, is_gone: Bool = false }
data Books { records: List<Kept> = [], sales: List<(Int, Few)> = [], batches: List<Text> = [] }

// The positions of the standing records, in the order that they happened.
fn Books.standing(self) -> List<Int> {
  List
    .filled_by(@records.size, i => i)
    .filter(i => not @records[i].is_cancelled)
    .sorted_by(i => (@records[i].time, @records[i].place))
}

// Returns false if a batch is counted after it was gone. A delivery of `lost_day` was cancelled.
fn Books.redo_batches(edit self, lost_day: TwoDays?) -> Bool {
  earlier = copy @records
  for edit record in @records { (record.confirmed, record.emptied) = ([], []) }
  @batches.clear()
  for day in 2..=3 {
    var batches = List<Counted>()
    for i in @standing() {
      edit record = @records[i]
      is_open = batches.last() is some(latest) and not latest.is_gone
      is_its_day = record.body.day == day
      if record.kind == :deliveries and is_its_day {
        if not is_open { batches.push(Counted {}) }
        batches[batches.size - 1].delivered += record.body.units
      } else if record.kind == :returns and is_its_day {
        last = batches.pop() else Counted {}
        batches.push(Counted {
          ..last,
          returned: last.returned + record.body.units,
          is_gone: false,
        })
      } else if record.finds(day) and not is_open {
        if not batches.is_empty() { return false }
        batches.push(Counted {})
      } else if record.finds_none(day) and is_open {
        batches[batches.size - 1].is_gone = true
        record.confirmed.push(day)
      } else if earlier[i].confirmed.has(day) {
        if batches.is_empty() or lost_day == day or earlier[i].emptied.has(day) {
          batches.push(Counted { is_gone: true })
          record.confirmed.push(day)
          record.emptied.push(day)
        }
      }
    }

    for batch in batches {
      @batches.insert(
        0,
        "{day}:{batch.delivered}+{batch.returned}" + if batch.is_gone { " gone" } else { "" },
      )
    }
  }

  true
}

// Returns the books once a record is cancelled, added or both, or none if gone wouldn't stay gone.
fn Books.changed(self, cancelled: Int?, added: Kept?) -> Books? {
  var next = copy self, lost_day: TwoDays? = none
  if added is some(new) { next.records.push(new) }
  if cancelled is some(i) {
    was = @records[i]
    next.records[i].is_cancelled = true
    if was.kind == :deliveries { lost_day = was.body.day }
    if not was.confirmed.is_empty() {
      new = try added
      is_in_place =
        new.time == was.time and next.standing().find(@records.size) == @standing().find(i)
      if not is_in_place or not was.confirmed.all(day => new.finds_none(day)) { return none }
      next.records[@records.size] = Kept { ..new, confirmed: was.confirmed, emptied: was.emptied }
    }
  }

  if next.redo_batches(lost_day) { next } else { none }
}

fn Books.sold_between(self, from: Int, until: Int?) -> shelf.Count {
  @sales.sum(((time, units)) => if from <= time < (until else 999) { units } else { 0 })
}

fn Books.expect_server_agrees(self) {
  standing = @standing().map(i => @records[i])
  var sold_after = Map<Int, Int>()
  var stock = Shelf().after_sale(@sold_between(0, standing.first()?.time))
  for i, record in standing {
    units = @sold_between(record.time, standing.get(i + 1)?.time)
    sold_after[record.id] = units
    stock = stock.after_events(record.events()).after_sale(units)
  }

  reply = admin().get("/products/milk/stock")
  expect limits_in(reply, "batches") == shown_limits(stock, possible_days(stock))
  expect reply.json_at("needs_full_count") == "{stock.needs_full_count}"
  expect tallies() == @batches.join(", ")

  history = history_of("milk")
  expect history.int_at("items.size") == @records.size + 1
  var total = history.int_at("items.{@records.size}.sold_after"), last_check = "null"
  for i, record in reverse @records.sorted_by(each => (each.time, each.place, each.id)).reversed() {
    expect history.int_at("items.{i}.id") == record.id
    expect history.json_at("items.{i}.events") == json.encode(record.events())
    expect (history.json_at("items.{i}.cancelled_at") != "null") == record.is_cancelled
    expect history.int_at("items.{i}.sold_after") == (sold_after.get(record.id) else 0)
    total += history.int_at("items.{i}.sold_after")
    if record.kind == :checks and not record.is_cancelled {
      last_check = history.json_at("items.{i}.at")
    }
  }

  expect total == @sold_between(0, none)
  list = admin().get("/aisles/dairy/checklist")
  is_listed = stock.needs_full_count or stock.total() > 0
  expect list.int_at("products.size") == if is_listed { 1 } else { 0 }
  if is_listed {
    expect list.json_at("products.0.last_checked_at") == last_check
  }
}

fn Books.take_reply(edit self, reply: Reply, cancelled: Int?, added: Kept?) {
  if cancelled is some(i) and @records[i].is_cancelled {
    expect is_refused(reply, "cancelled")
  } else if @changed(cancelled, added) is some(next) {
    self = next
    expect reply.status() == if added is none { 200 } else { 201 }
    if added is not none { @records[@records.size - 1].id = reply.int_at("record_id") }
  } else {
    expect is_refused(reply, "confirmed_gone")
  }
}

fn run_edits(edits: [Edit]) {
  with_milk(() => {
    _ = admin().patch("/products/milk", `{"notice_days":9}`)
    slots = List.filled_by(4, _ => quiet_moment())
    var books = Books {}
    for place, change in edits {
      now = slots.size + place
      match change {
        :add(kind, body, slot) => {
          reply = post_milk(kind, body.json(kind), slot.map(i => slots[i]))
          books.take_reply(reply, none, Kept { id: 0, time: slot else now, place, kind, body })
        }
        :sell(units, slot) => {
          sold_at = slot.map(i => slots[i]) else Clock.now() + 1m
          expect post_sale_at("r{place}", sold_at, units).json_at("untracked") == "[]"
          books.sales.push((slot else now, units))
        }
        :cancel(pick) => {
          i = pick % books.records.size
          books.take_reply(cancel(books.records[i].id), i, none)
        }
        :correct(pick, body, slot) => {
          i = pick % books.records.size
          was = books.records[i]
          reply = correct(was.id, body.json(was.kind), slot.map(at => slots[at]))
          (time, new_place) = if slot is some(at) {
            (Int(at), place)
          } else {
            (was.time, was.place)
          }

          books.take_reply(reply, i, Kept { id: 0, time, place: new_place, kind: was.kind, body })
        }
      }

      books.expect_server_agrees()
    }
  })
}

test "whatever is sent late, corrected or cancelled, it's as if what stands had come on time" (
  first: [(Kind, Body, Slot); 4],
  edits: Edits,
) {
  set_time_limit(10m)
  body = Body { day: 2, units: 4, finds_some: false, is_full: false }
  start: List<Edit> = [:add(:deliveries, body, 0), :add(:checks, body, 2)]
  run_edits(start + first.map(((kind, each, slot)) => Edit.add(kind, each, slot)) + edits)
}
