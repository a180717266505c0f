// A sale or a record counts from when it reached the server, whatever it then waits for.
import keys
import tasks
import server/db
import server/scenarios { TestClient, becomes_true, host, main_host }
import server/test_db
import ../access
import ../shelf { Event, FullCount, Shelf }
import ./helpers/locks { during_a_queue, hold_lock, while_locked }
import ./helpers/model_shelves { dated, possible_days, shown_limits }
import ./helpers/replies { dairy_list, history_of, moment_in, needs_full_count, stock_of }
import ./helpers/requests {
  Kind, add_account, admin, book, check_of, counted, deliver, goods, post_check, post_milk,
  post_product, post_record, post_sale, post_sale_at, sale, sample_of, sell,
}
import ./helpers/scenes { fake_keys, next_week, today, with_eggs_and_milk, with_milk }

with scenarios, Keys, keys.KeyChecks = fake_keys()

// What a client says of when something happened.
type ClientClock = unsent | accurate | fast

fn ClientClock.read(self) -> Moment? {
  match self {
    :unsent => none
    :accurate => Clock.now()
    :fast => Clock.now() + 4m
  }
}

// ## Waiting for a lock

test "a sale that waits isn't taken off a count that came after it" {
  with_eggs_and_milk(() => {
    deliver("milk", 1, 2)
    while_locked(
      "eggs",
      () => {
        expect post_sale(sale("r1", [("eggs", 1), ("milk", 1)])).status() == 200
      },
      () => { expect post_check("milk", [counted(1, 1)]).status() == 201 },
    )
    expect dairy_list() == "milk 1:1-1"
  })
}

test "a count that waits isn't taken to include a sale that came after it" {
  with_milk(() => {
    for day in [1, 20] { deliver("milk", day, 10) }
    sell("r1", "milk", 10)
    while_locked(
      "milk",
      () => { expect post_check("milk", [counted(20, 9)]).status() == 201 },
      () => { expect post_sale_at("r2", Clock.now(), 1).status() == 200 },
    )
    expect dairy_list() == "milk 1:0-1"
  })
}

fn sell_eggs_and_milk(clock: ClientClock) {
  expect post_sale(sale("both", [("eggs", 1), ("milk", 2)]), clock.read()).status() == 200
}

test "a sale and an employee's record count in the order that they came, whichever has to wait" {
  set_time_limit(5m)
  with_eggs_and_milk(() => {
    var model = Shelf()
    for day in [2, 3] {
      deliver("milk", day, 4)
      model.apply(:delivered(dated(day, 4)))
    }

    (kind, body, event) = each(
      (Kind.deliveries, goods(4, 2), Event.delivered(dated(4, 2))),
      (Kind.returns, goods(2, 2), Event.returned(dated(2, 2))),
      (Kind.waste, goods(2, 3), Event.wasted(dated(2, 3))),
      (Kind.checks, check_of([counted(3, 3)]), Event.counted(dated(3, 3))),
      (
        Kind.checks,
        check_of([counted(2, 3), counted(3, 3)], is_full: true),
        Event.fully_counted(FullCount { found: [dated(2, 3), dated(3, 3)] }),
      ),
    )
    (clock, locked) = (each(ClientClock.all), each("eggs", "milk"))
    is_sale_first = each(false, true)
    if is_sale_first {
      while_locked(locked, () => sell_eggs_and_milk(clock), () => { _ = book(kind, body) })
      model = model.after_sale(2).after_events([event])
    } else {
      while_locked(locked, () => { _ = book(kind, body) }, () => sell_eggs_and_milk(clock))
      model = model.after_events([event]).after_sale(2)
    }

    sold_since = admin().get("/products/milk/history").int_at("items.0.sold_after")
    expect sold_since == if is_sale_first { 0 } else { 2 }
    expect stock_of("milk") == shown_limits(model, possible_days(model))
  })
}

// ## A queue of tills

test "a delivery behind a queue of tills counts before a later sale" {
  with_eggs_and_milk(() => {
    deliver("milk", today, 10)
    during_a_queue(
      each(20, 100),
      () => deliver("milk", next_week, 10),
      () => {
        sold_at = Clock.now()
        expect post_sale_at("r1", sold_at, 10).status() == 200
        expect becomes_true(5s, () => history_of("milk").int_at("items.size") == 3)
        expect moment_in(history_of("milk"), "items.0.received_at") < sold_at
      },
    )

    expect stock_of("milk") == "1:0-10 8:0-10" and dairy_list().contains("milk 1:0-10")
  })
}

test "a count behind a queue of tills counts before a later sale" {
  with_eggs_and_milk(() => {
    for day in [today, next_week] { deliver("milk", day, 10) }
    sell("r1", "milk", 10)
    during_a_queue(
      20,
      () => {
        expect post_check("milk", [counted(next_week, 9)]).status() == 201
      },
      () => { expect post_sale_at("r2", Clock.now(), 1).status() == 200 },
    )
    expect stock_of("milk") == "1:0-1 8:8-9" and not needs_full_count("milk")
    expect dairy_list().contains("milk 1:0-1")
  })
}

test "a sale behind a queue of tills counts before a later count, on either copy of the server" {
  with_eggs_and_milk(() => {
    main_host().start_service("PORT=9000")
    deliver("milk", today, 2)
    stocker = admin().with_port(each(8090, 9000))
    during_a_queue(
      20,
      () => sell("r1", "milk", 1),
      () => {
        expect post_milk(:checks, check_of([counted(today, 1)]), by: stocker).status() == 201
      },
    )

    expect stock_of("milk") == "1:1-1" and not needs_full_count("milk")
    expect dairy_list().contains("milk 1:1-1")
  })
}

test "a product that's added behind a queue of tills takes records from when it reached the server" {
  with_eggs_and_milk(() => {
    during_a_queue(20, () => { expect post_product(admin(), "ham").status() == 201 }, () => {})
    added_at = moment_in(history_of("ham"), "items.0.at")
    expect added_at < Clock.now() - 1s
    expect post_record("ham", :deliveries, goods(today, 1), added_at).status() == 201
  })
}

// ## Any wait

// Each place where a request can wait. Enough tills waiting for eggs take every connection.
type Holdup = sign_in | connection | lock

// Holds up milk's requests until two seconds from now.
fn hold_up(holdup: Holdup) {
  match holdup {
    :sign_in => hold_lock("eggs", stops_sign_in: true)
    :lock => hold_lock("milk")
    :connection => tasks.each_index(21, i => {
      if i == 0 { return hold_lock("eggs") }
      _ = tasks.sleep(100ms)
      sell("queued {i}", "eggs", 1)
    })
  }
}

type Errand = sale | record(Kind, is_full: Bool)
data Request { errand: Errand, clock: ClientClock, is_on_second_copy: Bool }
type Burst = List<Request> where 1 <= it.size <= 6
type ClockError = Int where -30 <= it <= 30  // In seconds.

fn Request.send(self, client: TestClient, number: Int) {
  by = if @is_on_second_copy { client.with_host("copy") } else { client }
  match @errand {
    :sale => expect post_sale(sale("r{number}", [("milk", 1)]), @clock.read(), by).status() == 200
    :record(kind, is_full) => _ = book(kind, sample_of(kind, is_full), @clock.read(), by)
  }
}

test "whatever a record or a sale waits for, it counts from when it reached the server" (
  holdup: Holdup,
  burst: Burst,
  second_copy_clock: ClockError,
) {
  set_time_limit(5m)
  with_eggs_and_milk(() => {
    host("copy").start_service(
      "HOST=0.0.0.0 HOSTS=copy PORT=8090 DATABASE_URL={test_db.url.replace("127.0.0.1", "server")}"
    )
    host("copy").move_clock(1s * second_copy_clock)
    client = add_account("mia", :manager).client
    (_, sent_at) = tasks.all(
      () => hold_up(holdup),
      () => tasks.map_index(burst.size, i => {
        _ = tasks.sleep(250ms * (i + 1))
        at = Clock.now()
        burst[i].send(client, i)
        at
      }),
    )

    var times = List<(Moment, Moment)>()  // When each counts from, and when it was received.
    history = history_of("milk")
    for i in 0..history.int_at("items.size") - 1 {
      times.push((moment_in(history, "items.{i}.at"), moment_in(history, "items.{i}.received_at")))
    }

    with db.Pool = db.new_pool(), db.Db = test_db.of_scene() {
      sales = db.all<Moment>("select at from {access.sales()} where product_id = 2")
      times.append(sales.map(at => (at, at)))
    }

    expect times.size == burst.size
    for i, (at, received_at) in times.sorted() {
      expect sent_at[i] <= at <= received_at < sent_at[i] + 50ms
    }
  })
}
