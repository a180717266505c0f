// Deliveries, and the batches that they begin.
import json
import keys
import tasks
import server/scenarios { kill, start }
import ./helpers/replies { batches_of, limits_in, stock_of }
import ./helpers/requests { add_account, admin, deliver, goods, post_milk, post_record }
import ./helpers/scenes { fake_keys, march, with_milk }

with scenarios, Keys, keys.KeyChecks = fake_keys()

test "deliveries with the same date are one batch, which outlasts a restart" {
  with_milk(() => {
    for (day, units) in [(5, 10), (3, 6), (5, 2)] { deliver("milk", day, units) }
    kill()
    start([])
    expect stock_of("milk") == "3:6-6 5:12-12" and batches_of("milk") == "5:12-12 3:6-6"
    expect admin().get("/products/milk/batches").int_at("items.0.delivered") == 12
  })
}

test "a delivery needs a receiver, a product, a real date and whole units" {
  with_milk(() => {
    (ann, rae) = (add_account("ann", :stocker).client, add_account("rae", :receiver).client)
    expect post_milk(:deliveries, goods(3, 1), by: ann).status() == 403
    expect post_record("ham", :deliveries, goods(3, 1), by: rae).status() == 404
    for body in [
      goods(32, 1),
      goods(3, 0),
      goods(3, 100_001),
      json.object().put("date", march(3)).put("units", 1.5),
    ] {
      expect post_milk(:deliveries, body, by: rae).status() == 400
    }

    expect limits_in(post_milk(:deliveries, goods(3, 1), by: rae), "batches") == "3:1-1"
  })
}

test "deliveries that are recorded at once all count" {
  with_milk(() => {
    _ = tasks.map_index(4, i => deliver("milk", 3 + i % 2, 5))
    expect stock_of("milk") == "3:10-10 4:10-10"
  })
}

// This runs many times, and loses a different reply each time.
test "a delivery that's retried under its key counts once" {
  with_milk(() => {
    client = admin().with_header("idempotency-key", "k")
    _ = simulate(only: [:lost_reply], () => post_milk(:deliveries, goods(3, 5), by: client))
    expect post_milk(:deliveries, goods(3, 5), by: client).status() == 201
    expect stock_of("milk") == "3:5-5"
  })
}
