// Reading a product's history.
import keys
import server/scenarios
import ./helpers/replies { history_of }
import ./helpers/requests { admin, book, correct, goods }
import ./helpers/scenes { fake_keys, quiet_moment, today, with_milk }

with scenarios, Keys, keys.KeyChecks = fake_keys()

test "a record's reply has its id in the history, and so does a repeat's" {
  with_milk(() => {
    client = admin().with_header("idempotency-key", "k")
    ids = [1, 2].map(_ => book(:deliveries, goods(3, 5), by: client))
    history = history_of("milk")
    expect history.int_at("items.size") == 2 and ids.all(id => id == history.int_at("items.0.id"))
    expect history.text_at("items.0.received_at") == history.text_at("items.0.at")
  })
}

test "the history's pages miss nothing that has the same time" {
  with_milk(() => {
    at = quiet_moment()
    ids = [1, 2].map(units => book(:deliveries, goods(today, units), at))
    correction = correct(ids[0], goods(today, 3)).int_at("record_id")
    var after = ""
    for id in [ids[1], correction, ids[0]] {
      page = admin().get("/products/milk/history?limit=1&after={after}")
      expect page.int_at("items.0.id") == id
      after = page.text_at("next")
    }
  })
}
