// Taking a record back.
import json
import keys
import server/scenarios
import ../access { Role }
import ./helpers/replies {
  batches_of, history_of, is_refused, limits_in, needs_full_count, sold_after_each, stock_of,
  tallies,
}
import ./helpers/requests {
  Account, Kind, add_account, admin, book, cancel, check_of, counted, deliver, goods, post_check,
  post_milk, post_sale_at, sell,
}
import ./helpers/scenes {
  add_empty_checks, fake_keys, is_allowed, next_week, quiet_moment, today, with_eggs_and_milk,
  with_milk,
}

with scenarios, Keys, keys.KeyChecks = fake_keys()

test "only a manager or its author cancels a record, and the history keeps it" {
  with_milk(() => {
    rae = add_account("rae", :receiver)
    ids = [1, 2].map(_ => book(:deliveries, goods(today, 10), by: rae.client))
    at = quiet_moment()
    _ = post_check("milk", [counted(today, 20)])
    history = history_of("milk").body
    expect is_refused(post_milk(:checks, check_of([counted(today, 0)]), at), "confirmed_gone")
    for role in [Role.stocker, Role.receiver, Role.till] {
      expect cancel(ids[1], add_account(role.name, role).client).status() == 403
    }

    expect history_of("milk").body == history
    by = each(rae, Account { id: access.admin_id, client: admin() })
    reply = cancel(ids[1], by.client)
    expect reply.status() == 200 and limits_in(reply, "batches") == "1:20-20"
    expect tallies() == "1:10+0" and needs_full_count("milk")

    kept = history_of("milk")
    expect kept.int_at("items.1.id") == ids[1] and kept.int_at("items.1.account_id") == rae.id
    expect kept.int_at("items.1.cancelled_by") == by.id
      and kept.json_at("items.1.cancelled_at") != "null"
    expect kept.json_at("items.2.cancelled_by") == "null"
      and kept.json_at("items.2.cancelled_at") == "null"
    expect is_refused(cancel(ids[1]), "cancelled")
    expect not is_allowed("delete from {access.entries()} where id = {ids[1]}")
  })
}

test "only one of the product's own records can be cancelled" {
  with_eggs_and_milk(() => {
    (of_eggs, added) =
      (history_of("eggs").int_at("items.0.id"), history_of("milk").int_at("items.0.id"))
    for id in [of_eggs, added, 99, -1] { expect cancel(id).status() == 404 }
  })
}

test "a cancellation that's retried under its key is answered again, and keeps the later sales" {
  with_milk(() => {
    deliver("milk", today, 10)
    id = book(:deliveries, goods(next_week, 10))
    sell("r1", "milk", 4)
    client = admin().with_header("idempotency-key", "k")
    _ = simulate(only: [:lost_reply], () => cancel(id, client))
    expect cancel(id, client).status() == 200
    expect batches_of("milk") == "1:6-6" and sold_after_each() == [0, 4, 0]
  })
}

test "a batch stays gone without its deliveries, and so does the check that confirmed it" {
  with_milk(() => {
    none_left = check_of([counted(today, 0)])
    rounds = [1, 2].map(_ => (book(:deliveries, goods(today, 10)), book(:checks, none_left)))
    expect cancel(book(:checks, none_left)).status() == 200  // It confirmed nothing.
    for (delivery, _) in each(rounds[..], rounds.reversed()) {
      expect cancel(delivery).status() == 200
    }

    expect tallies() == "1:0+0 gone, 1:0+0 gone"
    for (_, check) in rounds { expect is_refused(cancel(check), "confirmed_gone") }
    expect is_refused(post_check("milk", [counted(today, 1)]), "confirmed_gone")
  })
}

test "goods that were counted after a batch was gone keep the record that brought them" {
  with_milk(() => {
    deliver("milk", today, 10)
    _ = post_check("milk", [counted(today, 0)])
    id = book(each(Kind.deliveries, Kind.returns), goods(today, 2))
    check = book(:checks, check_of([counted(today, 2)]))
    expect is_refused(cancel(id), "confirmed_gone") and stock_of("milk") == "1:2-2"
    expect cancel(check).status() == 200 and cancel(id).status() == 200
    expect tallies() == "1:10+0 gone" and stock_of("milk") == ""
  })
}

test "a check can be cancelled once an earlier one has confirmed its batch gone instead" {
  with_milk(() => {
    deliver("milk", today, 10)
    at = quiet_moment()
    later = book(:checks, check_of([counted(today, 0)]))
    earlier = book(:checks, check_of([counted(today, 0)]), at)
    expect is_refused(cancel(earlier), "confirmed_gone") and cancel(later).status() == 200
    expect tallies() == "1:10+0 gone"
    expect admin().get("/products/milk/batches").json_at("items.0.confirmed_gone_at")
      == json.encode(at)
  })
}

test "a change is too late once more than 1,000 standing records follow it" {
  with_milk(() => {
    delivery = book(:deliveries, goods(next_week, 50))
    at = quiet_moment()
    add_empty_checks("milk", 999)
    last = book(:checks, check_of([counted(20, 0)]))
    expect limits_in(post_milk(:waste, goods(next_week, 1), at), "batches") == "8:49-49"
    expect is_refused(cancel(delivery), "too_late")

    one_more = book(:checks, check_of([counted(20, 0)]))
    expect is_refused(post_milk(:waste, goods(next_week, 1), at), "too_late")
    expect post_sale_at("r1", at, 1).json_at("untracked") == "[0]"
    expect cancel(one_more).status() == 200
    expect post_sale_at("r2", at, 1).json_at("untracked") == "[]"

    expect cancel(last).status() == 200 and cancel(delivery).status() == 200
    expect stock_of("milk") == "" and needs_full_count("milk")
  })
}
