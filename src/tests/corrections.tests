// Replacing a record with another of the same kind.
import json
import keys
import tasks
import server/scenarios
import ../access
import ./helpers/replies {
  batches_of, dairy_list, history_of, is_refused, last_checked_at, limits_in, needs_full_count,
  sold_after_each, stock_of, tallies,
}
import ./helpers/requests {
  Kind, add_account, admin, book, cancel, check_of, correct, counted, deliver, goods, post_check,
  post_milk, post_sale, post_sale_at, sale, sell,
}
import ./helpers/scenes {
  add_empty_checks, fake_keys, march, next_week, quiet_moment, today, with_milk,
  with_old_and_fresh_milk,
}

with scenarios, Keys, keys.KeyChecks = fake_keys()

test "a delivery's date is corrected, and the history has both" {
  with_milk(() => {
    wrong = book(:deliveries, goods(31, 10))
    sell("r1", "milk", 4)
    reply = correct(wrong, goods(today, 10))
    expect reply.status() == 201 and limits_in(reply, "batches") == "1:6-6"
    expect dairy_list() == "milk 1:6-6" and tallies() == "1:10+0"

    history = history_of("milk")
    expect history.int_at("items.0.id") == reply.int_at("record_id")
    expect history.text_at("items.0.at") == history.text_at("items.1.at")
    expect history.text_at("items.0.received_at") != history.text_at("items.1.received_at")
    expect history.int_at("items.0.replaces") == wrong
      and history.json_at("items.1.replaces") == "null"
    expect history.json_at("items.1.cancelled_at") == history.json_at("items.0.received_at")
    expect history.int_at("items.1.cancelled_by") == access.admin_id
    expect history.text_at("items.1.events.0.date") == march(31) and sold_after_each() == [0, 0, 4]
    expect is_refused(cancel(wrong), "cancelled")
    expect is_refused(correct(wrong, goods(today, 10)), "cancelled")
  })
}

test "a mistyped count is corrected, and the correction is cancelled" {
  with_old_and_fresh_milk(10, () => {
    wrong = book(:checks, check_of([counted(next_week, 10)]))
    expect dairy_list() == ""
    right = correct(wrong, check_of([counted(next_week, 1)])).int_at("record_id")
    expect dairy_list() == "milk 1:9-9" and not needs_full_count("milk")
    expect limits_in(cancel(right), "batches") == "1:0-10 8:0-10" and last_checked_at() == "null"
  })
}

// ## Who may correct what

test "a correction has its record's kind, and belongs to whoever sent it" {
  with_milk(() => {
    (ann, bo) = (add_account("ann", :stocker).client, add_account("bo", :stocker).client)
    deliver("milk", today, 10)
    (kind, body, other_body, left) = each(
      (Kind.waste, goods(today, 2), check_of([counted(today, 2)]), "1:8-8"),
      (Kind.returns, goods(today, 2), check_of([counted(today, 2)]), "1:12-12"),
      (Kind.checks, check_of([counted(today, 2, wasted: 8)]), goods(today, 2), "1:2-2"),
    )
    id = book(kind, body, by: ann)
    expect correct(id, body, by: bo).status() == 403
    expect correct(id, other_body).status() == 400
      and correct(id, body, Clock.now() + 6m).status() == 400
    expect is_refused(correct(id, body, Clock.now() - 1h), "too_late")

    keyed = ann.with_header("idempotency-key", "k")
    ids = [1, 2].map(_ => correct(id, body, by: keyed).int_at("record_id"))
    expect ids[0] == ids[1] and stock_of("milk") == left
    expect cancel(correct(ids[0], body).int_at("record_id"), ann).status() == 403
  })
}

test "a manager corrects the delivery of a receiver who has left, and the history names them both" {
  with_milk(() => {
    (rae, mia) = (add_account("rae", :receiver), add_account("mia", :manager))
    wrong = book(:deliveries, goods(next_week, 10), by: rae.client)
    sell("r1", "milk", 3)
    expect admin().delete("/accounts/{rae.id}").status() == 204
    reply = correct(wrong, goods(today, 10), by: mia.client)
    expect reply.status() == 201 and stock_of("milk") == "1:7-7"

    history = history_of("milk")
    expect history.int_at("items.0.account_id") == mia.id
    expect history.int_at("items.0.replaces") == wrong and history.int_at("items.1.id") == wrong
    expect history.int_at("items.1.account_id") == rae.id
    expect history.int_at("items.1.cancelled_by") == mia.id and sold_after_each() == [0, 0, 3]
    for i in 0..3 {
      fields = json.parse(history.json_at("items.{i}")).root().entries().map(field => field.name)
      expect fields.join(" ")
        == "id at received_at account_id events sold_after cancelled_at cancelled_by replaces"
    }
  })
}

// ## Batches that are gone

test "a check that confirmed a batch gone is only corrected in place, to one that still does" {
  with_milk(() => {
    delivery = book(:deliveries, goods(today, 10))
    check = book(:checks, check_of([counted(today, 0, wasted: 1)]))
    expect needs_full_count("milk") and is_refused(cancel(check), "confirmed_gone")
    for body in [check_of([counted(today, 3)]), check_of([counted(next_week, 0)])] {
      expect is_refused(correct(check, body), "confirmed_gone")
    }

    expect is_refused(
      correct(check, check_of([counted(today, 0)]), quiet_moment()),
      "confirmed_gone",
    )
    right = correct(check, check_of([counted(today, 0, wasted: 10)])).int_at("record_id")
    expect not needs_full_count("milk")

    expect cancel(delivery).status() == 200 and needs_full_count("milk")
    expect tallies() == "1:0+0 gone"
      and is_refused(post_check("milk", [counted(today, 1)]), "confirmed_gone")
    expect correct(right, check_of([counted(next_week, 0)], is_full: true)).status() == 201
    expect tallies() == "1:0+0 gone" and not needs_full_count("milk")
  })
}

test "a check that confirmed a batch gone can repeat its time, unless it would lose its place" {
  with_milk(() => {
    deliver("milk", today, 10)
    at = quiet_moment()
    none_left = check_of([counted(today, 0)])
    check = correct(book(:checks, none_left, at), none_left, at).int_at("record_id")
    _ = book(:deliveries, goods(today, 5), at)
    expect is_refused(correct(check, none_left, at), "confirmed_gone")
    expect correct(check, none_left).status() == 201 and stock_of("milk") == "1:5-5"
  })
}

test "a delivery that's moved to after its batch was gone begins another" {
  with_milk(() => {
    delivery = book(:deliveries, goods(today, 10))
    _ = book(:checks, check_of([counted(today, 0)]))
    at = quiet_moment()
    sell("r1", "milk", 3)
    expect correct(delivery, goods(today, 10), at).status() == 201
    expect tallies() == "1:10+0, 1:0+0 gone" and stock_of("milk") == "1:7-7"
    expect not needs_full_count("milk")
  })
}

test "a moved delivery leaves its batch's return to the batch before" {
  with_milk(() => {
    deliver("milk", today, 10)
    _ = book(:checks, check_of([counted(today, 0)]))
    second = book(:deliveries, goods(today, 5))
    _ = book(:returns, goods(today, 1))
    _ = book(:checks, check_of([counted(today, 0)]))
    expect correct(second, goods(today, 5), quiet_moment()).status() == 201
    expect tallies() == "1:5+0, 1:10+1 gone"
  })
}

// ## A correction's place

test "a correction keeps its place among records of the same time, unless it gives that time" {
  with_milk(() => {
    at = quiet_moment()
    delivery = book(:deliveries, goods(today, 10), at)
    _ = book(:checks, check_of([counted(today, 4)]), at)
    in_place = correct(delivery, goods(today, 5)).int_at("record_id")
    expect stock_of("milk") == "1:4-4"
    expect limits_in(correct(in_place, goods(today, 5), at), "batches") == "1:9-9"
  })
}

test "a record is only moved between places that at most 1,000 others follow" {
  with_milk(() => {
    too_early = quiet_moment()
    first = book(:deliveries, goods(next_week, 50))
    just_in_time = quiet_moment()
    add_empty_checks("milk", 1000)
    last = book(:waste, goods(next_week, 1))
    expect is_refused(
      correct(first, goods(next_week, 5), each<Moment?>(none, quiet_moment())),
      "too_late",
    )
    expect is_refused(correct(last, goods(next_week, 2), too_early), "too_late")
    moved = correct(last, goods(next_week, 2), just_in_time).int_at("record_id")
    expect limits_in(correct(moved, goods(next_week, 3)), "batches") == "8:47-47"
  })
}

test "changes that race with each other and with sales all land where they belong" {
  with_milk(() => {
    wrong = book(:deliveries, goods(31, 10))
    waste = book(:waste, goods(today, 1))
    sell("r1", "milk", 3)
    at = quiet_moment()
    first = each(0..6)
    statuses = simulate(only: [], () => tasks.map_index(6, i => {
      reply = match (first + i) % 6 {
        0 | 3 => correct(wrong, goods(today, 10))
        1 => post_sale_at("r2", at, 1)
        2 => post_milk(:deliveries, goods(next_week, 10), at)
        4 => cancel(waste)
        else => post_sale(sale("r3", [("milk", 4)]))
      }

      reply.status()
    }))

    expect statuses.sorted() == [200, 200, 200, 201, 201, 409]
    expect batches_of("milk") == "8:5-10 1:2-7" and not needs_full_count("milk")
    expect sold_after_each() == [0, 0, 3, 0, 5]
  })
}
