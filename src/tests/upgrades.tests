// Starting on what an older build saved.
import keys
import sql
import server/db { Schema }
import server/scenarios
import server/test_db
import ../database
import ../main
import ./helpers/replies {
  catalog, history_of, is_refused, is_retired, last_checked_at, sold_after_each, stock_of, tallies,
}
import ./helpers/requests {
  admin, book, cancel, correct, counted, deliver, goods, post_check, post_milk, post_record,
  post_sale, post_sale_at, raw_sale, retire, sell,
}
import ./helpers/scenes {
  fake_keys, is_allowed, next_week, quiet_moment, with_eggs_and_milk, with_upgrade_from,
}

with scenarios, Keys, keys.KeyChecks = fake_keys()

// ## Accounts and receipts

test "the database drops a token that was stored for the admin, and refuses another" {
  old_tokens: Sql = """
    update account set token_hash = 'one';
    insert into account (name, role, token_hash) values ('mia', 'manager', 'two')
    """
  with_upgrade_from(:with_admin_tokens, old_tokens, () => {
    expect test_db.rows("select name from account where token_hash is not null") == [["mia"]]
    expect not is_allowed("update account set token_hash = 'three' where id = 1")
  })
}

test "a receipt that an earlier build saved is still a repeat" {
  saved: Sql = """
    insert into receipt (number, digest, untracked) values ('r1', sha256(convert_to(
      '\{"receipt":"r1","lines":[\{"sku":"milk","units":100000},\{"sku":"é/\\t","units":2}]}', 'UTF8')),
      '\{1}')
    """
  test_db.run(main.main, database.Migrations.steps, inserts: [saved], () => {
    reply = post_sale(raw_sale("r1", [(`"milk"`, "100000"), (`"\u00e9\/\u0009"`, "2")]))
    expect reply.body == `{"is_repeat":true,"untracked":[1]}`
  })
}

test "a receipt with a time and odd lines that an earlier build saved is still a repeat" {
  saved: Sql = """
    insert into receipt (number, digest, untracked) values ('r1', sha256(convert_to(
      '\{"receipt":"r1","sold_at":"2027-03-01T07:30:00.250Z",'
        '"lines":[\{"sku":"a\\u0000","units":0.45},\{"sku":"b\u{FFFD}","units":-1e+21}]}', 'UTF8')),
      '\{0,1}')
    """
  test_db.run(main.main, database.Migrations.steps, inserts: [saved], () => {
    body = raw_sale("r1", [(`"a\u0000"`, "0.450"), (`"b\ud83d"`, "-10E20")])
    reply = post_sale(body.put("sold_at", "2027-03-01T08:30:00.25+01:00"))
    expect reply.body == `{"is_repeat":true,"untracked":[0,1]}`
  })
}

// ## Histories

// Milk had 10 old delivered, sold 3, had 5 fresh delivered, and sold 1. Then a count of fresh that
// had waited for its lock was saved after a full check, which had confirmed old gone.
const old_history: Sql = """
  insert into product (sku, name, aisle, cost_cents, notice_days, first_date, last_checked_at, shelf)
  values ('milk', 'Milk', 'dairy', 100, 9, '2027-03-08', now(),
    '\{"lots":[\{"date":"2027-03-08","units":4,"ceiling":4}]}');
  insert into batch (product_id, date, delivered, confirmed_gone_at)
  values (1, '2027-03-01', 10, now()), (1, '2027-03-08', 5, null);
  insert into entry (product_id, at, account_id, events, sold_after, shelf)
  select 1, now() - minutes * interval '1 minute', 1, ('\{"list":[' || event || ']}')::jsonb, sold,
    ('\{"lots":[' || lots || ']}')::jsonb
  from (values
    (9, '\{"kind":"added"}', 0, ''),
    (8, '\{"kind":"delivered","date":"2027-03-01","units":10}', 3,
      '\{"date":"2027-03-01","units":10,"ceiling":10}'),
    (7, '\{"kind":"delivered","date":"2027-03-08","units":5}', 1,
      '\{"date":"2027-03-01","units":10,"ceiling":7},\{"date":"2027-03-08","units":5,"ceiling":12}'),
    (5, '\{"kind":"fully_counted","found":[\{"date":"2027-03-08","units":4}]}', 0,
      '\{"date":"2027-03-08","units":4,"ceiling":4}'),
    (6, '\{"kind":"counted","date":"2027-03-08","units":4}', 0,
      '\{"date":"2027-03-08","units":4,"ceiling":4}')) old (minutes, event, sold, lots)
  """

test "records from before the upgrade are cancelled or corrected in place, but none is put among them" {
  with_upgrade_from(:without_sale_times, old_history, () => {
    history = history_of("milk")
    expect List.filled_by(5, i => history.int_at("items.{i}.id")) == [5, 4, 3, 2, 1]
    expect history.text_at("items.1.at") < history.text_at("items.1.received_at")

    before_upgrade = Clock.now() - 10m
    expect is_refused(post_milk(:waste, goods(next_week, 1), before_upgrade), "too_late")
    expect is_refused(correct(3, goods(next_week, 5), before_upgrade), "too_late")
    expect is_refused(cancel(4), "confirmed_gone")
    expect post_sale_at("r1", before_upgrade, 1).json_at("untracked") == "[]"

    at = quiet_moment()
    sell("r2", "milk", 2)
    _ = book(:deliveries, goods(3, 2), at)
    expect cancel(2).status() == 200 and correct(3, goods(next_week, 6)).status() == 201
    expect cancel(5).status() == 200 and last_checked_at() == history.json_at("items.1.at")
    expect tallies() == "8:6+0, 3:2+0, 1:0+0 gone" and stock_of("milk") == "3:0-2 8:1-3"
    expect sold_after_each() == [3, 0, 0, 1, 1, 0, 2]
  })
}

test "a product from before the upgrade isn't retired" {
  with_upgrade_from(:without_sale_times, old_history, () => {
    expect catalog() == "milk" and not is_retired(admin().get("/products/milk"))
    expect is_retired(retire("milk"))
  })
}

type Day = Int where 1 <= it <= 3
type Sent = deliver(Day) | give_back(Day) | count(Day, Bool, Bool) | count_two(Day, Bool)
type Sendings = List<(Sent, Bool)> where it.size <= 20

test "the upgrade finds the effects that old records had on their batches" (sendings: Sendings) {
  set_time_limit(5m)
  with_eggs_and_milk(() => {
    for (sent, is_milk) in sendings {
      sku = if is_milk { "milk" } else { "eggs" }
      _ = match sent {
        :deliver(day) => post_record(sku, :deliveries, goods(day, 5))
        :give_back(day) => post_record(sku, :returns, goods(day, 2))
        :count(day, is_there, is_full) =>
          post_check(sku, [counted(day, if is_there { 1 } else { 0 }, wasted: 1)], is_full)
        :count_two(day, is_full) =>
          post_check(sku, [counted(day, 0), counted(day % 3 + 1, 1)], is_full)
      }
    }

    // Postgres would otherwise expect many rows, and spend seconds compiling the query.
    expect is_allowed("analyze")
    expect test_db.rows("{database.old_effects} order by 1, 2")
      == test_db.rows("select * from effect order by 1, 2")
  })
}
