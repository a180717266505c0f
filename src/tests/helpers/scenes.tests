// Starts the real server beside an empty database, on a simulated network and clock.
// The clock starts on 2027-03-01, just after 09:00 UTC, and a `day` is always a day of that March.
import keys { FakeKeys }
import sql
import server/db { Schema }
import server/scenarios { kill, start, wait }
import server/test_db
import ../../access
import ../../database
import ../../main
import ./requests { admin, deliver, post_product, sell }

// ## Starting

pub const admin_token: Str = "the admin's token for tests"

// The test database accepts any client, so its password is empty.
pub fn fake_keys() -> FakeKeys {
  FakeKeys.with_keys([("DATABASE_URL", "".bytes), ("ADMIN_TOKEN", admin_token.bytes)])
}

pub fn with_server(scene: fn()) { test_db.run(main.main, database.Migrations.steps, scene) }

// Builds whose databases the tests upgrade, and how many migrations each had run.
pub table OldBuild   | migrations: Int {
  // It could store a token for the admin. The next migration is admin_has_no_stored_token.
  with_admin_tokens  | 17

  // It couldn't cancel a record or retire a product. The next migration is create_sale.
  without_sale_times | 19
}

// Starts the server on a database in which an old build saved these rows.
pub fn with_upgrade_from(build: OldBuild, rows: Sql, scene: fn()) {
  test_db.run(main.main, database.Migrations.steps[..build.migrations], inserts: [rows], scene)
}

// ## Stores to begin with

pub fn with_milk(scene: fn()) {
  with_server(() => {
    expect post_product(admin(), "milk").status() == 201
    scene()
  })
}

pub fn with_old_and_fresh_milk(sold: Int, scene: fn()) {
  with_milk(() => {
    for day in [today, next_week] { deliver("milk", day, 10) }
    sell("r1", "milk", sold)
    scene()
  })
}

// A receipt locks its products in the order that they were added, so it gets to eggs first.
pub fn with_eggs_and_milk(scene: fn()) {
  with_server(() => {
    for sku in ["eggs", "milk"] { _ = post_product(admin(), sku) }
    deliver("eggs", 20, 10)
    scene()
  })
}

pub type Sku = eggs | ham | milk
pub type Basket = List<Sku> where 1 <= it.size <= 5

// ## Time

pub const today = 1
pub const next_week = 8

pub fn march(day: Int) -> Text { "2027-03-{day.zero_pad(2)}" }

// A moment that's after all that has been recorded, and before what comes next.
pub fn quiet_moment() -> Moment {
  wait(2s)
  Clock.now() - 1s
}

// Time passes quickest while the server is off.
pub fn skip(time: Duration) {
  kill()
  wait(time)
  start([])
}

// ## Going straight to the database

// Says whether the database lets a statement through, as a faulty route might send it.
pub fn is_allowed(statement: sql.Statement) -> Bool {
  with db.Pool = db.new_pool(), db.Db = test_db.of_scene() {
    _ = db.execute(statement) catch _ { return false }
  }

  true
}

// Saves checks that count 0 of a date that was never delivered. It's quicker than sending them.
pub fn add_empty_checks(sku: Str, checks: Int) {
  events = `{"list":[{"kind":"counted","date":"2027-03-20","units":0}]}`
  expect is_allowed("""
    insert into {access.entries()} (product_id, at, place, account_id, events, shelf)
    select product.id, now(), nextval('entry_id_seq'), {access.admin_id},
      {events}::text::jsonb, product.shelf
    from {access.products()}, generate_series(1, {checks}::int) where sku = {sku}
    """)
}
