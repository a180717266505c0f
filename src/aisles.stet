// The routes for tonight's check lists.
import error
import json { AsText, Json }
import settings
import sql { Row }
import time { Date }
import zone { Zone }
import server/db { Tx }
import server/http
import server/verbs { Verbs }
import ./access { Employee }
import ./checklist { Item, Watched }
import ./products { Code }
import ./shelf { Count, Shelf }

pub fn add_routes(edit router: http.Router<Text>) {
  // A list is never cut short, however many products are due.
  router.with(http.Options { cpu: 10s }, group => {
    group.query("GET /aisles/:aisle/checklist", show_aisle_list)
  })
}

fn store_date() -> Date { settings.Given<Zone>.get().to_local(Clock.now()).date }

data Candidate is Row {
  sku: Text,
  name: Text,
  cost_cents: Count,
  notice_days: Count,
  last_checked_at: Moment?,
  shelf: AsText<Shelf>,
}

fn Candidate.watched(self) -> Watched {
  Watched {
    sku: @sku,
    name: @name,
    cost_cents: @cost_cents,
    notice_days: @notice_days,
    last_checked_at: @last_checked_at,
    shelf: @shelf.value,
  }
}

// This only saves reading the shelves that checklist.stet would pass over. It mustn't miss any
// other.
fn candidates(today: Date) -> sql.Writable<access.Products, sql.Everyone> {
  access.products().where("needs_full_count or first_date <= {today}::date + notice_days")
}

data AisleList is Json { aisle: Text, today: Date, products: List<Item> }

fn aisle_list(edit tx: Tx, aisle: Str, today: Date) -> AisleList {
  rows = tx.all<Candidate>(
    "select * from {candidates(today)} where aisle = {aisle} order by first_date, sku"
  )
  AisleList {
    aisle,
    today,
    products: checklist.worth_checking(rows.map(row => row.watched()), today),
  }
}

fn show_aisle_list(_: Employee, edit tx: Tx, aisle: Code) -> AisleList {
  // A mistyped aisle mustn't look like one with nothing to check.
  _ = error.found(tx.one<Int>("select id from {access.products()} where aisle = {aisle} limit 1"))
  aisle_list(edit tx, aisle, store_date())
}
