// The routes for who checks each aisle, and for tonight's check lists.
import error
import json { AsText, Json }
import settings
import sql { Row }
import time { Date }
import zone { Zone }
import server/db { Page, Tx }
import server/http { Staff }
import server/owned
import server/verbs { Verbs }
import ./access { Requester, Employee }
import ./checklist { Item, Watched }
import ./products { Code }
import ./shelf { Count, Shelf }

pub fn add_routes(edit router: http.Router<Requester>) {
  router.read("GET /aisles", list_aisles)
  router.change("PUT /aisles/:aisle/stocker", assign)
  router.change("DELETE /aisles/:aisle/stocker", unassign)

  // A list is never cut short, however many products are due.
  router.with(http.Options { cpu: 10s }, group => {
    group.query("GET /checklist", show_own_lists)
    group.query("GET /aisles/:aisle/checklist", show_aisle_list)
  })
}

// ## Aisles
// An aisle is whatever its products call it, and exists while any of them isn't retired, or is on
// its check list.

data Aisle is Row { aisle: Text, account_id: Int? }
Aisle is Json { writes_null = true }

fn aisles(today: Date) -> sql.Rows<Aisle> {
  """
    select named.aisle, assignment.account_id
    from (
      select distinct aisle from {products.current()}
      union select aisle from {candidates(today)} where retired_at is not null) named
    left join {access.assignments()} on assignment.aisle = named.aisle
    """
}

fn list_aisles(_: Employee, paging: owned.Wanted<200>) -> Page<Aisle> {
  db.page<Aisle>(aisles(store_date()), "aisle", paging.page())
}

fn check_exists(edit tx: Tx, aisle: Code) {
  _ = error.found(tx.one<Aisle>("select * from {aisles(store_date())} named where aisle = {aisle}"))
}

data Stocker is Json { account_id: Int }

fn assign(staff: Staff<Requester>, edit tx: Tx, aisle: Code, stocker: Stocker) {
  check_exists(edit tx, aisle)
  _ = error.found(
    tx.one<Int>(
      "select id from {access.accounts_for_staff(staff)} where id = {stocker.account_id} for update"
    )
  )
  tx.execute("""
    insert into {access.assignments_for_staff(staff)} (aisle, account_id)
    values ({aisle}, {stocker.account_id})
    on conflict (aisle) do update set account_id = excluded.account_id
    """)
}

fn unassign(staff: Staff<Requester>, edit tx: Tx, aisle: Code) {
  tx.must_change("delete from {access.assignments_for_staff(staff)} where aisle = {aisle}")
}

// ## Check lists

fn store_date() -> Date { settings.Given<Zone>.get().to_local(Clock.now()).date }

data Candidate is Row {
  sku: Text,
  name: Text,
  cost_cents: Count,
  notice_days: Count,
  last_checked_at: Moment?,
  shelf: AsText<Shelf>,
}

fn Candidate.watched(self) -> Watched {
  Watched {
    sku: @sku,
    name: @name,
    cost_cents: @cost_cents,
    notice_days: @notice_days,
    last_checked_at: @last_checked_at,
    shelf: @shelf.value,
  }
}

// Just the products that checklist.stet would list, found without reading their shelves. That
// includes retired ones, whose last goods can still expire (rules 1 and 8 in NOTES.md).
fn candidates(today: Date) -> sql.Writable<access.Products, sql.Everyone> {
  access.products().where("needs_full_count or first_date <= {today}::date + notice_days")
}

data AisleList is Json { aisle: Text, today: Date, products: List<Item> }

fn aisle_list(edit tx: Tx, aisle: Str, today: Date) -> AisleList {
  rows = tx.all<Candidate>(
    "select * from {candidates(today)} where aisle = {aisle} order by first_date, sku"
  )
  AisleList {
    aisle,
    today,
    products: checklist.worth_checking(rows.map(row => row.watched()), today),
  }
}

fn show_aisle_list(_: Employee, edit tx: Tx, aisle: Code) -> AisleList {
  list = aisle_list(edit tx, aisle, store_date())

  // A mistyped aisle mustn't look like one with nothing to check.
  if list.products.is_empty() { check_exists(edit tx, aisle) }
  list
}

data Lists is Json { aisles: List<AisleList> }

// An aisle that has no stocker is on everyone's list, so that none is ever left off all of them.
fn show_own_lists(me: Employee, edit tx: Tx) -> Lists {
  today = store_date()
  mine = tx.all<Text>("""
    select distinct aisle from {candidates(today)}
    where aisle not in (
      select assignment.aisle from {access.assignments()} where assignment.account_id <> {me.account_id})
    order by aisle
    """)
  Lists { aisles: mine.map(aisle => aisle_list(edit tx, aisle, today)) }
}
