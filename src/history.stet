// Reads a product's history for an employee. The ledger is what writes it.
import format { Flat }
import json { AsText, Json }
import sql { Row }
import server/db { Page, Tx }
import server/row_ids { Id }
import ./access { Products }
import ./ledger { Events }
import ./shelf { Count, Event }

// These two groups of an entry's columns are sent just as they're saved.
data Origin is Row, Json { id: Int, at: Moment, received_at: Moment, account_id: Int }
data Status is Row { sold_after: Count, cancelled_at: Moment?, cancelled_by: Int?, replaces: Int? }
Status is Json { writes_null = true }

// Paging goes by `place`, which isn't sent.
data Saved is Row { origin: Origin, place: Int, events: AsText<Events>, status: Status }

pub type Happening { origin: Flat<Origin>, events: List<Event>, status: Flat<Status> }
pub Happening is Json

fn Saved.happening(self) -> Happening {
  Happening { origin: Flat(@origin), events: @events.value.list, status: Flat(@status) }
}

// The latest come first.
pub fn page(edit tx: Tx, product_id: Id<Products>, wanted: db.PageRequest) -> Page<Happening> {
  rows = access.entries().where("product_id = {product_id}")
  saved = tx.page<Saved>(rows, "at desc, place desc, id desc", wanted)
  Page { items: saved.items.map(each => each.happening()), next: saved.next }
}
