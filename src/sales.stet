// Tills send each receipt, whose lines name a product but no date.
import error
import json { Json }
import sha256
import sql { Row }
import server/db { Tx }
import server/http
import server/verbs { Verbs }
import ./access { Requester, Till }
import ./ledger
import ./stock { Units }

pub fn add_routes(edit router: http.Router<Requester>) {
  // A long receipt that comes late has many histories to go through again.
  router.with(http.Options { cpu: 10s }, group => {
    // A receipt's number stops it from counting twice, for longer than an idempotency key would.
    group.change("POST /sales", record_sale, key: :ignored)
  })
}

// A receipt has all that the shopper bought, so its codes needn't be in the catalog, or fit it.
type TillCode = Text where 1 <= it.size <= 100
data Line is Json { sku: TillCode, units: Units }
type Lines = List<Line> where 1 <= it.size <= 1000
data Sale is Json { receipt: TillCode, sold_at: Moment? = none, lines: Lines }

// `untracked` has the positions of the lines whose products weren't in the catalog at the time, or
// have had too many records since.
data Recorded is Json { is_repeat: Bool, untracked: List<Int> }

fn record_sale(till: Till, edit tx: Tx, sale: Sale) -> Recorded {
  // Goods are only taken off for a receipt that's new, and as of when they were sold.
  claim before ledger.Locked.sell(_, _, _, sold_at) {
    sold_at == sale.sold_at and any add_receipt(_, added) returned true { added == sale }
  }

  ledger.refuse_if_in_future(sale.sold_at, "sold_at")
  if not add_receipt(edit tx, sale) { return reply_to_repeat(edit tx, sale) }

  var sold = Map<Text, Int>()
  for line in sale.lines { sold.get_or_insert(line.sku, 0) += line.units }

  var tracked = Set<Text>(), products = ledger.lock_all(edit tx, sold.keys(), till.arrival)
  for sku, edit product in products {
    units = sold.get(sku) else panic("only these products were locked")
    if product.sell(edit tx, units, sale.sold_at) { tracked.add(sku) }
  }

  var untracked = List<Int>()
  for at, line in sale.lines {
    if not tracked.has(line.sku) { untracked.push(at) }
  }

  // A repeat is told the same, even if the catalog has changed by then.
  if not untracked.is_empty() {
    tx.must_change("""
      update {access.receipts()} set untracked = {untracked}::bigint[]
      where number = {sale.receipt}
      """)
  }

  Recorded { is_repeat: false, untracked }
}

fn Sale.digest(self) -> [u8; 32] { sha256.sha256(json.encode(self)) }

// Returns false if its number has been recorded before. If a twin is running, it waits for that.
fn add_receipt(edit tx: Tx, sale: Sale) -> Bool {
  added = tx.execute_and_count("""
    insert into {access.receipts()} (number, digest) values ({sale.receipt}, {sale.digest()})
    on conflict (number) do nothing
    """)
  added == 1
}

data Receipt is Row { untracked: List<Int> }

fn reply_to_repeat(edit tx: Tx, sale: Sale) -> Recorded {
  first = tx.one<Receipt>("""
    select untracked from {access.receipts()}
    where number = {sale.receipt} and digest = {sale.digest()}
    """)
    else fail error.conflict("Another sale has that receipt number.", code: "receipt_reused")

  Recorded { is_repeat: true, untracked: first.untracked }
}
