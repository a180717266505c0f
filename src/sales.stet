// Tills send each receipt, whose lines name a product but no date.
import error
import json { Json }
import sql { Row }
import server/db { Tx }
import server/http
import server/verbs { Verbs }
import ./access { Requester, Till }
import ./ledger
import ./receipts { Sale, SentSale }
import ./timing

pub fn add_routes(edit router: http.Router<Requester>) {
  // A long receipt that comes late has many histories to go through again.
  router.with(http.Options { cpu: 10s }, group => {
    // A receipt's number stops it from counting twice, for longer than an idempotency key would.
    group.change("POST /sales", record_sale, key: :ignored)
  })
}

// `untracked` has the positions of the lines whose products weren't in the catalog at the time,
// have had too many records since, or have an odd line on this receipt.
data Recorded is Json { is_repeat: Bool, untracked: List<Int> }

fn record_sale(till: Till, edit tx: Tx, sent: SentSale) -> Recorded {
  // Goods are only taken off for a receipt that's new, and as of when they were sold.
  claim before ledger.Locked.sell(_, _, _, sold_at) {
    sold_at == sent.sold_at and any add_receipt(_, added) returned true { added == sent.read() }
  }

  timing.refuse_if_in_future(sent.sold_at, "sold_at")
  sale = sent.read()
  if not add_receipt(edit tx, sale) { return reply_to_repeat(edit tx, sale) }

  sold = sale.units_by_sku()
  var tracked = Set<Text>(), locked = ledger.lock_all(edit tx, sold.keys(), till.arrival)
  for sku, edit product in locked {
    units = sold.get(sku) else panic("only these products were locked")
    if product.sell(edit tx, units, sale.sold_at) { tracked.add(sku) }
  }

  var untracked = List<Int>()
  for at, line in sale.lines {
    if not tracked.has(line.sku) { untracked.push(at) }
  }

  // A repeat is told the same, even if the catalog has changed by then.
  if not untracked.is_empty() {
    tx.must_change("""
      update {access.receipts()} set untracked = {untracked}::bigint[]
      where number = {sale.receipt}
      """)
  }

  Recorded { is_repeat: false, untracked }
}

// Returns false if its number has been recorded before. If a twin is running, it waits for that.
fn add_receipt(edit tx: Tx, sale: Sale) -> Bool {
  added = tx.execute_and_count("""
    insert into {access.receipts()} (number, digest) values ({sale.receipt}, {sale.digest()})
    on conflict (number) do nothing
    """)
  added == 1
}

data Receipt is Row { untracked: List<Int> }

fn reply_to_repeat(edit tx: Tx, sale: Sale) -> Recorded {
  first = tx.one<Receipt>("""
    select untracked from {access.receipts()}
    where number = {sale.receipt} and digest = {sale.digest()}
    """)
    else fail error.conflict("Another sale has that receipt number.", code: "receipt_reused")

  Recorded { is_repeat: true, untracked: first.untracked }
}
