// Tills send each receipt, whose lines name a product but no date.
import error
import json { Json }
import sha256
import sql { Row }
import server/db { Tx }
import server/http
import server/verbs { Verbs }
import ./access { Requester, Till }
import ./ledger
import ./products { Code }
import ./stock { Units }
import ./timing

pub fn add_routes(edit router: http.Router<Requester>) {
  // A long receipt that comes late has many histories to go through again.
  router.with(http.Options { cpu: 10s }, group => {
    // A receipt's number stops it from counting twice, for longer than an idempotency key would.
    group.change("POST /sales", record_sale, key: :ignored)
  })
}

// A receipt has all that the shopper bought, so a line may have any string and any number. Its SKU
// isn't a Text, which would refuse half a surrogate pair, and its units are never rounded.
type AnyString = json.RawJson where json.unquote(it.text()) is not none, "must be a string"
data Line is Json { sku: AnyString, units: json.Number }
type ReceiptNumber = Text where 1 <= it.size <= 100
type Lines = List<Line> where 1 <= it.size <= 1000
data Sale is Json { receipt: ReceiptNumber, sold_at: Moment? = none, lines: Lines }

fn Line.sku_text(self) -> Text { json.unquote(@sku.text()) else panic("it's a string") }

// Equal numbers are spelled the same, so 2.0 and 20e-1 are 2.
fn Line.plain_units(self) -> json.Number {
  plain = json.normalize(@units.source) catch _ { panic("a number is JSON") }
  json.Number.of(plain) else panic("it's still a number")
}

fn Line.whole_units(self) -> Units? { Units.of(try @plain_units().int()) }

// Leaves out a SKU that no product could have, since the database may refuse to look for it. It
// also leaves out one that has an odd line, which may be voiding its others.
fn units_by_sku(lines: [Line]) -> Map<Text, Int> {
  var sold = Map<Text, Int>(), odd = Set<Text>()
  for line in lines {
    sku = Code.of(line.sku_text()) else continue
    if line.whole_units() is some(units) {
      sold.get_or_insert(sku, 0) += units
    } else {
      odd.add(sku)
    }
  }

  sold.retain((sku, _) => not odd.has(sku))
  sold
}

// `untracked` has the positions of the lines whose products weren't in the catalog at the time,
// have had too many records since, or have an odd line on this receipt.
data Recorded is Json { is_repeat: Bool, untracked: List<Int> }

fn record_sale(till: Till, edit tx: Tx, sale: Sale) -> Recorded {
  // Goods are only taken off for a receipt that's new, and as of when they were sold.
  claim before ledger.Locked.sell(_, _, _, sold_at) {
    sold_at == sale.sold_at and any add_receipt(_, added) returned true { added == sale }
  }

  timing.refuse_if_in_future(sale.sold_at, "sold_at")
  if not add_receipt(edit tx, sale) { return reply_to_repeat(edit tx, sale) }

  sold = units_by_sku(sale.lines)
  var tracked = Set<Text>(), locked = ledger.lock_all(edit tx, sold.keys(), till.arrival)
  for sku, edit product in locked {
    units = sold.get(sku) else panic("only these products were locked")
    if product.sell(edit tx, units, sale.sold_at) { tracked.add(sku) }
  }

  var untracked = List<Int>()
  for at, line in sale.lines {
    if not tracked.has(line.sku_text()) { untracked.push(at) }
  }

  // A repeat is told the same, even if the catalog has changed by then.
  if not untracked.is_empty() {
    tx.must_change("""
      update {access.receipts()} set untracked = {untracked}::bigint[]
      where number = {sale.receipt}
      """)
  }

  Recorded { is_repeat: false, untracked }
}

// Digests are saved, so a sale's mustn't change. It doesn't depend on how a till spells its values.
fn Sale.digest(self) -> [u8; 32] {
  lines =
    @lines.map(line => Line { sku: json.encode_raw(line.sku_text()), units: line.plain_units() })
  sha256.sha256(json.encode(Sale { ..self, lines }))
}

// Returns false if its number has been recorded before. If a twin is running, it waits for that.
fn add_receipt(edit tx: Tx, sale: Sale) -> Bool {
  added = tx.execute_and_count("""
    insert into {access.receipts()} (number, digest) values ({sale.receipt}, {sale.digest()})
    on conflict (number) do nothing
    """)
  added == 1
}

data Receipt is Row { untracked: List<Int> }

fn reply_to_repeat(edit tx: Tx, sale: Sale) -> Recorded {
  first = tx.one<Receipt>("""
    select untracked from {access.receipts()}
    where number = {sale.receipt} and digest = {sale.digest()}
    """)
    else fail error.conflict("Another sale has that receipt number.", code: "receipt_reused")

  Recorded { is_repeat: true, untracked: first.untracked }
}
