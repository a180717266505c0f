// Reads a receipt as a till sent it, however odd its lines are. sales.stet records the sale.
import json { Json }
import sha256
import ./products { Code }
import ./stock { Units }

// ## As it's sent

// A receipt has all that the shopper bought, so a line may have any string and any number. Its SKU
// isn't a Text, which would refuse half a surrogate pair, and its units are never rounded.
type AnyString = json.RawJson where json.unquote(it.text()) is not none, "must be a string"
data SentLine is Json { sku: AnyString, units: json.Number }
type ReceiptNumber = Text where 1 <= it.size <= 100
type SentLines = List<SentLine> where 1 <= it.size <= 1000
pub data SentSale is Json { receipt: ReceiptNumber, sold_at: Moment? = none, lines: SentLines }

// ## As it's read

// Equal values are spelled the same here, so units of 2.0 and 20e-1 are both 2.
pub data Line { sku: Text, units: json.Number }
pub data Sale { receipt: Text, sold_at: Moment?, lines: List<Line> }

fn SentLine.read(self) -> Line {
  units = json.normalize(@units.source) catch _ { panic("a number is JSON") }
  Line {
    sku: json.unquote(@sku.text()) else panic("it's a string"),
    units: json.Number.of(units) else panic("it's still a number"),
  }
}

pub fn SentSale.read(self) -> Sale {
  claim result.receipt == @receipt and result.sold_at == @sold_at

  Sale { receipt: @receipt, sold_at: @sold_at, lines: @lines.map(line => line.read()) }
}

fn Line.whole_units(self) -> Units? { Units.of(try @units.int()) }

// Leaves out a SKU that no product could have, since the database may refuse to look for it. It
// also leaves out one that has an odd line, which may be voiding its others.
pub fn Sale.units_by_sku(self) -> Map<Text, Int> {
  var sold = Map<Text, Int>(), odd = Set<Text>()
  for line in @lines {
    sku = Code.of(line.sku) else continue
    if line.whole_units() is some(units) {
      sold.get_or_insert(sku, 0) += units
    } else {
      odd.add(sku)
    }
  }

  sold.retain((sku, _) => not odd.has(sku))
  sold
}

// Tells a repeat from another sale that has the same receipt number. Digests are saved for good, so
// any change to the JSON that's hashed here, even to its order, would have old receipts' repeats
// refused. That's why it's written out, and not taken from the types above.
pub fn Sale.digest(self) -> [u8; 32] {
  var sale = json.object().put("receipt", @receipt)
  if @sold_at is some(at) { sale = sale.put("sold_at", at) }
  lines = @lines.map(line => json.object().put("sku", line.sku).put("units", line.units).finish())
  sha256.sha256(sale.raw_list("lines", lines).finish())
}
