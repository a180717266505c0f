// Takes sales off, and saves the time of each so that a record can later be put among them.
part of ledger

fn Locked.add_sale(self, edit tx: Tx, units: Count, at: Moment) {
  tx.execute("insert into {access.sales()} (product_id, at, units) values ({@id}, {at}, {units})")
}

fn Locked.units_sold(self, edit tx: Tx, from: Moment, until: Moment?) -> Count {
  row.required(tx.one<Count>("""
    select coalesce(sum(units), 0)::bigint from {access.sales()}
    where product_id = {@id} and at >= {from} and at < coalesce({until}::timestamptz, 'infinity')
    """))
}

// Takes a sale off the shelf as it was at `sold_at`, or at the latest when it came here, and goes
// through what has happened since again. Returns false if the product wasn't in the catalog then,
// or has had too many records since.
pub fn Locked.sell(edit self, edit tx: Tx, units: Count, sold_at: Moment?) -> Bool {
  spec position = Position.at_end_of(timing.counts_from(sold_at, old @received_at))

  // The whole sale is added to the entries that were read, once.
  claim Tail.with_sale.calls.size <= 1
  claim before Tail.with_sale(tail, sold) {
    any Locked.read_tail(_, _, since, _) returned found {
      since == position and found == tail and sold == units
    }
  }

  // It's only passed over if none were read.
  claim if succeeds and not result {
    any Locked.read_tail(_, _, since, _) returned found { since == position and found is none }
  }

  // Then nothing is saved, so no limit falls.
  claim if succeeds and not result {
    update_entry never called and Locked.save never called and @shelf == old @shelf
  }

  // Its time is saved once, and just if it's taken off.
  claim if succeeds {
    Locked.add_sale.calls.size == if result { 1 } else { 0 }
  }

  claim before Locked.add_sale(_, _, sold, moment) { sold == units and moment == position.at }

  // The product is saved with the shelf that they end in.
  claim if succeeds and result { Locked.save returned _ }
  claim before Locked.save(saved, _) {
    any Tail.with_sale returned redone { saved.shelf == redone.final_shelf() }
  }

  at = timing.counts_from(sold_at, @received_at)
  saved = @read_tail(edit tx, Position.at_end_of(at), max_later_entries) else return false
  redone = saved.with_sale(units)
  update_entry(edit tx, saved.start, redone.start)
  for i, entry in redone.later { update_entry(edit tx, saved.later[i], entry) }
  @add_sale(edit tx, units, at)
  @shelf = redone.final_shelf()
  @save(edit tx)
  true
}
