// Decides when a sale or a record counts from.
//
// A request may wait for a connection, and then for a product's lock, and neither wait may put a
// sale on the wrong side of a count. So the history goes by when each request reached the server,
// and never by SQL's `now()`, which is when its transaction began.
import error
import server/db { Tx }
import server/row
import ./access { Arrival }

// Gives an arrival's time by the database's clock, which is the one that all copies share. The
// result is late by as long as this statement takes to get there, and never early. So call it once
// the transaction has nothing more to wait for.
pub fn time_of(edit tx: Tx, arrival: Arrival) -> Moment {
  row.required(tx.one<Moment>("select clock_timestamp() - {arrival.time_since()}::interval"))
}

// How far ahead a client's clock may be.
const clock_tolerance = 5m

pub fn refuse_if_in_future(moment: Moment?, field: Literal) {
  if moment is some(at) and at > Clock.now() + clock_tolerance {
    fail error.with_field(error.bad_request("is in the future"), field)
  }
}

// A sale or a record counts from when it happened, or at the latest from when it came here.
pub fn counts_from(happened_at: Moment?, received_at: Moment) -> Moment {
  claim result <= received_at and (result == received_at or happened_at == result)
  claim if happened_at is some(at) { result <= at }

  if happened_at is some(at) and at < received_at { at } else { received_at }
}
