// Limits how many separate arrivals a shelf may hold, since every change to it goes through them
// all.
import error
import ./shelf { Shelf }

// A daily delivery would take years to reach this, even if nobody ever checked the shelf.
const max_lots = 1000

// A shelf that's already over the quota may still change, if it doesn't grow.
pub fn refuse_if_exceeded(before: Shelf, after: Shelf) {
  if after.lot_count() > max(max_lots, before.lot_count()) {
    fail error.conflict(
      "Too many arrivals of this product could still be on the shelf. Count all of it first.",
      code: "too_many_arrivals",
    )
  }
}
