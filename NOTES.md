# Notes

README.md explains the words that are used here, and has the everyday rules.

## Rules that must always hold
1. A batch that could still be on the shelf at its last selling date is on a check list, and stays there until it can't be.
2. There's never more of a batch on the shelf than its upper limit, whichever packages shoppers took, and even if some were stolen.
3. A batch's lower limit never exceeds its upper limit, and both are whole units.
4. A batch confirmed gone stays gone unless goods are returned.
5. No sale is taken off twice, even if it's sent again, or arrives with its `sold_at` after a count that already missed its goods. Nor does a late record, a correction or a cancellation lose or repeat one.
6. A list has the most likely waste first.
7. Only those whose job it is can change the records. An open account has at most one token that works, and a closed one has none.
8. A check that isn't full, and finds too few, keeps its product on a list until a full check is made, or a late sale or a change to the records explains it.
9. If everything was recorded truly and in order, every sale was taken off and nothing was stolen, no check asks for a full count.
10. A receipt's line that's passed over, because it's odd or for any other reason, never lowers an upper limit, or stops another product from being taken off.
11. A product's limits, and its need for a full count, depend only on the records that stand, the sales taken off, and the order they happened in. When they were sent, and what was cancelled, make no difference.
12. Nothing is erased: history keeps every accepted record as it was sent, with who made it and who cancelled it. A change that's refused changes nothing.
13. Retiring or restoring a product never changes its limits, batches or history.
14. No new delivery is accepted for a retired product, even if the two requests race.
15. A record or sale that gives no time never counts later for having waited, or before one that had been answered by the time it arrived.
16. Every aisle with something to check is in `GET /aisles`, and can be given a stocker.

## Other rules
### Batches
- If a date's batch was confirmed gone, a new delivery of that date begins another, and a return goes to the latest.
- A return, or a count above 0, with a date that was never delivered begins a batch.
- A batch whose upper limit fell to 0 by sales or waste isn't confirmed gone, so a count can still find it.
- A count of 0 confirms nothing if its date had no batch then, or one that was already gone.
- A batch stays confirmed gone, as of its check's time, even if all its deliveries are cancelled or moved, and even if they were booked late. One that's emptied and wasn't confirmed gone is no longer shown.

### Checks and waste
- Finding just the lower limit is enough. A check's dates are judged together, in any order: it finds too few if no way of sharing the sales among the dates fits them all.
- A saved check is judged again just when a late sale, a late record, a correction or a cancellation comes before it.
- Waste is always accepted, even of a batch that's gone. If it's more than could have remained, the product needs a full count.

### Sales
- A unit leaves the shelf when it's scanned. So one that's in a trolley during a count, and is scanned after it, is taken off twice.
- Receipt numbers are unique across the store, for good. The same number on a different sale gets 409 `receipt_reused`, and a repeat gets the first reply's `untracked`. `sold_at` and the lines that were passed over are compared too. Numbers are compared by their exact value, so 2.0 and 2 are the same, and both are whole.
- A sale that was passed over is never taken off later, and explains no shortfall. So a check may then find too few, as it would after a theft.

### Ties in time
- A sale at a record's very time comes after it.
- Records with the same time count in the order that they were saved, which a wait can change.
- A correction that repeats its record's time as `happened_at` comes after the other records of that very time. A check that confirmed a batch gone may do that, but gets 409 if it would pass such a record.

### Corrections and cancellations
- A correction is a record of whoever sent it. The history's item that says a product was added isn't a record, and can't be cancelled or corrected.
- A check can be cancelled once an earlier one has confirmed its batch gone instead, and the earlier one then can't be.
- The limit on arrivals applies to the shelf that a change leaves now, and not to those on the way.

### Lists and accounts
- Products with the same likely waste are listed by their earliest date, and then by SKU. A stocker's aisles are in order of name, and those with nothing to check are left out.
- Closing an account puts its aisles on everyone's list. The admin's account can't be closed.

### Sizes
- A SKU or an aisle is 1 to 64 letters, digits, dashes or underscores, and a product's name is up to 200 characters. A cost is up to 10,000,000 cents, and a notice up to 365 days.
- A record has up to 100,000 units of a date, a receipt 1,000 lines, and a check 500 dates.
