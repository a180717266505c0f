# Notes

## Open questions
None.

## Rules that must always hold
1. A batch that could still be on the shelf at its last selling date is on a check list, and stays there until it can't be.
2. There's never more of a batch on the shelf than its upper limit, whichever packages shoppers took, and even if some were stolen.
3. A batch's lower limit never exceeds its upper limit, and both are whole units.
4. A batch confirmed gone stays gone unless goods are returned.
5. No sale is taken off twice, even if it's sent again, or arrives with its `sold_at` after a count that already missed its goods.
6. A list has the most likely waste first.
7. Only those whose job it is can change the records. An open account has at most one token that works, and a closed one has none.
8. A check that isn't full, and finds too few, keeps its product on a list until a full check is made, or a late sale or a change to the records explains it.
9. If everything was recorded truly and in order, every sale was taken off and nothing was stolen, no check asks for a full count.
10. A sale that's passed over never lowers an upper limit.
11. A product's limits, and its need for a full count, depend only on the records that stand, the sales taken off, and the order they happened in. When they were sent, and what was cancelled, make no difference.
12. Nothing is erased: history keeps every accepted record as it was sent, with who made it and who cancelled it. A change that's refused changes nothing.
13. No late record, correction or cancellation loses a sale or takes one off twice.
14. Retiring or restoring a product never changes its limits, batches or history.
15. No new delivery is accepted for a retired product, even if the two requests race.
16. A record or sale that gives no time never counts later for having waited, or before one that had been answered by the time it arrived.
17. An odd line on a receipt never lowers an upper limit, or stops another product from being taken off.
18. Every aisle with something to check is in `GET /aisles`, and can be given a stocker.

## Other rules
- One database is one store.
- A batch leaves the list when its upper limit is 0, without anyone looking for it.
- A unit leaves the shelf when it's scanned. So one that's in a trolley during a count, and is scanned after it, is taken off twice.
- A *record* is a delivery, a return, waste or a check. It counts from its `happened_at`. One that has none, or is up to 5 minutes ahead, counts from when it reached the server, by the database's clock. A sale at that very time comes after it, and records with the same time count in the order that they were saved.
- Only a manager, or the account that made a record, may cancel or correct it, and only once. A correction is a record of whoever sent it, and takes the old one's place unless it gives `happened_at`. The item that says a product was added isn't a record.
- A record can't be added, cancelled or corrected where more than 1,000 standing records follow, or put before its product was in the catalog, or before the upgrade that gave sales their times. One that's moved has to meet that in both places, and doesn't count itself.
- A check that confirmed a batch gone can't be cancelled or given another time, and its correction has to confirm that batch gone too. A count of 0 confirms nothing if its date had no batch then, or one that was already gone.
- A check can be cancelled once an earlier one has confirmed its batch gone instead, and the earlier one then can't be.
- A correction that repeats its record's time as `happened_at` comes after the other records of that very time. A check that confirmed a batch gone may do that, but gets 409 if it would pass such a record.
- No change may leave a count above 0 of a batch that was gone by then.
- A batch stays confirmed gone, as of its check's time, even if all its deliveries are cancelled or moved, and even if they were booked late. One that's emptied and wasn't confirmed gone is no longer shown.
- A change or a late receipt that's too much work for one request fails whole.
- The back room is part of the shelf, so a count has to include every unit of its date in the store.
- Goods of a batch that was confirmed gone need a return before they can be counted. Until then the check gets 409.
- Deliveries of a product with the same date are one batch. If that batch was confirmed gone, a new delivery begins another, and a return goes to the latest.
- Only a count of 0, or a full check that leaves the date out, confirms a batch gone. One whose upper limit fell to 0 by sales or waste leaves the list, but a count can still find it.
- A check is believed over the records, and isn't refused for finding too few or too many. Either way the product then needs a full count, unless the check was full. Theft can set that off.
- Units given as `wasted` count as found, and finding just the lower limit is enough. A check's dates are judged together, in any order: it finds too few if no way of sharing the sales among the dates fits them all.
- A late sale, a late record, a correction or a cancellation has each later check judged again, as if what stands had come in time. Nothing else looks at a saved check again.
- A return, or a count above 0, with a date that was never delivered begins a batch.
- Waste is always accepted, even of a batch that's gone. If it's more than could have remained, the product needs a full count.
- A batch that was checked and is still there stays on the list, which shows when its product was last checked.
- Likely waste is a guess, two thirds of the way from the least to the most, and valued at cost. It only orders a list, and never keeps anything off it.
- Products with the same likely waste are listed by their earliest date, and then by SKU. A stocker's aisles are in order of name, and those with nothing to check are left out.
- Receipt numbers are unique across the store, for good. The same number on a different sale gets 409. A repeat gets the first reply's `untracked`. Lines that were passed over are compared too, and numbers by their exact value, so 2.0 and 2 are the same, and both are whole.
- A sale's `sold_at` is optional. It may be any time in the past, or up to 5 minutes ahead. One from before its product was in the catalog is untracked. One that's ahead, or has no `sold_at`, counts from when it reached the server, by the database's clock.
- A record or a sale that's overtaken while it waits is treated as a late one, and can be refused or passed over as those are.
- A sale that was passed over is never taken off later, and explains no shortfall. So a check may then find too few, as it would after a theft.
- Closing an account puts its aisles on everyone's list. The admin's account can't be closed. Closing a manager's doesn't end the tokens that they made for others, since that would stop the tills.
- A retired product refuses a delivery even if its `happened_at` is before it was retired. A delivery that was already accepted can still be corrected, to any date or units.
- An aisle whose products are all retired keeps its stocker, who can be taken off it even while it's hidden.
- A SKU or an aisle is 1 to 64 letters, digits, dashes or underscores. A record has up to 100,000 units of a date, a receipt 1,000 lines, and a check 500 dates. A cost is up to 10,000,000 cents, and a notice up to 365 days.
- Receivers book a delivery whole, and not case by case. Once 1,000 separate arrivals of a product could all still be on the shelf, even with one date, another gets 409 until a check has cleared some. So can a return, or a check that isn't full. A late record, a correction or a cancellation is judged by the shelf that it leaves now, and not by those on the way.
