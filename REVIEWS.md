# Reviews

## 2027-01-08, of 18d1db4
**No bug found.** The gaps below all do what README.md or NOTES.md says, but could hurt a user.

### What I tried
All of it went over HTTP, to the built server on Postgres.
- **10,000 random histories** of late records, late sales, corrections and cancellations, with tied times, against a model of my own that lists every possible shelf. The need for a full count always agreed, and so did the limits wherever some shelf fitted the records. In the 6,000 where I told the causes apart, batches and refusals only differed as in gap 4.
- **Races and restarts:** 5,000 mixed requests from 40 callers to two copies, closing stockers while giving them aisles, and four `kill -9`s under retried sales and deliveries. No sale was lost or taken off twice.
- **Strangers and repeats:** each lesser role and a bad token on 16 routes, a closed account, and reused receipts and idempotency keys.
- **Odd input:** NUL, quotes and accents in codes, unknown and doubled fields, the years 1 and 9999, nanoseconds, huge ids, bad cursors, and time zones on both sides of the date line.
- **Size:** a list of 100,000 due products took 1.3 s. A receipt of 1,000 products with 1,000 arrivals each, copied by SQL, took 5 s. A first full check after 3,650 sold-out batches took 2 s.

I didn't try an upgrade from an older build, or a database that goes down.

### For the owner to decide
"Old" is dated today, and "fresh" a week from today. Each case has a new product.

1. **Should a retired product leave the check lists?** Deliver 5 old and retire it: it's still listed, at 5 to 5. The ticket says that it's left out, and SPEC.md that it's always listed. This is the open question in NOTES.md.
2. **Should a correction be able to bring in new goods of a retired product?** A receiver delivers 1, it's confirmed gone, and the product is retired. They correct that delivery to 500 of another date, with `happened_at` now: 201, and the stock has 500. So "no new delivery" doesn't stop anyone who has an earlier delivery to correct.
3. **Should a manager be able to take back a check of the wrong product?** Deliver 10 old, and send `{"counts": [], "is_full": true}`. All 10 leave the list, and nothing asks for a count. Cancelling that check, or counting the 10, gets 409 `confirmed_gone`. The way back is to record a return or a delivery that never happened.
4. **Should a late record that's cancelled leave a gone batch behind?** Deliver 5 fresh, note the time, and make a full check of 5 fresh. Book 9 old at that time by mistake, and cancel it. An empty batch of old now stays confirmed gone. So a true count of 2 old gets 409, the product isn't listed, and the check can't be cancelled. Without the mistake, the count gets 201 and the product is listed. Such a batch can also take a return that belonged to a real one. NOTES.md has this rule, but README.md's promise that batches are "as if the records that stand had been sent on time" doesn't mention it.
5. **Should a manager see an all-retired aisle that still has goods to check?** Give an aisle a stocker, and retire its only product while 5 old remain. `GET /aisles` hides the aisle and who has it, and giving it to someone else gets 404. If that stocker is away, the goods are on nobody else's own list until the manager takes them off the aisle.

These were settled by earlier tickets, and still happen:
- **Expiring goods can be on no list, with no warning, when a sale's time is wrong.** Deliver 2 old, make a full check of 1 while the other is in a trolley, and scan that one: old is 0 to 0, with 1 on the shelf. Or deliver 10 old and then 10 fresh, and sell the fresh at a till whose slow clock puts the sale before their delivery: old is 0 to 0, with all 10 there.
- **So can a mistyped count that's possible.** Deliver 10 old and 10 fresh, sell 10, and count 10 fresh when there's 1: the 9 old aren't listed until someone corrects it or counts again.
- **A manager who has left can keep their access,** by the token of a second manager's account that they made. It still got 200 from `GET /accounts` after their own was closed.
- **A very late sale can be left out.** After 1,001 records it was `untracked`, and the lower limit stayed at 10 with 6 on the shelf. With 1,000 arrivals and 150 later checks of 500 dates, the whole receipt got 503, and its other product wasn't taken off either.
