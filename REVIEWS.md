# Reviews

## 2027-01-08, of 6e10a39
**One bug found,** which only shows on a busy server. This review looked where the one below didn't. "Old" is dated today, and "fresh" a week from today.

### Bug: behind a queue of tills, a record counts after a later sale, and expiring goods leave the list
**Input.** One copy of the server, with its default settings. Each till has its own token.
1. Add 100 products, deliver 100,000 of each, note the time, and record waste of 1 unit 500 times for each. Add milk, and deliver 10 old.
2. Send one receipt for 1 of each of the 100, with that time as `sold_at`. It's within README.md's limits, and gets 200 after about 4 s.
3. 0.1 s after sending it, have 20 other tills each sell 1 of the first of those products.
4. 0.2 s later, deliver 10 fresh milk, with no `happened_at`. Don't wait for the reply.
5. 0.5 s later, sell 10 milk, with the true time as `sold_at`.

**The right answer** is old 0 to 10 and fresh 0 to 10, with milk listed. The delivery reached the server before the sale happened, so shoppers may have taken only fresh. NOTES.md says that a record counts from when it's received, and README.md that a sale and a record count in the order that they came, even if they wait. Rules 1 and 2 rest on that.

**What it did.** The delivery got 201 and the sale 200. The stock had only fresh, at 10 to 10, milk was on no list, and nothing asked for a full count. So all 10 old can expire unseen. The history gave the delivery a `received_at` about 4 s after it was sent. That happened in 10 runs of 10, and with 13 tills in step 3. With 12 or 10, the answer was right.

Other requests change places too, with steps 2 and 3 the same:
- **A count, and then a sale.** Deliver 10 old and 10 fresh, and sell 10. Count 9 fresh in step 4, and sell 1 in step 5. Old should be 0 to 1 and listed. It was 0 to 0 and unlisted, in 10 runs of 10.
- **A sale with no `sold_at`, and then a count.** Deliver 2 old. Sell 1 in step 4, and count 1 old in step 5. Old should be 1 to 1. In 2 runs of 10 the sale was taken off after the count, leaving none. With another slow receipt and a full check, which also leaves milk unlisted, it was 3 of 6, and 6 of 6 when the check went to a second copy.

### What else I tried
All of it went over HTTP, to the built server on Postgres 15, and showed no other bug.
- **Upgrades** from builds of 574c5a4, dbdc51b and 11f38df. Each wrote 600 random histories, and then had 8,400 late records, late sales, corrections and cancellations after the upgrade. Refusals, limits, batches and history agreed with a database that only ever had this build, and old receipts were still repeats. I didn't compare the need for a full count for 574c5a4, whose rule differed.
- **A large upgrade** from dbdc51b, of 2,000,000 records copied by SQL, took 115 s. Sales and changes were quick afterwards.
- **A failing database:** 3,000 writes, retried under their keys or receipt numbers, through 450 cut connections and three outages. 95 of the cuts lost the reply to a commit. Nothing was lost or done twice, and a list got 503 rather than look empty.
- **A dump and a restore** gave the same stock, batches, history and list.
- **Edges:** times copied from the history, or a nanosecond before a record's, a leap second, one key on different corrections and retirements, null fields, a correction whose body comes slowly, and a manager who's closed while their request is on its way.

### For the owner to decide
1. **Should one odd line refuse a whole receipt?** Send 1 milk with a line that isn't in the catalog, such as 0.45 of apples, a coupon of -1, or 0 bags. It gets 400, so the milk isn't taken off. Other lines that aren't in the catalog are just passed over.
2. **Should the quota of arrivals refuse a count of expiring goods?** Deliver 1 with a distant date, and then 999 times deliver 1 more and sell 1. Only 1 is on the shelf, but another delivery, a return of old, and a count of 3 old all get 409 `too_many_arrivals`. So the 3 old get on no list. NOTES.md says that a check is accepted, and that the quota is for arrivals that "could all still be on the shelf". Here each could, but not all together.
3. **Should a list have a stated limit?** With 10,000 due products of 365 arrivals each in one aisle, or 40,000 of 100, `GET /checklist` gets 507 and shows no aisle. The 40,000 took 3 s when spread over 40 aisles. That's far beyond a real aisle, but README.md only says that a list is always whole.
4. **Should `GET /healthz` look at the database?** It gives 200 while the database can't be reached and the lists get 503.

## 2027-01-08, of 18d1db4
**No bug found.** The gaps below all do what README.md or NOTES.md says, but could hurt a user.

### What I tried
All of it went over HTTP, to the built server on Postgres.
- **10,000 random histories** of late records, late sales, corrections and cancellations, with tied times, against a model of my own that lists every possible shelf. The need for a full count always agreed, and so did the limits wherever some shelf fitted the records. In the 6,000 where I told the causes apart, batches and refusals only differed as in gap 4.
- **Races and restarts:** 5,000 mixed requests from 40 callers to two copies, closing stockers while giving them aisles, and four `kill -9`s under retried sales and deliveries. No sale was lost or taken off twice.
- **Strangers and repeats:** each lesser role and a bad token on 16 routes, a closed account, and reused receipts and idempotency keys.
- **Odd input:** NUL, quotes and accents in codes, unknown and doubled fields, the years 1 and 9999, nanoseconds, huge ids, bad cursors, and time zones on both sides of the date line.
- **Size:** a list of 100,000 due products took 1.3 s. A receipt of 1,000 products with 1,000 arrivals each, copied by SQL, took 5 s. A first full check after 3,650 sold-out batches took 2 s.

I didn't try an upgrade from an older build, or a database that goes down.

### For the owner to decide
"Old" is dated today, and "fresh" a week from today. Each case has a new product.

1. **Should a retired product leave the check lists?** Deliver 5 old and retire it: it's still listed, at 5 to 5. The ticket says that it's left out, and SPEC.md that it's always listed. This is the open question in NOTES.md.
2. **Should a correction be able to bring in new goods of a retired product?** A receiver delivers 1, it's confirmed gone, and the product is retired. They correct that delivery to 500 of another date, with `happened_at` now: 201, and the stock has 500. So "no new delivery" doesn't stop anyone who has an earlier delivery to correct.
3. **Should a manager be able to take back a check of the wrong product?** Deliver 10 old, and send `{"counts": [], "is_full": true}`. All 10 leave the list, and nothing asks for a count. Cancelling that check, or counting the 10, gets 409 `confirmed_gone`. The way back is to record a return or a delivery that never happened.
4. **Should a late record that's cancelled leave a gone batch behind?** Deliver 5 fresh, note the time, and make a full check of 5 fresh. Book 9 old at that time by mistake, and cancel it. An empty batch of old now stays confirmed gone. So a true count of 2 old gets 409, the product isn't listed, and the check can't be cancelled. Without the mistake, the count gets 201 and the product is listed. Such a batch can also take a return that belonged to a real one. NOTES.md has this rule, but README.md's promise that batches are "as if the records that stand had been sent on time" doesn't mention it.
5. **Should a manager see an all-retired aisle that still has goods to check?** Give an aisle a stocker, and retire its only product while 5 old remain. `GET /aisles` hides the aisle and who has it, and giving it to someone else gets 404. If that stocker is away, the goods are on nobody else's own list until the manager takes them off the aisle.

These were settled by earlier tickets, and still happen:
- **Expiring goods can be on no list, with no warning, when a sale's time is wrong.** Deliver 2 old, make a full check of 1 while the other is in a trolley, and scan that one: old is 0 to 0, with 1 on the shelf. Or deliver 10 old and then 10 fresh, and sell the fresh at a till whose slow clock puts the sale before their delivery: old is 0 to 0, with all 10 there.
- **So can a mistyped count that's possible.** Deliver 10 old and 10 fresh, sell 10, and count 10 fresh when there's 1: the 9 old aren't listed until someone corrects it or counts again.
- **A manager who has left can keep their access,** by the token of a second manager's account that they made. It still got 200 from `GET /accounts` after their own was closed.
- **A very late sale can be left out.** After 1,001 records it was `untracked`, and the lower limit stayed at 10 with 6 on the shelf. With 1,000 arrivals and 150 later checks of 500 dates, the whole receipt got 503, and its other product wasn't taken off either.
