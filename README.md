# Tonight's Date Checks

An HTTP service on Postgres that works out which of a supermarket's shelves could still hold expiring goods. Deliveries have dates and checkout scans don't, so it keeps the least and the most that could remain of each dated batch. Shelf checks and waste tighten those limits, and each stocker gets their aisles' products that are worth checking, with the most likely waste first.

## Running it
`stet build` writes the server to tmp/main, and `stet release` writes a release to out/. It needs Postgres 14 or later, and makes its own tables.

    export ADMIN_TOKEN=$(openssl rand -hex 16)
    TIME_ZONE=Europe/London kit/bin/with-database tmp/main &

| Setting | |
|-|-|
| `ADMIN_TOKEN` | The first manager's token, of 16 bytes or more |
| `DATABASE_URL` | The store's database. Without it, `with-database` starts one for development |
| `TIME_ZONE` | The store's, which decides what today is. The default is UTC |
| `HOST`, `PORT`, `HOSTS` | Where it listens (127.0.0.1:8080), and the names that it answers to |

**Before you upgrade from a build that can't cancel records, stop all of its copies.** They'd go on taking sales off without saving their times. The upgrade goes through every saved record once, and an older build won't start afterwards.

**Stop all copies of a build that can't retire products before anyone retires one.** They'd go on accepting its deliveries. Such a build won't start after the upgrade either.

Once it's listening:

    api() { path=$1; shift; curl -s "127.0.0.1:8080$path" -H "Authorization: Bearer $ADMIN_TOKEN" "$@"; echo; }
    today=$(date +%F)

    api /products --json '{"sku":"milk","name":"Whole milk","aisle":"dairy","cost_cents":90}'
    api /products/milk/deliveries --json '{"date":"'$today'","units":10}'
    api /products/milk/deliveries --json '{"date":"2099-01-01","units":10}'
    api /sales --json '{"receipt":"till3-0001","lines":[{"sku":"milk","units":8}]}'
    api /checklist   # 2 to 10 of today's milk remain, and 8 will likely be wasted.

    api /products/milk/checks --json '{"counts":[{"date":"'$today'","units":0,"wasted":7}]}'
    api /checklist   # It's empty. The check also showed that exactly 5 of the fresh milk remain.

## The API
Bodies are JSON, and a `date` is a last selling date. Each account is a `till`, a `stocker`, a `receiver` or a `manager`, and sends its token as a bearer token. An *employee* is anyone but a till, and a manager may do everything.

| Route | Who | |
|-|-|-|
| `GET /checklist` | employee | The lists of your aisles, and of any that have no stocker |
| `GET /aisles/:aisle/checklist` | employee | One aisle's list |
| `POST /products/:sku/deliveries` | receiver | `{date, units, happened_at?}` |
| `POST /sales` | till | `{receipt, sold_at?, lines: [{sku, units}]}`. The reply's `untracked` has the positions of lines that were passed over, because they weren't in the catalog, were odd or came too late |
| `POST /products/:sku/checks` | employee | `{counts: [{date, units, wasted?}], is_full?, happened_at?}`. `units` are left after `wasted` were taken off, and 0 confirms the batch gone. A full check also confirms that every other date is gone |
| `POST /products/:sku/waste` | employee | `{date, units, happened_at?}` that were thrown away, and aren't in a check |
| `POST /products/:sku/returns` | employee | `{date, units, happened_at?}` that were put back on the shelf |
| `POST /products/:sku/history/:id/cancel` | manager, or its author | Takes a record back, and replies with the stock |
| `POST /products/:sku/history/:id/correct` | manager, or its author | Cancels a record and makes another of the same kind, with that kind's body and reply. It takes the old one's place, unless it gives `happened_at` |
| `GET /products/:sku/stock` | employee | The `least` and `most` of each batch that could remain. A new record's reply has this too, and its `record_id` |
| `GET /products/:sku/batches` | employee | Every batch, even those that are gone |
| `GET /products/:sku/history` | employee | Every record, even those that were cancelled, from the latest to happen: `{id, at, received_at, account_id, events, sold_after, cancelled_at, cancelled_by, replaces}` |
| `GET /products?aisle=&retired=`, `/products/:sku`, `/aisles` | employee | The catalog, and each aisle's stocker. `retired=true` gives just the retired products, which are otherwise left out |
| `POST /products`, `PATCH /products/:sku` | manager | `{sku, name, aisle, cost_cents, notice_days?}`. The SKU can't be changed |
| `POST /products/:sku/retire`, `/restore` | manager | Retires a product that the store has dropped, or undoes that. Replies with the product, whose `retired_at` is null unless it's retired. A repeat changes nothing |
| `PUT`, `DELETE /aisles/:aisle/stocker` | manager | `{account_id}` |
| `GET`, `POST /accounts`, `DELETE /accounts/:id` | manager | `{name, role}` |
| `POST /accounts/:id/token` | manager | Makes a token, and ends the last one. The admin's is only changed by `ADMIN_TOKEN` |
| `GET /healthz` | anyone | 200, or 503 if the database doesn't answer within 3 s or the server is stopping. A queue of tills doesn't hold it up, unless `SQL_POOL` is 1 |

- **A batch is listed** from `notice_days` (1 by default) before its date, for as long as any of it could remain.
- **A product is also listed** with `needs_full_count` if more was sold or seen than the records allow, or a check that isn't full found fewer. A full check clears that, and so does a late sale or a change to the records that explains it.
- **Stockers should give `wasted` for whatever they take off** during a check. Those units count as found. Without it they seem to be missing, and the product may need a full count.
- **A new product starts empty.** If some is already in the store, begin with a full check.
- **A retired product refuses new deliveries,** with 409 `retired`. It keeps its SKU, can still be read and edited, and takes sales, other records, corrections and cancellations as before.
- **A retired product is still listed while it has something to check:** a batch that's due and could remain, or a need for a full count. Its last goods could otherwise expire unseen. Once they're off the shelf, a full check that finds none takes it off the lists.
- **An aisle whose products are all retired** is like any other while its check list has something on it. Otherwise it's left out of `GET /aisles`, and reading its check list or giving it a stocker gets 404. It keeps its stocker for when it comes back.
- **An odd line doesn't lose its receipt.** A line whose SKU isn't in the catalog is passed over, whatever its text and its number. If a product has a line whose `units` aren't a whole number from 1 to 100,000, all of its lines on that receipt are passed over, since that one may be voiding another. A `sku` that isn't a string, `units` that aren't a number, or a line that lacks one gets the receipt a 400.
- **To retry a write safely,** send an `idempotency-key` header, which is remembered for a day. A sale needs none, since its receipt number only counts once. A till that sends sales late has to give `sold_at`, in RFC 3339, by a clock that agrees with the database's.
- **A record can say when it happened.** A *record* is a delivery, a return, waste or a check. It counts from its `happened_at`, in RFC 3339, or else from when it reached the server. A time up to 5 minutes ahead counts as now, and one further ahead gets 400. After a late record, a correction or a cancellation, the limits, lists and batches are as if the records that stand had been sent on time, though batches' ids may differ. The exception is a batch that a check confirmed gone, which stays gone even if its only delivery was booked late and then cancelled.
- **A wait doesn't change when a request counts from.** A record or a sale that gives no time, or one that's ahead, counts from when it reached the server, however many tills are waiting. That moment is a record's `received_at`. These limits remain:
  - Two requests that are in flight together can change places if they arrive within about 10 ms of each other, plus the time that a statement takes to reach the database. One that arrives after the other was answered counts after it, unless the database's clock was set back.
  - A request has only reached the server once its headers are read, and that's later if the machine is paused or short of CPU. A late receipt for a product with 1,000 arrivals delayed it by 0.01 s on four cores, and 0.3 s on one. A burst of 600 tills delayed it by 0.03 s.
  - One that waits for over 30 s can fail. A retry counts from its own arrival, so a client that may retry should give the time.
  - Records that give the same `happened_at` count in the order that they were saved, which a wait can change.
- **A change to the records can get 409,** and then changes nothing:
  - `cancelled`: the record has already been cancelled or corrected.
  - `confirmed_gone`: it would cancel or move a check that confirmed a batch gone, correct one so that it no longer does, or leave a count above 0 of a batch that was gone by then. If the goods are really there, record them as a return.
  - `too_late`: more than 1,000 standing records follow it, or its `happened_at` is before the product was in the catalog, or before the upgrade that gave sales their times.
  - `too_many_arrivals`: it would take the shelf past 1,000 arrivals. That can refuse a count, unless it's full.
- **A change has to fit in one request,** since it goes through the later records again. It gets 3 s of computing, and 256 MiB. Past that it gets 503 or 500, nothing is saved, and retrying is unlikely to help. The product's sales wait for it meanwhile. On four cores, with 1,000 later checks:
  - 3 arrivals on the shelf took 0.03 s, and 100 arrivals with 100 dates in each check took 1.3 s.
  - 1,000 arrivals took 3 s with one date in each check, and 4.5 s with ten.
  - 1,000 arrivals were too much if the later checks had 25,000 dates in all, each with waste, even in just 50 checks.
- **A sale can be up to 1,000 records late.** If a product has more than 1,000 staff records after `sold_at`, its lines are passed over and given in `untracked`, like those from before it was in the catalog. Those that were cancelled don't count. The receipt is saved, and its other lines are taken off as usual.
- **A late receipt also has to fit in one request,** since it goes through its products' later records again. It gets 3 s of computing for each product, and 30 s and 256 MiB in all. Past that it gets 503 or 500, none of it is saved, and retrying is unlikely to help. On four cores, these were about the limits:
  - 100 products with 1,000 later records each took 5 s, and 1,000 such products failed.
  - A product with 1,000 arrivals on the shelf and 1,000 later checks took 3.5 s, so a receipt can have about eight of those.
  - Such a product failed if its later checks had 25,000 dates in all, each with waste. 10,000 worked.
- **When a manager leaves, replace the tokens that they made** for others, by `POST /accounts/:id/token`. Closing their account doesn't end those, since that would stop the tills.
- **Other lists come in pages,** as `{items, next}`. Pass `next` as `?after=`. A check list is never cut short, but one that's far beyond any real aisle can fail whole. 10,000 due products with 365 arrivals each got 507.

## What's proved, and what's tested
### Proved
The proofs are about the code that works out limits and lists, for calls that return. They stop at the database, so whatever a SQL statement finds, locks or saves is only tested. That includes finding a late sale's or record's place in the history, and finding the products for a list.

**One product's limits** (src/shelf.stet, src/replay.stet, src/ledger.stet)

A history is *true* if every delivery and return is in it, its records are right, and its records and sales are in the order that they happened. A till's wrong clock, or a late sale with no `sold_at`, can break that.
- A batch's lower limit never exceeds its upper limit, and both are whole numbers that aren't negative.
- In a true history, there's never more of a date than its upper limit. That holds whichever packages were bought or stolen, and even if some sales haven't been taken off.
- If every sale was also taken off and nothing was stolen, there's never less than the lower limit, and the product never comes to need a full count. A sale that was passed over as `untracked` wasn't taken off.
- A true full check puts both limits right, whatever came before.
- Once a record has left a product needing a full count, nothing later in the history ends that but a full check. A late sale or a change to the records alters what came before, so it can.
- Going forward through a history, a date's upper limit only rises when its goods are delivered, returned or counted. Once a check has found none, it stays at 0 until one of those happens, whatever sales arrive.
- The same records and sales, in the same order, give the same limits and the same need for a full count, whenever they were sent.
- A sale is taken off once, and the limits after it are worked out again. It's only passed over if no place was found for it, and then no limit falls. The limit of 1,000 later records is only tested.
- A late record, a correction or a cancellation keeps the number of units sold, and the limits after it are worked out again. Which sales come before the record, and which after, is only tested.
- After a sale or a change to the records, the product's limits that are sent to the database are the ones that were worked out.

**One date's batches** (src/tally.stet)

These are about adding one record to one date. Reading what a record says of each date, and keeping a batch gone when earlier records change, are only tested.
- A batch that's gone is left as it was, unless it's the latest of its date and goods are returned.
- A count above 0 is refused if the latest batch is gone, and not otherwise.
- What the record did can be undone exactly.

**A check** (src/shelf_check.stet)
- A check that gives just what was left and what was wasted keeps a history true, however many dates it has.
- Right or wrong, a check sets both limits of each of its dates to what was counted, as of its time. A full check sets every other date's upper limit to 0.
- A check that isn't full asks for a full count if it finds too few: that is, if the `units` and `wasted` of some of its dates add up to less than those dates' lower limit together.
- A full check never leaves the product needing another.

**One aisle's list,** of the products that were found for it (src/checklist.stet)
- It has every batch whose upper limit is above 0, and whose date is within its notice or has passed, and each product that needs a full count. It has nothing else, and has each of those once.
- Each batch is shown with its own limits.
- A product's likely waste is two thirds of the way from the least to the most of its listed batches together, rounded up and valued at cost. If it has a batch, that's at least one unit, and at least as many as are sure to be there.
- The costliest likely waste comes first.
- A product's earliest date and `needs_full_count`, which are what the search goes by, are enough to say whether it belongs on a list.

**Routes**
- A sale only takes goods off after its receipt was found to be new.
- The route for deliveries only records one after its product was locked and found not to be retired. That doesn't cover corrections, which can still give a retired product's earlier delivery any date, units or time.
- Every route that writes needs a signed-in caller. Checking their token and their role, and who may read, are only tested.

### Checked by the database, on each write
- A batch that was confirmed gone only comes back with a return, and its row can only be deleted if a batch of its date has had one. Only a delivery or a return can begin an open batch of a date that has another.
- An entry of the history can't be deleted, or have two corrections. One that's cancelled says by whom, and holds no sales.
- A shelf never holds a date whose batches are all gone. So stock and check lists can't show one, and the 0 that's shown for a gone batch hides nothing. This relies on each writer locking the product first.
- The two columns by which a list finds a product never hide its earliest date, or that it needs a full count.
- An aisle's stocker is a current employee.
- No token is stored for the admin or a closed account.

### Only tested
- That the limits are the tightest possible, and that a check asks for a full count just when no possible shelf fits it. A model lists every shelf that could have come about.
- The SQL: saving shelves and batches, marking a batch gone, placing a late sale, and finding an aisle's products and a stocker's aisles. One test does those for a shelf whose real contents it knows. Another compares the stock and the stockers' lists with a plain model, for a store with several products, aisles, notices, stockers and days.
- Late records, corrections and cancellations as a whole, with who may make them, what's refused, `last_checked_at` and the history. A third model takes any mix of them and of late sales, and works everything out again from the start. Other tests upgrade an old database.
- Retiring and restoring: that they leave a product's limits, batches and history alone, which products and aisles are shown, that an aisle with something to check can be given a stocker, that a retired product's goods stay on the lists, and races with deliveries. The model of a store retires and restores products too.
- Turning a request into its record, adding up a receipt's lines, passing over the odd ones and taking each product's off, today's date, the order of products whose likely waste is the same, and copying limits into the replies for stock and batches.
- That a sale or a record counts from when it reached the server, even if it waits to sign in, for a connection or for a lock, or goes to a copy whose clock is wrong.
- The health check, with a database that refuses, hangs or drops its connections, and during a queue of tills.
- The roles, tokens, retries, restarts and races. test/largest.py runs two copies of the built server, with racing tills, corrections and retirements, and the largest requests. The scripts in slow/ are run by hand. long_history.py sends late sales of a product with about 4,000 records, and queue_of_tills.py has up to 1,000 tills wait behind a slow receipt.
