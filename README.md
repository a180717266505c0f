# Tonight's Date Checks

This service tells a supermarket's overnight stockers which shelves could still hold expiring goods, so that they needn't read the date on every package. It's an HTTP API that keeps its data in Postgres.

## How it works
A delivery says when its goods expire, but a checkout scan only says which product was sold. So nobody knows exactly how many of each date are left, and the service keeps track of what's possible.

- A *batch* is all of one product's goods that have the same last selling date.
- A batch's *limits* are the least and the most of it that could still be in the store. If 10 old and 10 fresh cartons of milk arrive and 8 are sold, then 2 to 10 of the old ones remain.
- A *record* is something that an employee reports about a product. It's a delivery, a return to the shelf, waste or a check. A product's records and sales make up its *history*.
- A *check* is a count of some of a product's dates. A *full check* counts all of them. A check that finds none of a batch *confirms it gone*.
- An aisle's *check list* has the products that are worth checking tonight, with the costliest likely waste first.

## Trying it
You need `stet`, Postgres 14 or later, `openssl` and curl 7.82 or later. Run these commands in one shell, from the project's top. They build the server, start it on a new development database, and wait until it answers `ok`. Its log goes to server.log.

    stet build
    export ADMIN_TOKEN=$(openssl rand -hex 16) TIME_ZONE=Europe/London
    DATA=$(mktemp -d) kit/bin/with-database tmp/main 2> server.log &
    server=$!
    curl -s --retry 60 --retry-delay 1 --retry-connrefused 127.0.0.1:8080/healthz; echo

Add milk to the catalog. Then deliver 10 cartons that expire today and 10 that will last, sell 8, and ask for tonight's list.

    api() { route=$1; shift; curl -s "127.0.0.1:8080$route" -H "Authorization: Bearer $ADMIN_TOKEN" "$@"; echo; }
    today=$(TZ=$TIME_ZONE date +%F)

    api /products --json '{"sku":"milk","name":"Whole milk","aisle":"dairy","cost_cents":90}'
    api /products/milk/deliveries --json '{"date":"'$today'","units":10}'
    api /products/milk/deliveries --json '{"date":"2099-01-01","units":10}'
    api /sales --json '{"receipt":"till3-0001","lines":[{"sku":"milk","units":8}]}'
    api /checklist

On 9 January 2027 the last reply is this, though it comes on one line:

```json
{"aisles": [{
  "aisle": "dairy",
  "today": "2027-01-09",
  "products": [{
    "sku": "milk",
    "name": "Whole milk",
    "likely_waste_units": 8,
    "likely_waste_cents": 720,
    "needs_full_count": false,
    "last_checked_at": null,
    "batches": [{"date": "2027-01-09", "least": 2, "most": 10}]
  }]
}]}
```

The stocker works down the list. For each product they look for the dates in `batches`, take off what can't be sold, and send a check that says how many of each date they left and how many they wasted. If `needs_full_count` is true, they count every date of that product, and add `"is_full": true`.

Say that they find 7 of today's milk, and throw all of it away:

    api /products/milk/checks --json '{"counts":[{"date":"'$today'","units":0,"wasted":7}]}'
    api /checklist

The list is now `{"aisles":[]}`. The check's reply also shows that exactly 5 of the fresh milk remain, although nobody counted them. When you've finished, stop the server, which stops its database too:

    kill $server

## Running it for a store
`stet release` writes a release to out/. One database holds one store, and any number of copies of the server can share it. The server makes its own tables. If you're replacing an older build, read [Upgrading](#upgrading) first.

| Setting | |
|-|-|
| `ADMIN_TOKEN` | This is the token of the first manager, the admin. It needs 16 bytes or more. |
| `DATABASE_URL` | This names the store's database. Without it, `with-database` starts one for development. |
| `TIME_ZONE` | The store's time zone decides what today is. The default is UTC. |
| `HOST`, `PORT`, `HOSTS` | The first two say where it listens, which by default is 127.0.0.1:8080. `HOSTS` lists the names that it answers to. |

## The API
Bodies are JSON, a `date` is a last selling date, and times are in RFC 3339. Each account is a `till`, a `stocker`, a `receiver` or a `manager`, and sends its token as a bearer token. An *employee* is anyone but a till, and a manager may do everything.

| Route | Who | What it does |
|-|-|-|
| `GET /checklist` | employee | Gives the check lists of your aisles, and of any that have no stocker. |
| `GET /aisles/:aisle/checklist` | employee | Gives one aisle's check list. |
| `POST /products/:sku/deliveries` | receiver | Records a delivery of `{date, units, happened_at?}`. |
| `POST /sales` | till | Records a sale of `{receipt, sold_at?, lines: [{sku, units}]}`. The reply's `untracked` has the positions of lines that were passed over, because they weren't in the catalog, were odd or came too late. |
| `POST /products/:sku/checks` | employee | Records a check of `{counts: [{date, units, wasted?}], is_full?, happened_at?}`. `units` are left after `wasted` were taken off, and 0 confirms the batch gone. A full check also confirms that every other date is gone. |
| `POST /products/:sku/waste` | employee | Records `{date, units, happened_at?}` that were thrown away, and aren't in a check. |
| `POST /products/:sku/returns` | employee | Records `{date, units, happened_at?}` that were put back on the shelf. |
| `POST /products/:sku/history/:id/cancel` | manager, or its author | Takes a record back, and replies with the stock. |
| `POST /products/:sku/history/:id/correct` | manager, or its author | Cancels a record and makes another of the same kind, with that kind's body and reply. It takes the old one's place, unless it gives `happened_at`. |
| `GET /products/:sku/stock` | employee | Gives the `least` and `most` of each batch that could remain. A new record's reply has this too, and its `record_id`. |
| `GET /products/:sku/batches` | employee | Lists every batch, even those that are gone. |
| `GET /products/:sku/history` | employee | Lists every record, even those that were cancelled, from the latest to happen. Each is `{id, at, received_at, account_id, events, sold_after, cancelled_at, cancelled_by, replaces}`. |
| `GET /products?aisle=&retired=`, `/products/:sku`, `/aisles` | employee | Gives the catalog, one product, or each aisle's stocker. `retired=true` gives just the retired products, which are otherwise left out. |
| `POST /products`, `PATCH /products/:sku` | manager | Adds or edits a product of `{sku, name, aisle, cost_cents, notice_days?}`. The SKU can't be changed. |
| `POST /products/:sku/retire`, `/restore` | manager | Retires a product that the store has dropped, or undoes that. It replies with the product, whose `retired_at` is null unless it's retired. A repeat changes nothing. |
| `PUT`, `DELETE /aisles/:aisle/stocker` | manager | Gives an aisle to `{account_id}`, or takes its stocker off it. |
| `GET`, `POST /accounts`, `DELETE /accounts/:id` | manager | Lists the accounts, adds one of `{name, role}`, or closes one. |
| `POST /accounts/:id/token` | manager | Makes a token, and ends the last one. The admin's is only changed by `ADMIN_TOKEN`. |
| `GET /healthz` | anyone | Gives 200, or 503 if the database doesn't answer within 3 s or the server is stopping. A queue of tills doesn't hold it up, unless `SQL_POOL` is 1. |

## Everyday rules
NOTES.md has the rules that must always hold, and the finer points that aren't here.

### Check lists and checks
- **A batch is listed** from its product's `notice_days` (1 by default) before its date, for as long as any of it could remain. That's so even if it has been checked, and `last_checked_at` says when its product last was.
- **Likely waste is a guess.** It's two thirds of the way from the least to the most, and is valued at cost. It only orders a list, and never keeps anything off it.
- **A product is also listed,** with `needs_full_count`, if more was sold or seen than the records allow, or a check that isn't full found fewer. Theft can cause that. A full check clears it, and so does a late sale or a change to the records that explains it.
- **A check is believed over the records,** and isn't refused for finding too few or too many. It has to count every unit of its dates in the store, including the back room.
- **Stockers should give `wasted` for whatever they take off** during a check. Those units count as found. Without it they seem to be missing, and the product may need a full count.
- **A batch that was confirmed gone needs a return** before its goods can be counted. Until then, a check that finds some gets 409 `confirmed_gone`.
- **A new product starts empty.** If some is already in the store, begin with a full check.

### Sales
- **A receipt counts once,** so a till can safely send it again.
- **A till that sends sales late has to give `sold_at`,** by a clock that agrees with the database's. The sale is then put where it belongs in the history. A line from before its product was in the catalog is passed over.
- **An odd line doesn't lose its receipt.** A line whose SKU isn't in the catalog is passed over, whatever its text and its number. If a product has a line whose `units` aren't a whole number from 1 to 100,000, all of its lines on that receipt are passed over, since that one may be voiding another. A `sku` that isn't a string, `units` that aren't a number, or a line that lacks one gets the receipt a 400.

### Times, and putting records right
- **A record counts from its `happened_at`, and a sale from its `sold_at`.** One that gives no time counts from when it reached the server, by the database's clock, however many tills are waiting. That moment is a record's `received_at`. A time up to 5 minutes ahead counts as that moment too, and one further ahead gets 400.
- **After a late record, a correction or a cancellation,** the limits, lists and batches are as if the records that stand had been sent on time, though batches' ids may differ. The exception is that a batch that was confirmed gone stays gone.
- **Such a change can get 409,** with one of these codes:
  - `cancelled` means that the record has already been cancelled or corrected.
  - `confirmed_gone` means that it would cancel or move a check that confirmed a batch gone, correct one so that it no longer does, or leave a count above 0 of a batch that was gone by then. If the goods are really there, record them as a return.
  - `too_late` and `too_many_arrivals` are explained under [Rare limits](#rare-limits).

### Retired products
- **A retired product refuses new deliveries** with 409 `retired`, even if their `happened_at` is before it was retired. It keeps its SKU, can be read and edited, and takes sales, other records and cancellations. It also takes corrections, which can give an earlier delivery any date or units.
- **It's still listed while it has something to check,** which is a batch that's due and could remain, or a need for a full count. Its last goods could otherwise expire unseen. Once they're off the shelf, a full check that finds none takes it off the lists.
- **An aisle whose products are all retired is hidden** while its check list is empty. It's then left out of `GET /aisles`, and reading its check list or giving it a stocker gets 404. It keeps its stocker for when it comes back, though they can be taken off it meanwhile.

### Clients and accounts
- **To retry a write safely,** send an `idempotency-key` header, which is remembered for a day. A sale needs none.
- **A check list comes whole, and other lists come in pages,** as `{items, next}`. Pass `next` as `?after=`.
- **When a manager leaves, replace the tokens that they made** for others, by `POST /accounts/:id/token`. Closing their account doesn't end those, since that would stop the tills.

## What's proved, and what's tested
`stet prove` checks the proofs, and `stet test --scripts` runs the tests.

### Proved
The proofs are about the code that works out limits and lists, for calls that return. They stop at the database, so whatever a SQL statement finds, locks or saves is only tested. That includes finding a late sale's or record's place in the history, and finding the products for a list.

**One product's limits** (src/shelf.stet, src/replay.stet, src/ledger/)

A history is *true* if every delivery and return is in it, its records are right, and its records and sales are in the order that they happened. A till's wrong clock, or a late sale with no `sold_at`, can break that.
- A batch's lower limit never exceeds its upper limit, and both are whole numbers that aren't negative.
- In a true history, there's never more of a date than its upper limit. That holds whichever packages were bought or stolen, and even if some sales haven't been taken off.
- If every sale was also taken off and nothing was stolen, there's never less than the lower limit, and the product never comes to need a full count. A sale that was passed over as `untracked` wasn't taken off.
- A true full check puts both limits right, whatever came before.
- Once a record has left a product needing a full count, nothing later in the history ends that but a full check. A late sale or a change to the records alters what came before, so it can.
- Going forward through a history, a date's upper limit only rises when its goods are delivered, returned or counted. Once a check has found none, it stays at 0 until one of those happens, whatever sales arrive.
- The same records and sales, in the same order, give the same limits and the same need for a full count, whenever they were sent.
- A sale is taken off once, and the limits after it are worked out again. It's only passed over if no place was found for it, and then no limit falls. The limit of 1,000 later records is only tested.
- A late record, a correction or a cancellation keeps the number of units sold, and the limits after it are worked out again. Which sales come before the record, and which after, is only tested.
- After a sale or a change to the records, the product's limits that are sent to the database are the ones that were worked out.

**One date's batches** (src/tally.stet)

These are about adding one record to one date. Reading what a record says of each date, and keeping a batch gone when earlier records change, are only tested.
- A batch that's gone is left as it was, unless it's the latest of its date and goods are returned.
- A count above 0 is refused if the latest batch is gone, and not otherwise.
- What the record did can be undone exactly.

**A check** (src/shelf_check.stet)
- A check that gives just what was left and what was wasted keeps a history true, however many dates it has.
- Right or wrong, a check sets both limits of each of its dates to what was counted, as of its time. A full check sets every other date's upper limit to 0.
- A check that isn't full asks for a full count if it finds too few: that is, if the `units` and `wasted` of some of its dates add up to less than those dates' lower limit together.
- A full check never leaves the product needing another.

**One aisle's list,** of the products that were found for it (src/checklist.stet)
- It has every batch whose upper limit is above 0, and whose date is within its notice or has passed, and each product that needs a full count. It has nothing else, and has each of those once.
- Each batch is shown with its own limits.
- A product's likely waste is two thirds of the way from the least to the most of its listed batches together, rounded up and valued at cost. If it has a batch, that's at least one unit, and at least as many as are sure to be there.
- The costliest likely waste comes first.
- A product's earliest date and `needs_full_count`, which are what the search goes by, are enough to say whether it belongs on a list.

**Routes**
- A sale only takes goods off after its receipt was found to be new.
- The route for deliveries only records one after its product was locked and found not to be retired. That doesn't cover corrections, which can still give a retired product's earlier delivery any date, units or time.
- Every route that writes needs a signed-in caller. Checking their token and their role, and who may read, are only tested.

### Checked by the database, on each write
- A batch that was confirmed gone only comes back with a return, and its row can only be deleted if a batch of its date has had one. Only a delivery or a return can begin an open batch of a date that has another.
- An entry of the history can't be deleted, or have two corrections. One that's cancelled says by whom, and holds no sales.
- A shelf never holds a date whose batches are all gone. So stock and check lists can't show one, and the 0 that's shown for a gone batch hides nothing. This relies on each writer locking the product first.
- The two columns by which a list finds a product never hide its earliest date, or that it needs a full count.
- An aisle's stocker is a current employee.
- No token is stored for the admin or a closed account.

### Only tested
- The limits are the tightest possible, and a check asks for a full count just when no possible shelf fits it. The test compares them with a model that lists every shelf that could have come about.
- The SQL saves shelves and batches, marks a batch gone, places a late sale, and finds an aisle's products and a stocker's aisles. One test does those for a shelf whose real contents it knows. Another compares the stock and the stockers' lists with a plain model, for a store with several products, aisles, notices, stockers and days.
- Late records, corrections and cancellations are tested as a whole, with who may make them, what's refused, `last_checked_at` and the history. A third model takes any mix of them and of late sales, and works everything out again from the start. Other tests upgrade an old database.
- Retiring and restoring leave a product's limits, batches and history alone. The tests also cover which products and aisles are shown, giving a stocker an aisle with something to check, keeping a retired product's goods on the lists, and races with deliveries. The model of a store retires and restores products too.
- Only tests cover turning a request into its record, adding up a receipt's lines, passing over the odd ones and taking each product's off. The same goes for today's date, the order of products whose likely waste is the same, and copying limits into the replies for stock and batches.
- A sale or a record counts from when it reached the server, even if it waits to sign in, for a connection or for a lock, or goes to a copy whose clock is wrong.
- The health check is tested with a database that refuses, hangs or drops its connections, and during a queue of tills.
- The settings, roles, tokens, retries, restarts and races are only tested, and so are the limits on later records and on arrivals. test/largest.py runs two copies of the built server, with racing tills, corrections and retirements, and the largest requests. The scripts in slow/ are run by hand. long_history.py sends late sales of a product with about 4,000 records, and queue_of_tills.py has up to 1,000 tills wait behind a slow receipt.

## Rare limits
### How far back a history can change
- **A sale can be up to 1,000 records late.** If more than 1,000 of a product's records come after `sold_at`, its lines are passed over and given in `untracked`. The receipt is saved, and its other lines are taken off as usual. Records that were cancelled don't count, here or below.
- **A record gets 409 `too_late`** if it's added, cancelled or corrected where more than 1,000 others follow it. One that's moved has to meet that in both places, and doesn't count itself. It also gets that if its `happened_at` is before its product was in the catalog, or before the upgrade that gave sales their times.

### How much a shelf can hold
An *arrival* is one delivery, return or counted date whose goods could still be on the shelf. A product may have 1,000 of them, even if they share a date, so receivers should book a delivery whole and not case by case. Whatever would go past that gets 409 `too_many_arrivals`, until a check has cleared some. That can refuse a count too, unless it's full.

### Requests that overlap or wait
- Two requests that are in flight together can change places if they arrive within about 10 ms of each other, plus the time that a statement takes to reach the database. Any two can if the database's clock is set back between them.
- A request has only reached the server once its headers are read, and that's later if the machine is paused or short of CPU. A late receipt for a product with 1,000 arrivals delayed it by 0.01 s on four cores, and 0.3 s on one. A burst of 600 tills delayed it by 0.03 s.
- A record or a sale that's overtaken while it waits is treated as a late one, and can be refused or passed over as those are.
- A request that waits for over 30 s can fail. A retry counts from its own arrival, so a client that may retry should give the time.

### Work that's too much for one request
A change to the records, or a late receipt, goes through its products' later records again. It gets 3 s of computing for each product, and 30 s and 256 MiB in all. Past that it gets 503 or 500, none of it is saved, and retrying is unlikely to help. Those products' sales wait for it meanwhile. These times were measured on four cores:

| Request | The product | Result |
|-|-|-|
| A change | 3 arrivals, and 1,000 later checks | 0.03 s |
| A change | 100 arrivals, and 1,000 later checks of 100 dates | 1.3 s |
| A change | 1,000 arrivals, and 1,000 later checks | 3 s with one date in each check, and 4.5 s with ten |
| A late receipt | 1,000 later records | 5 s for 100 such products. 1,000 of them failed |
| A late receipt | 1,000 arrivals, and 1,000 later checks | 3.5 s, so a receipt can have about eight such products |
| Either | 1,000 arrivals, and later checks of 25,000 dates in all, each with waste | It failed, even in just 50 checks. A receipt worked with 10,000 dates |

A check list is never cut short, but one that's far beyond any real aisle can fail whole. 10,000 due products with 365 arrivals each got 507.

## Upgrading
**Before you upgrade from a build that can't cancel records, stop all of its copies.** They'd go on taking sales off without saving their times. The upgrade goes through every saved record once, and an older build won't start afterwards.

**Stop all copies of a build that can't retire products before anyone retires one.** They'd go on accepting its deliveries. Such a build won't start after the upgrade either.
