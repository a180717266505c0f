# Tonight's Date Checks

An HTTP service on Postgres that works out which of a supermarket's shelves could still hold expiring goods. Deliveries have dates and checkout scans don't, so it keeps the least and the most that could remain of each dated batch. Shelf checks and waste tighten those limits, and each stocker gets their aisles' products that are worth checking, with the most likely waste first.

## Running it
`stet build` writes the server to tmp/main, and `stet release` writes a release to out/. It needs Postgres 14 or later, and makes its own tables.

    export ADMIN_TOKEN=$(openssl rand -hex 16)
    TIME_ZONE=Europe/London kit/bin/with-database tmp/main &

| Setting | |
|-|-|
| `ADMIN_TOKEN` | The first manager's token, of 16 bytes or more |
| `DATABASE_URL` | The store's database. Without it, `with-database` starts one for development |
| `TIME_ZONE` | The store's, which decides what today is. The default is UTC |
| `HOST`, `PORT`, `HOSTS` | Where it listens (127.0.0.1:8080), and the names that it answers to |

Once it's listening:

    api() { path=$1; shift; curl -s "127.0.0.1:8080$path" -H "Authorization: Bearer $ADMIN_TOKEN" "$@"; echo; }
    today=$(date +%F)

    api /products --json '{"sku":"milk","name":"Whole milk","aisle":"dairy","cost_cents":90}'
    api /products/milk/deliveries --json '{"date":"'$today'","units":10}'
    api /products/milk/deliveries --json '{"date":"2099-01-01","units":10}'
    api /sales --json '{"receipt":"till3-0001","lines":[{"sku":"milk","units":8}]}'
    api /checklist   # 2 to 10 of today's milk remain, and 8 will likely be wasted.

    api /products/milk/checks --json '{"counts":[{"date":"'$today'","units":0,"wasted":7}]}'
    api /checklist   # It's empty. The check also showed that exactly 5 of the fresh milk remain.

## The API
Bodies are JSON, and a `date` is a last selling date. Each account is a `till`, a `stocker`, a `receiver` or a `manager`, and sends its token as a bearer token. An *employee* is anyone but a till, and a manager may do everything.

| Route | Who | |
|-|-|-|
| `GET /checklist` | employee | The lists of your aisles, and of any that have no stocker |
| `GET /aisles/:aisle/checklist` | employee | One aisle's list |
| `POST /products/:sku/deliveries` | receiver | `{date, units}` |
| `POST /sales` | till | `{receipt, sold_at?, lines: [{sku, units}]}`. The reply's `untracked` has the positions of lines that aren't in the catalog |
| `POST /products/:sku/checks` | employee | `{counts: [{date, units, wasted?}], is_full?}`. `units` are left after `wasted` were taken off, and 0 confirms the batch gone. A full check also confirms that every other date is gone |
| `POST /products/:sku/waste` | employee | `{date, units}` that were thrown away, and aren't in a check |
| `POST /products/:sku/returns` | employee | `{date, units}` that were put back on the shelf |
| `GET /products/:sku/stock` | employee | The `least` and `most` of each batch that could remain. The four writes on a product reply with this too |
| `GET /products/:sku/batches`, `…/history` | employee | Every batch, even those that are gone, and who recorded what |
| `GET /products?aisle=`, `/products/:sku`, `/aisles` | employee | The catalog, and each aisle's stocker |
| `POST /products`, `PATCH /products/:sku` | manager | `{sku, name, aisle, cost_cents, notice_days?}`. The SKU can't be changed |
| `PUT`, `DELETE /aisles/:aisle/stocker` | manager | `{account_id}` |
| `GET`, `POST /accounts`, `DELETE /accounts/:id` | manager | `{name, role}` |
| `POST /accounts/:id/token` | manager | Makes a token, and ends the last one |
| `GET /healthz` | anyone | |

- **A batch is listed** from `notice_days` (1 by default) before its date, for as long as any of it could remain.
- **A product is also listed** with `needs_full_count` if more was sold or seen than the records allow. A full check clears that.
- **A new product starts empty.** If some is already in the store, begin with a full check.
- **To retry a write safely,** send an `idempotency-key` header. A sale needs none, since its receipt number only counts once. A till that sends sales late has to give `sold_at`, in RFC 3339, by an accurate clock.
- **Other lists come in pages,** as `{items, next}`. Pass `next` as `?after=`. A check list is always whole.

## What's proved, and what's tested
These are proved of the code that works out one product's limits and one aisle's list:
- A batch's lower limit never exceeds its upper limit, and both are whole numbers that aren't negative.
- If deliveries, returns, sales, waste and counts are true and in order, there's never more of a date than its upper limit, whichever packages were bought or stolen. If none was stolen, there's never less than its lower limit. A true full count puts both right, whatever came before.
- A date's upper limit only rises when its goods are delivered, returned or counted, and a count sets it to what was counted.
- Of the products that were found for an aisle, every batch whose upper limit is above 0, and whose date is within its notice or has passed, is on the list. So is each product that needs a full count. The list is in order of its likely waste.

The database checks on every write that a batch confirmed gone only comes back with a return, and that an aisle's stocker is a current employee.

The rest is only tested:
- That the limits are the tightest possible, against a model that lists every shelf that could have come about.
- Saving shelves, finding an aisle's products and a stocker's aisles, showing a gone batch as empty, and putting late sales in order. One test does those against a shelf whose real contents it knows.
- The estimate of likely waste, the roles, retries, restarts and races. test/largest.py runs two copies of the built server, with racing tills and the largest requests.
