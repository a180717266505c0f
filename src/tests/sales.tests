// Receipts: how their lines are read, and that each counts once. late_sales.tests has `sold_at`.
import json
import keys
import tasks
import server/scenarios { Reply }
import ./helpers/replies { is_refused, stock_of }
import ./helpers/requests {
  add_account, admin, deliver, post_product, post_sale, raw_sale, sale, sell,
}
import ./helpers/scenes { Basket, Sku, fake_keys, skip, today, with_milk, with_server }

with scenarios, Keys, keys.KeyChecks = fake_keys()

test "a receipt's lines are added up, and those that aren't in the catalog are passed over" {
  with_milk(() => {
    (ann, till) = (add_account("ann", :stocker).client, add_account("till", :till).client)
    for day in [3, 5] { deliver("milk", day, 10) }
    body = sale("r1", [("milk", 3), ("light bulb", 1), ("milk", 1)])
    expect post_sale(body, by: ann).status() == 403
    expect post_sale(body, by: till).json_at("untracked") == "[1]"
    expect post_sale(sale("r2", [("milk", -1)]), by: till).json_at("untracked") == "[0]"
    expect stock_of("milk") == "3:6-10 5:6-10"
  })
}

test "a receipt needs a number of up to 100 bytes, and 1 to 1,000 lines" {
  with_milk(() => {
    for (number, lines, status) in [
      (0, 1, 400),
      (101, 1, 400),
      (1, 0, 400),
      (1, 1001, 400),
      (100, 1000, 200),
    ] {
      body = sale("r".repeat(number), List.filled(lines, ("bag", 1)))
      expect post_sale(body).status() == status
    }
  })
}

// ## Repeats

test "a receipt counts once, even if its reply is lost and it's sent again days later" {
  with_milk(() => {
    deliver("milk", 3, 10)
    _ = simulate(only: [:lost_reply], () => post_sale(sale("r1", [("milk", 4)])))
    sell("r1", "milk", 4)
    skip(72h)
    expect post_sale(sale("r1", [("milk", 4)])).json_at("is_repeat") == "true"
    expect post_sale(sale("r1", [("milk", 5)])).status() == 409
    expect stock_of("milk") == "3:6-6"
  })
}

test "a till whose first reply was lost is still told which lines were passed over" {
  with_milk(() => {
    body = sale("r1", [("milk", 1), ("light bulb", 1)])
    _ = post_sale(body)
    expect post_sale(body).body == `{"is_repeat":true,"untracked":[1]}`
  })
}

test "each copy of a receipt is told what the first passed over, whatever has been added since" (
  basket: Basket,
  is_stocked: [Bool; 3],
) {
  with_server(() => {
    for sku in Sku.all {
      if is_stocked[Int(sku)] { _ = post_product(admin(), sku.name) }
    }

    var untracked = List<Int>()
    for at, sku in basket {
      if not is_stocked[Int(sku)] { untracked.push(at) }
    }

    body = sale("r1", basket.map(sku => (sku.name, 1)))
    var replies = tasks.map_index(2, _ => post_sale(body))
    for sku in Sku.all { _ = post_product(admin(), sku.name) }
    replies.push(post_sale(body))

    expect replies.count(reply => reply.json_at("is_repeat") == "false") == 1
    for reply in replies { expect reply.json_at("untracked") == json.encode(untracked) }
  })
}

test "tills that sell at once lose no sale, and repeat none" {
  with_milk(() => {
    _ = post_product(admin(), "eggs")
    for sku in ["milk", "eggs"] { deliver(sku, 3, 20) }
    statuses = tasks.map_index(6, i => {
      number = i / 2  // Each receipt is sent twice.
      lines = if number == 1 { [("eggs", 2), ("milk", 1)] } else { [("milk", 1), ("eggs", 2)] }
      post_sale(sale("r{number}", lines)).status()
    })

    expect statuses.all(status => status == 200)
    expect stock_of("milk") == "3:17-17" and stock_of("eggs") == "3:14-14"
  })
}

// ## Odd lines

fn post_mixed_basket(apples: Str) -> Reply {
  post_sale(raw_sale("r1", [
    (`"milk"`, "1"),
    (`"apples"`, apples),
    (`"coupon"`, "-1"),
    (`"bag"`, "0"),
    (`"a\u0000b"`, "1"),
    (`""`, "1"),
  ]))
}

test "odd lines that aren't in the catalog are passed over, and their receipt counts once" {
  with_milk(() => {
    deliver("milk", today, 10)
    expect post_mixed_basket("0.45").body == `{"is_repeat":false,"untracked":[1,2,3,4,5]}`
    expect stock_of("milk") == "1:9-9"
    for apples in ["0.45", "0.450", "45e-2"] {
      expect post_mixed_basket(apples).body == `{"is_repeat":true,"untracked":[1,2,3,4,5]}`
    }

    expect is_refused(post_mixed_basket("0.5"), "receipt_reused") and stock_of("milk") == "1:9-9"
  })
}

test "an odd line has all of its product's lines passed over, but a malformed one gets 400" {
  with_server(() => {
    for sku in ["cream", "butter"] {
      _ = post_product(admin(), sku)
      deliver(sku, today, 10)
    }

    reply = post_sale(sale("r1", [("cream", 2), ("butter", 1), ("cream", -1)]))
    expect reply.status() == 200 and reply.json_at("untracked") == "[0,2]"
    for line in [
      `{"sku":"cream"}`,
      `{"sku":"cream","units":"1"}`,
      `{"sku":"cream","units":null}`,
      `{"sku":"cream","units":[1]}`,
      `{"units":1}`,
      `{"sku":7,"units":1}`,
      `{"sku":null,"units":1}`,
    ] {
      lines: List<Text> = [`{"sku":"butter","units":1}`, line]
      body = json.object().put("receipt", "r2").raw_list("lines", lines)
      expect post_sale(body).status() == 400
    }

    expect stock_of("cream") == "1:10-10" and stock_of("butter") == "1:9-9"
  })
}

// Each number as a till might write it, and the units that it stands for, if they can be sold.
table Written      | json: Str                | units: Int? {
  one              | "1"                      | 1
  most             | "100000"                 | 100_000
  with_a_point     | "2.0"                    | 2
  with_an_exponent | "30e-1"                  | 3
  zero             | "0"                      | none
  minus_zero       | "-0.0"                   | none
  voided           | "-1"                     | none
  weighed          | "0.45"                   | none
  nearly_one       | "1.00000000000000000001" | none
  too_many         | "100001"                 | none
  beyond_an_int    | "18446744073709551617"   | none
  beyond_a_float   | "1e99999999999999999999" | none
}

type Scanned = product(Sku) | with_nul(Sku) | with_half_a_pair(Sku) | very_long | other(Text)
type ScannedLines = List<(Scanned, Written)> where it.size <= 7

fn Scanned.json(self) -> Text {
  match self {
    :product(sku) => json.quote(sku.name)
    :with_nul(sku) => "\"{sku}\\u0000\""
    :with_half_a_pair(sku) => "\"{sku}\\ud83d\""
    :very_long => json.quote("x".repeat(10_000))
    :other(text) => json.quote(text)
  }
}

test "whatever else is on a receipt, a product is taken off just if all its own lines are whole" (
  between: ScannedLines,
) {
  set_time_limit(5m)
  var lines: List<(Scanned, Written)> = [(:product(:milk), :one), (:product(:eggs), :one)]
  for line in between { lines.insert(1, line) }
  with_server(() => {
    for sku in Sku.all {
      _ = post_product(admin(), sku.name)
      for _ in 0..8 { deliver(sku.name, today, 100_000) }
    }

    var left = List<Int>(), tracked = Set<Text>()
    for sku in Sku.all {
      own = lines.filter(line => line.0.json() == json.quote(sku.name))
      sold = own.filter_map(line => line.1.units)
      if sold.size == own.size { tracked.add(json.quote(sku.name)) }
      left.push(800_000 - if sold.size == own.size { sold.sum() } else { 0 })
    }

    skus = lines.map(line => line.0.json())
    untracked = List.filled_by(lines.size, at => at).filter(at => not tracked.has(skus[at]))
    for is_repeat in [false, true] {
      reply = post_sale(raw_sale("r1", lines.map(line => (line.0.json(), copy line.1.json))))
      expect reply.body == "\{\"is_repeat\":{is_repeat},\"untracked\":{json.encode(untracked)}}"
      expect Sku.all.map(sku => admin().get("/products/{sku}/stock").int_at("total")) == left
    }
  })
}
