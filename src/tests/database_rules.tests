// What the database refuses by itself, if a faulty route should ever send it.
import keys
import sql
import server/db
import server/scenarios
import server/test_db
import ../access
import ./helpers/replies { stock_of }
import ./helpers/requests {
  admin, book, cancel, counted, deliver, goods, post_check, post_milk, post_product,
}
import ./helpers/scenes { fake_keys, is_allowed, with_milk }

with scenarios, Keys, keys.KeyChecks = fake_keys()

test "the database itself refuses to bring a batch back without a return" {
  with_milk(() => {
    deliver("milk", 3, 10)
    _ = post_check("milk", [counted(3, 0)])
    with db.Pool = db.new_pool(), db.Db = test_db.of_scene() {
      expect db.execute("update {access.batches()} set confirmed_gone_at = null") fails _
      expect db.execute("update {access.batches()} set confirmed_gone_at = null, returned = 1") == 1
    }
  })
}

test "the database itself refuses a shelf that holds a batch that's gone" {
  with_milk(() => {
    _ = post_product(admin(), "eggs")
    for (sku, day) in [("milk", 3), ("milk", 5), ("eggs", 5)] { deliver(sku, day, 10) }
    (products, batches) = (access.products(), access.batches())
    expect not is_allowed("update {batches} set confirmed_gone_at = now() where id = 2")

    // This puts back the shelf that milk's second delivery left.
    restore: sql.Statement = """
      update {products}
      set shelf = (select shelf from {access.entries()} where id = 4), needs_full_count = false
      where sku = 'milk'
      """
    _ = post_check("milk", [counted(3, 10), counted(5, 0)], is_full: each(false, true))
    expect not is_allowed(restore) and stock_of("milk") == "3:10-10"
    _ = post_milk(:returns, goods(5, 1))
    expect is_allowed(restore) and stock_of("milk") == "3:10-10 5:10-10"
  })
}

test "the database itself refuses to replace a batch that's gone, unless by a delivery" {
  with_milk(() => {
    deliver("milk", 3, 10)
    _ = post_check("milk", [counted(3, 0)])
    batches = access.batches()
    expect not is_allowed("delete from {batches}")
    for delivered in [0, 1] {
      expect is_allowed("""
        insert into {batches} (product_id, date, delivered) values (1, '2027-03-03', {delivered})
        """)
        == (delivered > 0)
    }
  })
}

test "the database itself keeps a batch that's on the shelf, and one whose return was cancelled gone" {
  with_milk(() => {
    deliver("milk", 3, 10)
    expect not is_allowed("delete from {access.batches()}")
    _ = post_check("milk", [counted(3, 0)])
    expect cancel(book(:returns, goods(3, 1))).status() == 200
    expect not is_allowed("update {access.batches()} set confirmed_gone_at = null")
  })
}

test "the database itself refuses a summary that would keep a product off its list" {
  with_milk(() => {
    for day in [20, 3] { deliver("milk", day, 10) }
    _ = post_milk(:waste, goods(4, 1))
    products = access.products()
    expect not is_allowed("update {products} set first_date = '2027-03-04'")
    expect not is_allowed("update {products} set first_date = null")
    expect not is_allowed("update {products} set needs_full_count = false")
    expect is_allowed("update {products} set first_date = '2027-03-03', needs_full_count = true")
  })
}
