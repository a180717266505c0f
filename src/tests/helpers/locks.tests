// Makes requests wait, for a product's lock or for a connection to the database.
import tasks
import server/db
import server/test_db
import ../../access
import ./requests { add_account, post_sale, sale }

// Holds a product's lock for two seconds, as a long receipt might. If `stops_sign_in`, the accounts
// can't be read meanwhile either.
pub fn hold_lock(sku: Str, stops_sign_in: Bool = false) {
  with db.Pool = db.new_pool(), db.Db = test_db.of_scene() {
    db.transaction_no_retry(tx => {
      if stops_sign_in { tx.execute("lock table account") }
      _ = tx.one<Int>("select id from {access.products()} where sku = {sku} for update")
      _ = tasks.sleep(2s)
    })
  }
}

// Sends two requests, half a second apart, while a product's lock is held.
pub fn while_locked(sku: Text, first: concurrent fn(), second: concurrent fn()) {
  tasks.each_index(3, i => {
    _ = tasks.sleep(500ms * i)
    match i {
      0 => hold_lock(sku)
      1 => first()
      else => second()
    }
  })
}

// Has this many tills wait for eggs, and meanwhile sends two requests, half a second apart. Twenty
// are enough to take all of the server's connections to the database.
pub fn during_a_queue(tills: Int, first: concurrent fn(), second: concurrent fn()) {
  clients = List.filled_by(tills, i => add_account("till {i}", :till).client)
  _ = tasks.all(
    () => while_locked("eggs", first, second),
    () => {
      _ = tasks.sleep(300ms)
      tasks.each_index(tills, i => {
        expect post_sale(sale("queued {i}", [("eggs", 1)]), by: clients[i]).status() == 200
      })
    },
  )
}
