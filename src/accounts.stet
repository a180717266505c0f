// Managers add accounts for people and tills, and hand out their tokens.
import error
import json { Json }
import sql { Row }
import server/auth
import server/db { Page, Tx }
import server/http { Created, Staff }
import server/owned
import server/row
import server/verbs { Verbs }
import ./access { Requester, Role }

pub fn add_routes(edit router: http.Router<Requester>) {
  router.read("GET /accounts", list_accounts)
  router.change("POST /accounts", add_account)
  router.change("DELETE /accounts/:id", close_account)

  // A token is never stored, so a retry can't be sent the same one. It gets a new one.
  router.change("POST /accounts/:id/token", replace_token, key: :ignored)
}

type Name = Text where 1 <= it.char_count() <= 100

data Account is Json, Row { id: Int, name: Name, role: Role, is_closed: Bool }

fn list_accounts(staff: Staff<Requester>, paging: owned.Wanted<200>) -> Page<Account> {
  db.page<Account>(access.accounts_for_staff(staff), "id", paging.page())
}

data NewAccount is Json { name: Name, role: Role }
data Added is Json, Row { id: Int }

fn add_account(staff: Staff<Requester>, edit tx: Tx, new: NewAccount) -> Created<Added> {
  Created(row.required(tx.execute_one<Added>("""
    insert into {access.accounts_for_staff(staff)} (name, role) values ({new.name}, {new.role})
    returning *
    """)))
}

// The account's last token stops working. `must_change` fails with 404 if no row matches.
fn replace_token(staff: Staff<Requester>, edit tx: Tx, id: Int) -> http.Response {
  if id == access.admin_id {
    fail error.conflict("The admin's token is set by ADMIN_TOKEN.")
  }

  token = auth.new_token()
  tx.must_change("""
    update {access.accounts_for_staff(staff)} set token_hash = {token.hash}
    where id = {id} and not is_closed
    """)
  http.json_with_token(201, "token", token)
}

// The row is kept, since it says who made the account's records. Its aisles go on everyone's list.
fn close_account(staff: Staff<Requester>, edit tx: Tx, id: Int) {
  if id == access.admin_id { fail error.conflict("The admin's account can't be closed.") }
  tx.must_change("""
    update {access.accounts_for_staff(staff)} set is_closed = true, token_hash = null
    where id = {id}
    """)

  // This comes second, since giving out an aisle waits for the lock that the update took.
  tx.execute("delete from {access.assignments_for_staff(staff)} where account_id = {id}")
}
