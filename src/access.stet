// Who is calling, and which rows they may reach. A statement takes each table from one of these
// functions.

import error
import json { Json }
import keys
import sql { Row }
import server/auth
import server/http { SignedIn, Staff }
import server/row_ids
import server/tables
import server/verbs

// ## Callers

// The library knows a role by its position. A manager is its `Staff`, so that one comes last.
pub type Role = till | stocker | receiver | manager
pub Role is Json
pub Role is Row

// The first migration adds this account, which is a manager.
pub const admin_id = 1

data TokenOwner is Row { id: Int, role: Role }

// When a request reached this copy of the server. Only `sign_in` makes one, since that's the first
// of our code to see a request. A handler may not start until long after.
pub type Arrival { at: MonotonicTime }

pub fn Arrival.time_since(self) -> Duration { Clock.monotonic() - @at }

pub data Requester { account_id: Int, arrival: Arrival }

// The library keeps a caller's idempotency keys under this name, so it mustn't vary by request.
fn account_name(caller: Requester) -> Text { "{caller.account_id}" }

// The admin's token is a setting. Every other is stored, as its hash.
pub fn sign_in(request: http.SignInRequest, admin_token: keys.Key) -> auth.SignIn<Requester> {
  arrival = Arrival { at: Clock.monotonic() }
  proof = auth.verify_key("ADMIN_TOKEN", request.bearer(), admin_token) catch e {
    return auth.key_unavailable(e)
  }

  if proof is not none {
    return auth.by_proof_lookup_with_id(
      proof,
      _ => :found(Requester { account_id: admin_id, arrival }, Int(Role.manager)),
      account_name,
    )
  }

  auth.by_hash_with_id(request.bearer(), hash => {
    owner = Accounts.whole().find_by_token<TokenOwner>("token_hash", hash) else return :unknown
    :found(Requester { account_id: owner.id, arrival }, Int(owner.role))
  }, account_name)
}

// Returns the caller's account, or fails with 403 if they have none of the roles.
fn account_with_role(caller: SignedIn<Requester>, roles: [Role]) -> Int {
  if not roles.any(role => Int(role) == caller.role) { fail error.forbidden() }
  caller.id.account_id
}

// Anyone who works in the store. A till isn't one, so its token can't read or correct the records.
pub check Employee { pub readonly account_id: Int, pub readonly arrival: Arrival, is_manager: Bool }

pub fn Employee.may_change_record_of(self, author_id: Int) -> Bool {
  @is_manager or @account_id == author_id
}

pub Employee is verbs.Caller<Requester> {
  checks = ["not a till"]

  fn admit(take by: SignedIn<Requester>, _given: (), edit _tx: verbs.NoDatabase) -> Employee {
    Employee {
      account_id: account_with_role(by, [:stocker, :receiver, :manager]),
      arrival: by.id.arrival,
      is_manager: by.role == Int(Role.manager),
    }
  }
}

// Someone who may record deliveries.
pub check Receiver { pub readonly account_id: Int, pub readonly arrival: Arrival }

pub Receiver is verbs.Caller<Requester> {
  checks = ["not a till", "not a stocker"]

  fn admit(take by: SignedIn<Requester>, _given: (), edit _tx: verbs.NoDatabase) -> Receiver {
    Receiver { account_id: account_with_role(by, [:receiver, :manager]), arrival: by.id.arrival }
  }
}

// Someone who may record sales.
pub check Till { pub readonly arrival: Arrival }

pub Till is verbs.Caller<Requester> {
  checks = ["not a stocker", "not a receiver"]

  fn admit(take by: SignedIn<Requester>, _given: (), edit _tx: verbs.NoDatabase) -> Till {
    _ = account_with_role(by, [:till, :manager])
    Till { arrival: by.id.arrival }
  }
}

// ## Tables

pub type Accounts {}

Accounts is tables.OfMember {
  name = "account"
  member_column = "id"
}

pub type Products {}

Products is tables.Shared {
  name = "product"
  fixed = ["sku"]
}

pub Products is row_ids.Table {
  Key = Int
  fn column() -> row_ids.Column { Products.whole().ids_in("id") }
}

pub type Batches {}

Batches is tables.Shared {
  name = "batch"
  fixed = ["product_id", "date"]
}

pub type Entries {}

Entries is tables.Shared {
  name = "entry"
  fixed = ["product_id", "at", "place", "received_at", "account_id", "events", "replaces"]
}

pub type Effects {}
Effects is tables.Shared { name = "effect" }

pub type Sales {}

Sales is tables.Shared {
  name = "sale"
  fixed = ["product_id", "at", "units"]
}

pub type Receipts {}
Receipts is tables.Shared { name = "receipt" }

pub type Assignments {}
Assignments is tables.Shared { name = "assignment" }

pub fn accounts_for_staff(staff: Staff<Requester>) -> sql.Writable<Accounts, sql.Everyone> {
  Accounts.whole().for_staff(staff)
}

// There's one store, so all of its accounts share these.
pub fn products() -> sql.Writable<Products, sql.Everyone> { Products.rows() }
pub fn batches() -> sql.Writable<Batches, sql.Everyone> { Batches.rows() }
pub fn entries() -> sql.Writable<Entries, sql.Everyone> { Entries.rows() }
pub fn effects() -> sql.Writable<Effects, sql.Everyone> { Effects.rows() }
pub fn sales() -> sql.Writable<Sales, sql.Everyone> { Sales.rows() }
pub fn receipts() -> sql.Writable<Receipts, sql.Everyone> { Receipts.rows() }
pub fn assignments() -> sql.Rows<Assignments> { Assignments.rows().read_only() }

pub fn assignments_for_staff(_: Staff<Requester>) -> sql.Writable<Assignments, sql.Everyone> {
  Assignments.rows()
}
