// Accounts, their tokens, and which roles each route lets in.
import keys
import server/scenarios { TestClient, anonymous }
import ../access { Role }
import ./helpers/requests { Account, add_account, admin, with_token }
import ./helpers/scenes { fake_keys, with_milk, with_server }

with scenarios, Keys, keys.KeyChecks = fake_keys()

// ## Tokens

test "only a manager hands out tokens, and a new token ends the last one" {
  with_server(() => {
    ann = add_account("ann", :stocker)
    expect ann.client.get("/products").status() == 200
    expect ann.client.post("/accounts/{ann.id}/token", "").status() == 403
    expect admin().post("/accounts/{ann.id}/token", "").status() == 201
    expect ann.client.get("/products").status() == 401
  })
}

test "a closed account can't sign in or get a token, and the admin's can't be closed" {
  with_server(() => {
    ann = add_account("ann", :stocker)
    expect admin().delete("/accounts/{ann.id}").status() == 204
    expect ann.client.get("/products").status() == 401
    expect admin().post("/accounts/{ann.id}/token", "").status() == 404
    expect admin().get("/accounts").json_at("items.1.is_closed") == "true"
    expect admin().delete("/accounts/1").status() == 409
  })
}

test "a manager who has left can't come back as the admin" {
  with_server(() => {
    mia = add_account("mia", :manager)
    expect mia.client.post("/accounts/{access.admin_id}/token", "").status() == 409
    expect admin().delete("/accounts/{mia.id}").status() == 204
    expect mia.client.get("/accounts").status() == 401 and admin().get("/accounts").status() == 200
  })
}

// The first account is the admin's.
type Holder = Int where 0 <= it <= 2
type AccountStep = replace_token(Holder) | close(Holder)
type AccountSteps = List<AccountStep> where it.size <= 6

test "an open account has just one token that works, and a closed one has none" (
  steps: AccountSteps,
) {
  with_server(() => {
    var accounts = [
      Account { id: access.admin_id, client: admin() },
      add_account("mia", :manager),
      add_account("ann", :stocker),
    ]
    var ended = List<TestClient>(), closed = Set<Holder>()
    for step in steps {
      match step {
        :replace_token(holder) => {
          edit account = accounts[holder]
          reply = admin().post("/accounts/{account.id}/token", "")
          if holder > 0 {
            expect reply.status() == if closed.has(holder) { 404 } else { 201 }
          }

          if reply.status() == 201 {
            ended.push(replace(edit account.client, with_token("new", reply.text_at("token"))))
          }
        }
        :close(holder) => if admin().delete("/accounts/{accounts[holder].id}").status() == 204 {
          closed.add(holder)
        }
      }

      for client in ended { expect client.get("/products").status() == 401 }
      for holder, account in accounts {
        expect account.client.get("/products").status()
          == if closed.has(holder) { 401 } else { 200 }
      }
    }
  })
}

// ## Roles

test "each route lets in just the roles whose job it is" {
  employees: List<Role> = [:stocker, :receiver, :manager]
  routes: List<(Str, Str, List<Role>)> = [
    ("GET", "/accounts", [:manager]),
    ("POST", "/accounts", [:manager]),
    ("DELETE", "/accounts/99", [:manager]),
    ("POST", "/accounts/99/token", [:manager]),
    ("POST", "/products", [:manager]),
    ("PATCH", "/products/milk", [:manager]),
    ("POST", "/products/milk/retire", [:manager]),
    ("POST", "/products/milk/restore", [:manager]),
    ("PUT", "/aisles/dairy/stocker", [:manager]),
    ("DELETE", "/aisles/dairy/stocker", [:manager]),
    ("POST", "/sales", [:till, :manager]),
    ("POST", "/products/milk/deliveries", [:receiver, :manager]),
    ("POST", "/products/milk/returns", employees),
    ("POST", "/products/milk/waste", employees),
    ("POST", "/products/milk/checks", employees),
    ("POST", "/products/milk/history/99/cancel", employees),
    ("POST", "/products/milk/history/99/correct", employees),
    ("GET", "/products", employees),
    ("GET", "/products/milk", employees),
    ("GET", "/products/milk/stock", employees),
    ("GET", "/products/milk/batches", employees),
    ("GET", "/products/milk/history", employees),
    ("GET", "/aisles", employees),
    ("GET", "/aisles/dairy/checklist", employees),
    ("GET", "/checklist", employees),
  ]

  with_milk(() => {
    clients = Role.all.map(role => add_account(role.name, role).client)
    for (method, path, allowed) in routes {
      body = if method is "GET" | "DELETE" { "" } else { "\{}" }
      for stranger in [anonymous(), with_token("eve", "a token that nobody was given")] {
        expect stranger.call(method, path, body).status() == 401
      }

      for role in Role.all {
        status = clients[Int(role)].call(method, path, body).status()
        expect (status == 403) == not allowed.has(role) and status != 401 and status < 500
      }
    }
  })
}
