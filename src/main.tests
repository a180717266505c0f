// What main.stet decides: the settings that the server starts with, and its health check. The other
// tests of the whole server are in tests/, by subject.
import keys { FakeKeys }
import server/db { Schema }
import server/scenarios {
  CommandResult, anonymous, becomes_true, consistently, run_command, set_peer, silence_connections,
  start, wait,
}
import server/test_db
import ./tests/helpers/locks { during_a_queue }
import ./tests/helpers/requests { admin, with_token }
import ./tests/helpers/scenes { fake_keys, with_eggs_and_milk, with_milk }

with scenarios, Keys, KeyChecks = fake_keys()

// ## Settings

fn fails_naming(setting: Str, ended: CommandResult) -> Bool {
  ended.exit_code != 0 and ended.stderr.contains(setting)
}

test "the server only starts with an admin's token of 16 bytes, and a real time zone"
    with Keys, KeyChecks = FakeKeys.with_keys([("DATABASE_URL", "".bytes)]) {
  test_db.run(main, database.Migrations.steps, autostart: false, () => {
    expect fails_naming("ADMIN_TOKEN", run_command(""))
    Keys.put("ADMIN_TOKEN", "x".repeat(15))
    expect fails_naming("ADMIN_TOKEN", run_command(""))

    token = "x".repeat(16)
    Keys.put("ADMIN_TOKEN", token)
    expect fails_naming("TIME_ZONE", run_command("TIME_ZONE=Europe/Nowhere"))
    start([])
    expect becomes_true(10s, () => with_token("admin", token).get("/accounts").end is :status(200))
  })
}

// ## The health check

fn health() -> Int { anonymous().get("/healthz").status() }

// A slow answer counts toward the time.
fn is_health_within_10s(status: Int) -> Bool {
  began = Clock.now()
  becomes_true(10s, () => health() == status) and Clock.now() - began <= 10s
}

test "the health check fails while the database is cut off, and passes once it's back" {
  with_milk(() => {
    expect health() == 200
    set_peer("sql", :down)
    expect is_health_within_10s(503)
    set_peer("sql", :ok)
    expect is_health_within_10s(200)
  })
}

type Outage = refuses | hangs | drops | goes_silent
type OutageSeconds = Int where 0 <= it <= 20
type Outages = List<(Outage, OutageSeconds)> where 1 <= it.size <= 3

test "whatever cuts the database off, the health check says whether a list can be read" (
  outages: Outages,
  was_busy: Bool,
) {
  set_time_limit(5m)
  with_eggs_and_milk(() => {
    // So every connection is open.
    if was_busy {
      during_a_queue(20, () => {}, () => {})
    }

    for (outage, seconds) in outages {
      if outage == :goes_silent { silence_connections("sql") }
      set_peer("sql", match outage {
        :refuses => :down
        :hangs | :goes_silent => :stall
        :drops => :drop
      })

      expect is_health_within_10s(503)
      wait(250ms)  // Another core may reuse its last answer for this long.
      expect consistently(1s * seconds, () => health() == 503)
      set_peer("sql", :ok)
      expect is_health_within_10s(200) and admin().get("/checklist").status() == 200
    }
  })
}

test "a queue of tills doesn't fail the health check" {
  with_eggs_and_milk(() => {
    during_a_queue(100, () => { expect health() == 200 }, () => { expect health() == 200 })
  })
}
