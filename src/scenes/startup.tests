// The settings that the server needs in order to start.
import keys { FakeKeys }
import server/db { Schema }
import server/scenarios { anonymous, run_command }
import server/test_db
import ../database
import ../main
import ./helpers { usual_keys, with_server }

with scenarios, Keys, keys.KeyChecks = usual_keys()

fn expect_to_exit_over(setting: Str, variables: Str = "") {
  test_db.run(main.main, database.Migrations.steps, autostart: false, () => {
    ended = run_command(variables)
    expect ended.exit_code == 2 and ended.stderr.contains(setting)
  })
}

test "the server doesn't start without an admin's token"
    with Keys, keys.KeyChecks = FakeKeys.with_keys([("DATABASE_URL", "".bytes)]) {
  expect_to_exit_over("ADMIN_TOKEN")
}

test "the server doesn't start with a short admin's token" {
  Keys.put("ADMIN_TOKEN", "short")
  expect_to_exit_over("ADMIN_TOKEN")
}

test "the server doesn't start in an unknown time zone" {
  expect_to_exit_over("TIME_ZONE", variables: "TIME_ZONE=Mars/Base")
}

test "a running server answers its health check with no token" {
  with_server(() => { expect anonymous().get("/healthz").status() == 200 })
}
