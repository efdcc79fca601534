// Scenes in which a backup, or another history, takes the place of the one that clients know.
import server/scenarios { close }
import ./client {
  accept, ask, correct, follow, ids, kind, kinds, publish, replay, republish, retract,
  skip_withdrawn, subscribe,
}
import ./scenes { restart_on, with_server }

with scenarios

// Stops the server, copies its folder to "backup", and starts it again.
fn back_up() {
  scenarios.send_sigterm()
  for path, contents in scenarios.main_host().edit_disk(disk => copy disk.files) {
    if path.strip_prefix("data/") is some(name) { scenarios.write_file("backup/{name}", contents) }
  }

  restart_on("data")
}

test "after a restore, a cursor works only if its event was in the backup" {
  with_server(() => {
    kept = accept("ann", publish("crime", "false"))
    back_up()
    _ = accept("ann", correct(kept, "true"))
    lost = ids(subscribe("before", kept))
    expect lost.size == 2

    restart_on("backup")
    for id in lost { expect kinds(subscribe("early", id)) == ["unknown_cursor"] }

    // The lost positions are given out again, even to the very same request.
    _ = accept("ann", correct(kept, each("true", "misleading")))
    for id in lost { expect kinds(subscribe("late", id)) == ["unknown_cursor"] }
    expect kinds(subscribe("news", kept)) == ["tombstone", "verdict", "caught_up"]
  })
}

// README.md lists this among the known limits.
test "after a restore, a cursor that still works can lie past a verdict that was skipped" {
  with_server(() => {
    flu = accept("ann", publish("flu", "false"))
    rent = accept("ann", publish("rent", "false"))
    _ = accept("ann", publish("moon", "false"))
    back_up()
    _ = accept("ann", retract(flu))
    expect ids(follow("news", skip_withdrawn)).first() == rent
    close("news")

    restart_on("backup")
    expect replay(skip_withdrawn, rent) == "3 [3]"
    expect replay(skip_withdrawn) == "1 2 3 [3]"
  })
}

test "an id from another history names nothing, even if both had the same requests" {
  with_server(() => {
    verdict = accept("ann", publish("crime", "false"))
    tombstone = accept("ann", retract(verdict))

    restart_on("another")
    own_verdict = accept("ann", publish("crime", "false"))
    expect kinds(subscribe("news", verdict)) == ["unknown_cursor"]
    expect kind(ask("ann", correct(verdict, "true"))) == "unknown_verdict"
    expect kind(ask("ann", retract(verdict))) == "unknown_verdict"

    _ = accept("ann", retract(own_verdict))
    expect kind(ask("ann", republish("crime", tombstone, "true"))) == "claim_changed"
  })
}
