// Scenes in which the disk or the server fails.
import tasks
import server/scenarios { set_disk_fault, start }
import ./client {
  accept, ask, correct, events, field, ids, kind, kinds, look_up, publish, receive, sign_in,
  subscribe,
}
import ./main
import ./scenes { cut_power_and_restart, editors, with_server }

with scenarios

// One of the faults is a shutdown, whose goodbye comes last, and is neither a reply nor an event.
fn before_goodbye(lines: [Text]) -> List<Text> {
  has_goodbye = kinds(lines).last() == "shutting_down"
  copy lines[..lines.size - if has_goodbye { 1 } else { 0 }]
}

fn ask_during_faults(connection: Str, request: Str) -> Text {
  before_goodbye(ask(connection, request).lines().map(line => copy line)).join("\n")
}

test "a subscriber isn't sent an event until it's on disk" {
  with_server(() => {
    _ = subscribe("news")
    set_disk_fault(:slow(3s))
    (id, early) = tasks.all(() => accept("ann", publish("crime", "false")), () => receive("news"))
    expect early == []
    expect ids(receive("news")) == [id]
  })
}

// With no `replay`, this runs many times, each with a different fault inside `simulate`: a crash, a
// power loss, a full disk or a failed sync, at each write and sync in turn.
fn correct_under_faults(replay: Str) {
  with_server(() => {
    first = accept("ann", publish("crime", "false"))
    _ = subscribe("news")
    request = correct(first, "true")
    (reply, seen) = simulate(replay: replay, () => {
      (ask_during_faults("ann", request), events(before_goodbye(receive("news"))))
    })

    // The editor may not know what happened, and so sends the request again.
    client.reconnect("ann")
    retry = kind(ask("ann", request))
    match kind(reply) {
      "accepted" => expect retry == "not_current"
      "unavailable" => expect retry == "accepted"
      else => expect retry == "accepted" or retry == "not_current"
    }

    // A failed sync mustn't spoil what's saved after it.
    other = accept("ann", publish("taxes", "true"))
    cut_power_and_restart()
    all = events(subscribe("whole", first))
    expect kinds(all) == ["tombstone", "verdict", "verdict"] and ids(all)[2] == other
    if kind(reply) == "accepted" { expect ids(all)[1] == field(reply, "id") }
    expect seen + events(subscribe("resumed", ids(seen).last() else first)) == all
  })
}

test "whatever fails, a correction happens whole and once, and a subscriber misses nothing" {
  correct_under_faults(replay: "")
}

test "a subscriber misses nothing of a correction that's made during a shutdown" {
  correct_under_faults(
    replay: "random_fault(step, 1), random_fault(step, 2), order(3498327648), dice(95496251183)"
  )
}

// A loser may be refused on the strength of a change that's still being saved. If that change were
// then lost, both editors would believe that the verdict had been withdrawn, and it would stand.
fn race_corrections_under_faults(replay: Str) {
  with_server(() => {
    first = accept("ann", publish("crime", "false"))
    replies = simulate(replay: replay, () => {
      tasks.map(editors, name => ask_during_faults(name, correct(first, "by {name}")))
    })

    cut_power_and_restart()
    saved = events(subscribe("news", first))
    expect saved.is_empty() or kinds(saved) == ["tombstone", "verdict"]
    winner = saved.last().map(line => field(line, "by"))
    for i, reply in replies {
      match kind(reply) {
        "accepted" => expect winner == editors[i] and ids(saved)[1] == field(reply, "id")
        "not_current" => expect winner == editors[1 - i]
        "unavailable" => expect winner != editors[i]
        else => expect reply == "" or kind(reply) == "outcome_unknown"
      }
    }
  })
}

test "whatever fails as two editors correct at once, what each is told is true" {
  race_corrections_under_faults(replay: "")
}

test "two editors who correct at once during a shutdown are told the truth" {
  race_corrections_under_faults(
    replay: "random_fault(step, 1), random_fault(step, 4), order(3381684000), dice(845421)"
  )
}

test "an event that's damaged on the disk is neither served nor dropped" {
  with_server(() => {
    for rating in ["false", "unproven", "true"] { _ = accept("ann", publish(rating, rating)) }
    scenarios.kill()
    for path, contents in scenarios.main_host().edit_disk(disk => copy disk.files) {
      if contents.contains("unproven") {
        scenarios.write_file(path, contents.replace("unproven", "disputed"))
      }
    }

    expect scenarios.run_command("--listen 127.0.0.1:8090").exit_code == 4
  })
}

test "a row that can't be read isn't taken for a missing one" {
  scenarios.run(main.rigged_main, settings: client.settings, () => {
    sign_in("ann", "ann")
    id = accept("ann", publish("crime", "false"))
    scenarios.send_sigterm()
    start(["READS=fail"])

    client.reconnect("ann")
    for request in [look_up("crime"), publish("crime", "true"), correct(id, "true")] {
      expect kind(ask("ann", request)) == "unavailable"
    }

    expect kinds(subscribe("news", each("", id))) == ["unavailable"]
  })
}
