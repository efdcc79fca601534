// Scenes in which newsrooms follow the whole feed, and resume from their cursors.
import tasks
import server/scenarios { wait }
import ./client {
  accept, ask, events, field, ids, kind, kinds, publish, receive, refusal, selecting, sign_in,
  subscribe,
}
import ./scenes { cut_power_and_restart, with_server }

with scenarios

test "a subscriber gets the history, and then live events" {
  with_server(() => {
    first = accept("ann", publish("crime", "false"))
    lines = subscribe("news")
    expect kinds(lines) == ["verdict", "caught_up"]
    expect field(lines[0], "at").starts_with("2027-03-01T09:0")
    expect lines[0]
      == `{"type":"verdict","id":"ID","claim":"crime","by":"ann","at":"AT","verdict":VERDICT}`
        .replace("VERDICT", client.verdict("false"))
        .replace("ID", first)
        .replace("AT", field(lines[0], "at"))

    second = accept("ann", publish("taxes", "true"))
    expect ids(receive("news")) == [second]
  })
}

test "every cursor resumes with just the later events, after a restart too" {
  with_server(() => {
    for i in 0..4 { _ = accept("ann", publish("claim-{i}", "false")) }
    all = events(subscribe("first"))
    expect all.size == 4

    cut_power_and_restart()
    for i, event in all {
      expect events(subscribe("news-{i}", field(event, "id"))) == all[i + 1..]
    }
  })
}

test "a made-up cursor is refused" {
  with_server(() => {
    expect accept("ann", publish("crime", "false")) != "1-00000000"
    cursor = each("1-00000000", "2-00000000", "9223372036854775807-00000000")
    expect refusal("news", client.subscription(cursor)) == "unknown_cursor"
  })
}

test "a cursor that isn't written as an id is a bad request, and not an unknown one" {
  with_server(() => {
    id = accept("ann", publish("flu", "false"))
    cursor = each(`""`, `"1"`, "1", `"0-00000000"`, "\"{id} \"")
    expect refusal("news", selecting("\"cursor\":{cursor}")) == "bad_request"
  })
}

test "a subscriber that joins while events are published misses none" {
  with_server(() => {
    for i in 0..3 { sign_in("editor-{i}", "ann") }
    simulate(only: [], () => {
      (published, early) = tasks.all(
        () => tasks.map_index(3, i => accept("editor-{i}", publish("claim-{i}", "false"))),
        () => subscribe("news"),
      )
      expect ids(early + receive("news")) == published.sorted()
    })
  })
}

test "a quiet subscription gets heartbeats, and outlasts the idle timeout" {
  with_server(() => {
    expect kinds(subscribe("news")) == ["caught_up"]
    wait(7m)
    expect kinds(receive("news")) == List.filled(28, "caught_up")

    expect kinds(receive("ann")) == ["idle"]
    client.reconnect("ann")
    id = accept("ann", publish("crime", "false"))
    expect ids(receive("news")) == [id]
  })
}

test "a subscriber can't send requests" {
  with_server(() => {
    _ = subscribe("ann")
    expect kind(ask("ann", publish("crime", "false"))) == "bad_request"
    expect ids(subscribe("other")) == []
  })
}
