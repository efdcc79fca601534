// Scenes in which a newsroom catches up without the verdicts that have been withdrawn.
import tasks
import server/scenarios
import ./client {
  accept, correct, field, follow, ids_by_position, outline, publish, receive, replay, republish,
  retract, selecting, skip_withdrawn, with_topics,
}
import ./scenes { with_both_addresses }

with scenarios

const skipping_health = `"skip_withdrawn":true,"topics":["health"]`
const skipping_science = `"skip_withdrawn":true,"topics":["science"]`

// The next three build one history in stages. Each returns all its ids so far, by position.
// This one publishes 1 to 4, retracts 3 (5), corrects 1 (6, 7) and corrects 7 (8, 9).
fn correct_flu_twice() -> List<Text> {
  flu = accept("ann", with_topics(publish("flu", "false"), `["health"]`))
  _ = accept("ann", with_topics(publish("rent", "false"), `["housing"]`))
  moon = accept("ann", publish("moon", "false"))
  _ = accept("ann", with_topics(publish("clinics", "false"), `["health"]`))
  _ = accept("ann", retract(moon))
  second = accept("ann", correct(flu, "unproven").replace("new figures", "a typo"))
  _ = accept("ann", correct(second, "true"))
  ids_by_position()
}

// Adds events 10 and 11.
fn move_clinics(id: [Text]) -> List<Text> {
  _ = accept("ann", with_topics(correct(id[4], "true"), `["science"]`))
  ids_by_position()
}

// Adds events 12 to 16.
fn retract_tides_and_bees() -> List<Text> {
  tombstone = accept("ann", retract(accept("ann", publish("tides", "false"))))
  _ = accept("ann", republish("tides", tombstone, "true"))
  _ = accept("ann", retract(accept("ann", publish("bees", "false"))))
  ids_by_position()
}

fn save_all_sixteen() -> List<Text> {
  _ = move_clinics(correct_flu_twice())
  retract_tides_and_bees()
}

test "a replay has the verdicts that stand, and the tombstone before each replacement" {
  with_both_addresses(() => {
    id = correct_flu_twice()
    lines = follow("news", skip_withdrawn)
    expect outline(lines) == "2 4 8 9 [9]"
    expect field(lines[2], "withdraws") == id[7] and field(lines[2], "reason") == "new figures"
  })
}

test "with the switch off, a subscriber gets the whole feed and no cursor" {
  with_both_addresses(() => {
    _ = correct_flu_twice()
    lines = client.send_all([
      each(
        client.subscription(""),
        selecting(`"skip_withdrawn":false`),
        selecting(`"skip_withdrawn":null`),
      ),
    ])

    expect outline(lines) == "1 2 3 4 5 6 7 8 9 caught_up" and lines[9] == `{"type":"caught_up"}`
  })
}

test "a tombstone is left out if its verdict is, and its replacement isn't selected" {
  with_both_addresses(() => {
    _ = move_clinics(correct_flu_twice())
    expect replay(skipping_health) == "8 9 [11]"
    expect replay(skipping_science) == "10 11 [11]"
    expect replay(`"skip_withdrawn":true,"claims":["moon"]`) == "[11]"
  })
}

test "the switch works from a cursor, after a restart, and on the fact-checkers' address" {
  with_both_addresses(() => {
    id = save_all_sixteen()
    scenarios.kill()
    scenarios.start([])
    expect replay(skip_withdrawn, id[11]) == "14 [16]"
    expect replay(skip_withdrawn) == "2 8 9 10 11 14 [16]"
    for made_up in ["11-00000000", "9223372036854775807-00000000"] {
      expect replay(skip_withdrawn, made_up) == "unknown_cursor"
    }

    client.reconnect("bo")
    expect outline(follow("bo", skip_withdrawn)) == "2 8 9 10 11 14 [16]"
  })
}

test "a subscriber is told of the withdrawal of each verdict up to its cursor" {
  with_both_addresses(() => {
    id = save_all_sixteen()
    expect replay(skip_withdrawn, id[2]) == "6 8 9 10 11 14 [16]"
    expect replay(skip_withdrawn, id[3]) == "5 6 8 9 10 11 14 [16]"
    expect replay(skip_withdrawn, id[6]) == "8 9 10 11 14 [16]"
    expect replay(skip_withdrawn, id[8]) == "9 10 11 14 [16]"
    expect replay(skip_withdrawn, id[12]) == "13 14 [16]"
    expect replay(skipping_health, id[4]) == "6 8 9 10 [16]"
  })
}

test "a verdict that's published and retracted after the subscription began is sent" {
  with_both_addresses(() => {
    id = save_all_sixteen()
    expect outline(follow("news", skip_withdrawn, id[11])) == "14 [16]"
    _ = accept("ann", retract(accept("ann", publish("owls", "false"))))
    expect outline(receive("news")) == "17 [17] 18 [18]"
    expect outline(client.exchange("news", "", 16s)) == "[18]"
  })
}

test "with the switch on, caught_up has no cursor while the history is empty" {
  with_both_addresses(() => {
    expect follow("news", skip_withdrawn) == [`{"type":"caught_up"}`]
  })
}

test "the switch has to be true, false or null, and doesn't excuse an empty selection" {
  with_both_addresses(() => {
    for value in [`"yes"`, `"true"`, "1", "0", "[]", `true,"topics":[]`] {
      expect replay("\"skip_withdrawn\":{value}") == "bad_request"
    }
  })
}

// ## Changes during a replay

test "a stalled replay sends all that's saved meanwhile, so no withdrawn verdict stays on display" {
  with_both_addresses(() => {
    // The network holds only the first few of these for a client that isn't reading.
    large = List.filled_by(8, i => accept("ann", publish("large-{i}", "x".repeat(33_000))))
    _ = accept("ann", retract(large[1]))
    _ = client.exchange("news", "{selecting(skip_withdrawn)}\n", 0s)
    scenarios.wait(1s)

    // Verdict 1 has been sent by now, and 7 and 8 haven't.
    _ = accept("ann", retract(large[0]))
    _ = accept("ann", retract(large[6]))
    _ = accept("ann", retract(accept("ann", correct(large[7], "true"))))
    expect outline(receive("news")) == "1 3 4 5 6 10 11 12 13 14 [14]"
  })
}

test "whatever the order of two editors and a subscriber, it's left showing just what stands" {
  with_both_addresses(() => {
    id = correct_flu_twice()
    client.sign_in("editor", "bo")
    (_, _, first) = simulate(only: [], () => {
      tasks.all(
        () => accept("ann", correct(id[9], "false")),
        () => accept("editor", retract(id[2])),
        () => follow("news", skip_withdrawn),
      )
    })

    var showing = Map<Text, Text>()
    for line in client.events(first + receive("news")) {
      if client.kind(line) == "verdict" {
        expect not showing.has(field(line, "claim"))
        expect not [id[1], id[3], id[7]].has(field(line, "id"))
        showing[field(line, "claim")] = line
      } else {
        showing.retain((_, shown) => field(shown, "id") != field(line, "withdraws"))
      }
    }

    expect showing.values()
      == ["clinics", "flu"].map(name => client.ask("ann", client.look_up(name)))
  })
}
