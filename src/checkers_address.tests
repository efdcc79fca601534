// Scenes on the fact-checkers' own address.
import tasks
import server/scenarios { connect_to, wait, write_bytes }
import ./client {
  accept, ask, correct, events, ids, kinds, look_up, publish, receive, refusal, retract, subscribe,
}
import ./scenes { editors, with_both_addresses }

with scenarios

test "the fact-checkers' address serves nobody who hasn't signed in" {
  with_both_addresses(() => {
    id = accept("ann", publish("crime", "false"))
    (request, code) = each(
      (client.subscription(""), "not_signed_in"),
      (look_up("crime"), "not_signed_in"),
      (publish("taxes", "true"), "not_signed_in"),
      (correct(id, "true"), "not_signed_in"),
      (retract(id), "not_signed_in"),
      (client.sign_in_request(client.token("eve")), "bad_token"),
      (publish("taxes", " "), "bad_request"),
    )

    connect_to("stranger", client.checkers_port)
    expect refusal("stranger", "{request}\n{look_up("crime")}") == code
    expect ids(subscribe("news")) == [id]
  })
}

test "a fact-checker can look up and subscribe on their own address" {
  with_both_addresses(() => {
    id = accept("ann", publish("crime", "false"))
    expect ask("bo", look_up("crime")) == ask("news", look_up("crime"))
    lines = subscribe("bo")
    expect ids(lines) == [id] and lines == subscribe("news")
    tombstone = accept("ann", retract(id))
    expect ids(receive("bo")) == [tombstone]
  })
}

test "when editors on the two addresses correct one verdict at once, only one wins" {
  with_both_addresses(() => {
    id = accept("ann", publish("crime", "false"))
    _ = subscribe("news")
    replies = simulate(only: [], () => tasks.map(editors, name => ask(name, correct(id, name))))
    expect kinds(replies).sorted() == ["accepted", "not_current"]

    lines = events(receive("news"))
    expect kinds(lines) == ["tombstone", "verdict"] and ids(lines).last() == ids(replies).max()
  })
}

test "the fact-checkers' address has the same time limits" {
  with_both_addresses(() => {
    (begun, limit) = each(("", 5m), ("\{", 30s))
    _ = write_bytes("bo", begun, 1s)
    wait(limit - 4s)
    expect receive("bo") == []
    wait(3s)
    expect kinds(receive("bo")) == ["idle"]
  })
}
