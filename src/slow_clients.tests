// Scenes in which a client stops reading, or stops sending.
import server/scenarios { wait, write_bytes }
import ./client { accept, ids, kinds, look_up, publish, receive, subscribe }
import ./scenes { publish_large_verdicts, with_server }

with scenarios

test "a subscriber that stops reading holds up nobody, and later gets everything" {
  with_server(() => {
    for name in ["slow", "fast"] { _ = subscribe(name) }
    since = scenarios.checkpoint()
    published = publish_large_verdicts()
    expect ids(receive("fast")) == published
    expect scenarios.checkpoint().at - since.at < 3000

    wait(57s)
    expect ids(receive("slow")) == published
  })
}

test "a fact-checker who stops reading, or stops partway through a request, holds up nobody" {
  with_server(() => {
    _ = accept("ann", publish("large", "x".repeat(60_000)))
    unread = List.filled(5, [look_up("large"), publish("taxes", "true")].join("\n"))
    stalled = client.open([client.sign_in_request(client.token("bo"))] + unread)
    _ = write_bytes("bo", publish("rent", "true").first_bytes(40), 1s)

    since = scenarios.checkpoint()
    id = accept("ann", publish("crime", "false"))
    expect ids(subscribe("news")).last() == id
    expect scenarios.checkpoint().at - since.at < 1000
    Net.close(stalled)
  })
}

test "a subscriber that closes its sending side gets all up to caught_up, and is then closed" {
  with_server(() => {
    published = publish_large_verdicts()
    lines = client.send_all([client.subscription(published[0])])
    expect ids(lines) == published[1..]
    expect lines.size == published.size and kinds(lines).last() == "caught_up"
  })
}

test "a subscriber that reads nothing for a minute is dropped, and can resume" {
  with_server(() => {
    _ = subscribe("slow")
    published = publish_large_verdicts()
    wait(61s)
    handled = ids(receive("slow"))
    expect handled.size < published.size
    expect handled + ids(subscribe("again", handled.last() else "")) == published
  })
}
