// Scenes in which the server is told to stop.
import tasks
import server/scenarios { start, wait }
import ./client { ids, kinds, receive, subscribe }
import ./scenes { editors, publish_large_verdicts, with_both_addresses, with_server }

with scenarios

test "a shutdown tells idle clients at once" {
  with_server(() => {
    _ = subscribe("news")
    since = scenarios.checkpoint()
    scenarios.send_sigterm()
    expect since.exit_codes() == [0]
    expect scenarios.checkpoint().at - since.at < 1000
    for name in ["news", "ann"] { expect kinds(receive(name)) == ["shutting_down"] }
  })
}

test "a stalled subscriber doesn't stop a shutdown" {
  with_server(() => {
    _ = subscribe("slow")
    _ = publish_large_verdicts()
    since = scenarios.checkpoint()
    scenarios.send_sigterm()
    expect since.exit_codes() == [0]
    expect scenarios.checkpoint().at - since.at <= 4000
  })
}

test "a shutdown ends a replay between events, and the subscriber can resume" {
  with_server(() => {
    _ = subscribe("slow")
    published = publish_large_verdicts()
    (_, lines) = tasks.all(scenarios.send_sigterm, () => {
      wait(1s)
      receive("slow")
    })

    expect kinds(lines).last() == "shutting_down"

    start([])
    handled = ids(lines[..lines.size - 1])
    expect handled.size < published.size
    expect handled + ids(subscribe("again", handled.last() else "")) == published
  })
}

test "a shutdown tells idle clients on both addresses at once" {
  with_both_addresses(() => {
    since = scenarios.checkpoint()
    scenarios.send_sigterm()
    expect since.exit_codes() == [0]
    expect scenarios.checkpoint().at - since.at < 1000
    for name in editors { expect kinds(receive(name)) == ["shutting_down"] }
  })
}

test "stalled subscribers on both addresses share a shutdown's 4 seconds" {
  with_both_addresses(() => {
    for name in ["slow", "bo"] { _ = subscribe(name) }
    _ = publish_large_verdicts()
    since = scenarios.checkpoint()
    scenarios.send_sigterm()
    expect since.exit_codes() == [0]
    expect scenarios.checkpoint().at - since.at <= 4000
  })
}
