// These tests run the real main on a simulated network, disk and clock.
import server/scenarios { power_loss, set_disk_fault, start, write_bytes }
import ./client { accept, ask, kind, publish }

with scenarios

fn with_server(scene: fn()) { scenarios.run(main, settings: client.settings, scene) }

// ## Publishing

test "events are numbered in order, even across a power failure" {
  with_server(() => {
    expect accept("ann", publish("crime", "false")).starts_with("1-")
    power_loss()
    start([])
    expect accept("bo", publish("taxes", "true")).starts_with("2-")
  })
}

test "a change that can't be saved isn't confirmed" {
  with_server(() => {
    set_disk_fault(:full)
    expect kind(ask("ann", publish("crime", "false"))) == "unavailable"
    set_disk_fault(:ok)
    expect accept("ann", publish("crime", "false")).starts_with("1-")
  })
}

test "a bad line closes the connection, and the lines after it aren't run" {
  with_server(() => {
    bad = each(("hello", "bad_request"), ("x".repeat(65_537), "too_long"))
    reply = write_bytes("stranger", "{bad.0}\n{publish("crime", "false")}\n", 1s)
    expect kind(reply.bytes().utf8_lossy()) == bad.1
    expect reply.is_closed()
    expect accept("ann", publish("crime", "false")).starts_with("1-")
  })
}
