// Tests of the startup, and a way to rig it. Scenes on other subjects have their own files.
import server/scenarios { start }
import server/slots
import ./client

with scenarios

// Runs the server as main does, with conditions that a scene can't otherwise bring about:
// - ROOM sets the number of connections.
// - TURN_MS makes a reader wait that long for each turn, as it might in a large crowd.
// - READS=fail makes every read of a saved event fail.
pub fn rigged_main() -> u8 {
  limits = listener.Options { ..talk.options, max_connections: Env.get("ROOM")?.to_int() }
  tasks.cancel_when(() => run(limits, open_rigged_store), delay_turns) catch _ { return 1 }
  0
}

fn open_rigged_store(folder: Path) -> saved_state_disk.OpenStore<History> {
  var opened = saved_state_disk.open_in(database, folder)

  // An event's key is a small integer, so it has a zero byte.
  if Env.get("READS") == "fail" { opened.fail_reads("\0") }
  opened
}

// This runs until it's canceled.
fn delay_turns() {
  ms = Env.get("TURN_MS")?.to_int() else {
    _ = tasks.sleep(forever)
    return
  }

  pause = Duration.from_ms(ms)
  while slots.run_when_free("reads", () => 1, forever, () => tasks.sleep(pause)) is some(:woke) {}
}

test "the server announces each address that it was given" {
  scenarios.run(main, autostart: false, settings: client.both_addresses, () => {
    both = scenarios.checkpoint()
    start([])
    expect both.output() == "listening on 127.0.0.1:8090\nfact-checkers on 127.0.0.1:9001\n"

    one = scenarios.checkpoint()
    start(client.settings)
    expect one.output() == "listening on 127.0.0.1:8090\n"
  })
}
