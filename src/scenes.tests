// Ways to set up a scene, which runs the server on a simulated network, disk and clock.
import server/scenarios
import ./client { accept, publish, sign_in }
import ./main

// These connections are signed in as the fact-checkers of the same names.
pub const editors: List<Text> = ["ann", "bo"]

// The server has just its public address.
pub fn with_server(scene: fn()) {
  scenarios.run(main.main, settings: client.settings, () => {
    for name in editors { sign_in(name, name) }
    scene()
  })
}

// "ann" is on the public address, and "bo" is on the fact-checkers'.
pub fn with_both_addresses(scene: fn()) {
  scenarios.run(main.main, settings: client.both_addresses, () => {
    scenarios.connect_to("bo", client.checkers_port)
    for name in editors { sign_in(name, name) }
    scene()
  })
}

pub fn cut_power_and_restart() {
  scenarios.power_loss()
  scenarios.start([])
  for name in editors { client.reconnect(name) }
}

// Restarts the server on the history in this folder, which begins empty if there's none.
pub fn restart_on(folder: Str) {
  scenarios.start(["--listen", "127.0.0.1:8090", "--data", folder])
  for name in editors { client.reconnect(name) }
}

// Publishes far more than the network holds for a client that isn't reading, and returns the ids.
pub fn publish_large_verdicts() -> List<Text> {
  List.filled_by(12, i => accept("ann", publish("claim-{i}", "x".repeat(20_000))))
}
