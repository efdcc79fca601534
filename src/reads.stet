// Anyone may read the history, and a short request can ask for all of it. So reads take turns. If
// they all ran side by side, the listener would find the core overloaded, and keep every new
// client waiting or turn it away, even a fact-checker.
import tasks
import server/marks
import server/slots
import server/store
import ./history { History, database }

// A read can take over a megabyte, and reads pile up while they wait for the disk. This many fit in
// a small server's memory, and one slow read still delays no other.
const max_open_reads = 4

// Waits for a turn, and then runs `read` on the history as it's saved by then. A shutdown may end
// the wait early, and the read then just goes ahead.
pub inline fn in_turn<T: Copy + Owned>(read: pure fn(History) -> T allowing marks.Rows) -> T {
  slots.run_when_free("open reads", () => max_open_reads, forever, () => {
    wait_for_turn()
    store.read_state(database.state(), read)
  }) else store.read_state(database.state(), read)
}

// Lets one reader through each time that the other tasks have had a chance to run, and gives
// addresses equal shares.
fn wait_for_turn() {
  _ = slots.run_when_free("reads", () => 1, forever, () => tasks.sleep(0s))
}
