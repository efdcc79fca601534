// Anyone may read the history, and a short request can ask for all of it. So reads take turns. If
// they all ran side by side, they would overload the core, and keep every other client waiting,
// even a fact-checker.
import tasks
import server/marks
import server/slots
import server/store
import ./history { History, database }
import ./places { Places }

// A read can take over a megabyte, and reads pile up while they wait for the disk. This many fit in
// a small server's memory, and one slow read still delays no other.
const max_open_reads = 4

const read_ended = tasks.Notify.new()

// Waits for a turn, and then runs `read` on the history as it's saved by then.
pub inline fn in_turn<T: Copy + Owned>(read: pure fn(History) -> T allowing marks.Rows) -> T {
  _turn = wait_for_turn()
  store.read_state(database.state(), read)
}

// Lets one reader through each time that the other tasks have had a chance to run, and gives
// addresses equal shares. A shutdown may end the wait early, and the read then just goes ahead.
fn wait_for_turn() -> Turn {
  slots.run_when_free("reads", () => 1, forever, () => {
    _ = tasks.sleep(0s)
    _ = read_ended.wait_until(() => Turns.has_room())
    begin_turn()
  }) else begin_turn()
}

shared port Turns = Places { has_room, occupy, release }
default Turns = Places(max_open_reads)

// It ends when it's dropped, however the read ends.
unique type Turn { id: Int } cleanup end_turn(id)

fn begin_turn() -> Turn { Turn { id: Turns.occupy() } }

fn end_turn(id: Int) {
  Turns.release(id)
  read_ended.wake_all()
}
