// How many connections fit, and who may have them. The examples are for 1,024 open files, both
// addresses and plenty of memory.
// 1. The listener offers about three quarters of the open files (704), but no more connections than
//    fit in half of the memory limit, at the size that talk.options gives for each.
// 2. `fit` lowers that number if a long history needs some of those files.
// 3. `share_out` gives a part to the fact-checkers' address (22), and the rest to the public one
//    (682). It keeps a part of those for clients who sign in (22), and the others are seats, which
//    strangers may take (660).
import io
import runtime
import tasks
import server/config
import server/listener

// ## Sharing the connections

pub data Shares { checkers_address: Int, seats: Int }

pub fn share_out(limits: listener.Options, has_checkers_address: Bool) -> Shares {
  connections = limits.effective_max_connections()
  checkers_address = if has_checkers_address { checkers_address_share(connections) } else { 0 }
  public = connections - checkers_address
  Shares { checkers_address, seats: public - sign_in_reserve(public) }
}

// Fact-checkers are few, and whatever their address gets is lost to newsrooms.
fn checkers_address_share(connections: Int) -> Int { connections.ceil_div(32) }

// This is well under the eighth that the listener keeps for IP addresses with few connections,
// which newsrooms should still be able to use.
fn sign_in_reserve(public_connections: Int) -> Int { public_connections.ceil_div(32) }

// ## Leaving files for the history

// The store keeps every one of its files open, and has more of them as the history grows. The
// listener knows nothing of that, and would let connections take the ones that a change needs.

// A history with this many files takes no room from connections, however low the limit is.
const short_history = 32

// The server won't start with less room than it has with the least memory.
const fewest_connections = 64

// Lowers the number of connections to what the history leaves room for.
pub fn fit(limits: listener.Options, folder: Path) -> listener.Options {
  // A missing folder is an empty history, and opening the store reports any other trouble with it.
  files = count_files(folder) catch _ { return limits }
  room = connections_beside(files)
  if files <= short_history or room >= limits.effective_max_connections() { return limits }
  if room < fewest_connections { fail config.exit_error(2, advice(files)) }
  listener.Options { ..limits, max_connections: room }
}

// Logs the advice once the history leaves too little room for this many connections, and then every
// hour. It runs until it's canceled.
pub fn keep_watch(folder: Path, connections: Int) {
  var files = 0
  loop {
    is_short = {
      files = count_files(folder)
      connections_beside(files) < connections
    } catch e {
      e.reason is :too_many  // A failing disk is the store's to report.
    }

    if is_short { Log.line(advice(files)) }
    if tasks.sleep(if is_short { 1h } else { 1s }) is not :woke { return }
  }
}

fn count_files(folder: Path) -> Int { io.list_names("{folder}/store").size }

// Beside its connections and its history, the server needs the files below, which were measured.
const always_open = 11

// A busy store holds up to this many files that it has already removed.
const removed_but_open = 165

// In a flood, the listeners went over their room by 64 sockets and up to a 26th of the limit. A
// 24th is kept back, to leave a margin.
const flood_sockets = 64
const flood_divisor = 24

// How many connections the limit on open files leaves room for, if the history has this many files.
fn connections_beside(files: Int) -> Int {
  limit = runtime.read(:handles) else return Int.max_value()
  in_a_flood = flood_sockets + limit / flood_divisor
  limit - in_a_flood - removed_but_open - always_open - files
}

// The listener leaves a quarter of the limit, and a flood takes a 24th. So of each 5 files that are
// added to the limit, about one is left for the history.
fn advice(files: Int) -> LogLine {
  "the history has {files} files, so raise the limit on open files to {1024 + 5 * files} or more"
}
