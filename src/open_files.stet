// The store keeps every one of its files open, and has more of them as the history grows. The
// listener knows nothing of that, and would let connections take the ones that a change needs.
import io
import runtime
import tasks
import server/config
import server/listener

// A history with this many files takes no room from connections, however low the limit is.
const short_history = 32

// The server won't start with less room than it has with the least memory.
const fewest_connections = 64

// Lowers the number of connections to what the history leaves room for.
pub fn fit(limits: listener.Options, folder: Path) -> listener.Options {
  // A missing folder is an empty history, and opening the store reports any other trouble with it.
  files = count_files(folder) catch _ { return limits }
  room = connections_beside(files)
  if files <= short_history or room >= limits.effective_max_connections() { return limits }
  if room < fewest_connections { fail config.exit_error(2, advice(files)) }
  listener.Options { ..limits, max_connections: room }
}

// Logs the advice once the history leaves too little room for this many connections, and then every
// hour. It runs until it's canceled.
pub fn keep_watch(folder: Path, connections: Int) {
  var files = 0
  loop {
    is_short = {
      files = count_files(folder)
      connections_beside(files) < connections
    } catch e {
      e.reason is :too_many  // A failing disk is the store's to report.
    }

    if is_short { Log.line(advice(files)) }
    if tasks.sleep(if is_short { 1h } else { 1s }) is not :woke { return }
  }
}

fn count_files(folder: Path) -> Int { io.list_names("{folder}/store").size }

// What's kept back was measured. In a flood, the listeners go over their room by 64 sockets and up
// to a 26th of the limit. A busy store holds up to 165 files that it has removed, and 11 others are
// always open.
fn connections_beside(files: Int) -> Int {
  limit = runtime.read(:handles) else return Int.max_value()
  limit - limit / 24 - 240 - files
}

// Connections leave a quarter of the limit, so each of the history's files needs five more.
fn advice(files: Int) -> LogLine {
  "the history has {files} files, so raise the limit on open files to {1024 + 5 * files} or more"
}
