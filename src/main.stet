// CHECKERS=NAME:TOKEN,... verdicts --listen HOST:PORT [--data DIR]
//
// Streams fact-check verdicts and their corrections to subscribers. README.md has the protocol.
import cli
import net
import system
import tasks
import server/auth_throttle
import server/config
import server/listener
import server/saved_state
import server/saved_state_disk
import server/store
import ./history { database }
import ./reads
import ./seats { Seats }
import ./talk

// Every change goes through the function that asks for a signed-in fact-checker.
claim never uses saved_state.Database.change except [talk.save]

// Every read waits for its turn, apart from a subscriber's watch for news.
claim never uses store.read_state except [reads.in_turn, saved_state.Database.watch]

// No change of any kind is made except for a connection that has shown a valid token.
claim before saved_state.Database.change(_, _, _) inside talk.handle_connection {
  auth_throttle.verify_token_text returned :valid(_)
}

// An event is credited to the owner of such a token.
claim before history.History.append(_, event) inside talk.handle_connection {
  any auth_throttle.verify_token_text returned :valid(name) { name == event.stamp.by }
}

// An event's tag is 32 random bits that were drawn for its change, so that another history is very
// unlikely to have the same id.
claim before history.History.append(_, event) inside talk.save {
  any Random.bytes returned drawn { drawn.be32(0) == event.stamp.tag }
}

data Options is cli.Cli {
  listen: net.Address,  // where clients connect
  data: cli.File?,      // the folder that holds the history (data by default)
}

fn run_listener(address: net.Address, tokens: config.Tokens, limits: listener.Options) {
  with Seats = seats.Hall(limits.effective_max_connections()) {
    has_listened = listener.serve(
      address.host,
      address.port,
      limits,
      port => Console.line("listening on {address.line_with_port(port)}"),
      connection => talk.handle_connection(edit connection, tokens),
      talk.send_goodbye,
    )
    if not has_listened { tasks.quit(1) }
  }
}

// The exit code is 2 for a bad setting, 3 if the data is in use, 4 if it's damaged, and 1 for any
// other failure.
fn main() {
  system.private_file_modes()  // so that this machine's other users can't read what it saves
  options = cli.read<Options>("verdicts")
  tokens = config.tokens_from_env("CHECKERS")
  folder: Path = options.data?.path() else "data"
  with saved_state.Store = saved_state_disk.open_in(database, folder) {
    database.upkeep().run(() => run_listener(options.listen, tokens, talk.options))
  }
}
