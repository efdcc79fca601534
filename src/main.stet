// CHECKERS=NAME:TOKEN,... verdicts --listen HOST:PORT [--checkers-listen HOST:PORT] [--data DIR]
//
// Streams fact-check verdicts and their corrections to subscribers. README.md has the protocol.
import cli
import error
import net
import queue
import system
import tasks
import server/auth_throttle
import server/config
import server/listener
import server/rate
import server/saved_state
import server/saved_state_disk
import server/store
import ./history { History, database }
import ./places { Places }
import ./reads
import ./room
import ./seats { Seats }
import ./talk { Audience }

// Every change goes through the function that asks for a signed-in fact-checker.
claim never uses saved_state.Database.change except [talk.save]

// Every read waits for its turn, apart from a subscriber's watch for news.
claim never uses store.read_state except [reads.in_turn, saved_state.Database.watch]

// No change of any kind is made except for a connection that has shown a valid token.
claim before saved_state.Database.change(_, _, _) inside talk.handle_connection {
  auth_throttle.verify_token_text returned :valid(_)
}

// An event is credited to the owner of such a token.
claim before History.append(_, event) inside talk.handle_connection {
  any auth_throttle.verify_token_text returned :valid(name) { name == event.stamp.by }
}

// An event's tag is 32 random bits that were drawn for its change, so that another history is very
// unlikely to have the same id.
claim before History.append(_, event) inside talk.save {
  any Random.bytes returned drawn { drawn.be32(0) == event.stamp.tag }
}

data Options is cli.Cli {
  listen: net.Address,            // where clients connect
  checkers_listen: net.Address?,  // a second address, for fact-checkers alone
  data: cli.File?,                // the folder that holds the history (data by default)
}

fn run_listeners(options: Options, tokens: config.Tokens, limits: listener.Options) {
  shares = room.share_out(limits, has_checkers_address: options.checkers_listen is not none)
  checkers_address = options.checkers_listen else {
    with Seats = Places(shares.seats) {
      listen(options.listen, :anyone, tokens, limits, port => announce(options.listen, port))
    }

    return
  }

  // The public listener is given what this one leaves of the process's files and memory.
  checkers_limits = listener.Options {
    ..limits,
    max_connections: shares.checkers_address,
    // A crowd can overload the core, and fact-checkers mustn't be turned away for it.
    accept_queue_timeout: forever,
  }

  // The public address opens second, and prints both lines, so either one means that both are open.
  with Seats = Places(shares.seats), Opened = queue.Queue<Int>.new(1) {
    _ = tasks.all(
      () => {
        // Wrong tokens are counted apart, so those on the public address lock nobody out of this.
        with rate.Rates = rate.Meter() {
          listen(checkers_address, :checkers, tokens, checkers_limits, port => {
            _ = queue.put(opened, port)
          })
        }

        queue.close(opened)
      },
      () => {
        :ok(checkers_port) = queue.pop(opened) else return
        listen(options.listen, :anyone, tokens, limits, port => {
          announce(options.listen, port)
          Console.line("fact-checkers on {checkers_address.line_with_port(checkers_port)}")
        })
      },
    )
  }
}

// Carries the number of the fact-checkers' port, once that's open.
shared port Opened = queue.Queue<Int> { handle }

fn opened(take request: queue.Request<Int>) -> queue.Response<Int> { Opened.handle(request) }

fn announce(address: net.Address, port: Int) {
  Console.line("listening on {address.line_with_port(port)}")
}

fn listen(
  address: net.Address,
  audience: Audience,
  tokens: config.Tokens,
  limits: listener.Options,
  on_ready: concurrent fn(Int),
) {
  has_listened = listener.serve(
    address.host,
    address.port,
    limits,
    on_ready,
    connection => talk.handle_connection(edit connection, audience, tokens),
    talk.send_goodbye,
  )
  if not has_listened { tasks.quit(1) }
}

// The exit code is 2 for a bad setting or too few open files, 3 if the data is in use, 4 if it's
// damaged, and 1 for any other failure.
fn main() {
  run(talk.options, folder => saved_state_disk.open_in(database, folder))
}

// All of the startup is here, so that a scene which needs other limits or a failing store runs it
// too.
fn run(
  wanted: listener.Options,
  open_store: fn(Path) -> saved_state_disk.OpenStore<History> fails error.Error,
) {
  system.private_file_modes()  // so that this machine's other users can't read what it saves
  options = cli.read<Options>("verdicts")
  tokens = config.tokens_from_env("CHECKERS")
  folder: Path = options.data?.path() else "data"
  limits = room.fit(wanted, folder)  // This comes first, since the store may not fit.
  with saved_state.Store = open_store(folder) {
    database.upkeep().run(() => {
      tasks.cancel_when(
        () => run_listeners(options, tokens, limits),
        () => room.keep_watch(folder, wanted.effective_max_connections()),
      )
    })
  }
}
