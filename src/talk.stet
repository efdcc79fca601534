// Handles one connection. A change is confirmed only once it's safely on disk.
import net
import server/listener
import server/rules
import ./events { Stamp }
import ./feed
import ./history { database }
import ./protocol { Accepted, Code, Message, Problem, Publish }

pub const options: listener.Options = listener.Options {
  idle_timeout: 5m,
  request_read_timeout: 30s,
  shutdown_timeout: 4s,
  files_per_connection: 0,
  memory_per_connection: 4 * protocol.max_request_size,
}

pub fn handle_connection(edit connection: listener.Connection) {
  loop {
    connection.mark_idle()  // A shutdown doesn't wait for a connection that is between requests.
    line = connection.read_line(protocol.max_request_size)

    // A bad line closes the connection, since the client may be speaking some other protocol.
    request = protocol.parse(line) catch e {
      return connection.send(Message.error(Problem { code: :bad_request, message: "{e}" }).line())
    }

    reply = match request {
      :publish(publish) => save(publish)
      :subscribe(subscribe) => return feed.follow(edit connection, subscribe.cursor)
    }

    connection.send(reply.line())
    if reply.ends_connection() { return }
  }
}

fn save(publish: Publish) -> Message {
  tag = Random.bytes(4).be32(0) else panic("four bytes make a u32")
  id = database.change(rules.no_caller(), (history, tx) => {
    history.publish(publish.claim_id, publish.verdict, Stamp { at: tx.now, tag })
  }) catch e {
    Log.line("can't save a change: {e}")
    return protocol.problem(if e.had_no_effect() { :unavailable } else { :outcome_unknown })
  }

  :accepted(Accepted { id })
}

// The listener calls this whenever a connection ends, unless handle_connection returned normally.
pub fn send_goodbye(socket: net.Conn, reason: listener.EndReason) {
  code: Code = match reason {
    :full => :full
    :idle => :idle
    :draining => :shutting_down
    :too_long => :too_long
    :stopped(_) | :closed | :aborted => return
  }

  _ = Net.write(socket, protocol.problem(code).line())
}
