// Sends the history to one subscriber. A subscription is only a position in the saved history, and
// old and new events are read in the same way. So nothing can slip between the replay and the live
// events, and a slow reader has no queue to fill and no lock to hold.
import error
import server/listener
import server/store
import ./events { EventId }
import ./history { database }
import ./protocol { Message, Problem }

// A subscriber that stops reading holds this much in memory, and one more event.
const batch_weight = 32 << 10

// `caught_up` is repeated this often, so that a subscriber can tell a quiet feed from a dead one.
const heartbeat_interval = 15s

pub fn follow(edit connection: listener.Connection, cursor: EventId?) {
  farewell = stream(edit connection, cursor) catch error.Error(failure) {
    Log.line("can't read the history: {failure}")
    protocol.problem(:unavailable)
  }

  connection.send(farewell.line())
}

// If the server ends the subscription, this returns the message that says why.
fn stream(edit connection: listener.Connection, cursor: EventId?) -> Message {
  var sent = start_position(cursor) else return protocol.problem(:unknown_cursor)
  loop {
    while sent < database.state().last {
      if listener.is_draining() { return protocol.problem(:shutting_down) }
      sent = send_batch(edit connection, sent)
    }

    connection.send(Message.caught_up.line())
    connection.mark_idle()
    news = database.watch(history => history.last > sent)
    if connection.wait_for_input_or(news.key, heartbeat_interval, () => news.is_due()) is :input {
      return :error(Problem { code: :bad_request, message: "a subscriber can't send requests" })
    }
  }
}

fn start_position(cursor: EventId?) -> Size? {
  id = cursor else return 0
  is_known = store.read_state(database.state(), history => history.find(id) is not none)
  if is_known { id.position } else { none }
}

// Sends the next events after `sent`, and returns the position of the last of them.
fn send_batch(edit connection: listener.Connection, sent: Size) -> Size {
  entries = store.read_state(database.state(), history => history.entries_after(sent, batch_weight))
  connection.send(entries.map(entry => protocol.event_message(entry).line()).join(""))
  connection.mark_idle()
  sent + entries.size
}
