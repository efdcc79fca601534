// Sends the history to one subscriber. A subscription is only a position in the saved history, and
// old and new events are read in the same way. So nothing can slip between the replay and the live
// events, and a slow reader has no queue to fill and no lock to hold.
import error
import server/listener
import server/saved_state
import ./events { Entry, EventId }
import ./history { History, database }
import ./protocol { Message, Problem }
import ./reads

// A subscriber that stops reading holds this much in memory, and one more event.
const batch_weight = 32 << 10

// `caught_up` is repeated this often, so that a subscriber can tell a quiet feed from a dead one.
const heartbeat_interval = 15s

pub fn follow(edit connection: listener.Connection, cursor: EventId?) {
  farewell = stream(edit connection, cursor) catch error.Error(failure) {
    Log.line("can't read the history: {failure}")
    protocol.problem(:unavailable)
  }

  connection.send(farewell.line())
}

// If the server ends the subscription, this returns the message that says why.
fn stream(edit connection: listener.Connection, cursor: EventId?) -> Message {
  // Each batch starts where the one before it ended, and the first starts at the cursor.
  claim before send_batch(_, sent) { has_reached(cursor, sent) }

  // `caught_up` is only sent to a subscriber that has been sent all that's saved.
  claim before send_caught_up(_) {
    last saved_state.Database<History>.state(_) returned saved
      and any sent: Size { has_reached(cursor, sent) and saved.last <= sent }
  }

  // Nothing else is sent, apart from the error at the end.
  claim never uses network.io except [
    send_batch,
    send_caught_up,
    listener.Connection.wait_for_input_or,
  ]
  claim if succeeds { result is :error(_) }
  claim if succeeds {
    result.is_error(:unknown_cursor) == start_position returned none
  }

  var sent = start_position(cursor) else return protocol.problem(:unknown_cursor)
  loop {
    while sent < database.state().last {
      invariant has_reached(cursor, sent)

      if listener.is_draining() { return protocol.problem(:shutting_down) }
      sent = send_batch(edit connection, sent)
    }

    send_caught_up(edit connection)
    news = database.watch(history => history.last > sent)
    if connection.wait_for_input_or(news.key, heartbeat_interval, () => news.is_due()) is :input {
      return :error(Problem { code: :bad_request, message: "a subscriber can't send requests" })
    }
  }
}

// Whether the subscriber's cursor was accepted, and it and the batches so far have led to
// `position`.
spec fn has_reached(cursor: EventId?, position: Size) -> Bool {
  start_position(cursor) returned some(_)
    and if send_batch called {
      last send_batch returned end and end == position
    } else {
      position == (cursor?.position else 0)
    }
}

fn start_position(cursor: EventId?) -> Size? {
  // A cursor is accepted exactly when the saved history has an event with that id.
  claim if succeeds {
    match cursor {
      none => result == 0
      some(id) => last saved_state.Database<History>.state(_) returned saved
        and result == if saved.has_id(id) { some(id.position) } else { none }
    }
  }

  id = cursor else return 0
  is_known = reads.in_turn(history => history.find(id) is not none)
  if is_known { id.position } else { none }
}

// Sends the next events after `sent`, and returns the position of the last of them.
fn send_batch(edit connection: listener.Connection, sent: Size) -> Size {
  // The connection is given that batch's lines, once, and a failure isn't hidden.
  claim before listener.Connection.send(_, bytes) {
    last read_batch(sent) returned batch and bytes == batch.lines.bytes
  }

  claim listener.Connection.send.calls.size <= 1
  claim if succeeds {
    listener.Connection.send returned _
      and last read_batch(sent) returned batch
      and result == batch.end
  }

  claim read_batch.calls.size == 1
  claim never uses network.io except [listener.Connection.send]

  batch = read_batch(sent)
  connection.send(batch.lines)
  connection.mark_idle()
  batch.end
}

// A batch may wait a long time for its subscriber, so it has just the text of its events. An event
// itself can take ten times as much memory. `end` is the position of the last one.
data Batch { lines: Text, end: Size }

fn read_batch(sent: Size) -> Batch {
  claim if succeeds {
    last saved_state.Database<History>.state(_) returned saved
      and last lines_of(entries) returned lines
      and saved.come_next(sent, entries)
      and result == Batch { lines, end: sent + entries.size }
  }

  entries = reads.in_turn(history => history.entries_after(sent, batch_weight))
  Batch { lines: lines_of(entries), end: sent + entries.size }
}

fn lines_of(entries: [Entry]) -> Text {
  // There's one line for each entry, in order.
  claim result.bytes == entries.flat_map(entry => protocol.event_message(entry).line().bytes)

  entries.map(entry => protocol.event_message(entry).line()).join("")
}

fn send_caught_up(edit connection: listener.Connection) {
  claim before listener.Connection.send(_, bytes) { bytes == Message.caught_up.line().bytes }

  connection.send(Message.caught_up.line())
  connection.mark_idle()
}
