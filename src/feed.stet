// Sends the history to one subscriber. A subscription is only a position in the saved history, and
// old and new events are read in the same way. So nothing can slip between the replay and the live
// events, and a slow reader has no queue to fill and no lock to hold.
import error
import server/listener
import server/saved_state
import ./events { Entry, EventId }
import ./history { History, database }
import ./protocol { CaughtUp, Message, Problem }
import ./reads
import ./selection { Filter, Replay, Selection }

// A subscriber that stops reading holds this much in memory, and one more change. Events that are
// passed over count too, so that a search for a rare topic takes turns like any other read.
const batch_weight = 32 << 10

// `caught_up` is repeated this often, so that a subscriber can tell a quiet feed from a dead one.
const heartbeat_interval = 15s

pub fn follow(
  edit connection: listener.Connection,
  cursor: EventId?,
  take selection: Selection,
  skips_withdrawn: Bool,
) {
  // What may be left out lies between the cursor and the newest event that's saved by now.
  claim before stream(_, from, filter) {
    if filter.skips_withdrawn_in is some(replay) {
      replay.after == position_of(from)
        and last saved_state.Database<History>.state(_) returned saved
        and replay.through == saved.last
    }
  }

  // This comes before any wait, since nothing that's saved from now on may be left out.
  replay = Replay { after: position_of(cursor), through: database.state().last }
  filter = Filter { selection, skips_withdrawn_in: if skips_withdrawn { replay } else { none } }

  connection.flush()  // A reply to an earlier request mustn't wait for a long search.
  farewell = stream(edit connection, cursor, filter) catch error.Error(failure) {
    Log.line("can't read the history: {failure}")
    protocol.problem(:unavailable)
  }

  connection.send(farewell.line())
}

// If the server ends the subscription, this returns the message that says why.
fn stream(edit connection: listener.Connection, cursor: EventId?, filter: Filter) -> Message {
  // Each batch starts where the one before it ended, and the first starts at the cursor.
  claim before send_batch(_, reached, used) {
    has_reached(cursor, reached) and identical(used, filter)
  }

  // `caught_up` says just how far the batches have come, and that's past the end of the replay.
  claim before send_caught_up(_, reached, used) {
    has_reached(cursor, reached)
      and identical(used, filter)
      and any saved_state.Database<History>.state(_) returned saved {
        saved.last <= position_of(reached)
      }
  }

  // It's only sent to a subscriber that has been through all that's saved, or whose filter is
  // passing over events.
  claim before send_caught_up(_, reached, _) {
    (last saved_state.Database<History>.state(_) returned saved
        and saved.last <= position_of(reached))
      or (not filter.is_whole_feed() and last send_batch returned batch and batch.lines.is_empty())
  }

  // Nothing else is sent, apart from the error at the end.
  claim never uses network.io except [
    send_batch,
    send_caught_up,
    listener.Connection.wait_for_input_or,
  ]
  claim if succeeds { result is :error(_) }
  claim if succeeds { result.is_error(:unknown_cursor) == is_known returned false }

  if not is_known(cursor) { return protocol.problem(:unknown_cursor) }

  // `reached` is the newest event that was sent or passed over.
  var reached = cursor, owes_caught_up = true, heartbeat_due = next_heartbeat()
  replay_end = database.state().last
  loop {
    while position_of(reached) < database.state().last {
      invariant has_reached(cursor, reached)

      if listener.is_draining() { return protocol.problem(:shutting_down) }
      batch = send_batch(edit connection, reached, filter)
      reached = batch.end
      if filter.is_whole_feed() or not batch.lines.is_empty() {
        owes_caught_up = true
        heartbeat_due = next_heartbeat()
      } else if position_of(reached) >= replay_end and Clock.monotonic() >= heartbeat_due {
        break  // Events may be saved faster than they can be passed over.
      }
    }

    if owes_caught_up or Clock.monotonic() >= heartbeat_due {
      send_caught_up(edit connection, reached, filter)
      owes_caught_up = false
      heartbeat_due = next_heartbeat()
    }

    news = database.watch(history => history.last > position_of(reached))
    timeout = heartbeat_due - Clock.monotonic()
    if connection.wait_for_input_or(news.key, timeout, () => news.is_due()) is :input {
      return :error(Problem { code: :bad_request, message: "a subscriber can't send requests" })
    }
  }
}

fn next_heartbeat() -> MonotonicTime { Clock.monotonic() + heartbeat_interval }

fn position_of(cursor: EventId?) -> Int {
  // The feed's claims call this too, so they wouldn't notice if it were wrong.
  claim if cursor is some(id) { result == id.position } else { result == 0 }

  cursor?.position else 0
}

// Whether the subscriber's cursor was accepted, and it and the batches so far have led to
// `reached`.
spec fn has_reached(cursor: EventId?, reached: EventId?) -> Bool {
  is_known(cursor) returned true
    and if send_batch called {
      last send_batch returned batch and batch.end == reached
    } else {
      reached == cursor
    }
}

fn is_known(cursor: EventId?) -> Bool {
  // A cursor is accepted exactly when the saved history has an event with that id.
  claim if succeeds {
    match cursor {
      none => result
      some(id) =>
        last saved_state.Database<History>.state(_) returned saved and result == saved.has_id(id)
    }
  }

  id = cursor else return true
  reads.in_turn(history => history.find(id) is not none)
}

// Goes through the next events after `cursor`, and sends those that pass the filter.
fn send_batch(edit connection: listener.Connection, cursor: EventId?, filter: Filter) -> Batch {
  // The connection is given that batch's lines, once, and a failure isn't hidden.
  claim before listener.Connection.send(_, bytes) {
    last read_batch(cursor, filter) returned batch and bytes == batch.lines.bytes
  }

  claim listener.Connection.send.calls.size <= 1
  claim if succeeds {
    listener.Connection.send returned _
      and last read_batch(cursor, filter) returned batch
      and result == batch
  }

  claim read_batch.calls.size == 1
  claim never uses network.io except [listener.Connection.send]

  batch = read_batch(cursor, filter)
  connection.send(batch.lines)
  connection.mark_idle()
  batch
}

// A batch may wait a long time for its subscriber, so it has just the text of its events. An event
// itself can take ten times as much memory. `end` is the last one that was read, sent or not.
data Batch { lines: Text, end: EventId? }

fn read_batch(cursor: EventId?, filter: Filter) -> Batch {
  claim if succeeds {
    last saved_state.Database<History>.state(_) returned saved
      and last lines_of(entries, picked) returned lines
      and saved.come_next(position_of(cursor), entries)
      and saved.picks_just(entries, filter, picked)
      and result == Batch { lines, end: entries.last()?.id() else cursor }
  }

  start = position_of(cursor)
  (entries, picked) = reads.in_turn(history => {
    next = history.entries_after(start, batch_weight)
    positions = history.pick(next, filter)
    (next, positions)
  })

  prove last saved_state.Database<History>.state(_) returned saved
    and saved.come_next(start, entries)

  Batch { lines: lines_of(entries, picked), end: entries.last()?.id() else cursor }
}

fn lines_of(entries: [Entry], picked: Set<Int>) -> Text {
  // There's one line for each picked entry, in order, and no other.
  claim result.bytes == entries
    .filter(entry => picked.has(entry.position))
    .flat_map(entry => protocol.event_message(entry).line().bytes)

  var lines = List<Text>()
  for entry in entries {
    if picked.has(entry.position) { lines.push(protocol.event_message(entry).line()) }
  }

  lines.join("")  // Unlike a Text that has grown, this has no spare room.
}

fn send_caught_up(edit connection: listener.Connection, reached: EventId?, filter: Filter) {
  claim before listener.Connection.send(_, bytes) {
    has_cursor = filter.selection is :only(_, _) or filter.skips_withdrawn_in is not none
    shown = if has_cursor { reached } else { none }
    bytes == Message.caught_up(CaughtUp { cursor: shown }).line().bytes
  }

  cursor = if filter.is_whole_feed() { none } else { reached }
  connection.send(Message.caught_up(CaughtUp { cursor }).line())
  connection.mark_idle()
}
