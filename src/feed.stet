// Sends the history to one subscriber. A subscription is only a position in the saved history, and
// old and new events are read in the same way. So nothing can slip between the replay and the live
// events, and a slow reader has no queue to fill and no lock to hold.
import error
import tasks
import server/listener
import server/saved_state
import ./events { Entry, EventId }
import ./history { History, database }
import ./pacing { Pacer }
import ./protocol { Message, Problem, Progress }
import ./reads
import ./selection { Filter, Selection, SkipRange }

// A subscriber that stops reading holds this much in memory, and one more change. Events that are
// passed over count too, so that a search for a rare topic takes turns like any other read.
const batch_weight = 32 << 10

pub data Subscription { cursor: EventId?, selection: Selection, skips_withdrawn: Bool }

pub fn follow(edit connection: listener.Connection, take subscription: Subscription) {
  // What may be left out lies between the cursor and the newest event that's saved by now.
  claim before stream(_, from, filter) {
    if filter.skips_withdrawn_in is some(range) {
      range.after == position_of(from)
        and last saved_state.Database<History>.state(_) returned saved
        and range.through == saved.last
    }
  }

  // All that the subscriber is sent comes from `stream`, apart from an error at the end.
  claim never uses network.io except [stream, send_farewell, listener.Connection.flush]
  claim before send_farewell(_, message) { message is :error(_) }

  Subscription { cursor, selection, skips_withdrawn } = take subscription

  // This comes before any wait, since nothing that's saved from now on may be left out.
  range = SkipRange { after: position_of(cursor), through: database.state().last }
  filter = Filter { selection, skips_withdrawn_in: if skips_withdrawn { range } else { none } }

  connection.flush()  // A reply to an earlier request mustn't wait for a long search.
  farewell = stream(edit connection, cursor, filter) catch error.Error(failure) {
    Log.line("can't read the history: {failure}")
    protocol.problem(:unavailable)
  }

  send_farewell(edit connection, farewell)
}

// If the server ends the subscription, this returns the message that says why.
fn stream(edit connection: listener.Connection, cursor: EventId?, filter: Filter) -> Message {
  // Each batch starts where the one before it ended, and the first starts at the cursor.
  claim before read_batch(from, used) { has_reached(cursor, from) and identical(used, filter) }

  // Each batch that's read is sent, once, and a failure isn't hidden.
  claim before send_events(_, sent) {
    last read_batch(from, _) returned batch and sent == batch and has_reached(cursor, from)
  }

  claim before read_batch(_, _) { read_batch.calls.size == send_events.calls.size }
  claim if succeeds {
    read_batch.calls.size == send_events.calls.size and send_events never failed
  }

  // `searching` says just how far the batches have come. It's only for a filter, and never follows
  // `caught_up`.
  claim before send_searching(_, shown) {
    is_last_reached(cursor, shown) and not filter.is_whole_feed() and send_caught_up never called
  }

  // `caught_up` says that too, and it's past the end of the replay.
  claim before send_caught_up(_, shown, used) {
    has_reached(cursor, shown)
      and identical(used, filter)
      and any saved_state.Database<History>.state(_) returned saved {
        saved.last <= position_of(shown)
      }
  }

  // It's only sent to a subscriber that has been through all that's saved, or whose filter is
  // passing over events.
  claim before send_caught_up(_, shown, _) {
    (last saved_state.Database<History>.state(_) returned saved
        and saved.last <= position_of(shown))
      or (not filter.is_whole_feed()
        and last send_events(_, batch) returned _
        and batch.lines.is_empty())
  }

  // Nothing else is sent, apart from the error at the end.
  claim never uses network.io except [
    send_events,
    send_caught_up,
    send_searching,
    Net.peek,
    listener.Connection.wait_for_input_or,
  ]
  claim if succeeds { result is :error(_) }
  claim if succeeds { result.is_error(:unknown_cursor) == is_known returned false }

  // `reached` is the newest event that was sent or passed over.
  var pacer = Pacer(filter), reached = cursor
  if not keep_in_touch(edit connection, edit pacer, reached, () => is_known(cursor)) {
    return protocol.problem(:unknown_cursor)
  }

  pacer.note_cursor_accepted()

  // The first `caught_up` waits for all that's saved by now. That can go past the end of a
  // SkipRange, which was fixed before the cursor's check had waited for its turn. The events in
  // between are part of the replay, but can't be left out of it.
  replay_end = database.state().last
  loop {
    while position_of(reached) < database.state().last {
      invariant has_reached(cursor, reached)
      invariant read_batch.calls.size == send_events.calls.size
      invariant if pacer.is_searching() {
        not filter.is_whole_feed() and send_caught_up never called
      }

      if listener.is_draining() { return protocol.problem(:shutting_down) }
      match Net.peek(connection.socket) {
        :broken => fail listener.EndReason.aborted
        :has_input => pacer.note_possible_close()
        :quiet => {}
      }

      batch = keep_in_touch(edit connection, edit pacer, reached, () => read_batch(reached, filter))
      send_events(edit connection, batch)
      reached = batch.end
      if filter.is_whole_feed() or not batch.lines.is_empty() {
        pacer.note_events_sent()
      } else if position_of(reached) >= replay_end and pacer.is_heartbeat_due() {
        break  // Events may be saved faster than they can be passed over.
      }
    }

    if pacer.is_caught_up_due() {
      send_caught_up(edit connection, reached, filter)
      pacer.note_caught_up_sent()
    }

    news = database.watch(history => history.last > position_of(reached))
    timeout = pacer.time_to_heartbeat()
    if connection.wait_for_input_or(news.key, timeout, () => news.is_due()) is :input {
      return :error(Problem { code: :bad_request, message: "a subscriber can't send requests" })
    }
  }
}

// Runs `read`, and meanwhile sends `searching` whenever it's due. In a crowd, one wait for a turn
// can outlast that. The read has its own task, so that a send which stalls holds nobody's turn.
inline fn keep_in_touch<T: Owned>(
  edit connection: listener.Connection,
  edit pacer: Pacer,
  reached: EventId?,
  read: concurrent fn() -> T fails error.Error,
) -> T {
  if not pacer.is_searching() { return read() }
  read_ended = tasks.Notify.new()
  (_, found) = read_ended.watch(watch => {
    tasks.all(
      () => {
        while watch.wait(pacer.time_to_searching()) is :timed_out {
          send_searching(edit connection, reached)
          pacer.note_searching_sent()
        }
      },
      () => {
        value = read()
        read_ended.wake_all()
        value
      },
    )
  })

  found
}

fn position_of(cursor: EventId?) -> Int {
  // The feed's claims call this too, so they wouldn't notice if it were wrong.
  claim if cursor is some(id) { result == id.position } else { result == 0 }

  cursor?.position else 0
}

// Whether `id` is the last event that was sent or passed over, or else the subscriber's own cursor.
spec fn is_last_reached(cursor: EventId?, id: EventId?) -> Bool {
  if send_events called {
    last send_events(_, batch) returned _ and batch.end == id
  } else {
    id == cursor
  }
}

// The same, once the subscriber's cursor has been accepted.
spec fn has_reached(cursor: EventId?, id: EventId?) -> Bool {
  is_known(cursor) returned true and is_last_reached(cursor, id)
}

fn is_known(cursor: EventId?) -> Bool {
  // A cursor is accepted exactly when the saved history has an event with that id.
  claim if succeeds {
    match cursor {
      none => result
      some(id) =>
        last saved_state.Database<History>.state(_) returned saved and result == saved.has_id(id)
    }
  }

  id = cursor else return true
  reads.in_turn(history => history.find(id) is not none)
}

fn send_events(edit connection: listener.Connection, batch: Batch) {
  claim before listener.Connection.send(_, bytes) { bytes == batch.lines.bytes }
  claim listener.Connection.send.calls.size <= 1
  claim if succeeds { listener.Connection.send returned _ }
  claim never uses network.io except [listener.Connection.send, listener.Connection.flush]

  send_now(edit connection, batch.lines)
}

// A batch may wait a long time for its subscriber, so it has just the text of its events. An event
// itself can take ten times as much memory. `end` is the last one that was read, sent or not.
data Batch { lines: Text, end: EventId? }

// Goes through the next events after `cursor`, and keeps the lines of those that pass the filter.
fn read_batch(cursor: EventId?, filter: Filter) -> Batch {
  claim if succeeds {
    last saved_state.Database<History>.state(_) returned saved
      and last lines_of(entries, picked) returned lines
      and saved.come_next(position_of(cursor), entries)
      and saved.picks_just(entries, filter, picked)
      and result == Batch { lines, end: entries.last()?.id() else cursor }
  }

  start = position_of(cursor)
  (entries, picked) = reads.in_turn(history => {
    next = history.entries_after(start, batch_weight)
    positions = history.pick(next, filter)
    (next, positions)
  })

  prove last saved_state.Database<History>.state(_) returned saved
    and saved.come_next(start, entries)

  Batch { lines: lines_of(entries, picked), end: entries.last()?.id() else cursor }
}

fn lines_of(entries: [Entry], picked: Set<Int>) -> Text {
  // There's one line for each picked entry, in order, and no other.
  claim result.bytes == entries
    .filter(entry => picked.has(entry.position))
    .flat_map(entry => protocol.event_message(entry).line().bytes)

  var lines = List<Text>()
  for at, entry in entries {
    invariant lines.join("").bytes
      == entries[..at]
        .filter(done => picked.has(done.position))
        .flat_map(done => protocol.event_message(done).line().bytes)

    if picked.has(entry.position) { lines.push(protocol.event_message(entry).line()) }
  }

  lines.join("")  // Unlike a Text that has grown, this has no spare room.
}

fn send_caught_up(edit connection: listener.Connection, reached: EventId?, filter: Filter) {
  claim before listener.Connection.send(_, bytes) {
    has_cursor = filter.selection is :only(_, _) or filter.skips_withdrawn_in is not none
    shown = if has_cursor { reached } else { none }
    bytes == Message.caught_up(Progress { cursor: shown }).line().bytes
  }

  cursor = if filter.is_whole_feed() { none } else { reached }
  send_now(edit connection, Message.caught_up(Progress { cursor }).line())
}

fn send_searching(edit connection: listener.Connection, reached: EventId?) {
  claim before listener.Connection.send(_, bytes) {
    bytes == Message.searching(Progress { cursor: reached }).line().bytes
  }

  send_now(edit connection, Message.searching(Progress { cursor: reached }).line())
}

fn send_farewell(edit connection: listener.Connection, message: Message) {
  claim before listener.Connection.send(_, bytes) { bytes == message.line().bytes }

  connection.send(message.line())
}

// The listener would hold these lines back if the subscriber had sent more than its request.
fn send_now(edit connection: listener.Connection, lines: Str) {
  connection.send(lines)
  connection.flush()
  connection.mark_idle()
}
