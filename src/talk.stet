// Handles one connection. A change is confirmed only once it's safely on disk.
import error
import json
import net
import server/config
import server/listener
import server/marks
import server/rules
import server/saved_state
import server/store
import ./access { Checker }
import ./events { ClaimId, Entry, EventId, Stamp }
import ./feed { Subscription }
import ./history { database, History, Refusal }
import ./protocol { Accepted, Code, Message, Problem, Request, SignedIn }
import ./reads
import ./seats { Seat }

pub const options: listener.Options = listener.Options {
  idle_timeout: 5m,
  request_read_timeout: 30s,
  shutdown_timeout: 4s,
  files_per_connection: 0,
  memory_per_connection: 4 * protocol.max_request_size,
  // Searches keep the core busy, and the listener would then let in only 50 new clients a second,
  // fact-checkers included. Reads already take turns, so nobody has to wait at the door.
  queues_new_callers: false,
}

// Who an address is for.
pub type Audience = anyone | checkers

pub fn handle_connection(
  edit connection: listener.Connection,
  audience: Audience,
  tokens: config.Tokens,
) {
  // Whatever is done was asked for on this connection, with just those fields.
  claim before History.publish(_, claim_id, follows, verdict, topics, _) {
    was_requested(:publish(protocol.Publish { claim_id, follows, verdict, topics }))
  }

  claim before History.correct(_, replaces, reason, verdict, topics, _) {
    was_requested(:correct(protocol.Correct { replaces, reason, verdict, topics }))
  }

  claim before History.retract(_, withdraws, reason, _) {
    was_requested(:retract(protocol.Retract { withdraws, reason }))
  }

  claim before look_up(claim_id) { was_requested(:look_up(protocol.LookUp { claim_id })) }
  claim before feed.stream(_, cursor, filter) {
    feed.stream never called and any protocol.parse returned :subscribe(it) {
      it.cursor == cursor
        and it.asks_for(filter.selection)
        and (it.skip_withdrawn is some(true)) == (filter.skips_withdrawn_in is not none)
    }
  }

  // The client is sent what `save` or `look_up` answered, before its next request is read.
  claim before listener.Connection.read_line(_, _) {
    after save(_, _) returned reply { was_sent(reply) }
  }

  claim before listener.Connection.read_line(_, _) {
    after look_up(_) returned reply { was_sent(reply) }
  }

  // No confirmation is written but the one that the latest `save` gave.
  claim before Message.line(message) {
    if message is :accepted(_) { last save returned reply and reply == message }
  }

  // A client is only served if it has signed in, or been given a seat on the public address.
  claim before look_up(_) { is_admitted(audience) }
  claim before feed.follow(_, _) { is_admitted(audience) }

  var checker: Checker? = none, seat: Seat? = none, flush_timer = FlushTimer()
  loop {
    invariant if checker is not none or seat is not none { is_admitted(audience) }

    connection.mark_idle()  // A shutdown doesn't wait for a connection that is between requests.

    // A bad line closes the connection, since the client may be speaking some other protocol.
    request = read_request(edit connection) catch json.Error(e) {
      return connection.send(Message.error(Problem { code: :bad_request, message: "{e}" }).line())
    }

    if admit(request, audience, checker, edit seat) is some(refusal) {
      return connection.send(protocol.problem(refusal).line())
    }

    flush_timer.flush_before(edit connection, request)
    match take dispatch(request, edit checker, connection.socket, tokens) {
      :reply(line) => connection.send(line)
      :last_reply(line) => return connection.send(line)
      :feed(subscription) => return feed.follow(edit connection, subscription)
    }
  }
}

fn read_request(edit connection: listener.Connection) -> Request {
  protocol.parse(connection.read_line(protocol.max_request_size))
}

// Anyone may try to sign in. For any other request a stranger needs a seat, which it keeps for as
// long as it's connected. If the request can't be served, this returns why.
fn admit(request: Request, audience: Audience, checker: Checker?, edit seat: Seat?) -> Code? {
  if request is :sign_in(_) or checker is not none or seat is not none { return none }
  if audience is :checkers { return :not_signed_in }
  seat = seats.take_seat()
  if seat is none { :full } else { none }
}

// The listener holds replies back while more requests are waiting, and each look-up may wait long
// for its turn. Only a write would show that their client has gone.
type FlushTimer { due: MonotonicTime }

const max_held_time = 1s

fn FlushTimer.new() -> FlushTimer { FlushTimer { due: Clock.monotonic() + max_held_time } }

fn FlushTimer.flush_before(edit self, edit connection: listener.Connection, request: Request) {
  if request is :look_up(_) and Clock.monotonic() >= @due {
    connection.flush()
    self = FlushTimer()
  }
}

// What to send for a request. It's all that outlives the request, since a send may wait a long time
// for the client, and a request or an event can take ten times as much memory as its line.
type Response = reply(Text) | last_reply(Text) | feed(Subscription)

// This is inline so that the proof of main's claim on `by` can follow `checker` between requests.
inline fn dispatch(
  take request: Request,
  edit checker: Checker?,
  socket: net.Conn,
  tokens: config.Tokens,
) -> Response {
  reply = match take request {
    :sign_in(it) => sign_in(edit checker, socket, it.token, tokens)
    :publish(it) => save(checker, (history, stamp) => {
      history.publish(it.claim_id, it.follows, it.verdict, it.topics, stamp)
    })
    :correct(it) => save(checker, (history, stamp) => {
      history.correct(it.replaces, it.reason, it.verdict, it.topics, stamp)
    })
    :retract(it) =>
      save(checker, (history, stamp) => { history.retract(it.withdraws, it.reason, stamp) })
    :look_up(it) => look_up(it.claim_id)
    :subscribe(it) => return :feed(Subscription {
      cursor: it.cursor,
      skips_withdrawn: it.skip_withdrawn else false,
      selection: it.selection(),
    })
  }

  if reply.ends_connection() { :last_reply(reply.line()) } else { :reply(reply.line()) }
}

spec fn was_sent(message: Message) -> Bool {
  any listener.Connection.send(_, bytes) returned _ { bytes == message.line().bytes }
}

spec fn is_admitted(audience: Audience) -> Bool {
  access.sign_in returned _ or (audience is :anyone and seats.take_seat returned some(_))
}

spec fn was_requested(request: Request) -> Bool {
  any protocol.parse returned parsed { parsed == request }
}

fn sign_in(edit checker: Checker?, socket: net.Conn, token: Str, tokens: config.Tokens) -> Message {
  signed_in = access.sign_in(socket, token, tokens) catch e {
    return protocol.problem(match e {
      :bad_token => :bad_token
      :too_many_tries => :too_many_tries
    })
  }

  checker = signed_in
  :signed_in(SignedIn { name: signed_in.name })
}

// Makes one change to the history. Changes run one at a time, so nothing can come between a
// change's test that a verdict is current and its events.
fn save(
  checker: Checker?,
  change: pure fn(edit History, Stamp) -> EventId fails Refusal allowing marks.Rows,
) -> Message {
  // A change is confirmed exactly when the store has saved it, and with the id that it was given.
  claim (result is :accepted(_)) == saved_state.Database.change returned _
  claim if result is :accepted(it) { saved_state.Database<History>.change<EventId> returned it.id }
  claim saved_state.Database.change.calls.size <= 1

  author = checker else return protocol.problem(:not_signed_in)
  tag = Random.bytes(4).be32(0) else panic("four bytes make a u32")
  id = database.change(rules.no_caller(), (history, tx) => {
    change(edit history, Stamp { by: author.name, at: tx.now, tag })
  }) catch e {
    return protocol.problem(match e {
      Refusal(refusal) => code_for(refusal)
      error.Error(failure) => {
        Log.line("can't save a change: {failure}")
        if failure.had_no_effect() { :unavailable } else { :outcome_unknown }
      }
    })
  }

  :accepted(Accepted { id })
}

table code_for(refusal: Refusal) -> Code {
  :already_published => :already_published
  :claim_changed     => :claim_changed
  :unknown_verdict   => :unknown_verdict
  :not_current       => :not_current
}

fn look_up(claim_id: ClaimId) -> Message {
  // Unless the read fails, the reply is the claim's newest event in the history as it's now saved.
  claim if store.read_state failed _ {
    result.is_error(:unavailable)
  } else {
    last saved_state.Database<History>.state(_) returned saved
      and if saved.is_valid() {
        (result.is_error(:unknown_claim) and saved.is_newest_on(claim_id, none))
          or any entry: Entry {
            result.carries(entry) and saved.is_newest_on(claim_id, entry)
          }
      }
  }

  latest = reads.in_turn(history => history.latest_on(claim_id)) catch e {
    Log.line("can't read the history: {e}")
    return protocol.problem(:unavailable)
  }

  protocol.event_message(latest else return protocol.problem(:unknown_claim))
}

// The listener calls this whenever a connection ends, unless handle_connection returned normally.
pub fn send_goodbye(socket: net.Conn, reason: listener.EndReason) {
  code: Code = match reason {
    :full => :full
    :idle => :idle
    :draining => :shutting_down
    :too_long => :too_long
    :stopped(_) | :closed | :aborted => return
  }

  _ = Net.write(socket, protocol.problem(code).line())
}
