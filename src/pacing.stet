// Decides when a subscriber is due a `searching` or a `caught_up` line. feed.stet sends them, and
// tells its Pacer of everything that it sends.
import ./selection { Filter }

// `caught_up` is repeated this often, so that a subscriber can tell a quiet feed from a dead one.
const heartbeat_interval = 15s

// Only a write can tell a subscriber that has gone from one that has just closed its sending side.
// So one that may have gone is sent a line after this much silence, which leaves time to notice a
// reset, and free its place, within 15 seconds.
const probe_interval = 5s

type Stage =
  | searching       // It has a filter, and is still owed its first `caught_up`.
  | owed_caught_up  // It's owed one because it was sent events, or has just asked for them all.
  | caught_up       // The last line that it was sent was `caught_up`.

pub type Pacer {
  stage: Stage,
  may_have_gone: Bool = false,
  // `searching` is timed from the last line of any kind.
  last_line_at: MonotonicTime,
  // The heartbeat has its own clock, since `searching` doesn't put it off.
  quiet_since: MonotonicTime,
}

pub fn Pacer.new(filter: Filter) -> Pacer {
  now = Clock.monotonic()
  stage: Stage = if filter.is_whole_feed() { :owed_caught_up } else { :searching }
  Pacer { stage, last_line_at: now, quiet_since: now }
}

// ## What's due

pub fn Pacer.is_searching(self) -> Bool { @stage is :searching }

pub fn Pacer.time_to_searching(self) -> Duration {
  @last_line_at + probe_interval - Clock.monotonic()
}

pub fn Pacer.time_to_heartbeat(self) -> Duration {
  interval = if @may_have_gone { probe_interval } else { heartbeat_interval }
  @quiet_since + interval - Clock.monotonic()
}

pub fn Pacer.is_heartbeat_due(self) -> Bool { @time_to_heartbeat() <= 0s }

// Whether to send `caught_up`, once the feed has stopped reading batches.
pub fn Pacer.is_caught_up_due(self) -> Bool { @stage is not :caught_up or @is_heartbeat_due() }

// ## What has happened

// The wait for the cursor's check doesn't count toward the first heartbeat.
pub fn Pacer.note_cursor_accepted(edit self) { @quiet_since = Clock.monotonic() }

// A search is probed by `searching`. After that, `caught_up` has to be the probe.
pub fn Pacer.note_possible_close(edit self) {
  if not @is_searching() { @may_have_gone = true }
}

pub fn Pacer.note_searching_sent(edit self) { @last_line_at = Clock.monotonic() }

pub fn Pacer.note_events_sent(edit self) {
  if @stage is :caught_up { @stage = :owed_caught_up }
  @restart_clocks()
}

pub fn Pacer.note_caught_up_sent(edit self) {
  @stage = :caught_up
  @restart_clocks()
}

fn Pacer.restart_clocks(edit self) {
  @last_line_at = Clock.monotonic()
  @quiet_since = @last_line_at
}
