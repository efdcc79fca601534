// The history of events, which is all that the server saves. Only this module can write to it.
part history_spec

import server/saved_state
import server/store
import ./events {
  Body, ClaimId, Entry, Event, EventId, NewVerdict, Position, Stamp, Tombstone, Topic, Topics,
}
import ./selection { Filter, Selection }

pub type History {
  // The position of the newest event, or 0 if there's none.
  pub readonly last: Size = 0,
  events: store.Table<Int, Event, store.OnDisk> = store.Table(),
  // The position of each claim's newest event. If that's a verdict, it's the current one.
  latest: store.Table<Text, Position, store.OnDisk> = store.Table(),
}

pub History is store.Tables

pub const database = saved_state.Database<History>.new()

pub History is saved_state.Stored {
  // This runs after every change, and nothing is saved if a rule is broken.
  fn rules(before: History, after: History, edit tx: saved_state.Tx) {
    events_are_fixed = after.events.all_old_rows(before.events, _ => false)
    kept_events_fixed = tx.keeps_rule("an event is never changed or removed", events_are_fixed)
    proved require kept_events_fixed

    // These read every event, so they're only proved, and never run.
    if not tx.skips_proof {
      proved require if before.is_valid() { after.is_valid() }
      proved require if before.is_valid() and before.has_whole_corrections() {
        after.has_whole_corrections()
      }

      proved require if before.is_ready_for_selections() { after.tombstones_have_topics() }
      proved require after.adds_no_blank_verdict(before)
    }
  }
}

// ## Reading

// Returns none if this history never gave out that id.
pub fn History.find(self, id: EventId) -> Event? {
  claim (result is not none) == @has_id(id)
  claim if result is some(event) { @events.row(id.position) == event }

  event = try @events.get(id.position)
  if event.stamp.tag == id.tag { event } else { none }
}

// Returns a claim's current verdict, or the tombstone that retracted its last one.
pub fn History.latest_on(self, claim_id: ClaimId) -> Entry? {
  claim if @is_valid() { @is_newest_on(claim_id, result) }

  // It's what an editor has to name next: a verdict that can be corrected or retracted, or else
  // what a publish has to follow.
  claim if @is_valid() {
    if result is some(entry) and entry.event.body is :verdict(_, _) {
      @stands(entry.id())
    } else {
      @is_open(claim_id, result?.id())
    }
  }

  position = try @latest.get(claim_id)
  Entry { position, event: @events.get(position) else panic("the history has no gaps") }
}

// Returns the next events after a position, stopping at the end of a change once they weigh
// `budget` or more. If a correction's halves were read apart, its replacement could be withdrawn in
// between, and then be left out though its tombstone had been sent.
pub fn History.entries_after(self, position: Size, budget: Int) -> List<Entry> {
  claim @come_next(position, result)
  claim if @has_no_gaps() and @has_whole_corrections() and result.last() is some(entry) {
    not @is_correction_at(entry.position)
  }

  var entries = List<Entry>(), weight = 0
  for next in position + 1..@last + 1 {
    event = @events.get(next) else panic("the history has no gaps")
    weight += event.weight()
    ends_change = event.replacement() is none
    entries.push(Entry { position: next, event })
    if weight >= budget and ends_change { break }
  }

  entries
}

// Returns the positions of those entries that a subscriber is to be sent.
pub fn History.pick(self, entries: [Entry], filter: Filter) -> Set<Int> {
  claim @picks_just(entries, filter, result)

  var picked = Set<Int>()
  for at, entry in entries {
    invariant if @can_apply(filter) and @has_all(entries) {
      (every position in picked { @passes(filter, position) }) and every done in entries[..at] {
        if @passes(filter, done.position) { picked.has(done.position) }
      }
    }

    if @should_send(entry, filter) { picked.add(entry.position) }
  }

  picked
}

fn History.should_send(self, entry: Entry, filter: Filter) -> Bool {
  claim if @can_apply(filter) and @events.row(entry.position) == entry.event {
    result == @passes(filter, entry.position)
  }

  Entry { position, event } = entry
  if not filter.selection.has(event) { return false }
  range = filter.skips_withdrawn_in else return true
  if position > range.through { return true }
  :tombstone(tombstone) = event.body else return @latest.get(event.claim_id) == position

  // The subscriber may be showing a verdict that came before this replay.
  if tombstone.withdraws.position <= range.after { return true }

  // Its verdict was left out, so it's only sent as the note on a replacement that's sent.
  next = (tombstone.replaced_by else return false).position
  @latest.get(event.claim_id) == next
    and filter.selection.has(@events.get(next) else panic("a correction is saved whole"))
}

// ## Writing

// Why a change was refused. Each of these changes nothing.
pub type Refusal = already_published | claim_changed | unknown_verdict | not_current

// Gives a verdict to a claim that has none. If its last one was retracted, `follows` has to name
// that tombstone, so that a request which is sent twice can't bring back a retracted verdict.
pub fn History.publish(
  edit self,
  claim_id: ClaimId,
  follows: EventId?,
  verdict: NewVerdict,
  topics: Topics?,
  stamp: Stamp,
) -> EventId fails Refusal {
  claim if old @is_valid() { @is_valid() }
  claim if old @is_valid() and old @has_whole_corrections() { @has_whole_corrections() }
  claim if old @is_ready_for_selections() { @tombstones_have_topics() }

  // A claim's first verdict is always accepted, and no later one is unless it names the claim's
  // newest event and that's a tombstone.
  claim if old @is_valid() { succeeds == old @is_open(claim_id, follows) }
  claim if fails { identical(self, old self) }
  claim if succeeds {
    body = Body.verdict(verdict.to_saved(), none)
    @last == old @last + 1
      and @ends_with(result, Event { claim_id, stamp, body, topics: topics else [] })
  }

  latest = @latest_on(claim_id)
  if latest is some(entry) and entry.event.body is :verdict(_, _) { fail Refusal.already_published }
  if latest?.id() != follows { fail Refusal.claim_changed }
  body = Body.verdict(verdict.to_saved(), none)
  @append(Event { claim_id, stamp, body, topics: topics else [] })
}

// Withdraws a current verdict, and returns the tombstone's id.
pub fn History.retract(edit self, id: EventId, reason: Text?, stamp: Stamp) -> EventId
    fails Refusal {
  claim if old @is_valid() { @is_valid() and succeeds == old @stands(id) }
  claim if old @is_valid() and old @has_whole_corrections() { @has_whole_corrections() }
  claim if old @is_ready_for_selections() { @tombstones_have_topics() }
  claim if fails { identical(self, old self) }
  claim if succeeds { @last == old @last + 1 and @withdraws(@last, id.position) }
  claim if succeeds {
    body = Body.tombstone(Tombstone { withdraws: id, reason: reason else "", replaced_by: none })
    old @events.row(id.position) is some(Event { claim_id, topics, .. })
      and @ends_with(result, Event { claim_id, stamp, body, topics })
  }

  Event { claim_id, topics, .. } = @current_verdict(id)
  tombstone = Tombstone { withdraws: id, reason: reason else "", replaced_by: none }
  @append(Event { claim_id, stamp, body: :tombstone(tombstone), topics })
}

// Withdraws a current verdict and then replaces it, and returns the replacement's id. They're two
// events, so that a subscriber's cursor can rest between them. Without `new_topics`, the
// replacement keeps the old verdict's.
pub fn History.correct(
  edit self,
  id: EventId,
  reason: Text?,
  verdict: NewVerdict,
  new_topics: Topics?,
  stamp: Stamp,
) -> EventId fails Refusal {
  // It's accepted exactly when the verdict stands, and afterward it doesn't. So of two corrections
  // of one verdict, only the first wins.
  claim if old @is_valid() { @is_valid() and succeeds == old @stands(id) }
  claim if old @is_valid() and old @has_whole_corrections() { @has_whole_corrections() }
  claim if old @is_ready_for_selections() { @tombstones_have_topics() }
  claim if fails { identical(self, old self) }
  claim if succeeds {
    @last == old @last + 2 and @withdraws(@last - 1, id.position)
  }

  // Both events are on the old verdict's claim, have this change's stamp, and name each other.
  claim if succeeds {
    body = Body.tombstone(Tombstone { withdraws: id, reason: reason else "", replaced_by: result })
    new_body = Body.verdict(verdict.to_saved(), id)
    old @events.row(id.position) is some(Event { claim_id, topics: old_topics, .. })
      and @events.row(@last - 1) is some(first)
      and first == Event { claim_id, stamp, body, topics: first.topics }
      and first.topics == old_topics + (new_topics else old_topics)
      and @ends_with(result, Event {
        claim_id,
        stamp,
        body: new_body,
        topics: new_topics else old_topics,
      })
  }

  Event { claim_id, topics: old_topics, .. } = @current_verdict(id)
  topics: List<Topic> = new_topics else old_topics
  replaced_by = EventId { position: @last + 2, tag: stamp.tag }
  tombstone = Tombstone { withdraws: id, reason: reason else "", replaced_by }
  _ = @append(Event { claim_id, stamp, body: :tombstone(tombstone), topics: old_topics + topics })
  @append(Event { claim_id, stamp, body: :verdict(verdict.to_saved(), id), topics })
}

// Returns a verdict's event, and fails unless that verdict still stands.
fn History.current_verdict(self, id: EventId) -> Event fails Refusal {
  claim if @is_valid() { succeeds == @stands(id) }
  claim if succeeds {
    @has_id(id)
      and @is_verdict_at(id.position)
      and @events.row(id.position) == result
      and @latest.row(result.claim_id) == id.position
  }

  event = @find(id) else fail Refusal.unknown_verdict
  if event.body is not :verdict(_, _) { fail Refusal.unknown_verdict }
  if @latest.get(event.claim_id) != id.position { fail Refusal.not_current }
  event
}

fn History.append(edit self, event: Event) -> EventId {
  claim if old @is_valid() and old @may_come_next(event) { @is_valid() }
  claim @last == old @last + 1 and result.position == @last and result.tag == event.stamp.tag
  claim @events.row(@last) == event and @events.differs_only_at(old @events, @last)
  claim (old @events).row(@last) is none
  claim @latest.row(event.claim_id) == @last

  @last += 1
  @events.insert(@last, event)
  @latest.put(event.claim_id, @last)
  EventId { position: @last, tag: event.stamp.tag }
}
