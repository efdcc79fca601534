// The history of events, which is all that the server saves. Only this module can write to it.
import server/saved_state
import server/store
import ./events { ClaimId, Entry, Event, EventId, Stamp, Verdict }

pub type History {
  // The position of the newest event, or 0 if there's none.
  pub readonly last: Size = 0,
  events: store.Table<Int, Event, store.OnDisk> = store.Table(),
}

pub History is store.Tables

pub const database = saved_state.Database<History>.new()

pub History is saved_state.Stored {
  // This runs after every change, and nothing is saved if a rule is broken.
  fn rules(before: History, after: History, edit tx: saved_state.Tx) {
    events_are_fixed = after.events.all_old_rows(before.events, _ => false)
    tx.guard_rule("an event is never changed or removed", events_are_fixed)
  }
}

// ## Reading

// Returns none if this history never gave out that id.
pub fn History.find(self, id: EventId) -> Event? {
  event = try @events.get(id.position)
  if event.stamp.tag == id.tag { event } else { none }
}

// Returns the next events after a position, stopping once they weigh `budget` or more.
pub fn History.entries_after(self, position: Size, budget: Int) -> List<Entry> {
  var entries = List<Entry>(), weight = 0
  for next in position + 1..@last + 1 {
    event = @events.get(next) else panic("the history has no gaps")
    weight += event.weight()
    entries.push(Entry { position: next, event })
    if weight >= budget { break }
  }

  entries
}

// ## Writing

pub fn History.publish(edit self, claim_id: ClaimId, verdict: Verdict, stamp: Stamp) -> EventId {
  @append(Event { claim_id, stamp, verdict })
}

fn History.append(edit self, event: Event) -> EventId {
  @last += 1
  @events.insert(@last, event)
  EventId { position: @last, tag: event.stamp.tag }
}
