// The history of events, which is all that the server saves. Only this module can write to it.
import server/saved_state
import server/store
import ./events { ClaimId, Event, EventId, Position, Stamp, Verdict }

pub type History {
  // The position of the newest event, or 0 if there's none.
  pub readonly last: Size = 0,
  events: store.Table<Int, Event, store.OnDisk> = store.Table(),
}

pub History is store.Tables

pub const database = saved_state.Database<History>.new()

pub History is saved_state.Stored {
  // This runs after every change, and nothing is saved if a rule is broken.
  fn rules(before: History, after: History, edit tx: saved_state.Tx) {
    events_are_fixed = after.events.all_old_rows(before.events, _ => false)
    tx.guard_rule("an event is never changed or removed", events_are_fixed)
  }
}

pub fn History.publish(edit self, claim_id: ClaimId, verdict: Verdict, stamp: Stamp) -> EventId {
  @append(Event { claim_id, stamp, verdict })
}

fn History.append(edit self, event: Event) -> EventId {
  @last += 1
  @events.insert(@last, event)
  EventId { position: @last, tag: event.stamp.tag }
}
