// Which events a subscriber follows.
import ./events { ClaimId, Event, Topic }

pub type Selection = everything | only(topics: Set<Topic>, claims: Set<ClaimId>)

pub fn Selection.has(self, event: Event) -> Bool {
  match self {
    :everything => true
    :only(topics, claims) =>
      claims.has(event.claim_id) or event.topics.any(topic => topics.has(topic))
  }
}
