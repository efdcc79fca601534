// Which events a subscriber asks for.
import ./events { ClaimId, Event, Topic }

pub type Selection = everything | only(topics: Set<Topic>, claims: SortedClaims)

// A request's claims are sorted where they are. A copy of 1,000 of them, in a Set, wouldn't fit in
// a connection's share of memory.
pub type SortedClaims = List<ClaimId> where it.is_sorted()

pub fn Selection.has(self, event: Event) -> Bool {
  match self {
    :everything => true
    :only(topics, claims) =>
      is_among(event.claim_id, claims) or event.topics.any(topic => topics.has(topic))
  }
}

fn is_among(claim_id: ClaimId, claims: SortedClaims) -> Bool {
  claim result == claims.has(claim_id)

  at = claims.partition_point(other => other < claim_id)
  at < claims.size and claims[at] == claim_id
}

// With `skip_withdrawn`, a subscriber is spared the withdrawn verdicts in one range of positions.
pub data Filter { selection: Selection, skips_withdrawn_in: SkipRange? }

// From a subscriber's cursor to the newest event that was saved when its request was read.
pub data SkipRange { after: Int, through: Int }

pub fn Filter.is_whole_feed(self) -> Bool {
  @selection is :everything and @skips_withdrawn_in is none
}
