// The messages on the wire. Each is one line of JSON, whose "type" says what it is. README.md
// describes them for a client's author.
import json { Json }
import ./events {
  Body, ClaimId, Entry, Event, EventId, NewVerdict, Stamp, Tombstone, Topic, Topics, Verdict,
}
import ./selection { Selection }

pub const max_request_size = 64 << 10

// ## From a client

// A field that may be left out has an optional type, since only those accept `null`.
pub type Request =
  | sign_in(SignIn)
  | publish(Publish)
  | correct(Correct)
  | retract(Retract)
  | look_up(LookUp)
  | subscribe(Subscribe)

pub Request is Json { tag = :member("type") }

pub data SignIn { token: Text }

pub data Publish {
  claim_id: ClaimId,
  follows: EventId? = none,
  verdict: NewVerdict,
  topics: Topics? = none,
}

pub Publish is Json { claim_id as "claim" }

pub data Correct {
  replaces: EventId,
  reason: Text? = none,
  verdict: NewVerdict,
  topics: Topics? = none,
}

pub data Retract { withdraws: EventId, reason: Text? = none }

pub data LookUp { claim_id: ClaimId }
pub LookUp is Json { claim_id as "claim" }

pub type FollowedTopics = List<Topic> where it.size <= 64, "must be at most 64 topics"
pub type FollowedClaims = List<ClaimId> where it.size <= 1000, "must be at most 1000 claims"

// With no cursor, it starts from the first event.
pub data Subscribe {
  cursor: EventId? = none,
  topics: FollowedTopics? = none,
  claims: FollowedClaims? = none,
  skip_withdrawn: Bool? = none,
}
  where (topics is none and claims is none) or (topics?.size else 0) + (claims?.size else 0) > 0,
    "a selection has to name a topic or a claim"

pub fn Subscribe.selection(take self) -> Selection {
  claim (old self).asks_for(result)

  if @topics is none and @claims is none { return :everything }
  var claims: List<ClaimId> = @claims else []
  claims.sort()
  :only(Set.of(@topics else []), claims)
}

// An unknown field is an error, so that a misspelled one isn't taken as left out.
pub fn parse(line: [u8]) -> Request fails json.Error { json.decode_strict<Request>(line) }

// ## From the server

pub type Message =
  | signed_in(SignedIn)
  | accepted(Accepted)
  | verdict(VerdictEvent)
  | tombstone(TombstoneEvent)
  | searching(Progress)
  | caught_up(Progress)
  | error(Problem)

pub Message is Json { tag = :member("type") }

pub data SignedIn { name: Text }
pub data Accepted { id: EventId }
pub data Progress { cursor: EventId? }

pub data VerdictEvent {
  id: EventId,
  claim_id: ClaimId,
  by: Text,
  at: Moment,
  replaces: EventId?,
  verdict: Verdict,
  topics: List<Topic>?,
}

pub VerdictEvent is Json { claim_id as "claim" }

pub data TombstoneEvent {
  id: EventId,
  claim_id: ClaimId,
  by: Text,
  at: Moment,
  withdraws: EventId,
  reason: Text,
  replaced_by: EventId?,
}

pub TombstoneEvent is Json { claim_id as "claim" }

pub data Problem { code: Code, message: Text }

pub table Code      | explanation: Str                                    | ends_connection: Bool {
  bad_request       | "that isn't a valid request"                        | true
  too_long          | "a request may have at most 65536 bytes"            | true
  bad_token         | "that isn't a fact-checker's token"                 | true
  too_many_tries    | "too many wrong tokens came from this address"      | true
  not_signed_in     | "only a fact-checker who has signed in can do that" | true
  unknown_cursor    | "this server never sent an event with that id"      | true
  unknown_claim     | "nothing has been published on that claim"          | false
  unknown_verdict   | "no verdict has that id"                            | false
  not_current       | "that verdict has been withdrawn"                   | false
  already_published | "that claim has a current verdict"                  | false
  claim_changed     | "follows has to name the claim's latest tombstone"  | false
  unavailable       | "nothing was done, so try again later"              | false
  outcome_unknown   | "the change may or may not have been saved"         | false
  full              | "the server has no room for this connection"        | true
  idle              | "the connection was silent for too long"            | true
  shutting_down     | "the server is shutting down"                       | true
}

pub fn problem(code: Code) -> Message { :error(Problem { code, message: code.explanation }) }

pub fn event_message(entry: Entry) -> Message {
  claim result.carries(entry)

  Event { claim_id, stamp: Stamp { by, at, .. }, body, topics } = entry.event
  id = entry.id()
  match body {
    :verdict(verdict, replaces) => {
      shown = if topics.is_empty() { none } else { some(topics) }
      :verdict(VerdictEvent { id, claim_id, by, at, replaces, verdict, topics: shown })
    }
    :tombstone(Tombstone { withdraws, reason, replaced_by }) =>
      :tombstone(TombstoneEvent { id, claim_id, by, at, withdraws, reason, replaced_by })
  }
}

pub fn Message.line(self) -> Text { "{json.encode(self)}\n" }

pub fn Message.ends_connection(self) -> Bool { self is :error(it) and it.code.ends_connection }

// ## Terms for claims

pub spec fn Message.is_error(self, code: Code) -> Bool { self is :error(it) and it.code == code }

// Whether the selection has just the names in the request.
pub spec fn Subscribe.asks_for(self, selection: Selection) -> Bool {
  :only(topics, claims) = selection else return @topics is none and @claims is none
  (@topics is not none or @claims is not none)
    and (every topic: Topic {
      topics.has(topic) == (@topics is some(given) and given.has(topic))
    })
    and every id: ClaimId { claims.has(id) == (@claims is some(given) and given.has(id)) }
}

// Whether a client could rebuild just this entry from the message, apart from a tombstone's topics.
pub spec fn Message.carries(self, entry: Entry) -> Bool {
  (id, claim_id, by, at, body) = match self {
    :verdict(it) => (it.id, it.claim_id, it.by, it.at, Body.verdict(it.verdict, it.replaces))
    :tombstone(TombstoneEvent { id, claim_id, by, at, withdraws, reason, replaced_by }) =>
      (id, claim_id, by, at, Body.tombstone(Tombstone { withdraws, reason, replaced_by }))
    else => return false
  }

  topics = if self is :verdict(it) { it.topics else [] } else { entry.event.topics }
  entry.position == id.position
    and entry.event == Event { claim_id, stamp: Stamp { by, at, tag: id.tag }, body, topics }
}
