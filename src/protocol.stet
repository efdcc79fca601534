// The messages on the wire. Each is one line of JSON, whose "type" says what it is. README.md
// describes them for a client's author.
import json { Json }
import ./events { ClaimId, EventId, Verdict }

pub const max_request_size = 64 << 10

// ## From a client

pub type Request = publish(Publish)
pub Request is Json { tag = :member("type") }

pub data Publish { claim_id: ClaimId, verdict: Verdict }
pub Publish is Json { claim_id as "claim" }

// An unknown field is an error, so that a misspelled one isn't taken as left out.
pub fn parse(line: [u8]) -> Request fails json.Error { json.decode_strict<Request>(line) }

// ## From the server

pub type Message = accepted(Accepted) | error(Problem)
pub Message is Json { tag = :member("type") }

pub data Accepted { id: EventId }
pub data Problem { code: Code, message: Text }

pub table Code    | explanation: Str                             | ends_connection: Bool {
  bad_request     | "that isn't a valid request"                 | true
  too_long        | "a request may have at most 65536 bytes"     | true
  unavailable     | "nothing was done, so try again later"       | false
  outcome_unknown | "the change may or may not have been saved"  | false
  full            | "the server has no room for this connection" | true
  idle            | "the connection was silent for too long"     | true
  shutting_down   | "the server is shutting down"                | true
}

pub fn problem(code: Code) -> Message { :error(Problem { code, message: code.explanation }) }

pub fn Message.line(self) -> Text { "{json.encode(self)}\n" }

pub fn Message.ends_connection(self) -> Bool { self is :error(it) and it.code.ends_connection }
