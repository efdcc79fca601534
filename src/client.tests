// A client for the scenes. It writes and reads plain JSON, and shares no code with the server.
import json
import server/scenarios { write_bytes }

pub const settings: List<Text> = ["--listen", "127.0.0.1:8090"]

// Returns the whole lines that arrive on the named connection, which stays open.
fn exchange(connection: Str, text: Str, timeout: Duration) -> List<Text> {
  received = write_bytes(connection, text, timeout).bytes().utf8_lossy()
  parts = received.split('\n').list()
  parts[..parts.size - 1].map(line => copy line)
}

// Sends a request, and returns its reply, which is empty if there wasn't one.
pub fn ask(connection: Str, request: Str) -> Text {
  exchange(connection, "{request}\n", 10s).join("\n")
}

// Returns a message's field, or "" if it has none or isn't one message.
pub fn field(message: Str, name: Str) -> Text {
  document = json.parse(message) catch _ { return "" }
  document.at(name).as_text() else ""
}

// Returns an error's code, or else the message's type.
pub fn kind(message: Str) -> Text {
  field(message, if field(message, "type") == "error" { "code" } else { "type" })
}

pub fn verdict(rating: Str) -> Text {
  `{"statement":"Crime doubled","rating":"RATING","explanation":"","sources":["https://a.test/1"]}`.replace(
    "RATING",
    rating,
  )
}

pub fn publish(claim_id: Str, rating: Str) -> Text {
  "\{\"type\":\"publish\",\"claim\":\"{claim_id}\",\"verdict\":{verdict(rating)}}"
}

// Makes a change that has to be accepted, and returns the id of its last event.
pub fn accept(connection: Str, request: Str) -> Text {
  reply = ask(connection, request)
  expect kind(reply) == "accepted"
  field(reply, "id")
}
