// A client for the scenes. It writes and reads plain JSON, and shares no code with the server.
import json
import net
import tasks
import server/scenarios { close, write_bytes }

pub const settings: List<Text> = [
  "--listen",
  "127.0.0.1:8090",
  "CHECKERS=ann:{token("ann")},bo:{token("bo")}",
]

pub const checkers_port: net.Port = 9001
pub const both_addresses: List<Text> = settings + ["--checkers-listen", "127.0.0.1:9001"]

pub fn token(name: Str) -> Text { "{name}-0123456789abcdef" }

// Returns the whole lines that arrive on the named connection, which stays open.
pub fn exchange(connection: Str, text: Str, timeout: Duration) -> List<Text> {
  whole_lines(write_bytes(connection, text, timeout).bytes())
}

fn whole_lines(received: [u8]) -> List<Text> {
  text = received.utf8_lossy()
  parts = text.split('\n').list()
  parts[..parts.size - 1].map(line => copy line)
}

// Sends requests on a new connection, and reads nothing. Unlike a named connection, this one comes
// from the address that was given to `fake_net.at`.
pub fn open(requests: [Text], port: net.Port = 8090) -> net.Conn {
  open_with("{requests.join("\n")}\n", port)
}

// Like `open`, but sends just this text.
pub fn open_with(text: Str, port: net.Port = 8090) -> net.Conn {
  :ok(socket) = Net.connect("127.0.0.1", port) else panic("the server should be listening")
  expect Net.write(socket, text) is :sent
  socket
}

pub fn send_all(requests: [Text], port: net.Port = 8090) -> List<Text> {
  finish(open(requests, port))
}

// Closes the sending side, and returns the lines that arrive until the server closes the
// connection.
pub fn finish(socket: net.Conn) -> List<Text> {
  Net.shutdown(socket)

  var received = List<u8>()
  outcome = tasks.within(10s, () => {
    while Net.read(socket, edit received, 4096) is :ok(_) {}
  })

  expect outcome is :whole(_)
  whole_lines(received)
}

pub data TimedLine { line: Text, silence: Duration }

// Reads for this long, or until the server closes the connection, and notes the wait for each line.
pub fn timed_lines(socket: net.Conn, time: Duration) -> List<TimedLine> {
  var heard = List<TimedLine>(), unfinished = List<u8>(), last_heard = Clock.monotonic()
  tasks.limit_waits(time, () => {
    while Net.read(socket, edit unfinished, 65_536) is :ok(_) {
      for line in whole_lines(unfinished) {
        unfinished.remove_range(0, line.size + 1)
        heard.push(TimedLine { line, silence: Clock.monotonic() - last_heard })
        last_heard = Clock.monotonic()
      }
    }
  })

  heard
}

// Sends a request, and returns its reply, which is empty if there wasn't one.
pub fn ask(connection: Str, request: Str) -> Text {
  exchange(connection, "{request}\n", 10s).join("\n")
}

// Sends a request, after which the server has to close the connection, and returns the code of the
// one error that it sent.
pub fn refusal(connection: Str, request: [u8]) -> Text {
  reply = write_bytes(connection, concat([request, "\n"]), 1s)
  expect reply.is_closed()
  kind(reply.bytes().utf8_lossy())
}

// Returns the lines that have arrived since the last call.
pub fn receive(connection: Str) -> List<Text> { exchange(connection, "", 1s) }

// Subscribes, from the start if `cursor` is empty, and returns the lines that arrive.
pub fn subscribe(connection: Str, cursor: Str = "") -> List<Text> {
  exchange(connection, "{subscription(cursor)}\n", 1s)
}

pub fn subscription(cursor: Str) -> Text {
  request = json.object().put("type", "subscribe")
  if cursor.is_empty() { request.finish() } else { request.put("cursor", cursor).finish() }
}

// A subscription with a selection, which is the JSON of its fields, as in `"topics":["health"]`.
pub fn selecting(selection: Str, cursor: Str = "") -> Text {
  subscription(cursor).replace("}", ",{selection}}")
}

// A field for `selecting`.
pub const skip_withdrawn = `"skip_withdrawn":true`

pub fn events(lines: [Text]) -> List<Text> {
  lines.filter(line => kind(line) is not "caught_up" | "searching")
}

pub fn ids(lines: [Text]) -> List<Text> { events(lines).map(line => field(line, "id")) }

pub fn kinds(lines: [Text]) -> List<Text> { lines.map(line => kind(line)) }

// Returns a message's field, or "" if it has none or isn't one message.
pub fn field(message: Str, name: Str) -> Text {
  document = json.parse(message) catch _ { return "" }
  document.at(name).as_text() else ""
}

// Returns an error's code, or else the message's type.
pub fn kind(message: Str) -> Text {
  field(message, if field(message, "type") == "error" { "code" } else { "type" })
}

pub fn sign_in_request(token_text: Str) -> Text {
  json.object().put("type", "sign_in").put("token", token_text).finish()
}

pub fn sign_in(connection: Str, name: Str) {
  expect field(ask(connection, sign_in_request(token(name))), "name") == name
}

// Opens a fact-checker's own connection again.
pub fn reconnect(name: Str) {
  close(name)
  sign_in(name, name)
}

pub fn verdict(rating: Str) -> Text {
  `{"statement":"Crime doubled","rating":"RATING","explanation":"","sources":["https://a.test/1"]}`.replace(
    "RATING",
    rating,
  )
}

pub fn publish(claim_id: Str, rating: Str) -> Text {
  "\{\"type\":\"publish\",\"claim\":\"{claim_id}\",\"verdict\":{verdict(rating)}}"
}

pub fn republish(claim_id: Str, follows: Str, rating: Str) -> Text {
  publish(claim_id, rating).replace(`"verdict":`, "\"follows\":\"{follows}\",\"verdict\":")
}

pub fn correct(id: Str, rating: Str) -> Text {
  `{"type":"correct","replaces":"ID","reason":"new figures","verdict":VERDICT}`
    .replace("VERDICT", verdict(rating))
    .replace("ID", id)
}

// Adds `topics`, which is JSON, to a publish or a correction.
pub fn with_topics(request: Str, topics: Str) -> Text {
  request.replace(`"verdict":`, "\"topics\":{topics},\"verdict\":")
}

// Returns an event's `topics` as JSON, or "" if it has no such field.
pub fn topics_of(event: Str) -> Text {
  (_, rest) = event.cut_text(`"topics":`)
  rest.map(text => "{text.cut(']').0}]") else ""
}

pub fn retract(id: Str) -> Text {
  json.object().put("type", "retract").put("withdraws", id).put("reason", "bad source").finish()
}

pub fn look_up(claim_id: Str) -> Text {
  json.object().put("type", "look_up").put("claim", claim_id).finish()
}

// Makes a change that has to be accepted, and returns the id of its last event.
pub fn accept(connection: Str, request: Str) -> Text {
  reply = ask(connection, request)
  expect kind(reply) == "accepted"
  field(reply, "id")
}

pub fn whole_feed() -> List<Text> { events(send_all([subscription("")])) }

// Position 0 has the empty cursor, which stands for the start.
pub fn ids_by_position() -> List<Text> { List<Text>.filled(1, "") + ids(whole_feed()) }

// Subscribes on a connection that stays open, and returns the lines that arrive.
pub fn follow(connection: Str, selection: Str, cursor: Str = "") -> List<Text> {
  exchange(connection, "{selecting(selection, cursor)}\n", 1s)
}

// Writes an event as its position, and `caught_up` as its cursor's in brackets, as in "1 4 [4]".
// Each has to read just as it should, and any other line is written as its kind.
pub fn outline(lines: [Text]) -> Text {
  var names = Map<Text, Text>()
  for i, event in whole_feed() {
    names[event] = "{i + 1}"
    names[`{"type":"caught_up","cursor":"ID"}`.replace("ID", field(event, "id"))] = "[{i + 1}]"
  }

  lines.map(line => copy (names.get(line) else kind(line))).join(" ")
}

pub fn replay(selection: Str, cursor: Str = "") -> Text {
  outline(send_all([selecting(selection, cursor)]))
}
