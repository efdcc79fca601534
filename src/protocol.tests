import ./client { correct, publish }
import ./invisible { Invisible }

// Returns what's wrong with a request for a valid verdict, after one replacement in its text.
fn complaint(from: Str, to: Str, request: Str = publish("crime", "false")) -> Text {
  _ = parse(request.replace(from, to)) catch e { return "{e}" }
  "nothing"
}

test "a verdict needs a rating and a source" {
  expect complaint("false", "mostly false") == "nothing"
  expect complaint("false", " ") == `"verdict.rating": can't be blank`
  expect complaint(`"https://a.test/1"`, "") == `"verdict.sources": needs at least one source`
  expect complaint("https://a.test/1", "") == `"verdict.sources[0]": can't be blank`
}

test "a statement, rating or source is refused exactly when none of it is visible" (
  padding: List<Invisible>,
  middle: Char?,
) {
  edge = padding.map(it => "{it.char()}").join("")
  text = edge + (middle.map(c => "{c}") else "") + edge
  is_visible = middle is some(c) and not invisible.has(c)
  for request in [publish("crime", "false"), correct("1-00000000", "false")] {
    for (field, usual) in [
      ("statement", "Crime doubled"),
      ("rating", "false"),
      ("sources[0]", "https://a.test/1"),
    ] {
      expect complaint("\"{usual}\"", json.encode(text), request)
        == if is_visible { "nothing" } else { "\"verdict.{field}\": can't be blank" }
    }
  }
}

test "a claim's id has 1 to 256 visible characters" {
  expect complaint("crime", "c".repeat(256)) == "nothing"
  expect complaint("crime", each("", "crime ", "crimé", "c".repeat(257)))
    == `"claim": must be 1 to 256 visible ASCII characters`
}

test "a misspelled field is refused" {
  expect complaint("explanation", "explaination").contains("explaination")
}

// The path to each field of an object, and of the objects inside it.
fn field_paths(tree: json.Tree) -> List<List<Text>> {
  :object(fields) = tree else return []
  var paths = List<List<Text>>()
  for i, name in fields.names {
    paths.push([name])
    for inner in field_paths(fields.values[i]) { paths.push(List<Text>.filled(1, name) + inner) }
  }

  paths
}

fn parsed(tree: json.Tree) -> Request? {
  some(parse(tree.json())) catch _ { none }
}

// The fields come from the type, so one that's added later is tried too.
test "in any field of any request, null is the same as leaving it out" (request: Request) {
  whole = json.parse(json.encode(request)).tree()
  expect parsed(whole) == request
  for names in field_paths(whole) {
    path: List<Str> = names.map(name => name[..])
    var with_null = copy whole, without = copy whole
    expect with_null.put_at(path, :null) and without.remove_at(path) is not none
    expect parsed(with_null) == parsed(without)
  }
}

test "a topic has 1 to 32 small letters, digits and dashes" {
  request = client.with_topics(publish("crime", "false"), `["TOPIC"]`)
  refusal = `"topics[0]": must be 1 to 32 characters from a-z, 0-9 and -`
  expect complaint("TOPIC", "t".repeat(32), request) == "nothing"
  expect complaint("TOPIC", each("", "t".repeat(33)), request) == refusal
  for code in 0..256 {
    topic = "{Char(u8(code))}"
    is_allowed = "abcdefghijklmnopqrstuvwxyz0123456789-".contains(topic)
    expect complaint(`"TOPIC"`, json.encode(topic), request)
      == if is_allowed { "nothing" } else { refusal }
  }
}

// A batch is cut by weight, and a stalled subscriber holds its lines. Each text is repeated, so
// that a miscounted character stands out from the names of the fields.
test "an event's line is never much longer than its weight" (
  position: events.Position,
  event: Event,
  text: Text,
  byte: u8,
) {
  long = "a{text}{Char(byte)}".repeat(200)
  verdict = Verdict { statement: "s", rating: "r", sources: ["s"] }
  body: Body = each(
    event.body,
    :verdict(Verdict { ..verdict, statement: long }, none),
    :verdict(Verdict { ..verdict, rating: long }, none),
    :verdict(Verdict { ..verdict, explanation: long }, none),
    :verdict(Verdict { ..verdict, sources: ["s", long] }, none),
    :tombstone(Tombstone {
      withdraws: EventId { position, tag: 0 },
      reason: long,
      replaced_by: none,
    }),
  )

  entry = Entry { position, event: Event { ..event, body } }
  expect event_message(entry).line().size <= entry.event.weight() + 128
}
