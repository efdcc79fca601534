// Scenes on what a request may hold, and how long it may take to arrive.
import server/scenarios { wait, write_bytes }
import ./client {
  accept, ask, correct, events, ids, kind, kinds, look_up, publish, receive, refusal, retract,
  subscribe,
}
import ./scenes { with_server }

with scenarios

// ## Lines and fields

test "a bad line closes the connection, and the lines after it aren't run" {
  with_server(() => {
    (line, code) = each(("hello", "bad_request"), ("x".repeat(65_537), "too_long"))
    expect refusal("bo", "{line}\n{publish("crime", "false")}") == code
    expect accept("ann", publish("crime", "false")).starts_with("1-")
  })
}

test "a line may end in CR LF, but one that never ends isn't run" {
  with_server(() => {
    ended = "{client.sign_in_request(client.token("ann"))}\r\n{publish("flu", "false")}\r\n"
    replies = client.finish(client.open_with(ended + publish("rent", "false")))
    expect kinds(replies) == ["signed_in", "accepted"]
    expect kind(ask("news", look_up("rent"))) == "unknown_claim"
  })
}

test "a repeated field, an unknown type, an empty line, a forged name and bad UTF-8 are refused" {
  with_server(() => {
    id = accept("ann", publish("flu", "false"))
    rent = publish("rent", "false")
    request = each(
      concat([`{"type":"look_up","claim":"flu","claim":"rent"}`]),
      concat([`{"type":"delete"}`]),
      [],
      concat([rent.replace(`"verdict":`, `"by":"bo","verdict":`)]),
      rent.bytes.replace("doubled", [0xff]),
    )

    expect refusal("bo", request) == "bad_request"
    expect ids(subscribe("news")) == [id]
  })
}

test "a verdict with an invisible statement, rating or source is refused, and adds no event" {
  with_server(() => {
    id = accept("ann", publish("crime", "false"))
    good = publish("taxes", "true")
    request = each(
      good.replace(`"https://a.test/1"`, `"\u200b"`),
      good.replace(`"https://a.test/1"`, `"https://example.org/1","\u200b \u200d"`),
      good.replace("Crime doubled", `\u3164`),
      correct(id, `\u0000\ufeff`),
    )

    expect refusal("bo", request) == "bad_request"
    expect ids(subscribe("news")) == [id]
    _ = accept("ann", correct(id, "true"))
  })
}

test "a source with anything visible in it is kept exactly as it was sent" {
  with_server(() => {
    sources = "[\"\u{200b}Phone call to the census office\",\"-\"]"
    _ = accept("ann", publish("crime", "false").replace(`["https://a.test/1"]`, sources))
    expect subscribe("news")[0].ends_with("\"sources\":{sources}}}")
  })
}

test "a null explanation or reason is the same as none" {
  with_server(() => {
    first =
      accept("ann", publish("crime", "false").replace(`"explanation":""`, `"explanation":null`))
    second = accept("ann", correct(first, "true").replace(`"new figures"`, "null"))
    _ = accept("ann", retract(second).replace(`"bad source"`, "null"))

    lines = events(subscribe("news"))
    expect kinds(lines) == ["verdict", "tombstone", "verdict", "tombstone"]
    expect lines[0].contains(`"explanation":""`)
    expect lines[1].contains(`"reason":""`) and lines[3].contains(`"reason":""`)
  })
}

test "a required field can't be null, and a reason has to be text" {
  with_server(() => {
    id = accept("ann", publish("crime", "false"))
    request = each(
      publish("taxes", "true").replace(`"true"`, "null"),
      publish("taxes", "true").replace(`["https://a.test/1"]`, "null"),
      retract(id).replace("\"{id}\"", "null"),
      retract(id).replace(`"bad source"`, "5"),
    )

    expect kind(ask("ann", request)) == "bad_request"
    expect ids(subscribe("news")) == [id]
  })
}

// ## Time limits

test "a request has 30 seconds to arrive, even if it keeps trickling in" {
  with_server(() => {
    (pause, outcome) = each((8s, "accepted"), (10s, "idle"))
    request = publish("crime", "false")

    // Each of these writes also listens for a second, so they take 27 or 33 seconds in all.
    for i in 0..3 {
      expect write_bytes("ann", request[i..i + 1], 1s).bytes() == []
      wait(pause)
    }

    expect kind(ask("ann", request[3..])) == outcome
    expect ids(subscribe("news")).size == if outcome == "accepted" { 1 } else { 0 }
  })
}

test "a client that isn't subscribed may be silent for 5 minutes" {
  with_server(() => {
    wait(5m - 3s)
    expect receive("ann") == []
    wait(3s)
    expect kinds(receive("ann")) == ["idle"]
  })
}
