// Scenes in which verdicts have topics, and newsrooms follow some of the feed.
import json
import server/scenarios { wait }
import ./client {
  accept, ask, correct, field, follow, ids, ids_by_position, kind, look_up, outline, publish,
  receive, refusal, replay, republish, retract, selecting, subscribe, topics_of, whole_feed,
  with_topics,
}
import ./scenes { with_both_addresses }

with scenarios

// The next three build one history in stages. Each returns all its ids so far, by position.
fn publish_four() -> List<Text> {
  _ = accept("ann", with_topics(publish("flu", "false"), `["health"]`))
  _ = accept("ann", with_topics(publish("rent", "false"), `["housing","economy"]`))
  _ = accept("ann", publish("moon", "false"))
  _ = accept("ann", with_topics(publish("clinics", "false"), `["health","economy"]`))
  ids_by_position()
}

// Adds events 5 to 9.
fn move_flu_and_retract_it(id: [Text]) -> List<Text> {
  kept = accept("ann", correct(id[1], "true"))
  moved = accept("ann", with_topics(correct(kept, "true"), `["science"]`))
  _ = accept("ann", retract(moved))
  ids_by_position()
}

// Adds events 10 to 12.
fn clear_clinics_and_republish_flu(id: [Text]) -> List<Text> {
  _ = accept("ann", with_topics(correct(id[4], "true"), "[]"))
  _ = accept("ann", republish("flu", id[9], "true"))
  ids_by_position()
}

// ## Giving topics

test "a verdict has the topics that it was given, and a correction keeps them unless it has its own" {
  with_both_addresses(() => {
    _ = clear_clinics_and_republish_flu(move_flu_and_retract_it(publish_four()))
    feed = whole_feed()
    topics = feed.map(line => topics_of(line))
    expect topics[..4] == [`["health"]`, `["housing","economy"]`, "", `["health","economy"]`]
    expect topics[4..9] == ["", `["health"]`, "", `["science"]`, ""]
    expect topics[9..] == ["", "", ""]
    expect ask("ann", look_up("clinics")) == feed[10]
    expect ask("ann", look_up("rent")) == feed[1]
  })
}

test "null topics are the same as none given" {
  with_both_addresses(() => {
    eight = `["h","g","f","e","d","c","b","a"]`
    _ = accept("ann", with_topics(publish("moon", "false"), "null"))
    id = accept("ann", with_topics(publish("flu", "false"), eight))
    _ = accept("ann", with_topics(correct(id, "true"), "null"))
    expect whole_feed().map(line => topics_of(line)) == ["", eight, "", eight]
  })
}

test "a change with bad topics is refused, and adds no event" {
  with_both_addresses(() => {
    id = publish_four()
    topics = each(
      `["Health"]`,
      `[""]`,
      `["a b"]`,
      `["a","a"]`,
      `["a","b","c","d","e","f","g","h","i"]`,
      json.encode(["t".repeat(33)]),
      `"health"`,
    )

    request = with_topics(each(publish("tides", "true"), correct(id[2], "true")), topics)
    expect refusal("ann", request) == "bad_request"
    expect ids(subscribe("news")) == id[1..]
  })
}

// ## Following some of the feed

const health = `"topics":["health"]`
const science = `"topics":["science"]`

test "a selection gets the verdicts with its topics or claims, once each" {
  with_both_addresses(() => {
    _ = publish_four()
    expect replay(health) == "1 4 [4]"
    expect replay(`"topics":["economy","health","health"]`) == "1 2 4 [4]"
    expect replay(`"topics":["housing"],"claims":["moon"]`) == "2 3 [4]"
    expect replay(`"claims":["rent","tides","clinics","moon","a","rent"]`) == "2 3 4 [4]"
    expect replay(`"topics":null,"claims":["health","Moon"]`) == "[4]"
  })
}

test "without a selection, a subscriber gets the whole feed and no cursor" {
  with_both_addresses(() => {
    _ = publish_four()
    request = each(client.subscription(""), selecting(`"topics":null`), selecting(`"claims":null`))
    lines = client.send_all([request])
    expect outline(lines) == "1 2 3 4 caught_up" and lines[4] == `{"type":"caught_up"}`
  })
}

test "a tombstone goes to the topics on both sides of it, whether it's live or replayed" {
  with_both_addresses(() => {
    id = publish_four()
    (selection, live, replayed) = each(
      (health, "5 6 [6] 7 [8]", "5 6 7 [9]"),
      (science, "7 8 [8] 9 [9]", "7 8 9 [9]"),
      (`"claims":["flu"]`, "5 6 [6] 7 8 [8] 9 [9]", "5 6 7 8 9 [9]"),
      (`"topics":["housing"]`, "", "[9]"),
    )

    expect outline(follow("news", selection, id[4])) == "[4]"
    later = move_flu_and_retract_it(id)
    expect outline(receive("news")) == live
    expect replay(selection, id[4]) == replayed
    expect field(whole_feed()[6], "replaced_by") == later[8]
  })
}

test "any event's id is a cursor for any selection, after a restart too" {
  with_both_addresses(() => {
    id = move_flu_and_retract_it(publish_four())
    scenarios.kill()
    scenarios.start([])
    expect replay(science, id[7]) == "8 9 [9]"
    expect replay(health, id[7]) == "[9]"
    expect replay(health, id[3]) == "4 5 6 7 [9]"
    expect replay(health, "3-00000000") == "unknown_cursor"
  })
}

test "a verdict that has lost its topics only goes to those who follow its claim" {
  with_both_addresses(() => {
    id = clear_clinics_and_republish_flu(move_flu_and_retract_it(publish_four()))
    expect replay(`"topics":["economy"]`, id[9]) == "10 [12]"
    expect replay(science, id[9]) == "[12]"
    expect replay(`"topics":[],"claims":["flu"]`, id[9]) == "12 [12]"
  })
}

test "a short replay has no searching line, and nor does the quiet after it" {
  with_both_addresses(() => {
    _ = accept("ann", with_topics(publish("flu", "false"), `["health"]`))
    _ = accept("ann", publish("rent", "false"))
    expect outline(follow("desk", health)) == "1 [2]"
    expect subscribe("news") == whole_feed() + [`{"type":"caught_up"}`]
    wait(20s)
    expect outline(receive("desk")) == "[2]"
    expect receive("news") == [`{"type":"caught_up"}`]
  })
}

test "caught_up has no cursor while the history is empty" {
  with_both_addresses(() => { expect follow("news", health) == [`{"type":"caught_up"}`] })
}

test "a fact-checker can follow a selection on their own address" {
  with_both_addresses(() => {
    _ = publish_four()
    expect outline(follow("bo", health)) == "1 4 [4]"
  })
}

fn repeated(name: Str, count: Size, item: Text) -> Text {
  "\"{name}\":{json.encode(List.filled(count, item))}"
}

test "a selection has to name something, and at most 64 topics and 1,000 claims" {
  with_both_addresses(() => {
    _ = publish_four()
    largest = "{repeated("topics", 64, "housing")},{repeated("claims", 1000, "moon")}"
    expect replay(largest) == "2 3 [4]"
    expect replay(repeated("topics", 65, "housing")) == "bad_request"
    expect replay(repeated("claims", 1001, "moon")) == "bad_request"
    for selection in [
      `"topics":[]`,
      `"claims":[]`,
      `"topics":[],"claims":[]`,
      `"topics":null,"claims":[]`,
      `"topics":["Health"],"claims":["flu"]`,
      `"topics":["health"],"claims":["a b"]`,
    ] {
      expect replay(selection) == "bad_request"
    }
  })
}

test "events that are passed over cause no message, and don't put off the heartbeat" {
  with_both_addresses(() => {
    _ = clear_clinics_and_republish_flu(move_flu_and_retract_it(publish_four()))
    since = scenarios.checkpoint()
    expect outline(follow("news", `"claims":["tides"]`)) == "[12]"

    // Another claim is published halfway through each second.
    var heard = List<(Int, Text)>()
    for second in 0..35 {
      wait(Duration.from_ms(since.at + second * 1000 + 500 - scenarios.checkpoint().at))
      _ = accept("ann", publish("other-{second}", "false"))
      lines = client.exchange("news", "", 1ms)
      if not lines.is_empty() { heard.push((second, outline(lines))) }
    }

    expect heard == [(15, "[27]"), (30, "[42]")]
    _ = accept("ann", publish("tides", "true"))
    expect outline(client.exchange("news", "", 1ms)) == "48 [48]"
  })
}
