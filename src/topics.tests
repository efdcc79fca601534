// Scenes in which verdicts have topics, and newsrooms follow some of the feed.
import json
import server/scenarios { write_bytes }
import ./client {
  accept, ask, correct, ids, kind, look_up, publish, republish, retract, subscribe, topics_of,
  with_topics,
}
import ./main

with scenarios

fn with_server(scene: fn()) {
  scenarios.run(main.main, settings: client.both_addresses, () => {
    client.sign_in("ann", "ann")
    scene()
  })
}

// The next three build one history in stages. Each returns all its ids so far, by position.
fn publish_four() -> List<Text> {
  _ = accept("ann", with_topics(publish("flu", "false"), `["health"]`))
  _ = accept("ann", with_topics(publish("rent", "false"), `["housing","economy"]`))
  _ = accept("ann", publish("moon", "false"))
  _ = accept("ann", with_topics(publish("clinics", "false"), `["health","economy"]`))
  ids_by_position()
}

// Adds events 5 to 9.
fn move_flu_and_retract_it(id: [Text]) -> List<Text> {
  kept = accept("ann", correct(id[1], "true"))
  moved = accept("ann", with_topics(correct(kept, "true"), `["science"]`))
  _ = accept("ann", retract(moved))
  ids_by_position()
}

// Adds events 10 to 12.
fn clear_clinics_and_republish_flu(id: [Text]) -> List<Text> {
  _ = accept("ann", with_topics(correct(id[4], "true"), "[]"))
  _ = accept("ann", republish("flu", id[9], "true"))
  ids_by_position()
}

fn whole_feed() -> List<Text> { client.events(client.send_all([client.subscription("")])) }

// Position 0 has the empty cursor, which stands for the start.
fn ids_by_position() -> List<Text> { List<Text>.filled(1, "") + ids(whole_feed()) }

// ## Giving topics

test "a verdict has the topics that it was given, and a correction keeps them unless it has its own" {
  with_server(() => {
    _ = clear_clinics_and_republish_flu(move_flu_and_retract_it(publish_four()))
    feed = whole_feed()
    topics = feed.map(line => topics_of(line))
    expect topics[..4] == [`["health"]`, `["housing","economy"]`, "", `["health","economy"]`]
    expect topics[4..9] == ["", `["health"]`, "", `["science"]`, ""]
    expect topics[9..] == ["", "", ""]
    expect ask("ann", look_up("clinics")) == feed[10]
    expect ask("ann", look_up("rent")) == feed[1]
  })
}

test "null topics are the same as none given" {
  with_server(() => {
    eight = `["h","g","f","e","d","c","b","a"]`
    _ = accept("ann", with_topics(publish("moon", "false"), "null"))
    id = accept("ann", with_topics(publish("flu", "false"), eight))
    _ = accept("ann", with_topics(correct(id, "true"), "null"))
    expect whole_feed().map(line => topics_of(line)) == ["", eight, "", eight]
  })
}

test "a change with bad topics is refused, and adds no event" {
  with_server(() => {
    id = publish_four()
    topics = each(
      `["Health"]`,
      `[""]`,
      `["a b"]`,
      `["a","a"]`,
      `["a","b","c","d","e","f","g","h","i"]`,
      json.encode(["t".repeat(33)]),
      `"health"`,
    )

    request = with_topics(each(publish("tides", "true"), correct(id[2], "true")), topics)
    reply = write_bytes("ann", "{request}\n", 1s)
    expect kind(reply.bytes().utf8_lossy()) == "bad_request" and reply.is_closed()
    expect ids(subscribe("news")) == id[1..]
  })
}
