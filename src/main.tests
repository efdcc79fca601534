// These tests run the real main on a simulated network, disk and clock.
import server/scenarios { close, connect_to, start, wait, write_bytes }
import server/slots
import ./client {
  accept, ask, correct, events, field, ids, kinds, look_up, publish, receive, refusal, retract,
  sign_in, subscribe,
}
import ./scenes { editors, with_both_addresses }

with scenarios

// Runs the server as main does, with conditions that a scene can't otherwise bring about:
// - ROOM sets the number of connections.
// - TURN_MS makes a reader wait that long for each turn, as it might in a large crowd.
// - READS=fail makes every read of a saved event fail.
pub fn rigged_main() -> u8 {
  limits = listener.Options { ..talk.options, max_connections: Env.get("ROOM")?.to_int() }
  tasks.cancel_when(() => run(limits, open_rigged_store), delay_turns) catch _ { return 1 }
  0
}

fn open_rigged_store(folder: Path) -> saved_state_disk.OpenStore<History> {
  var opened = saved_state_disk.open_in(database, folder)

  // An event's key is a small integer, so it has a zero byte.
  if Env.get("READS") == "fail" { opened.fail_reads("\0") }
  opened
}

// This runs until it's canceled.
fn delay_turns() {
  ms = Env.get("TURN_MS")?.to_int() else {
    _ = tasks.sleep(forever)
    return
  }

  pause = Duration.from_ms(ms)
  while slots.run_when_free("reads", () => 1, forever, () => tasks.sleep(pause)) is some(:woke) {}
}

// ## A full server

const few_connections = 4

fn with_little_room(settings: [Text], scene: fn()) {
  scenarios.run(rigged_main, settings: settings + ["ROOM={few_connections}"], scene)
}

// What the next client with no token does, unless it's the oldest one's turn to leave.
type Stranger = subscribes | looks_up | looks_up_and_subscribes | is_silent | trails_off | leaves
type Crowd = List<Stranger> where it.size <= 12

// What a stranger who arrives sends, and the answers that it gets if there's room.
fn Stranger.opening(self) -> (Text, List<Text>)? {
  match self {
    :subscribes => ("{client.subscription("")}\n", ["caught_up"])
    :looks_up => ("{look_up("rent")}\n", ["unknown_claim"])
    :looks_up_and_subscribes =>
      ("{look_up("rent")}\n{client.subscription("")}\n", ["unknown_claim", "caught_up"])
    :is_silent => ("", [])
    :trails_off => (look_up("rent"), [])
    :leaves => none
  }
}

test "whatever strangers do with their connections, a fact-checker gets in" (crowd: Crowd) {
  with_little_room(client.settings, () => {
    var served = Deque<Text>()
    for i, stranger in crowd {
      name = "stranger-{i}"
      (text, answers) = stranger.opening() else {
        if served.pop_front() is some(oldest) { close(oldest) }
        continue
      }

      // Strangers can have all the room but the one connection that's kept back.
      replies = kinds(client.exchange(name, text, 1s))
      if not answers.is_empty() {
        has_room = served.size < few_connections - 1
        expect replies == if has_room { answers } else { ["full"] }
        if has_room { served.push_back(name) } else { close(name) }
      }

      wait(6s)  // A new client has 5 seconds to speak before another can take its place.
    }

    sign_in("ann", "ann")
    _ = accept("ann", publish("crime", "false"))
  })
}

test "a fact-checker can correct a verdict right behind any crowd" (crowd: Crowd) {
  with_little_room(client.both_addresses, () => {
    sign_in("ann", "ann")
    id = accept("ann", publish("crime", "false"))
    close("ann")

    var present = Deque<Text>()
    for i, stranger in crowd {
      if stranger.opening() is some((text, _)) {
        _ = write_bytes("stranger-{i}", text, 1ms)
        present.push_back("stranger-{i}")
      } else if present.pop_front() is some(oldest) {
        close(oldest)
      }
    }

    connect_to("bo", client.checkers_port)
    sign_in("bo", "bo")
    expect field(ask("bo", look_up("crime")), "id") == id
    _ = accept("bo", correct(id, "true"))
  })
}

// ## The fact-checkers' address

test "the fact-checkers' address serves nobody who hasn't signed in" {
  with_both_addresses(() => {
    id = accept("ann", publish("crime", "false"))
    (request, code) = each(
      (client.subscription(""), "not_signed_in"),
      (look_up("crime"), "not_signed_in"),
      (publish("taxes", "true"), "not_signed_in"),
      (correct(id, "true"), "not_signed_in"),
      (retract(id), "not_signed_in"),
      (client.sign_in_request(client.token("eve")), "bad_token"),
      (publish("taxes", " "), "bad_request"),
    )

    connect_to("stranger", client.checkers_port)
    expect refusal("stranger", "{request}\n{look_up("crime")}") == code
    expect ids(subscribe("news")) == [id]
  })
}

test "a fact-checker can look up and subscribe on their own address" {
  with_both_addresses(() => {
    id = accept("ann", publish("crime", "false"))
    expect ask("bo", look_up("crime")) == ask("news", look_up("crime"))
    lines = subscribe("bo")
    expect ids(lines) == [id] and lines == subscribe("news")
    tombstone = accept("ann", retract(id))
    expect ids(receive("bo")) == [tombstone]
  })
}

test "when editors on the two addresses correct one verdict at once, only one wins" {
  with_both_addresses(() => {
    id = accept("ann", publish("crime", "false"))
    _ = subscribe("news")
    replies = simulate(only: [], () => tasks.map(editors, name => ask(name, correct(id, name))))
    expect kinds(replies).sorted() == ["accepted", "not_current"]

    lines = events(receive("news"))
    expect kinds(lines) == ["tombstone", "verdict"] and ids(lines).last() == ids(replies).max()
  })
}

test "the fact-checkers' address has the same time limits" {
  with_both_addresses(() => {
    (begun, limit) = each(("", 5m), ("\{", 30s))
    _ = write_bytes("bo", begun, 1s)
    wait(limit - 4s)
    expect receive("bo") == []
    wait(3s)
    expect kinds(receive("bo")) == ["idle"]
  })
}

test "the server announces each address that it was given" {
  scenarios.run(main, autostart: false, settings: client.both_addresses, () => {
    both = scenarios.checkpoint()
    start([])
    expect both.output() == "listening on 127.0.0.1:8090\nfact-checkers on 127.0.0.1:9001\n"

    one = scenarios.checkpoint()
    start(client.settings)
    expect one.output() == "listening on 127.0.0.1:8090\n"
  })
}
