// Scenes in which strangers fill the server.
import server/scenarios { close, connect_to, wait, write_bytes }
import ./client { accept, ask, correct, field, kinds, look_up, publish, sign_in }
import ./main

with scenarios

const few_connections = 4

fn with_little_room(settings: [Text], scene: fn()) {
  scenarios.run(main.rigged_main, settings: settings + ["ROOM={few_connections}"], scene)
}

// What the next client with no token does, unless it's the oldest one's turn to leave.
type Stranger = subscribes | looks_up | looks_up_and_subscribes | is_silent | trails_off | leaves
type Crowd = List<Stranger> where it.size <= 12

// What a stranger who arrives sends, and the answers that it gets if there's room.
fn Stranger.opening(self) -> (Text, List<Text>)? {
  match self {
    :subscribes => ("{client.subscription("")}\n", ["caught_up"])
    :looks_up => ("{look_up("rent")}\n", ["unknown_claim"])
    :looks_up_and_subscribes =>
      ("{look_up("rent")}\n{client.subscription("")}\n", ["unknown_claim", "caught_up"])
    :is_silent => ("", [])
    :trails_off => (look_up("rent"), [])
    :leaves => none
  }
}

test "whatever strangers do with their connections, a fact-checker gets in" (crowd: Crowd) {
  with_little_room(client.settings, () => {
    var served = Deque<Text>()
    for i, stranger in crowd {
      name = "stranger-{i}"
      (text, answers) = stranger.opening() else {
        if served.pop_front() is some(oldest) { close(oldest) }
        continue
      }

      // Strangers can have all the room but the one connection that's kept back.
      replies = kinds(client.exchange(name, text, 1s))
      if not answers.is_empty() {
        has_room = served.size < few_connections - 1
        expect replies == if has_room { answers } else { ["full"] }
        if has_room { served.push_back(name) } else { close(name) }
      }

      wait(6s)  // A new client has 5 seconds to speak before another can take its place.
    }

    sign_in("ann", "ann")
    _ = accept("ann", publish("crime", "false"))
  })
}

test "a fact-checker can correct a verdict right behind any crowd" (crowd: Crowd) {
  with_little_room(client.both_addresses, () => {
    sign_in("ann", "ann")
    id = accept("ann", publish("crime", "false"))
    close("ann")

    var present = Deque<Text>()
    for i, stranger in crowd {
      if stranger.opening() is some((text, _)) {
        _ = write_bytes("stranger-{i}", text, 1ms)
        present.push_back("stranger-{i}")
      } else if present.pop_front() is some(oldest) {
        close(oldest)
      }
    }

    connect_to("bo", client.checkers_port)
    sign_in("bo", "bo")
    expect field(ask("bo", look_up("crime")), "id") == id
    _ = accept("bo", correct(id, "true"))
  })
}
