// These tests run the real main on a simulated network, disk and clock.
import server/scenarios { close, connect_to, start, wait, write_bytes }
import server/slots
import ./client {
  accept, ask, correct, events, field, ids, kind, kinds, look_up, publish, receive, refusal,
  retract, sign_in, skip_withdrawn, subscribe,
}
import ./scenes { editors, with_both_addresses }

with scenarios

// Runs the server as main does, with conditions that a scene can't otherwise bring about:
// - ROOM sets the number of connections.
// - TURN_MS makes a reader wait that long for each turn, as it might in a large crowd.
// - READS=fail makes every read of a saved event fail.
pub fn rigged_main() -> u8 {
  limits = listener.Options { ..talk.options, max_connections: Env.get("ROOM")?.to_int() }
  tasks.cancel_when(() => run(limits, open_rigged_store), delay_turns) catch _ { return 1 }
  0
}

fn open_rigged_store(folder: Path) -> saved_state_disk.OpenStore<History> {
  var opened = saved_state_disk.open_in(database, folder)

  // An event's key is a small integer, so it has a zero byte.
  if Env.get("READS") == "fail" { opened.fail_reads("\0") }
  opened
}

// This runs until it's canceled.
fn delay_turns() {
  ms = Env.get("TURN_MS")?.to_int() else {
    _ = tasks.sleep(forever)
    return
  }

  pause = Duration.from_ms(ms)
  while slots.run_when_free("reads", () => 1, forever, () => tasks.sleep(pause)) is some(:woke) {}
}

// ## A subscriber that waits for its turns

// A reader waits `turn` for each batch.
fn with_slow_turns(turn: Duration = 1s, settings: [Text] = [], scene: fn()) {
  all_settings = client.settings + ["TURN_MS={turn.ms()}"] + settings
  scenarios.run(rigged_main, settings: all_settings, () => {
    sign_in("ann", "ann")
    scene()
  })
}

fn follow_tides(connection: Str, cursor: Str = "") -> List<Text> {
  request = client.selecting(`"claims":["tides"]`, cursor)
  client.exchange(connection, "{request}\n", 1s)
}

// This verdict fills a batch.
fn large_verdict(number: Int) -> Text { publish("large-{number}", "x".repeat(33_000)) }

fn publish_batches(count: Int) {
  for i in 0..count { _ = accept("ann", large_verdict(i)) }
}

test "a selection that falls behind a busy feed still gets heartbeats, which skip nothing" {
  with_slow_turns(() => {
    _ = follow_tides("news")
    since = scenarios.checkpoint()
    publish_batches(20)
    tides = accept("ann", publish("tides", "true"))

    [heartbeat] = client.exchange("news", "", 30s) else panic("there should be one line")
    expect kind(heartbeat) == "caught_up"
    expect 14_900 <= scenarios.checkpoint().at - since.at <= 16_100
    _ = follow_tides("resumed", field(heartbeat, "cursor"))
    wait(13s)
    for name in ["news", "resumed"] { expect ids(receive(name)) == [tides] }
  })
}

test "no heartbeat comes before the end of a long replay" {
  with_slow_turns(() => {
    publish_batches(20)
    _ = accept("ann", publish("tides", "true"))
    expect follow_tides("news") == []
    wait(29s)
    expect kinds(receive("news")) == List<Text>.filled(4, "searching") + ["verdict", "caught_up"]
  })
}

test "a replay that leaves everything out only says that it's searching until its end" {
  with_slow_turns(() => {
    for i in 0..20 {
      _ = accept("ann", retract(accept("ann", publish("large-{i}", "x".repeat(33_000)))))
    }

    last = accept("ann", retract(accept("ann", publish("tides", "true"))))
    expect client.follow("news", skip_withdrawn) == []
    wait(29s)
    lines = receive("news")
    expect kinds(lines) == List<Text>.filled(4, "searching") + ["caught_up"]
    expect field(lines[4], "cursor") == last
  })
}

test "nothing is left out that's saved while a subscriber waits for its first turn" {
  with_slow_turns(() => {
    cursor = accept("ann", publish("tides", "true"))
    expect client.exchange("news", "{client.selecting(skip_withdrawn, cursor)}\n", 1ms) == []
    owls = accept("ann", publish("owls", "false"))
    tombstone = accept("ann", retract(owls))
    expect ids(client.exchange("news", "", 5s)) == [owls, tombstone]
  })
}

test "a tombstone that fills a batch is sent or left out together with its replacement" {
  with_slow_turns(() => {
    first = accept("ann", publish("tides", "false"))
    second = accept("ann", correct(first, "true").replace("new figures", "x".repeat(33_000)))
    lines = client.exchange("news", "{client.selecting(skip_withdrawn)}\n", 5s)
    tombstone = accept("ann", retract(second))
    wait(5s)
    expect ids(lines + receive("news"))[1..] == [second, tombstone]
    expect field(lines[0], "withdraws") == first
  })
}

// ## A long search

fn with_one_seat(turn: Duration, scene: fn()) { with_slow_turns(turn, ["ROOM=2"], scene) }

fn has_a_free_seat() -> Bool {
  lines = subscribe("latecomer")
  close("latecomer")
  kinds(lines) != ["full"]
}

test "a subscriber that leaves during a search gives up its place" {
  with_one_seat(1s, () => {
    publish_batches(20)
    close("ann")
    searcher = client.open([client.selecting(`"topics":["rare"]`)])
    wait(1s)
    expect not has_a_free_seat()

    if each(false, true) { Net.reset_on_close(searcher) }
    Net.close(searcher)
    wait(14s)
    expect has_a_free_seat()
  })
}

test "a search says how far it has come after each 5 seconds of silence" {
  with_one_seat(900ms, () => {
    publish_batches(13)
    id = List.filled_by(13, i => field(ask("ann", look_up("large-{i}")), "id"))
    expect follow_tides("news") == []
    wait(12s)
    expect receive("news") == [
      `{"type":"searching","cursor":"ID"}`.replace("ID", id[4]),
      `{"type":"searching","cursor":"ID"}`.replace("ID", id[10]),
      `{"type":"caught_up","cursor":"ID"}`.replace("ID", id[12]),
    ]
  })
}

test "searching doesn't put off the first caught_up, even if the sending side is closed" {
  with_one_seat(900ms, () => {
    publish_batches(3)
    socket = client.open([client.selecting(`"topics":["rare"]`)])
    if each(false, true) { Net.shutdown(socket) }
    (heard, _) = tasks.all(
      () => client.timed_lines(socket, 19s),
      () => {
        wait(1s)
        for i in 3..30 { _ = accept("ann", large_verdict(i)) }
      },
    )

    expect kinds(heard.map(it => it.line))[..3] == ["searching", "searching", "searching"]
    expect kind(heard[3].line) == "caught_up" and heard[3].silence < 1s
  })
}

test "the first caught_up waits for what was saved while the cursor was being checked" {
  with_one_seat(12s, () => {
    cursor = accept("ann", publish("first", "false"))
    socket = client.open([client.selecting(`"topics":["rare"],"skip_withdrawn":true`, cursor)])
    wait(1s)
    saved = List.filled_by(5, i => accept("ann", large_verdict(i)))

    lines = client.timed_lines(socket, 90s).map(it => it.line)
    first = lines.first_where(line => kind(line) == "caught_up") else panic("the replay should end")
    expect field(first, "cursor") == saved[4]
  })
}

data Reader { has_selection: Bool, skips_withdrawn: Bool, sends_more: Bool }

// `sends_more` begins another request, and the listener then holds back what the server sends.
fn Reader.open(self, cursor: Str = "") -> net.Conn {
  topics = if @has_selection { `["rare"]` } else { "null" }
  request = client.selecting("\"topics\":{topics},\"skip_withdrawn\":{@skips_withdrawn}", cursor)
  client.open([if @sends_more { "{request}\n\{" } else { request }])
}

fn each_reader() -> Reader {
  Reader {
    has_selection: each(true, false),
    skips_withdrawn: each(false, true),
    sends_more: each(false, true),
  }
}

test "whenever and however a subscriber goes, its place is free within 15 seconds" {
  (reader, is_reset, is_live) = (each_reader(), each(false, true), each(false, true))
  (turn, stay) = each((2s, 1ms), (2s, 17s), (4s, 6s))
  with_one_seat(turn, () => {
    // It either replays these verdicts, or has caught up and then falls behind them.
    early = if is_live { some(reader.open()) } else { none }
    wait(1s)
    for i in 0..18 { _ = accept("ann", retract(accept("ann", large_verdict(i)))) }
    close("ann")
    socket = early else reader.open()

    _ = client.timed_lines(socket, stay)
    if is_reset { Net.reset_on_close(socket) }
    Net.close(socket)
    wait(14_900ms)
    expect has_a_free_seat()
  })
}

test "a subscriber that goes while its earlier look-ups wait for turns gives up its place too" {
  with_one_seat(each(100ms, 4s), () => {
    close("ann")
    socket = client.open(List.filled(300, look_up("crime")) + [client.subscription("")])
    _ = client.timed_lines(socket, each(1ms, 6s))
    if each(false, true) { Net.reset_on_close(socket) }
    Net.close(socket)
    wait(14_900ms)
    expect has_a_free_seat()
  })
}

// A change that fills a batch, and what then becomes of its verdict.
data Filler { is_rare: Bool, fate: Fate }
type Fate = stands | is_retracted | is_corrected
type Fillers = List<Filler> where it.size <= 10

fn save_fillers(fillers: [Filler]) {
  for i, filler in fillers {
    topics = if filler.is_rare { `["rare"]` } else { "[]" }
    id = accept("ann", client.with_topics(large_verdict(i), topics))
    match filler.fate {
      :stands => {}
      :is_retracted => _ = accept("ann", retract(id))
      :is_corrected => _ = accept("ann", correct(id, "true"))
    }
  }
}

fn position(id: Str) -> Int { id.cut('-').0.to_int() else 0 }

test "however slow a search is, it's never silent for over 5 seconds, and its cursors skip nothing" (
  fillers: Fillers,
  has_cursor: Bool,
  is_half_closed: Bool,
) {
  (reader, turn) = (each_reader(), each(1700ms, 12s))
  with_one_seat(turn, () => {
    first = accept("ann", publish("first", "false"))
    save_fillers(fillers)
    cursor = if has_cursor { first } else { "" }
    socket = reader.open(cursor)
    if is_half_closed { Net.shutdown(socket) }
    heard = client.timed_lines(socket, turn * (fillers.size + 3) + 20s)

    lines = heard.map(it => it.line)
    end = kinds(lines).find("caught_up") else panic("the replay should end")
    expect not kinds(lines[end..]).has("searching")
    if not reader.has_selection and not reader.skips_withdrawn {
      expect not kinds(lines).has("searching")
      return
    }

    var reached = position(cursor)
    for at, it in heard[..=end] {
      expect it.silence <= 5010ms
      if kind(it.line) == "searching" {
        expect it.silence >= 4990ms and position(field(it.line, "cursor")) >= reached
        reached = position(field(it.line, "cursor"))
        expect ids(lines[at..end]).all(id => position(id) > reached)
      } else if at < end {
        reached = position(field(it.line, "id"))
      }
    }
  })
}

// ## A full server

const few_connections = 4

fn with_little_room(settings: [Text], scene: fn()) {
  scenarios.run(rigged_main, settings: settings + ["ROOM={few_connections}"], scene)
}

// What the next client with no token does, unless it's the oldest one's turn to leave.
type Stranger = subscribes | looks_up | looks_up_and_subscribes | is_silent | trails_off | leaves
type Crowd = List<Stranger> where it.size <= 12

// What a stranger who arrives sends, and the answers that it gets if there's room.
fn Stranger.opening(self) -> (Text, List<Text>)? {
  match self {
    :subscribes => ("{client.subscription("")}\n", ["caught_up"])
    :looks_up => ("{look_up("rent")}\n", ["unknown_claim"])
    :looks_up_and_subscribes =>
      ("{look_up("rent")}\n{client.subscription("")}\n", ["unknown_claim", "caught_up"])
    :is_silent => ("", [])
    :trails_off => (look_up("rent"), [])
    :leaves => none
  }
}

test "whatever strangers do with their connections, a fact-checker gets in" (crowd: Crowd) {
  with_little_room(client.settings, () => {
    var served = Deque<Text>()
    for i, stranger in crowd {
      name = "stranger-{i}"
      (text, answers) = stranger.opening() else {
        if served.pop_front() is some(oldest) { close(oldest) }
        continue
      }

      // Strangers can have all the room but the one connection that's kept back.
      replies = kinds(client.exchange(name, text, 1s))
      if not answers.is_empty() {
        has_room = served.size < few_connections - 1
        expect replies == if has_room { answers } else { ["full"] }
        if has_room { served.push_back(name) } else { close(name) }
      }

      wait(6s)  // A new client has 5 seconds to speak before another can take its place.
    }

    sign_in("ann", "ann")
    _ = accept("ann", publish("crime", "false"))
  })
}

test "a fact-checker can correct a verdict right behind any crowd" (crowd: Crowd) {
  with_little_room(client.both_addresses, () => {
    sign_in("ann", "ann")
    id = accept("ann", publish("crime", "false"))
    close("ann")

    var present = Deque<Text>()
    for i, stranger in crowd {
      if stranger.opening() is some((text, _)) {
        _ = write_bytes("stranger-{i}", text, 1ms)
        present.push_back("stranger-{i}")
      } else if present.pop_front() is some(oldest) {
        close(oldest)
      }
    }

    connect_to("bo", client.checkers_port)
    sign_in("bo", "bo")
    expect field(ask("bo", look_up("crime")), "id") == id
    _ = accept("bo", correct(id, "true"))
  })
}

// ## The fact-checkers' address

test "the fact-checkers' address serves nobody who hasn't signed in" {
  with_both_addresses(() => {
    id = accept("ann", publish("crime", "false"))
    (request, code) = each(
      (client.subscription(""), "not_signed_in"),
      (look_up("crime"), "not_signed_in"),
      (publish("taxes", "true"), "not_signed_in"),
      (correct(id, "true"), "not_signed_in"),
      (retract(id), "not_signed_in"),
      (client.sign_in_request(client.token("eve")), "bad_token"),
      (publish("taxes", " "), "bad_request"),
    )

    connect_to("stranger", client.checkers_port)
    expect refusal("stranger", "{request}\n{look_up("crime")}") == code
    expect ids(subscribe("news")) == [id]
  })
}

test "a fact-checker can look up and subscribe on their own address" {
  with_both_addresses(() => {
    id = accept("ann", publish("crime", "false"))
    expect ask("bo", look_up("crime")) == ask("news", look_up("crime"))
    lines = subscribe("bo")
    expect ids(lines) == [id] and lines == subscribe("news")
    tombstone = accept("ann", retract(id))
    expect ids(receive("bo")) == [tombstone]
  })
}

test "when editors on the two addresses correct one verdict at once, only one wins" {
  with_both_addresses(() => {
    id = accept("ann", publish("crime", "false"))
    _ = subscribe("news")
    replies = simulate(only: [], () => tasks.map(editors, name => ask(name, correct(id, name))))
    expect kinds(replies).sorted() == ["accepted", "not_current"]

    lines = events(receive("news"))
    expect kinds(lines) == ["tombstone", "verdict"] and ids(lines).last() == ids(replies).max()
  })
}

test "the fact-checkers' address has the same time limits" {
  with_both_addresses(() => {
    (begun, limit) = each(("", 5m), ("\{", 30s))
    _ = write_bytes("bo", begun, 1s)
    wait(limit - 4s)
    expect receive("bo") == []
    wait(3s)
    expect kinds(receive("bo")) == ["idle"]
  })
}

test "the server announces each address that it was given" {
  scenarios.run(main, autostart: false, settings: client.both_addresses, () => {
    both = scenarios.checkpoint()
    start([])
    expect both.output() == "listening on 127.0.0.1:8090\nfact-checkers on 127.0.0.1:9001\n"

    one = scenarios.checkpoint()
    start(client.settings)
    expect one.output() == "listening on 127.0.0.1:8090\n"
  })
}
