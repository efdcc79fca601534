// Scenes in which a subscriber waits long for its turns at reading, as it would in a crowd.
import net
import tasks
import server/scenarios { close, wait }
import ./client {
  accept, ask, correct, field, ids, kind, kinds, look_up, publish, receive, retract, sign_in,
  skip_withdrawn, subscribe,
}
import ./main

with scenarios

// ## Heartbeats, and what may be left out

// A reader waits `turn` for each batch.
fn with_slow_turns(turn: Duration = 1s, settings: [Text] = [], scene: fn()) {
  all_settings = client.settings + ["TURN_MS={turn.ms()}"] + settings
  scenarios.run(main.rigged_main, settings: all_settings, () => {
    sign_in("ann", "ann")
    scene()
  })
}

fn follow_tides(connection: Str, cursor: Str = "") -> List<Text> {
  request = client.selecting(`"claims":["tides"]`, cursor)
  client.exchange(connection, "{request}\n", 1s)
}

// This verdict fills a batch.
fn large_verdict(number: Int) -> Text { publish("large-{number}", "x".repeat(33_000)) }

fn publish_batches(count: Int) {
  for i in 0..count { _ = accept("ann", large_verdict(i)) }
}

test "a selection that falls behind a busy feed still gets heartbeats, which skip nothing" {
  with_slow_turns(() => {
    _ = follow_tides("news")
    since = scenarios.checkpoint()
    publish_batches(20)
    tides = accept("ann", publish("tides", "true"))

    [heartbeat] = client.exchange("news", "", 30s) else panic("there should be one line")
    expect kind(heartbeat) == "caught_up"
    expect 14_900 <= scenarios.checkpoint().at - since.at <= 16_100
    _ = follow_tides("resumed", field(heartbeat, "cursor"))
    wait(13s)
    for name in ["news", "resumed"] { expect ids(receive(name)) == [tides] }
  })
}

test "no heartbeat comes before the end of a long replay" {
  with_slow_turns(() => {
    publish_batches(20)
    _ = accept("ann", publish("tides", "true"))
    expect follow_tides("news") == []
    wait(29s)
    expect kinds(receive("news")) == List<Text>.filled(4, "searching") + ["verdict", "caught_up"]
  })
}

test "a replay that leaves everything out only says that it's searching until its end" {
  with_slow_turns(() => {
    for i in 0..20 {
      _ = accept("ann", retract(accept("ann", publish("large-{i}", "x".repeat(33_000)))))
    }

    last = accept("ann", retract(accept("ann", publish("tides", "true"))))
    expect client.follow("news", skip_withdrawn) == []
    wait(29s)
    lines = receive("news")
    expect kinds(lines) == List<Text>.filled(4, "searching") + ["caught_up"]
    expect field(lines[4], "cursor") == last
  })
}

test "nothing is left out that's saved while a subscriber waits for its first turn" {
  with_slow_turns(() => {
    cursor = accept("ann", publish("tides", "true"))
    expect client.exchange("news", "{client.selecting(skip_withdrawn, cursor)}\n", 1ms) == []
    owls = accept("ann", publish("owls", "false"))
    tombstone = accept("ann", retract(owls))
    expect ids(client.exchange("news", "", 5s)) == [owls, tombstone]
  })
}

test "a tombstone that fills a batch is sent or left out together with its replacement" {
  with_slow_turns(() => {
    first = accept("ann", publish("tides", "false"))
    second = accept("ann", correct(first, "true").replace("new figures", "x".repeat(33_000)))
    lines = client.exchange("news", "{client.selecting(skip_withdrawn)}\n", 5s)
    tombstone = accept("ann", retract(second))
    wait(5s)
    expect ids(lines + receive("news"))[1..] == [second, tombstone]
    expect field(lines[0], "withdraws") == first
  })
}

// ## A long search

fn with_one_seat(turn: Duration, scene: fn()) { with_slow_turns(turn, ["ROOM=2"], scene) }

fn has_a_free_seat() -> Bool {
  lines = subscribe("latecomer")
  close("latecomer")
  kinds(lines) != ["full"]
}

test "a subscriber that leaves during a search gives up its place" {
  with_one_seat(1s, () => {
    publish_batches(20)
    close("ann")
    searcher = client.open([client.selecting(`"topics":["rare"]`)])
    wait(1s)
    expect not has_a_free_seat()

    if each(false, true) { Net.reset_on_close(searcher) }
    Net.close(searcher)
    wait(14s)
    expect has_a_free_seat()
  })
}

test "a search says how far it has come after each 5 seconds of silence" {
  with_one_seat(900ms, () => {
    publish_batches(13)
    id = List.filled_by(13, i => field(ask("ann", look_up("large-{i}")), "id"))
    expect follow_tides("news") == []
    wait(12s)
    expect receive("news") == [
      `{"type":"searching","cursor":"ID"}`.replace("ID", id[4]),
      `{"type":"searching","cursor":"ID"}`.replace("ID", id[10]),
      `{"type":"caught_up","cursor":"ID"}`.replace("ID", id[12]),
    ]
  })
}

test "searching doesn't put off the first caught_up, even if the sending side is closed" {
  with_one_seat(900ms, () => {
    publish_batches(3)
    socket = client.open([client.selecting(`"topics":["rare"]`)])
    if each(false, true) { Net.shutdown(socket) }
    (heard, _) = tasks.all(
      () => client.timed_lines(socket, 19s),
      () => {
        wait(1s)
        for i in 3..30 { _ = accept("ann", large_verdict(i)) }
      },
    )

    expect kinds(heard.map(it => it.line))[..3] == ["searching", "searching", "searching"]
    expect kind(heard[3].line) == "caught_up" and heard[3].silence < 1s
  })
}

test "the first caught_up waits for what was saved while the cursor was being checked" {
  with_one_seat(12s, () => {
    cursor = accept("ann", publish("first", "false"))
    socket = client.open([client.selecting(`"topics":["rare"],"skip_withdrawn":true`, cursor)])
    wait(1s)
    saved = List.filled_by(5, i => accept("ann", large_verdict(i)))

    lines = client.timed_lines(socket, 90s).map(it => it.line)
    first = lines.first_where(line => kind(line) == "caught_up") else panic("the replay should end")
    expect field(first, "cursor") == saved[4]
  })
}

data Reader { has_selection: Bool, skips_withdrawn: Bool, sends_more: Bool }

// `sends_more` begins another request, and the listener then holds back what the server sends.
fn Reader.open(self, cursor: Str = "") -> net.Conn {
  topics = if @has_selection { `["rare"]` } else { "null" }
  request = client.selecting("\"topics\":{topics},\"skip_withdrawn\":{@skips_withdrawn}", cursor)
  client.open([if @sends_more { "{request}\n\{" } else { request }])
}

fn each_reader() -> Reader {
  Reader {
    has_selection: each(true, false),
    skips_withdrawn: each(false, true),
    sends_more: each(false, true),
  }
}

test "whenever and however a subscriber goes, its place is free within 15 seconds" {
  (reader, is_reset, is_live) = (each_reader(), each(false, true), each(false, true))
  (turn, stay) = each((2s, 1ms), (2s, 17s), (4s, 6s))
  with_one_seat(turn, () => {
    // It either replays these verdicts, or has caught up and then falls behind them.
    early = if is_live { some(reader.open()) } else { none }
    wait(1s)
    for i in 0..18 { _ = accept("ann", retract(accept("ann", large_verdict(i)))) }
    close("ann")
    socket = early else reader.open()

    _ = client.timed_lines(socket, stay)
    if is_reset { Net.reset_on_close(socket) }
    Net.close(socket)
    wait(14_900ms)
    expect has_a_free_seat()
  })
}

test "a subscriber that goes while its earlier look-ups wait for turns gives up its place too" {
  with_one_seat(each(100ms, 4s), () => {
    close("ann")
    socket = client.open(List.filled(300, look_up("crime")) + [client.subscription("")])
    _ = client.timed_lines(socket, each(1ms, 6s))
    if each(false, true) { Net.reset_on_close(socket) }
    Net.close(socket)
    wait(14_900ms)
    expect has_a_free_seat()
  })
}

// A change that fills a batch, and what then becomes of its verdict.
data Filler { is_rare: Bool, fate: Fate }
type Fate = stands | is_retracted | is_corrected
type Fillers = List<Filler> where it.size <= 10

fn save_fillers(fillers: [Filler]) {
  for i, filler in fillers {
    topics = if filler.is_rare { `["rare"]` } else { "[]" }
    id = accept("ann", client.with_topics(large_verdict(i), topics))
    match filler.fate {
      :stands => {}
      :is_retracted => _ = accept("ann", retract(id))
      :is_corrected => _ = accept("ann", correct(id, "true"))
    }
  }
}

fn position(id: Str) -> Int { id.cut('-').0.to_int() else 0 }

test "however slow a search is, it's never silent for over 5 seconds, and its cursors skip nothing" (
  fillers: Fillers,
  has_cursor: Bool,
  is_half_closed: Bool,
) {
  (reader, turn) = (each_reader(), each(1700ms, 12s))
  with_one_seat(turn, () => {
    first = accept("ann", publish("first", "false"))
    save_fillers(fillers)
    cursor = if has_cursor { first } else { "" }
    socket = reader.open(cursor)
    if is_half_closed { Net.shutdown(socket) }
    heard = client.timed_lines(socket, turn * (fillers.size + 3) + 20s)

    lines = heard.map(it => it.line)
    end = kinds(lines).find("caught_up") else panic("the replay should end")
    expect not kinds(lines[end..]).has("searching")
    if not reader.has_selection and not reader.skips_withdrawn {
      expect not kinds(lines).has("searching")
      return
    }

    var reached = position(cursor)
    for at, it in heard[..=end] {
      expect it.silence <= 5010ms
      if kind(it.line) == "searching" {
        expect it.silence >= 4990ms and position(field(it.line, "cursor")) >= reached
        reached = position(field(it.line, "cursor"))
        expect ids(lines[at..end]).all(id => position(id) > reached)
      } else if at < end {
        reached = position(field(it.line, "id"))
      }
    }
  })
}
