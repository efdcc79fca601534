// Runs generated actions on both the server and a plain model of SPEC.md, while newsrooms follow
// the feed or a selection, and sometimes drop their connections before they have handled all that
// they were sent. Some ask to skip withdrawn verdicts.
import json
import server/scenarios { close, power_loss, start }
import ./client { ask, field, kind }
import ./main

type Claim = crime | taxes
type Pick = Int where 0 <= it <= 3  // an earlier event, counting back from the newest

type Topics = empty | health | science | both

fn names(topics: Topics) -> List<Text> {
  match topics {
    :empty => []
    :health => ["health"]
    :science => ["science"]
    :both => ["science", "health"]
  }
}

fn giving(request: Text, topics: Topics?) -> Text {
  client.with_topics(request, json.encode(names(topics else return request)))
}

data Selection { topics: Topics, subject: Claim? }

// It also names a claim that nobody uses, so that it's never empty.
fn Selection.request(self, cursor: Str) -> Text {
  topics = json.encode(names(@topics))
  claims: List<Text> = ["unused", @subject?.name else "unused"]
  client.selecting("\"topics\":{topics},\"claims\":{json.encode(claims)}", cursor)
}

type Action =
  | publish(Claim, Topics?)
  | correct(Pick, Topics?)
  | retract(Pick)
  | handle_one_line_and_drop
  | restart

type Actions = List<Action> where it.size <= 20

data ModelEvent {
  claim_id: Text,
  kind: Text,
  withdraws: Text = "",
  replaces: Text = "",
  topics: List<Text> = [],
}

// The ids are the server's to choose, so `ids` has what it sent for each of `events`.
type Model { events: List<ModelEvent> = [], ids: List<Text> = [] }

fn Model.is_standing(self, at: Int) -> Bool {
  @events[at].kind == "verdict" and not @events.any(event => event.withdraws == @ids[at])
}

fn Model.is_selected(self, at: Int, selection: Selection) -> Bool {
  event = @events[at]
  if selection.subject is some(subject) and subject.name == event.claim_id { return true }
  for i, other in @events {
    is_either_side = @ids[i] == event.withdraws or other.replaces == event.withdraws
    counts = if event.kind == "verdict" { i == at } else { is_either_side }
    if counts and other.topics.any(topic => names(selection.topics).has(topic)) { return true }
  }

  false
}

fn Model.selected_ids(self, selection: Selection) -> List<Text> {
  List.filled_by(@ids.size, at => at).filter(at => @is_selected(at, selection)).map(at => @ids[at])
}

// What a subscriber that skips withdrawn verdicts is sent of the events from `start` on.
fn Model.ids_without_withdrawn(self, start: Size, selection: Selection?) -> List<Text> {
  selected = selection.map(it => @selected_ids(it)) else @ids
  var sent = List<Text>()
  for at in start..@events.size {
    if not selected.has(@ids[at]) { continue }
    if @is_standing(at) {
      has_note = @events[at].replaces != "" and at > start
      if has_note { sent.push_unique(@ids[at - 1]) }
      sent.push(@ids[at])
    } else if @ids[..start].has(@events[at].withdraws) {
      sent.push(@ids[at])
    }
  }

  sent
}

fn Model.publish(edit self, claim_id: Str, given: Topics?) {
  on_claim = List.filled_by(@events.size, at => at).filter(at => @events[at].claim_id == claim_id)
  request = match on_claim.last() {
    some(at) => client.republish(claim_id, @ids[at], "false")
    none => client.publish(claim_id, "false")
  }

  is_free = not on_claim.any(at => @is_standing(at))
  expect kind(ask("ann", giving(request, given)))
    == if is_free { "accepted" } else { "already_published" }
  topics = names(given else :empty)
  if is_free {
    @events.push(ModelEvent { claim_id, kind: "verdict", topics })
  }
}

fn Model.withdraw(edit self, pick: Pick, is_correction: Bool, given: Topics? = none) {
  at = @events.size - 1 - pick
  id = @ids.get(at) else return
  correction = giving(client.correct(id, "true"), given)
  reply = kind(ask("ann", if is_correction { correction } else { client.retract(id) }))
  if not @is_standing(at) {
    expect reply == if @events[at].kind == "verdict" { "not_current" } else { "unknown_verdict" }
    return
  }

  expect reply == "accepted"
  claim_id = @events[at].claim_id
  @events.push(ModelEvent { claim_id, kind: "tombstone", withdraws: id })
  topics = given.map(names) else @events[at].topics
  if is_correction {
    @events.push(ModelEvent { claim_id, kind: "verdict", replaces: id, topics })
  }
}

// Expects the feed to be the model's events, and to begin as it did before.
fn Model.compare_with_feed(edit self) {
  lines = client.events(client.subscribe("auditor"))
  close("auditor")
  expect @events == lines.map(line => ModelEvent {
    claim_id: field(line, "claim"),
    kind: kind(line),
    withdraws: field(line, "withdraws"),
    replaces: field(line, "replaces"),
    topics: json.try_decode<List<Text>>(client.topics_of(line)) else [],
  })

  expect client.ids(lines).first_items(@ids.size) == @ids
  @ids = client.ids(lines)
}

fn Model.apply(edit self, action: Action) {
  match action {
    :publish(subject, given) => @publish(subject.name, given)
    :correct(pick, given) => @withdraw(pick, is_correction: true, given: given)
    :retract(pick) => @withdraw(pick, is_correction: false)
    :handle_one_line_and_drop => {}
    :restart => {
      power_loss()
      start([])
      client.reconnect("ann")
    }
  }

  @compare_with_feed()
}

// `showing` has the id of the verdict that's on display for each claim.
type Newsroom {
  selection: Selection? = none,
  skips_withdrawn: Bool = false,
  cursor: Text = "",
  handled: List<Text> = [],
  showing: Map<Text, Text> = Map(),
}

fn Newsroom.gets_everything(self) -> Bool { @selection is none and not @skips_withdrawn }

fn Newsroom.connect(self, connection: Str) -> List<Text> {
  var request = @selection?.request(@cursor) else client.subscription(@cursor)
  if @skips_withdrawn { request = request.replace("}", `,"skip_withdrawn":true}`) }
  client.exchange(connection, "{request}\n", 1s)
}

fn Newsroom.connect_and_handle(edit self, limit: Size) {
  @handle(@connect("news").first_items(limit))
  close("news")
}

fn Newsroom.handle(edit self, lines: [Text]) {
  for line in lines {
    if kind(line) == "caught_up" {
      if not @gets_everything() { @cursor = field(line, "cursor") }
      continue
    }

    claim_id = field(line, "claim")
    if kind(line) == "tombstone" {
      // It may withdraw a verdict that wasn't sent, as when a correction moves into a selection.
      withdrawn = field(line, "withdraws")
      was_sent = @gets_everything() or @handled.has(withdrawn)
      expect @showing.swap_remove(claim_id) == if was_sent { some(withdrawn) } else { none }
    } else {
      expect not @showing.has(claim_id)
      @showing[claim_id] = field(line, "id")
    }

    @cursor = field(line, "id")
    @handled.push(@cursor)
  }
}

test "the server agrees with a plain list of events" (actions: Actions, selection: Selection)
    with scenarios {
  scenarios.run(main.main, settings: client.settings, () => {
    var model = Model {}, whole = Newsroom {}, desk = Newsroom { selection }

    // This one has the same selection, but stays connected for as long as it can.
    var live = Newsroom { selection }
    live.handle(live.connect("live"))
    client.sign_in("ann", "ann")
    for action in actions {
      model.apply(action)
      if action is :handle_one_line_and_drop {
        whole.connect_and_handle(1)
        desk.connect_and_handle(1)
      } else if action is :restart {
        close("live")
        live.handle(live.connect("live"))
      }

      live.handle(client.receive("live"))
      expect live.handled == model.selected_ids(selection)
      expect not model.events.any(event => live.showing.values().has(event.withdraws))
    }

    whole.connect_and_handle(model.events.size)
    desk.connect_and_handle(model.events.size)
    expect whole.handled == model.ids and desk.handled == live.handled
  })
}

test "skipping withdrawn verdicts agrees with the list, from every cursor" (
  actions: Actions,
  selection: Selection?,
) with scenarios {
  scenarios.run(main.main, settings: client.settings, () => {
    var model = Model {}, desk = Newsroom { selection, skips_withdrawn: true }
    client.sign_in("ann", "ann")
    for action in actions {
      model.apply(action)
      if action is :handle_one_line_and_drop { desk.connect_and_handle(1) }
    }

    for skipped in 0..=model.ids.size {
      cursor = model.ids[..skipped].last() else ""
      lines = Newsroom { selection, skips_withdrawn: true, cursor }.connect("news")
      close("news")
      expect client.ids(lines) == model.ids_without_withdrawn(skipped, selection)
      expect lines.last().map(line => field(line, "cursor")) == (model.ids.last() else "")
    }

    // However often it dropped, it ends up showing just the verdicts that stand and that it
    // follows.
    desk.connect_and_handle(model.events.size)
    followed = selection.map(it => model.selected_ids(it)) else model.ids
    for at, id in model.ids {
      is_due = model.is_standing(at) and followed.has(id)
      expect desk.showing.values().has(id) == is_due
      if is_due { expect desk.handled.count(other => other == id) == 1 }
    }
  })
}
