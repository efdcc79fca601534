// Runs generated actions on both the server and a plain model of SPEC.md, while a newsroom follows
// the feed, and sometimes drops its connection before it has handled all that it was sent.
import server/scenarios { close, power_loss, start }
import ./client { ask, field, kind }
import ./main

type Claim = crime | taxes
type Pick = Int where 0 <= it <= 3  // an earlier event, counting back from the newest

type Action = publish(Claim) | correct(Pick) | retract(Pick) | handle_one_event_and_drop | restart

type Actions = List<Action> where it.size <= 20

data ModelEvent { claim_id: Text, kind: Text, withdraws: Text = "" }

// The ids are the server's to choose, so `ids` has what it sent for each of `events`.
type Model { events: List<ModelEvent> = [], ids: List<Text> = [] }

fn Model.is_standing(self, at: Int) -> Bool {
  @events[at].kind == "verdict" and not @events.any(event => event.withdraws == @ids[at])
}

fn Model.publish(edit self, claim_id: Str) {
  on_claim = List.filled_by(@events.size, at => at).filter(at => @events[at].claim_id == claim_id)
  request = match on_claim.last() {
    some(at) => client.republish(claim_id, @ids[at], "false")
    none => client.publish(claim_id, "false")
  }

  is_free = not on_claim.any(at => @is_standing(at))
  expect kind(ask("ann", request)) == if is_free { "accepted" } else { "already_published" }
  if is_free { @events.push(ModelEvent { claim_id, kind: "verdict" }) }
}

fn Model.withdraw(edit self, pick: Pick, is_correction: Bool) {
  at = @events.size - 1 - pick
  id = @ids.get(at) else return
  reply =
    kind(ask("ann", if is_correction { client.correct(id, "true") } else { client.retract(id) }))
  if not @is_standing(at) {
    expect reply == if @events[at].kind == "verdict" { "not_current" } else { "unknown_verdict" }
    return
  }

  expect reply == "accepted"
  claim_id = @events[at].claim_id
  @events.push(ModelEvent { claim_id, kind: "tombstone", withdraws: id })
  if is_correction { @events.push(ModelEvent { claim_id, kind: "verdict" }) }
}

// Expects the feed to be the model's events, and to begin as it did before.
fn Model.compare_with_feed(edit self) {
  lines = client.events(client.subscribe("auditor"))
  close("auditor")
  expect @events == lines.map(line => ModelEvent {
    claim_id: field(line, "claim"),
    kind: kind(line),
    withdraws: field(line, "withdraws"),
  })

  expect client.ids(lines).first_items(@ids.size) == @ids
  @ids = client.ids(lines)
}

// `showing` has the id of the verdict that's on display for each claim.
type Newsroom { handled: List<Text> = [], showing: Map<Text, Text> = Map() }

fn Newsroom.connect_and_handle(edit self, limit: Size) {
  lines = client.events(client.subscribe("news", @handled.last() else ""))
  close("news")
  for line in lines.first_items(limit) {
    claim_id = field(line, "claim")
    if kind(line) == "tombstone" {
      expect @showing.swap_remove(claim_id) == field(line, "withdraws")
    } else {
      expect not @showing.has(claim_id)
      @showing[claim_id] = field(line, "id")
    }

    @handled.push(field(line, "id"))
  }
}

test "the server agrees with a plain list of events" (actions: Actions) with scenarios {
  scenarios.run(main.main, settings: client.settings, () => {
    var model = Model {}, newsroom = Newsroom {}
    client.sign_in("ann", "ann")
    for action in actions {
      match action {
        :publish(subject) => model.publish(subject.name)
        :correct(pick) => model.withdraw(pick, is_correction: true)
        :retract(pick) => model.withdraw(pick, is_correction: false)
        :handle_one_event_and_drop => newsroom.connect_and_handle(1)
        :restart => {
          power_loss()
          start([])
          client.reconnect("ann")
        }
      }

      model.compare_with_feed()
    }

    newsroom.connect_and_handle(model.events.size)
    expect newsroom.handled == model.ids
  })
}
