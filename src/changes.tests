// Scenes in which fact-checkers publish, retract and correct verdicts.
import tasks
import server/scenarios { close, set_disk_fault }
import ./client {
  accept, ask, correct, events, field, ids, kind, kinds, look_up, publish, receive, republish,
  retract, sign_in, subscribe, topics_of, with_topics,
}
import ./scenes { cut_power_and_restart, editors, restart_on, with_server }

with scenarios

// ## Publishing

test "events are numbered in order, even across a power failure" {
  with_server(() => {
    expect accept("ann", publish("crime", "false")).starts_with("1-")
    cut_power_and_restart()
    expect accept("bo", publish("taxes", "true")).starts_with("2-")
  })
}

test "a change that can't be saved isn't confirmed" {
  with_server(() => {
    set_disk_fault(:full)
    expect kind(ask("ann", publish("crime", "false"))) == "unavailable"
    set_disk_fault(:ok)
    expect accept("ann", publish("crime", "false")).starts_with("1-")
  })
}

test "a change whose sync fails may have been saved, and sending it again saves it just once" {
  with_server(() => {
    set_disk_fault(:error)
    expect kind(ask("ann", publish("crime", "false"))) == "outcome_unknown"
    scenarios.kill()
    set_disk_fault(:ok)
    restart_on("data")

    expect kind(ask("ann", publish("crime", "false"))) is "accepted" | "already_published"
    expect kinds(subscribe("news")) == ["verdict", "caught_up"]
  })
}

// ## Retracting

test "a retraction reaches subscribers as a tombstone" {
  with_server(() => {
    id = accept("ann", publish("crime", "false"))
    _ = subscribe("news")
    tombstone = accept("bo", retract(id))
    [line] = events(receive("news")) else panic("there should be one event")
    expect line
      == `{"type":"tombstone","id":"ID","claim":"crime","by":"bo","at":"AT","withdraws":"OLD","reason":"bad source"}`
        .replace("ID", tombstone)
        .replace("OLD", id)
        .replace("AT", field(line, "at"))
  })
}

test "only a current verdict can be retracted" {
  with_server(() => {
    id = accept("ann", publish("crime", "false"))
    expect kind(ask("ann", retract("1-00000000"))) == "unknown_verdict"
    tombstone = accept("ann", retract(id))
    expect kind(ask("ann", retract(id))) == "not_current"
    expect kind(ask("ann", retract(tombstone))) == "unknown_verdict"
    expect ids(subscribe("news")) == [id, tombstone]
  })
}

test "when two editors publish on one claim at once, only one wins" {
  with_server(() => {
    simulate(only: [], () => {
      replies = tasks.map_index(2, i => ask(editors[i], publish("crime", "rating {i}")))
      expect kinds(replies).sorted() == ["accepted", "already_published"]
    })
  })
}

test "a retracted claim gets a new verdict only from someone who saw the retraction" {
  with_server(() => {
    tombstone = accept("bo", retract(accept("ann", publish("crime", "false"))))
    expect kind(ask("ann", publish("crime", "false"))) == "claim_changed"
    expect kind(ask("ann", republish("taxes", tombstone, "true"))) == "claim_changed"

    _ = accept("bo", retract(accept("ann", republish("crime", tombstone, "true"))))
    expect kind(ask("ann", republish("crime", tombstone, "true"))) == "claim_changed"
  })
}

test "looking up a claim gives its latest event" {
  with_server(() => {
    expect kind(ask("ann", look_up("crime"))) == "unknown_claim"
    id = accept("ann", publish("crime", "false"))
    expect [ask("ann", look_up("crime"))] == events(subscribe("news"))
    _ = accept("ann", retract(id))
    expect [ask("ann", look_up("crime"))] == events(receive("news"))
  })
}

// ## Correcting

test "a correction is a tombstone and then its replacement, which name each other" {
  with_server(() => {
    first = accept("ann", publish("crime", "false"))
    _ = subscribe("news")
    second = accept("bo", correct(first, "misleading"))

    lines = events(receive("news"))
    expect kinds(lines) == ["tombstone", "verdict"]
    expect lines.all(line => field(line, "claim") == "crime")
    expect field(lines[0], "withdraws") == first and field(lines[0], "replaced_by") == second
    expect field(lines[0], "reason") == "new figures"
    expect field(lines[1], "id") == second and field(lines[1], "replaces") == first
    expect lines[1].contains(client.verdict("misleading"))
  })
}

test "each event is credited to whoever made the change, at the time that they made it" {
  with_server(() => {
    (author, corrector) = each(("ann", "bo"), ("bo", "ann"))
    first = accept(author, publish("crime", "false"))
    scenarios.move_clock(-48h)
    second = accept(corrector, correct(first, "misleading"))
    scenarios.move_clock(96h)
    _ = accept(author, retract(second))

    lines = events(subscribe("news"))
    expect lines.map(line => field(line, "by")) == [author, corrector, corrector, author]
    expect lines.map(line => copy field(line, "at").first_bytes(10))
      == ["2027-03-01", "2027-02-27", "2027-02-27", "2027-03-03"]
    expect field(lines[1], "at") == field(lines[2], "at")
  })
}

test "only a current verdict can be corrected" {
  with_server(() => {
    first = accept("ann", publish("crime", "false"))
    second = accept("ann", correct(first, "misleading"))
    expect kind(ask("bo", correct(first, "true"))) == "not_current"

    tombstone = accept("ann", retract(second))
    expect kind(ask("bo", correct(second, "true"))) == "not_current"
    expect kind(ask("bo", correct(tombstone, "true"))) == "unknown_verdict"
    expect kinds(events(subscribe("news"))) == ["verdict", "tombstone", "verdict", "tombstone"]
  })
}

test "a correction may repeat the verdict that it replaces, but only takes effect once" {
  with_server(() => {
    first = accept("ann", with_topics(publish("flu", "false"), `["health"]`))
    request = correct(first, "false").replace(`"reason":"new figures",`, "")
    second = accept("ann", request)
    expect second.starts_with("3-")

    latest = ask("news", look_up("flu"))
    expect field(latest, "id") == second and field(latest, "replaces") == first
    expect topics_of(latest) == `["health"]`
    expect kind(ask("ann", request)) == "not_current"
  })
}

test "when editors correct and retract one verdict at once, only one wins" {
  with_server(() => {
    id = accept("ann", publish("crime", "false"))
    for i in 0..3 { sign_in("editor-{i}", "ann") }
    requests = [correct(id, "true"), correct(id, "misleading"), retract(id)]
    replies = simulate(only: [], () => tasks.map_index(3, i => ask("editor-{i}", requests[i])))
    expect kinds(replies).sorted() == ["accepted", "not_current", "not_current"]

    lines = subscribe("news", id)
    expect kinds(lines).count(it => it == "tombstone") == 1
    expect ids(lines).last() == ids(replies).max()
  })
}

test "a subscriber that drops during a correction still gets the tombstone first" {
  with_server(() => {
    first = accept("ann", publish("crime", "false"))
    _ = subscribe("news")
    _ = accept("ann", correct(first, "misleading"))
    lines = events(receive("news"))
    close("news")
    if each(false, true) { cut_power_and_restart() }

    // It may have handled neither event, or only the tombstone.
    expect kinds(lines) == ["tombstone", "verdict"]
    expect events(subscribe("neither", first)) == lines
    expect events(subscribe("between", field(lines[0], "id"))) == lines[1..]
  })
}
