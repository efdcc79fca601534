// Scenes on fact-checkers' tokens, and on those who try to do without one.
import fake_net
import net
import server/scenarios { start }
import ./client {
  accept, ask, correct, field, ids, kind, kinds, look_up, publish, refusal, retract, sign_in,
  subscribe,
}
import ./scenes { with_both_addresses, with_server }

with scenarios

test "nobody changes the history without a fact-checker's token" {
  with_server(() => {
    id = accept("ann", publish("crime", "false"))
    change = each(publish("taxes", "true"), correct(id, "true"), retract(id))
    (opening, code) = each(
      ("", "not_signed_in"),
      ("{client.sign_in_request("")}\n", "bad_token"),
      ("{client.sign_in_request(client.token("eve"))}\n", "bad_token"),
    )

    expect refusal("stranger", "{opening}{change}") == code
    expect ids(subscribe("news")) == [id]
  })
}

// Tries a token on a new connection, with a publish right behind it, and returns the one reply.
fn guess(token: Str, port: net.Port = 8090) -> Text {
  replies = client.send_all([client.sign_in_request(token), publish("crime", "true")], port)
  expect replies.size == 1
  replies[0]
}

test "someone who keeps guessing is slowed down and never let in, and locks out nobody" {
  with_server(() => {
    fake_net.at("8.8.8.8")  // Only a public address is limited.
    codes = List.filled_by(40, i => kind(guess("guess-{i}")))
    expect codes == List<Text>.filled(30, "bad_token") + List<Text>.filled(10, "too_many_tries")
    expect ids(subscribe("news")) == []

    requests = [client.sign_in_request(client.token("bo")), publish("crime", "false")]
    expect kinds(client.send_all(requests)) == ["signed_in", "accepted"]
  })
}

test "a connection that signs in again acts as the later fact-checker, or is closed" {
  with_server(() => {
    sign_in("ann", "bo")
    id = accept("ann", publish("crime", "false"))
    expect field(ask("ann", look_up("crime")), "by") == "bo"

    expect refusal("ann", "{client.sign_in_request("wrong")}\n{retract(id)}") == "bad_token"
    expect ids(subscribe("news")) == [id]
  })
}

test "a token that the operator has removed stops working at the restart" {
  with_server(() => {
    start(["CHECKERS=bo:{client.token("bo")}"])
    expect kind(guess(client.token("ann"))) == "bad_token"
  })
}

test "a refusal says nothing about the real tokens, or how close a guess was" {
  with_server(() => {
    real = client.token("ann")
    guesses = ["", "ann", real[..real.size - 1], "{real}0", "{real} ", real.upper_ascii()]
    refusals = guesses.map(token => guess(token))
    expect refusals.all(refusal => refusal == refusals[0]) and kind(refusals[0]) == "bad_token"

    start(["CHECKERS=cy:an-altogether-different-and-longer-token"])
    expect guesses.map(token => guess(token)) == refusals
  })
}

test "a token isn't saved or logged" {
  with_server(() => {
    since = scenarios.checkpoint()
    sign_in("again", "ann")
    _ = accept("again", publish("crime", "false"))
    expect kind(guess("{client.token("ann")} ")) == "bad_token"
    expect kind(ask("typo", client.sign_in_request(client.token("ann")) + "!")) == "bad_request"
    expect scenarios.count_writes_containing("Crime doubled") > 0
    expect scenarios.count_writes_containing(client.token("ann")) == 0
    expect since.places_reached(client.token("ann")) == []
  })
}

test "wrong tokens on the public address don't use up the tries on the fact-checkers'" {
  with_both_addresses(() => {
    start(["CHECKERS=bo:short"])  // A long token is always checked.
    fake_net.at("8.8.8.8")
    for i in 0..30 { expect kind(guess("guess-{i}")) == "bad_token" }
    expect kind(guess("short")) == "too_many_tries"
    expect kinds(client.send_all([client.sign_in_request("short")], client.checkers_port))
      == ["signed_in"]

    for i in 0..30 {
      expect kind(guess("guess-{i}", client.checkers_port)) == "bad_token"
    }

    expect kind(guess("short", client.checkers_port)) == "too_many_tries"
  })
}
