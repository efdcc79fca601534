import ./client { publish }

// Returns what's wrong with a request for a valid verdict, after one replacement in its text.
fn complaint(from: Str, to: Str) -> Text {
  _ = parse(publish("crime", "false").replace(from, to)) catch e { return "{e}" }
  "nothing"
}

test "a verdict needs a rating and a source" {
  expect complaint("false", "mostly false") == "nothing"
  expect complaint("false", " ") == `"verdict.rating": can't be blank`
  expect complaint(`"https://a.test/1"`, "") == `"verdict.sources": needs at least one source`
  expect complaint("https://a.test/1", "") == `"verdict.sources[0]": can't be blank`
}

test "a claim's id has 1 to 256 visible characters" {
  expect complaint("crime", "c".repeat(256)) == "nothing"
  expect complaint("crime", each("", "crime ", "crimé", "c".repeat(257)))
    == `"claim": must be 1 to 256 visible ASCII characters`
}

test "a misspelled field is refused" {
  expect complaint("explanation", "explaination").contains("explaination")
}
