# Claim revision subscription server
Newsrooms that display fact checks need to hear when a verdict changes. Fact-checkers publish, correct
and retract their verdicts on this TCP server, and it streams each change to the newsrooms that
subscribe. A newsroom that loses its connection resumes from a saved cursor, and is always told that a
verdict is withdrawn before it's given the replacement. It can take the whole feed, or follow just some
topics and claims, and can catch up without the verdicts that have been withdrawn.

## Trying it
Build the server, and start it on a new folder. `CHECKERS` gives each fact-checker a name and a token.

```bash
stet build
CHECKERS=ann:use-a-long-random-token tmp/main --listen 127.0.0.1:9000 --data data
```

Run the rest in one other bash shell, with no pause of over 5 minutes. What comes back is shown after
each step, though your ids and times will differ. First sign in as Ann, **publish** a verdict, and
keep its id:

```bash
exec 3<>/dev/tcp/127.0.0.1/9000
ask() { echo "$1" >&3; read -r reply <&3; echo "$reply"; }
ask '{"type":"sign_in","token":"use-a-long-random-token"}'
ask '{"type":"publish","claim":"crime-doubled","verdict":{"statement":"Crime has doubled","rating":"false","sources":["https://example.org/2025"]}}'
id=$(echo "$reply" | cut -d '"' -f 8)
```
```json
{"type":"signed_in","name":"ann"}
{"type":"accepted","id":"1-15f69f91"}
```

A newsroom **subscribes,** gets that verdict and disconnects. The verdict's id is now its cursor.

```bash
exec 4<>/dev/tcp/127.0.0.1/9000
echo '{"type":"subscribe"}' >&4
head -n 2 <&4
exec 4>&-
```
```json
{"type":"verdict","id":"1-15f69f91","claim":"crime-doubled","by":"ann","at":"2027-01-07T10:00:00.000Z","verdict":{"statement":"Crime has doubled","rating":"false","explanation":"","sources":["https://example.org/2025"]}}
{"type":"caught_up"}
```

While the newsroom is away, Ann **corrects** the verdict, naming the one that she replaces:

```bash
ask '{"type":"correct","replaces":"'$id'","reason":"new figures","verdict":{"statement":"Crime has doubled","rating":"misleading","sources":["https://example.org/2026"]}}'
```
```json
{"type":"accepted","id":"3-8c02d7e4"}
```

The newsroom **resumes** from its cursor. It gets a tombstone, which says that the first verdict no
longer stands, and then the replacement. Any later events would follow as they happen.

```bash
exec 4<>/dev/tcp/127.0.0.1/9000
echo '{"type":"subscribe","cursor":"'$id'"}' >&4
head -n 3 <&4
```
```json
{"type":"tombstone","id":"2-8c02d7e4","claim":"crime-doubled","by":"ann","at":"2027-01-07T10:01:00.000Z","withdraws":"1-15f69f91","reason":"new figures","replaced_by":"3-8c02d7e4"}
{"type":"verdict","id":"3-8c02d7e4","claim":"crime-doubled","by":"ann","at":"2027-01-07T10:01:00.000Z","replaces":"1-15f69f91","verdict":{"statement":"Crime has doubled","rating":"misleading","explanation":"","sources":["https://example.org/2026"]}}
{"type":"caught_up"}
```

Before you run it for real, read [Operating the server](#operating-the-server).

## The protocol
Each message is one line of JSON, with a `type`. A request has at most 65,536 bytes, and replies come
in order. `?` marks a field that may be left out, and `null` there is the same as leaving it out. A
`reason` or an `explanation` that's left out is `""` in the event.

| Request | Fields | Reply |
|-|-|-|
| `sign_in` | `token` | `signed_in`, with `name` |
| `publish` | `claim`, `verdict`, `topics`?, `follows`? | `accepted`, with the verdict's `id` |
| `correct` | `replaces`, `verdict`, `topics`?, `reason`? | `accepted`, with the replacement's `id` |
| `retract` | `withdraws`, `reason`? | `accepted`, with the tombstone's `id` |
| `look_up` | `claim` | the claim's latest event |
| `subscribe` | `cursor`?, `topics`?, `claims`?, `skip_withdrawn`? | every selected event after the cursor, or from the start, and then live ones |

| Event | Fields beside `id`, `claim`, `by` and `at` |
|-|-|
| `verdict` | `verdict`, `topics` if it has any, and in a correction `replaces` |
| `tombstone` | `withdraws`, `reason`, and in a correction `replaced_by` |

- A **claim** is named by 1 to 256 visible ASCII characters, which are compared exactly.
- A **verdict** has a `statement` (what was claimed), a `rating`, an `explanation`? and at least one
  of `sources`. All are free text, so escape them before you display them.
- A statement, rating or source is **blank**, and gets `bad_request`, if every character is
  whitespace, a control character or one that Unicode calls default-ignorable. Any other text is kept
  exactly as it was sent. Verdicts that were saved before this rule are served as they are.
- A **topic** has 1 to 32 characters, from `a-z`, `0-9` and `-`. A verdict has up to 8 different ones,
  in the order given. A publish without `topics` has none, even after a retraction. A correction
  without it keeps the old verdict's, and `[]` means none.
- An **id**, such as `7-15f69f91`, is an event's position and a random tag. A verdict is named by
  its event's id, and a **cursor** is the id of the last event that you handled.

**Fact-checkers** sign in before they publish, correct or retract, and `accepted` means that the
change is on disk. A claim has at most one current verdict. To publish on a claim that was retracted,
put the tombstone's id in `follows`. If a reply is lost, send the same request again: it can't take
effect twice. If it's then refused, `look_up` shows where the claim stands.

**Subscribers** don't sign in, and send nothing after `subscribe`. `{"type":"caught_up"}` comes
whenever you've been sent everything, and every 15 seconds while nothing happens. Handle only whole
lines, and when the connection ends, subscribe again with your cursor. A slow reader falls
behind. It's disconnected if events are waiting and its system reports no progress for a minute,
which can happen to one that reads less than about 6 KB a second. One that closes or resets its
connection gives up its place within 15 seconds.

**An error** is `{"type":"error","code":…,"message":…}`. Any error ends a subscription.

| Code | Meaning | Closes |
|-|-|-|
| `not_current` | that verdict has already been withdrawn | |
| `unknown_verdict`, `unknown_claim` | there's no such verdict or claim | |
| `already_published` | the claim has a current verdict, so correct that | |
| `claim_changed` | `follows` is missing, or isn't the claim's latest tombstone | |
| `unavailable` | storage is full or failing, and nothing was done | |
| `outcome_unknown` | the change may have been saved, so send it again | |
| `unknown_cursor` | it isn't from this history, as after a restore from a backup, so drop what you hold and start over | yes |
| `bad_request`, `too_long` | the line isn't a request, or has an unknown, blank or malformed field, or a selection names nothing | yes |
| `not_signed_in`, `bad_token`, `too_many_tries` | you aren't known as a fact-checker | yes |
| `full`, `idle`, `shutting_down` | there's no room, a client that isn't subscribed was silent for 5 minutes or too slow over a request, or the server is stopping | yes |

### Following some of the feed
    {"type":"subscribe","topics":["health"],"claims":["crime-doubled"]}

Up to 64 `topics` and 1,000 `claims` make a **selection**, which has to name something and fit in one
request. Repeats and unused names are fine. With neither field, or both `null`, you get the whole
feed. An event is selected if any of these is true:
- Its claim is in `claims`.
- It's a verdict that has one of the `topics`.
- It's a tombstone, and the verdict that it withdraws or the one that replaces it has one of them.

So when a correction moves a verdict out of your topics, you get the tombstone alone: take the verdict
down, and don't wait for the one in `replaced_by`. When it moves one in, you first get a tombstone for
a verdict that you never had.

With a selection, `caught_up` has a `cursor`, unless the history is empty. That's the newest event
that was sent or passed over, so save it as you would an event's id. `caught_up` comes after the
replay, after live events, and otherwise every 15 seconds, even if a busy feed has left events still
to be passed over.

The replay reads all the history after your cursor. Searching 50,000 verdicts takes up to about 0.3
seconds for each subscriber that's doing so. Until the first `caught_up`, each 5 seconds of silence
bring `{"type":"searching","cursor":ID}`. Save that `cursor` too, since it's just what `caught_up`'s
would be. It's left out if you gave none and nothing has been passed over yet. `searching` doesn't
mean that you're up to date.

**To change your selection,** close your connection and subscribe again. Any event's id is a valid
cursor, but the server remembers no selection, and a new one only applies after that cursor. So:
- **To narrow it,** keep your cursor, but first take down every verdict that has neither one of your
  remaining claims nor one of your remaining topics. You might never hear of its withdrawal.
- **To widen it,** or to both add and drop names, subscribe with the whole new selection and no
  cursor, since your old one would skip the earlier verdicts on what you've added. Set
  `skip_withdrawn`, and build a new display from that replay. Don't add to the old one, since the
  replay won't tell you which of its verdicts have been withdrawn meanwhile. At the first `caught_up`,
  put the new display in its place, and save the new selection and cursor together.

### Catching up without withdrawn verdicts
    {"type":"subscribe","skip_withdrawn":true}

This works with or without a cursor or a selection. `false` and `null` are the same as leaving it out,
and anything else but `true` gets `bad_request`.
- The replay leaves out each verdict that was withdrawn before you subscribed, and its tombstone. One
  that's withdrawn while the replay runs may be sent or left out.
- A replacement that's sent still has its correction's tombstone just before it, for its `reason`,
  unless that tombstone is your cursor.
- You still get the tombstone of a verdict that's at or before your cursor, since you may be showing
  it. Its replacement is left out if that's been withdrawn too, so don't wait for `replaced_by`.
- Events that are saved after you subscribed are never left out.
- The events that you get are unchanged, and in order. A tombstone may name a verdict that you never
  had, and there's then nothing to take down.
- `searching` and `caught_up` have a `cursor`, and are timed, as they are with a selection. What's
  left out counts as passed over.

## What's proved, and what's only tested
`stet prove` checks the proved rules for every input. `stet test --scripts` runs the tests.

**The saved history.** These hold after every change, even a kind of change that's added later:
- An event is never changed or removed, and events are numbered with no gaps.
- Between any two verdicts on one claim, there's a tombstone for the first.
- No verdict is withdrawn twice.
- No change saves half of a correction. Its tombstone and replacement are adjacent, name each other,
  and have the same claim, `by` and `at`.
- If a selection has a verdict, it has the tombstone that withdraws it. If it has a replacement, it
  has the tombstone before it.
- A new verdict has a source, and no blank statement, rating or source. Which characters count as
  blank is tested on every one of them. That other text is accepted is only tested.

**Publishing, correcting and retracting.**
- A correction or a retraction passes the history's checks exactly when it names a verdict that no
  tombstone has withdrawn, and then it withdraws that verdict.
- A publish passes exactly when the claim has no events and there's no `follows`, or when `follows`
  names the claim's newest event and that's a tombstone.
- A change adds just its own events, with the verdict, topics and reason that it was given. A
  correction that's given no topics keeps the old ones. A change that fails those checks adds nothing.
  That `at` is the time of the change is only tested.

**Requests.**
- Nothing is changed unless that connection has shown a valid token, and `by` names the owner of a
  token that it showed. That it's the latest one is only tested.
- A publish, correction, retraction, look-up or subscription has just the fields of a request that
  came on that connection. That each request is run once and in order is only tested.
- The reply to a change is `accepted` exactly when the store says that it's saved. That its `id` is
  the new event's, and which error a failure gets, are only tested.
- The reply to a change or a look-up is handed to the connection before the next request is read.
- To look up or subscribe, a client has to sign in, or be given a place on the public address. That
  the server tells its two addresses apart, and keeps some places for fact-checkers, is only tested.
- Unless the read fails, `look_up` answers with the claim's newest event, or `unknown_claim` if it
  has none. That event is a verdict that can be corrected, or else the tombstone to put in `follows`.

**The feed.** These rules say that a subscriber is sent nothing wrong, and that nothing is missing
from what it's been sent so far. That the feed starts and keeps going, wakes at once for a new event,
and sends `searching` and `caught_up` on time and no more often, is only tested.
- Unless the read fails, a cursor passes its check exactly when the history has an event with that
  id. If it doesn't pass, no event is sent. That `unknown_cursor` is sent then, and only then, is only
  tested.
- An id's tag is 32 random bits, so a cursor from another history passes about once in 4 billion tries.
- A subscriber is only sent saved events that it selected, each with the fields that were saved. They
  start just after its cursor and come in order, with none repeated. None is skipped unless it asked
  for `skip_withdrawn`.
- With `skip_withdrawn`, it's sent no verdict that was withdrawn when its subscription began. That the
  subscription begins as soon as its request is read is only tested.
- Of the selected events after the cursor, `skip_withdrawn` never leaves out:
  - a verdict that stands
  - the tombstone before a replacement that's sent
  - the tombstone of a verdict that was sent, or that's at or before the cursor
  - anything that's saved after the subscription began.
- A `caught_up` or `searching` cursor is the last event that was sent or passed over, or else the
  subscriber's own.
- `searching` only comes with a selection or `skip_withdrawn`, and never after a `caught_up`.
- `caught_up` never comes before the end of the replay. Without a selection or `skip_withdrawn`, it
  only comes when the subscriber has been sent all that's saved. With either, it may also come while
  newer events are being passed over.

**Where the proofs stop.** They take the libraries' word for what the store's tables hold, which
tokens are valid, and that bytes which are handed to a connection leave in order. They begin at a
parsed request, and end at a message, so the JSON is only tested. They're about a history that this
server built from nothing, since startup doesn't check the rules against the files. That a folder
from before topics reads as one with no topics is only tested. They don't say that a request never
panics or hangs.

**Checked as it runs.** The server checks the limits on each request's size and fields, such as that a
verdict has a source. It also checks once more that each change leaves the old events alone.

**Only tested.** Beside what's named above, these rules have tests and no proofs:
- Simultaneous changes take turns, whichever addresses they come from, and each editor is told the
  truth even if the disk fails.
- Confirmed events survive a crash, a power failure, a full disk or a failed sync, and none is sent
  before it's on disk. The server won't start on a log whose middle is damaged, or on a folder that's
  in use. For other damage, see [Known limits](#known-limits).
- After a restore from a copy of the stopped server's folder, the lost events' cursors are refused.
- A slow or stalled client holds up nobody, and a server that's full of them has memory enough,
  within the limit under [Memory](#memory).
- Searches for a rare topic, and replays that skip withdrawn verdicts, hold up no sign-in or
  correction. They do delay live events and look-ups from the same IP address. Behind 20 of them, a
  live event arrives within a second.
- A fact-checker gets in on their own address past a crowd on the public one, and on the public one
  when it's full of subscribers who stay, or busy with hundreds of replays.
- A subscriber that has gone gives up its place and its search within 15 seconds. Outside a search,
  that takes up to two turns at reading, so it's tested with waits of up to 4 seconds for each.
- The server works within the rule under [Open files](#open-files), and does as that says with fewer.
  The rule's numbers come from measuring the store and the listener, on histories of up to 3 GB.
- The time limits, the 4 seconds for a shutdown and the limit on wrong tokens are kept.
- A token isn't saved or logged, and a refusal doesn't depend on the real tokens. How long a refusal
  takes isn't tested.

## Operating the server
- `CHECKERS` lists the fact-checkers, as `name:token` pairs between commas. There's no TLS, so beyond
  a trusted network, put a TLS proxy in front.
- The history is kept forever, in the folder that `--data` names. After the first start, set
  `DATA_THERE=1`. Without it, a mistyped `--data` begins an empty history, and every newsroom is told
  to drop what it holds.
- SIGTERM stops the server within 4 seconds, on both its addresses if it has two.
- Stop the server before you copy its folder. A copy made while it's being written may not start.
- Once a verdict has topics, a build from before topics won't start on that folder.

| Exit code | Meaning |
|-:|-|
| 0 | It was told to stop. |
| 1 | It can't listen on one of its addresses, or has failed in some other way. |
| 2 | A setting is bad, it has too few open files, or `DATA_THERE=1` is set and there's no history. |
| 3 | Another server is using the folder. |
| 4 | The history is damaged. |

### An address for fact-checkers
With only one address, a crowd can still get a fact-checker's sign-in refused with `full`, since a
new connection could be anybody's. Newsrooms that keep retrying at a full server are enough. So if
strangers can reach the server, or it may fill up, give fact-checkers their own address:

    tmp/main --listen 0.0.0.0:9000 --checkers-listen 127.0.0.1:9001

- Keep it private, since a crowd that can reach it can fill it too.
- It has the same protocol, tokens, history and time limits. But until a connection there has signed
  in, any well-formed request other than `sign_in` gets `not_signed_in`, and is closed.
- It has its own room. With 1,024 open files, 22 fact-checkers fit there, beside 660 subscribers on
  the public address. Fact-checkers can still sign in on that one too.
- Both addresses share one core, so a crowd can still slow a fact-checker down. With 10,000 strangers
  sending the largest requests at once, signing in and correcting took up to a few seconds.
- Once both are open, the server prints `listening on HOST:PORT` and then
  `fact-checkers on HOST:PORT`.

### Open files
Allow the server **1,024 open files, plus 5 for each file in `data/store`** (`ulimit -Hn`), and count
those that it will gain before its next start.

The server keeps every file of its history open. It gains up to about one for each 2 MB that's
published if it has 32 MB of memory, and one for each 40 MB if it has no limit. So 3 GB of large
verdicts, saved with 32 MB, make about 920 files, and call for a limit of 5,624. Within that rule,
changes are accepted and fact-checkers get in on their own address, however full the public one is.
- Started with fewer, the server admits fewer connections so that this still holds. If that would be
  under 64, it exits with 2, and says to raise the limit on open files.
- It logs the same advice once its history leaves too little room for the usual number of
  connections, which is before a change fails, and then every hour. Restart it with a higher limit.
- A short history, of up to 32 files, never takes room from connections, and 1,024 is enough for it.
  With less, the server only logs the advice. A flood of connections can then leave the store with no
  files, and changes stall or get `unavailable`.

### Memory
`STET_MEMORY` sets the server's limit, as in `STET_MEMORY=64M`. Stalled subscribers with the largest
selections can safely take **half** of the connections that fit in memory, even if stalled subscribers
to the whole feed have all the other places. That's one for each MB of the limit, if it's at least
64 MB. The server allows 256 KB for each connection, but one of these takes up to about 300 KB, and
one without a selection 125 KB. With more of them, any reader may be disconnected for want of memory,
and has to resume.

### Importing many verdicts
Changes never wait for subscribers, and each subscriber goes through every event in order, even those
that it doesn't select. So an import at full speed can leave them all minutes behind, and a
retraction then arrives that late. For one to arrive **within 2 seconds,** keep all the editors
together to this:

| Subscribers, at most | Verdicts of up to 1 KB, each second | The retraction took |
|-:|-:|-:|
| 60 | 1,000 | 0.01 s |
| 600 | 100 | 0.01 s |
| 3,000 | 20 | 0.08 s |
| 10,000 | 5 | 0.28 s |

Count a larger verdict once for each KB, and a correction as two. These were measured after 10
seconds of importing verdicts with one source, for subscribers that had caught up and followed
either an unused topic or the whole feed. Four times these rates still kept up, and twelve times
left subscribers up to 14 seconds behind. To measure your own machine, run slow/importing.py.

### Known limits
- After a crash, damage to the end of the log can lose confirmed events, and so bring back a retracted
  verdict. The server starts, and only logs it.
- Damage to an older event is only found when it's read. A subscriber gets `unavailable` there each
  time, and can't go past it until the folder is restored. Changes are still accepted meanwhile, so a
  fact-checker gets no sign of it.
- Searches delay live events and look-ups from the same IP address, which behind a proxy is
  everybody's. The delay was 0.07 seconds behind 660 searches, and 0.35 seconds behind 3,000.
- After a restore, a newsroom whose cursor is still accepted can lack a verdict that `skip_withdrawn`
  spared it. That happens if the verdict is in the backup, and its withdrawal isn't.
- With 32 MB of memory, importing the largest verdicts at full speed can disconnect an editor. Nothing
  that was confirmed is lost.

## How it's built
The program is in src/:
- **main.stet** starts the server and opens its addresses.
- **talk.stet** answers requests, and **access.stet** checks tokens.
- **feed.stet** serves a subscriber. **selection.stet** says which events it asks for, and
  **pacing.stet** says when it's due a `searching` or a `caught_up`.
- **history.stet** has the saved tables and the rules for changing them, and **history_spec.stet** has
  the terms for their proofs. **events.stet** has the data, and **protocol.stet** has its JSON.
- **room.stet** works out how many connections fit, and who may have them. **seats.stet** gives
  strangers their seats, and **reads.stet** makes readers take turns. Both count with **places.stet**.

Most of the .tests files there hold the scenes on one subject, which run the real server on a simulated
network and disk. They share **scenes.tests** and **client.tests**. **model.tests** compares the server
with a plain model.

The scripts in test/ run the built server, with the client and launcher in **harness.py**. One of them
runs this page's example. Those in slow/ take minutes, so run them by hand, in an empty folder, with
the program's path in `PROGRAM` and a free port in `PORT`.
