# Notes

## Rules that must always hold
1. When I resume from my cursor, I get every later event that I follow once, in the order that
   everyone gets them, whether it's live or replayed, and even after a restart. If the server can't
   do that, it refuses my cursor. That goes for a `caught_up` or `searching` cursor too. Only
   `skip_withdrawn` leaves events out, as rule 3 says.
2. While I keep my selection, I'm told of the withdrawal of every verdict that I was sent, before
   I'm given another on the same claim. That holds wherever my connection drops, however a
   correction changes the topics, and with `skip_withdrawn`. So a tombstone is only left out along
   with its verdict, and never if that verdict is at or before my cursor, since I may be showing it.
3. With `skip_withdrawn`, I'm never sent a verdict that was withdrawn before I subscribed. I still
   get every verdict after my cursor that I follow and that stands. A replacement has its tombstone
   just before it, and nothing that's saved after I subscribed is left out.
4. My correction or retraction is accepted only if the verdict that I named is still current, so
   two editors can't both win, whichever addresses they use.
5. An event that was confirmed to me, or sent to a subscriber, is never lost or changed. A
   correction is saved whole or not at all. README.md says what damage to the files can do.
6. Only a fact-checker can change what newsrooms show, and every verdict has a source. No new
   verdict has a blank statement, rating or source.
7. Somebody else's slow connection doesn't hold up mine, and their search of a long history doesn't
   hold up my changes. Searches do delay live events and look-ups from the same IP address, which
   behind a proxy is everybody's.
8. Whatever crowd is on the public address, I can get in on the fact-checkers' address and correct
   or retract a verdict. Within README.md's limits, that holds however long the history is.
9. A subscriber that has gone doesn't keep me out for more than 15 seconds.

## Other rules that a user would notice
- Any fact-checker may correct or retract any verdict.
- A correction is accepted even if its verdict reads the same as the one that it replaces.
- `at` is the server's clock, which may be set back, so only positions give the order.
- A subscriber that closes its sending side gets the events up to `caught_up`, and is then closed.
  If it has had one and then falls behind a busy feed, 5 seconds of silence bring the next, since
  only a write shows whether it has gone.
- `searching` is sent even while a subscriber waits for its turn, or for its cursor to be checked. It
  doesn't put off `caught_up`.
- Subscribers and look-ups take turns at reading, and at most 4 reads are under way at once. So while
  many newsrooms catch up, a live event waits for one batch to be read for each of them. Events that
  are passed over count toward a batch.
- The fact-checkers' address, if there is one, has a 32nd of the connections that fit, and the public
  one has the rest. Neither can use the other's.
- A 32nd of the public address's connections are kept for fact-checkers too. Strangers can take all
  the rest, and a new connection there then gets `full` unless it begins with `sign_in`.
- A request has 30 seconds to arrive once it has begun.
- A connection that signs in again acts as the later fact-checker, or is closed for a wrong token.
- After 30 wrong tokens, a client with a public IP address gets `too_many_tries`, and one more try
  every 2 seconds. The server's two addresses count these apart. Tokens of 16 bytes or more are
  always checked and private IP addresses aren't limited, so behind a proxy nobody is. Tokens have to
  be long and random.
