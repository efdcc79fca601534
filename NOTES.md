# Notes

## Open questions about the spec
- Should a limit of under 1,024 open files cost a short history some of its connections? It doesn't,
  since a short history is to keep its room. So the server only logs its advice, and a flood can
  still leave the store without files.

## Rules that must always hold
1. When I resume from my cursor, I get every later event once, in the order that everyone gets them,
   even after a restart. If the server can't do that, it refuses my cursor. With a selection, I get
   just the selected ones, live or replayed, and resuming from a `caught_up` or `searching` cursor
   skips none. With `skip_withdrawn`, my replay leaves some of those out, as rules 10 to 12 say.
2. I'm told that a verdict is withdrawn before I'm given another on the same claim, wherever my
   connection drops.
3. My correction or retraction is accepted only if the verdict that I named is still current, so
   two editors can't both win, whichever addresses they use.
4. An event that was confirmed to me, or sent to a subscriber, is never lost or changed. A
   correction is saved whole or not at all.
5. Only a fact-checker can change what newsrooms show, and every verdict has a source. No new
   verdict has a blank statement, rating or source.
6. Somebody else's slow connection doesn't hold up mine.
7. Whatever crowd is on the public address, I can get in on the fact-checkers' address and correct
   or retract a verdict. Within README.md's limits, that holds however long the history is.
8. While I keep my selection, I'm told of the withdrawal of every verdict that I was sent, however
   its correction changes the topics. A replacement still comes after its tombstone.
9. Somebody else's search of a long history for a rare topic holds up neither my corrections nor my
   live events.
10. With `skip_withdrawn`, I'm never sent a verdict that was withdrawn before I subscribed.
11. With it, I still get every verdict after my cursor that I follow and that stands, once. A
    replacement has its tombstone just before it, and nothing that's saved after I subscribed is
    left out.
12. Rules 2 and 8 hold with it too. So a tombstone is only left out along with its verdict, and
    never if that verdict is at or before my cursor, since I may be showing it.
13. A subscriber that has gone doesn't keep me out for more than 15 seconds.

## Other rules that a user would notice
- Newsrooms don't sign in. So strangers can take all the room that there is for subscribers, and a
  newsroom that then connects gets `full`.
- A source needn't be a link.
- A claim has at most one current verdict, and any token holder may correct or retract any verdict.
- Publishing after a retraction needs `follows`, so that a publish which is sent again after a lost
  reply can't bring back a retracted verdict.
- History is kept forever.
- A correction is accepted even if its verdict reads the same as the one that it replaces.
- A tombstone and its replacement have the same `by` and `at`. `at` is the server's clock, which may
  be set back, so only positions give the order.
- A subscriber that closes its sending side gets the events up to `caught_up`, and is then closed.
  If it has had one and then falls behind a busy feed, 5 seconds of silence bring the next, since
  only a write shows whether it has gone.
- The fact-checkers' address, if there is one, has a 32nd of the connections that fit, and the public
  one has the rest. Neither can use the other's.
- A 32nd of the public address's connections are kept for fact-checkers too. Once the rest are taken,
  a new connection there gets `full` unless it begins with `sign_in`.
- Subscribers and look-ups take turns at reading, and changes don't wait for them. So while many
  newsrooms catch up, a live event waits for one batch to be read for each of them. Events that a
  selection passes over count toward its batch. At most 4 reads are under way at once.
- A selection's replay covers what was saved when it subscribed, and no `caught_up` comes before its
  end, however long the search takes. After that, 15 seconds of silence bring one even if there are
  events still to be passed over. Its cursor says how far the search has come. A `searching` line
  doesn't put that off, and is sent even while the subscriber waits for its turn, or for its cursor
  to be checked.
- With `skip_withdrawn`, `caught_up` is timed in that way too, and what's left out counts as passed
  over. What may be left out is settled when the request is read, before any wait for a turn.
- A newsroom that resumes partway through a replay with `skip_withdrawn` can get tombstones for
  verdicts that it was spared, by rule 12.
- A request has 30 seconds to arrive once it has begun, and a shutdown waits 4 seconds at most.
- A connection that signs in again acts as the later fact-checker, or is closed for a wrong token.
- After 30 wrong tokens, a client with a public IP address gets `too_many_tries`, and one more try
  every 2 seconds. The server's two addresses count these apart. Tokens of 16 bytes or more are
  always checked and private IP addresses aren't limited, so behind a proxy nobody is. Tokens have to
  be long and random.
