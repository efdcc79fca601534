# Reviews

## 2027-01-07, at 1d72963
One bug, which costs time and room. Nothing that I tried sent a wrong event, or lost one from an
undamaged folder.

### Bug: a search goes on for minutes after its subscriber has gone, and keeps newsrooms out
- **Input.** A server with 1,024 open files, both addresses and 50,000 verdicts of about 600 bytes,
  none with the topic `rare`. 660 clients send `{"type":"subscribe","topics":["rare"]}`. A second
  later all their connections are reset (`SO_LINGER` 0), as when a proxy in front drops them. Then
  one newsroom subscribes from the newest cursor, and retries every second or two.
- **Right answer.** `caught_up` within seconds. Nobody is connected, and `full` means that there's
  no room. That's what happens when 660 subscribers to the whole feed close mid-replay: it gets in
  after 1 second.
- **What it did.** It answered `full` for **81 seconds**, and used a whole core for all of them. With
  260,000 events it was **7 minutes 40 seconds**, though the system listed no connection on that port.
  An ordinary close does the same (97 seconds on 50,000), but that can look like a subscriber that has
  only closed its sending side, which a reset can't. Fact-checkers and subscribers who were already
  connected were still served.

### Known gaps that could hurt a user, for the owner to decide
1. **After a crash, damage to the end of the log can bring back a retracted verdict.** I published 100
   verdicts, had a retraction confirmed, killed the server, and cut 5 bytes off the log's last record.
   It started, even with `DATA_THERE=1`, and the verdict stood again. Cutting the log in half lost 64
   of 101 events. It says so only in its log. The lost cursors are refused, so newsrooms start over
   and show that verdict. After a clean stop, the same damage stops it from starting. README.md only
   promises that for a log's middle. Should it warn of this?
2. **One damaged old event cuts off everyone who's behind it, while changes are still accepted.** With
   one bit flipped in a table file, a replay ended in `unavailable` after 38,175 of 44,909 events, and
   a publish got `accepted`. So a fact-checker gets no sign that some newsrooms can't hear of a
   correction.
3. **Searches do delay live events and look-ups from the same IP address,** which behind the advised
   TLS proxy is everybody's. They waited 0.1 s behind 660 searches, 0.6 s behind 3,000 and 2 s behind
   10,000. Corrections, and a subscriber on another IP address, didn't wait. NOTES.md allows this in
   its line on taking turns, but its rule 9 and README.md say that searches hold up no live event.
4. **A long search is silent, and gives no cursor to resume from.** 300 newsrooms searched 50,000
   verdicts at once, each taking 45 seconds of silence (three missed heartbeats) for a dead
   connection. They timed out 900 times, and took 3 minutes to catch up. Should README.md tell
   clients to set no such limit before the first `caught_up`?
5. **A restore can leave a newsroom without a verdict that `skip_withdrawn` spared it.** Publish 1, 2
   and 3, back up, and retract 1. A newsroom with the switch gets 2 and drops. Restore the backup. Its
   cursor 2 is accepted, and it's never sent 1, which stands again. That may be the safer outcome.
6. **Strangers decide whether the limit on the largest selections is kept.** With 64 MB, a server full
   of them, stalled on verdicts of control characters, dropped over 20 readers for want of memory.
   All 30 corrections went through, and a live subscriber got each.
7. **A source can still look empty.** U+2800, the blank Braille pattern, is accepted as a verdict's
   only source, since it isn't blank by README.md's definition.

### What else I tried, on the built server
- 6 racing editors on both addresses, and 16 newsrooms that dropped and resumed, with and without
  selections and `skip_withdrawn`, through 25 kills and shutdowns. All 5,435 subscriptions agreed
  with my own model of the 44,909 events, and each final display had just the verdicts that stand.
- About 70 odd requests: repeated keys, deep nesting, bad UTF-8, huge and made-up ids, near-miss
  tokens, no final newline, and sizes around 65,536 bytes. Also nine odd values of `CHECKERS`.
- Readers that stalled around the minute's limit or through a shutdown, read 7 KB a second, closed
  their sending side, or sent more after `subscribe`. None got a garbled whole line or missed an event.
- The log, its side files and a table file, each removed, cut short or with a bit flipped. Also a
  folder reached by a link, opened twice, or replaced or removed while in use, and failing writes.
- Replays of 260,000 events, which took 1 to 2.5 s even with 32 MB, and full servers of stalled
  subscribers with 64 and 256 MB.
- NOTES.md's open question. A newsroom that resumes does get tombstones for verdicts that it was
  spared, and that left no display wrong.
