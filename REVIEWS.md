# Reviews

## 2027-01-07, at 1d72963
One bug, which costs time and room. Nothing that I tried sent a wrong event, or lost one from an
undamaged folder.

### Bug: a search goes on for minutes after its subscriber has gone, and keeps newsrooms out
- **Input.** A server with 1,024 open files, both addresses and 50,000 verdicts of about 600 bytes,
  none with the topic `rare`. 660 clients send `{"type":"subscribe","topics":["rare"]}`. A second
  later all their connections are reset (`SO_LINGER` 0), as when a proxy in front drops them. Then
  one newsroom subscribes from the newest cursor, and retries every second or two.
- **Right answer.** `caught_up` within seconds. Nobody is connected, and `full` means that there's
  no room. That's what happens when 660 subscribers to the whole feed close mid-replay: it gets in
  after 1 second.
- **What it did.** It answered `full` for **81 seconds**, and used a whole core for all of them. With
  260,000 events it was **7 minutes 40 seconds**, though the system listed no connection on that port.
  An ordinary close does the same (97 seconds on 50,000), but that can look like a subscriber that has
  only closed its sending side, which a reset can't. Fact-checkers and subscribers who were already
  connected were still served.

### Known gaps that could hurt a user, for the owner to decide
1. **After a crash, damage to the end of the log can bring back a retracted verdict.** I published 100
   verdicts, had a retraction confirmed, killed the server, and cut 5 bytes off the log's last record.
   It started, even with `DATA_THERE=1`, and the verdict stood again. Cutting the log in half lost 64
   of 101 events. It says so only in its log. The lost cursors are refused, so newsrooms start over
   and show that verdict. After a clean stop, the same damage stops it from starting. README.md only
   promises that for a log's middle. Should it warn of this?
2. **One damaged old event cuts off everyone who's behind it, while changes are still accepted.** With
   one bit flipped in a table file, a replay ended in `unavailable` after 38,175 of 44,909 events, and
   a publish got `accepted`. So a fact-checker gets no sign that some newsrooms can't hear of a
   correction.
3. **Searches do delay live events and look-ups from the same IP address,** which behind the advised
   TLS proxy is everybody's. They waited 0.1 s behind 660 searches, 0.6 s behind 3,000 and 2 s behind
   10,000. Corrections, and a subscriber on another IP address, didn't wait. NOTES.md allows this in
   its line on taking turns, but its rule 9 and README.md say that searches hold up no live event.
4. **A long search is silent, and gives no cursor to resume from.** 300 newsrooms searched 50,000
   verdicts at once, each taking 45 seconds of silence (three missed heartbeats) for a dead
   connection. They timed out 900 times, and took 3 minutes to catch up. Should README.md tell
   clients to set no such limit before the first `caught_up`?
5. **A restore can leave a newsroom without a verdict that `skip_withdrawn` spared it.** Publish 1, 2
   and 3, back up, and retract 1. A newsroom with the switch gets 2 and drops. Restore the backup. Its
   cursor 2 is accepted, and it's never sent 1, which stands again. That may be the safer outcome.
6. **Strangers decide whether the limit on the largest selections is kept.** With 64 MB, a server full
   of them, stalled on verdicts of control characters, dropped over 20 readers for want of memory.
   All 30 corrections went through, and a live subscriber got each.
7. **A source can still look empty.** U+2800, the blank Braille pattern, is accepted as a verdict's
   only source, since it isn't blank by README.md's definition.

### What else I tried, on the built server
- 6 racing editors on both addresses, and 16 newsrooms that dropped and resumed, with and without
  selections and `skip_withdrawn`, through 25 kills and shutdowns. All 5,435 subscriptions agreed
  with my own model of the 44,909 events, and each final display had just the verdicts that stand.
- About 70 odd requests: repeated keys, deep nesting, bad UTF-8, huge and made-up ids, near-miss
  tokens, no final newline, and sizes around 65,536 bytes. Also nine odd values of `CHECKERS`.
- Readers that stalled around the minute's limit or through a shutdown, read 7 KB a second, closed
  their sending side, or sent more after `subscribe`. None got a garbled whole line or missed an event.
- The log, its side files and a table file, each removed, cut short or with a bit flipped. Also a
  folder reached by a link, opened twice, or replaced or removed while in use, and failing writes.
- Replays of 260,000 events, which took 1 to 2.5 s even with 32 MB, and full servers of stalled
  subscribers with 64 and 256 MB.
- NOTES.md's open question. A newsroom that resumes does get tombstones for verdicts that it was
  spared, and that left no display wrong.

## 2027-01-07, at 8ca788e
A second look at the same code, where the review above didn't go. Two bugs, both at the edge of the
limits that README.md gives. Nothing that I tried sent a wrong event or lost a confirmed one. I didn't
retry the bug and gaps above, or check README.md's proved list again.

### Bug 1: on a long history, 1,024 open files run out, and a fact-checker can't get in or retract
- **Input.** A server with 1,024 open files, both addresses, `STET_MEMORY=32M` and an empty folder.
  One editor publishes verdicts with 64,000 random hex digits as the explanation, until one is refused.
  Then restart it, connect the 60 subscribers that fit, and sign in on the fact-checkers' address.
- **Right answer.** `accepted` each time, since the disk has room and history is kept forever. Then
  `signed_in` at once, by NOTES.md's rule 7. README.md asks for at least 1,024 files, and doesn't say
  that a longer history needs more.
- **What it did.** After 49,435 verdicts (3 GB), it had 1,023 files open. The next publish and a
  retraction each waited 10 seconds and got `unavailable`. That cleared within a minute, and came back
  about every 300 verdicts. After the restart it had 967 open with nobody connected. With the 60
  subscribers, the sign-in got **no reply in 2 minutes**, not even `full`. The log kept saying
  `a flush or a merge failed`. Every confirmed event was still there.
- **Other sizes.** With 64 MB, 1.5 million verdicts of 1 KB kept about 290 files open, and 25,000 of
  the large ones made that 499. I restarted that folder with no memory limit and 660 subscribers. 36
  of them had no reply after 3 seconds, and the fact-checker's sign-in took **56 seconds**. A folder of
  3 GB that was written with no memory limit kept only 60 to 120 open, so it takes far more there.

### Bug 2: README.md's safe limit on the largest selections only holds if the other places are empty
- **Input.** `STET_MEMORY=64M`, both addresses, and 200 verdicts with the topic `t`, whose explanation
  is 10,600 U+0001 characters. 60 clients subscribe with `t`, 63 other topics and 1,000 claims of 60
  characters, and 60 more to the whole feed. None of them reads.
- **Right answer.** All 120 are kept for the minute that a stalled reader is given. README.md says
  that 64 such selections are safe with 64 MB, even on verdicts of control characters, and that a full
  server has memory enough within that limit. Gap 6 above was over the limit, and this is under it.
- **What it did.** It dropped **21 of the 120** within 12 seconds, logging `memory is low`, and 10 of
  those had no selection. The same mix lost 72 of 480 with 256 MB, and 249 of 1,922 with 1 GB. Even 30
  selections beside 90 others lost 2. The 60 alone lost none, and nor did 120 without selections.
- **The harm is small.** Readers that kept up 50 KB a second stayed, a publish was accepted, and
  verdicts of ordinary text or quotation marks lost nobody.

### A gap for the owner to decide
- **A bulk import leaves every newsroom far behind, even those that select none of it.** With 600
  subscribers to an unused topic, 16 editors published about 4,000 verdicts a second. Each further
  subscriber got through only 400 or so a second, sent or passed over. One that began at the newest
  event was 130,000 behind after 30 seconds, and a retraction would wait behind those. One editor alone
  caused no such lag. Should README.md say how fast an import may go?

### What else I tried, on the built server
- 10 editors racing on one claim, for 82,000 changes and refusals. Each time, a look-up on another
  connection already showed the change that had won, and an accepted id worked as a cursor at once.
- Every Unicode character, raw and escaped, in each text field of a verdict and in a `reason`. All came
  back unchanged. Also 14 more odd requests, such as half a surrogate pair and a forged `by`.
- 3,000 publishes sent without reading, and then a half-close, a bad line or 3 MB with no newline. Every
  reply arrived.
- 14 settings of addresses, files and memory, including port 0, IPv6, one port on two hosts and the
  same address twice. Each kept the fact-checkers' room, or refused to start.
- 13,000 live subscribers, from one IP address and from 13,000. A correction reached all of them in
  under a second, and all were told of a shutdown.
- Full servers of stalled subscribers and look-ups, with 64 MB to 1 GB, some with 60 KB sent after
  `subscribe`. All 360 corrections were accepted.
- Replays of 1.5 million verdicts with 64 MB, which took 12 seconds, or 28 with `skip_withdrawn`.
- A 70-second freeze during replays and changes, 400 restarts, 200 kills and shutdowns around the very
  first start, four other signals, and a log pipe that was closed or never read.
