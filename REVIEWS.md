# Reviews

## 2027-01-07, of 4f47f0b

**No bug found.** Everything below was run against the built relay, over real sockets.

### What I tried
- About 50,000 random maps with flows, ties, and the smallest and largest capacities and shares,
  against the README's rule in exact fractions. Routes, guarantees and limits agreed, and no rate
  was more than 4 bps off.
- The largest map with 64-character names, 500 pairs and 500 flows, and two operators taking turns
  to cut, load and drop. Each reply took under a second.
- 120 callers dialing, closing and resetting while three operators cut, loaded and dropped: about
  60,000 streams. None was reordered or misdelivered, and none that was cut short ended in a close.
- Streams that look like HTTP, TLS or the relay's own lines, resets behind backlogs of up to 300 KB,
  and the relay dialed through itself. Real rates from 1 kbps to 1 Gbps were within about 1%.
- Odd names and numbers, CRLF, a map sent twice or cut short, and each port's token on the other.
- Callers who waited, idled or were stranded for over 15 minutes, 2,000 strangers' connections, few
  file descriptors, full buffers with little memory, and a kill and a restart.

### Gaps for the owner to decide
README.md or NOTES.md names each of these, so I don't count them as bugs. The worst is first.

1. **A dropped sender can look as if it finished, though its bytes were lost.** Pair kaiyo at tokyo
   and oregon, and let oregon close its sending side, as one that only receives may. Cut northern and
   central. Tokyo sends `upload` and closes its side, and the operator sends `drop kaiyo CALL`. Oregon
   gets no bytes and a reset. Tokyo sees only a clean close, with no error on its socket. The ticket
   says that a dropped application "must be able to tell that its call didn't just finish".
2. **Other paired callers who are dropped get a reset, and never the ticket's line.** They can't tell
   a drop from a partner's crash. This is NOTES.md's open question.
3. **A fast pair may get far less than its rate, with no `ceiling=` to say so.** On one 100 km segment,
   `rate=10Gbps` carried 6.8 Gbps here, and `rate=60Gbps` about 5 Gbps. The machine was the limit,
   but the report names only the segment.
4. **A slow reader is reset, though it never stops reading.** NOTES.md's example is 200 bytes a second,
   but it reaches much faster readers. With a partner who sends all it can, one who read 1,000 bytes
   a second on northern was reset after 121 s. One who read a 4 Gbps stream for 10 s, and then 4,000
   bytes a second, was reset 62 s later. Readers at 8,000 bytes a second lasted the whole 200 s.
5. **A caller who has gone can use up the next one's dial.** Dial, send 200 KB and close. `status` still
   lists the caller as waiting, and the next one gets `paired`, 128 KB and a reset. With 100 KB the
   hang-up is noticed.
6. **A pair keeps its whole rate after one caller has gone, if the other stays silent.** Pair two callers
   on northern and close one socket. The other reads a close, but while it neither sends nor closes,
   the pair keeps its 100 Mbps. `status` shows it like any other, and no timeout ends it.
7. **On the largest routes, a burst of calls holds up everyone.** With 500 flows on routes of about 1,000
   segments, 960 dials at once kept a third member's dial waiting for 16 s. When those callers all
   reset, that member's stream stood still for 8 s.
8. **`drop` can refuse a caller who still holds a place.** Send 300 KB to a partner who isn't reading, and
   reset. The partner keeps its place while its own reset waits, but `status` doesn't list it, and
   `drop` says `error there's no call`. It goes within a minute unless it reads.
