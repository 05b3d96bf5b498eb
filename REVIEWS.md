# Reviews

## 2027-01-07, second review, of dcea7d4

**One bug found.** Everything below was run against the built relay, over real sockets.

### Bug: a flow or a cut resets a busy pair after about a minute
The application is an ordinary blocking server whose replies are longer than its requests. The caller
at oregon runs `while chunk := s.recv(4096): s.sendall(binascii.hexlify(chunk))`. The one at tokyo
sends 100 MB, reads all the while, and closes its side at the end. Both are kaiyo's. Left alone, the
job finishes in about 18 s.

- **With a flow.** Load stations tokyo and oregon with `segment x tokyo oregon 8000km 100Mbps kaiyo=1
  moana=999`. Two seconds into the job, send `flow bulk moana tokyo oregon 100Mbps`, which leaves the
  pair `rate=100kbps`. Send `stop bulk` 90 s later.
- **With a cut.** On the Pacific map, two seconds into the job, send `cut northern` and `cut central`.
  Send `repair northern` 90 s later.

**The right answer:** the job slows down or waits, and then finishes with all 200 MB of replies, as it
does when the `stop` or the `repair` comes after 50 s. The ticket for flows says that "no flow ends a
pair" must hold, and so does NOTES.md's rule 13. README.md says that a stranded pair's "bytes wait for
a repair", and NOTES.md gives it 15 minutes.

**What happened:** both callers were reset 60 to 80 s after the flow or the cut, with about 25 MB of
the replies delivered, and the pair left the reports. That was 5 of 5 runs with the flow, and 4 of 5
with the cut, so try more than once. On the Pacific map, 500 kaiyo flows from tokyo to oregon did it
too, in 3 of 3. A plain echo server survived the cut.

NOTES.md does allow a reset when a caller's socket takes nothing for 60 s, and the first review's gap
4 is about callers who choose to read slowly. But this server reads again as soon as the relay takes
its reply, so the flow or the cut alone ends the pair. A member would conclude that its application
can't survive a break of 90 s.

### What else I tried
- 640 ways to end a stranded stream: five sizes of backlog, the sender's close or reset, the partner
  sending or closing before or after it, and then a repair, a new map or a shutdown. No stream that
  was cut short ended in a close, and no pair was left behind. A timed-out write also ended in a reset.
- Up to 490 pairs all sending both ways at once, beside 500 flows. On the Pacific map, the bytes that
  crossed added up to the segment's capacity, within 1%.
- Replies of 65 MB to `load`, `cut`, `stop`, `drop` and `status`, with 64 members and hundreds of
  different wants. Each took under a second. 31 such replies at once took 6 s and 2 GB.
- 96,000 short calls on one relay, with no growth in memory, open files or time for each call.
- Operators' scripts that close early, never read, or have a line that's too long among good ones.
  A dial sent a byte at a time, and how delays from 5 µs to 199.8 s are written.
- 1,500 random maps full of ties. Cutting a segment that a pair wasn't on never moved it.

### Gaps for the owner to decide
1. **Of two equally short routes, one can be full while the other is empty.** Load `segment old a b
   1000km 1Mbps kaiyo=1`, and then `new`, the same but with 100Mbps. Two pairs get 500kbps each on
   old, and new shows `assigned=0bps`. That meets NOTES.md's rule 3, but SPEC.md says that "capacity
   is left spare only if nobody can use it". No page says how a tie is broken, and on 29 of the 1,500
   maps, swapping a flow's two stations changed its route.
2. **Many busy pairs add delay to every other pair, and no report shows it.** On the Pacific map, a
   pair on coral with `delay=32.5ms` had round trips of 67 ms. With 490 pairs sharing northern's
   100 Mbps, they took 145 ms, or 174 ms with 500 flows too. With 200 pairs they took 69 ms. README.md
   warns that a busy machine lowers rates, but not that it lengthens delays.
3. **An operator's last command is ignored if it has no newline.** Send `cut northern` without one,
   and close the sending side. Nothing is cut and there's no error, so the last line that the script
   reads is the previous command's `ok`. The same goes for a `load` that never gets its `end`.
4. **TCP's urgent byte is dropped.** `abc`, an urgent `X` and `def` arrive as `abcdef`, with no urgent
   mark. README.md says that the stream suits "any protocol", and Telnet and FTP's abort use that byte.

## 2027-01-07, of 4f47f0b

**No bug found.** Everything below was run against the built relay, over real sockets.

### What I tried
- About 50,000 random maps with flows, ties, and the smallest and largest capacities and shares,
  against the README's rule in exact fractions. Routes, guarantees and limits agreed, and no rate
  was more than 4 bps off.
- The largest map with 64-character names, 500 pairs and 500 flows, and two operators taking turns
  to cut, load and drop. Each reply took under a second.
- 120 callers dialing, closing and resetting while three operators cut, loaded and dropped: about
  60,000 streams. None was reordered or misdelivered, and none that was cut short ended in a close.
- Streams that look like HTTP, TLS or the relay's own lines, resets behind backlogs of up to 300 KB,
  and the relay dialed through itself. Real rates from 1 kbps to 1 Gbps were within about 1%.
- Odd names and numbers, CRLF, a map sent twice or cut short, and each port's token on the other.
- Callers who waited, idled or were stranded for over 15 minutes, 2,000 strangers' connections, few
  file descriptors, full buffers with little memory, and a kill and a restart.

### Gaps for the owner to decide
README.md or NOTES.md names each of these, so I don't count them as bugs. The worst is first.

1. **A dropped sender can look as if it finished, though its bytes were lost.** Pair kaiyo at tokyo
   and oregon, and let oregon close its sending side, as one that only receives may. Cut northern and
   central. Tokyo sends `upload` and closes its side, and the operator sends `drop kaiyo CALL`. Oregon
   gets no bytes and a reset. Tokyo sees only a clean close, with no error on its socket. The ticket
   says that a dropped application "must be able to tell that its call didn't just finish".
2. **Other paired callers who are dropped get a reset, and never the ticket's line.** They can't tell
   a drop from a partner's crash. This is NOTES.md's open question.
3. **A fast pair may get far less than its rate, with no `ceiling=` to say so.** On one 100 km segment,
   `rate=10Gbps` carried 6.8 Gbps here, and `rate=60Gbps` about 5 Gbps. The machine was the limit,
   but the report names only the segment.
4. **A slow reader is reset, though it never stops reading.** NOTES.md's example is 200 bytes a second,
   but it reaches much faster readers. With a partner who sends all it can, one who read 1,000 bytes
   a second on northern was reset after 121 s. One who read a 4 Gbps stream for 10 s, and then 4,000
   bytes a second, was reset 62 s later. Readers at 8,000 bytes a second lasted the whole 200 s.
5. **A caller who has gone can use up the next one's dial.** Dial, send 200 KB and close. `status` still
   lists the caller as waiting, and the next one gets `paired`, 128 KB and a reset. With 100 KB the
   hang-up is noticed.
6. **A pair keeps its whole rate after one caller has gone, if the other stays silent.** Pair two callers
   on northern and close one socket. The other reads a close, but while it neither sends nor closes,
   the pair keeps its 100 Mbps. `status` shows it like any other, and no timeout ends it.
7. **On the largest routes, a burst of calls holds up everyone.** With 500 flows on routes of about 1,000
   segments, 960 dials at once kept a third member's dial waiting for 16 s. When those callers all
   reset, that member's stream stood still for 8 s.
8. **`drop` can refuse a caller who still holds a place.** Send 300 KB to a partner who isn't reading, and
   reset. The partner keeps its place while its own reset waits, but `status` doesn't list it, and
   `drop` says `error there's no call`. It goes within a minute unless it reads.
