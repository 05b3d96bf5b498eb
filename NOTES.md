# Notes

## Open questions
None.

## Rules that must always hold
In rules 1 to 4, "pair" includes flows.

1. The rates of the pairs on a segment never add up to more than its capacity.
2. My pair is routed only over segments where I hold a share, and never over one that's cut. It takes
   the shortest such route, and the widest of those, whichever end dialed first.
3. My pair always gets at least its guarantee, however many pairs other members have.
4. No pair gets more than it wants, and capacity is left spare only if nobody can use it. A pair with
   a route either gets just what it wants and has no limit, or its limit is a segment on that route
   whose rates add up to exactly its capacity. That's the segment that held it back, and never one
   that other pairs filled afterwards.
5. If my pair's rate is above its ceiling, every report says so.
6. My bytes arrive once each and in the order that I sent them, even when my route gets shorter, and
   no sooner than its delay and my pair's rate allow. After `paired`, the relay's own words never
   appear among them.
7. No flow ends my pair or costs me my place. Nor does the relay end my pair because my application
   reads slowly.
8. However many callers other members have, my member's kept places are there for me.
9. Only an operator changes the map, adds or stops a flow, or drops a call. Only a caller of my own
   member is paired with me.
10. A drop ends just that member's callers on that call, and nobody is paired with them afterwards.
    Every other caller, pair and flow stays.
11. An operator who closes partway through a command is told that it wasn't carried out.

## Other rules

### Rates and delays
- A pair grows past its guarantee by one weight for its whole route. That's the guarantee in whole bits
  a second, rounded down, and at least 1. So a minor owner on one busy segment counts as a minor one
  on the others too, and two pairs that are guaranteed 0.99 and 1.99 bps grow alike.
- A member's whole share counts on a segment, however little its pairs there want. What they leave
  raises no other member's guarantee, and is shared out with the rest.
- Rates and ceilings are whole bits a second, and a ceiling is rounded down. On an absurdly crowded
  segment a rate may be 0.
- Rates depend on who is paired, and not on who is sending. An idle pair keeps its rate, and is never
  ended for being idle.
- Bytes cross in packets of up to 10 ms at the pair's rate. A byte takes the delay of the route that
  the pair had when its last bit left, so one that's on a segment when it's cut still arrives.
- Every pairing and hang-up shares out all the rates at once, and no stream moves meanwhile. As
  measured on the largest map, 500 pairs on routes of 1,000 segments hold other streams for 4 s when
  they hang up together, and a shutdown takes 5 s. With 500 flows on such routes too, those
  are 16 s and 20 s, and each `flow` or `stop` holds streams for 0.3 s. On the Pacific map the
  hold-up from 500 hang-ups is about 0.1 s, or 0.2 s with 500 flows.

### How a call ends
- **Before it's paired.** If a waiting caller's bytes fill the system's buffer, TCP hides its hang-up.
  It's still paired with the next caller, who is reset if it has gone. A dial that's read during a
  shutdown gets the same error as the callers who were waiting.
- **A close** crosses the cable after the caller's last byte, and the other direction stays open. Once
  the relay has read it, it arrives as a close, even if the partner's bytes then find the caller gone.
  The pair is listed, and keeps its rate, until both directions have ended and each caller's system
  has taken all that came before its partner's close.
- **A broken connection.** The bytes that the relay was already carrying for the caller go on to the
  partner, and those that it hadn't yet queued for the cable may be lost. The pair stays until they've
  been written, however slowly the partner reads. While the pair stays and the partner is
  behind, what it sends is discarded, so that it isn't kept from reading.
- **The 15 minutes.** A pair ends if it has had something to send, and no route or a rate of 0, for 15
  minutes on end, whether or not its callers are reading. Bytes that have crossed, and only wait to be
  read, don't count. Nor does a rate of 0 on a route while the relay has any flow, since a flow may be
  its cause.
- **A reset** ends every stream that doesn't end in its sender's close, even at a shutdown, so that it
  can't look complete. It waits until the caller has taken the bytes that were written to it, unless
  it takes none for 60 s, its call is dropped or the relay shuts down. Meanwhile the caller keeps its
  place, but has no rate and isn't listed. So a `drop` doesn't count it, and only resets it if some
  pair or waiting caller on that call is listed.

### Commands and reports
- A flow doesn't use up a pair's number. Replacing one may change its member and stations too, and it
  keeps its position. One that's stopped and added again comes last.
- A flow whose member has no share on any way between its stations is stranded, and not refused.
- `from` in a report is the station of the caller who dialed first.
- A new map starts with nothing cut. Callers at a station that it lacks are dropped with their
  partners, and all other pairs are rerouted.
- Cutting a segment that's cut, or repairing one that isn't, is no error.
- A map may give shares to members who have no token. In a map or a command, `#` starts a comment.
- Of several mistakes in a dial or a flow, a wrong token is reported first, then a bad name, a bad
  want, an unknown station, the same station twice, and last a lack of room.
- An operator's last line is unfinished if it lacks its newline, even if it's only spaces or a comment.
  A map with no `end` gets that error in place of one about its lines. An unfinished `login` or `dial`
  gets a close and no reply.

### Limits and settings
- A name is 1 to 64 letters, digits, hyphens, underscores or dots, and its case matters.
- A map has at most 1,000 stations and 2,000 segments. A segment has 1 to 40,000 km, 1 kbps to
  1,000 Tbps, and 1 to 64 owners with shares of 1 to 1,000,000.
- A first line has at most 512 bytes, and an operator's later lines 8,192. There are at most 32
  operators.
- A member may have several tokens in MEMBERS, and is still one member, with one set of kept places.
  The relay doesn't start if a member and an operator have the same token.
- A relay that's short of file descriptors doesn't give up places to protect the kept ones. With a
  hard limit under about 1,900, the listener's own limit on one Internet address can refuse a dial
  that has a place, once three quarters of the connections are open.
