# Notes

## Open questions
None.

## Rules that must always hold
In rules 1 to 8 and 12, "pair" includes flows.

1. The rates of the pairs on a segment never add up to more than its capacity.
2. My traffic is routed only over segments where I hold a share, and never over one that's cut.
3. Capacity is left spare only if nobody can use it: each pair with a route has all that it wants,
   or has as its limit a segment on that route whose rates add up to exactly its capacity.
4. My bytes arrive once each and in the order that I sent them, even when my route gets shorter.
5. My pair takes the shortest surviving route that I may use, and the widest of those, whichever end
   dialed first. Its bytes travel no faster than that route's delay and the pair's rate allow.
6. My pair always gets at least its guarantee, however many pairs other members have. That's its
   part, by my shares and my pairs' wants, of the segment where that part is smallest.
7. Only an operator changes the map, adds or stops a flow, or drops a call. Only a caller of my own
   member is paired with me.
8. My pair's limit is the segment that held it back, and never one that other pairs filled
   afterwards.
9. If my pair's rate is above its ceiling, every report says so.
10. However many callers other members have, my member's kept places are there for me.
11. The relay's own words never appear in my stream after `paired`.
12. No pair gets more than it wants, and one that gets just that has no limit.
13. No flow ends my pair, or costs me my place.
14. A drop ends just that member's callers on that call. Every other caller, pair and flow stays.
15. Nobody is paired with a caller who has been dropped.
16. However slowly my application reads, the relay doesn't end my pair for it.
17. An operator who closes partway through a command is told that it wasn't carried out.

## Other rules
- A share is both a right of way and a weight. A pair has one weight for its whole route, taken from
  the segment where its part is smallest. So a pair that is a minor owner on one busy segment counts
  as a minor one on the others too.
- A weight is the pair's guarantee in whole bits a second, rounded down, and at least 1. So two pairs
  that are guaranteed 0.99 and 1.99 bps grow alike.
- A member's whole share counts on a segment, however little its pairs there want. What they leave
  raises no other member's guarantee, and is shared out with the rest.
- A flow doesn't use up a pair's number. Replacing one may change its member and stations too, and it
  keeps its position. One that's stopped and added again comes last.
- A flow whose member has no share on any way between its stations is stranded, and not refused.
- Of several mistakes in a dial or a flow, a wrong token is reported first, then a bad name, a bad
  want, an unknown station, the same station twice, and last a lack of room.
- Every pairing and hang-up shares out all the rates at once, and no stream moves meanwhile. As
  measured on the largest map, 500 pairs on routes of 1,000 segments hold other streams for 4 s when
  they hang up together, and a shutdown takes 5 s. With 500 flows on such routes too, those
  are 16 s and 20 s, and each `flow` or `stop` holds streams for 0.3 s. On the Pacific map the
  hold-up from 500 hang-ups is about 0.1 s, or 0.2 s with 500 flows.
- An idle pair keeps its rate. Rates depend on who is paired, and not on who is sending.
- Bytes that are already on a segment when it's cut still arrive, on their old schedule. A byte
  takes the delay of the route that the pair had when its last bit left.
- Bytes that a caller sends while it waits are kept for its partner. If it closes its sending side
  before it's paired, it has hung up: its bytes go to nobody, and it's sent `error you closed before
  a partner came` and a close. If those bytes fill the system's buffer, TCP hides its hang-up, and
  it's still paired with the next caller, who is reset if it has gone.
- A caller who is waiting when the relay shuts down is sent `error the relay is shutting down` and a
  close. So is one whose dial is read during the shutdown.
- Once a caller is paired, its close crosses the cable after its last byte, and the other direction
  stays open. The pair is listed, and keeps its rate, until both directions have ended and each
  caller's system has taken all that came before its partner's close. A close that the relay has read
  arrives as a close, even if the partner's bytes then find the caller gone.
- A stream that ends any other way ends in a reset, so that it can't look complete. That includes a
  shutdown of the relay.
- If a caller's connection breaks, the bytes that the relay was already carrying for it go on to the
  partner before the reset. Those that it hadn't yet queued for the cable may be lost. The pair stays
  until they've been written, however slowly the partner reads. While the partner is behind, what it
  sends is discarded, so that it isn't kept from reading.
- A reset waits until the caller has taken the bytes that were written to it, unless it takes none
  for 60 s, an operator drops its call or the relay shuts down. Meanwhile the caller keeps its place,
  but its pair has no rate.
- A caller whose reset is waiting like that isn't listed. A `drop` of its call resets it too, without
  counting it, but only if some pair or waiting caller on that call is listed.
- A dropped caller's place is free by the time that the operator has the reply.
- A drop can't take back a close that has already reached a caller. That caller has the whole of its
  partner's stream, and only notices the reset if it sends more.
- A pair is reset if it has had something to send and no route for 15 minutes, whether or not its
  callers are reading. Bytes that have crossed, and only wait to be read, don't count. A pair that's
  only idle is never dropped.
- Rates are whole bits a second. On an absurdly crowded segment one may be 0, and that pair waits as
  a stranded one does. But while the relay has any flow, that wait doesn't count toward the 15
  minutes, since a flow may be its cause.
- Bytes cross in packets of up to 10 ms at the pair's rate. At most 4 MiB is on its way in each
  direction. A pair's ceiling is those 4 MiB, in bits, divided by its route's one-way delay, and
  rounded down to whole bits a second. It changes no rate or limit, and no other pair gets the
  difference.
- `from` in a report is the station of the caller who dialed first.
- A new map starts with nothing cut. Callers at a station that it lacks are dropped with their
  partners, and all other pairs are rerouted.
- Cutting a segment that's cut, or repairing one that isn't, is no error.
- A map may give shares to members who have no token. In a map or a command, `#` starts a comment.
- A name is 1 to 64 letters, digits, hyphens, underscores or dots, and its case matters.
- A map has at most 1,000 stations and 2,000 segments. A segment has 1 to 40,000 km, 1 kbps to
  1,000 Tbps, and 1 to 64 owners with shares of 1 to 1,000,000.
- There are at most 32 operators, 500 flows, and 500 callers for one member. The relay has 1,000
  places for callers, or fewer with under 10 GiB of memory or about 1,460 file descriptors.
- A relay that's short of file descriptors doesn't give up places to protect the kept ones. With a
  hard limit under about 1,460 it has just one connection for each place, so connections that haven't
  been let in can crowd a member out for a few seconds at a time. And under about 1,900, the
  listener's own limit on one Internet address can refuse a dial that has a place, once three
  quarters of the connections are open. Raising `ulimit -Hn` ends both.
- 20 places are kept for each member in MEMBERS, however many tokens it has. If that's more than half
  of the places, half are divided evenly instead, rounding down. A member's callers fill its kept
  places first, and the rest go to whoever dials first. Nobody is dropped to make room.
- An operator's last line is unfinished if it lacks its newline, even if it's only spaces or a comment.
  A map with no `end` gets that error in place of one about its lines. An unfinished `login` or `dial`
  gets a close and no reply.
- A first line has at most 512 bytes, and an operator's later lines 8,192.
- The relay doesn't start if a member and an operator have the same token.
