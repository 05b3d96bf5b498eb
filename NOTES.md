# Notes

## Open questions
- **Should a weight keep its fraction of a bit?** Here a pair's weight is its guarantee rounded down
  to whole bits a second, and at least 1. So two pairs that are guaranteed 0.99 and 1.99 bps grow
  alike, where exact weights would give one twice as much, and could stop it at another segment. It
  matters only with very small guarantees. Exact weights would move those rates by more than rounding.
- **Should every member be sure of some places?** Here a member may have 500 callers, out of 1,000.
  So two members can fill the relay, and a third is told that it's full. On a machine with room for
  500 or fewer, one member can. Dividing the places among MEMBERS would prevent that, but would
  refuse a busy member while the others' places stood empty.
- **Should a pair be given more than it can carry?** Here it is, when the 4 MiB limit below holds it
  back. On a route of 40,000 km, a pair that's assigned 1 Gbps carries about 160 Mbps, and others on
  its segments don't get the rest. Capping its rate would free that, but no segment would be its limit.
- **How large a map has to keep good time?** Here every pairing and hang-up shares out all the rates
  again, and no stream moves meanwhile. With 500 pairs on routes of 1,000 segments, their hanging up
  together holds other streams for 4 s, and a shutdown takes 5 s. On the Pacific map the hold-up is
  under 0.1 s. Sharing out once for many hang-ups would shorten it, but leave capacity spare until then.
- **Has a waiting caller who closes its sending side hung up?** Here it has, so one that dials, sends
  a request and half-closes before its partner comes is dropped with no reply. Keeping it would also
  keep callers who have gone, since TCP shows the two alike.

## Rules that must always hold
1. The rates of the pairs on a segment never add up to more than its capacity.
2. My traffic is routed only over segments where I hold a share, and never over one that's cut.
3. Capacity is left spare only if nobody can use it: each pair with a route has as its limit a
   segment on that route whose rates add up to exactly its capacity.
4. My bytes arrive once each and in the order that I sent them, even when my route gets shorter.
5. My pair takes the shortest surviving route that I may use, and its bytes travel no faster than
   that route's delay and the pair's rate allow.
6. My pair always gets at least its part, by my shares, of the segment where that part is smallest,
   however many pairs other members open.
7. Only an operator changes the map, and only a caller of my own member is paired with me.
8. My pair's limit is the segment that held it back, and never one that other pairs filled
   afterwards.

## Other rules
- A share is both a right of way and a weight. A pair has one weight for its whole route, taken from
  the segment where its part is smallest. So a pair that is a minor owner on one busy segment counts
  as a minor one on the others too.
- An idle pair keeps its rate. Rates depend on who is paired, and not on who is sending.
- Bytes that are already on a segment when it's cut still arrive, on their old schedule. A byte
  takes the delay of the route that the pair had when its last bit left.
- A caller who closes its sending side before it's paired has hung up. Bytes that it sends while it
  waits are kept for its partner. If they fill the system's buffer, TCP hides its hang-up, and the
  next caller who is paired with it is reset.
- Once a caller is paired, its close crosses the cable after its last byte, and the other direction
  stays open. The pair keeps its rate until both directions have ended. A close that the relay has
  read arrives as a close, even if the partner's bytes then find the caller gone.
- A stream that ends any other way ends in a reset, so that it can't look complete. That includes a
  shutdown of the relay.
- If a caller's connection breaks, the bytes that the relay was already carrying for it go on to the
  partner before the reset. Those that it hadn't yet queued for the cable may be lost.
- A reset waits until the caller has taken the bytes that were written to it, unless it takes none
  for 60 s or the relay shuts down. Meanwhile the caller keeps its place, but its pair has no rate.
- A pair is reset if a caller's socket is full and takes nothing for 60 s while bytes wait for it.
  TCP shows reading in large steps, so that includes a caller who reads only 200 bytes a second.
- A pair is reset if it has had something to send and no route for 15 minutes. A pair that's only
  idle is never dropped.
- Rates are whole bits a second. On an absurdly crowded segment one may be 0, and that pair waits as
  a stranded one does.
- Bytes cross in packets of up to 10 ms at the pair's rate. At most 4 MiB is on its way in each
  direction, so a route of 9,000 km carries about 700 Mbps for one pair, whatever its rate.
- `from` in a report is the station of the caller who dialed first.
- A new map starts with nothing cut. Callers at a station that it lacks are dropped with their
  partners, and all other pairs are rerouted.
- Cutting a segment that's cut, or repairing one that isn't, is no error.
- A map may give shares to members who have no token. In a map or a command, `#` starts a comment.
- A name is 1 to 64 letters, digits, hyphens, underscores or dots, and its case matters.
- A map has at most 1,000 stations and 2,000 segments. A segment has 1 to 40,000 km, 1 kbps to
  1,000 Tbps, and 1 to 64 owners with shares of 1 to 1,000,000.
- There are at most 32 operators and 1,000 callers, and 500 callers for one member. With under 10 GiB
  of memory, fewer callers are let in.
- A first line has at most 512 bytes, and an operator's later lines 8,192.
- The relay doesn't start if a member and an operator have the same token.
