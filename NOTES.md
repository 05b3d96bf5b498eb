# Notes

## Open questions
- **What does a share buy?** The spec says that rates are fair, and that segments have ownership
  shares, but not how the two meet. Here a share is both a right of way and a weight: members
  who crowd a segment split it by their shares, however many pairs each opens. A pair has one
  weight for its whole route, taken from the segment where its part is smallest. So a pair that is
  a minor owner on one busy segment counts as a minor one on the others too.
- **Can an idle pair "use" capacity?** Here it can. Rates depend on who is paired, and not on who
  is sending, so a quiet pair keeps its rate.
- **What becomes of bytes that are on a segment when it's cut?** Here they still arrive, on their
  old schedule. A real network would lose them and send them again, which takes a little longer.
- **May callers of two members be paired?** Here they may not, since it wouldn't be clear whose
  shares the pair uses.

## Rules that must always hold
1. The rates of the pairs on a segment never add up to more than its capacity.
2. My traffic is routed only over segments where I hold a share, and never over one that's cut.
3. Capacity is left spare only if nobody can use it: each pair with a route is told of a segment on
   that route which is full.
4. My bytes arrive once each and in the order that I sent them, even when my route gets shorter.
5. My pair takes the shortest surviving route that I may use, and its bytes travel no faster than
   that route's delay and the pair's rate allow.
6. My pair always gets at least its part, by my shares, of the segment where that part is smallest,
   however many pairs other members open.
7. Only an operator changes the map, and only a caller of my own member is paired with me.
