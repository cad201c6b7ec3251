# Notes

## Open questions about the spec
- **Are roads one-way?** The spec doesn't say. A road may be either, and distance is measured from
  the corner to the pharmacy, which is the way that the person travels.
- **Should a pharmacy that closes in a minute be offered?** The spec asks for the closest that's open
  at that minute, so it is, however far away. The app gets the closing time, and can warn.
- **Can an index come from someone who isn't trusted?** Here it can't. Whoever rewrites the file and
  its checksum can give any answers, or use up the app's memory: a forged 7 MB index in the format's
  first version took 2.7 GB to load, and the worst that was tried in the second took 75 times its
  size. A signature that the app checks first would stop both. Refusing the first version would only
  lessen the memory.

## Rules that must always hold
1. I'm never sent to a pharmacy that's closed, or that no road takes me to.
2. No open pharmacy is closer by road than the one that I'm sent to. If two are equally close, I get
   the one with the lower number.
3. I'm told that nothing is open only if nothing that I can reach is open.
4. The closing time is when the door really shuts, even if that's past midnight or the week's end.
5. A corner's list has only pharmacies that are its answer at some minute, and a list, or the
   beginning of one, is stored only once.
6. A damaged index is refused, and never crashes the app.
7. A day's hours that are accepted are open from their opening time until their closing time next
   comes, and at no other minute of the week.
8. A day written as 00:00 to 00:00 is always refused, so it never sends anyone anywhere.

## Other rules
- A pharmacy is open at its opening minute, and closed at its closing minute.
- Hours that overlap or touch count as one stretch, so closing at midnight and opening at that same
  midnight isn't a closing.
- A pharmacy with no hours is accepted, and is never an answer.
- A road may have no length, join a corner to itself, or run beside another between the same corners.
- Several pharmacies may stand at one corner, but no two may have the same number.
- The same map and pharmacies give the same bytes, in whatever order they're listed.
- An index is saved in version 2 of the format, which a program from before that version refuses.
- Corners and road lengths are 32-bit numbers. A build panics if there are more than about four
  billion pharmacies, zones of the tree, or different beginnings among the lists that begin with any
  one pharmacy. Loading refuses such an index as malformed.
