# Notes

## Open questions about the spec
None.

## Rules that must always hold
These take every week to be the same, on one clock, with no clock changes, holidays or time zones.
README.md has to say so.

1. The plain lookup never sends me to a pharmacy that's closed, and no lookup sends me to one that no
   road takes me to.
2. No open pharmacy is closer by road than the one that the plain lookup sends me to. If two are
   equally close, I get the one with the lower number.
3. I'm told that nothing is open only if nothing that I can reach is open.
4. The closing time is when the door really shuts, even if that's past midnight or the week's end.
5. A corner's list has only pharmacies that are its plain lookup's answer at some minute, and a list,
   or the beginning of one, is stored only once.
6. A damaged index is refused, and never crashes the app.
7. A day's hours that are accepted are open from their opening time until their closing time next
   comes, and at no other minute of the week.
8. A day written as 00:00 to 00:00 is always refused, so it never sends anyone anywhere.
9. At the minute when a trip says that I'll be served, I can have got there at my speed, and the
   pharmacy is open.
10. No pharmacy on the map could serve me sooner than the soonest trip does. A tie goes to the shorter
    distance, and then to the lower number. There's no trip only if no road leads to a pharmacy that's
    ever open.
11. The distance that I'm told is the true shortest one by road.
12. My first choice is the soonest trip, and each later one is the soonest among the pharmacies that
    are strictly closer than the one before it, until there are none. A limit on waiting leaves out
    just the later ones that wait longer. The soonest trip stays, however long it waits.
13. A choice whose wait is within my limit is never left out.
14. Every choice that I'm shown with a limit is one that I'd be shown without it, with the same
    details and in the same order.
15. Hours that I give as plain numbers are accepted or refused, and never stop my program.

## Other rules
- Roads may be one-way, and distance runs from the corner to the pharmacy.
- The plain lookup offers a pharmacy that's open at that minute, and a trip one that's open when I'm
  served, however soon it closes. There's no margin before closing.
- If a trip can be refused for several reasons, the corner comes first, then the speed, then the
  lack of distances, and last a limit on waiting that's below 0.
- An index comes only from the app's own publisher. So it has no signature, the format's first
  version still loads, and README.md has to keep its warning about forged bytes.
- A pharmacy is open at its opening minute, and closed at its closing minute.
- Hours that overlap or touch count as one stretch, so closing at midnight and opening at that same
  midnight isn't a closing.
- A pharmacy with no hours is accepted, and is never an answer.
- A road may have no length, join a corner to itself, or run beside another between the same corners.
- Several pharmacies may stand at one corner, but no two may have the same number.
- The same map and pharmacies give the same bytes, in whatever order they're listed.
- An index is saved in version 2 of the format, or in version 4 if it has distances. A program from
  before a version refuses it. There's no version 3.
- Corners and road lengths are 32-bit numbers. A build panics if there are more than about four
  billion pharmacies, zones of the tree, or different beginnings among the lists that begin with any
  one pharmacy. Loading refuses such an index as malformed.
