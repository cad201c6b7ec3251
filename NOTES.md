# Notes

## Rules that must always hold
These take every week to be the same, on one clock, with no clock changes, holidays or time zones.
README.md has to say so.

1. I'm never sent to a locked door, or where no road takes me. The plain lookup's pharmacy is open
   at that minute. When a trip says that I'll be served, I can have got there at my speed, and the
   pharmacy is open.
2. The plain lookup sends me to the closest open pharmacy by road, and to the lower number if two
   are equally close. I'm told that nothing is open only if nothing that I can reach is open.
3. No pharmacy on the map could serve me sooner than the soonest trip does. A tie goes to the
   shorter distance, and then to the lower number. There's no trip only if no road leads to a
   pharmacy that's ever open.
4. My first choice is the soonest trip, and each later one is the soonest among the pharmacies that
   are strictly closer than the one before it, until there are none. A limit on waiting leaves out
   just the later ones that wait longer, and never the first. The rest keep their details and their
   order, and nothing is added.
5. A closing time is when the door really shuts, even if that's past midnight or the week's end, and
   a distance is the true shortest one by road.
6. A day's hours are either refused, or open from their opening time until their closing time next
   comes and at no other minute of the week. 00:00 to 00:00 is always refused, and hours that I give
   as plain numbers never stop my program.
7. A corner's list has only pharmacies that are its plain lookup's answer at some minute, and a
   list, or the beginning of one, is stored only once.
8. A damaged index is refused, and never crashes the app.

## Other rules
- Distance runs from the corner to the pharmacy, which matters where roads are one-way.
- A road may have no length, join a corner to itself, or run beside another between the same
  corners.
- Several pharmacies may stand at one corner. One with no hours is accepted, and is never an answer.
- A pharmacy is open at its opening minute, and closed at its closing minute. There's no margin
  before closing, so the plain lookup and a trip may both offer one that closes a minute later.
- Hours that overlap or touch count as one stretch, so closing at midnight and opening at that same
  midnight isn't a closing.
- If a build can be refused for several reasons, it names the first road that's off the map, or else
  the lowest number whose pharmacy is off the map or repeated. For a trip, the corner comes first,
  then the speed, then the lack of distances, and last a limit on waiting that's below 0.
- An index comes only from the app's own publisher. So it has no signature, and README.md has to
  keep its warning about forged bytes.
- An index is saved in version 2 of the format, or in version 4 if it has distances. A program from
  before a version refuses it. There's no version 3.
- Corners and road lengths are 32-bit numbers. A build panics if there are more than about four
  billion pharmacies, zones of the tree, or different beginnings among the lists that begin with any
  one pharmacy. Loading refuses such an index as malformed.
