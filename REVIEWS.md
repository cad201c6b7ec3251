# Reviews

## 2027-01-09, at 6a409d1
**No bug found.**

### What was tried
All of it was from a program that added the package with `stet add`.
- **About 3,400 drawn maps of up to 20,000 corners, and 250,000 questions,** against a separate model
  in Python: the plain lookup, short lists, trips, choices and limits. They had roads of no length
  and of 2^32 - 1, one-way roads, many ties, up to 700 pharmacies at three corners, hours around
  midnight and the week's end, the largest numbers and speeds, and limits at a wait and just under it.
- **The bytes of those maps.** They're the same with the input shuffled, and the same as 778e15a and
  633d5ba wrote. What f291ebe saved in version 1 loads as today's index. A separate reader found each
  list and each beginning stored once, in every plain index under 1 MB.
- **19 large maps, most with a million corners:** a line, a star, a one-way ring, lengths in tiny
  units, 20,000 pharmacies at one corner, and one at every corner. The slowest build took 30 s, with
  no length to any road. Eight builds at once, and a build on one core, gave the usual bytes.
- **Damage.** Every change of one byte to a small index was refused, with distances or without, and
  so was every cut, and the index twice over.
- The ticket's seven cases, the README's three samples, and its figures for trips on two million
  corners.

### For the owner to decide
Each of these is as README.md or NOTES.md says. The town is the one in TICKET.md, from corner 0 at
speed 80.
1. **A limit on waiting can still show a wait of days.** Without pharmacy 3, Tuesday 18:00 with a
   limit of 0 gives pharmacy 2, with a wait of 7,997 minutes. Monday 20:00 with a limit of 60 gives
   pharmacy 1, five minutes away, with a wait of 715, which is much like what the ticket complains of.
   In the whole town, Monday 07:10 with a limit of 0 gives only a wait of 7 minutes, though pharmacy 3
   needs none. The ticket's words would give an empty list each time. This is the open question in
   NOTES.md.
2. **One odd time panics, where other bad input fails.** A closing time of 26:00, as some lists write
   2 a.m., stopped the program, and so did a lookup at minute 10,080. A caller has to check first.
3. **A trip has no margin.** Monday 17:54 gives only pharmacy 1, served at 17:59 and closed at 18:00.
   Someone who's a minute late finds it shut, and wasn't shown pharmacy 2, which is open until 20:00.

Forged bytes are settled in NOTES.md, and are as it says. With its checksum redone, an index called a
closed pharmacy always open, and a forged 1 MB took 400 MB to load and save again.

### Two costs that README.md understates
- A corner number that isn't used takes about 130 bytes in a build with distances. The README's 70
  is right without them.
- The table's slowest hours aren't the worst. Take a million corners and 10,000 pharmacies, none open
  at night, each of which opens from 07:00 to 10:00 for 8 to 12 hours, at different minutes each day.
  That took 6.6 s and 73 MB, or 204 MB with distances, against the erratic rows' 27 MB and 49 MB.

## 2027-01-09, at 055b1f0
**No bug found.** This looked where the review above didn't, and its three questions still stand.

### What was tried
- **22 more maps, of up to two million corners or 500,000 pharmacies.** They had streets drawn as
  chains of points, ferries, each street as two one-way roads, islands, hubs, and a road between every
  pair. Lengths were in millimeters, kilometers or minutes. Hours followed the sunset, time zones or a
  rota, and one list had 10,080 pharmacies. The counts 65,535 and 65,536 were among them.
  - At eight corners of each, the short list, every minute's lookup and 20 trips, with a limit and
    without, matched a separate model in C++.
  - A separate reader found each list and each beginning stored once, with distances or without, in
    indexes of up to 230 MB and 204,006 zones.
  - The bytes were the same with the input shuffled, and a third of the roads listed twice.
  - What f291ebe saved in version 1 loaded as today's index for 21 of them. That old commit didn't
    build the last in 100 s, which today's does in 6.
- **Other builds of a caller.** On seven of those maps, a release, `--dev`, `--min`, `--no-avx512`,
  and 3 or 64 threads all gave the same bytes and answers.
- **Other hosts.** The tests pass with `--js` and `--wasm`. There, two maps gave the native bytes and
  answers, and the largest pharmacy numbers, speeds and limits worked. So did eight Python threads
  that shared an index. C libraries for Android and iOS build, but couldn't be run here.
- **A build that's interrupted.** One that's past its deadline still gives the whole index. One that's
  stopped by a limit on CPU or memory is reported, and the next build is right.
- A map with no corners, the demo, and the README's first table, whose sizes are right.

### For the owner to decide
1. **A trip doesn't know that the clocks change.** Take a pharmacy 4,000 m away that's open on
   Saturday from 20:00 to 03:00. Setting out on Sunday at 01:30 at speed 80 gives "served at 02:20".
   On the night when 02:00 becomes 03:00, I arrive at 03:20 and find it shut. The spec only has
   minutes of the week, but README.md says "local time" with no warning about this, or about holidays
   or a map that spans time zones.
2. **A map in a coarse unit has no walking speed.** In kilometers, the least speed is 60 km/h. With a
   pharmacy 4 km away that closes at 18:00, setting out at 17:50 at speed 1 gives "served at 17:54".
   README.md says that speeds are whole numbers, but also that any unit will do, and not to measure
   more finely than you need.

### Also noticed
- **An app in another language needs some types of its own.** An `export fn` can't take a `Time`,
  since `Hour` isn't `pub`. For Python it can't use `Road`, `Day`, `Minute` or `BadIndex` either, since
  they're declared in private modules. The compiler says so, and a wrapper with its own types works.
- **Hours that shift across the map make long lists.** On a million corners with 10,000 pharmacies,
  closing on Friday and opening on Saturday by the local sunset gave lists of up to 85. The build took
  10 to 18 s and 830 MB, or 2 GB with distances, against 1.2 s for the README's erratic row.
