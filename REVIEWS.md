# Reviews

## 2027-01-09, at 6a409d1
**No bug found.**

### What was tried
All of it was from a program that added the package with `stet add`.
- **About 3,400 drawn maps of up to 20,000 corners, and 250,000 questions,** against a separate model
  in Python: the plain lookup, short lists, trips, choices and limits. They had roads of no length
  and of 2^32 - 1, one-way roads, many ties, up to 700 pharmacies at three corners, hours around
  midnight and the week's end, the largest numbers and speeds, and limits at a wait and just under it.
- **The bytes of those maps.** They're the same with the input shuffled, and the same as 778e15a and
  633d5ba wrote. What f291ebe saved in version 1 loads as today's index. A separate reader found each
  list and each beginning stored once, in every plain index under 1 MB.
- **19 large maps, most with a million corners:** a line, a star, a one-way ring, lengths in tiny
  units, 20,000 pharmacies at one corner, and one at every corner. The slowest build took 30 s, with
  no length to any road. Eight builds at once, and a build on one core, gave the usual bytes.
- **Damage.** Every change of one byte to a small index was refused, with distances or without, and
  so was every cut, and the index twice over.
- The ticket's seven cases, the README's three samples, and its figures for trips on two million
  corners.

### For the owner to decide
Each of these is as README.md or NOTES.md says. The town is the one in TICKET.md, from corner 0 at
speed 80.
1. **A limit on waiting can still show a wait of days.** Without pharmacy 3, Tuesday 18:00 with a
   limit of 0 gives pharmacy 2, with a wait of 7,997 minutes. Monday 20:00 with a limit of 60 gives
   pharmacy 1, five minutes away, with a wait of 715, which is much like what the ticket complains of.
   In the whole town, Monday 07:10 with a limit of 0 gives only a wait of 7 minutes, though pharmacy 3
   needs none. The ticket's words would give an empty list each time. This is the open question in
   NOTES.md.
2. **One odd time panics, where other bad input fails.** A closing time of 26:00, as some lists write
   2 a.m., stopped the program, and so did a lookup at minute 10,080. A caller has to check first.
3. **A trip has no margin.** Monday 17:54 gives only pharmacy 1, served at 17:59 and closed at 18:00.
   Someone who's a minute late finds it shut, and wasn't shown pharmacy 2, which is open until 20:00.

Forged bytes are settled in NOTES.md, and are as it says. With its checksum redone, an index called a
closed pharmacy always open, and a forged 1 MB took 400 MB to load and save again.

### Two costs that README.md understates
- A corner number that isn't used takes about 130 bytes in a build with distances. The README's 70
  is right without them.
- The table's slowest hours aren't the worst. Take a million corners and 10,000 pharmacies, none open
  at night, each of which opens from 07:00 to 10:00 for 8 to 12 hours, at different minutes each day.
  That took 6.6 s and 73 MB, or 204 MB with distances, against the erratic rows' 27 MB and 49 MB.
