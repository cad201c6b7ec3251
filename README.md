# nearest_pharmacy
This Stet package lets an app point someone to the nearest open pharmacy, even with no signal.

You build an index once, from a road map and the pharmacies' weekly opening hours, and ship its
bytes with your app. For any street corner and minute of the week, the app can then ask which open
pharmacy is closest by road, and when it closes. If you build the index with distances, the app can
also ask where someone who sets out now will be served soonest.

The app needs no map. Each corner keeps a short list of only the pharmacies that are its answer at
some minute, so the index of two million corners takes about 15 MB.

## Building an index and asking it
Add the package to your project with `stet add PATH_TO_THIS_FOLDER health/nearest_pharmacy`.

A map is a count of corners, which are numbered from 0, and a list of the roads between them. Give
the roads' lengths in meters. A road runs both ways unless it has `is_one_way: true`. Each pharmacy
has a number of your choice, a corner and its hours.

```stet
import health/nearest_pharmacy { Day, Index, Opening, Pharmacy, Road, Time }

fn main() {
  roads = [Road { from: 0, to: 1, length: 200 }, Road { from: 1, to: 2, length: 900 }]
  pharmacies = [
    Pharmacy { number: 7, corner: 1, hours: [Opening.on(:sunday, Time(22, 0), Time(2, 0))] },
    Pharmacy { number: 8, corner: 2, hours: [Opening.always()] },
  ]

  // Do this once, wherever the map is. This one has 3 corners.
  bytes = Index.build(3, roads, pharmacies).to_bytes()

  // Do this in the app, for someone who's at corner 0 on Monday at 01:30.
  index = Index.from_bytes(bytes)
  match index.nearest_open(0, Day.monday.at(Time(1, 30))) {
    none => Console.print("Nothing is open")
    some(open) => match open.closes {
      none => Console.print("Pharmacy {open.number} never closes")
      some(closes) => {
        // It may not close for days.
        day = Day.of(closes).name
        Console.print("Pharmacy {open.number} is open until {day} {Time.of(closes)}")
      }
    }
  }
}
```
Save that as main.stet, and `stet run main.stet` prints:

    Pharmacy 7 is open until monday 02:00

demo/main.stet has a larger town. Before you ship an app, read [Limits](#limits).

## What's proved
Stet's compiler proves each of the rules below for all inputs. They're about a week that's always
the same, on one clock. Any `Minute`, `Time` or `Opening` that you pass has to be in range. One that
isn't panics in your own code, before the call.

These hold for any map and pharmacies, at any corner and minute, for an index that's built, saved
and loaded, with or without distances. That a build finishes is only tested.
- **The answer is the closest open pharmacy by road,** and a tie goes to the lower number. A route
  leads to it, with one-way roads respected. You only get none if nothing within reach is open.
- **The closing time is exact.** The pharmacy is open right up to that minute, and closed then, even
  if its hours overlap, or run past midnight or the week's end. The time is only missing if the
  pharmacy is open all week.
- **A short list has just the pharmacies that are the corner's answer at some minute,** each once,
  nearest first.
- **An index can always be saved, and then loads as the very same index.**
- **A build fails just when a road or a pharmacy is off the map, or two pharmacies have one
  number.** It only panics to report that the index is too large (NOTES.md has the limits).

These also hold if the index has distances, at any speed.
- **At the minute when a trip says that you'll be served, you can have got there, and the pharmacy
  is open.** Its minutes of travel and of waiting add up to that minute, and its closing time is
  exact.
- **Its distance is the true shortest one by road,** and its travel time is that divided by the
  speed, rounded up.
- **No pharmacy on the map could serve you sooner than the soonest trip,** by any route. A tie goes
  to the shorter distance, and then to the lower number. There's no trip only if no road leads to a
  pharmacy that's ever open.
- **The first choice is the soonest trip.** Each later one is the soonest of those that are strictly
  closer than the one before, until there are no more.
- **A limit leaves out just the later choices that wait longer.** The first stays however long it
  waits, and so does any whose wait is within the limit. Every choice that's left is one that you'd
  get without the limit, with the same details and in the same order.

These hold for `Opening.on`, with any day, any opening time before 24:00, and any closing time.
- **Hours that it accepts are open from their opening time until their closing time next comes,**
  and at no other minute of the week.
- **It fails for 00:00 to 00:00, and for nothing else.** One opening only covers the whole of its
  day if it's written as 00:00 to 24:00.

These hold for `Opening.from_numbers`, with any day and any four Ints.
- **It never panics.** It accepts just the hours that `Opening.on` does, and gives the same stretch,
  which opens and closes at the very times that you gave.
- **It fails with `AmbiguousHours` for 00:00 to 00:00, and with `BadTime` for any other hours that
  it refuses.** Both have the day. A `BadTime` has the opening time if that's wrong, and otherwise
  the closing time.

These hold for any bytes, in any version of the format, even forged ones.
- **Loading can't panic or loop forever.** It only accepts bytes that have the right checksum, and
  that give each corner a list of pharmacies that the index knows.
- **`nearest_open` and `short_list` can't panic or loop forever,** and fail only for a corner that's
  off the map. `nearest_open` returns the first open pharmacy on the corner's list with its closing
  time, or none if all of them are closed.
- **The three trip calls can't panic or loop forever.** They fail just when the corner is off the
  map, the speed is below 1, the index has no distances, or a limit on waiting is below 0.

Those last rules don't make forged bytes tell the truth, so only load an index that you trust.

The compiler also checks that `nearest_open` never allocates. It does that for this package's own
build, and not for your program's, or for JavaScript.

The proofs are about the tuned code itself, and add no check of a build's result. They take Stet's
own libraries as given, including that a parallel loop has a plain loop's result. They say nothing
of time, or of running out of memory. claims/promises.stet and claims/routes.stet state the rules in
terms of your own roads and hours, and proved.stet claims them.

## What's only tested
- A build ends, and doesn't report a map as too large when it isn't. The largest that's tested has
  two million corners, and another has 70,000 pharmacies.
- Each list, and each beginning of one, is stored once.
- The same map and pharmacies give the same bytes in any order, and those bytes are the format that
  earlier releases wrote.
- An index in the format's first version loads with the lists that it was saved with.
- A flipped bit or a missing end is always noticed. The checksum catches accidents, and not someone
  who rewrites the file on purpose.
- A `BadInput` names the right road or pharmacy, and an `AmbiguousHours` from `Opening.on` names the
  right day.
- A refused trip has the right one of its failures, and a `BadWaitLimit` has the right limit.
- `Time` panics for anything later than 24:00, and `Opening.on` and `day.at` panic for 24:00 as an
  opening time or a lookup's.
- A wrapper can pass on every type but `Index`, and builds for Kotlin, Swift and Python. Only the
  Python library is run.
- Lookups mostly use the tables that speed them up, and a few very short or long roads don't hold a
  build to one core. Those only matter for speed.

The tests also compare the answers with a plain model that shares nothing with the claims, in case
those say the wrong thing.

## Limits
**Every week is the same, on one clock.** The index knows nothing of clock changes, holidays or time
zones, so a trip or a closing time can be wrong across them. Say that a pharmacy is 50 minutes away
and closes at 03:00. Setting out at 01:30, you're told that you'll be served at 02:20. On the night
when 02:00 becomes 03:00, you arrive at 03:20 and find it shut.

**All lengths have to be in one unit, so use meters.** A speed is a whole number of units per
minute, and the least is 1, so a coarse unit has no speed for walking. In kilometers the least is 60
km/h, and a walk of 4 km would be given as 4 minutes. In meters, a speed of 80 gives the true 50.

**Only load an index from a source that you trust.** With no map, loading can't tell whether the
lists, hours and distances are true, so forged bytes can send someone to a closed pharmacy. They can
also take some 400 times their own size to load.

**Every corner number costs memory.** A build takes some 70 bytes even for a number that isn't used,
or some 130 with distances, so renumber a map whose ids have large gaps. A pharmacy in the middle of
a block needs a corner of its own.

**The hours decide what an index costs.** Hours that differ by a few minutes everywhere can make a
build some thirty times as slow, and the index nine times as large, or worse.
[Speed and size](#speed-and-size) has the figures.

**A minute that's out of range panics.** A `Minute` runs from 0, on Monday at 00:00, to 10,079, in
local time. Check one from outside your program with `Minute.of(n)`.

## The calls
- `Index.build(corner_count, roads, pharmacies)` works out an index. It fails with `BadInput` if a
  road or a pharmacy is off the map, or if two pharmacies have one number.
- `index.to_bytes()` saves it, and `Index.from_bytes(bytes)` loads it. Loading fails with `BadIndex`
  if the bytes are damaged.
- `index.nearest_open(corner, minute)` returns the closest open pharmacy by road and its closing
  time, or none if nothing within reach is open. A tie goes to the lower number.
- `index.short_list(corner)` returns the numbers of the pharmacies that the corner keeps, nearest
  first. Both it and `nearest_open` fail with `UnknownCorner` for a corner that's off the map.
- `day.at(time)` returns a minute of the week, and `Day.of(minute)` and `Time.of(minute)` take one
  apart.

The next two sections have the calls for [trips](#planning-trips) and for
[opening hours](#writing-opening-hours).

## Planning trips
The nearest open pharmacy may close before you get there, and a closer one may be about to open. To
allow for that, build the index with `with_distances: true`. Its short lists and `nearest_open` stay
the same, and `index.has_distances()` says which kind an index is. It then answers three more calls.

- `index.soonest_trip(corner, minute, speed)` returns the `Trip` on which you're served soonest if
  you set out at that minute, or none if no road leads to a pharmacy that's ever open. A tie goes to
  the shorter distance, and then to the lower number.
- `index.trip_choices(corner, minute, speed)` returns a list of the soonest trip, and then in turn
  the soonest to a pharmacy that's strictly closer than the one before.
- `index.trip_choices_with_limit(corner, minute, speed, longest_wait)` returns those choices,
  without the later ones that wait for more than `longest_wait` minutes.

```stet
import health/nearest_pharmacy { Day, Index, Opening, Pharmacy, Road, Time }

fn main() {
  roads = [Road { from: 0, to: 1, length: 400 }, Road { from: 0, to: 2, length: 4000 }]
  pharmacies = [
    Pharmacy { number: 1, corner: 1, hours: [Opening.on(:monday, Time(8, 0), Time(18, 0))] },
    Pharmacy { number: 3, corner: 2, hours: [Opening.always()] },
  ]

  bytes = Index.build(3, roads, pharmacies, with_distances: true).to_bytes()

  // In the app, for someone who walks 80 m a minute:
  index = Index.from_bytes(bytes)
  for trip in index.trip_choices(0, Day.monday.at(Time(7, 9)), speed: 80) {
    way = "{trip.distance} m, walk {trip.travel_minutes} min, wait {trip.wait_minutes} min"
    served = "{Day.of(trip.served).name} {Time.of(trip.served)}"
    Console.print("Pharmacy {trip.number}: {way}, served {served}")
  }
}
```
`soonest_trip` would return the first of the two trips that this prints:

    Pharmacy 3: 4000 m, walk 50 min, wait 0 min, served monday 07:59
    Pharmacy 1: 400 m, walk 5 min, wait 46 min, served monday 08:00

- `travel_minutes` is the distance divided by the speed, rounded up. Both it and `distance` are a
  `u64`.
- You're served at the first minute, on arrival or later, at which the pharmacy is open. Arriving at
  its closing minute is too late. So a trip may name a pharmacy that's closed now, and wait for
  days.
- `served` is a minute of the week, and a trip may take more than a week. `closes` is when the
  pharmacy next closes after that, or none if it never does.
- A limit on waiting counts only the minutes of waiting, and allows a wait that's exactly the limit.
  In the town above, a limit of 45 leaves only pharmacy 3, and one of 46 leaves both. The choices
  that remain are unchanged and in the same order, and nothing is added.
- **The soonest trip stays even if it waits longer than the limit,** so the list is empty only if no
  pharmacy could ever serve you. Check the first choice's `wait_minutes` if you want to say that
  it's over the limit.
- All three calls fail with `UnknownCorner` for a corner that's off the map, with `BadSpeed` for a
  speed below 1, and with `NoDistances` if the index was built without them. Only the third can also
  fail with `BadWaitLimit`, for a limit below 0, and that failure has the `limit`.

## Writing opening hours
`Opening.on(day, opens, closes)` is open from `opens` on that day until `closes` next comes.

- **For a whole day, write 00:00 to 24:00. Leave a closed day out.**
- 00:00 to 00:00 can mean either, so it fails with `AmbiguousHours`, which you can catch, and which
  has the `day`. Any other equal times, such as a duty from 08:00 to 08:00, last 24 hours.
- `Time(24, 0)` is the midnight that ends the day, so 08:00 to 24:00 is the same as 08:00 to 00:00.
  A lookup reports that closing as 00:00 on the next day.
- 24:00 is only a closing time. It panics as an opening time or in `day.at`, and a later time panics
  anywhere.
- A closing time of 23:59 is taken at its word, so the pharmacy is closed for the day's last minute.
- For a longer stretch, write `Opening { opens, minutes }`, which panics unless `minutes` is from 1
  to 10,080.

**For hours from a list, or from anywhere else outside your program, use `Opening.from_numbers`.**
It takes a day and any four Ints: the opening hour and minute, and the closing hour and minute. It
never panics.

```stet
import health/nearest_pharmacy { AmbiguousHours, BadTime, Day, Opening }

fn main() {
  for (day, opens, closes) in [(Day.monday, 20, 26), (Day.monday, 20, 2), (Day.sunday, 0, 0)] {
    opening = Opening.from_numbers(day, opens, 0, closes, 0) catch e {
      match e {
        BadTime(bad) => Console.print("Bad time on {bad.day.name}: {bad.hour} h {bad.minute} min")
        AmbiguousHours(unclear) => Console.print("Open or closed on {unclear.day.name}?")
      }

      continue
    }

    Console.print("Opens at minute {opening.opens}, for {opening.minutes} minutes")
  }
}
```
This prints:

    Bad time on monday: 26 h 0 min
    Opens at minute 1200, for 360 minutes
    Open or closed on sunday?

- It gives the same stretch as `Opening.on`, and fails with `AmbiguousHours` for 00:00 to 00:00.
- Where `Opening.on` or `Time` would panic, it fails with `BadTime`, which has the `day`, and the
  `hour` and `minute` that are wrong. If both times are wrong, it has the opening one.
- It doesn't guess, so 26:00 isn't read as 02:00, and 24:00 is refused as an opening time.

## Using it from a phone app
Write a thin wrapper that exports the calls that your app needs. It can take, return and fail with
the package's own types, so it declares no copies of them.

**The one exception is `Index`.** Stet doesn't let an export take or return another package's type
that has private fields. So keep it in a private field of your own type, which the app gets as a
handle.

```stet file=pharmacies.stet
import health/nearest_pharmacy { BadIndex, Corner, Day, Index, Minute, OpenPharmacy, Time }
import health/nearest_pharmacy { UnknownCorner }

pub type Finder { index: Index }

export fn Finder.load(bytes: [u8]) -> Finder fails BadIndex {
  Finder { index: Index.from_bytes(bytes) }
}

export fn minute_at(day: Day, time: Time) -> Minute {
  require time.hour < 24

  day.at(time)
}

export fn Finder.nearest_open(self, corner: Corner, minute: Minute) -> OpenPharmacy?
    fails UnknownCorner {
  @index.nearest_open(corner, minute)
}
```
Build it for Android, the iPhone or Python, and write `release` in place of `build` to ship it:

    stet build --lib kotlin pharmacies.stet -o dist/kotlin
    stet build --lib swift pharmacies.stet -o dist/swift
    stet build --lib python pharmacies.stet -o dist/python

- An export has to list its failures, and the app catches each as an error of its own language.
- A `Minute` or a `Time` that's out of range is rejected as an invalid argument, which the app can
  catch too. The `require` does the same for 24:00.
- The app only gets the functions that you export, and not the types' own methods.
  test/wrapper/finder.stet also builds and saves an index, makes hours and plans trips.

## Speed and size
These figures are for made-up grids, on four cores of a shared server. A build uses every core. A
lookup is for a random corner and minute, and doesn't allocate. It mostly waits for memory, so it
took up to three times as long while the server was busy. Peak memory includes the caller's own map.

| Corners | Pharmacies | Hours | Build | Peak memory | Saved | Load | Lookup |
|-:|-:|-|-:|-:|-:|-:|-:|
| 10,000 | 100 | usual | 7 ms | 4 MB | 67 KB | 0.1 ms | 25 ns |
| 1,000,000 | 10,000 | usual | 0.27 s | 130 MB | 7 MB | 12 ms | 70 ns |
| 2,000,000 | 20,000 | realistic | 0.6 s | 240 MB | 15 MB | 25 ms | 110 ns |
| 9,000,000 | 60,000 | usual | 2.9 s | 1.1 GB | 68 MB | 100 ms | 180 ns |
| 1,000,000 | 10,000 | erratic | 1.2 s | 810 MB | 27 MB | 45 ms | 160 ns |
| 1,000,000 | 10,000 | staggered | 8 s | 1.3 GB | 64 MB | 130 ms | 570 ns |

Usual hours change on the quarter hour, realistic ones every five minutes, and erratic ones at any
minute. With staggered hours, nothing is open at night, and each pharmacy opens between 07:00 and
10:00 for 8 to 12 hours, at different minutes each day.

- **Long lists are what make a build slow and large.** A pharmacy stays on a list if it's open for
  even one minute when all the closer ones are shut. So lists grow when hours differ by a few
  minutes, from one pharmacy to the next and from day to day, and no pharmacy nearby is always open.
  Hours that follow the sunset across a map do that too.
- A list averages 10 pharmacies with usual hours, 16 with erratic ones and 66 with staggered ones.
  That 66 falls to 34 on the quarter hour, to 28 if one pharmacy in 100 never closes, and to 13 if
  each keeps the same hours every day.
- The staggered rows aren't an upper limit. Another such map and machine took 11 s and saved 69 MB,
  or 15 s and 198 MB with distances. So measure with your own hours.
- On one core, the build in the third row takes 2 s.
- Roads of no length, and those that are far shorter or longer than the rest, are followed on one
  core. A build takes about five times as long if a tenth of the roads are such, and up to twenty
  times as long if half are.
- A loaded index also has tables that speed up lookups, which take 6 MB in the third row.
- Bytes in the format's first version still load, but are packed anew each time, which takes 0.4 s
  in the third row. Save them again to avoid that.

These are the figures for the same maps with distances.

| Corners | Pharmacies | Hours | Build | Peak memory | Saved | Load | Soonest trip or choices |
|-:|-:|-|-:|-:|-:|-:|-:|
| 2,000,000 | 20,000 | realistic | 1.6 s | 680 MB | 49 MB | 27 ms | 600 ns |
| 9,000,000 | 60,000 | usual | 7.6 s | 3.2 GB | 220 MB | 100 ms | 800 ns |
| 1,000,000 | 10,000 | erratic | 1.8 s | 1.1 GB | 49 MB | 35 ms | 1,100 ns |
| 1,000,000 | 10,000 | staggered | 10 s | 2.7 GB | 190 MB | 200 ms | 2,100 ns |

- A corner keeps the distance of each pharmacy on its list, as the gaps between them. In the first
  row that's some 12 bits for each of 11 pharmacies, with roads of 40 to 300 units. Each halving of
  the unit adds only a bit, so don't give up meters to save space.
- The distances stay packed when they're loaded, so they take about as much memory as they do space.
- The trip calls allocate a few short lists. `nearest_open` doesn't read the distances.
- In the first row, the choices take the same time with a limit on waiting as without one.

To repeat a row, build the benchmark with `stet build bench/main.stet -o tmp/bench`, and run
`tmp/bench` with the row's arguments. Its times will vary, but its size and checksum should be
these.

| Arguments | Bytes | Checksum of the lookups, or of the choices |
|-|-:|-:|
| `100 100 usual` | 67,003 | 21235917481 |
| `1000 10000 usual` | 7,294,766 | 42552036794 |
| `1414 20000 realistic` | 14,998,981 | 284617350095 |
| `3000 60000 usual` | 68,234,686 | 167445727159 |
| `1000 10000 erratic` | 26,633,255 | 49953431235 |
| `1000 10000 staggered` | 63,919,589 | 32453385853 |
| `1414 20000 realistic distances` | 49,262,131 | 170448300985 |
| `3000 60000 usual distances` | 220,200,908 | 10433737072 |
| `1000 10000 erratic distances` | 48,982,250 | 12238548038 |
| `1000 10000 staggered distances` | 189,612,827 | 14989011327 |
