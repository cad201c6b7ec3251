// Times the package on a made-up country. Its index is built, saved, loaded, and then asked about
// random corners and minutes. README.md has the arguments and the checksum of each of its rows.

import nearest_pharmacy { Corner, Index, Minute }
import random { Rng }
import ./country { Country, Hours }

const walking_speed = 80

fn parse_country(args: [Setting]) -> Country? {
  [side_text, count_text, hours] = args else return none
  side = try u16.of(try side_text.to_int())
  pharmacy_count = try Size.of(try count_text.to_int())
  if side == 0 { return none }
  if hours == "realistic" {
    return Country.realistic(side, pharmacy_count, shuffled: 16_384)
  }

  Country(side, pharmacy_count, try Hours.from_name(hours))
}

fn main() -> u8 {
  var args = Env.args()
  with_distances = args.last() == "distances"
  if with_distances { _ = args.pop() }
  country = parse_country(args) else {
    Log.line("usage: bench SIDE PHARMACIES usual|realistic|erratic|staggered [distances]")
    return 2
  }

  index = ship(country, with_distances)
  if args.last() == "realistic" { ask_realistic(index) } else { ask_grid(index) }

  var listed = 0
  for corner in 0..index.corner_count() { listed += index.short_list(u32(corner)).size }
  Console.print("lists    {(F64(listed) / F64(index.corner_count())).to_fixed(1)} long on average")
  0
}

// Returns the country's index, as an app would load it.
fn ship(country: Country, with_distances: Bool) -> Index {
  var start = Clock.monotonic()
  bytes = country.index(with_distances).to_bytes()
  Console.print("build    {Clock.monotonic() - start}, for {bytes.size.with_commas()} bytes")

  start = Clock.monotonic()
  index = Index.from_bytes(bytes)
  Console.print("load     {Clock.monotonic() - start}")
  index
}

// A checksum depends on which questions are asked, and on what's added up. So leave these two sets
// as they are, or a run can't be compared with an earlier one.

fn ask_grid(index: Index) {
  var asker = Asker(index)
  asker.time("lookup", 5_000_000, (corner, minute) => look_up(index, corner, minute))
  if not index.has_distances() { return }
  asker.time("choices", 1_000_000, (corner, minute) => {
    index.trip_choices(corner, minute, walking_speed).sum(trip => trip.served)
  })
}

fn ask_realistic(index: Index) {
  if not index.has_distances() {
    Asker(index).time("lookup", 20_000_000, (corner, minute) => look_up(index, corner, minute))
    return
  }

  Asker(index).time("plain", 5_000_000, (corner, minute) => {
    index.nearest_open(corner, minute)?.number else 0
  })

  Asker(index).time("soonest", 5_000_000, (corner, minute) => {
    trip = index.soonest_trip(corner, minute, walking_speed) else return 0
    trip.number + trip.served + (trip.closes else 0)
  })

  Asker(index).time("choices", 5_000_000, (corner, minute) => {
    index.trip_choices(corner, minute, walking_speed).sum(trip => trip.number + trip.served)
  })

  Asker(index).time("limited", 5_000_000, (corner, minute) => {
    index.trip_choices_with_limit(corner, minute, walking_speed, longest_wait: 60)
      .sum(trip => trip.number + trip.served)
  })
}

inline fn look_up(index: Index, corner: Corner, minute: Minute) -> Int {
  open = index.nearest_open(corner, minute) else return 0
  open.number + (open.closes else 0)
}

// Draws corners and minutes. Each new one draws the same.
data Asker { corner_count: Size, rng: Rng }

fn Asker.new(index: Index) -> Asker {
  Asker { corner_count: index.corner_count(), rng: random.new(2) }
}

// Prints how long a call takes on average, and the sum of what it returns.
fn Asker.time<E>(edit self, name: Str, count: Int, call: fn(Corner, Minute) -> Int fails E)
    fails E {
  var checksum = 0
  start = Clock.monotonic()
  for _ in 0..count {
    checksum += call(u32(@rng.below(@corner_count)), @rng.below(10_080))
  }

  nanoseconds = (Clock.monotonic() - start).micros() * 1000 / count
  Console.print("{name.pad_end(8)} {nanoseconds} ns, with checksum {checksum}")
}
