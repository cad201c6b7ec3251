// Times an index with distances, for the country of two million corners in ticket.stet.

import nearest_pharmacy { Index }
import random
import ./country { Country }

const lookup_count = 5_000_000
const walking_speed = 80

fn main() {
  bytes = build_and_save(Country.realistic(1414, 20_000, shuffled: 16_384))

  start = Clock.monotonic()
  index = Index.from_bytes(bytes)
  Console.print("load     {Clock.monotonic() - start}")

  time_lookups(
    "plain  ",
    index,
    (corner, minute) => index.nearest_open(corner, minute)?.number else 0,
  )
  time_lookups("soonest", index, (corner, minute) => {
    trip = index.soonest_trip(corner, minute, walking_speed) else return 0
    trip.number + trip.served + (trip.closes else 0)
  })

  time_lookups("choices", index, (corner, minute) => {
    index.trip_choices(corner, minute, walking_speed).sum(trip => trip.number + trip.served)
  })

  time_lookups("limited", index, (corner, minute) => {
    index.trip_choices_with_limit(corner, minute, walking_speed, longest_wait: 60)
      .sum(trip => trip.number + trip.served)
  })
}

fn build_and_save(country: Country) -> List<u8> {
  start = Clock.monotonic()
  bytes = country.index(with_distances: true).to_bytes()
  Console.print("build    {Clock.monotonic() - start}, for {bytes.size.with_commas()} bytes")
  bytes
}

fn time_lookups<E>(name: Str, index: Index, look_up: fn(u32, Int) -> Int fails E) fails E {
  var rng = random.new(2), checksum = 0
  start = Clock.monotonic()
  for _ in 0..lookup_count {
    checksum += look_up(u32(rng.below(index.corner_count())), rng.below(10_080))
  }

  nanoseconds = (Clock.monotonic() - start).micros() * 1000 / lookup_count
  Console.print("{name}  {nanoseconds} ns, with checksum {checksum}")
}
