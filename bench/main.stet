// Times the package on a made-up country.

import nearest_pharmacy { Index }
import random
import ./country { Country, Hours }

const lookup_count = 5_000_000
const trip_count = 1_000_000

fn parse_country(args: [Setting]) -> Country? {
  [side, pharmacy_count, hours] = args else return none
  width = try u16.of(try side.to_int())
  if width == 0 { return none }
  Country(width, try Size.of(try pharmacy_count.to_int()), try Hours.from_name(hours))
}

fn main() -> u8 {
  var args = Env.args()
  with_distances = args.last() == "distances"
  if with_distances { _ = args.pop() }
  country = parse_country(args) else {
    Log.line("usage: bench CORNERS_PER_SIDE PHARMACIES usual|erratic|staggered [distances]")
    return 2
  }

  var start = Clock.monotonic()
  bytes = country.index(with_distances).to_bytes()
  Console.print("build   {Clock.monotonic() - start}, for {bytes.size.with_commas()} bytes")

  start = Clock.monotonic()
  index = Index.from_bytes(bytes)
  Console.print("load    {Clock.monotonic() - start}")

  var rng = random.new(2), checksum = 0
  start = Clock.monotonic()
  for _ in 0..lookup_count {
    open = index.nearest_open(u32(rng.below(index.corner_count())), rng.below(10_080)) else continue
    checksum += open.number + (open.closes else 0)
  }

  nanoseconds = (Clock.monotonic() - start).micros() * 1000 / lookup_count
  Console.print("lookup  {nanoseconds} ns, with checksum {checksum}")

  if with_distances {
    checksum = 0
    start = Clock.monotonic()
    for _ in 0..trip_count {
      corner = u32(rng.below(index.corner_count()))
      checksum += index.trip_choices(corner, rng.below(10_080), 80).sum(trip => trip.served)
    }

    trip_nanoseconds = (Clock.monotonic() - start).micros() * 1000 / trip_count
    Console.print("choices {trip_nanoseconds} ns, with checksum {checksum}")
  }

  var listed = 0
  for corner in 0..index.corner_count() { listed += index.short_list(u32(corner)).size }
  Console.print("lists   {(F64(listed) / F64(index.corner_count())).to_fixed(1)} long on average")
  0
}
