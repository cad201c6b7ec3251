// Times a whole load: a country's index is built, saved, loaded and asked 20 million times.

import nearest_pharmacy { Index }
import random
import ./country { Country }

fn main() {
  // An argument sets how many corners in a row are numbered at random.
  shuffled = Size.of((Env.args().first() else "").to_int() else 16_384) else panic("not a size")
  bytes = build_and_save(Country.realistic(1414, 20_000, shuffled))

  var start = Clock.monotonic()
  index = Index.from_bytes(bytes)
  Console.print("load     {Clock.monotonic() - start}")

  var rng = random.new(2), checksum = 0
  start = Clock.monotonic()
  for _ in 0..20_000_000 {
    open = index.nearest_open(u32(rng.below(index.corner_count())), rng.below(10_080)) else continue
    checksum += open.number + (open.closes else 0)
  }

  Console.print("lookups  {Clock.monotonic() - start}, with checksum {checksum}")
}

fn build_and_save(country: Country) -> List<u8> {
  var start = Clock.monotonic()
  index = country.index()
  Console.print("build    {Clock.monotonic() - start}")

  start = Clock.monotonic()
  bytes = index.to_bytes()
  Console.print("save     {Clock.monotonic() - start}, for {bytes.size.with_commas()} bytes")
  bytes
}
