// What a phone app would wrap the package in. It's a program of its own, which wrapper.sh builds.
// It declares no type but the handle.

import health/nearest_pharmacy { Corner, Day, Index, Minute, OpenPharmacy, Opening, Pharmacy, Road }
import health/nearest_pharmacy { AmbiguousHours, BadIndex, BadInput, BadSpeed, BadTime }
import health/nearest_pharmacy { BadWaitLimit, NoDistances, Time, Trip, UnknownCorner }

pub type Finder { index: Index }

export fn Finder.build(
  corner_count: u32,
  roads: [Road],
  pharmacies: [Pharmacy],
  with_distances: Bool,
) -> Finder fails BadInput {
  Finder { index: Index.build(corner_count, roads, pharmacies, with_distances) }
}

export fn Finder.save(self) -> List<u8> { @index.to_bytes() }

export fn Finder.load(bytes: [u8]) -> Finder fails BadIndex {
  Finder { index: Index.from_bytes(bytes) }
}

export fn hours_on(day: Day, opens: Time, closes: Time) -> Opening fails AmbiguousHours {
  require opens.hour < 24

  Opening.on(day, opens, closes)
}

export fn hours_from_numbers(
  day: Day,
  opening_hour: Int,
  opening_minute: Int,
  closing_hour: Int,
  closing_minute: Int,
) -> Opening fails BadTime | AmbiguousHours {
  Opening.from_numbers(day, opening_hour, opening_minute, closing_hour, closing_minute)
}

export fn always_open() -> Opening { Opening.always() }

export fn minute_at(day: Day, time: Time) -> Minute {
  require time.hour < 24

  day.at(time)
}

export fn Finder.nearest_open(self, corner: Corner, minute: Minute) -> OpenPharmacy?
    fails UnknownCorner {
  @index.nearest_open(corner, minute)
}

export fn Finder.short_list(self, corner: Corner) -> List<Int> fails UnknownCorner {
  @index.short_list(corner)
}

export fn Finder.soonest_trip(self, corner: Corner, start: Minute, speed: Int) -> Trip?
    fails UnknownCorner | BadSpeed | NoDistances {
  @index.soonest_trip(corner, start, speed)
}

export fn Finder.trip_choices(self, corner: Corner, start: Minute, speed: Int) -> List<Trip>
    fails UnknownCorner | BadSpeed | NoDistances {
  @index.trip_choices(corner, start, speed)
}

export fn Finder.trip_choices_with_limit(
  self,
  corner: Corner,
  start: Minute,
  speed: Int,
  longest_wait: Int,
) -> List<Trip> fails UnknownCorner | BadSpeed | NoDistances | BadWaitLimit {
  @index.trip_choices_with_limit(corner, start, speed, longest_wait)
}
