// What a phone app would wrap the package in. It's a program of its own, which wrapper.sh builds.

import health/nearest_pharmacy { BadIndex, Corner, Day, Index, Minute, OpenPharmacy, Time }
import health/nearest_pharmacy { UnknownCorner }

pub type Finder { index: Index }

export fn Finder.load(bytes: [u8]) -> Finder fails BadIndex {
  Finder { index: Index.from_bytes(bytes) }
}

export fn minute_at(day: Day, time: Time) -> Minute {
  require time.hour < 24

  day.at(time)
}

export fn Finder.nearest_open(self, corner: Corner, minute: Minute) -> OpenPharmacy?
    fails UnknownCorner {
  @index.nearest_open(corner, minute)
}
