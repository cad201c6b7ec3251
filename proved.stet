// What building an index and then looking something up in it do together.

import ./nearest_pharmacy { Corner, Index, Minute, OpenPharmacy, Pharmacy, Road }
import ./week { is_open, minutes_until }

// Nobody is sent to a closed pharmacy, or finds it shut before the closing time that they were
// given.
pub fn build_and_look_up(
  corner_count: u32,
  roads: [Road],
  pharmacies: [Pharmacy],
  corner: Corner,
  now: Minute,
) -> OpenPharmacy? {
  claim if succeeds and result is some(open) {
    any pharmacy in pharmacies {
      pharmacy.number == open.number and is_true_of(pharmacy, now, open.closes)
    }
  }

  Index.build(corner_count, roads, pharmacies).nearest_open(corner, now)
}

// Whether a pharmacy is open now, and is next closed at the closing time, or never if there's none.
spec fn is_true_of(pharmacy: Pharmacy, now: Minute, closing: Minute?) -> Bool {
  closes = closing else return every minute: Minute { is_open(pharmacy.hours, minute) }
  is_open(pharmacy.hours, now) and not is_open(pharmacy.hours, closes) and every minute: Minute {
    if minutes_until(now, minute) < minutes_until(now, closes) { is_open(pharmacy.hours, minute) }
  }
}

// What an app loads is the very index that was saved, so all that's proved of a new one holds
// there.
pub fn save_and_load(index: Index) -> Index {
  claim succeeds and result == index

  Index.from_bytes(index.to_bytes())
}
