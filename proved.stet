// What the package's calls do together, from a map to what an app is told.

import ./index
import ./nearest_pharmacy { Corner, Index, Minute, OpenPharmacy, Pharmacy, Road }
import ./promises { Town, is_open_until }
import ./routes { Route, has_route }
import ./week

// What an app loads is the very index that was saved.
pub fn save_and_load(index: Index) -> Index {
  claim succeeds and result == index

  Index.from_bytes(index.to_bytes())
}

// An index is built, saved, loaded and asked.
pub fn build_and_look_up(
  corner_count: u32,
  roads: [Road],
  pharmacies: [Pharmacy],
  corner: Corner,
  now: Minute,
) -> OpenPharmacy? {
  claim if fails {
    corner >= corner_count or not index.is_valid_input(corner_count, roads, pharmacies)
  }

  // The answer is the nearest open pharmacy, or none if no route leads to one that's open.
  claim if succeeds { Town { roads, pharmacies }.has_answer(corner, now, result) }

  // Nobody is sent where no road leads, or to a closed pharmacy, or finds it shut before the
  // closing time that they were given.
  claim if succeeds and result is some(open) {
    any pharmacy in pharmacies {
      pharmacy.number == open.number
        and is_open_until(pharmacy, now, open.closes)
        and any route: Route { has_route(roads, corner, pharmacy.corner, route) }
    }
  }

  // Nobody is told that nothing is open at the door of a pharmacy that is.
  claim if succeeds and result is none {
    every pharmacy in pharmacies {
      pharmacy.corner != corner or not week.is_open(pharmacy.hours, now)
    }
  } by {
    prove has_route(roads, corner, corner, Route { road_count: 0, length: 0 })
  }

  save_and_load(Index.build(corner_count, roads, pharmacies)).nearest_open(corner, now)
}

// A corner keeps just the pharmacies that are its answer at some minute, each once, nearest first.
pub fn build_and_list(
  corner_count: u32,
  roads: [Road],
  pharmacies: [Pharmacy],
  corner: Corner,
) -> List<Int> {
  claim if fails {
    corner >= corner_count or not index.is_valid_input(corner_count, roads, pharmacies)
  }

  claim if succeeds { Town { roads, pharmacies }.has_list(corner, result) }

  save_and_load(Index.build(corner_count, roads, pharmacies)).short_list(corner)
}
