// What the package's calls do together, from a map to what an app is told.

import ./claims/promises { Chance, Outing, Town, is_open_until }
import ./claims/routes { Route, has_route }
import ./index
import ./nearest_pharmacy { Corner, Index, Minute, OpenPharmacy, Pharmacy, Road, Trip }
import ./week

// What an app loads is the very index that was saved.
pub fn save_and_load(index: Index) -> Index {
  claim succeeds and result == index

  Index.from_bytes(index.to_bytes())
}

// An index is built, saved, loaded and asked.
pub fn build_and_look_up(
  corner_count: u32,
  roads: [Road],
  pharmacies: [Pharmacy],
  corner: Corner,
  now: Minute,
  with_distances: Bool = false,
) -> OpenPharmacy? {
  claim if fails {
    corner >= corner_count or not index.is_valid_input(corner_count, roads, pharmacies)
  }

  // The answer is the nearest open pharmacy, or none if no route leads to one that's open.
  claim if succeeds { Town { roads, pharmacies }.has_answer(corner, now, result) }

  // Nobody is sent where no road leads, or to a closed pharmacy, or finds it shut before the
  // closing time that they were given.
  claim if succeeds and result is some(open) {
    any pharmacy in pharmacies {
      pharmacy.number == open.number
        and is_open_until(pharmacy, now, open.closes)
        and any route: Route { has_route(roads, corner, pharmacy.corner, route) }
    }
  }

  // Nobody is told that nothing is open at the door of a pharmacy that is.
  claim if succeeds and result is none {
    every pharmacy in pharmacies {
      pharmacy.corner != corner or not week.is_open(pharmacy.hours, now)
    }
  } by {
    prove has_route(roads, corner, corner, Route { road_count: 0, length: 0 })
  }

  save_and_load(Index.build(corner_count, roads, pharmacies, with_distances))
    .nearest_open(corner, now)
}

// A corner keeps just the pharmacies that are its answer at some minute, each once, nearest first.
pub fn build_and_list(
  corner_count: u32,
  roads: [Road],
  pharmacies: [Pharmacy],
  corner: Corner,
  with_distances: Bool = false,
) -> List<Int> {
  claim if fails {
    corner >= corner_count or not index.is_valid_input(corner_count, roads, pharmacies)
  }

  claim if succeeds { Town { roads, pharmacies }.has_list(corner, result) }

  save_and_load(Index.build(corner_count, roads, pharmacies, with_distances)).short_list(corner)
}

// An index with distances is built, saved, loaded and asked for the soonest trip.
pub fn build_and_find_trip(
  corner_count: u32,
  roads: [Road],
  pharmacies: [Pharmacy],
  corner: Corner,
  start: Minute,
  speed: Int,
) -> Trip? {
  spec town = Town { roads, pharmacies }
  spec outing = Outing { corner, start, speed }

  claim succeeds
    == (index.is_valid_input(corner_count, roads, pharmacies)
      and corner < corner_count
      and speed >= 1)

  // It's a true trip, and no pharmacy could serve me sooner. It's none only if none ever could.
  claim if succeeds { town.has_soonest(outing, none, result) }

  // Nobody is told that they'll be served before they can get there, or at a locked door.
  claim if succeeds and result is some(trip) {
    any pharmacy in pharmacies {
      pharmacy.number == trip.number
        and trip.served == outing.minute_after(trip.travel_minutes + trip.wait_minutes)
        and week.is_open(pharmacy.hours, trip.served)
        and any route: Route {
          has_route(roads, corner, pharmacy.corner, route)
            and route.length <= (trip.travel_minutes + trip.wait_minutes) * speed
        }
    }
  }

  // Nobody is left without a trip if a road leads to a pharmacy that's ever open.
  claim if succeeds and result is none {
    every now: Minute { town.is_all_closed(corner, now) }
  } by {
    if succeeds and result is none { waits_long_enough(town, outing) }
  }

  built = Index.build(corner_count, roads, pharmacies, with_distances: true)
  save_and_load(built).soonest_trip(corner, start, speed)
}

// However slow I am, each minute of the week comes round again after I've arrived.
proof fn waits_long_enough(town: Town, outing: Outing) {
  require outing.speed >= 1, town.has_soonest(outing, none, none)
  claim every now: Minute { town.is_all_closed(outing.corner, now) }

  prove every now: Minute {
    every pharmacy in town.pharmacies {
      every route: Route {
        not (week.is_open(pharmacy.hours, now)
          and has_route(town.roads, outing.corner, pharmacy.corner, route))
      }
    }
  } by {
    minutes = route.length * week.minutes_per_week + week.minutes_until(outing.start, now)
    prove not town.can_serve(pharmacy, outing, Chance { route, minutes })
  }
}

// The first choice is the soonest trip, and each later one is the soonest of those that are closer.
pub fn build_and_list_choices(
  corner_count: u32,
  roads: [Road],
  pharmacies: [Pharmacy],
  corner: Corner,
  start: Minute,
  speed: Int,
) -> List<Trip> {
  claim succeeds
    == (index.is_valid_input(corner_count, roads, pharmacies)
      and corner < corner_count
      and speed >= 1)

  claim if succeeds {
    Town { roads, pharmacies }.has_choices(Outing { corner, start, speed }, result)
  }

  built = Index.build(corner_count, roads, pharmacies, with_distances: true)
  save_and_load(built).trip_choices(corner, start, speed)
}

// A loaded index is asked for the choices without a limit on waiting, and then with one.
pub fn build_and_limit_choices(
  corner_count: u32,
  roads: [Road],
  pharmacies: [Pharmacy],
  corner: Corner,
  start: Minute,
  speed: Int,
  longest_wait: Int,
) -> (List<Trip>, List<Trip>) {
  spec town = Town { roads, pharmacies }
  spec outing = Outing { corner, start, speed }

  claim succeeds
    == (index.is_valid_input(corner_count, roads, pharmacies)
      and corner < corner_count
      and speed >= 1
      and longest_wait >= 0)

  claim if succeeds and result is (unlimited, shown) {
    town.has_choices(outing, unlimited)
      and promises.are_left_by_wait_limit(unlimited, longest_wait, shown)
  }

  // A choice whose wait is within my limit is never left out.
  claim if succeeds and result is (unlimited, shown) {
    every trip in unlimited {
      if trip.wait_minutes <= longest_wait { shown.has(trip) }
    }
  }

  // Every choice that I'm shown is one that I'd be shown without the limit.
  claim if succeeds and result is (unlimited, shown) {
    every trip in shown { unlimited.has(trip) }
  }

  // A limit never hides the soonest trip, or leaves me nowhere to go if a pharmacy could serve me.
  claim if succeeds and result is (_, shown) { town.has_soonest(outing, none, shown.first()) }

  // No other choice keeps me waiting for too long.
  claim if succeeds and result is (_, shown) {
    every at in 1..shown.size { shown[at].wait_minutes <= longest_wait }
  }

  loaded = save_and_load(Index.build(corner_count, roads, pharmacies, with_distances: true))
  all = loaded.trip_choices(corner, start, speed)
  left = loaded.trip_choices_with_limit(corner, start, speed, longest_wait)
  proof leaves_first(all, longest_wait, left)
  (all, left)
}

proof fn leaves_first(all: [Trip], longest_wait: Int, left: [Trip]) {
  require promises.are_left_by_wait_limit(all, longest_wait, left)
  claim left.first() == all.first()
}
