// From the choices among a corner's short list to those among all of the pharmacies on the map.

part of index

// Whether a corner has this short list, with these distances.
spec fn is_measured(world: World, ranks: [Rank], list: [u64], corner: Corner) -> Bool {
  world.is_short_list(ranks, corner) and world.are_distances(list, ranks, corner)
}

proof fn offers_true_trip(
  ranked: [Pharmacy],
  town: Town,
  directory: Directory,
  world: World,
  rank: Rank,
  distance: u64,
  outing: Outing,
  speed: Speed,
) {
  require are_ranked(ranked, town, directory, world), rank < ranked.size, outing.speed == speed
  require routes.is_distance(world.roads, outing.corner, world.homes[rank], distance)
  claim if trips.offer(directory, rank, distance, outing.start, speed) is some(trip) {
    town.is_trip_to(ranked[rank], outing, trip)
  }

  if trips.offer(directory, rank, distance, outing.start, speed) is some(trip) {
    prove every now: Minute {
      directory.timetable.is_open(directory.schedules[rank], now)
        == week.is_open(ranked[rank].hours, now)
    }
  }
}

// The nearest pharmacy that's open when another could serve me is on the list, and can serve me
// then.
proof fn misses_no_chance(
  ranked: [Pharmacy],
  town: Town,
  directory: Directory,
  world: World,
  ranks: [Rank],
  list: [u64],
  outing: Outing,
  speed: Speed,
  pharmacy: Pharmacy,
  chance: Chance,
) {
  require are_ranked(ranked, town, directory, world), is_measured(world, ranks, list, outing.corner)
  require outing.speed == speed,
    town.pharmacies.has(pharmacy),
    town.can_serve(pharmacy, outing, chance)

  spec offers = trips.offers_of(directory, ranks, list, outing.start, speed)
  claim any at in 0..offers.size {
    offers[at] is some(trip)
      and trip.distance <= chance.route.length
      and promises.is_as_good(trip, chance.minutes, chance.route.length, pharmacy.number)
  }

  now = outing.minute_after(chance.minutes)
  is_nearest(ranked, town, directory, world, ranks, outing.corner, now)
  if ranks.find_where(rank => directory.is_open(rank, now)) is some(at) {
    nearest = ranked[ranks[at]]
    prove routes.is_distance(town.roads, outing.corner, nearest.corner, list[at])

    // It's no further than the other, so I can be there by then too.
    prove list[at] <= chance.route.length
    trips.offers_soonest(directory, ranks[at], list[at], outing, speed, chance.minutes)
  }
}

proof fn gives_soonest(
  ranked: [Pharmacy],
  town: Town,
  directory: Directory,
  world: World,
  ranks: [Rank],
  list: [u64],
  outing: Outing,
  speed: Speed,
  before: Trip?,
  answer: Trip?,
) {
  spec offers = trips.offers_of(directory, ranks, list, outing.start, speed)

  require are_ranked(ranked, town, directory, world), is_measured(world, ranks, list, outing.corner)
  require outing.speed == speed, trips.is_soonest(offers, offers.size, before, answer)

  claim town.has_soonest(outing, before, answer)

  prove every at, rank in ranks {
    if offers[at] is some(trip) {
      town.pharmacies.has(ranked[rank]) and town.is_trip_to(ranked[rank], outing, trip)
    }
  } by {
    offers_true_trip(ranked, town, directory, world, rank, list[at], outing, speed)
  }

  prove every pharmacy in town.pharmacies {
    every chance: Chance {
      if town.can_serve(pharmacy, outing, chance)
          and promises.is_closer_than_previous(chance.route.length, before) {
        answer is some(trip)
          and promises.is_as_good(trip, chance.minutes, chance.route.length, pharmacy.number)
      }
    }
  } by {
    misses_no_chance(ranked, town, directory, world, ranks, list, outing, speed, pharmacy, chance)
  }
}

proof fn gives_choices(
  ranked: [Pharmacy],
  town: Town,
  index: Index,
  world: World,
  list: List<u64>,
  outing: Outing,
  choices: [Trip],
) {
  spec ranks = index.tree.ranks(outing.corner)

  require are_ranked(ranked, town, index.directory, world),
    is_measured(world, ranks, list, outing.corner)
  require index.distances is some(distances) and distances.has(outing.corner, list)
  require index.are_choices(outing, choices)

  claim town.has_choices(outing, choices)

  if Speed.of(outing.speed) is some(speed) {
    offers = trips.offers_of(index.directory, ranks, list, outing.start, speed)
    prove every at, rank in ranks {
      if offers[at] is some(trip) {
        trip.distance == list[at] and trip.number == ranked[rank].number
      }
    }

    prove trips.are_rising(list) and trips.are_in_order(offers)
    prove every at in 0..=choices.size {
      town.has_soonest(outing, choices.get(at - 1), choices.get(at))
    } by {
      gives_soonest(
        ranked,
        town,
        index.directory,
        world,
        ranks,
        list,
        outing,
        speed,
        choices.get(at - 1),
        choices.get(at),
      )
    }
  }
}

proof fn keeps_trip_promises(ranked: [Pharmacy], town: Town, index: Index, world: World) {
  require are_ranked(ranked, town, index.directory, world),
    search.has_short_lists(index.tree, world)
  require if index.distances is some(found) { search.has_true_distances(found, index.tree, world) }
  claim index.plans_trips(town)

  if index.distances is some(distances) {
    prove every outing: Outing {
      every choices: List<Trip> {
        every list: List<u64> {
          if index.are_choices(outing, choices)
              and distances.has(outing.corner, list)
              and world.are_distances(list, index.tree.ranks(outing.corner), outing.corner) {
            town.has_choices(outing, choices)
          }
        }
      }
    } by {
      gives_choices(ranked, town, index, world, list, outing, choices)
    }
  }
}
