// Builds an index from a map and its pharmacies.

part of index

// The map's corners are numbered from 0 to corner_count - 1. Distances make an index some three
// times as large, and only trips need them.
pub fn Index.build(
  corner_count: u32,
  roads: [Road],
  pharmacies: [Pharmacy],
  with_distances: Bool = false,
) -> Index fails BadInput {
  claim succeeds == is_valid_input(corner_count, roads, pharmacies)
  claim if succeeds { result.has_hours_of(pharmacies) }

  claim if succeeds {
    result.corner_count() == corner_count and result.serves(Town { roads, pharmacies })
  }

  claim if succeeds {
    result.has_distances() == with_distances and result.plans_trips(Town { roads, pharmacies })
  }

  claim never panics except [too_large]

  if roads.find_where(road => max(road.from, road.to) >= corner_count) is some(at) {
    fail :road_off_map(at)
  }

  ranked = pharmacies.sorted_by(pharmacy => pharmacy.number)
  for rank, Pharmacy { number, corner, .. } in ranked {
    if corner >= corner_count { fail :pharmacy_off_map(number) }
    if rank > 0 and ranked[rank - 1].number == number { fail :repeated_number(number) }
  }

  if ranked.size > Rank.max_value() { too_large() }
  Index.of_ranked(
    corner_count,
    roads,
    ranked,
    with_distances,
    proof_only(pharmacies),
  ) catch TooLarge(_) {
    too_large()
  }
}

// Builds the index of valid input, whose pharmacies have been put in order of their numbers.
fn Index.of_ranked(
  corner_count: u32,
  roads: [Road],
  ranked: [Pharmacy],
  with_distances: Bool,
  pharmacies: ProofOnly<[Pharmacy]>,
) -> Index fails TooLarge {
  proved require routes.are_on_map(roads, corner_count) and ranked.size <= Rank.max_value()
  proved require every pharmacy in pharmacies { ranked.has(pharmacy) }
  proved require every rank, pharmacy in ranked {
    pharmacies.has(pharmacy)
      and pharmacy.corner < corner_count
      and every earlier in 0..rank { ranked[earlier].number < pharmacy.number }
  }

  claim never panics
  claim if succeeds { result.has_hours_of(pharmacies) }
  claim if succeeds {
    result.corner_count() == corner_count and result.serves(Town { roads, pharmacies })
  }

  claim if succeeds {
    result.has_distances() == with_distances and result.plans_trips(Town { roads, pharmacies })
  }

  (timetable, schedules) = Timetable.of(ranked.map(pharmacy => pharmacy.hours[..]))
  corners = ranked.map(pharmacy => pharmacy.corner)
  sources = Sources { corners, coverage: Coverage.of(timetable, schedules) }
  directory = Directory { timetable, numbers: ranked.map(pharmacy => pharmacy.number), schedules }
  spec (town, world) = (Town { roads, pharmacies }, search.world_of(corner_count, roads, sources))
  (tree, distances) = search.find_lists(corner_count, roads, sources, with_distances)
  index = Index.of(tree, directory, distances)
  proof keeps_promises(ranked, town, index, world)
  proof keeps_trip_promises(ranked, town, index, world)
  index
}

fn too_large() -> never {
  panic("there are too many pharmacies, or lists of them, for an index")
}

// The rest is for the claims above.

internal spec fn is_valid_input(corner_count: u32, roads: [Road], pharmacies: [Pharmacy]) -> Bool {
  (every road in roads { road.from < corner_count and road.to < corner_count })
    and (every pharmacy in pharmacies { pharmacy.corner < corner_count })
    and every b in 0..pharmacies.size {
      every a in 0..b { pharmacies[a].number != pharmacies[b].number }
    }
}

// Whether every lookup gives the right answer for a town, and every list has just what it needs.
spec fn Index.serves(self, town: Town) -> Bool {
  every corner: Corner {
    if corner < @corner_count() {
      town.has_list(corner, @numbers_at(corner)) and every now: Minute {
        every answer: OpenPharmacy? {
          if @is_answer(corner, now, answer) { town.has_answer(corner, now, answer) }
        }
      }
    }
  }
}

// Whether every list of choices is right for a town.
spec fn Index.plans_trips(self, town: Town) -> Bool {
  every outing: Outing {
    every choices: List<Trip> {
      if @are_choices(outing, choices) { town.has_choices(outing, choices) }
    }
  }
}

// Whether each pharmacy in the index is one of these, with the same hours.
//
// `serves` and `plans_trips` only speak of answers. This adds the hours that no answer shows, such
// as those of a pharmacy that's on no list. It's also the only one of the three that an app's own
// claims can name.
pub spec fn Index.has_hours_of(self, pharmacies: [Pharmacy]) -> Bool {
  every rank, number in @directory.numbers {
    any pharmacy in pharmacies {
      pharmacy.number == number and every minute: Minute {
        @directory.is_open(rank, minute) == week.is_open(pharmacy.hours, minute)
      }
    }
  }
}
