// From ranks and slots, which the search knows, to the numbers and minutes that are promised.

part of index

// Whether the directory and the search's world have these pharmacies, in order of their numbers.
spec fn are_ranked(ranked: [Pharmacy], town: Town, directory: Directory, world: World) -> Bool {
  world.roads == town.roads
    and directory.numbers.size == ranked.size
    and world.homes.size == ranked.size
    and (every pharmacy in town.pharmacies { ranked.has(pharmacy) })
    and every rank, pharmacy in ranked {
      town.pharmacies.has(pharmacy)
        and directory.numbers[rank] == pharmacy.number
        and world.homes[rank] == pharmacy.corner
        and (every earlier in 0..rank { ranked[earlier].number < pharmacy.number })
        and (every now: Minute {
          directory.is_open(rank, now) == week.is_open(pharmacy.hours, now)
            and world.coverage.is_open(rank, directory.timetable.slot_of(now))
              == week.is_open(pharmacy.hours, now)
        })
        and every slot: Int {
          if world.coverage.is_open(rank, slot) { 0 <= slot < directory.timetable.slot_count() }
        }
    }
}

// The first pharmacy on a short list that's open is the nearest.
proof fn is_nearest(
  ranked: [Pharmacy],
  town: Town,
  directory: Directory,
  world: World,
  ranks: [Rank],
  corner: Corner,
  now: Minute,
) {
  require are_ranked(ranked, town, directory, world), ranked.size <= Rank.max_value()
  require world.is_short_list(ranks, corner), every rank in ranks { rank < ranked.size }
  claim match ranks.first_where(rank => directory.is_open(rank, now)) {
    some(first) => town.is_nearest_open(ranked[first], corner, now)
    none => town.is_all_closed(corner, now)
  }

  slot = directory.timetable.slot_of(now)
  prove every rank in ranks {
    directory.is_open(rank, now) == world.coverage.is_open(rank, slot)
  }

  prove ranks.find_where(rank => directory.is_open(rank, now))
    == ranks.find_where(rank => world.coverage.is_open(rank, slot))
  prove every at, other in ranked {
    world.coverage.is_open(Rank(at), slot) == week.is_open(other.hours, now)
      and every route: Route {
        world.reaches(corner, Rank(at), route) == has_route(town.roads, corner, other.corner, route)
      }
  }

  if ranks.first_where(rank => world.coverage.is_open(rank, slot)) is some(first) {
    prove world.is_nearest(corner, first, slot)
  }
}

proof fn gives_answer(
  ranked: [Pharmacy],
  town: Town,
  index: Index,
  world: World,
  corner: Corner,
  now: Minute,
  answer: OpenPharmacy?,
) {
  require are_ranked(ranked, town, index.directory, world),
    world.is_short_list(index.tree.ranks(corner), corner)
  require index.is_answer(corner, now, answer)
  claim town.has_answer(corner, now, answer)

  ranks = index.tree.ranks(corner)
  is_nearest(ranked, town, index.directory, world, ranks, corner, now)
  if answer is some(open)
      and ranks.first_where(rank => index.directory.is_open(rank, now)) is some(first) {
    prove promises.is_open_until(ranked[first], now, open.closes)
  }
}

proof fn lists_an_answer(
  ranked: [Pharmacy],
  town: Town,
  index: Index,
  world: World,
  corner: Corner,
  at: Int,
) {
  spec ranks = index.tree.ranks(corner)

  require are_ranked(ranked, town, index.directory, world),
    world.is_short_list(ranks, corner),
    0 <= at < ranks.size

  claim every earlier in 0..at { ranks[earlier] != ranks[at] }
  claim any now: Minute { town.is_nearest_open(ranked[ranks[at]], corner, now) }

  (coverage, timetable) = (world.coverage, index.directory.timetable)
  prove not coverage.covers(ranks[..at], ranks[at])
  prove every slot in 0..timetable.slot_count() {
    if coverage.is_open(ranks[at], slot) and not coverage.is_any_open(ranks[..at], slot) {
      town.is_nearest_open(ranked[ranks[at]], corner, timetable.slot_start(slot))
    }
  } by {
    now = timetable.slot_start(slot)
    prove timetable.slot_of(now) == slot

    is_nearest(ranked, town, index.directory, world, ranks, corner, now)
  }
}

proof fn lists_every_answer(
  ranked: [Pharmacy],
  town: Town,
  index: Index,
  world: World,
  corner: Corner,
) {
  spec ranks = index.tree.ranks(corner)

  require are_ranked(ranked, town, index.directory, world), world.is_short_list(ranks, corner)

  claim town.lists_every_answer(corner, index.numbers_at(corner))

  prove every pharmacy in town.pharmacies {
    every now: Minute {
      if town.is_nearest_open(pharmacy, corner, now) {
        index.numbers_at(corner).has(pharmacy.number)
      }
    }
  } by {
    is_nearest(ranked, town, index.directory, world, ranks, corner, now)
    if ranks.find_where(rank => index.directory.is_open(rank, now)) is some(at) {
      prove index.numbers_at(corner)[at] == ranked[ranks[at]].number
        and town.pharmacies.has(ranked[ranks[at]])
    }
  }
}

proof fn is_in_order(ranked: [Pharmacy], town: Town, index: Index, world: World, corner: Corner) {
  spec ranks = index.tree.ranks(corner)

  require are_ranked(ranked, town, index.directory, world), world.is_short_list(ranks, corner)

  claim town.are_in_order(corner, index.numbers_at(corner))

  prove every at, rank in ranks {
    index.numbers_at(corner)[at] == ranked[rank].number and town.pharmacies.has(ranked[rank])
  }

  prove every at in 1..ranks.size {
    town.is_nearer(ranked[ranks[at - 1]], ranked[ranks[at]], corner)
  }
}

proof fn keeps_promises(ranked: [Pharmacy], town: Town, index: Index, world: World) {
  require are_ranked(ranked, town, index.directory, world),
    search.has_short_lists(index.tree, world)
  claim index.serves(town)

  prove every corner in 0..world.corner_count {
    town.lists_every_answer(corner, index.numbers_at(corner))
      and town.are_in_order(corner, index.numbers_at(corner))
  } by {
    lists_every_answer(ranked, town, index, world, corner)
    is_in_order(ranked, town, index, world, corner)
  }

  prove every corner in 0..world.corner_count {
    every now: Minute {
      every answer: OpenPharmacy? {
        if index.is_answer(corner, now, answer) { town.has_answer(corner, now, answer) }
      }
    }
  } by {
    if index.is_answer(corner, now, answer) {
      gives_answer(ranked, town, index, world, corner, now, answer)
    }
  }

  prove every corner in 0..world.corner_count {
    every at, number in index.numbers_at(corner) {
      not index.numbers_at(corner)[..at].has(number) and any pharmacy in town.pharmacies {
        pharmacy.number == number
          and any now: Minute { town.is_nearest_open(pharmacy, corner, now) }
      }
    }
  } by {
    lists_an_answer(ranked, town, index, world, corner, at)
    prove number == ranked[index.tree.ranks(corner)[at]].number
      and town.pharmacies.has(ranked[index.tree.ranks(corner)[at]])
  }
}
