// What the search has to find, and why its way of spreading finds it. Only proofs use this.
//
// An arrival is real if some route has its length, and best if it's the answer in some slot. The
// search lists only real arrivals, in order, and only those that add a slot. It loses no best one
// that starts at a pharmacy, or follows by one road from one that's listed. That's enough.

import ../claims/routes { Route, can_take, has_road, has_route, max_distance, other_end }
import ../common/numbering { Rank }
import ../roads { Corner, Road }
import ./arrivals { Arrival }
import ./coverage { Coverage }

// The map, and by rank, where each pharmacy stands and when it's open.
pub spec data World {
  corner_count: u32,
  roads: List<Road>,
  homes: List<Corner>,
  coverage: Coverage,
}

pub spec fn World.is_valid(self) -> Bool {
  routes.are_on_map(@roads, @corner_count)
    and @homes.size == @coverage.samples.size <= Rank.max_value()
    and every home in @homes { home < @corner_count }
}

pub spec fn World.reaches(self, corner: Corner, rank: Rank, route: Route) -> Bool {
  rank < @homes.size and has_route(@roads, corner, @homes[rank], route)
}

pub spec fn World.is_real(self, arrival: Arrival) -> Bool {
  arrival.corner < @corner_count and arrival.rank < @homes.size and @has_way(arrival)
}

spec fn World.has_way(self, arrival: Arrival) -> Bool {
  opaque

  any route: Route {
    route.length == arrival.distance and @reaches(arrival.corner, arrival.rank, route)
  }
}

// Whether one pharmacy is closer than another, or as close and of lower rank.
pub spec fn beats(length: Int, rank: Rank, other_length: Int, other_rank: Rank) -> Bool {
  length < other_length or (length == other_length and rank < other_rank)
}

pub spec fn is_before(a: Arrival, b: Arrival) -> Bool {
  beats(a.distance, a.rank, b.distance, b.rank)
}

// Whether a closer pharmacy is open in this slot.
pub spec fn World.is_beaten(self, corner: Corner, length: Int, rank: Rank, slot: Int) -> Bool {
  any other: Rank {
    any route: Route {
      @reaches(corner, other, route)
        and @coverage.is_open(other, slot)
        and beats(route.length, other, length, rank)
    }
  }
}

pub spec fn World.is_best(self, arrival: Arrival) -> Bool {
  opaque

  @is_real(arrival) and any slot: Int {
    @coverage.is_open(arrival.rank, slot)
      and not @is_beaten(arrival.corner, arrival.distance, arrival.rank, slot)
  }
}

pub spec fn World.is_start(self, arrival: Arrival) -> Bool {
  arrival.distance == 0 and @homes.get(arrival.rank) == arrival.corner
}

// Whether one arrival brings another, at a corner that's one road further from the pharmacy.
pub spec fn World.brings(self, here: Arrival, next: Arrival) -> Bool {
  next.rank == here.rank
    and has_road(@roads, next.corner, here.corner, next.distance - here.distance)
}

// Whether a pharmacy gets to a corner in less than this distance.
pub spec fn World.has_passed(self, corner: Corner, rank: Rank, distance: u64) -> Bool {
  opaque

  any route: Route { route.length < distance and @reaches(corner, rank, route) }
}

pub spec fn ranks_of(list: [Arrival]) -> [Rank] { list.map(arrival => arrival.rank) }

pub spec fn distances_of(list: [Arrival]) -> [u64] { list.map(arrival => arrival.distance) }

// Whether these are real arrivals at a corner, in order, and each adds a slot to those before it.
pub spec fn World.is_list(self, list: [Arrival], corner: Corner) -> Bool {
  every at, arrival in list {
    @is_real(arrival)
      and arrival.corner == corner
      and not @coverage.covers(ranks_of(list[..at]), arrival.rank)
      and every earlier in 0..at { is_before(list[earlier], arrival) }
  }
}

pub proof fn World.starts_real(self, arrival: Arrival) {
  require @is_valid(), @is_start(arrival)
  claim @is_real(arrival)
}

pub proof fn World.brings_real(self, here: Arrival, next: Arrival) {
  require @is_valid(), @is_real(here), @brings(here, next)
  claim @is_real(next)
  claim if next.distance > here.distance { @has_passed(here.corner, here.rank, next.distance) }

  prove every route: Route {
    if route.length == here.distance and @reaches(here.corner, here.rank, route) { @has_way(next) }
  } by {
    prove @reaches(next.corner, next.rank, Route {
      road_count: route.road_count + 1,
      length: next.distance,
    })
  }
}

pub proof fn World.is_near(self, arrival: Arrival) {
  require @is_best(arrival)
  claim arrival.distance <= max_distance

  prove every route: Route {
    if @reaches(arrival.corner, arrival.rank, route) {
      any short: Route {
        @reaches(arrival.corner, arrival.rank, short) and short.length <= max_distance
      }
    }
  } by {
    routes.has_short_route(@roads, arrival.corner, @homes[arrival.rank], route)
  }
}

// An arrival that comes in its turn is either listed already, or beaten, or can be listed.
pub proof fn World.takes_turn(self, list: [Arrival], arrival: Arrival) {
  require @is_list(list, arrival.corner),
    @is_real(arrival),
    every earlier in list { not is_before(arrival, earlier) }
  claim if @coverage.covers(ranks_of(list), arrival.rank) {
    list.has(arrival) or not @is_best(arrival)
  } else {
    @is_list(list + [arrival], arrival.corner)
  }

  if @coverage.covers(ranks_of(list), arrival.rank) {
    if not list.has(arrival) {
      prove every slot: Int {
        every earlier in list {
          if @coverage.is_open(earlier.rank, slot) {
            @is_beaten(arrival.corner, arrival.distance, arrival.rank, slot)
          }
        }
      }
    }
  }
}

// Whether the search is over, with these lists at the corners.
pub spec fn World.is_searched(self, lists: [List<Arrival>]) -> Bool {
  @is_valid()
    and lists.size == @corner_count
    and (every corner: Corner {
      if corner < lists.size { @is_list(lists[corner], corner) }
    })
    and (every arrival: Arrival {
      if @is_start(arrival) and @is_best(arrival) { is_listed(lists, arrival) }
    })
    and every here: Arrival {
      every next: Arrival {
        if is_listed(lists, here) and @brings(here, next) and @is_best(next) {
          is_listed(lists, next)
        }
      }
    }
}

pub spec fn is_listed(lists: [List<Arrival>], arrival: Arrival) -> Bool {
  lists.get(arrival.corner) is some(list) and list.has(arrival)
}

// Whether something on a list is open in this slot, and is no further than this.
spec fn World.has_as_good(self, list: [Arrival], length: Int, rank: Rank, slot: Int) -> Bool {
  any listed in list {
    @coverage.is_open(listed.rank, slot) and not beats(length, rank, listed.distance, listed.rank)
  }
}

// Whatever is open at the end of a route, the list has something at least as good. If the route is
// the best, that's true one road further on, and what's listed there has come here too.
proof fn World.misses_nothing(
  self,
  lists: [List<Arrival>],
  corner: Corner,
  rank: Rank,
  route: Route,
  slot: Int,
) {
  require @is_searched(lists),
    corner < lists.size,
    @reaches(corner, rank, route),
    @coverage.is_open(rank, slot)
  claim @has_as_good(lists[corner], route.length, rank, slot)
  decreases (route.length, rank, route.road_count)

  if @is_beaten(corner, route.length, rank, slot) {
    prove every other: Rank {
      every better: Route {
        if @reaches(corner, other, better)
            and @coverage.is_open(other, slot)
            and beats(better.length, other, route.length, rank) {
          @has_as_good(lists[corner], better.length, other, slot)
        }
      }
    } by {
      if @reaches(corner, other, better)
          and @coverage.is_open(other, slot)
          and beats(better.length, other, route.length, rank) {
        @misses_nothing(lists, corner, other, better, slot)
      }
    }
  } else {
    routes.has_short_route(@roads, corner, @homes[rank], route)
    arrival = Arrival { distance: u64(route.length), rank, corner }

    // Nothing beats this route, so its arrival is one that the search can't have lost.
    prove @has_way(arrival) and @is_best(arrival)
    if route.road_count > 0
        and @roads.first_where(
          road => can_take(road, corner)
            and @reaches(other_end(road, corner), rank, route.after(road))
        ) is some(first) {
      further = other_end(first, corner)
      @misses_nothing(lists, further, rank, route.after(first), slot)
      prove every here in lists[further] {
        if @coverage.is_open(here.rank, slot)
            and not beats(route.length - first.length, rank, here.distance, here.rank) {
          is_listed(lists, arrival)
        }
      } by {
        next = Arrival { distance: here.distance + first.length, rank: here.rank, corner }
        @brings_real(here, next)

        // What's listed one road further on is no worse, and can't be better, so it's the same.
        prove @has_way(next) and next == arrival
      }
    }
  }
}

// Whether a route leads to this pharmacy, and none that's open in this slot is closer.
pub spec fn World.is_nearest(self, corner: Corner, rank: Rank, slot: Int) -> Bool {
  any route: Route {
    @reaches(corner, rank, route) and not @is_beaten(corner, route.length, rank, slot)
  }
}

pub spec fn World.is_nearer(self, corner: Corner, near: Rank, far: Rank) -> Bool {
  any route: Route {
    @reaches(corner, near, route) and every other: Route {
      if @reaches(corner, far, other) { beats(route.length, near, other.length, far) }
    }
  }
}

// Whether the first pharmacy on a list that's open is always the nearest, there's one whenever any
// within reach is open, each is the first in some slot, and they're in order of distance.
pub spec fn World.is_short_list(self, ranks: [Rank], corner: Corner) -> Bool {
  (every slot: Int {
    match ranks.first_where(rank => @coverage.is_open(rank, slot)) {
      some(first) => @is_nearest(corner, first, slot)
      none => every rank: Rank {
        every route: Route {
          not (@reaches(corner, rank, route) and @coverage.is_open(rank, slot))
        }
      }
    }
  })
    and (every at, rank in ranks { not @coverage.covers(ranks[..at], rank) })
    and every at in 1..ranks.size { @is_nearer(corner, ranks[at - 1], ranks[at]) }
}

pub proof fn World.finds_short_list(self, lists: [List<Arrival>], corner: Corner) {
  require @is_searched(lists), corner < lists.size
  claim @is_short_list(ranks_of(lists[corner]), corner)

  list = lists[corner]
  prove @is_list(list, corner)
  prove every slot: Int {
    every rank: Rank {
      every route: Route {
        if @reaches(corner, rank, route) and @coverage.is_open(rank, slot) {
          @has_as_good(list, route.length, rank, slot)
        }
      }
    }
  } by {
    if @reaches(corner, rank, route) and @coverage.is_open(rank, slot) {
      @misses_nothing(lists, corner, rank, route, slot)
    }
  }

  prove every slot: Int {
    if ranks_of(list).find_where(rank => @coverage.is_open(rank, slot)) is some(at) {
      @is_nearest(corner, list[at].rank, slot)
    }
  } by {
    if ranks_of(list).find_where(rank => @coverage.is_open(rank, slot)) is some(at) {
      prove every earlier in 0..at { not @coverage.is_open(list[earlier].rank, slot) } by {
        prove ranks_of(list)[earlier] == list[earlier].rank
      }

      prove @has_way(list[at]) and not @is_beaten(corner, list[at].distance, list[at].rank, slot)
    }
  }

  prove every at, arrival in list {
    ranks_of(list)[at] == arrival.rank and ranks_of(list)[..at] == ranks_of(list[..at])
  }

  prove every at in 1..list.size { @is_nearer(corner, list[at - 1].rank, list[at].rank) } by {
    prove any slot: Int {
      ranks_of(list).find_where(rank => @coverage.is_open(rank, slot)) == at
    }

    prove every route: Route {
      if @reaches(corner, list[at].rank, route) { route.length >= list[at].distance }
    }

    prove @has_way(list[at - 1]) and is_before(list[at - 1], list[at])
  }
}

// Whether these are some pharmacies' true distances from a corner, and they're in order.
pub spec fn World.are_distances(self, distances: [u64], ranks: [Rank], corner: Corner) -> Bool {
  distances.size == ranks.size and every at, rank in ranks {
    rank < @homes.size
      and routes.is_distance(@roads, corner, @homes[rank], distances[at])
      and every earlier in 0..at {
        beats(distances[earlier], ranks[earlier], distances[at], rank)
      }
  }
}

// A pharmacy is the first on its list in some slot. If a shorter route led to it, something before
// it would be open then.
proof fn World.has_no_shorter(self, lists: [List<Arrival>], corner: Corner, at: Int, route: Route) {
  require @is_searched(lists), corner < lists.size, 0 <= at < lists[corner].size
  require @reaches(corner, lists[corner][at].rank, route)
  claim route.length >= lists[corner][at].distance

  list = lists[corner]
  prove every slot: Int {
    if @coverage.is_open(list[at].rank, slot) and route.length < list[at].distance {
      @coverage.is_any_open(ranks_of(list[..at]), slot)
    }
  } by {
    @misses_nothing(lists, corner, list[at].rank, route, slot)
  }
}

pub proof fn World.finds_distances(self, lists: [List<Arrival>], corner: Corner) {
  require @is_searched(lists), corner < lists.size
  claim @are_distances(distances_of(lists[corner]), ranks_of(lists[corner]), corner)

  list = lists[corner]
  prove every at, arrival in list {
    routes.is_distance(@roads, corner, @homes[arrival.rank], arrival.distance)
  } by {
    prove every route: Route {
      if @reaches(corner, arrival.rank, route) { route.length >= arrival.distance }
    } by {
      @has_no_shorter(lists, corner, at, route)
    }
  }
}
