// Why a shortest route fits in 64 bits.

part of routes

// Whether at most this many roads lead from one corner to another.
spec fn is_within(roads: [Road], from: Int, to: Corner, road_count: Int) -> Bool {
  decreases road_count

  corner = Corner.of(from) else return false
  corner == to
    or (road_count > 0 and any road in roads {
      can_take(road, corner) and is_within(roads, other_end(road, corner), to, road_count - 1)
    })
}

// Whether a route with one more road never gets from a new corner.
spec fn is_enough(roads: [Road], to: Corner, road_count: Int) -> Bool {
  every from in 0..1 << 32 {
    if is_within(roads, from, to, road_count + 1) { is_within(roads, from, to, road_count) }
  }
}

// How many of the corners before `end` are within this many roads.
spec fn count_within(roads: [Road], end: Int, to: Corner, road_count: Int) -> Int {
  decreases end
  claim 0 <= result <= max(end, 0)

  if end <= 0 {
    0
  } else {
    count_within(roads, end - 1, to, road_count) + Int(is_within(roads, end - 1, to, road_count))
  }
}

proof fn stays_within(roads: [Road], from: Int, to: Corner, few: Int, more: Int) {
  require few <= more
  claim if is_within(roads, from, to, few) { is_within(roads, from, to, more) }
  decreases few

  if few > 0 and Corner.of(from) is some(corner) {
    prove every road in roads {
      if is_within(roads, other_end(road, corner), to, few - 1) {
        is_within(roads, other_end(road, corner), to, more - 1)
      }
    } by {
      stays_within(roads, other_end(road, corner), to, few - 1, more - 1)
    }
  }
}

proof fn count_grows(roads: [Road], end: Int, to: Corner, road_count: Int) {
  claim count_within(roads, end, to, road_count) <= count_within(roads, end, to, road_count + 1)
  claim count_within(roads, end, to, road_count) < count_within(roads, end, to, road_count + 1)
    or every from in 0..end {
      if is_within(roads, from, to, road_count + 1) { is_within(roads, from, to, road_count) }
    }

  decreases end

  if end > 0 {
    count_grows(roads, end - 1, to, road_count)
    stays_within(roads, end - 1, to, road_count, road_count + 1)
  }
}

// Until there are enough roads, each one more brings in another corner.
proof fn finds_enough(roads: [Road], to: Corner, road_count: Int) {
  require road_count >= 0
  claim count_within(roads, 1 << 32, to, road_count) > road_count
    or any fewer in 0..road_count { is_enough(roads, to, fewer) }
  decreases road_count

  if road_count > 0 {
    finds_enough(roads, to, road_count - 1)
    count_grows(roads, 1 << 32, to, road_count - 1)
  } else {
    counts_itself(roads, 1 << 32, to)
  }
}

proof fn counts_itself(roads: [Road], end: Int, to: Corner) {
  require to < end
  claim count_within(roads, end, to, 0) > 0
  decreases end

  if to < end - 1 { counts_itself(roads, end - 1, to) }
}

proof fn needs_no_more(roads: [Road], from: Corner, to: Corner, route: Route, enough: Int) {
  require enough >= 0, is_enough(roads, to, enough), has_route(roads, from, to, route)
  claim is_within(roads, from, to, enough)
  decreases route.road_count

  if route.road_count > 0
      and roads.first_where(
        road => can_take(road, from)
          and has_route(roads, other_end(road, from), to, route.after(road))
      ) is some(first) {
    needs_no_more(roads, other_end(first, from), to, route.after(first), enough)
  }
}

spec fn route_within(roads: [Road], from: Corner, to: Corner, road_count: Int) -> Route {
  decreases road_count
  claim if road_count >= 0 and is_within(roads, from, to, road_count) {
    has_route(roads, from, to, result) and result.length <= road_count * u32.max_value()
  }

  if from == to or road_count <= 0 { return Route { road_count: 0, length: 0 } }
  first = roads.first_where(
    road => can_take(road, from) and is_within(roads, other_end(road, from), to, road_count - 1)
  ) else return Route { road_count: 0, length: 0 }
  rest = route_within(roads, other_end(first, from), to, road_count - 1)
  Route { road_count: rest.road_count + 1, length: rest.length + first.length }
}

pub proof fn has_short_route(roads: [Road], from: Corner, to: Corner, route: Route) {
  require has_route(roads, from, to, route)
  claim any short: Route {
    has_route(roads, from, to, short) and short.length <= max_distance
  }

  finds_enough(roads, to, 1 << 32)
  prove every enough in 0..1 << 32 {
    if is_enough(roads, to, enough) {
      any short: Route {
        has_route(roads, from, to, short) and short.length <= max_distance
      }
    }
  } by {
    needs_no_more(roads, from, to, route, enough)
    prove has_route(roads, from, to, route_within(roads, from, to, enough))
  }
}
