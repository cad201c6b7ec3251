// What "closest by road" means. Only claims use this.

part proofs/routes

import ../roads { Corner, Road }

pub spec data Route { road_count: Int, length: Int }

// Whether someone at this corner may take this road.
pub spec fn can_take(road: Road, corner: Corner) -> Bool {
  road.from == corner or (road.to == corner and not road.is_one_way)
}

pub spec fn other_end(road: Road, corner: Corner) -> Corner {
  if road.from == corner { road.to } else { road.from }
}

// Whether that many roads, of that length in all, lead from one corner to another.
pub spec fn has_route(roads: [Road], from: Corner, to: Corner, route: Route) -> Bool {
  decreases route.road_count
  claim if result { route.length >= 0 and route.road_count >= 0 }

  if route.road_count <= 0 {
    return from == to and route.road_count == 0 and route.length == 0
  }

  any road in roads {
    can_take(road, from) and has_route(roads, other_end(road, from), to, route.after(road))
  }
}

// What's left of a route after its first road.
pub spec fn Route.after(self, road: Road) -> Route {
  Route { road_count: @road_count - 1, length: @length - road.length }
}

// Whether some route has this length, and none is shorter.
pub spec fn is_distance(roads: [Road], from: Corner, to: Corner, length: Int) -> Bool {
  (any route: Route { has_route(roads, from, to, route) and route.length == length })
    and every route: Route {
      if has_route(roads, from, to, route) { route.length >= length }
    }
}

pub spec fn has_road(roads: [Road], from: Corner, to: Corner, length: Int) -> Bool {
  any road in roads {
    can_take(road, from) and other_end(road, from) == to and road.length == length
  }
}

pub spec fn are_on_map(roads: [Road], corner_count: Int) -> Bool {
  every road in roads { road.from < corner_count and road.to < corner_count }
}

// No shortest route is longer than this, since it has fewer than 2^32 roads.
pub const max_distance = u64(u32.max_value()) * u32.max_value()
