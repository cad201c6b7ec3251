// A road map, arranged for searching outward from the places that people travel to.

// Corners are numbered from 0.
pub type Corner = u32

// All roads have to be measured in the same unit, which may be a distance or a travel time. A
// one-way road only leads from `from` to `to`.
pub data Road { from: Corner, to: Corner, length: u32, is_one_way: Bool = false }

// A way of arriving at a corner.
pub data Approach { from: Corner, length: u32 }

pub type RoadMap {
  // Corner n's approaches run from starts[n] up to starts[n + 1].
  starts: List<Size>,
  approaches: List<Approach>,
}

pub fn RoadMap.new(corner_count: u32, roads: [Road]) -> RoadMap {
  require roads.all(road => road.from < corner_count and road.to < corner_count)

  // Each entry begins as the end of its corner's part, and moves to the start as that is filled.
  var starts = List.filled(Int(corner_count) + 1, Size(0))
  each_approach(roads, (to, _) => { starts[to] += 1 })
  for corner in 0..Int(corner_count) { starts[corner + 1] += starts[corner] }

  var approaches = List.filled(starts[corner_count], Approach { from: 0, length: 0 })
  each_approach(roads, (to, approach) => {
    starts[to] -= 1
    approaches[starts[to]] = approach
  })

  RoadMap { starts, approaches }
}

inline fn each_approach(roads: [Road], visit: fn(Corner, Approach)) {
  for road in roads {
    visit(road.to, Approach { from: road.from, length: road.length })
    if not road.is_one_way {
      visit(road.from, Approach { from: road.to, length: road.length })
    }
  }
}

pub fn RoadMap.corner_count(self) -> Size { @starts.size - 1 }

pub fn RoadMap.approaches_to(self, corner: Corner) -> [Approach] {
  @approaches[@starts[corner]..@starts[Int(corner) + 1]]
}

pub inline fn RoadMap.prefetch_start(self, corner: Corner) { @starts.prefetch(corner) }
