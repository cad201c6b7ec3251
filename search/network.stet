// A road map, arranged for the search.
//
// A road of an ordinary length becomes an arc in a junction, and the rest are kept here.

part proofs/network

import parallel
import ../claims/routes { are_on_map, has_road }
import ../roads { Corner, Road }
import ./junction { Arcs, Entry, Junction, arc_count, has_other_roads }
import ./steps { Steps }
import ./target

// A way of arriving at a corner.
pub data Approach { to: Corner, from: Corner, length: u32 }

// Each part reads all of the roads, so there are few.
const part_count = 4
const min_part_size = 1 << 16

// How many corners share an entry in `other_starts`.
const block_size = 8

// An Approach takes 12 bytes, so five fit in a cache line. Four lines hold a block's, if each of
// its corners has two or three, as they do where many roads are too short or too long to be arcs.
const approaches_per_line = 5
const prefetched_lines = 4

pub type Network {
  pub readonly steps: Steps,
  // The approaches that aren't arcs, in order of `to`, and where each block of corners has its own,
  // as far as the last block that has any.
  pub readonly others: List<Approach>,
  other_starts: List<Size>,
  // Each corner's arcs.
  pub readonly arcs: ProofOnly<List<Arcs>>,
}
  claim are_in_order(@others) and are_starts(@other_starts, @others)

// Whether a junction has a corner's roads.
pub spec fn Network.fits(self, corner: Corner, arcs: Arcs, has_others: Bool) -> Bool {
  @arcs.get(corner) == arcs and (has_others or every other in @others { other.to != corner })
}

// Whether the arcs and the other approaches are just these roads.
pub spec fn Network.has_roads(self, roads: [Road]) -> Bool {
  @steps.suit(roads)
    and (every other in @others { has_road(roads, other.from, other.to, other.length) })
    and (every corner: Corner {
      every arc in 0..arc_count { @is_arc(roads, corner, arc) }
    })
    and every road in roads {
      @has(Approach { to: road.to, from: road.from, length: road.length })
        and (road.is_one_way
          or @has(Approach { to: road.from, from: road.to, length: road.length }))
    }
}

// Whether an arc is spare, or is an ordinary road and knows which arc leads back.
pub spec fn Network.is_arc(self, roads: [Road], corner: Corner, arc: Int) -> Bool {
  arcs = @arcs.get(corner) else return true
  length = arcs.lengths.get(arc) else return true
  (from, back) = (target.corner(arcs.targets[arc]), target.back(arcs.targets[arc]))
  length == 0
    or (has_road(roads, from, corner, length)
      and @steps.is_ordinary(from, length)
      and (back >= arc_count
        or (@arcs.get(from) is some(further) and target.corner(further.targets[back]) == corner)))
}

pub spec fn Network.has(self, approach: Approach) -> Bool {
  @others.has(approach)
    or (@arcs.get(approach.to) is some(arcs) and any arc in 0..arc_count {
      arcs.lengths[arc] != 0
        and arcs.lengths[arc] == approach.length
        and target.corner(arcs.targets[arc]) == approach.from
    })
}

pub fn Network.build<E: Entry + Plain + Equal>(
  corner_count: u32,
  roads: [Road],
  take steps: Steps,
) -> (Network, List<Junction<E>>) {
  proved require are_on_map(roads, corner_count) and steps.suit(roads)
  claim never panics
  claim result.0.steps == old steps and result.0.has_roads(roads) and result.1.size == corner_count
  claim every corner, junction in result.1 {
    is_unvisited(junction) and result.0.fits(Corner(corner), junction.arcs, junction.has_others())
  }

  var junctions = List.filled(corner_count, Junction<E>.empty())
  part_size = max(junctions.size.ceil_div(part_count), min_part_size)
  var parts = List.filled(part_count, List<Approach>())
  parallel.each_index(junctions.size.ceil_div(part_size), number => {
    invariant every corner in 0..min(number * part_size, junctions.size) {
      is_filled(
        junctions[corner],
        Corner(corner),
        parts[corner / part_size],
        steps,
        roads,
        2 * roads.size,
      )
    }

    first = number * part_size
    parts[number] =
      add_arcs(edit junctions.chunk_up_to(number, part_size), first, corner_count, roads, steps)
  })

  others = join(parts, proof_only(roads), proof_only(part_size))
  prove every corner, junction in junctions {
    is_filled(junction, Corner(corner), others, steps, roads, 2 * roads.size)
  } by {
    prove every other in others {
      if other.to == corner { parts[corner / part_size].has(other) }
    }

    takes_others(junction, Corner(corner), parts[corner / part_size], others, steps, roads)
  }

  other_starts = find_starts(others)
  network = Network {
    steps,
    others,
    other_starts,
    arcs: proof_only(junctions.map(junction => junction.arcs)),
  }

  proof network.is_complete(junctions, roads)
  (network, junctions)
}

fn join(
  parts: [List<Approach>],
  roads: ProofOnly<[Road]>,
  part_size: ProofOnly<Int>,
) -> List<Approach> {
  proved require part_size > 0 and every number, others in parts {
    are_others(others, roads, number * part_size, (number + 1) * part_size)
  }

  claim are_others(result, roads, 0, parts.size * part_size)
  claim every other: Approach { result.has(other) == parts.any(others => others.has(other)) }

  var all = List<Approach>()
  for others in parts { all.extend(others) }

  all
}

fn find_starts(others: [Approach]) -> List<Size> {
  proved require are_in_order(others)
  claim are_starts(result, others)

  var starts = List<Size>()
  for at, other in others {
    invariant starts.size == if at == 0 { 0 } else { others[at - 1].to / block_size + 1 }

    starts.grow_to(other.to / block_size + 1, at)
  }

  starts.push(others.size)
  starts
}

// Fills in the junctions from corner `first` on, and returns their other approaches in order.
fn add_arcs<E: Entry + Plain + Equal>(
  edit part: [Junction<E>],
  first: Size,
  corner_count: u32,
  roads: [Road],
  steps: Steps,
) -> List<Approach> {
  proved require are_on_map(roads, corner_count)
    and steps.suit(roads)
    and first + part.size <= corner_count
  proved require every junction in part { junction == Junction<E>.empty() }
  claim never panics
  claim terminates
  claim are_others(result, roads, first, first + part.size)
  claim every at, junction in part {
    is_filled(junction, Corner(first + at), result, steps, roads, 2 * roads.size)
  }

  // If a new page of zeros were read first, writing it would then interrupt every core.
  for page in 0..part.size.ceil_div(32) { part[32 * page].sample = 0 }

  // Every corner's arcs are counted, so that an arc knows which of its target's leads back.
  var arc_counts = List.filled(corner_count, u8(0)), others = List<Approach>()
  for number, Road { from, to, length, is_one_way } in roads {
    invariant arc_counts.size == corner_count and every corner, count in arc_counts {
      count == arcs_before(steps, roads, 2 * number, corner)
    }

    forth = next_arc(edit arc_counts[to], from, length, steps)
    prove forth == arc_of(steps, roads, 2 * number)
    prove every corner, count in arc_counts {
      count == arcs_before(steps, roads, 2 * number + 1, corner)
    }

    back = if is_one_way { arc_count } else { next_arc(edit arc_counts[from], to, length, steps) }
    prove back == arc_of(steps, roads, 2 * number + 1)

    spec (part_before, others_before) = (part, others)
    add_arc(edit part, first, forth, back, Approach { to, from, length }, edit others)
    proof adds_half(part_before, part, first, others_before, others, steps, roads, 2 * number)
    spec (part_between, others_between) = (part, others)
    if not is_one_way {
      add_arc(edit part, first, back, forth, Approach { to: from, from: to, length }, edit others)
    }

    proof adds_half(part_between, part, first, others_between, others, steps, roads, 2 * number + 1)
  }

  spec unsorted = others
  others.sort_by_int(other => other.to)
  prove every at, junction in part {
    is_filled(junction, Corner(first + at), others, steps, roads, 2 * roads.size)
  } by {
    takes_others(junction, Corner(first + at), unsorted, others, steps, roads)
  }

  others
}

inline fn can_be_arc(from: Corner, length: u32, steps: Steps) -> Bool {
  length <= u16.max_value() and from <= target.max_corner and steps.is_ordinary(from, length)
}

// Takes a corner's next arc for a road from another, or returns `arc_count` if it can't have one.
inline fn next_arc(edit count: u8, from: Corner, length: u32, steps: Steps) -> Size {
  if count >= arc_count or not can_be_arc(from, length, steps) { return arc_count }
  count += 1
  count - 1
}

inline fn add_arc<E: Entry + Plain + Equal>(
  edit part: [Junction<E>],
  first: Size,
  arc: Size,
  back: Size,
  approach: Approach,
  edit others: List<Approach>,
) {
  proved require back <= arc_count
    and (arc >= arc_count
      or (approach.length <= u16.max_value() and approach.from <= target.max_corner))
  claim is_added(old part, part, first, old others, others, arc, back, approach)

  edit junction = part.get(approach.to - first) else return
  if arc < arc_count {
    junction.arcs.targets[arc] = target.new(approach.from, u32(back))
    junction.arcs.lengths[arc] = u16(approach.length)
  } else {
    junction.sample |= has_other_roads
    others.push(approach)
  }
}

// These ask for what `other_approaches` will read. The second needs what the first has fetched.
pub inline fn Network.prefetch_start(self, corner: Corner) {
  @other_starts.prefetch(corner / block_size)
}

pub inline fn Network.prefetch_others(self, corner: Corner) {
  if @other_starts.get(corner / block_size) is some(start) {
    for line in 0..prefetched_lines { @others.prefetch(start + line * approaches_per_line) }
  }
}

// The approaches to a corner that aren't among its arcs.
pub fn Network.other_approaches(self, corner: Corner) -> [Approach] {
  claim never panics
  claim terminates
  claim every other: Approach {
    result.has(other) == (@others.has(other) and other.to == corner)
  }

  block_end = @other_starts.get(corner / block_size + 1) else return []
  block_start = @other_starts[corner / block_size]
  block = @others[block_start..block_end]
  start = block.partition_point(other => other.to < corner)
  end = block.partition_point(other => other.to <= corner)

  block[start..end]
}
