// Which arc each road becomes. Road n has two halves: 2n is its own way, and 2n + 1 the way back.

part of network

spec fn are_in_order(others: [Approach]) -> Bool {
  every b in 0..others.size {
    every a in 0..b { others[a].to <= others[b].to }
  }
}

spec fn is_start(start: Size, block: Int, others: [Approach]) -> Bool {
  start <= others.size
    and every at, other in others { (at < start) == (other.to / block_size < block) }
}

spec fn are_starts(starts: [Size], others: [Approach]) -> Bool {
  (every block, start in starts { is_start(start, block, others) })
    and every other in others { other.to / block_size + 1 < starts.size }
}

spec fn are_roads(others: [Approach], roads: [Road], first: Int, end: Int) -> Bool {
  every other in others {
    first <= other.to < end and has_road(roads, other.from, other.to, other.length)
  }
}

spec fn are_others(others: [Approach], roads: [Road], first: Int, end: Int) -> Bool {
  are_in_order(others) and are_roads(others, roads, first, end)
}

spec fn approach_of(roads: [Road], half: Int) -> Approach? {
  claim if result is some(approach) { has_road(roads, approach.from, approach.to, approach.length) }

  if not 0 <= half < 2 * roads.size { return none }
  Road { from, to, length, is_one_way } = roads[half / 2]
  if half % 2 == 0 { return Approach { to, from, length } }
  if is_one_way { none } else { Approach { to: from, from: to, length } }
}

spec fn other_half(half: Int) -> Int {
  if half % 2 == 0 { half + 1 } else { half - 1 }
}

// How many arcs a corner has got from the halves before `end`.
spec fn arcs_before(steps: Steps, roads: [Road], end: Int, corner: Int) -> Int {
  decreases end
  claim 0 <= result <= arc_count

  if end <= 0 { return 0 }
  count = arcs_before(steps, roads, end - 1, corner)
  approach = approach_of(roads, end - 1) else return count
  count + Int(
    approach.to == corner
      and count < arc_count
      and can_be_arc(approach.from, approach.length, steps)
  )
}

spec fn arc_of(steps: Steps, roads: [Road], half: Int) -> Int {
  approach = approach_of(roads, half) else return arc_count
  if can_be_arc(approach.from, approach.length, steps) {
    arcs_before(steps, roads, half, approach.to)
  } else {
    arc_count
  }
}

pub spec fn is_unvisited<E: Entry + Plain + Equal>(junction: Junction<E>) -> Bool {
  junction.sample & ~has_other_roads == 0 and every entry in junction.recent { entry.number() == 0 }
}

// Whether a corner has what it should from the halves before `end`, and nothing else.
spec fn is_filled<E: Entry + Plain + Equal>(
  junction: Junction<E>,
  corner: Corner,
  others: [Approach],
  steps: Steps,
  roads: [Road],
  end: Int,
) -> Bool {
  is_unvisited(junction)
    and (junction.has_others() or every other in others { other.to != corner })
    and (every half in 0..end {
      if approach_of(roads, half) is some(approach) and approach.to == corner {
        arc = arc_of(steps, roads, half)
        if arc < arc_count {
          arc < arcs_before(steps, roads, end, corner)
            and junction.arcs.lengths[arc] == approach.length
            and target.corner(junction.arcs.targets[arc]) == approach.from
            and target.back(junction.arcs.targets[arc]) == arc_of(steps, roads, other_half(half))
        } else {
          others.has(approach)
        }
      }
    })
    and every arc, length in junction.arcs.lengths {
      length == 0 or any half in 0..end {
        approach_of(roads, half)?.to == corner and arc_of(steps, roads, half) == arc
      }
    }
}

spec fn is_part<E: Entry + Plain + Equal>(
  part: [Junction<E>],
  first: Size,
  others: [Approach],
  steps: Steps,
  roads: [Road],
  end: Int,
) -> Bool {
  first + part.size <= u32.max_value()
    and are_roads(others, roads, first, first + part.size)
    and every at, junction in part {
      is_filled(junction, Corner(first + at), others, steps, roads, end)
    }
}

spec fn is_added<E: Entry + Plain + Equal>(
  before: [Junction<E>],
  after: [Junction<E>],
  first: Size,
  others_before: [Approach],
  others: [Approach],
  arc: Int,
  back: Int,
  approach: Approach,
) -> Bool {
  is_other = 0 <= approach.to - first < before.size and arc >= arc_count
  after.size == before.size
    and others == (if is_other { others_before + [approach] } else { others_before })
    and every at, junction in after {
      earlier = before[at]
      if first + at != approach.to {
        junction == earlier
      } else if is_other {
        junction == Junction { ..earlier, sample: earlier.sample | has_other_roads }
      } else {
        junction.recent == earlier.recent
          and junction.sample == earlier.sample
          and every k in 0..arc_count {
            junction.arcs.lengths[k]
                == (if k == arc { approach.length } else { earlier.arcs.lengths[k] })
              and if k == arc {
                target.corner(junction.arcs.targets[k]) == approach.from
                  and target.back(junction.arcs.targets[k]) == back
              } else {
                junction.arcs.targets[k] == earlier.arcs.targets[k]
              }
          }
      }
    }
}

proof fn adds_half<E: Entry + Plain + Equal>(
  before: [Junction<E>],
  after: [Junction<E>],
  first: Size,
  others_before: [Approach],
  others: [Approach],
  steps: Steps,
  roads: [Road],
  half: Int,
) {
  require half >= 0, is_part(before, first, others_before, steps, roads, half)
  require match approach_of(roads, half) {
    some(approach) => is_added(
      before,
      after,
      first,
      others_before,
      others,
      arc_of(steps, roads, half),
      arc_of(steps, roads, other_half(half)),
      approach,
    )
    none => after == before and others == others_before
  }

  claim is_part(after, first, others, steps, roads, half + 1)

  prove every other in others_before { others.has(other) }
  prove every at, junction in after {
    is_filled(junction, Corner(first + at), others, steps, roads, half + 1)
  } by {
    prove is_filled(before[at], Corner(first + at), others_before, steps, roads, half)
    prove arcs_before(steps, roads, half + 1, first + at)
      >= arcs_before(steps, roads, half, first + at)
    cases approach_of(roads, half)?.to == Corner(first + at)
  }
}

proof fn takes_others<E: Entry + Plain + Equal>(
  junction: Junction<E>,
  corner: Corner,
  own: [Approach],
  all: [Approach],
  steps: Steps,
  roads: [Road],
) {
  require is_filled(junction, corner, own, steps, roads, 2 * roads.size)
  require every other in own { all.has(other) }
  require every other in all {
    if other.to == corner { own.has(other) }
  }

  claim is_filled(junction, corner, all, steps, roads, 2 * roads.size)
}

proof fn Network.is_complete<E: Entry + Plain + Equal>(
  self,
  junctions: [Junction<E>],
  roads: [Road],
) {
  require junctions.size <= u32.max_value(), are_on_map(roads, junctions.size), @steps.suit(roads)
  require @arcs == junctions.map(junction => junction.arcs)
  require every other in @others { has_road(roads, other.from, other.to, other.length) }
  require every corner, junction in junctions {
    is_filled(junction, Corner(corner), @others, @steps, roads, 2 * roads.size)
  }

  claim @has_roads(roads)

  prove every half in 0..2 * roads.size {
    if approach_of(roads, half) is some(approach) {
      @has(approach) and @is_arc(roads, approach.to, arc_of(@steps, roads, half))
    }
  } by {
    if approach_of(roads, half) is some(approach) {
      prove is_filled(
        junctions[approach.from],
        approach.from,
        @others,
        @steps,
        roads,
        2 * roads.size,
      )
    }
  }

  prove every number, road in roads {
    approach_of(roads, 2 * number) == Approach { to: road.to, from: road.from, length: road.length }
      and (road.is_one_way
        or approach_of(roads, 2 * number + 1)
          == Approach { to: road.from, from: road.to, length: road.length })
  }
}
