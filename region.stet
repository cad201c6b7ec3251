// The search within a run of corners, which one core takes through a step at a time.

import ./coverage { Coverage }
import ./growing_tree { Rank }
import ./junction { Entry, Junction, Overflows, Target, arc_count, has_other_roads }
import ./network { Network }
import ./roads { Corner }

// A pharmacy reaching a corner. A route has fewer than 2^32 roads, so its length fits in 64 bits.
pub data Arrival { distance: u64, rank: Rank, corner: Corner }

// An arrival whose step and region are known from where it's kept. Its key is how far into the step
// it is, followed by its rank, and its target counts corners from the region's first.
pub data Visit { key: u32, target: Target }

type RankBits = Int where 0 <= it <= 32

// What all of the regions read.
pub data Setting {
  network: Network,
  coverage: Coverage,
  rank_bits: RankBits,
  // A region's size is two to this power.
  region_bits: Int where 0 <= it <= 28,
  region_count: Int where 0 <= it <= max_regions,
}

pub const max_regions = 16

// Where a region keeps the visits that it has made for another, in some step.
pub inline fn Setting.outbox(self, step: u64, region: Size) -> Size {
  Size(step & u64(@network.ring_size - 1)) * max_regions + region
}

pub inline fn Setting.region_of(self, corner: Corner) -> Size { corner >> @region_bits }

pub inline fn Setting.visit(self, arrival: Arrival) -> Visit {
  into_step = arrival.distance & ((u64(1) << @network.step_bits) - 1)
  local = arrival.corner & ((u32(1) << @region_bits) - 1)
  Visit { key: u32((into_step << @rank_bits) | arrival.rank), target: local * 8 + arc_count }
}

pub data Region {
  first_corner: Corner,
  overflows: Overflows = Map(),
  // The visits for the current step.
  inbox: List<List<Visit>> = [],
  outboxes: List<List<Visit>>,
  // The outboxes that it has begun to fill, and the arrivals that can't go in one. The search
  // collects both after each step.
  begun: List<Size> = [],
  irregular: List<Arrival> = [],
  // Scratch space for a step's visits.
  fresh: List<Visit> = [],
  sorted: List<Visit> = [],
}

// How many visits ahead a junction is fetched.
const lookahead = 24

// Takes all of the visits in the inbox.
pub simd fn Region.take_step<E: Entry + Plain + Equal>(
  edit self,
  edit junctions: [Junction<E>],
  setting: Setting,
  step: u64,
) {
  var visits = @fresh.take()
  visits.grow_to(@inbox.sum(each => each.size), Visit { key: 0, target: 0 })
  var count = 0
  for batch in @inbox {
    count += keep_fresh(batch, edit visits[count..], junctions, setting.rank_bits)
  }

  @inbox.clear()
  visits[..count].sort_by_int(visit => visit.key)
  @take_visits(edit junctions, setting, step, visits[..count])
  @fresh = visits
}

// Most visits are from a pharmacy that has been there by a shorter way. This copies the others, and
// returns how many there are.
simd fn keep_fresh<E: Entry + Plain + Equal>(
  visits: [Visit],
  edit fresh: [Visit],
  junctions: [Junction<E>],
  rank_bits: RankBits,
) -> Size {
  rank_mask = u32((1 << rank_bits) - 1)
  for visit in visits.first_items(lookahead) { junctions.prefetch(visit.target / 8) }

  var count = 0
  for at, visit in visits {
    if visits.get(at + lookahead) is some(coming) { junctions.prefetch(coming.target / 8) }
    fresh[count] = visit
    count += Int(not junctions[visit.target / 8].has_recent(visit.key & rank_mask))
  }

  count
}

// The visits are in order of their keys.
pub simd fn Region.take_visits<E: Entry + Plain + Equal>(
  edit self,
  edit junctions: [Junction<E>],
  setting: Setting,
  step: u64,
  visits: [Visit],
) {
  rank_bits = setting.rank_bits
  step_bits = setting.network.step_bits
  region_bits = setting.region_bits
  rank_mask = u32((1 << rank_bits) - 1)
  step_mask = (u64(1) << step_bits) - 1
  target_mask = u32((8 << region_bits) - 1)
  for at, Visit { key, target } in visits {
    if visits.get(at + 8) is some(coming) { junctions.prefetch(coming.target / 8) }
    edit junction = junctions[target / 8]
    corner = @first_corner + target / 8
    rank = key & rank_mask
    if not junction.offer(corner, rank, setting.coverage, edit @overflows) { continue }

    into_step = u64(key) >> rank_bits
    var arcs = u32(0)
    for k in 0..arc_count { arcs |= u32(junction.lengths[k] != 0) << k }
    arcs &= ~(u32(1) << (target % 8))
    while arcs != 0 {
      arc = arcs.trailing_zeros()
      arcs &= arcs - 1
      ahead = into_step + junction.lengths[arc]
      next = junction.targets[arc]
      visit = Visit {
        key: u32(((ahead & step_mask) << rank_bits) | rank),
        target: next & target_mask,
      }

      @send(setting.outbox(step + (ahead >> step_bits), (next / 8) >> region_bits), visit)
    }

    if junction.sample & has_other_roads != 0 {
      @spread(setting, Arrival { distance: (step << step_bits) + into_step, rank, corner })
    }
  }
}

// Sends a pharmacy on along the roads that aren't arcs.
fn Region.spread(edit self, setting: Setting, here: Arrival) {
  for approach in setting.network.other_approaches(here.corner) {
    next = Arrival {
      distance: here.distance + approach.length,
      rank: here.rank,
      corner: approach.from,
    }

    if setting.network.is_ordinary(approach.from, approach.length) {
      step = next.distance >> setting.network.step_bits
      @send(setting.outbox(step, setting.region_of(next.corner)), setting.visit(next))
    } else {
      @irregular.push(next)
    }
  }
}

inline fn Region.send(edit self, outbox: Size, visit: Visit) {
  edit visits = @outboxes[outbox]
  if visits.is_empty() { @begun.push(outbox) }
  visits.push(visit)
}
