// The search within a run of corners, which one core takes through a step at a time.

import ./arrivals { Arrival }
import ./coverage { Coverage }
import ./junction { Entry, Junction, Overflows, arc_count, has_other_roads }
import ./network { Network }
import ./roads { Corner }
import ./sorter
import ./visit { Visit }

type RankBits = Int where 0 <= it <= 32

// What all of the regions read.
pub data Setting {
  network: Network,
  coverage: Coverage,
  rank_bits: RankBits,
  // A region's size is two to this power.
  region_bits: Int where 0 <= it <= 28,
  region_count: Int where 0 <= it <= max_regions,
}

pub const max_regions = 32

pub inline fn Setting.place_in_ring(self, step: u64) -> Size {
  Size(step & u64(@network.steps.ring_size - 1))
}

// Where a region keeps the visits that it has made for another, in some step.
pub inline fn Setting.outbox(self, step: u64, region: Size) -> Size {
  @place_in_ring(step) * max_regions + region
}

pub inline fn Setting.region_of(self, corner: Corner) -> Size { corner >> @region_bits }

// What orders the arrivals in a step.
pub inline fn Setting.key(self, arrival: Arrival) -> u32 {
  into_step = arrival.distance & ((u64(1) << @network.steps.bits) - 1)
  u32((into_step << @rank_bits) | arrival.rank)
}

pub inline fn Setting.visit(self, arrival: Arrival) -> Visit {
  local = arrival.corner & ((u32(1) << @region_bits) - 1)
  visit.new(local, @key(arrival), arc_count)
}

pub data Region {
  first_corner: Corner,
  overflows: Overflows = Map(),
  // The visits for the current step.
  inbox: List<List<Visit>> = [],
  outboxes: List<List<Visit>>,
  // The outboxes that it has begun to fill, and the arrivals that can't go in one. The search
  // collects both after each step.
  begun: List<Size> = [],
  irregular: List<Arrival> = [],
}

// How many visits are sifted at a time.
const batch_size = 64

// Takes all of the visits in the inbox. Only the order of those to the same corner matters, and
// going by corner keeps the junctions and the schedules that are read close together.
pub simd fn Region.take_step<E: Entry + Plain + Equal>(
  edit self,
  edit junctions: [Junction<E>],
  setting: Setting,
  step: u64,
) {
  visits = sorter.sort(@inbox, setting.region_bits)
  count = visits.size
  @inbox.clear()

  rank_mask = u32((1 << setting.rank_bits) - 1)
  for first in visits.first_items(batch_size) { junctions.prefetch(visit.corner(first)) }

  // Half of the visits are from a pharmacy that has been there by a shorter way. No branch could be
  // guessed, so those are sifted out without one.
  var fresh = [Visit(0); batch_size]
  for start in 0..count by batch_size {
    var fresh_count = 0
    for here in visits[start..].first_items(batch_size) {
      rank = visit.key(here) & rank_mask
      setting.coverage.samples.prefetch(rank)
      fresh[fresh_count] = here
      fresh_count += Int(not junctions[visit.corner(here)].has_recent(rank))
    }

    coming = visits[min(start + batch_size, count)..].first_items(batch_size)
    @take_visits(edit junctions, setting, step, fresh[..fresh_count], coming)
  }
}

// Takes some visits, which are in order, and meanwhile fetches the junctions of those to come.
pub inline fn Region.take_visits<E: Entry + Plain + Equal>(
  edit self,
  edit junctions: [Junction<E>],
  setting: Setting,
  step: u64,
  visits: [Visit],
  coming: [Visit] = [],
) {
  rank_bits = setting.rank_bits
  step_bits = setting.network.steps.bits
  region_bits = setting.region_bits
  rank_mask = u32((1 << rank_bits) - 1)
  step_mask = (u64(1) << step_bits) - 1
  corner_mask = u32((1 << region_bits) - 1)
  for at in 2 * visits.size..coming.size { junctions.prefetch(visit.corner(coming[at])) }
  for at, here in visits {
    if coming.get(2 * at) is some(soon) { junctions.prefetch(visit.corner(soon)) }
    if coming.get(2 * at + 1) is some(soon) { junctions.prefetch(visit.corner(soon)) }
    edit junction = junctions[visit.corner(here)]
    corner = @first_corner + visit.corner(here)
    rank = visit.key(here) & rank_mask
    if not junction.offer(corner, rank, setting.coverage, edit @overflows, proof_only([])) {
      continue
    }

    into_step = u64(visit.key(here)) >> rank_bits
    var arcs = u32(0)
    for k in 0..arc_count { arcs |= u32(junction.arcs.lengths[k] != 0) << k }
    arcs &= ~(u32(1) << visit.back(here))
    while arcs != 0 {
      arc = arcs.trailing_zeros()
      arcs &= arcs - 1
      ahead = into_step + junction.arcs.lengths[arc]
      next = junction.arcs.targets[arc] / 8
      key = u32(((ahead & step_mask) << rank_bits) | rank)
      outbox = setting.outbox(step + (ahead >> step_bits), next >> region_bits)
      @send(outbox, visit.new(next & corner_mask, key, junction.arcs.targets[arc] % 8))
    }

    if junction.sample & has_other_roads != 0 {
      @spread(setting, Arrival { distance: (step << step_bits) + into_step, rank, corner })
    }
  }
}

// Sends a pharmacy on along the roads that aren't arcs.
fn Region.spread(edit self, setting: Setting, here: Arrival) {
  for approach in setting.network.other_approaches(here.corner) {
    next = Arrival {
      distance: here.distance + approach.length,
      rank: here.rank,
      corner: approach.from,
    }

    if setting.network.steps.is_ordinary(approach.from, approach.length) {
      step = next.distance >> setting.network.steps.bits
      @send(setting.outbox(step, setting.region_of(next.corner)), setting.visit(next))
    } else {
      @irregular.push(next)
    }
  }
}

inline fn Region.send(edit self, outbox: Size, next: Visit) {
  edit visits = @outboxes[outbox]
  if visits.is_empty() { @begun.push(outbox) }
  visits.push(next)
}
