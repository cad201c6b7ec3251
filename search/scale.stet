// How the search cuts distances into steps and corners into regions, and packs an arrival.

import ../roads { Corner }
import ./arrivals { Arrival }
import ./steps { RingSize, StepBits }
import ./target { back_limit }
import ./visit { Visit }
import ./world { is_before }

pub const max_regions = 32

pub type RankBits = Int where 0 <= it <= 32
pub type RegionBits = Int where 0 <= it <= 28

// A step's length and a region's size are two to these powers.
pub data Scale {
  step_bits: StepBits,
  rank_bits: RankBits,
  region_bits: RegionBits,
  ring_size: RingSize,
} where step_bits + rank_bits <= 32

pub inline fn Scale.step_of(self, arrival: Arrival) -> u64 { arrival.distance >> @step_bits }

// Nothing in a step comes before this.
pub spec fn Scale.start_of(self, step: u64) -> Arrival {
  Arrival { distance: step <<% @step_bits, rank: 0, corner: 0 }
}

pub inline fn Scale.region_of(self, corner: Corner) -> Size { corner >> @region_bits }

// A corner, counted from the first in its region.
pub inline fn Scale.local(self, corner: Corner) -> u32 { corner & ((u32(1) << @region_bits) - 1) }

pub inline fn Scale.region_size(self) -> Size { 1 << @region_bits }

pub inline fn Scale.place_in_ring(self, step: u64) -> Size {
  claim result < @ring_size

  Size(step & u64(@ring_size - 1))
}

// What orders the arrivals in a step.
pub inline fn Scale.key(self, arrival: Arrival) -> u32 {
  into_step = arrival.distance & ((u64(1) << @step_bits) - 1)
  u32.wrap(into_step <<% @rank_bits) | arrival.rank
}

pub spec fn Scale.has_rank(self, arrival: Arrival) -> Bool { u64(arrival.rank) >> @rank_bits == 0 }

pub inline fn Scale.visit(self, arrival: Arrival, back: u32) -> Visit {
  claim if @has_rank(arrival) and back < back_limit {
    @stands_for(result, arrival) and visit.back(result) == back
  } by {
    @unpacks(arrival)
  }

  visit.new(@local(arrival.corner), @key(arrival), back)
}

pub spec fn Scale.stands_for(self, packed: Visit, arrival: Arrival) -> Bool {
  visit.corner(packed) == @local(arrival.corner)
    and visit.key(packed) == @key(arrival)
    and @has_rank(arrival)
    and @arrival(packed, @step_of(arrival), @region_of(arrival.corner)) == arrival
}

pub inline fn Scale.rank_of(self, packed: Visit) -> u32 {
  visit.key(packed) & u32((1 << @rank_bits) - 1)
}

pub inline fn Scale.arrival(self, packed: Visit, step: u64, region: Size) -> Arrival {
  Arrival {
    distance: (step <<% @step_bits) | (u64(visit.key(packed)) >> @rank_bits),
    rank: @rank_of(packed),
    corner: (u32.wrap(region) <<% @region_bits) | visit.corner(packed),
  }
}

proof fn Scale.unpacks(self, arrival: Arrival) {
  claim if @has_rank(arrival) {
    (@step_of(arrival) <<% @step_bits) | (u64(@key(arrival)) >> @rank_bits) == arrival.distance
      and @key(arrival) & u32((1 << @rank_bits) - 1) == arrival.rank
  } by bits

  claim (u32.wrap(@region_of(arrival.corner)) <<% @region_bits) | @local(arrival.corner)
    == arrival.corner by bits
}

pub proof fn Scale.keys_order(self, a: Arrival, b: Arrival) {
  require @has_rank(a), @has_rank(b), @step_of(a) == @step_of(b)
  claim is_before(a, b) == (@key(a) < @key(b)) by bits
}

pub proof fn Scale.places_differ(self, a: u64, b: u64) {
  require a < b < a + @ring_size
  claim @place_in_ring(a) != @place_in_ring(b) by bits
}

pub proof fn Scale.splits(self, corner: Corner) {
  claim corner == @region_of(corner) * @region_size() + @local(corner)
  claim @local(corner) < @region_size() and @local(corner) >> @region_bits == 0
}

pub proof fn Scale.starts(self, step: u64) {
  require step <= u64.max_value() >> @step_bits
  claim @step_of(@start_of(step)) == step
  claim every arrival: Arrival {
    if @step_of(arrival) == step { not is_before(arrival, @start_of(step)) }
  }
}

pub proof fn Scale.goes_round(self, step: u64, later: u64) {
  require step <= later < step + @ring_size

  spec place = @place_in_ring(step) + (later - step)
  claim @place_in_ring(later) == if place < @ring_size { place } else { place - @ring_size }
}
