// What all of the search's regions read.

import ../claims/routes { max_distance }
import ./arrivals { Arrival }
import ./coverage { Coverage }
import ./junction { arc_count }
import ./network { Network }
import ./scale { Scale, max_regions }
import ./target { back_limit }
import ./visit { Visit }
import ./world { World, is_before }

pub data Setting {
  network: Network,
  coverage: Coverage,
  scale: Scale,
  region_count: Int where 0 <= it <= max_regions,
  keeps_distances: Bool,
  world: ProofOnly<World>,
}

pub spec fn Setting.is_valid(self) -> Bool {
  @world.is_valid()
    and identical(@world.coverage, @coverage)
    and @has_roads()
    and @network.steps.bits == @scale.step_bits
    and @network.steps.ring_size == @scale.ring_size
    and @world.homes.size >> @scale.rank_bits == 0
    and @region_count == Int(@world.corner_count).ceil_div(@scale.region_size())
}

pub spec fn Setting.has_roads(self) -> Bool {
  opaque

  @network.has_roads(@world.roads)
}

pub inline fn Setting.is_crowded(self, arrival: Arrival) -> Bool {
  @network.steps.is_crowded(arrival.corner)
}

// The search can stop after this step, since no shortest route is longer.
pub inline fn Setting.last_step(self) -> u64 { max_distance >> @scale.step_bits }

// Whether nothing is lost by not going on along this arc.
pub spec fn Setting.leads_back(self, arrival: Arrival, arc: Int) -> Bool {
  not 0 <= arc < arc_count
    or (@network.arcs.get(arrival.corner) is some(arcs)
      and @world.has_passed(target.corner(arcs.targets[arc]), arrival.rank, arrival.distance))
}

// Whether a visit stands for a real arrival in this step and region.
pub spec fn Setting.is_visit(self, packed: Visit, step: u64, region: Size) -> Bool {
  arrival = @scale.arrival(packed, step, region)
  @scale.step_of(arrival) == step
    and @scale.region_of(arrival.corner) == region
    and @scale.stands_for(packed, arrival)
    and @world.is_real(arrival)
    and @leads_back(arrival, visit.back(packed))
}

// Whether these are visits to corners that can take a whole step's arrivals together.
pub spec fn Setting.are_ordinary(self, visits: [Visit], step: u64, region: Size) -> Bool {
  every packed in visits {
    @is_visit(packed, step, region) and not @is_crowded(@scale.arrival(packed, step, region))
  }
}

pub spec fn Setting.has_visit(
  self,
  visits: [Visit],
  step: u64,
  region: Size,
  arrival: Arrival,
) -> Bool {
  any packed in visits { @scale.arrival(packed, step, region) == arrival }
}

// Whether an arrival can still be taken in its turn, if the search has got as far as `last`.
pub spec fn Setting.is_ahead(self, arrival: Arrival, last: Arrival) -> Bool {
  @world.is_real(arrival)
    and not is_before(arrival, last)
    and (@scale.step_of(arrival) > @scale.step_of(last)
      or (@scale.step_of(arrival) == @scale.step_of(last) and @is_crowded(arrival)))
}

pub proof fn Setting.places(self, arrival: Arrival) {
  require @is_valid(), @world.is_real(arrival)
  claim @scale.has_rank(arrival)
  claim @scale.region_of(arrival.corner) < @region_count
}

pub inline fn Setting.visit(self, arrival: Arrival, back: u32) -> Visit {
  proved require @is_valid()
    and @world.is_real(arrival)
    and back < back_limit
    and @leads_back(arrival, back)
  claim @is_visit(result, @scale.step_of(arrival), @scale.region_of(arrival.corner))
  claim @scale.arrival(result, @scale.step_of(arrival), @scale.region_of(arrival.corner)) == arrival

  proof @places(arrival)
  @scale.visit(arrival, back)
}
