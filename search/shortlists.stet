// The lists of a region's corners. Most of each is in its junction, which the search keeps.

import ../roads { Corner }
import ./arrivals { Arrival }
import ./junction { Entry, Junction, Overflows }
import ./setting { Setting }
import ./world { distances_of, is_before, is_listed, ranks_of }

pub data Shortlists {
  region: Size,
  overflows: Overflows = Map(),
  // The distances on each list, by corner within the region. It's empty if they aren't being kept.
  distances: List<List<u64>>,
  // The arrivals on each list, for all corners. Those of other regions are left empty.
  all: ProofOnly<List<List<Arrival>>>,
}

pub spec fn Shortlists.has(self, arrival: Arrival) -> Bool { is_listed(@all, arrival) }

pub spec fn Shortlists.is_valid(self, setting: Setting) -> Bool {
  @all.size == setting.world.corner_count
    and are_distances_kept(@distances, @all, @region, setting)
    and (every corner: Corner {
      if @overflows.has(corner) { setting.scale.region_of(corner) == @region }
    })
    and every corner: Corner {
      if @all.get(corner) is some(list) {
        setting.world.is_list(list, corner)
          and (list.is_empty() or setting.scale.region_of(corner) == @region)
      }
    }
}

// Whether a region has the distances on its lists, if they're being kept.
pub spec fn are_distances_kept(
  distances: [List<u64>],
  all: [List<Arrival>],
  region: Size,
  setting: Setting,
) -> Bool {
  opaque

  not setting.keeps_distances
    or (distances.size == setting.scale.region_size() and every corner: Corner {
      if corner < all.size and setting.scale.region_of(corner) == region {
        distances.get(setting.scale.local(corner)) == distances_of(all[corner])
      }
    })
}

// Whether this is the junction of one of the region's corners.
pub spec fn Shortlists.fits<E: Entry + Plain + Equal>(
  self,
  corner: Corner,
  junction: Junction<E>,
  setting: Setting,
) -> Bool {
  @all.get(corner) is some(list)
    and junction.has_hours(@overflows.get(corner), ranks_of(list), setting.coverage)
    and setting.network.fits(corner, junction.arcs, junction.has_others())
}

// Whether these are the junctions of the region's corners.
pub spec fn Shortlists.fit<E: Entry + Plain + Equal>(
  self,
  junctions: [Junction<E>],
  setting: Setting,
) -> Bool {
  setting.world.homes.size <= E.max_number() and every corner: Corner {
    if corner < @all.size and setting.scale.region_of(corner) == @region {
      junctions.get(setting.scale.local(corner)) is some(junction)
        and @fits(corner, junction, setting)
    }
  }
}

// Whether nothing that's listed at its corner comes after an arrival.
pub spec fn Shortlists.awaits(self, arrival: Arrival) -> Bool {
  every listed: Arrival {
    if @has(listed) and listed.corner == arrival.corner { not is_before(arrival, listed) }
  }
}

// Lists an arrival and returns true, unless its corner's list already covers its hours.
pub inline fn Shortlists.offer<E: Entry + Plain + Equal>(
  edit self,
  edit junctions: [Junction<E>],
  arrival: Arrival,
  local: u32,
  setting: Setting,
) -> Bool {
  proved require setting.is_valid() and @is_valid(setting) and @fit(junctions, setting)
  proved require setting.world.is_real(arrival) and @awaits(arrival)
  proved require setting.scale.region_of(arrival.corner) == @region
    and setting.scale.local(arrival.corner) == local
  claim @region == old @region and @is_valid(setting) and @fit(junctions, setting)
  claim every each: Arrival {
    @has(each) == ((old self).has(each) or (result and each == arrival))
  }

  claim @has(arrival) or not setting.world.is_best(arrival)
  claim junctions.get(local) is some(junction)
    and setting.network.fits(arrival.corner, junction.arcs, junction.has_others())

  spec list = @all[arrival.corner]
  proof @has_few_overflows(setting)
  proof setting.world.takes_turn(list, arrival)
  is_new = junctions[local].offer(
    arrival.corner,
    arrival.rank,
    setting.coverage,
    edit @overflows,
    proof_only(ranks_of(list)),
  )
  if is_new {
    add_distance(edit @distances, arrival, local, setting, @all, proof_only(@region))
  }

  prove ranks_of(list + [arrival]) == ranks_of(list) + [arrival.rank]
  @all = proof_only(if is_new { @all.with_item_at(arrival.corner, list + [arrival]) } else { @all })
  prove @fits(arrival.corner, junctions[local], setting)
  prove every corner: Corner {
    if corner < @all.size
        and setting.scale.region_of(corner) == @region
        and corner != arrival.corner {
      junctions.get(setting.scale.local(corner)) is some(junction)
        and @fits(corner, junction, setting)
    }
  } by {
    setting.scale.splits(arrival.corner)
  }

  is_new
}

inline fn add_distance(
  edit distances: [List<u64>],
  arrival: Arrival,
  local: u32,
  setting: Setting,
  all: ProofOnly<List<List<Arrival>>>,
  region: ProofOnly<Size>,
) {
  proved require are_distances_kept(distances, all, region, setting) and arrival.corner < all.size
  proved require setting.scale.region_of(arrival.corner) == region
    and setting.scale.local(arrival.corner) == local
  claim are_distances_kept(
    distances,
    all.with_item_at(arrival.corner, all[arrival.corner] + [arrival]),
    region,
    setting,
  )

  if setting.keeps_distances { distances[local].push(arrival.distance) }
}

proof fn Shortlists.has_few_overflows(self, setting: Setting) {
  require @is_valid(setting)
  claim @overflows.size <= 1 << 28

  prove every corner in @overflows.keys() {
    corner == @region * setting.scale.region_size() + setting.scale.local(corner)
      and setting.scale.local(corner) < 1 << 28
  } by {
    setting.scale.splits(corner)
  }

  pigeonhole_in_range(@overflows.keys(), corner => Int(setting.scale.local(corner)), 0, 1 << 28)
}

// A pharmacy that's on the list already needn't be offered again.
pub proof fn Shortlists.has_come<E: Entry + Plain + Equal>(
  self,
  arrival: Arrival,
  junction: Junction<E>,
  setting: Setting,
) {
  require setting.is_valid(), @is_valid(setting), setting.world.is_real(arrival), @awaits(arrival)
  require @fits(arrival.corner, junction, setting)
  claim if junction.recent.any(entry => entry.number() == arrival.rank + 1) {
    @has(arrival) or not setting.world.is_best(arrival)
  }

  setting.world.takes_turn(@all[arrival.corner], arrival)
}
