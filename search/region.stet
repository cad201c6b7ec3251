// The search within a run of corners, which one core takes through a step at a time.

part proofs/region

import ./arrivals { Arrival }
import ./junction { Entry, Junction }
import ./post { Post }
import ./setting { Setting }
import ./shortlists { Shortlists }
import ./sorter { is_in_order }
import ./visit { Visit }
import ./world { is_before }

pub data Region {
  lists: Shortlists,
  // The visits for the current step.
  inbox: List<List<Visit>> = [],
  post: Post,
}

pub spec fn Region.has_inbox(self, setting: Setting, step: u64) -> Bool {
  every visits in @inbox { setting.are_ordinary(visits, step, @lists.region) }
}

pub spec fn Region.expects(self, setting: Setting, step: u64, arrival: Arrival) -> Bool {
  any visits in @inbox { setting.has_visit(visits, step, @lists.region, arrival) }
}

// Whether the region is in good order, if the search has got as far as `last`.
pub spec fn Region.is_at(self, setting: Setting, last: Arrival) -> Bool {
  @lists.is_valid(setting) and @post.is_ahead(setting, last)
}

// Whether the region has lost nothing since then, and has sent on all that it has listed.
pub spec fn Region.follows(self, before: Region, setting: Setting) -> Bool {
  @lists.region == before.lists.region
    and @post.extends(before.post, setting)
    and (every arrival: Arrival {
      if before.lists.has(arrival) { @lists.has(arrival) }
    })
    and every here: Arrival {
      every next: Arrival {
        if @lists.has(here)
            and not before.lists.has(here)
            and setting.world.brings(here, next)
            and setting.world.is_best(next) {
          @post.has(setting, next)
        }
      }
    }
}

// Whether the region has listed each of these visits that's among the best, and nothing else.
pub spec fn Region.has_taken(
  self,
  before: Region,
  visits: [Visit],
  setting: Setting,
  step: u64,
) -> Bool {
  (every packed in visits {
    arrival = setting.scale.arrival(packed, step, @lists.region)
    @lists.has(arrival) or not setting.world.is_best(arrival)
  })
    and every arrival: Arrival {
      if @lists.has(arrival) {
        before.lists.has(arrival) or setting.has_visit(visits, step, @lists.region, arrival)
      }
    }
}

// Whether these visits can be taken next, in this order.
pub spec fn Region.awaits(
  self,
  visits: [Visit],
  setting: Setting,
  step: u64,
  last: Arrival,
) -> Bool {
  setting.is_valid()
    and setting.scale.step_of(last) == step <= setting.last_step()
    and is_in_order(visits)
    and every packed in visits {
      arrival = setting.scale.arrival(packed, step, @lists.region)
      setting.is_visit(packed, step, @lists.region)
        and not is_before(arrival, last)
        and @lists.awaits(arrival)
    }
}

// Whether the region has gone through its inbox since then.
pub spec fn Region.has_stepped(self, before: Region, setting: Setting, step: u64) -> Bool {
  @inbox.is_empty()
    and @follows(before, setting)
    and (every arrival: Arrival {
      if before.expects(setting, step, arrival) and setting.world.is_best(arrival) {
        @lists.has(arrival)
      }
    })
    and every arrival: Arrival {
      if @lists.has(arrival) and not before.lists.has(arrival) {
        setting.scale.step_of(arrival) == step and not setting.is_crowded(arrival)
      }
    }
}

// Whether the region can take its inbox, as a step begins.
pub spec fn Region.is_ready(self, setting: Setting, step: u64) -> Bool {
  @has_inbox(setting, step)
    and (@inbox.is_empty() or every arrival: Arrival {
      if @lists.has(arrival) { setting.scale.step_of(arrival) < step }
    })
}

// How many visits are sifted at a time.
const batch_size = 64

// Takes all of the visits in the inbox. Only the order of those to the same corner matters, and
// going by corner keeps the junctions and the schedules that are read close together.
pub simd fn Region.take_step<E: Entry + Plain + Equal>(
  edit self,
  edit junctions: [Junction<E>],
  setting: Setting,
  step: u64,
) {
  proved require setting.is_valid() and step <= setting.last_step() and @is_ready(setting, step)
  proved require @is_at(setting, setting.scale.start_of(step)) and @lists.fit(junctions, setting)
  claim never panics
  claim terminates
  claim @is_at(setting, setting.scale.start_of(step)) and @lists.fit(junctions, setting)
  claim @has_stepped(old self, setting, step)
  claim if (old @inbox).is_empty() { identical(self, old self) }

  if @inbox.is_empty() { return }

  spec last = setting.scale.start_of(step)

  sorted = sorter.sort(@inbox, setting.scale.region_bits)
  prove setting.are_ordinary(sorted, step, @lists.region) by {
    prove every packed in sorted {
      sorted.has(packed) and any visits in @inbox { visits.has(packed) }
    }
  }

  proof @awaits_step(sorted, setting, step)
  @inbox.clear()
  for first in sorted.first_items(batch_size) { junctions.prefetch(visit.corner(first)) }

  spec before = self
  var fresh = [Visit(0); batch_size], start = 0
  while start < sorted.size {
    invariant 0 <= start <= sorted.size and @inbox.is_empty()
    invariant @follows(before, setting) and @has_taken(before, sorted[..start], setting, step)
    decreases sorted.size - start

    end = min(start + batch_size, sorted.size)
    proof @still_awaits(before, sorted, start, end, setting, step, last)
    spec earlier = self
    count =
      @sift(junctions, setting, proof_only(step), sorted[start..end], edit fresh, proof_only(last))
    coming = sorted[end..].first_items(batch_size)
    @take_visits(edit junctions, setting, step, fresh[..count], coming, proof_only(last))
    proof @takes_more(earlier, before, sorted, start, end, fresh[..count], setting, step)
    start = end
  }

  prove every arrival: Arrival {
    if (old self).expects(setting, step, arrival) {
      setting.has_visit(sorted, step, @lists.region, arrival)
    }
  } by {
    prove every visits in old @inbox {
      every packed in visits { visits.has(packed) and sorted.has(packed) }
    }
  }
}

// Half of the visits are from a pharmacy that has been there by a shorter way. No branch could be
// guessed, so those are sifted out without one. Returns how many are left.
inline fn Region.sift<E: Entry + Plain + Equal>(
  self,
  junctions: [Junction<E>],
  setting: Setting,
  step: ProofOnly<u64>,
  visits: [Visit],
  edit fresh: [Visit; batch_size],
  last: ProofOnly<Arrival>,
) -> Size {
  require visits.size <= batch_size
  proved require @lists.is_valid(setting)
    and @lists.fit(junctions, setting)
    and @awaits(visits, setting, step, last)
  claim result <= batch_size
    and @awaits(fresh[..result], setting, step, last)
    and @has_sifted(visits, fresh[..result], setting, step)

  scale = setting.scale
  var count = 0
  for at, here in visits {
    invariant 0 <= count <= at
      and is_in_order(fresh[..count])
      and @has_sifted(visits[..at], fresh[..count], setting, step)

    spec arrival = scale.arrival(here, step, @lists.region)
    spec kept = fresh[..count]
    prove setting.is_visit(here, step, @lists.region)
      and @lists.fits(arrival.corner, junctions[visit.corner(here)], setting)
    proof @lists.has_come(arrival, junctions[visit.corner(here)], setting)
    rank = scale.rank_of(here)
    setting.coverage.samples.prefetch(rank)
    fresh[count] = here
    count += Int(not junctions[visit.corner(here)].has_recent(rank))

    // The visit is always written, but it's only kept if the count moves past it.
    prove fresh[..count] == if count > kept.size { kept + [here] } else { kept }

    // The proof is much slower without this.
    prove visits[..at + 1] == visits[..at] + [here]
  }

  count
}

// Takes some visits, which are in order, and meanwhile fetches the junctions of those to come.
pub inline fn Region.take_visits<E: Entry + Plain + Equal>(
  edit self,
  edit junctions: [Junction<E>],
  setting: Setting,
  step: u64,
  visits: [Visit],
  coming: [Visit],
  last: ProofOnly<Arrival>,
) {
  proved require @is_at(setting, last)
    and @lists.fit(junctions, setting)
    and @awaits(visits, setting, step, last)
  claim @is_at(setting, last) and @lists.fit(junctions, setting) and @inbox == old @inbox
  claim @follows(old self, setting) and @has_taken(old self, visits, setting, step)

  for at in 2 * visits.size..coming.size { junctions.prefetch(visit.corner(coming[at])) }
  for at, here in visits {
    // The region stays in good order.
    invariant @is_at(setting, last) and @lists.fit(junctions, setting) and @inbox == old @inbox

    // It has taken the visits so far, and sent on those that it listed.
    invariant @follows(old self, setting) and @has_taken(old self, visits[..at], setting, step)

    if coming.get(2 * at) is some(soon) { junctions.prefetch(visit.corner(soon)) }
    if coming.get(2 * at + 1) is some(soon) { junctions.prefetch(visit.corner(soon)) }
    proof @still_awaits(old self, visits, at, at + 1, setting, step, last)
    @take_visit(edit junctions, setting, step, here, last)
  }
}

pub inline fn Region.take_visit<E: Entry + Plain + Equal>(
  edit self,
  edit junctions: [Junction<E>],
  setting: Setting,
  step: u64,
  here: Visit,
  last: ProofOnly<Arrival>,
) {
  proved require @is_at(setting, last)
    and @lists.fit(junctions, setting)
    and @awaits([here], setting, step, last)
  claim @is_at(setting, last) and @lists.fit(junctions, setting) and @inbox == old @inbox
  claim @follows(old self, setting) and @has_taken(old self, [here], setting, step)

  arrival = setting.scale.arrival(here, step, @lists.region)
  prove setting.is_visit(here, step, @lists.region)
    and setting.has_visit([here], step, @lists.region, arrival)
  if @lists.offer(edit junctions, arrival, visit.corner(here), setting) {
    junction = junctions[visit.corner(here)]
    @post.spread(arrival, junction.arcs, junction.has_others(), visit.back(here), setting, last)
  }
}
