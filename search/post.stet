// The arrivals that a region has sent on, and that haven't been delivered.

import ../claims/routes { has_road }
import ./arrivals { Arrival }
import ./junction { Arcs, arc_count }
import ./network { Approach }
import ./scale { max_regions }
import ./setting { Setting }
import ./target { back_limit }
import ./visit { Visit }
import ./world { is_before }

// The visits for one region in one step.
pub data Outbox { visits: List<Visit> = [], step: ProofOnly<u64> = proof_only(0) }

pub data Post {
  // For each place in the ring of steps, an outbox for each region.
  outboxes: List<Outbox>,
  // The outboxes that it has begun to fill, and the arrivals that can't go in one. The search
  // collects both after each step.
  begun: List<Size> = [],
  irregular: List<Arrival> = [],
}

pub spec fn is_outbox(number: Int, setting: Setting) -> Bool {
  0 <= number < setting.scale.ring_size * max_regions
    and number % max_regions < setting.region_count
}

// Whether the outboxes have real visits, for the ring of steps from `first` on.
pub spec fn Post.is_valid(self, setting: Setting, first: Int) -> Bool {
  @outboxes.size == setting.scale.ring_size * max_regions
    and (every number in @begun { is_outbox(number, setting) })
    and every number, outbox in @outboxes {
      outbox.visits.is_empty()
        or (first <= outbox.step < first + setting.scale.ring_size
          and setting.scale.place_in_ring(outbox.step) == number / max_regions
          and setting.are_ordinary(outbox.visits, outbox.step, number % max_regions))
    }
}

pub spec fn Post.is_ahead(self, setting: Setting, last: Arrival) -> Bool {
  @is_valid(setting, setting.scale.step_of(last) + 1)
    and every arrival in @irregular { setting.is_ahead(arrival, last) }
}

pub spec fn Post.has_visit(self, setting: Setting, arrival: Arrival) -> Bool {
  any number, outbox in @outboxes {
    setting.has_visit(outbox.visits, outbox.step, number % max_regions, arrival)
  }
}

pub spec fn Post.has(self, setting: Setting, arrival: Arrival) -> Bool {
  @has_visit(setting, arrival) or @irregular.has(arrival)
}

pub spec fn Post.is_filled(self, number: Int) -> Bool {
  @outboxes.get(number) is some(outbox) and not outbox.visits.is_empty()
}

// Whether nothing has been lost since then, and each outbox that's been begun is noted.
pub spec fn Post.extends(self, before: Post, setting: Setting) -> Bool {
  (every arrival: Arrival {
    if before.has(setting, arrival) { @has(setting, arrival) }
  })
    and (every number in before.begun { @begun.has(number) })
    and every number in 0..@outboxes.size {
      if @is_filled(number) { before.is_filled(number) or @begun.has(number) }
    }
}

// Whether a pharmacy that's arriving can be sent on, if the search has got as far as `last`.
spec fn can_spread(here: Arrival, setting: Setting, last: Arrival) -> Bool {
  setting.is_valid()
    and setting.world.is_real(here)
    and not is_before(here, last)
    and setting.scale.step_of(here) == setting.scale.step_of(last) <= setting.last_step()
}

// Sends a pharmacy on along all of the roads to its corner, but for the arc that leads back.
pub inline fn Post.spread(
  edit self,
  here: Arrival,
  arcs: Arcs,
  has_others: Bool,
  back: u32,
  setting: Setting,
  last: ProofOnly<Arrival>,
) {
  proved require can_spread(here, setting, last) and @is_ahead(setting, last)
  proved require setting.network.fits(here.corner, arcs, has_others)
    and back < back_limit
    and setting.leads_back(here, back)
  claim @is_ahead(setting, last) and @extends(old self, setting)
  claim every next: Arrival {
    if setting.world.brings(here, next) and setting.world.is_best(next) { @has(setting, next) }
  }

  var left = u32(0)
  for k in 0..arc_count { left |= u32(arcs.lengths[k] != 0) << k }
  left &= ~(u32(1) << back)
  prove left < 16
    and every k in 0..arc_count { has_bit(left, k) == (arcs.lengths[k] != 0 and k != back) }
  while left != 0 {
    invariant left < 16 and every k in 0..arc_count {
      if has_bit(left, k) {
        arcs.lengths[k] != 0
      } else {
        arcs.lengths[k] == 0 or k == back or @has(setting, along(here, arcs, k))
      }
    }

    decreases left

    arc = left.trailing_zeros()

    left &= left - 1
    next = along(here, arcs, arc)
    proof follows_arc(here, arcs, arc, setting, last)
    @send(next, target.back(arcs.targets[arc]), setting, last)
  }

  if has_others { @spread_others(here, setting, last) }
  prove every next: Arrival {
    if setting.world.brings(here, next) and setting.world.is_best(next) { @has(setting, next) }
  } by {
    has_way_on(here, next, arcs, setting)
  }
}

inline fn along(here: Arrival, arcs: Arcs, arc: Size) -> Arrival {
  require arc < arc_count

  // The sum can't wrap before the search's last step.
  Arrival {
    distance: here.distance +% arcs.lengths[arc],
    rank: here.rank,
    corner: target.corner(arcs.targets[arc]),
  }
}

inline fn by_way_of(here: Arrival, approach: Approach) -> Arrival {
  Arrival { distance: here.distance +% approach.length, rank: here.rank, corner: approach.from }
}

// Sends a pharmacy on along the roads that aren't arcs.
fn Post.spread_others(edit self, here: Arrival, setting: Setting, last: ProofOnly<Arrival>) {
  proved require can_spread(here, setting, last) and @is_ahead(setting, last)
  claim never panics
  claim terminates
  claim @is_ahead(setting, last) and @extends(old self, setting)
  claim every other in setting.network.others {
    if other.to == here.corner { @has(setting, by_way_of(here, other)) }
  }

  others = setting.network.other_approaches(here.corner)
  for at, approach in others {
    invariant every done in others[..at] { @has(setting, by_way_of(here, done)) }

    next = by_way_of(here, approach)
    proof follows_road(here, approach, setting, last)
    if setting.network.steps.is_ordinary(approach.from, approach.length) {
      @send(next, arc_count, setting, last)
    } else {
      @irregular.push(next)
    }
  }
}

spec fn is_in_ring(next: Arrival, setting: Setting, last: Arrival) -> Bool {
  0 < setting.scale.step_of(next) - setting.scale.step_of(last) < setting.scale.ring_size
    and setting.world.is_real(next)
    and not setting.is_crowded(next)
}

inline fn Post.send(
  edit self,
  next: Arrival,
  back: u32,
  setting: Setting,
  last: ProofOnly<Arrival>,
) {
  proved require setting.is_valid() and @is_ahead(setting, last) and is_in_ring(next, setting, last)
  proved require back < back_limit and setting.leads_back(next, back)
  claim @is_ahead(setting, last) and @extends(old self, setting) and @has(setting, next)

  scale = setting.scale
  proof setting.places(next)
  packed = setting.visit(next, back)
  step = scale.step_of(next)
  number = scale.place_in_ring(step) * max_regions + scale.region_of(next.corner)
  edit outbox = @outboxes[number]
  prove outbox.visits.is_empty() or outbox.step == step by {
    if not outbox.visits.is_empty() and outbox.step != step {
      scale.places_differ(min(step, outbox.step), max(step, outbox.step))
    }
  }

  if outbox.visits.is_empty() { @begun.push(number) }
  outbox.visits.push(packed)
  outbox.step = proof_only(step)
}

proof fn has_room(here: Arrival, setting: Setting, last: Arrival) {
  require can_spread(here, setting, last)
  claim here.distance + u32.max_value() <= u64.max_value()
}

proof fn follows_road(here: Arrival, approach: Approach, setting: Setting, last: Arrival) {
  require can_spread(here, setting, last),
    has_road(setting.world.roads, approach.from, here.corner, approach.length)

  spec next = by_way_of(here, approach)
  claim setting.is_ahead(next, last)
  claim if setting.network.steps.is_ordinary(approach.from, approach.length) {
    is_in_ring(next, setting, last)
      and setting.world.has_passed(here.corner, here.rank, next.distance)
  }

  has_room(here, setting, last)
  prove approach.length >> setting.scale.step_bits > 0 or setting.is_crowded(next)
  setting.world.brings_real(here, next)
}

proof fn follows_arc(here: Arrival, arcs: Arcs, arc: Size, setting: Setting, last: Arrival) {
  require can_spread(here, setting, last), setting.network.arcs.get(here.corner) == arcs
  require arc < arc_count, arcs.lengths[arc] != 0
  claim is_in_ring(along(here, arcs, arc), setting, last)
  claim setting.leads_back(along(here, arcs, arc), target.back(arcs.targets[arc]))

  prove setting.network.is_arc(setting.world.roads, here.corner, arc)

  follows_road(
    here,
    Approach { to: here.corner, from: target.corner(arcs.targets[arc]), length: arcs.lengths[arc] },
    setting,
    last,
  )
}

// Whatever one arrival brings comes by an arc, or by another approach.
proof fn has_way_on(here: Arrival, next: Arrival, arcs: Arcs, setting: Setting) {
  require setting.has_roads(),
    setting.world.brings(here, next),
    setting.network.arcs.get(here.corner) == arcs
  claim next.distance >= here.distance
  claim (any arc in 0..arc_count { arcs.lengths[arc] != 0 and next == along(here, arcs, arc) })
    or any other in setting.network.others {
      other.to == here.corner and next == by_way_of(here, other)
    }
}
