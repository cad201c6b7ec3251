// Works out every corner's list in one search, which spreads from all of the pharmacies at once.
//
// Pharmacies arrive at a corner in order of distance, and then of rank. One joins the corner's list
// if it's open at some time when none before it is, and only then does it spread further. Stopping
// it loses nothing: whoever passes through that corner can always reach an open pharmacy from there
// that is closer, or as close and of lower rank.
//
// The search advances in steps of distance. A road that's at least a step long only leads to a
// later step, so the regions of the map can take each step side by side. The few corners that a
// shorter road leads to are left until the end of the step, and take their arrivals one at a time.

part proofs/search

import parallel
import ../claims/routes
import ../common/numbering { Rank, TooLarge }
import ../lookup/list_tree { ListTree }
import ../packing/distances { Distances }
import ../packing/gaps
import ../packing/gather
import ../roads { Corner, Road }
import ./agenda { Agenda, Delivery }
import ./arrivals { Arrival, ArrivalQueue }
import ./coverage { Coverage }
import ./junction { Entry, Junction, Overflows, arc_count }
import ./network { Network }
import ./post { Outbox, Post, is_outbox }
import ./region { Region }
import ./scale { RegionBits, Scale, max_regions }
import ./setting { Setting }
import ./shortlists { Shortlists }
import ./steps { Steps }
import ./visit { Visit }
import ./world { World, distances_of, is_before, ranks_of }

// Where each pharmacy stands and when it's open, by rank.
pub data Sources { corners: [Corner], coverage: Coverage }

pub spec fn world_of(corner_count: u32, roads: [Road], sources: Sources) -> World {
  World { corner_count, roads, homes: sources.corners, coverage: sources.coverage }
}

// Whether a tree has the right list for each corner.
pub spec fn has_short_lists(tree: ListTree, world: World) -> Bool {
  tree.corner_count() == world.corner_count
    and tree.packed.pharmacy_count == world.homes.size
    and every corner: Corner {
      if corner < world.corner_count { world.is_short_list(tree.ranks(corner), corner) }
    }
}

// Whether each corner has the true distances of the pharmacies on its list.
pub spec fn has_true_distances(distances: Distances, tree: ListTree, world: World) -> Bool {
  distances.corner_count() == world.corner_count and every corner: Corner {
    if corner < world.corner_count {
      any list: List<u64> {
        distances.has(corner, list) and world.are_distances(list, tree.ranks(corner), corner)
      }
    }
  }
}

// A step with fewer visits than this isn't worth sharing among cores.
const min_parallel_visits = 256

type Search {
  regions: List<Region>,
  agenda: Agenda,
  // Arrivals at crowded corners or beyond the ring, in later steps.
  later: ArrivalQueue,
  // Arrivals in this step that came by a short road.
  soon: Heap<Arrival> = Heap(),
  // The regions that have visits in this step.
  busy: List<Size> = [],
}

pub fn find_lists(
  corner_count: u32,
  roads: [Road],
  take sources: Sources,
  keeps_distances: Bool,
) -> (ListTree, Distances?) fails TooLarge {
  proved require world_of(corner_count, roads, sources).is_valid()
  claim never panics
  claim if succeeds {
    has_short_lists(result.0, world_of(corner_count, roads, old sources))
  }

  claim if succeeds { (result.1 is not none) == keeps_distances }
  claim if succeeds and result.1 is some(found) {
    has_true_distances(found, result.0, world_of(corner_count, roads, old sources))
  }

  region_bits = Int(corner_count).ceil_div(max_regions).bit_width().clamp(12, 28)
  if sources.corners.size <= u16.max_value() {
    find_lists_with<u16>(corner_count, roads, sources, region_bits, keeps_distances)
  } else {
    find_lists_with<u32>(corner_count, roads, sources, region_bits, keeps_distances)
  }
}

fn find_lists_with<E: Entry + Plain + Equal>(
  corner_count: u32,
  roads: [Road],
  take sources: Sources,
  region_bits: RegionBits,
  keeps_distances: Bool,
) -> (ListTree, Distances?) fails TooLarge {
  proved require world_of(corner_count, roads, sources).is_valid()
    and sources.corners.size <= E.max_number()
  proved require corner_count <= max_regions << region_bits
  claim never panics
  claim if succeeds {
    has_short_lists(result.0, world_of(corner_count, roads, old sources))
  }

  claim if succeeds { (result.1 is not none) == keeps_distances }
  claim if succeeds and result.1 is some(found) {
    has_true_distances(found, result.0, world_of(corner_count, roads, old sources))
  }

  spec world = world_of(corner_count, roads, sources)
  homes = sources.corners
  rank_bits = Rank(homes.size).bit_width()
  steps = Steps.of(corner_count, roads, max_bits: 32 - rank_bits)
  scale = Scale { step_bits: steps.bits, rank_bits, region_bits, ring_size: steps.ring_size }
  var (network, junctions) = Network.build<E>(corner_count, roads, steps)
  region_count = Int(corner_count).ceil_div(scale.region_size())
  setting = Setting {
    network,
    coverage: take sources.coverage,
    scale,
    region_count,
    keeps_distances,
    world: proof_only(world),
  }

  var search = Search(setting, homes)
  search.run(edit junctions, setting)

  spec arrivals = search.all_lists(setting)
  spec lists = arrivals.map(list => ranks_of(list))
  spec finished = search
  proof search.is_searched(setting)
  distances = if keeps_distances { search.pack_distances(setting, corner_count) } else { none }
  overflows = take_overflows(take search.regions)
  proof finished.has_lists(junctions, overflows, setting)
  prove every corner: Corner {
    if corner < corner_count { world.is_short_list(lists[corner], corner) }
  } by {
    world.finds_short_list(arrivals, corner)
  }

  tree = gather.pack(junctions, overflows, region_bits, Rank(homes.size), proof_only(lists))
  prove if distances is some(found) { has_true_distances(found, tree, world) } by {
    if distances is some(found) { measures(found, tree, world, arrivals) }
  }

  (tree, distances)
}

fn Search.pack_distances(self, setting: Setting, corner_count: u32) -> Distances fails TooLarge {
  proved require setting.is_valid() and have_lists(@regions, setting)
  proved require setting.keeps_distances and corner_count == setting.world.corner_count
  claim never panics
  claim if succeeds {
    result.corner_count() == corner_count and every corner in 0..corner_count {
      result.has(corner, distances_of(@list_at(setting, corner)))
    }
  }

  Distances.of(parallel.filled_by(corner_count, corner => @pack_row(setting, Corner(corner))))
}

fn Search.pack_row(self, setting: Setting, corner: Corner) -> List<u8> {
  proved require setting.is_valid() and have_lists(@regions, setting)
  proved require setting.keeps_distances and corner < setting.world.corner_count
  claim never panics
  claim terminates
  claim gaps.holds(result, distances_of(@list_at(setting, corner)))

  gaps.pack(@regions[setting.scale.region_of(corner)].lists.distances[setting.scale.local(corner)])
}

fn take_overflows(take regions: List<Region>) -> List<Overflows> {
  claim result.size == old regions.size
  claim every number, region in old regions { identical(result[number], region.lists.overflows) }

  var overflows = List<Overflows>()
  for region in take regions { overflows.push(take region.lists.overflows) }
  overflows
}

// Each pharmacy is about to arrive at its own corner.
fn Search.new(setting: Setting, homes: [Corner]) -> Search {
  proved require setting.is_valid() and homes == setting.world.homes
  claim result.is_between_steps(setting, 0) and result.is_new(setting)

  var later = ArrivalQueue(setting.scale.step_bits)
  for rank, corner in homes {
    invariant later.step_bits == setting.scale.step_bits and later.current == 0
    invariant every arrival: Arrival {
      later.has(arrival) == (setting.world.is_start(arrival) and arrival.rank < rank)
    }

    later.push(Arrival { distance: 0, rank: Rank(rank), corner })
  }

  prove every arrival: Arrival {
    if later.has(arrival) { setting.world.is_real(arrival) }
  } by {
    setting.world.starts_real(arrival)
  }

  var regions = List<Region>()
  for number in 0..setting.region_count {
    invariant regions.size == number
      and every at, region in regions { is_new_region(region, at, setting) }

    regions.push(Region {
      lists: Shortlists {
        region: number,
        distances: List.filled(
          if setting.keeps_distances { setting.scale.region_size() } else { 0 },
          [],
        ),
        all: proof_only(range_list(0, setting.world.corner_count).map(_ => List<Arrival>())),
      },
      post: Post { outboxes: List.filled(setting.scale.ring_size * max_regions, Outbox {}) },
    })
  }

  Search { regions, agenda: Agenda(setting.scale.ring_size), later }
}

inline fn comes_first(a: Arrival, b: Arrival) -> Bool {
  (a.distance, a.rank) < (b.distance, b.rank)
}

fn Search.run<E: Entry + Plain + Equal>(
  edit self,
  edit junctions: [Junction<E>],
  setting: Setting,
) {
  proved require setting.is_valid() and @is_between_steps(setting, 0) and @fits(junctions, setting)
  claim never panics
  claim @is_finished(setting) and @fits(junctions, setting)

  var first = u64(0)
  loop {
    invariant first <= setting.last_step() + 1
      and @is_between_steps(setting, first)
      and @fits(junctions, setting)

    var arrivals = List<Arrival>()
    step = @next_step(setting, first, edit arrivals) else return
    spec (before, taken) = (self, arrivals)
    @deliver(setting, step)
    @hand_out(setting, step, edit arrivals)
    proof @stays_paid(before, setting, step, step, taken, arrivals)
    spec is_shared = not @busy.is_empty()
    @take_step(edit junctions, setting, step, proof_only(arrivals))
    @take_singly(edit junctions, setting, step, arrivals, proof_only(is_shared))
    first = step + 1
  }
}

// Returns the first step from this one on in which anything arrives, and takes its arrivals out of
// the queue. Returns none if the search is over.
fn Search.next_step(edit self, setting: Setting, first: u64, edit arrivals: List<Arrival>) -> u64? {
  proved require setting.is_valid()
    and first <= setting.last_step() + 1
    and @is_between_steps(setting, first)
  proved require arrivals.is_empty()
  claim never panics
  claim identical(@regions, old @regions)
  claim match result {
    some(step) => @is_starting(setting, step, step)
      and @is_idle()
      and @owes_nothing(setting, step, arrivals)
      and are_arrivals(arrivals, setting, step)
    none => @is_finished(setting)
  }

  due = @agenda.next_due(first, setting.scale) else u64.max_value()
  proof @is_due(setting, first, due)
  var step = due
  if @later.take_earliest(min(due, setting.last_step())) is some((earliest, taken)) {
    prove (old @later).has(taken[0])
      and every arrival in taken { taken.has(arrival) and (old @later).has(arrival) }
    step = earliest
    arrivals = taken
  } else if due > setting.last_step() {
    proof @has_only_far(old self, setting, first)
    return none
  }

  prove every arrival: Arrival {
    if (old self).has(setting, first, arrival) {
      @has(setting, step, arrival) or arrivals.has(arrival)
    }
  }

  step
}

// Moves the visits of this step from the regions' outboxes to their inboxes.
fn Search.deliver(edit self, setting: Setting, step: u64) {
  proved require setting.is_valid() and @is_starting(setting, step, step) and @is_idle()
  claim never panics
  claim @is_starting(setting, step, step + 1) and @keeps_all(old self, setting, step)

  now = setting.scale.place_in_ring(step)
  due = @agenda.deliveries[now]
  for at, delivery in due {
    invariant has_mail(@regions, @busy, setting, step, step)
      and only_moved(@regions, old @regions, setting, step)
    invariant every done in due[..at] { not @regions[done.sender].post.is_filled(done.outbox) }

    prove @agenda.has(delivery)
    move_outbox(edit @regions, edit @busy, delivery, proof_only(setting), proof_only(step))
  }

  prove every sender, region in @regions {
    every outbox in 0..region.post.outboxes.size {
      if region.post.is_filled(outbox) {
        outbox / max_regions != now and @agenda.has(Delivery { sender, outbox })
      }
    }
  } by {
    prove (old @regions)[sender].post.is_filled(outbox) and @agenda.has(Delivery { sender, outbox })
  }

  @agenda.clear(now)
  prove every region in @regions { region.post.is_valid(setting, step + 1) }
}

inline fn move_outbox(
  edit regions: [Region],
  edit busy: List<Size>,
  delivery: Delivery,
  setting: ProofOnly<Setting>,
  step: ProofOnly<u64>,
) {
  proved require has_mail(regions, busy, setting, step, step)
  proved require delivery.sender < regions.size and is_outbox(delivery.outbox, setting)
  proved require delivery.outbox / max_regions == setting.scale.place_in_ring(step)
  claim has_mail(regions, busy, setting, step, step)
    and only_moved(regions, old regions, setting, step)
  claim not regions[delivery.sender].post.is_filled(delivery.outbox)

  Delivery { sender, outbox } = delivery
  spec sent = regions[sender].post.outboxes[outbox]
  prove sent.visits.is_empty() or sent.step == step by {
    if not sent.visits.is_empty() and sent.step != step {
      setting.scale.places_differ(step, sent.step)
    }
  }

  number = outbox % max_regions
  visits = regions[sender].post.outboxes[outbox].visits.take()
  if regions[number].inbox.is_empty() { busy.push(number) }
  regions[number].inbox.push(visits)
  prove every arrival: Arrival {
    if setting.has_visit(sent.visits, sent.step, number, arrival) {
      regions[number].expects(setting, step, arrival)
    }
  }
}

// Puts the arrivals that are best taken with the step's visits in the inboxes too. The rest are
// left in order.
fn Search.hand_out(edit self, setting: Setting, step: u64, edit arrivals: List<Arrival>) {
  proved require setting.is_valid()
    and @is_starting(setting, step, step + 1)
    and are_arrivals(arrivals, setting, step)
  claim never panics
  claim @is_starting(setting, step, step + 1) and @keeps_all(old self, setting, step)
  claim are_singles(arrivals, setting, step, not @busy.is_empty())
  claim every arrival in old arrivals { arrivals.has(arrival) or @has(setting, step, arrival) }

  if not @busy.is_empty() or arrivals.size >= min_parallel_visits {
    for at, arrival in arrivals {
      invariant every done in arrivals[..at] {
        setting.is_crowded(done) or is_sent(@regions, setting, step, done)
      }

      if not setting.is_crowded(arrival) {
        add_visit(edit @regions, edit @busy, arrival, setting, proof_only(step))
      }
    }

    arrivals.retain(arrival => setting.is_crowded(arrival))
  }

  sort_arrivals(edit arrivals, setting, proof_only(step))
}

inline fn add_visit(
  edit regions: [Region],
  edit busy: List<Size>,
  arrival: Arrival,
  setting: Setting,
  step: ProofOnly<u64>,
) {
  proved require setting.is_valid() and has_mail(regions, busy, setting, step, step + 1)
  proved require setting.world.is_real(arrival)
    and setting.scale.step_of(arrival) == step
    and not setting.is_crowded(arrival)
  claim has_mail(regions, busy, setting, step, step + 1)
    and only_moved(regions, old regions, setting, step)
  claim is_sent(regions, setting, step, arrival)

  proof setting.places(arrival)
  packed = setting.visit(arrival, arc_count)
  number = setting.scale.region_of(arrival.corner)
  edit inbox = regions[number].inbox
  if inbox.is_empty() {
    busy.push(number)
    inbox.push([])
  }

  inbox[0].push(packed)
  prove regions[number].expects(setting, step, arrival)
  prove every at, region in old regions {
    every each: Arrival {
      if region.expects(setting, step, each) { regions[at].expects(setting, step, each) }
    }
  }
}

inline fn sort_arrivals(edit arrivals: [Arrival], setting: Setting, step: ProofOnly<u64>) {
  proved require setting.is_valid() and are_arrivals(arrivals, setting, step)
  claim are_in_order(arrivals)
  claim (every arrival in arrivals { (old arrivals).has(arrival) })
    and every arrival in old arrivals { arrivals.has(arrival) }

  scale = setting.scale
  arrivals.sort_by_int(arrival => scale.key(arrival))
  prove are_arrivals(arrivals, setting, step)
  prove every b in 0..arrivals.size {
    every a in 0..b { not is_before(arrivals[b], arrivals[a]) }
  } by {
    scale.keys_order(arrivals[b], arrivals[a])
  }
}

fn Search.take_step<E: Entry + Plain + Equal>(
  edit self,
  edit junctions: [Junction<E>],
  setting: Setting,
  step: u64,
  arrivals: ProofOnly<[Arrival]>,
) {
  proved require setting.is_valid()
    and @is_starting(setting, step, step + 1)
    and @fits(junctions, setting)
  proved require @owes_nothing(setting, step, arrivals)
  claim never panics
  claim @is_at(setting, setting.scale.start_of(step), not (old @busy).is_empty()) and @is_idle()
  claim @fits(junctions, setting) and @owes_nothing(setting, step, arrivals)

  spec (last, is_shared) = (setting.scale.start_of(step), not @busy.is_empty())
  proof setting.scale.starts(step)
  if @has_many_visits() {
    step_side_by_side(edit @regions, edit junctions, setting, step)
  } else {
    step_in_turn(edit @regions, edit junctions, @busy, setting, step)
  }

  proof @has_stepped(old self, setting, step, arrivals)
  while @busy.pop() is some(number) {
    invariant @is_at(setting, last, is_shared)
      and @is_busy_only(@busy)
      and @fits(junctions, setting)

    // Collecting only drops arrivals that are listed already, or beaten.
    invariant @owes_nothing(setting, step, arrivals)

    @collect(junctions, setting, step, number, proof_only(last), proof_only(is_shared))
  }
}

fn Search.has_many_visits(self) -> Bool {
  proved require every number in @busy { number < @regions.size }
  claim never panics

  var count = 0
  for number in @busy {
    for visits in @regions[number].inbox {
      count += visits.size
      if count >= min_parallel_visits { return true }
    }
  }

  false
}

fn step_side_by_side<E: Entry + Plain + Equal>(
  edit regions: [Region],
  edit junctions: [Junction<E>],
  setting: Setting,
  step: u64,
) {
  proved require can_step(regions, setting, step) and fit(regions, junctions, setting)
  claim never panics
  claim terminates
  claim fit(regions, junctions, setting)
  claim every number, region in regions { is_stepped(region, (old regions)[number], setting, step) }

  size = setting.scale.region_size()
  proof has_few_regions(setting)
  prove every number, region in regions {
    can_take_step(region, junctions_of(junctions, number, setting), setting, step)
  } by {
    lends_junctions(regions, junctions, number, setting)
  }

  step_each(edit regions, edit junctions, size, setting, step)
  prove every corner: Corner {
    if corner < junctions.size {
      junctions_of(junctions, setting.scale.region_of(corner), setting)
          .get(setting.scale.local(corner))
        == junctions[corner]
    }
  } by {
    setting.scale.splits(corner)
  }
}

fn step_each<E: Entry + Plain + Equal>(
  edit regions: [Region],
  edit junctions: [Junction<E>],
  size: Size,
  setting: Setting,
  step: u64,
) {
  proved require size > 0
    and regions.size <= max_regions
    and (regions.size - 1) * size < junctions.size
  proved require every number, region in regions {
    can_take_step(region, part_of(junctions, number, size), setting, step)
  }

  claim never panics
  claim terminates
  claim every number, region in regions {
    has_taken_step(region, (old regions)[number], part_of(junctions, number, size), setting, step)
  }

  parallel.each_index(regions.size, number => {
    // No other pass has touched this region, or its junctions.
    prove identical(regions[number], (old regions)[number])
    prove identical(part_of(junctions, number, size), part_of(old junctions, number, size))
    prove can_take_step(regions[number], part_of(junctions, number, size), setting, step)
    step_region(edit regions[number], edit junctions.chunk_up_to(number, size), setting, step)
  })
}

inline fn step_region<E: Entry + Plain + Equal>(
  edit region: Region,
  edit junctions: [Junction<E>],
  setting: Setting,
  step: u64,
) {
  proved require can_take_step(region, junctions, setting, step)
  claim has_taken_step(region, old region, junctions, setting, step)

  region.take_step(edit junctions, setting, step)
}

inline fn step_in_turn<E: Entry + Plain + Equal>(
  edit regions: [Region],
  edit junctions: [Junction<E>],
  busy: [Size],
  setting: Setting,
  step: u64,
) {
  proved require can_step(regions, setting, step) and fit(regions, junctions, setting)
  proved require are_busy(regions, busy)
  claim fit(regions, junctions, setting)
  claim every number, region in regions { is_stepped(region, (old regions)[number], setting, step) }

  size = setting.scale.region_size()
  proof has_few_regions(setting)
  for done, number in busy {
    invariant every at, region in regions {
      if busy[..done].has(at) {
        is_stepped(region, (old regions)[at], setting, step)
      } else {
        identical(region, (old regions)[at])
      }
    }

    spec (regions_before, junctions_before) = (regions, junctions)
    proof lends_junctions(regions, junctions, number, setting)
    regions[number].take_step(edit junctions.chunk_up_to(number, size), setting, step)
    proof returns_junctions(regions_before, junctions_before, regions, junctions, number, setting)
  }
}

// Takes some arrivals, which are in order, one at a time along with those that come by short roads.
simd fn Search.take_singly<E: Entry + Plain + Equal>(
  edit self,
  edit junctions: [Junction<E>],
  setting: Setting,
  step: u64,
  arrivals: [Arrival],
  is_shared: ProofOnly<Bool>,
) {
  proved require setting.is_valid()
    and step <= setting.last_step()
    and are_singles(arrivals, setting, step, is_shared)
  proved require @is_at(setting, setting.scale.start_of(step), is_shared) and @is_idle()
  proved require @fits(junctions, setting) and @owes_nothing(setting, step, arrivals)
  claim never panics
  claim @is_between_steps(setting, step + 1) and @fits(junctions, setting)

  var at = 0
  spec var last = setting.scale.start_of(step)
  proof setting.scale.starts(step)
  loop {
    invariant 0 <= at <= arrivals.size and setting.scale.step_of(last) == step
    invariant every left in at..arrivals.size { not is_before(arrivals[left], last) }
    invariant @is_at(setting, last, is_shared) and @is_idle()
    invariant @fits(junctions, setting) and @owes_nothing(setting, step, arrivals[at..])

    spec (before, left) = (self, arrivals[at..])
    arrival = next_single(edit @soon, arrivals, edit at) else {
      proof before.ends_step(setting, last, is_shared, left)
      prove identical(self, before)
      return
    }

    if arrivals.get(at + 8) is some(coming) {
      junctions.prefetch(coming.corner)
      setting.network.prefetch_start(coming.corner)
    }

    if arrivals.get(at + 4) is some(coming) { setting.network.prefetch_others(coming.corner) }

    prove setting.world.is_real(arrival)
      and setting.scale.step_of(arrival) == step
      and not is_before(arrival, last)
    prove not is_shared or setting.is_crowded(arrival)
    proof @moves_up(before, setting, last, arrival, is_shared)
    proof @stays_paid(before, setting, step, step, left, [arrival] + arrivals[at..])
    spec last = arrival
    @take_single(edit junctions, setting, step, arrival, is_shared, proof_only(arrivals[at..]))
  }
}

// Takes the earlier of the next listed arrival, and the first that came by a short road.
inline fn next_single(edit soon: Heap<Arrival>, arrivals: [Arrival], edit at: Int) -> Arrival? {
  proved require 0 <= at <= arrivals.size
    and are_in_order(arrivals)
    and is_heap(soon.items(), comes_first)
  claim old at <= at <= arrivals.size and is_heap(soon.items(), comes_first)
  claim if result is none {
    at == old at and at == arrivals.size and identical(soon, old soon) and soon.items().is_empty()
  }

  claim if result is some(first) {
    (every arrival: Arrival {
      ((old soon).items().has(arrival) or arrivals[old at..].has(arrival))
        == (arrival == first or soon.items().has(arrival) or arrivals[at..].has(arrival))
    })
      and (every arrival in soon.items() {
        (old soon).items().has(arrival) and not is_before(arrival, first)
      })
      and every left in at..arrivals.size { not is_before(arrivals[left], first) }
  }

  if arrivals.get(at) is some(listed)
      and not (soon.peek() is some(first) and comes_first(first, listed)) {
    at += 1
    return listed
  }

  soon.pop(comes_first)
}

inline fn Search.take_single<E: Entry + Plain + Equal>(
  edit self,
  edit junctions: [Junction<E>],
  setting: Setting,
  step: u64,
  arrival: Arrival,
  is_shared: ProofOnly<Bool>,
  left: ProofOnly<[Arrival]>,
) {
  proved require setting.is_valid()
    and setting.scale.step_of(arrival) == step <= setting.last_step()
  proved require setting.world.is_real(arrival) and (not is_shared or setting.is_crowded(arrival))
  proved require @is_at(setting, arrival, is_shared) and @is_idle()
  proved require @fits(junctions, setting) and @owes_nothing(setting, step, [arrival] + left)
  claim @is_at(setting, arrival, is_shared) and @is_idle()
  claim @fits(junctions, setting) and @owes_nothing(setting, step, left)

  number = setting.scale.region_of(arrival.corner)
  packed = setting.visit(arrival, arc_count)
  proof @awaits(setting, arrival, arrival, is_shared)
  proof lends_junctions(@regions, junctions, number, setting)
  edit own = junctions.chunk_up_to(number, setting.scale.region_size())
  @regions[number].take_visit(edit own, setting, step, packed, proof_only(arrival))
  proof returns_junctions(old @regions, old junctions, @regions, junctions, number, setting)
  proof @has_taken(old self, setting, arrival, packed, is_shared, left)
  @collect(junctions, setting, step, number, proof_only(arrival), is_shared)
}

// Takes note of what a region has sent.
inline fn Search.collect<E: Entry + Plain + Equal>(
  edit self,
  junctions: [Junction<E>],
  setting: Setting,
  step: u64,
  sender: Size,
  last: ProofOnly<Arrival>,
  is_shared: ProofOnly<Bool>,
) {
  proved require setting.is_valid()
    and sender < @regions.size
    and setting.scale.step_of(last) == step
  proved require @is_at(setting, last, is_shared) and @fits(junctions, setting)
  claim @is_at(setting, last, is_shared)
    and @busy == old @busy
    and @keeps_best(old self, setting, step)
  claim @regions.size == old @regions.size and is_quiet(@regions[sender])
  claim every number, region in @regions {
    number == sender or identical(region, (old @regions)[number])
  }

  begun = @regions[sender].post.begun
  for at, outbox in begun {
    invariant every delivery: Delivery {
      @agenda.has(delivery)
        == ((old @agenda).has(delivery)
          or (delivery.sender == sender and begun[..at].has(delivery.outbox)))
    }

    @agenda.add(Delivery { sender, outbox })
  }

  irregular = @regions[sender].post.irregular
  for arrival in irregular {
    junctions.prefetch(arrival.corner)
    setting.network.prefetch_start(arrival.corner)
  }

  for at, arrival in irregular {
    invariant are_waiting(@later, @soon, setting, last)
      and keeps_waiting(@later, @soon, old @later, old @soon)
    invariant every done in irregular[..at] {
      is_waiting(@later, @soon, done)
        or (old self).is_listed(done)
        or not setting.world.is_best(done)
    }

    proof {
      (old self).has_come(junctions, setting, arrival, last, is_shared)
    }

    if not junctions[arrival.corner].has_recent(arrival.rank) {
      enqueue(edit @later, edit @soon, arrival, setting, step, last)
    }
  }

  @regions[sender].post.begun.clear()
  @regions[sender].post.irregular.clear()
  prove have_lists_of(@regions, old @regions)
}

inline fn enqueue(
  edit later: ArrivalQueue,
  edit soon: Heap<Arrival>,
  arrival: Arrival,
  setting: Setting,
  step: u64,
  last: ProofOnly<Arrival>,
) {
  proved require are_waiting(later, soon, setting, last)
    and setting.is_ahead(arrival, last)
    and setting.scale.step_of(last) == step
  claim are_waiting(later, soon, setting, last) and keeps_waiting(later, soon, old later, old soon)
  claim is_waiting(later, soon, arrival)

  if setting.scale.step_of(arrival) == step {
    soon.push(arrival, comes_first)
  } else {
    later.push(arrival)
  }
}
