// Works out every corner's list in one search, which spreads from all of the pharmacies at once.
//
// Pharmacies arrive at a corner in order of distance, and then of rank. One joins the corner's list
// if it's open at some time when none before it is, and only then does it spread further. Stopping
// it loses nothing: whoever passes through that corner can always reach an open pharmacy from there
// that is closer, or as close and of lower rank.
//
// The search advances in steps of distance. A road that's at least a step long only leads to a
// later step, so the regions of the map can take each step side by side. The few corners that a
// shorter road leads to are left until the end of the step, and take their arrivals one at a time.

import parallel
import ./arrivals { Arrival, ArrivalQueue }
import ./bit_row
import ./coverage { Coverage }
import ./gather
import ./growing_tree { Rank }
import ./junction { Entry, Junction, Overflows }
import ./list_tree { ListTree }
import ./network { Network }
import ./region { Region, Setting, max_regions }
import ./roads { Corner, Road }
import ./steps { Steps }
import ./timetable { Timetable }
import ./visit { Visit }

// Where each pharmacy stands and when it's open, by rank.
pub data Sources { corners: [Corner], schedules: [u32], timetable: read Timetable }

// A step with fewer visits than this isn't worth sharing among cores.
const min_parallel_visits = 256

// A region's outbox that has visits in it.
data Delivery { sender: Size, outbox: Size }

type Search<E: Entry + Plain + Equal> {
  junctions: List<Junction<E>>,
  regions: List<Region>,
  // For each step of the ring, the outboxes that are due then, and a bit if there are any.
  deliveries: List<List<Delivery>>,
  is_due: List<u64>,
  // Arrivals at crowded corners or beyond the ring, in later steps.
  later: ArrivalQueue,
  // Arrivals in this step that came by a short road.
  soon: Heap<Arrival> = Heap(),
  // The regions that have visits in this step.
  busy: List<Size> = [],
}

pub fn find_lists(corner_count: u32, roads: [Road], sources: Sources) -> ListTree {
  region_bits = max(Int(corner_count).ceil_div(max_regions).bit_width(), 12)
  if sources.corners.size <= u16.max_value() {
    find_lists_with<u16>(corner_count, roads, sources, min(region_bits, 28))
  } else {
    find_lists_with<u32>(corner_count, roads, sources, min(region_bits, 28))
  }
}

fn find_lists_with<E: Entry + Plain + Equal>(
  corner_count: u32,
  roads: [Road],
  sources: Sources,
  region_bits: Size,
) -> ListTree {
  rank_bits = Rank(sources.corners.size).bit_width()
  (network, junctions) =
    Network.build<E>(corner_count, roads, Steps.of(corner_count, roads, 32 - rank_bits))
  ring_size = network.steps.ring_size
  setting = Setting {
    network,
    coverage: Coverage.of(sources.timetable, sources.schedules),
    rank_bits,
    region_bits,
    region_count: Int(corner_count).ceil_div(1 << region_bits),
  }

  var search = Search {
    junctions,
    regions: List.filled_by(setting.region_count, number => Region {
      first_corner: Corner(number << region_bits),
      outboxes: List.filled(ring_size * max_regions, List<Visit>()),
    }),
    deliveries: List.filled(ring_size, List<Delivery>()),
    is_due: List.filled(bit_row.words_needed(ring_size), 0),
    later: ArrivalQueue(setting.network.steps.bits),
  }

  for rank, corner in sources.corners {
    search.later.push(Arrival { distance: 0, rank: Rank(rank), corner })
  }

  search.run(setting)

  var overflows = List<Overflows>()
  for region in take search.regions { overflows.push(take region.overflows) }
  gather.pack(
    search.junctions,
    overflows,
    region_bits,
    Rank(sources.corners.size),
    proof_only([]),
  ) catch _ {
    panic("the lists are too large for an index")
  }
}

fn is_before(a: Arrival, b: Arrival) -> Bool { (a.distance, a.rank) < (b.distance, b.rank) }

fn Search.run(edit self, setting: Setting) {
  var step = u64(0)
  loop {
    due = @next_in_ring(setting, step)
    var arrivals = List<Arrival>()
    if @later.take_earliest(due else u64.max_value()) is some((earliest, taken)) {
      step = earliest
      arrivals = taken
    } else {
      step = due else return
    }

    @deliver(setting, step, edit arrivals)
    @take_step(setting, step)
    @take_singly(setting, step, arrivals)
  }
}

// Returns the first step from this one on for which an outbox has visits.
fn Search.next_in_ring(self, setting: Setting, step: u64) -> u64? {
  now = setting.place_in_ring(step)
  due = try (bit_row.first_from(@is_due, now) else bit_row.first_from(@is_due, 0))
  step + u64((due - now).floor_mod(@deliveries.size))
}

// Puts the step's visits in the regions' inboxes, and those of the arrivals that are best taken
// with them. The rest of the arrivals are left in order.
fn Search.deliver(edit self, setting: Setting, step: u64, edit arrivals: List<Arrival>) {
  now = setting.place_in_ring(step)
  for Delivery { sender, outbox } in @deliveries[now] {
    visits = @regions[sender].outboxes[outbox].take()
    edit inbox = @regions[outbox % max_regions].inbox
    if inbox.is_empty() { @busy.push(outbox % max_regions) }
    inbox.push(visits)
  }

  @deliveries[now].clear()
  bit_row.remove(edit @is_due, now)

  if not @busy.is_empty() or arrivals.size >= min_parallel_visits {
    for arrival in arrivals {
      if setting.network.steps.is_crowded(arrival.corner) { continue }
      number = setting.region_of(arrival.corner)
      edit inbox = @regions[number].inbox
      if inbox.is_empty() {
        @busy.push(number)
        inbox.push([])
      }

      inbox[0].push(setting.visit(arrival))
    }

    arrivals.retain(arrival => setting.network.steps.is_crowded(arrival.corner))
  }

  arrivals.sort_by_int(arrival => setting.key(arrival))
}

fn Search.take_step(edit self, setting: Setting, step: u64) {
  size = 1 << setting.region_bits
  edit regions = @regions[..]
  edit junctions = @junctions[..]
  if @busy.sum(number => regions[number].inbox.sum(visits => visits.size)) < min_parallel_visits {
    for number in @busy {
      regions[number].take_step(edit junctions.chunk_up_to(number, size), setting, step)
    }
  } else {
    parallel.each_index(regions.size, number => {
      regions[number].take_step(edit junctions.chunk_up_to(number, size), setting, step)
    })
  }

  while @busy.pop() is some(number) { @collect(setting, step, number) }
}

// Takes some arrivals, which are in order, one at a time along with those that come by short roads.
simd fn Search.take_singly(edit self, setting: Setting, step: u64, arrivals: [Arrival]) {
  var at = 0
  loop {
    var arrival = Arrival { distance: 0, rank: 0, corner: 0 }
    if arrivals.get(at) is some(listed)
        and not (@soon.peek() is some(first) and is_before(first, listed)) {
      arrival = listed
      at += 1
      if arrivals.get(at + 8) is some(coming) {
        @junctions.prefetch(coming.corner)
        setting.network.prefetch_start(coming.corner)
      }

      if arrivals.get(at + 4) is some(coming) { setting.network.prefetch_others(coming.corner) }
    } else {
      arrival = @soon.pop(is_before) else return
    }

    if @junctions[arrival.corner].has_recent(arrival.rank) { continue }
    number = setting.region_of(arrival.corner)
    edit junctions = @junctions.chunk_up_to(number, 1 << setting.region_bits)
    @regions[number].take_visits(edit junctions, setting, step, [setting.visit(arrival)])
    @collect(setting, step, number)
  }
}

// Takes note of what a region has sent.
inline fn Search.collect(edit self, setting: Setting, step: u64, sender: Size) {
  edit region = @regions[sender]
  while region.begun.pop() is some(outbox) {
    @deliveries[outbox / max_regions].push(Delivery { sender, outbox })
    bit_row.add(edit @is_due, outbox / max_regions)
  }

  for arrival in region.irregular {
    @junctions.prefetch(arrival.corner)
    setting.network.prefetch_start(arrival.corner)
  }

  while region.irregular.pop() is some(arrival) {
    if @junctions[arrival.corner].has_recent(arrival.rank) { continue }
    if arrival.distance >> setting.network.steps.bits == step {
      @soon.push(arrival, is_before)
    } else {
      @later.push(arrival)
    }
  }
}
