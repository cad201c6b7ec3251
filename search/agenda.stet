// Which of the regions' outboxes are due in each step of the ring.

import ../common/bit_row
import ./scale { Scale, max_regions }
import ./steps { RingSize }

// A region's outbox that has visits in it.
pub data Delivery { sender: Size, outbox: Size }

pub type Agenda {
  // For each place in the ring, the outboxes that are due then, and a bit if there are any.
  pub readonly deliveries: List<List<Delivery>>,
  is_due: List<u64>,
}
  claim @is_due.size == bit_row.words_needed(@deliveries.size)
  claim every place in 0..@is_due.size * 64 {
    bit_row.has(@is_due, place) == (place < @deliveries.size and not @deliveries[place].is_empty())
  }
  claim every place, due in @deliveries {
    every delivery in due { delivery.outbox / max_regions == place }
  }

pub spec fn Agenda.has(self, delivery: Delivery) -> Bool {
  @deliveries.get(delivery.outbox / max_regions) is some(due) and due.has(delivery)
}

pub fn Agenda.new(ring_size: RingSize) -> Agenda {
  claim result.deliveries.size == ring_size
    and every delivery: Delivery { not result.has(delivery) }

  Agenda {
    deliveries: List.filled(ring_size, List<Delivery>()),
    is_due: List.filled(bit_row.words_needed(ring_size), 0),
  }
}

pub inline fn Agenda.add(edit self, delivery: Delivery) {
  require delivery.outbox / max_regions < @deliveries.size
  claim @deliveries.size == old @deliveries.size
  claim every each: Delivery { @has(each) == ((old self).has(each) or each == delivery) }

  @deliveries[delivery.outbox / max_regions].push(delivery)
  bit_row.add(edit @is_due, delivery.outbox / max_regions)
}

pub inline fn Agenda.clear(edit self, place: Size) {
  require place < @deliveries.size
  claim @deliveries.size == old @deliveries.size
  claim every each: Delivery {
    @has(each) == ((old self).has(each) and each.outbox / max_regions != place)
  }

  @deliveries[place].clear()
  bit_row.remove(edit @is_due, place)
}

// Returns the first step from this one on for which an outbox is due.
pub fn Agenda.next_due(self, step: u64, scale: Scale) -> u64? {
  proved require @deliveries.size == scale.ring_size and step <= u64.max_value() - scale.ring_size
  claim never panics
  claim if result is some(due) { due >= step }
  claim every later in step..step + scale.ring_size {
    @deliveries[scale.place_in_ring(u64(later))].is_empty()
      or (result is some(due) and due <= later)
  }

  now = scale.place_in_ring(step)
  prove every later in step..step + scale.ring_size {
    scale.place_in_ring(u64(later))
      == now
        + (later - step)
        - if now + (later - step) < scale.ring_size { 0 } else { scale.ring_size }
  } by {
    scale.goes_round(step, u64(later))
  }

  if bit_row.first_from(@is_due, now) is some(place) { return step + u64(place - now) }
  place = try bit_row.first_from(@is_due, 0)
  step + u64(place + scale.ring_size - now)
}
