// The search's priority queue, which is a radix heap.
//
// The search never goes back to a smaller distance. So an arrival can wait in a bucket that's
// chosen by the highest byte in which its distance differs from the current one. It's only appended
// to a few lists on its way out, where a binary heap would miss the cache at most of its levels.

import ./growing_tree { Rank }
import ./roads { Corner }

// A pharmacy reaching a corner. A route has fewer than 2^32 roads, so its length fits in 64 bits.
pub data Arrival { distance: u64, pharmacy: Rank, corner: Corner }

// One for each value of each of a distance's bytes. An earlier bucket has smaller distances.
const bucket_count = 8 * 256

pub type ArrivalQueue {
  // The distance of the last arrivals that were taken.
  current: u64,
  buckets: List<List<Arrival>>,
  // A bit for each bucket that isn't empty.
  occupied: [u64; bucket_count / 64],
}

pub fn ArrivalQueue.new() -> ArrivalQueue {
  ArrivalQueue {
    current: 0,
    buckets: List.filled(bucket_count, List<Arrival>()),
    occupied: [0; bucket_count / 64],
  }
}

pub fn ArrivalQueue.push(edit self, arrival: Arrival) {
  require arrival.distance >= @current

  byte = (((arrival.distance ^ @current) | 1).bit_width() - 1) / 8
  bucket = byte * 256 + Int(u8.wrap(arrival.distance >> (8 * byte)))
  @buckets[bucket].push(arrival)
  @occupied[bucket / 64] |= u64(1) << (bucket % 64)
}

// Removes all of the arrivals that have the smallest distance, and returns them in order of rank.
pub fn ArrivalQueue.take_nearest(edit self) -> List<Arrival>? {
  loop {
    word = try @occupied.find_where(bits => bits != 0)
    bucket = word * 64 + @occupied[word].trailing_zeros()
    @occupied[word] &= @occupied[word] - 1
    var arrivals = @buckets[bucket].take()
    @current = arrivals[0].distance
    if bucket < 256 {
      arrivals.sort_by_int(arrival => arrival.pharmacy)
      return arrivals
    }

    // These differ in their lower bytes, so they're spread over the earlier buckets.
    for arrival in arrivals { @current = min(@current, arrival.distance) }
    for arrival in arrivals { @push(arrival) }
  }
}
