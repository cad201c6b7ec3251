// A radix heap, for the arrivals that can't wait in the search's ring of steps.
//
// The search never goes back to an earlier step. So an arrival can wait in a bucket that's chosen
// by the highest byte in which its step differs from the current one. It's only appended to a few
// lists on its way out, where a binary heap would miss the cache at most of its levels.

import ./bit_row
import ./growing_tree { Rank }
import ./network { StepBits }
import ./roads { Corner }

// A pharmacy reaching a corner. A route has fewer than 2^32 roads, so its length fits in 64 bits.
pub data Arrival { distance: u64, rank: Rank, corner: Corner }

// One for each value of each of a step's bytes. An earlier bucket has earlier steps.
const bucket_count = 8 * 256

pub type ArrivalQueue {
  step_bits: StepBits,
  // No arrival is in an earlier step than this, and nor is any that's yet to be pushed.
  current: u64 = 0,
  buckets: List<List<Arrival>> = [],
  // A bit for each bucket that isn't empty.
  occupied: [u64; bucket_count / 64] = [0; bucket_count / 64],
}

pub fn ArrivalQueue.new(step_bits: StepBits) -> ArrivalQueue { ArrivalQueue { step_bits } }

pub fn ArrivalQueue.push(edit self, arrival: Arrival) {
  require arrival.distance >> @step_bits >= @current

  step = arrival.distance >> @step_bits
  byte = (((step ^ @current) | 1).bit_width() - 1) / 8
  bucket = byte * 256 + Int(u8.wrap(step >> (8 * byte)))
  if bucket >= @buckets.size { @buckets.grow_to(bucket + 1, []) }
  @buckets[bucket].push(arrival)
  bit_row.add(edit @occupied, bucket)
}

// Removes all of the arrivals in the earliest step, and returns that step and them, unless it's
// after `limit`. Nothing may then be pushed before that step, or else before the limit.
pub fn ArrivalQueue.take_earliest(edit self, limit: u64) -> (u64, List<Arrival>)? {
  loop {
    bucket = try bit_row.first_from(@occupied, 0)
    shift = 8 * (bucket / 256)
    start = (@buckets[bucket][0].distance >> @step_bits) >> shift << shift
    if start > limit { return none }

    bit_row.remove(edit @occupied, bucket)
    arrivals = @buckets[bucket].take()
    @current = start
    if shift == 0 { return (start, arrivals) }

    // These differ in their lower bytes, so they're spread over the earlier buckets.
    for arrival in arrivals { @push(arrival) }
  }
}
