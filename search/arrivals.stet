// A radix heap, for the arrivals that can't wait in the search's ring of steps.
//
// The search never goes back to an earlier step. So an arrival can wait in a bucket that's chosen
// by the highest byte in which its step differs from the current one. It's only appended to a few
// lists on its way out, where a binary heap would miss the cache at most of its levels.

import ../common/bit_row
import ../common/numbering { Rank }
import ../roads { Corner }
import ./steps { StepBits }

// A pharmacy reaching a corner. A route has fewer than 2^32 roads, so its length fits in 64 bits.
pub data Arrival { distance: u64, rank: Rank, corner: Corner }

// One for each value of each of a step's bytes. An earlier bucket has earlier steps.
const bucket_count = 8 * 256

pub type ArrivalQueue {
  pub readonly step_bits: StepBits,
  // No arrival is in an earlier step than this, and nor is any that's yet to be pushed.
  pub readonly current: u64 = 0,
  buckets: List<List<Arrival>> = [],
  // A bit for each bucket that isn't empty.
  occupied: [u64; bucket_count / 64] = [0; bucket_count / 64],
}
  claim @buckets.size <= bucket_count
  claim every bucket in 0..bucket_count {
    bit_row.has(@occupied, bucket) == (bucket < @buckets.size and not @buckets[bucket].is_empty())
  }
  claim every bucket, arrivals in @buckets {
    every arrival in arrivals { belongs(arrival.distance >> @step_bits, @current, bucket) }
  }

pub spec fn ArrivalQueue.has(self, arrival: Arrival) -> Bool {
  any arrivals in @buckets { arrivals.has(arrival) }
}

pub fn ArrivalQueue.new(step_bits: StepBits) -> ArrivalQueue {
  claim result.step_bits == step_bits
    and result.current == 0
    and every arrival: Arrival { not result.has(arrival) }

  ArrivalQueue { step_bits }
}

pub fn ArrivalQueue.push(edit self, arrival: Arrival) {
  require arrival.distance >> @step_bits >= @current
  claim never panics
  claim @current == old @current and @step_bits == old @step_bits
  claim every each: Arrival { @has(each) == ((old self).has(each) or each == arrival) }

  bucket = bucket_of(arrival.distance >> @step_bits, @current)
  if bucket >= @buckets.size { @buckets.grow_to(bucket + 1, []) }
  @buckets[bucket].push(arrival)
  bit_row.add(edit @occupied, bucket)
}

inline fn bucket_of(step: u64, current: u64) -> Size {
  claim result < bucket_count and if step >= current { belongs(step, current, result) }

  byte = (((step ^ current) | 1).bit_width() - 1) / 8
  prove above(step, byte + 1) == above(current, byte + 1)
    and (byte == 0 or above(step, byte) != above(current, byte))

  byte * 256 + Int(u8.wrap(step >> (8 * byte)))
}

// A step without some of its low bytes.
spec fn above(step: u64, bytes: Int) -> u64 {
  if 0 <= bytes < 8 { step >> (8 * bytes) } else { 0 }
}

spec fn belongs(step: u64, current: u64, bucket: Int) -> Bool {
  opaque

  byte = bucket / 256
  step >= current
    and above(step, byte + 1) == above(current, byte + 1)
    and above(step, byte) % 256 == bucket % 256
    and (byte == 0 or above(step, byte) > above(current, byte))
}

// The earliest step that could be in the same bucket as this one.
inline fn bucket_start(step: u64, bucket: Size) -> u64 {
  require bucket < bucket_count

  step >> (8 * (bucket / 256)) << (8 * (bucket / 256))
}

// Moving on to the start of the earliest bucket leaves the later buckets as they are.
proof fn moves_on(current: u64, first: u64, bucket: Size, other: u64, later: Size) {
  require bucket <= later < bucket_count,
    belongs(first, current, bucket),
    belongs(other, current, later)

  spec start = bucket_start(first, bucket)
  claim current <= start <= first by { cases bucket / 256 }
  claim if later == bucket { other >= start and (bucket >= 256 or other == start) }

  claim if later > bucket { other > start and belongs(other, start, later) }
}

// Removes all of the arrivals in the earliest step, and returns that step and them, unless it's
// after `limit`. Nothing may then be pushed before that step, or else before the limit.
pub fn ArrivalQueue.take_earliest(edit self, limit: u64) -> (u64, List<Arrival>)? {
  claim never panics
  claim @step_bits == old @step_bits
  claim match result {
    some((step, taken)) => old @current <= step <= limit
      and @current == step
      and not taken.is_empty()
      and (every arrival in taken { arrival.distance >> @step_bits == step })
      and (every arrival: Arrival {
        (old self).has(arrival) == (@has(arrival) or taken.has(arrival))
      })
      and every arrival: Arrival {
        if @has(arrival) { arrival.distance >> @step_bits > step }
      }
    none => @current <= max(old @current, limit)
      and (every arrival: Arrival { (old self).has(arrival) == @has(arrival) })
      and every arrival: Arrival {
        if @has(arrival) { arrival.distance >> @step_bits > limit }
      }
  }

  loop {
    bucket = try bit_row.first_from(@occupied, 0)
    first = @buckets[bucket][0].distance >> @step_bits
    start = bucket_start(first, bucket)
    proof moves_on(@current, first, bucket, first, bucket)
    prove every at, arrivals in @buckets {
      every arrival in arrivals {
        step = arrival.distance >> @step_bits
        if at == bucket {
          step >= start and (bucket >= 256 or step == start)
        } else {
          step > start and belongs(step, start, at)
        }
      }
    } by {
      moves_on(@current, first, bucket, arrival.distance >> @step_bits, at)
    }

    if start > limit { return none }

    spec before = self
    bit_row.remove(edit @occupied, bucket)
    taken = @buckets[bucket].take()
    @current = start
    if bucket < 256 { return (start, taken) }

    // These differ in their lower bytes, so they're spread over the earlier buckets.
    for at, arrival in taken {
      invariant every each: Arrival { before.has(each) == (@has(each) or taken[at..].has(each)) }

      @push(arrival)
    }
  }
}
