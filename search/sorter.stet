// Puts a step's visits in order, by their corners and then by their keys.

import ../common/buckets { count_before, position, source, start_of }
import ./visit { Visit, corner, corner_shift }

// Fewer visits than this are sorted by comparing them.
const min_radix_visits = 100
const digit_bits = 9
const digit_count = 1 << digit_bits

type Counts = [Size; digit_count]
type CornerBits = Int where 0 <= it <= 28

// Which of a corner's digits, from the lowest.
type Pass = Int where 0 <= it < 4

pub spec fn is_in_order(visits: [Visit]) -> Bool {
  every b in 0..visits.size {
    every a in 0..b { visits[a] <= visits[b] }
  }
}

spec fn are_same(these: [Visit], those: [Visit]) -> Bool {
  (every each in these { those.has(each) }) and every each in those { these.has(each) }
}

// Returns the visits of some lists, in order. Their corners have `corner_bits` bits.
pub fn sort(batches: [List<Visit>], corner_bits: CornerBits) -> List<Visit> {
  proved require every batch in batches {
    every each in batch { corner(each) >> corner_bits == 0 }
  }

  claim never panics
  claim terminates
  claim is_in_order(result)
  claim every each: Visit { result.has(each) == batches.any(batch => batch.has(each)) }

  var sorted = join(batches)
  if sorted.size < min_radix_visits {
    sorted.sort()
    return sorted
  }

  var spare = List.filled(sorted.size, Visit(0))
  for pass in 0..corner_bits.ceil_div(digit_bits) {
    sort_by_digit(sorted, pass, edit spare)
    swap(edit sorted, edit spare)
  }

  sort_each_corner(edit sorted)
  sorted
}

fn join(batches: [List<Visit>]) -> List<Visit> {
  claim every each: Visit { result.has(each) == batches.any(batch => batch.has(each)) }

  var all = List<Visit>(), room = 0
  for batch in batches { room = min(room + batch.size, 1 << 32) }
  all.reserve_exact(room)
  for batch in batches { all.extend(batch) }

  all
}

inline fn digit(visit: Visit, pass: Pass) -> u32 {
  u32((visit >> (corner_shift + digit_bits * pass)) % digit_count)
}

spec fn low_digits(visit: Visit, count: Int) -> Int {
  match count {
    0 => 0
    1 => corner(visit) % (1 << digit_bits)
    2 => corner(visit) % (1 << (2 * digit_bits))
    3 => corner(visit) % (1 << (3 * digit_bits))
    else => corner(visit)
  }
}

spec fn is_by_digits(visits: [Visit], count: Int) -> Bool {
  every b in 0..visits.size {
    every a in 0..b { low_digits(visits[a], count) <= low_digits(visits[b], count) }
  }
}

proof fn digit_decides(a: Visit, b: Visit, pass: Pass) {
  require digit(a, pass) < digit(b, pass)
    or (digit(a, pass) == digit(b, pass) and low_digits(a, pass) <= low_digits(b, pass))
  claim low_digits(a, pass + 1) <= low_digits(b, pass + 1)
}

fn sort_by_digit(visits: [Visit], pass: Pass, edit sorted: [Visit]) {
  require sorted.size == visits.size
  proved require is_by_digits(visits, pass)
  claim never panics
  claim are_same(sorted, visits) and is_by_digits(sorted, pass + 1)

  spec keys = visits.map(each => digit(each, pass))
  var starts: Counts = [0; digit_count]
  for at, each in visits {
    invariant every key, count in starts { count == count_before(keys, at, key) }

    starts[digit(each, pass)] += 1
  }

  var total = 0
  for key in 0..digit_count {
    invariant total == start_of(keys, key)

    total += replace(edit starts[key], total)
  }

  proof buckets.arranges(keys)
  for at, each in visits {
    invariant every key, start in starts {
      start == start_of(keys, key) + count_before(keys, at, key)
    }

    invariant every done in 0..at { sorted[position(keys, done)] == visits[done] }

    key = digit(each, pass)
    prove starts[key] == position(keys, at)
    sorted[starts[key]] = each
    starts[key] += 1
  }

  prove every at, each in sorted { each == visits[source(keys, at)] }
  prove every b in 0..sorted.size {
    every a in 0..b {
      low_digits(sorted[a], pass + 1) <= low_digits(sorted[b], pass + 1)
    }
  } by {
    (first, second) = (source(keys, a), source(keys, b))
    prove keys[first] < keys[second] or (keys[first] == keys[second] and first < second)
    digit_decides(visits[first], visits[second], pass)
  }
}

spec fn is_by_corner(visits: [Visit]) -> Bool {
  every b in 0..visits.size {
    every a in 0..b { corner(visits[a]) <= corner(visits[b]) }
  }
}

// Few corners have more than one visit.
fn sort_each_corner(edit visits: [Visit]) {
  proved require is_by_corner(visits)
  claim never panics
  claim terminates
  claim is_in_order(visits) and are_same(visits, old visits)

  var at = 1
  while at < visits.size {
    decreases visits.size - at

    if visits[at - 1] > visits[at] { at = sort_corner(edit visits, at) } else { at += 1 }
  }
}

// Sorts the visits to the same corner as the one at this position, and returns where they end.
inline fn sort_corner(edit visits: [Visit], at: Size) -> Size {
  require at < visits.size
  proved require is_by_corner(visits) and is_in_order(visits[..at])
  claim at < result <= visits.size and is_in_order(visits[..result])
  claim is_by_corner(visits) and are_same(visits, old visits)

  here = corner(visits[at])
  var start = at, end = at + 1
  while start > 0 and corner(visits[start - 1]) == here {
    invariant 0 <= start <= at and every k in start..at + 1 { corner(visits[k]) == here }

    start -= 1
  }

  while end < visits.size and corner(visits[end]) == here {
    invariant at < end <= visits.size and every k in start..end { corner(visits[k]) == here }

    end += 1
  }

  if end - start == 2 and visits[start] > visits[start + 1] {
    visits.swap(start, start + 1)
  } else {
    visits[start..end].sort()
  }

  prove are_same(visits[start..end], (old visits)[start..end]) and is_in_order(visits[start..end])
  end
}
