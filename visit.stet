// A pharmacy's arrival at a corner, in one word. Its step and its region are known from where it's
// kept, so it has, from the top down:
//
//   29 bits   the corner, counted from the region's first
//   32 bits   its key, which is how far into the step it is, followed by the pharmacy's rank
//    3 bits   which of the corner's arcs leads back to where it came from

pub type Visit = u64

const key_shift = 3
const corner_shift = 35

pub inline fn new(corner: u32, key: u32, back: u32) -> Visit {
  (u64(corner) << corner_shift) | (u64(key) << key_shift) | back
}

pub inline fn corner(visit: Visit) -> u32 { u32(visit >> corner_shift) }

pub inline fn key(visit: Visit) -> u32 { u32.wrap(visit >> key_shift) }

pub inline fn back(visit: Visit) -> u32 { u32(visit % 8) }

// Fewer visits than this are sorted by comparing them.
const min_radix_visits = 100
const digit_bits = 9
const digit_count = 1 << digit_bits

// Scratch space for sorting.
pub data Sorter { sorted: List<Visit> = [], spare: List<Visit> = [] }

// Puts the visits of some lists in order, at the beginning of `sorted`, and returns their count.
// Their corners have `corner_bits` bits.
pub fn Sorter.sort(edit self, batches: [List<Visit>], corner_bits: Size) -> Size {
  count = batches.sum(batch => batch.size)
  @sorted.grow_to(count, 0)
  if count < min_radix_visits {
    var at = 0
    for batch in batches {
      @sorted[at..at + batch.size].copy_from(batch)
      at += batch.size
    }

    @sorted[..count].sort()
    return count
  }

  @spare.grow_to(count, 0)
  var starts = [Size(0); digit_count]
  for batch in batches { count_digits(batch, corner_shift, edit starts) }
  add_up(edit starts)
  for batch in batches { scatter(batch, corner_shift, edit starts, edit @sorted) }

  for shift in corner_shift + digit_bits..corner_shift + corner_bits by digit_bits {
    starts.fill(0)
    count_digits(@sorted[..count], shift, edit starts)
    add_up(edit starts)
    scatter(@sorted[..count], shift, edit starts, edit @spare)
    swap(edit @sorted, edit @spare)
  }

  sort_each_corner(edit @sorted[..count])
  count
}

type Shift = Int where 0 <= it < 64

inline fn digit(visit: Visit, shift: Shift) -> Size { Size((visit >> shift) % digit_count) }

inline fn count_digits(visits: [Visit], shift: Shift, edit counts: [Size; digit_count]) {
  for visit in visits { counts[digit(visit, shift)] += 1 }
}

// Turns each digit's count into where its visits start.
inline fn add_up(edit counts: [Size; digit_count]) {
  var total = 0
  for edit count in counts { total += replace(edit count, total) }
}

inline fn scatter(
  visits: [Visit],
  shift: Shift,
  edit starts: [Size; digit_count],
  edit to: [Visit],
) {
  for visit in visits {
    edit start = starts[digit(visit, shift)]
    to[start] = visit
    start += 1
  }
}

// The visits are in order of their corners, and few corners have more than one.
fn sort_each_corner(edit visits: [Visit]) {
  var at = 1
  while at < visits.size {
    if visits[at - 1] > visits[at] {
      var start = at - 1, end = at + 1
      while start > 0 and corner(visits[start - 1]) == corner(visits[at]) { start -= 1 }
      while end < visits.size and corner(visits[end]) == corner(visits[at]) { end += 1 }
      if end - start == 2 { visits.swap(at - 1, at) } else { visits[start..end].sort() }
      at = end
    }

    at += 1
  }
}
