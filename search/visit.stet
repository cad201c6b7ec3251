// A pharmacy's arrival at a corner, in one word. Its step and its region are known from where it's
// kept, so it has, from the top down:
//
//   29 bits   the corner, counted from the region's first
//   32 bits   its key, which is how far into the step it is, followed by the pharmacy's rank
//    3 bits   which of the corner's arcs leads back to where it came from

import ./target { back_limit }

pub type Visit = u64

const key_shift = 3
pub const corner_shift = 35

pub inline fn new(at: u32, order: u32, arc: u32) -> Visit {
  claim if at < 1 << 29 and arc < back_limit {
    corner(result) == at and key(result) == order and back(result) == arc
  }

  (u64(at) <<% corner_shift) | (u64(order) << key_shift) | arc
}

pub inline fn corner(visit: Visit) -> u32 { u32(visit >> corner_shift) }

pub inline fn key(visit: Visit) -> u32 { u32.wrap(visit >> key_shift) }

pub inline fn back(visit: Visit) -> u32 { u32(visit % back_limit) }
