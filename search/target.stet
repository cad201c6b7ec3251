// Where an arc leads, in 32 bits. From the top down, it has:
//
//   29 bits   the corner
//    3 bits   which of that corner's arcs leads straight back, or `arc_count` if none does

import ../roads { Corner }

pub type Target = u32

// A way back is less than this, here and in a visit.
pub const back_limit = 8

// A road from a later corner than this can't be an arc.
pub const max_corner = Target.max_value() / back_limit

pub inline fn new(at: Corner, arc: u32) -> Target {
  require at <= max_corner, arc < back_limit
  claim corner(result) == at and back(result) == arc

  at * back_limit + arc
}

pub inline fn corner(target: Target) -> Corner { target / back_limit }

pub inline fn back(target: Target) -> u32 { target % back_limit }
