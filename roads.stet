// A road map, as callers describe it.

pub module

// Corners are numbered from 0.
pub type Corner = u32

// All roads have to be measured in the same unit, which may be a distance or a travel time.
// Speeds are whole numbers, so trips need one that's fine enough for the slowest traveler, such as
// meters. A one-way road only leads from `from` to `to`.
pub data Road { from: Corner, to: Corner, length: u32, is_one_way: Bool = false }
