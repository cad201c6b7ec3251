// How an index numbers its pharmacies, and the failure for having more of something than it can
// number.

// A pharmacy's position when all of them are in order of their numbers.
pub type Rank = u32

// The lists need more nodes or zones, or a corner's distances more bytes, than can be counted.
pub data TooLarge {}
