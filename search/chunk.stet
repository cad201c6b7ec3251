// A part of a schedule that fits in registers. Hours on the quarter hour need only one.

pub type Chunk = [u64; chunk_words]
pub const chunk_words = 12
pub const chunk_slots = 64 * chunk_words
pub const no_slots: Chunk = [0; chunk_words]

pub spec fn has_slot(chunk: Chunk, slot: Int) -> Bool {
  0 <= slot < chunk_slots and has_bit(chunk[slot / 64], slot % 64)
}

pub inline fn add_all(edit chunk: Chunk, other: Chunk) {
  claim every slot in 0..chunk_slots {
    has_slot(chunk, slot) == (has_slot(old chunk, slot) or has_slot(other, slot))
  }

  for k in 0..chunk_words { chunk[k] |= other[k] }
}

pub inline fn remove_all(edit chunk: Chunk, other: Chunk) {
  claim every slot in 0..chunk_slots {
    has_slot(chunk, slot) == (has_slot(old chunk, slot) and not has_slot(other, slot))
  }

  for k in 0..chunk_words { chunk[k] &= ~other[k] }
}

pub inline fn is_empty(chunk: Chunk) -> Bool {
  claim result == every slot in 0..chunk_slots { not has_slot(chunk, slot) }

  var slots = u64(0)
  for k in 0..chunk_words {
    invariant (slots == 0) == every done in 0..k { chunk[done] == 0 }

    slots |= chunk[k]
  }

  slots == 0
}
