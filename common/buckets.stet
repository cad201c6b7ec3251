// Sorting by counting. Items are put in order of small keys, and keep their order within a key.

// Where the items with this key start.
pub spec fn start_of(keys: [u32], key: Int) -> Int {
  claim 0 <= result <= keys.size

  keys.count(each => each < key)
}

// How many of the first `end` items have this key.
pub spec fn count_before(keys: [u32], end: Int, key: Int) -> Int {
  decreases end
  claim 0 <= result <= max(end, 0)

  if end <= 0 {
    0
  } else {
    count_before(keys, end - 1, key) + Int(keys.get(end - 1) is some(last) and last == key)
  }
}

// Where an item ends up.
pub spec fn position(keys: [u32], at: Int) -> Int {
  key = keys.get(at) else return 0
  start_of(keys, key) + count_before(keys, at, key)
}

// The item that ends up at a position.
pub spec fn source(keys: [u32], sorted_at: Int) -> Int {
  range_list(0, keys.size).find_where(at => position(keys, at) == sorted_at) else 0
}

pub proof fn starts_rise(keys: [u32], low: Int, high: Int) {
  require low <= high
  claim start_of(keys, low) <= start_of(keys, high)
}

pub proof fn counts_rise(keys: [u32], early: Int, late: Int, key: Int) {
  require early <= late
  claim count_before(keys, early, key) <= count_before(keys, late, key)
  decreases late - early

  if early < late { counts_rise(keys, early, late - 1, key) }
}

pub proof fn is_in_bucket(keys: [u32], at: Int) {
  require 0 <= at < keys.size
  claim start_of(keys, keys[at]) <= position(keys, at) < start_of(keys, keys[at] + 1)

  counts_rise(keys, at + 1, keys.size, keys[at])
}

proof fn keeps_order(keys: [u32], a: Int, b: Int) {
  require 0 <= a < keys.size,
    0 <= b < keys.size,
    keys[a] < keys[b] or (keys[a] == keys[b] and a < b)
  claim position(keys, a) < position(keys, b)

  is_in_bucket(keys, a)
}

// Returns the item that has `nth` others with this key before it.
spec fn nth_with(keys: [u32], end: Int, key: Int, nth: Int) -> Int {
  decreases end
  claim if 0 <= nth < count_before(keys, end, key) {
    0 <= result < keys.size and keys[result] == key and count_before(keys, result, key) == nth
  }

  if end <= 0 or count_before(keys, end - 1, key) <= nth {
    end - 1
  } else {
    nth_with(keys, end - 1, key, nth)
  }
}

proof fn fills(keys: [u32], sorted_at: Int, limit: Int) {
  require 0 <= sorted_at < start_of(keys, limit)
  claim 0 <= source(keys, sorted_at) < keys.size
    and position(keys, source(keys, sorted_at)) == sorted_at
  decreases limit

  key = limit - 1
  if sorted_at < start_of(keys, key) {
    fills(keys, sorted_at, key)
  } else {
    at = nth_with(keys, keys.size, key, sorted_at - start_of(keys, key))
    prove position(keys, range_list(0, keys.size)[at]) == sorted_at
  }
}

// Whether each item has a position of its own, each position has an item, and they're in order.
pub spec fn is_arranged(keys: [u32]) -> Bool {
  (every at, key in keys {
    start_of(keys, key) <= position(keys, at) < start_of(keys, key + 1)
      and source(keys, position(keys, at)) == at
  })
    and (every at in 0..keys.size {
      0 <= source(keys, at) < keys.size and position(keys, source(keys, at)) == at
    })
    and every b in 0..keys.size {
      every a in 0..b {
        (position(keys, a) < position(keys, b)) == (keys[a] <= keys[b])
      }
    }
}

pub proof fn arranges(keys: [u32]) {
  claim is_arranged(keys)

  prove every at in 0..keys.size {
    0 <= source(keys, at) < keys.size and position(keys, source(keys, at)) == at
  } by {
    fills(keys, at, 1 << 32)
  }

  prove every at, key in keys {
    start_of(keys, key) <= position(keys, at) < start_of(keys, key + 1)
  } by {
    is_in_bucket(keys, at)
  }

  prove every b in 0..keys.size {
    every a in 0..b {
      if keys[a] <= keys[b] {
        position(keys, a) < position(keys, b)
      } else {
        position(keys, b) < position(keys, a)
      }
    }
  } by {
    if keys[a] <= keys[b] { keeps_order(keys, a, b) } else { keeps_order(keys, b, a) }
  }
}

// The item at a position has the key whose bucket that's in.
pub proof fn has_key(keys: [u32], sorted_at: Int, key: Int) {
  require start_of(keys, key) <= sorted_at < start_of(keys, key + 1)
  claim 0 <= source(keys, sorted_at) < keys.size and keys[source(keys, sorted_at)] == key

  fills(keys, sorted_at, key + 1)
  at = source(keys, sorted_at)
  is_in_bucket(keys, at)
}
