// A distance is further than the last step taken by a byte that is shifted, to reach every bucket.
type Action = push(u8, Shift, Rank) | take_earliest(u8, Shift)
type Shift = Int where 0 <= it <= 50

// Returns the step that the search would go on to.
fn expect_earliest(edit queue: ArrivalQueue, edit plain: List<Arrival>, limit: u64) -> u64 {
  bits = queue.step_bits
  step = plain.map(arrival => arrival.distance >> bits).filter(each => each <= limit).min() else {
    expect queue.take_earliest(limit) is none
    return limit
  }

  expected = plain.filter(arrival => arrival.distance >> bits == step)
  expect queue.take_earliest(limit) == (step, expected)
  plain.retain(arrival => arrival.distance >> bits != step)
  step
}

test "the queue agrees with a plain list" (actions: List<Action>, step_bits: StepBits) {
  var queue = ArrivalQueue(step_bits), plain = List<Arrival>(), now = u64(0)
  for action in actions {
    match action {
      :push(further, shift, rank) => {
        distance = (now << step_bits).checked_add(u64(further) << shift) else continue
        arrival = Arrival { distance, rank, corner: 0 }
        queue.push(arrival)
        plain.push(arrival)
      }
      :take_earliest(further, shift) => {
        limit = (now << step_bits).checked_add(u64(further) << shift) else continue
        now = expect_earliest(edit queue, edit plain, limit >> step_bits)
      }
    }
  }

  while not plain.is_empty() { _ = expect_earliest(edit queue, edit plain, u64.max_value()) }
  expect queue.take_earliest(u64.max_value()) is none
}

test "steps come out in order, at the edges of every byte" {
  var distances: List<u64> = [0]
  for shift in 8..64 by 8 { distances.extend([(u64(1) << shift) - 1, u64(1) << shift]) }
  distances.push(u64.max_value())

  var queue = ArrivalQueue(0)
  for distance in reverse distances { queue.push(Arrival { distance, rank: 0, corner: 0 }) }
  for distance in distances {
    expected: List<Arrival> = [Arrival { distance, rank: 0, corner: 0 }]
    expect queue.take_earliest(u64.max_value()) == (distance, expected)
  }
}
