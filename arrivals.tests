// A push is further than the last arrivals taken by a byte that is shifted, to reach every bucket.
type Step = push(u8, Shift, Rank) | take_nearest
type Shift = Int where 0 <= it <= 50

fn expect_nearest(edit queue: ArrivalQueue, edit plain: List<Arrival>) {
  nearest = plain.map(arrival => arrival.distance).min() else {
    expect queue.take_nearest() is none
    return
  }

  expected = plain.filter(arrival => arrival.distance == nearest)
  expect queue.take_nearest() == expected.sorted_by(arrival => arrival.pharmacy)
  plain.retain(arrival => arrival.distance != nearest)
}

test "the queue agrees with a plain list" (steps: List<Step>) {
  var queue = ArrivalQueue(), plain = List<Arrival>()
  for step in steps {
    match step {
      :push(further, shift, pharmacy) => {
        distance = queue.current.checked_add(u64(further) << shift) else continue
        arrival = Arrival { distance, pharmacy, corner: 0 }
        queue.push(arrival)
        plain.push(arrival)
      }
      :take_nearest => expect_nearest(edit queue, edit plain)
    }
  }

  while not plain.is_empty() { expect_nearest(edit queue, edit plain) }
  expect queue.take_nearest() is none
}

test "distances come out in order, at the edges of every byte" {
  var distances: List<u64> = [0]
  for shift in 8..64 by 8 { distances.extend([(u64(1) << shift) - 1, u64(1) << shift]) }
  distances.push(u64.max_value())

  var queue = ArrivalQueue()
  for distance in reverse distances { queue.push(Arrival { distance, pharmacy: 0, corner: 0 }) }
  for distance in distances {
    expect queue.take_nearest() == [Arrival { distance, pharmacy: 0, corner: 0 }]
  }
}
