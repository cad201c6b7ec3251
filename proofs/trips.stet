// Why one pass over a list finds the choices.
//
// Each pharmacy offers one trip, unless it's never open. The next offer is no closer than any so
// far, so it can only be the new first choice, or no choice at all.

part of trips

internal spec fn offer(
  directory: Directory,
  rank: Rank,
  distance: u64,
  start: Minute,
  speed: Speed,
) -> Trip? {
  schedule = try directory.schedules.get(rank)
  travel_minutes = distance.ceil_div(u64(speed))
  arrives = (start + Int(travel_minutes % minutes_per_week)) % minutes_per_week
  served = try directory.timetable.next_open(schedule, arrives)
  Trip {
    number: directory.numbers[rank],
    distance,
    travel_minutes,
    wait_minutes: minutes_until(arrives, served),
    served,
    closes: directory.timetable.closing(schedule, served),
  }
}

internal spec fn offers_of(
  directory: Directory,
  ranks: [Rank],
  distances: [u64],
  start: Minute,
  speed: Speed,
) -> [Trip?] {
  claim result.size == ranks.size
  claim every at, rank in ranks {
    if at < distances.size {
      result[at] == offer(directory, rank, distances[at], start, speed)
    }
  }

  range_list(0, ranks.size)
    .map(at => offer(directory, ranks[at], distances.get(at) else 0, start, speed))
}

internal spec fn are_rising(distances: [u64]) -> Bool {
  every b in 0..distances.size {
    every a in 0..b { distances[a] <= distances[b] }
  }
}

internal spec fn are_in_order(offers: [Trip?]) -> Bool {
  every b in 0..offers.size {
    every a in 0..b {
      if offers[a] is some(near) and offers[b] is some(far) {
        (near.distance, near.number) < (far.distance, far.number)
      }
    }
  }
}

// Whether this is the soonest of the first `end` offers that are closer than the one before.
internal spec fn is_soonest(offers: [Trip?], end: Int, before: Trip?, answer: Trip?) -> Bool {
  (if answer is some(trip) {
    is_closer_than_previous(trip.distance, before)
      and any at in 0..min(end, offers.size) { offers[at] == trip }
  })
    and every at in 0..min(end, offers.size) {
      if offers[at] is some(other) and is_closer_than_previous(other.distance, before) {
        answer is some(trip)
          and is_as_good(
            trip,
            other.travel_minutes + other.wait_minutes,
            other.distance,
            other.number,
          )
      }
    }
}

internal spec fn are_choices(offers: [Trip?], trips: [Trip]) -> Bool {
  every at in 0..=trips.size {
    is_soonest(offers, offers.size, trips.get(at - 1), trips.get(at))
  }
}

// These are in the opposite order.
spec fn are_choices_so_far(offers: [Trip?], end: Int, trips: [Trip]) -> Bool {
  every at in 0..=trips.size { is_soonest(offers, end, trips.get(at), trips.get(at - 1)) }
}

proof fn turns_round(offers: [Trip?], found: [Trip], trips: [Trip]) {
  require trips == found.reversed()
  claim if are_choices_so_far(offers, offers.size, found) { are_choices(offers, trips) }
}

proof fn rest_are_later(
  directory: Directory,
  ranks: [Rank],
  distances: [u64],
  start: Minute,
  speed: Speed,
  from: Int,
  trips: [Trip],
) {
  require 0 <= from < distances.size, distances.size == ranks.size
  require trips.last() is some(soonest)
    and distances[from].ceil_div(u64(speed)) >= soonest.minutes()

  spec offers = offers_of(directory, ranks, distances, start, speed)
  claim if are_in_order(offers)
      and are_rising(distances)
      and are_choices_so_far(offers, from, trips) {
    are_choices_so_far(offers, offers.size, trips)
  }
}

proof fn takes_sooner(offers: [Trip?], at: Int, before: [Trip], trips: [Trip]) {
  require 0 <= at < offers.size, offers[at] is not none
  require offers[at] is some(trip) and match before.last() {
    none => trips == [trip]
    some(soonest) => trip.minutes() < soonest.minutes()
      and trips == before[..before.size - Int(trip.distance == soonest.distance)] + [trip]
  }

  claim if are_in_order(offers) and are_choices_so_far(offers, at, before) {
    are_choices_so_far(offers, at + 1, trips)
  }
}

// An offer has the fewest whole minutes of travel, and then the shortest wait.
internal proof fn offers_soonest(
  directory: Directory,
  rank: Rank,
  distance: u64,
  outing: Outing,
  speed: Speed,
  minutes: Int,
) {
  require outing.speed == speed, distance <= minutes * speed
  require directory.is_open(rank, outing.minute_after(minutes))
  claim offer(directory, rank, distance, outing.start, speed) is some(trip)
    and trip.travel_minutes + trip.wait_minutes <= minutes
}
