// What the package promises, in terms of the caller's own roads and pharmacies. Only claims use
// this, and it uses nothing of how an index works.

import ../index { OpenPharmacy, Pharmacy }
import ../roads { Corner, Road }
import ../trips { Trip }
import ../week { Minute, is_open, minutes_per_week, minutes_until }
import ./routes { Route, has_route }

pub spec data Town { roads: List<Road>, pharmacies: List<Pharmacy> }

// Whether a pharmacy is open, and some route to it is shorter than any to another that's open, or
// is as short and leads to the lower number.
pub spec fn Town.is_nearest_open(self, pharmacy: Pharmacy, corner: Corner, now: Minute) -> Bool {
  is_open(pharmacy.hours, now) and any route: Route {
    has_route(@roads, corner, pharmacy.corner, route) and every other in @pharmacies {
      every other_route: Route {
        if is_open(other.hours, now) and has_route(@roads, corner, other.corner, other_route) {
          route.length < other_route.length
            or (route.length == other_route.length and pharmacy.number <= other.number)
        }
      }
    }
  }
}

// Whether no route leads to a pharmacy that's open.
pub spec fn Town.is_all_closed(self, corner: Corner, now: Minute) -> Bool {
  every pharmacy in @pharmacies {
    every route: Route {
      not (is_open(pharmacy.hours, now) and has_route(@roads, corner, pharmacy.corner, route))
    }
  }
}

// Whether a pharmacy is open now, and is next closed at the closing time, or never if there's none.
pub spec fn is_open_until(pharmacy: Pharmacy, now: Minute, closing: Minute?) -> Bool {
  closes = closing else return every minute: Minute { is_open(pharmacy.hours, minute) }
  is_open(pharmacy.hours, now) and not is_open(pharmacy.hours, closes) and every minute: Minute {
    if minutes_until(now, minute) < minutes_until(now, closes) { is_open(pharmacy.hours, minute) }
  }
}

pub spec fn Town.has_answer(self, corner: Corner, now: Minute, answer: OpenPharmacy?) -> Bool {
  open = answer else return @is_all_closed(corner, now)
  any pharmacy in @pharmacies {
    pharmacy.number == open.number
      and @is_nearest_open(pharmacy, corner, now)
      and is_open_until(pharmacy, now, open.closes)
  }
}

// Whether some route to one pharmacy is shorter than any to the other, or is as short and leads to
// the lower number.
pub spec fn Town.is_nearer(self, near: Pharmacy, far: Pharmacy, corner: Corner) -> Bool {
  any route: Route {
    has_route(@roads, corner, near.corner, route) and every other_route: Route {
      if has_route(@roads, corner, far.corner, other_route) {
        route.length < other_route.length
          or (route.length == other_route.length and near.number < far.number)
      }
    }
  }
}

// Whether these are just the pharmacies that are the corner's answer at some minute, nearest first.
pub spec fn Town.has_list(self, corner: Corner, numbers: [Int]) -> Bool {
  @lists_only_answers(corner, numbers)
    and @lists_every_answer(corner, numbers)
    and @are_in_order(corner, numbers)
}

// Whether each of these pharmacies is the corner's answer at some minute, and none is listed twice.
pub spec fn Town.lists_only_answers(self, corner: Corner, numbers: [Int]) -> Bool {
  every at, number in numbers {
    not numbers[..at].has(number) and any pharmacy in @pharmacies {
      pharmacy.number == number and any now: Minute { @is_nearest_open(pharmacy, corner, now) }
    }
  }
}

// Whether each pharmacy that's the corner's answer at some minute is among these.
pub spec fn Town.lists_every_answer(self, corner: Corner, numbers: [Int]) -> Bool {
  every pharmacy in @pharmacies {
    every now: Minute {
      if @is_nearest_open(pharmacy, corner, now) { numbers.has(pharmacy.number) }
    }
  }
}

pub spec fn Town.are_in_order(self, corner: Corner, numbers: [Int]) -> Bool {
  every at in 1..numbers.size {
    any near in @pharmacies {
      any far in @pharmacies {
        near.number == numbers[at - 1]
          and far.number == numbers[at]
          and @is_nearer(near, far, corner)
      }
    }
  }
}

// Where and when I set out, and how far I go in a minute.
pub spec data Outing { corner: Corner, start: Minute, speed: Int }

pub spec fn Outing.minute_after(self, minutes: Int) -> Minute {
  (@start + minutes).floor_mod(minutes_per_week)
}

// A route that I might take, and how many minutes after setting out I might be served.
pub spec data Chance { route: Route, minutes: Int }

// Whether I can have got to a pharmacy by then, and it's open.
pub spec fn Town.can_serve(self, pharmacy: Pharmacy, outing: Outing, chance: Chance) -> Bool {
  has_route(@roads, outing.corner, pharmacy.corner, chance.route)
    and chance.route.length <= chance.minutes * outing.speed
    and is_open(pharmacy.hours, outing.minute_after(chance.minutes))
}

// Whether all that a trip says is true of this pharmacy.
pub spec fn Town.is_trip_to(self, pharmacy: Pharmacy, outing: Outing, trip: Trip) -> Bool {
  trip.number == pharmacy.number
    and routes.is_distance(@roads, outing.corner, pharmacy.corner, trip.distance)
    and (trip.travel_minutes - 1) * outing.speed
      < trip.distance
      <= trip.travel_minutes * outing.speed
    and trip.served == outing.minute_after(trip.travel_minutes + trip.wait_minutes)
    and is_open_until(pharmacy, trip.served, trip.closes)
}

// Whether a trip serves me sooner than this, or as soon and is shorter, or as short and has a
// number that's no higher.
pub spec fn is_as_good(trip: Trip, minutes: Int, distance: Int, number: Int) -> Bool {
  (trip.travel_minutes + trip.wait_minutes, trip.distance, trip.number)
    <= (minutes, distance, number)
}

// Whether a distance is strictly less than that of the choice before, if there is one.
pub spec fn is_closer_than_previous(distance: Int, before: Trip?) -> Bool {
  if before is some(trip) { distance < trip.distance }
}

// Whether this is the soonest trip of those that are closer than the one before, or is none because
// no such pharmacy can ever serve me.
pub spec fn Town.has_soonest(self, outing: Outing, before: Trip?, answer: Trip?) -> Bool {
  (if answer is some(trip) {
    is_closer_than_previous(trip.distance, before)
      and any pharmacy in @pharmacies { @is_trip_to(pharmacy, outing, trip) }
  })
    and every pharmacy in @pharmacies {
      every chance: Chance {
        if @can_serve(pharmacy, outing, chance)
            and is_closer_than_previous(chance.route.length, before) {
          answer is some(trip)
            and is_as_good(trip, chance.minutes, chance.route.length, pharmacy.number)
        }
      }
    }
}

// The first has no trip before it, and there's none to come after the last.
pub spec fn Town.has_choices(self, outing: Outing, choices: [Trip]) -> Bool {
  every at in 0..=choices.size { @has_soonest(outing, choices.get(at - 1), choices.get(at)) }
}

// Whether these are the choices that a limit on waiting leaves: the first, and then the later ones
// that wait no longer than that, in the same order.
pub spec fn are_left_by_wait_limit(choices: [Trip], longest_wait: Int, left: [Trip]) -> Bool {
  soonest = choices.first() else return left.is_empty()
  left == [soonest] + choices[1..].filter(trip => trip.wait_minutes <= longest_wait)
}
