// A slow and obvious version of the spec. It uses the package's records, and none of its code.

import nearest_pharmacy { OpenPharmacy, Pharmacy, Road, Trip }

pub const week = 7 * 24 * 60

// Returns whether a day's hours are open at each minute of the week, by following the clock from
// the opening time until the closing time next comes. Times are minutes since the day began.
// Returns none for hours that have to be refused.
pub fn follow_clock(day: Int, opens: Int, closes: Int) -> List<Bool>? {
  if opens == 0 and closes == 0 { return none }
  var is_open = List.filled(week, false), today = day, clock = opens
  loop {
    is_open[today * 24 * 60 + clock] = true
    clock += 1
    if clock == closes { return is_open }
    if clock == 24 * 60 {
      today = (today + 1) % 7
      clock = 0
      if clock == closes { return is_open }
    }
  }
}

// Returns how many minutes into the day a clock shows this hour and minute, if it ever does.
pub fn find_on_clock(time: (Int, Int)) -> Int? {
  var minutes = 0
  for hour in 0..24 {
    for minute in 0..60 {
      if time == (hour, minute) { return minutes }
      minutes += 1
    }
  }

  none
}

// Does what `follow_clock` does, for an hour and a minute that may be any numbers.
pub fn follow_listed(day: Int, opens: (Int, Int), closes: (Int, Int)) -> List<Bool>? {
  end = if closes == (24, 0) { 24 * 60 } else { try find_on_clock(closes) }
  follow_clock(day, try find_on_clock(opens), end)
}

pub data Town { corner_count: u32, roads: List<Road>, pharmacies: List<Pharmacy> }

// Returns the length of the shortest route from a corner to each corner that it can reach.
fn Town.distances_from(self, start: Int) -> List<Int?> {
  var distances = List<Int?>.filled(@corner_count, none), is_changed = true
  distances[start] = 0
  while is_changed {
    is_changed = false
    for road in @roads {
      for (from, to) in [(road.from, road.to), (road.to, road.from)] {
        if distances[from] is some(so_far)
            and so_far + road.length < (distances[to] else Int.max_value()) {
          distances[to] = so_far + road.length
          is_changed = true
        }

        if road.is_one_way { break }
      }
    }
  }

  distances
}

// Returns what a lookup says of this pharmacy at each minute, or none while it's closed.
fn week_of(pharmacy: Pharmacy) -> List<OpenPharmacy?> {
  var is_open = List.filled(week, false)
  for opening in pharmacy.hours {
    for minute in opening.opens..opening.opens + opening.minutes { is_open[minute % week] = true }
  }

  // Going backward through two weeks, the latest closed minute seen is the next one to come.
  var answers = List<OpenPharmacy?>.filled(week, none)
  var answer = OpenPharmacy { number: pharmacy.number, closes: none }
  for time in reverse 0..2 * week {
    if is_open[time % week] { answers[time % week] = answer } else { answer.closes = time % week }
  }

  answers
}

pub data Expected { by_minute: List<OpenPharmacy?>, short_list: List<Int> }

// Returns what each corner should get.
pub fn Town.expected(self) -> List<Expected> {
  weeks = @pharmacies.map(week_of)
  List.filled_by(@corner_count, corner => {
    distances = @distances_from(corner)
    var nearest_first = List<(Int, Int, Int)>()
    for at, pharmacy in @pharmacies {
      if distances[pharmacy.corner] is some(distance) {
        nearest_first.push((distance, pharmacy.number, at))
      }
    }

    nearest_first.sort()
    var by_minute = List<OpenPharmacy?>.filled(week, none), is_used = List.filled(weeks.size, false)
    for minute in 0..week {
      (_, _, at) =
        nearest_first.first_where(((_, _, at)) => weeks[at][minute] is not none) else continue
      by_minute[minute] = weeks[at][minute]
      is_used[at] = true
    }

    short_list = nearest_first.filter(((_, _, at)) => is_used[at]).map(((_, number, _)) => number)
    Expected { by_minute, short_list }
  })
}

// A town, with what each pharmacy's door says at each minute, and how long it is until it's open.
pub data Planner { town: Town, weeks: List<List<OpenPharmacy?>>, waits: List<List<Int?>> }

pub fn Planner.new(town: Town) -> Planner {
  weeks = town.pharmacies.map(week_of)
  Planner { town, weeks, waits: weeks.map(waits_of) }
}

fn waits_of(answers: List<OpenPharmacy?>) -> List<Int?> {
  var waits = List<Int?>.filled(week, none), wait: Int? = none
  for time in reverse 0..2 * week {
    wait = if answers[time % week] is none { wait.map(minutes => minutes + 1) } else { 0 }
    waits[time % week] = wait
  }

  waits
}

// Works out a trip to every pharmacy on the map. It takes the soonest, and then in turn the soonest
// of those that are strictly closer.
pub fn Planner.choices(self, corner: Int, start: Int, speed: Int) -> List<Trip> {
  distances = @town.distances_from(corner)
  var left = List<Trip>()
  for at, pharmacy in @town.pharmacies {
    distance = distances[pharmacy.corner] else continue
    travel = distance / speed + Int(distance % speed > 0)
    wait = @waits[at][(start + travel) % week] else continue
    served = (start + travel + wait) % week
    left.push(Trip {
      number: pharmacy.number,
      distance: u64(distance),
      travel_minutes: u64(travel),
      wait_minutes: wait,
      served,
      closes: (@weeks[at][served] else panic("it's open")).closes,
    })
  }

  left.sort_by(trip => (Int(trip.travel_minutes) + trip.wait_minutes, trip.distance, trip.number))
  var choices = List<Trip>()
  while left.first() is some(soonest) {
    choices.push(soonest)
    left = left.filter(trip => trip.distance < soonest.distance)
  }

  choices
}

// Returns what's left of the choices with a limit on waiting. The first is always left.
pub fn with_limit(choices: [Trip], limit: Int) -> List<Trip> {
  var left = List<Trip>()
  for at, trip in choices {
    if at > 0 and trip.wait_minutes > limit { continue }
    left.push(trip)
  }

  left
}
