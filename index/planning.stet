// Plans trips, in an index that has distances. trips.stet chooses among a corner's pharmacies.

part of index

// Returns the trip on which someone who sets out at this minute is served soonest, even if that
// means waiting for a door to open. A tie goes to the shorter distance, and then to the lower
// number. Returns none if no road leads to a pharmacy that's ever open. The speed is in the map's
// units of length per minute.
pub fn Index.soonest_trip(self, corner: Corner, start: Minute, speed: Int) -> Trip?
    fails UnknownCorner | BadSpeed | NoDistances {
  claim never panics
  claim terminates
  claim succeeds == (corner < @corner_count() and speed >= 1 and @has_distances())
  claim if succeeds {
    any choices: List<Trip> {
      @are_choices(Outing { corner, start, speed }, choices) and result == choices.first()
    }
  }

  @trip_choices(corner, start, speed).first()
}

// Returns the soonest trip, and then in turn the soonest to a pharmacy that's strictly closer than
// the one before.
pub fn Index.trip_choices(self, corner: Corner, start: Minute, speed: Int) -> List<Trip>
    fails UnknownCorner | BadSpeed | NoDistances {
  claim never panics
  claim terminates
  claim succeeds == (corner < @corner_count() and speed >= 1 and @has_distances())
  claim if succeeds { @are_choices(Outing { corner, start, speed }, result) }

  if corner >= @corner_count() { fail UnknownCorner { corner } }
  if speed < 1 { fail BadSpeed { speed } }
  distances = @distances else fail NoDistances {}

  // The row comes first, so that the wait for its bytes overlaps the wait for the list's.
  row = distances.row(corner)
  ranks = @tree.list(corner)
  trips.choices(@directory, ranks, gaps.unpack(row, ranks.size), start, speed)
}

// Returns the choices, without the later ones that wait for more than this many minutes. The
// soonest trip stays however long it waits, since an empty list says that there's nowhere to go.
//
// This is a call of its own so that the callers of `trip_choices` have no new failure to handle.
pub fn Index.trip_choices_with_limit(
  self,
  corner: Corner,
  start: Minute,
  speed: Int,
  longest_wait: Int,
) -> List<Trip> fails UnknownCorner | BadSpeed | NoDistances | BadWaitLimit {
  claim never panics
  claim terminates
  claim succeeds
    == (corner < @corner_count() and speed >= 1 and @has_distances() and longest_wait >= 0)

  claim if succeeds {
    promises.are_left_by_wait_limit(@trip_choices(corner, start, speed), longest_wait, result)
  }

  var choices = @trip_choices(corner, start, speed)
  if longest_wait < 0 { fail BadWaitLimit { limit: longest_wait } }

  if choices.size <= 1 { return choices }
  soonest = choices.remove(0)
  choices.retain(trip => trip.wait_minutes <= longest_wait)
  choices.insert(0, soonest)
  choices
}

// The rest is for the claims above.

// Whether these are the choices among the pharmacies on the corner's list. Forged bytes may have
// those out of order, and then this says nothing.
spec fn Index.are_choices(self, outing: Outing, choices: [Trip]) -> Bool {
  distances = @distances else return false
  speed = Speed.of(outing.speed) else return false
  ranks = @tree.ranks(outing.corner)
  outing.corner < @corner_count() and every list: List<u64> {
    offers = trips.offers_of(@directory, ranks, list, outing.start, speed)
    if list.size == ranks.size
        and distances.has(outing.corner, list)
        and trips.are_rising(list)
        and trips.are_in_order(offers) {
      trips.are_choices(offers, choices)
    }
  }
}
