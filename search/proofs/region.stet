// Why a region can take its visits a few at a time.

part of region

// Whether `fresh` is some of the visits, and the rest needn't be offered.
spec fn Region.has_sifted(
  self,
  visits: [Visit],
  fresh: [Visit],
  setting: Setting,
  step: u64,
) -> Bool {
  (every packed in fresh { visits.has(packed) }) and every packed in visits {
    arrival = setting.scale.arrival(packed, step, @lists.region)
    fresh.has(packed) or @lists.has(arrival) or not setting.world.is_best(arrival)
  }
}

proof fn Region.awaits_step(self, visits: [Visit], setting: Setting, step: u64) {
  require setting.is_valid(),
    step <= setting.last_step(),
    is_in_order(visits),
    setting.are_ordinary(visits, step, @lists.region)
  require every arrival: Arrival {
    if @lists.has(arrival) { setting.scale.step_of(arrival) < step }
  }

  claim @awaits(visits, setting, step, setting.scale.start_of(step))

  setting.scale.starts(step)
}

proof fn visits_order(a: Visit, b: Visit, setting: Setting, step: u64, region: Size) {
  require a <= b, setting.is_visit(a, step, region), setting.is_visit(b, step, region)

  spec (first, second) =
    (setting.scale.arrival(a, step, region), setting.scale.arrival(b, step, region))
  claim if first.corner == second.corner { not is_before(second, first) }

  prove if visit.corner(a) == visit.corner(b) { visit.key(a) <= visit.key(b) }
  setting.scale.keys_order(second, first)
}

proof fn Region.still_awaits(
  self,
  before: Region,
  visits: [Visit],
  start: Int,
  end: Int,
  setting: Setting,
  step: u64,
  last: Arrival,
) {
  require 0 <= start <= end <= visits.size, @lists.region == before.lists.region
  require before.awaits(visits, setting, step, last),
    @has_taken(before, visits[..start], setting, step)
  claim @awaits(visits[start..end], setting, step, last)

  prove every later in start..end {
    every taken in 0..start {
      (first, second) = (
        setting.scale.arrival(visits[taken], step, @lists.region),
        setting.scale.arrival(visits[later], step, @lists.region),
      )
      if first.corner == second.corner { not is_before(second, first) }
    }
  } by {
    visits_order(visits[taken], visits[later], setting, step, @lists.region)
  }

  prove every later in start..end {
    @lists.awaits(setting.scale.arrival(visits[later], step, @lists.region))
  }
}

proof fn Region.takes_more(
  self,
  earlier: Region,
  before: Region,
  visits: [Visit],
  start: Int,
  end: Int,
  fresh: [Visit],
  setting: Setting,
  step: u64,
) {
  require 0 <= start <= end <= visits.size, @follows(earlier, setting)
  require earlier.has_taken(before, visits[..start], setting, step)
  require earlier.has_sifted(visits[start..end], fresh, setting, step),
    @has_taken(earlier, fresh, setting, step)
  claim @has_taken(before, visits[..end], setting, step)
}
