// What holds as the search goes on.
//
// It owes each best arrival that starts at a pharmacy, or that a listed one brings. It has all that
// it owes, on a list or on the way to one, and takes each corner's arrivals in order.

part of search

spec fn Search.is_listed(self, arrival: Arrival) -> Bool {
  any region in @regions { region.lists.has(arrival) }
}

spec fn is_sent(regions: [Region], setting: Setting, step: u64, arrival: Arrival) -> Bool {
  any region in regions {
    region.post.has(setting, arrival) or region.expects(setting, step, arrival)
  }
}

spec fn is_waiting(later: ArrivalQueue, soon: Heap<Arrival>, arrival: Arrival) -> Bool {
  later.has(arrival) or soon.items().has(arrival)
}

spec fn Search.has(self, setting: Setting, step: u64, arrival: Arrival) -> Bool {
  @is_listed(arrival)
    or is_sent(@regions, setting, step, arrival)
    or is_waiting(@later, @soon, arrival)
}

spec fn Search.owes(self, setting: Setting, arrival: Arrival) -> Bool {
  setting.world.is_best(arrival)
    and (setting.world.is_start(arrival)
      or any here: Arrival { @is_listed(here) and setting.world.brings(here, arrival) })
}

// The arrivals in hand count too.
spec fn Search.owes_nothing(self, setting: Setting, step: u64, in_hand: [Arrival]) -> Bool {
  every arrival: Arrival {
    if @owes(setting, arrival) { @has(setting, step, arrival) or in_hand.has(arrival) }
  }
}

spec fn have_lists_of(regions: [Region], before: [Region]) -> Bool {
  regions.size == before.size
    and every number, region in regions { identical(region.lists, before[number].lists) }
}

spec fn Search.keeps_all(self, before: Search, setting: Setting, step: u64) -> Bool {
  have_lists_of(@regions, before.regions) and every arrival: Arrival {
    if before.has(setting, step, arrival) { @has(setting, step, arrival) }
  }
}

spec fn Search.keeps_best(self, before: Search, setting: Setting, step: u64) -> Bool {
  have_lists_of(@regions, before.regions) and every arrival: Arrival {
    if before.has(setting, step, arrival) and setting.world.is_best(arrival) {
      @has(setting, step, arrival)
    }
  }
}

// Moving arrivals about leaves nothing more owed.
proof fn Search.stays_paid(
  self,
  before: Search,
  setting: Setting,
  old_step: u64,
  step: u64,
  old_hand: [Arrival],
  in_hand: [Arrival],
) {
  require before.owes_nothing(setting, old_step, old_hand), have_lists_of(@regions, before.regions)
  require every arrival: Arrival {
    if setting.world.is_best(arrival)
        and (before.has(setting, old_step, arrival) or old_hand.has(arrival)) {
      @has(setting, step, arrival) or in_hand.has(arrival)
    }
  }

  claim @owes_nothing(setting, step, in_hand)
}

// ## The junctions

spec fn fit<E: Entry + Plain + Equal>(
  regions: [Region],
  junctions: [Junction<E>],
  setting: Setting,
) -> Bool {
  junctions.size == setting.world.corner_count
    and setting.world.homes.size <= E.max_number()
    and every corner: Corner {
      if corner < junctions.size {
        regions.get(setting.scale.region_of(corner)) is some(region)
          and region.lists.fits(corner, junctions[corner], setting)
      }
    }
}

spec fn Search.fits<E: Entry + Plain + Equal>(
  self,
  junctions: [Junction<E>],
  setting: Setting,
) -> Bool {
  fit(@regions, junctions, setting)
}

spec fn junctions_of<E: Entry + Plain + Equal>(
  junctions: [Junction<E>],
  number: Int,
  setting: Setting,
) -> [Junction<E>] {
  part_of(junctions, number, setting.scale.region_size())
}

spec fn part_of<E: Entry + Plain + Equal>(
  junctions: [Junction<E>],
  number: Int,
  size: Size,
) -> [Junction<E>] {
  start = (number * size).clamp(0, junctions.size)
  junctions[start..min(start + size, junctions.size)]
}

proof fn has_few_regions(setting: Setting) {
  require setting.is_valid()
  claim every number in 0..setting.region_count {
    number <= number * setting.scale.region_size() < setting.world.corner_count
  }

  claim every corner: Corner {
    if corner < setting.world.corner_count {
      setting.scale.region_of(corner) < setting.region_count
    }
  }
}

proof fn lends_junctions<E: Entry + Plain + Equal>(
  regions: [Region],
  junctions: [Junction<E>],
  number: Int,
  setting: Setting,
) {
  require fit(regions, junctions, setting), 0 <= number < regions.size
  require regions[number].lists.region == number, regions[number].lists.all.size == junctions.size
  claim regions[number].lists.fit(junctions_of(junctions, number, setting), setting)
}

proof fn returns_junctions<E: Entry + Plain + Equal>(
  regions_before: [Region],
  before: [Junction<E>],
  regions: [Region],
  junctions: [Junction<E>],
  number: Int,
  setting: Setting,
) {
  spec start = number * setting.scale.region_size()

  require fit(regions_before, before, setting), 0 <= number < regions.size
  require regions.size == regions_before.size, junctions.size == before.size
  require every at, region in regions { at == number or identical(region, regions_before[at]) }
  require every at, junction in junctions {
    start <= at < start + setting.scale.region_size() or junction == before[at]
  }

  require regions[number].lists.region == number, regions[number].lists.all.size == junctions.size
  require regions[number].lists.fit(junctions_of(junctions, number, setting), setting)

  claim fit(regions, junctions, setting)
}

// ## Between steps, and as one starts

spec fn is_quiet(region: Region) -> Bool {
  region.inbox.is_empty() and region.post.begun.is_empty() and region.post.irregular.is_empty()
}

spec fn are_busy(regions: [Region], busy: [Size]) -> Bool {
  (every number in busy { number < regions.size })
    and every number, region in regions { is_quiet(region) or busy.has(number) }
}

spec fn Search.is_busy_only(self, busy: [Size]) -> Bool { are_busy(@regions, busy) }

spec fn Search.is_idle(self) -> Bool {
  @busy.is_empty() and every region in @regions { is_quiet(region) }
}

spec fn have_lists(regions: [Region], setting: Setting) -> Bool {
  regions.size == setting.region_count and every number, region in regions {
    region.lists.region == number and region.lists.is_valid(setting)
  }
}

// Whether the inboxes have this step's visits, and the outboxes those of the steps from `first` on.
spec fn has_mail(regions: [Region], busy: [Size], setting: Setting, step: u64, first: Int) -> Bool {
  have_lists(regions, setting) and are_busy(regions, busy) and every region in regions {
    region.has_inbox(setting, step)
      and region.post.is_valid(setting, first)
      and region.post.begun.is_empty()
      and region.post.irregular.is_empty()
  }
}

// Whether visits have only gone to inboxes since then.
spec fn only_moved(regions: [Region], before: [Region], setting: Setting, step: u64) -> Bool {
  have_lists_of(regions, before)
    and (every number, region in regions {
      every outbox in 0..region.post.outboxes.size {
        if region.post.is_filled(outbox) { before[number].post.is_filled(outbox) }
      }
    })
    and every arrival: Arrival {
      if is_sent(before, setting, step, arrival) { is_sent(regions, setting, step, arrival) }
    }
}

// Whether each outbox that has visits is on the agenda, or will be when it's collected.
spec fn Search.has_agenda(self, setting: Setting) -> Bool {
  @agenda.deliveries.size == setting.scale.ring_size
    and (every delivery: Delivery {
      if @agenda.has(delivery) {
        delivery.sender < @regions.size and is_outbox(delivery.outbox, setting)
      }
    })
    and every sender, region in @regions {
      every outbox in 0..region.post.outboxes.size {
        if region.post.is_filled(outbox) {
          @agenda.has(Delivery { sender, outbox }) or region.post.begun.has(outbox)
        }
      }
    }
}

spec fn is_queue(later: ArrivalQueue, setting: Setting, step: Int, first: Int) -> Bool {
  later.step_bits == setting.scale.step_bits and later.current <= step and every arrival: Arrival {
    if later.has(arrival) {
      setting.world.is_real(arrival) and setting.scale.step_of(arrival) >= first
    }
  }
}

spec fn Search.is_before_step(self, setting: Setting, step: Int) -> Bool {
  @has_agenda(setting) and @soon.items().is_empty() and every arrival: Arrival {
    if @is_listed(arrival) { setting.scale.step_of(arrival) < step }
  }
}

spec fn Search.is_between_steps(self, setting: Setting, first: u64) -> Bool {
  @is_idle()
    and has_mail(@regions, @busy, setting, first, first)
    and @is_before_step(setting, first)
    and is_queue(@later, setting, first, first)
    and @owes_nothing(setting, first, [])
}

spec fn Search.is_starting(self, setting: Setting, step: u64, first: Int) -> Bool {
  step <= setting.last_step()
    and has_mail(@regions, @busy, setting, step, first)
    and @is_before_step(setting, step)
    and is_queue(@later, setting, step, step + 1)
}

spec fn are_arrivals(arrivals: [Arrival], setting: Setting, step: u64) -> Bool {
  every arrival in arrivals {
    setting.world.is_real(arrival) and setting.scale.step_of(arrival) == step
  }
}

spec fn are_in_order(arrivals: [Arrival]) -> Bool {
  every b in 0..arrivals.size {
    every a in 0..b { not is_before(arrivals[b], arrivals[a]) }
  }
}

// A step is shared if the regions have visits in it. Then only crowded corners are taken singly.
spec fn are_singles(arrivals: [Arrival], setting: Setting, step: u64, is_shared: Bool) -> Bool {
  are_arrivals(arrivals, setting, step)
    and are_in_order(arrivals)
    and every arrival in arrivals { not is_shared or setting.is_crowded(arrival) }
}

proof fn Search.is_due(self, setting: Setting, first: u64, due: u64) {
  require @is_between_steps(setting, first), first <= u64.max_value() - setting.scale.ring_size
  require every later in first..first + setting.scale.ring_size {
    @agenda.deliveries[setting.scale.place_in_ring(u64(later))].is_empty() or due <= later
  }

  claim every region in @regions {
    every outbox in region.post.outboxes { outbox.visits.is_empty() or outbox.step >= due }
  }
}

// ## Within a step

spec fn can_step(regions: [Region], setting: Setting, step: u64) -> Bool {
  setting.is_valid()
    and step <= setting.last_step()
    and have_lists(regions, setting)
    and every region in regions {
      region.is_ready(setting, step) and region.is_at(setting, setting.scale.start_of(step))
    }
}

spec fn is_stepped(region: Region, before: Region, setting: Setting, step: u64) -> Bool {
  region.has_stepped(before, setting, step)
    and region.is_at(setting, setting.scale.start_of(step))
    and (not before.inbox.is_empty() or identical(region, before))
}

spec fn can_take_step<E: Entry + Plain + Equal>(
  region: Region,
  junctions: [Junction<E>],
  setting: Setting,
  step: u64,
) -> Bool {
  opaque

  setting.is_valid()
    and step <= setting.last_step()
    and region.is_ready(setting, step)
    and region.is_at(setting, setting.scale.start_of(step))
    and region.lists.fit(junctions, setting)
}

spec fn has_taken_step<E: Entry + Plain + Equal>(
  region: Region,
  before: Region,
  junctions: [Junction<E>],
  setting: Setting,
  step: u64,
) -> Bool {
  opaque

  is_stepped(region, before, setting, step) and region.lists.fit(junctions, setting)
}

spec fn are_waiting(
  later: ArrivalQueue,
  soon: Heap<Arrival>,
  setting: Setting,
  last: Arrival,
) -> Bool {
  step = setting.scale.step_of(last)
  is_queue(later, setting, step, step + 1)
    and is_heap(soon.items(), comes_first)
    and every arrival in soon.items() {
      setting.is_ahead(arrival, last) and setting.scale.step_of(arrival) == step
    }
}

spec fn keeps_waiting(
  later: ArrivalQueue,
  soon: Heap<Arrival>,
  old_later: ArrivalQueue,
  old_soon: Heap<Arrival>,
) -> Bool {
  every arrival: Arrival {
    if is_waiting(old_later, old_soon, arrival) { is_waiting(later, soon, arrival) }
  }
}

// Whether the search has taken the step's visits, and its single arrivals as far as `last`.
spec fn Search.is_at(self, setting: Setting, last: Arrival, is_shared: Bool) -> Bool {
  have_lists(@regions, setting)
    and (every region in @regions {
      region.inbox.is_empty() and region.post.is_ahead(setting, last)
    })
    and @has_agenda(setting)
    and are_waiting(@later, @soon, setting, last)
    and every arrival: Arrival {
      if @is_listed(arrival) {
        setting.scale.step_of(arrival) <= setting.scale.step_of(last)
          and (not is_before(last, arrival) or (is_shared and not setting.is_crowded(arrival)))
      }
    }
}

proof fn Search.has_stepped(self, before: Search, setting: Setting, step: u64, in_hand: [Arrival]) {
  require before.is_starting(setting, step, step + 1), before.owes_nothing(setting, step, in_hand)
  require identical(self, Search { ..before, regions: @regions }),
    @regions.size == before.regions.size
  require every number, region in @regions {
    is_stepped(region, before.regions[number], setting, step)
  }

  claim @is_at(setting, setting.scale.start_of(step), not @busy.is_empty())
  claim @is_busy_only(@busy) and @owes_nothing(setting, step, in_hand)

  setting.scale.starts(step)
  prove every arrival: Arrival {
    if before.is_listed(arrival) { not is_before(setting.scale.start_of(step), arrival) }
  }

  @follows(before, setting, step)
}

// If every region follows its earlier self, the search has lost nothing, and has all that's new.
proof fn Search.follows(self, before: Search, setting: Setting, step: u64) {
  require identical(self, Search { ..before, regions: @regions }),
    @regions.size == before.regions.size
  require before.has_agenda(setting)
  require every number, region in @regions {
    region.follows(before.regions[number], setting)
      and region.post.outboxes.size == before.regions[number].post.outboxes.size
      and every arrival: Arrival {
        if before.regions[number].expects(setting, step, arrival)
            and setting.world.is_best(arrival) {
          region.lists.has(arrival)
        }
      }
  }

  claim @has_agenda(setting)
  claim every arrival: Arrival {
    if before.has(setting, step, arrival) and setting.world.is_best(arrival) {
      @has(setting, step, arrival)
    }
  }

  claim every arrival: Arrival {
    if @owes(setting, arrival) {
      before.owes(setting, arrival) or @has(setting, step, arrival)
    }
  }
}

proof fn Search.has_taken(
  self,
  before: Search,
  setting: Setting,
  arrival: Arrival,
  packed: Visit,
  is_shared: Bool,
  left: [Arrival],
) {
  spec (step, number) = (setting.scale.step_of(arrival), setting.scale.region_of(arrival.corner))

  require before.is_at(setting, arrival, is_shared),
    before.owes_nothing(setting, step, [arrival] + left)
  require identical(self, Search { ..before, regions: @regions }),
    @regions.size == before.regions.size
  require number < @regions.size,
    every at, region in @regions { at == number or identical(region, before.regions[at]) }
  require setting.scale.arrival(packed, step, number) == arrival
  require @regions[number].is_at(setting, arrival), @regions[number].inbox.is_empty()
  require @regions[number].follows(before.regions[number], setting)
  require @regions[number].has_taken(before.regions[number], [packed], setting, step)

  claim @is_at(setting, arrival, is_shared) and @owes_nothing(setting, step, left)

  prove @is_listed(arrival) or not setting.world.is_best(arrival)
  prove every each: Arrival {
    if @is_listed(each) { before.is_listed(each) or each == arrival }
  }

  @follows(before, setting, step)
}

proof fn Search.moves_up(
  self,
  before: Search,
  setting: Setting,
  last: Arrival,
  next: Arrival,
  is_shared: Bool,
) {
  require before.is_at(setting, last, is_shared),
    before.is_idle(),
    identical(self, Search { ..before, soon: @soon })
  require setting.scale.step_of(next) == setting.scale.step_of(last), not is_before(next, last)
  require is_heap(@soon.items(), comes_first)
  require every arrival in @soon.items() {
    before.soon.items().has(arrival) and not is_before(arrival, next)
  }

  claim @is_at(setting, next, is_shared)
}

// Nothing that's listed comes after an arrival that's still to be taken at the same corner.
proof fn Search.awaits(self, setting: Setting, arrival: Arrival, last: Arrival, is_shared: Bool) {
  require @is_at(setting, last, is_shared), not is_before(arrival, last)
  require setting.scale.step_of(arrival) > setting.scale.step_of(last)
    or not is_shared
    or setting.is_crowded(arrival)
  claim every region in @regions { region.lists.awaits(arrival) }
}

proof fn Search.has_come<E: Entry + Plain + Equal>(
  self,
  junctions: [Junction<E>],
  setting: Setting,
  arrival: Arrival,
  last: Arrival,
  is_shared: Bool,
) {
  require setting.is_valid(),
    @is_at(setting, last, is_shared),
    @fits(junctions, setting),
    setting.is_ahead(arrival, last)
  claim if junctions[arrival.corner].recent.any(entry => entry.number() == arrival.rank + 1) {
    @is_listed(arrival) or not setting.world.is_best(arrival)
  }

  @regions[setting.scale.region_of(arrival.corner)].lists.has_come(
    arrival,
    junctions[arrival.corner],
    setting,
  )
}

proof fn Search.ends_step(
  self,
  setting: Setting,
  last: Arrival,
  is_shared: Bool,
  in_hand: [Arrival],
) {
  spec step = setting.scale.step_of(last)

  require step <= setting.last_step(), @is_at(setting, last, is_shared), @is_idle()
  require in_hand.is_empty(), @soon.items().is_empty(), @owes_nothing(setting, step, in_hand)

  claim @is_between_steps(setting, step + 1)
}

// ## The beginning and the end

spec fn is_new_region(region: Region, number: Int, setting: Setting) -> Bool {
  region.lists.region == number
    and region.lists.overflows.is_empty()
    and region.lists.all.size == setting.world.corner_count
    and (every list in region.lists.all { list.is_empty() })
    and shortlists.are_distances_kept(
      region.lists.distances, region.lists.all, region.lists.region, setting,
    )
    and is_quiet(region)
    and region.post.outboxes.size == setting.scale.ring_size * max_regions
    and every outbox in region.post.outboxes { outbox.visits.is_empty() }
}

spec fn Search.is_new(self, setting: Setting) -> Bool {
  @regions.size == setting.region_count
    and every number, region in @regions { is_new_region(region, number, setting) }
}

spec fn Search.is_finished(self, setting: Setting) -> Bool {
  have_lists(@regions, setting) and every arrival: Arrival {
    if @owes(setting, arrival) { @is_listed(arrival) }
  }
}

// No arrival after the last step is among the best.
proof fn Search.has_only_far(self, before: Search, setting: Setting, first: u64) {
  require before.is_between_steps(setting, first), identical(@regions, before.regions)
  require every arrival: Arrival {
    if before.later.has(arrival) { setting.scale.step_of(arrival) > setting.last_step() }
  }

  require every region in @regions {
    every outbox in region.post.outboxes {
      outbox.visits.is_empty() or outbox.step > setting.last_step()
    }
  }

  claim @is_finished(setting)

  prove every arrival: Arrival {
    if setting.world.is_best(arrival) { setting.scale.step_of(arrival) <= setting.last_step() }
  } by {
    setting.world.is_near(arrival)
  }

  prove every arrival: Arrival {
    if is_sent(@regions, setting, first, arrival) {
      setting.scale.step_of(arrival) > setting.last_step()
    }
  }
}

spec fn Search.list_at(self, setting: Setting, corner: Int) -> [Arrival] {
  @regions.get(corner >> setting.scale.region_bits)?.lists.all.get(corner) else []
}

spec fn Search.all_lists(self, setting: Setting) -> [List<Arrival>] {
  claim result.size == setting.world.corner_count
    and every corner, list in result { list == @list_at(setting, corner) }

  range_list(0, setting.world.corner_count).map(corner => @list_at(setting, corner))
}

proof fn Search.is_searched(self, setting: Setting) {
  require setting.is_valid(), @is_finished(setting)
  claim setting.world.is_searched(@all_lists(setting))

  prove every arrival: Arrival {
    world.is_listed(@all_lists(setting), arrival) == @is_listed(arrival)
  }
}

proof fn Search.has_lists<E: Entry + Plain + Equal>(
  self,
  junctions: [Junction<E>],
  overflows: [Overflows],
  setting: Setting,
) {
  require setting.is_valid(), @fits(junctions, setting), overflows.size == @regions.size
  require every number, region in @regions { identical(overflows[number], region.lists.overflows) }
  claim gather.have_lists(
    junctions,
    overflows,
    setting.scale.region_bits,
    Rank(setting.world.homes.size),
    @all_lists(setting).map(list => ranks_of(list)),
  )
}

proof fn measures(distances: Distances, tree: ListTree, world: World, lists: [List<Arrival>]) {
  require world.is_searched(lists), distances.corner_count() == lists.size
  require every corner, list in lists {
    tree.ranks(corner) == ranks_of(list) and distances.has(corner, distances_of(list))
  }

  claim has_true_distances(distances, tree, world)

  prove every corner: Corner {
    if corner < lists.size {
      distances.has(corner, distances_of(lists[corner]))
        and world.are_distances(distances_of(lists[corner]), tree.ranks(corner), corner)
    }
  } by {
    world.finds_distances(lists, corner)
  }
}
