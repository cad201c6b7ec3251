// Finds the nearest open pharmacy on a corner's list, or returns the whole list.

part of index

// Returns the closest pharmacy by road of those that are open at this minute, and the one with the
// lowest number if several are equally close. Returns none if nothing within reach is open.
pub simd fn Index.nearest_open(self, corner: Corner, minute: Minute) -> OpenPharmacy?
    fails UnknownCorner {
  claim never panics
  claim terminates
  claim never allocates
  claim fails == (corner >= @corner_count())
  claim if succeeds { @is_answer(corner, minute, result) }

  if corner >= @corner_count() { fail UnknownCorner { corner } }

  if @shortcut is some(shortcut) {
    match shortcut.first_open(@tree, @directory, corner, minute) {
      :open(number, closes) => return OpenPharmacy { number, closes }
      :nothing_open => return none
      :unknown => {}
    }
  }

  @first_open(corner, minute)
}

// The plain lookup, for what the shortcut leaves.
fn Index.first_open(self, corner: Corner, minute: Minute) -> OpenPharmacy? {
  require corner < @corner_count()
  claim never panics
  claim terminates
  claim @is_answer(corner, minute, result)

  rank = try @tree.first_where(corner, rank => @directory.is_open(rank, minute))
  closes = @directory.timetable.closing(@directory.schedules[rank], minute)
  OpenPharmacy { number: @directory.numbers[rank], closes }
}

// Returns the numbers of the pharmacies that are this corner's answer at some minute, nearest
// first.
pub fn Index.short_list(self, corner: Corner) -> List<Int> fails UnknownCorner {
  claim never panics
  claim terminates
  claim fails == (corner >= @corner_count())
  claim if succeeds { result == @numbers_at(corner) }

  if corner >= @corner_count() { fail UnknownCorner { corner } }
  @tree.list(corner).map(rank => @directory.numbers[rank])
}

// The rest is for the claims above.

// Whether this is the first open pharmacy on the corner's list, with its closing time, or is none
// because all of them are closed.
spec fn Index.is_answer(self, corner: Corner, minute: Minute, answer: OpenPharmacy?) -> Bool {
  ranks = @tree.ranks(corner)
  open = answer else return @directory.are_closed(ranks, minute)
  @directory.is_first_open(ranks, minute, open.number, open.closes)
}

spec fn Index.numbers_at(self, corner: Corner) -> [Int] {
  @tree.ranks(corner).map(rank => @directory.numbers.get(rank) else 0)
}
