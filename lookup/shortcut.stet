// Tables that let nearly every lookup test a whole list at once, and run without a branch.
//
// A lookup mostly waits for memory. The processor can get on with the next ones meanwhile, but only
// if it guesses every branch, and if each lookup leaves few instructions waiting. The tables say
// nothing of the lists, and aren't saved, since they're quickly made from the timetable.

part proofs/shortcut

import masks
import ../common/numbering { Rank }
import ../hours/directory { Directory }
import ../hours/timetable { Timetable }
import ../packing/packed_tree { front_size }
import ../packing/zone { max_pharmacies }
import ../week { Minute, minutes_per_week }
import ./list_tree { ListTree }

// A bit for each of a zone's codes.
type CodeSet = [u8; code_set_bytes]
const code_set_bytes = max_pharmacies / 8
const no_codes: CodeSet = [0; code_set_bytes]
const bit_in_byte: [u8; 8] = [1, 2, 4, 8, 16, 32, 64, 128]

// A pharmacy's number, and as many of its closing times as fit with it in half a cache line.
// They're in order, and followed by next week's first or by `never_closes`. Spare ones are 0.
data Card { closings: [i16; card_closings], number: Int }
const card_closings = 12
const card_bytes = 2 * card_closings + 8
const next_week = 1 << 14
const never_closes = 2 * next_week - 1

pub type Shortcut {
  zone_count: u32,
  // For each slot, and each zone in turn, the pharmacies that are open.
  open: List<CodeSet>,
  // For each zone, a card for each code.
  cards: List<Card>,
}

// Whether the tables have the number and the hours of each zone's pharmacies.
pub spec fn Shortcut.describes(self, tables: [List<Rank>], directory: Directory) -> Bool {
  Directory { timetable, numbers, schedules } = directory
  @zone_count == tables.size
    and @open.size == timetable.slot_count() * @zone_count
    and @cards.size == @zone_count * max_pharmacies
    and every zone, table in tables {
      every code, rank in table {
        rank < numbers.size
          and @cards.get(zone * max_pharmacies + code) is some(card)
          and card.number == numbers[rank]
          and has_closings(card.closings, timetable, schedules[rank])
          and every slot in 0..timetable.slot_count() {
            is_marked(@open, slot * @zone_count + zone, code)
              == timetable.is_open_in(schedules[rank], slot)
          }
      }
    }
}

// Returns none if the tables would dwarf the tree, as they do when hours change at most minutes of
// the week.
pub fn Shortcut.of(tree: ListTree, directory: Directory) -> Shortcut? {
  proved require directory.numbers.size == tree.packed.pharmacy_count
  claim never panics
  claim terminates
  claim if result is some(shortcut) { shortcut.describes(tree.packed.tables, directory) }

  Directory { timetable, numbers, schedules } = directory
  tables = tree.packed.tables
  zone_count = try u32.of(tables.size)
  schedule_count = try u32.of(timetable.schedule_count())

  // A zone takes a set for each slot, and a card for each code.
  zone_bytes = timetable.slot_count() * code_set_bytes + max_pharmacies * card_bytes
  if zone_count > (4 * tree.packed.size_in_bytes() + (1 << 20)) / zone_bytes { return none }

  var changes = List<List<Size>>(), closings = List<[i16; card_closings]>()
  for schedule in 0..schedule_count {
    invariant changes.size == schedule and closings.size == schedule
    invariant every done in 0..schedule {
      timetable.has_changes(done, changes[done], timetable.slot_count())
        and has_closings(closings[done], timetable, done)
    }

    slots = timetable.changes(schedule)
    closings.push(closings_at(slots, timetable, proof_only(schedule)))
    changes.push(slots)
  }

  var cards = List<Card>()
  cards.reserve_exact(tables.size * max_pharmacies)
  for zone, table in tables {
    invariant cards.size == zone * max_pharmacies
    invariant every done in 0..zone {
      every code, rank in tables[done] {
        cards[done * max_pharmacies + code]
          == Card { closings: closings[schedules[rank]], number: numbers[rank] }
      }
    }

    cards.grow_by(max_pharmacies, Card { closings: [0; card_closings], number: 0 })
    for code, rank in table {
      cards[zone * max_pharmacies + code] = Card {
        closings: closings[schedules[rank]],
        number: numbers[rank],
      }
    }
  }

  var open = List<CodeSet>.filled(timetable.slot_count() * zone_count, no_codes)
  mark_changes(edit open, tables, schedules, changes, timetable.slot_count())
  spec changed = open
  add_up(edit open, zone_count)
  prove every zone, table in tables {
    every code, rank in table {
      every slot in 0..timetable.slot_count() {
        is_marked(open, slot * zone_count + zone, code)
          == timetable.is_open_in(schedules[rank], slot)
      }
    }
  } by {
    prove every each in 0..timetable.slot_count() {
      is_marked(changed, each * zone_count + zone, code)
        == timetable.is_change(schedules[rank], each)
    }

    adds_up(changed, open, zone_count, zone, code, timetable, schedules[rank])
  }

  Shortcut { zone_count, open, cards }
}

// Marks the pharmacies that open or close as each slot starts.
fn mark_changes(
  edit open: [CodeSet],
  tables: [List<Rank>],
  schedules: [u32],
  changes: [List<Size>],
  slot_count: Size,
) {
  proved require open.size == slot_count * tables.size and every codes in open { codes == no_codes }
  proved require every table in tables {
    table.size <= max_pharmacies and every rank in table { rank < schedules.size }
  }

  proved require every schedule in schedules { schedule < changes.size }
  proved require every slots in changes {
    every slot in slots { slot < slot_count }
  }

  claim never panics
  claim terminates
  claim every zone, table in tables {
    every code, rank in table {
      every slot in 0..slot_count {
        is_marked(open, slot * tables.size + zone, code) == changes[schedules[rank]].has(slot)
      }
    }
  }

  for zone, table in tables {
    invariant every other in 0..tables.size {
      every code, rank in tables[other] {
        every slot in 0..slot_count {
          is_marked(open, slot * tables.size + other, code)
            == (other < zone and changes[schedules[rank]].has(slot))
        }
      }
    }

    spec before = open
    for code, rank in table {
      invariant every other in 0..tables.size {
        every each in 0..tables[other].size {
          every slot in 0..slot_count {
            is_marked(open, slot * tables.size + other, each)
              == (is_marked(before, slot * tables.size + other, each)
                or (other == zone and each < code and changes[schedules[table[each]]].has(slot)))
          }
        }
      }

      mark(edit open, tables.size, zone, code, changes[schedules[rank]], proof_only(slot_count))
    }
  }
}

inline fn mark(
  edit open: [CodeSet],
  zone_count: Size,
  zone: Size,
  code: Size,
  slots: [Size],
  slot_count: ProofOnly<Size>,
) {
  proved require open.size == slot_count * zone_count
    and zone < zone_count
    and code < max_pharmacies
  proved require every slot in slots { slot < slot_count }
  claim every other in 0..zone_count {
    every each in 0..max_pharmacies {
      every slot in 0..slot_count {
        is_marked(open, slot * zone_count + other, each)
          == (is_marked(old open, slot * zone_count + other, each)
            or (other == zone and each == code and slots.has(slot)))
      }
    }
  }

  for done, changing in slots {
    invariant every other in 0..zone_count {
      every each in 0..max_pharmacies {
        every slot in 0..slot_count {
          is_marked(open, slot * zone_count + other, each)
            == (is_marked(old open, slot * zone_count + other, each)
              or (other == zone and each == code and slots[..done].has(slot)))
        }
      }
    }

    add_code(edit open[changing * zone_count + zone], code)
  }
}

inline fn add_code(edit codes: CodeSet, code: Size) {
  require code < max_pharmacies
  claim every each in 0..max_pharmacies {
    has_code(codes, each) == (has_code(old codes, each) or each == code)
  }

  codes[code / 8] |= bit_in_byte[code % 8]
}

// Turns each slot's changes into who is open.
fn add_up(edit open: [CodeSet], zone_count: Size) {
  claim never panics
  claim terminates
  claim if zone_count > 0 { is_added_up(old open, open, zone_count, open.size) }

  for at in zone_count..open.size { open[at] = either_alone(open[at], open[at - zone_count]) }
}

inline fn either_alone(a: CodeSet, b: CodeSet) -> CodeSet {
  claim every code in 0..max_pharmacies {
    has_code(result, code) == (has_code(a, code) != has_code(b, code))
  }

  var codes = a
  for byte, bits in b { codes[byte] ^= bits }

  codes
}

// Returns a card's closing times, for a schedule that opens and closes in turn at these slots.
fn closings_at(
  changes: [Size],
  timetable: Timetable,
  schedule: ProofOnly<u32>,
) -> [i16; card_closings] {
  proved require schedule < timetable.schedule_count()
  proved require timetable.has_changes(schedule, changes, timetable.slot_count())
  claim never panics
  claim terminates
  claim has_closings(result, timetable, schedule)

  var closings = [i16(0); card_closings]
  for at in 0..card_closings { closings[at] = closing_time(changes, timetable, at) }

  prove every now: Minute {
    every next in 0..card_closings {
      if timetable.is_open(schedule, now) and is_next(closings, next, now) {
        timetable.is_closing(schedule, now, Minute.of(closings[next] % next_week))
      }
    }
  } by {
    if timetable.is_open(schedule, now) { closes_then(changes, timetable, schedule, now) }
  }

  closings
}

// Returns the end of one of the schedule's stretches, counting from Monday.
fn closing_time(changes: [Size], timetable: Timetable, stretch: Size) -> i16 {
  proved require every slot in changes { slot < timetable.slot_count() }
  claim never panics

  if 2 * stretch >= changes.size { return 0 }
  if changes.get(2 * stretch + 1) is some(slot) { return i16(timetable.slot_start(slot)) }

  // It's open as the week ends, and stays so if it's open as the week begins.
  if changes[0] > 0 { return next_week }
  if changes.size == 1 { never_closes } else { i16(next_week + timetable.slot_start(changes[1])) }
}

// :open has a pharmacy's number and closing time, and :unknown means that it takes a longer look.
pub type Answer = open(Int, Minute?) | nothing_open | unknown

// Looks for the first open pharmacy on a corner's list.
pub inline fn Shortcut.first_open(
  self,
  tree: ListTree,
  directory: Directory,
  corner: Size,
  minute: Minute,
) -> Answer {
  require corner < tree.corner_count()
  proved require @describes(tree.packed.tables, directory)
  claim match result {
    :open(number, closes) => directory.is_first_open(tree.ranks(corner), minute, number, closes)
    :nothing_open => directory.are_closed(tree.ranks(corner), minute)
    :unknown => true
  }

  slot = directory.timetable.slot_of(minute)
  front = tree.front(corner) else return :unknown
  codes = front.codes
  spec ranks = tree.ranks(corner)
  prove Int(slot) * @zone_count + front.zone < @open.size
  open = @open[Int(slot) * @zone_count + front.zone]
  prove every k in 0..min(front_size, front.size) {
    has_code(open, codes[k]) == directory.is_open(ranks[k], minute)
  } by {
    prove is_marked(@open, slot * @zone_count + front.zone, codes[k]) == has_code(open, codes[k])
  }

  first = first_in(open, codes)
  if first >= front.size { return :nothing_open }
  if first >= front_size { return :unknown }

  card = @cards[front.zone * max_pharmacies + codes[first]]
  prove card.number == directory.numbers[ranks[first]]
    and has_closings(card.closings, directory.timetable, directory.schedules[ranks[first]])
  next = card.next_closing(minute)
  if next >= card_closings { return :unknown }
  prove card.closings[next] & (next_week - 1) == card.closings[next] % next_week
  :open(card.number, Minute.of(card.closings[next] & (next_week - 1)))
}

// Returns the first lane whose code is in the set, or `front_size` if there's none.
inline fn first_in(set: CodeSet, codes: [u8; front_size]) -> Size {
  claim result <= front_size and every k in 0..result { not has_code(set, codes[k]) }
  claim result == front_size or has_code(set, codes[result])

  var bits = [u8(0); front_size], set_bits = [u8(0); front_size]
  for k in 0..front_size { bits[k] = bit_in_byte[codes[k] & 7] }
  for k in 0..front_size { set_bits[k] = set[codes[k] >> 3] & bits[k] }
  prove every k in 0..front_size { (set_bits[k] == bits[k]) == has_code(set, codes[k]) }
  masks.bitmask_x16(k => set_bits[k] == bits[k]).trailing_zeros()
}

// Returns which of the closing times is the first after this minute, if one is.
inline fn Card.next_closing(self, minute: Minute) -> Size {
  claim result >= card_closings or is_next(@closings, result, minute)

  now = i16(minute)
  var closings = [i16(0); 16]
  for k in 0..card_closings { closings[k] = @closings[k] }
  masks.bitmask_x16(k => closings[k] > now).trailing_zeros()
}
