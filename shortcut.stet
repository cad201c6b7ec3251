// Tables that let nearly every lookup test a whole list at once, and run without a branch.
//
// A lookup mostly waits for memory. The processor can get on with the next ones meanwhile, but only
// if it guesses every branch, and if each lookup leaves few instructions waiting. The tables say
// nothing of the lists, and aren't saved, since they're quickly made from the timetable.

import masks
import ./list_tree { ListTree }
import ./packed_tree { front_size }
import ./timetable { Timetable }
import ./week { Minute, minutes_per_week }
import ./zone { max_pharmacies }

// A bit for each of a zone's codes.
type CodeSet = [u8; max_pharmacies / 8]
const bit_in_byte: [u8; 8] = [1, 2, 4, 8, 16, 32, 64, 128]

// A pharmacy's number, and as many of its closing times as fit with it in half a cache line.
// They're in order, and followed by next week's first or by `never_closes`. Spare ones are 0.
data Card { closings: [i16; card_closings], number: Int }
const card_closings = 12
const next_week = 1 << 14
const never_closes = 2 * next_week - 1

pub type Shortcut {
  zone_count: u32,
  // For each slot, and each zone in turn, the pharmacies that are open.
  open: List<CodeSet>,
  // For each zone, a card for each code.
  cards: List<Card>,
}

// Returns none if the tables would dwarf the tree, as they do when hours change at most minutes of
// the week. The numbers and schedules are by rank.
pub fn Shortcut.of(
  tree: ListTree,
  timetable: Timetable,
  numbers: [Int],
  schedules: [u32],
) -> Shortcut? {
  zone_count = try u32.of(tree.packed.tables.size)
  zone_bytes = 32 * (timetable.slot_count() + max_pharmacies)
  if zone_count > (4 * tree.packed.size_in_bytes() + (1 << 20)) / zone_bytes { return none }

  changes = List.filled_by(timetable.schedule_count(), each => timetable.changes(u32(each)))
  closings = changes.map(slots => closings_at(slots, timetable))
  var open = List<CodeSet>.filled(timetable.slot_count() * zone_count, [0; max_pharmacies / 8])
  var cards =
    List.filled(Int(zone_count) * max_pharmacies, Card { closings: [0; card_closings], number: 0 })
  for zone, table in tree.packed.tables {
    for code, rank in table {
      schedule = schedules[rank]
      cards[zone * max_pharmacies + code] = Card {
        closings: closings[schedule],
        number: numbers[rank],
      }

      for slot in changes[schedule] {
        open[slot * zone_count + zone][code / 8] |= bit_in_byte[code % 8]
      }
    }
  }

  // So far, each slot has the pharmacies that open or close as it starts.
  for at in zone_count..open.size {
    earlier = open[at - zone_count]
    for byte, bits in earlier { open[at][byte] ^= bits }
  }

  Shortcut { zone_count, open, cards }
}

// Returns a card's closing times, for a schedule that opens and closes in turn at these slots.
fn closings_at(changes: [Size], timetable: Timetable) -> [i16; card_closings] {
  var times = List<Int>()
  for at in 1..changes.size by 2 { times.push(timetable.slot_start(changes[at])) }
  if changes.size % 2 == 1 {
    // It's open as the week ends, and stays so if it's open as the week begins.
    times.push(
      if changes[0] > 0 {
        next_week
      } else if changes.size == 1 {
        never_closes
      } else {
        next_week + times[0]
      }
    )
  }

  var closings = [i16(0); card_closings]
  for at, time in times.first_items(card_closings) { closings[at] = i16(time) }
  closings
}

// :open has a pharmacy's number and closing time, and :unknown means that it takes a longer look.
pub type Answer = open(Int, Minute?) | nothing_open | unknown

// Looks for the first open pharmacy on a corner's list.
pub inline fn Shortcut.first_open(
  self,
  tree: ListTree,
  corner: Size,
  minute: Minute,
  slot: u16,
) -> Answer {
  require corner < tree.corner_count()

  front = tree.front(corner) else return :unknown
  codes = front.codes
  open = @open[Int(slot) * @zone_count + front.zone]
  var bits = [u8(0); front_size], open_bits = [u8(0); front_size]
  for k in 0..front_size { bits[k] = bit_in_byte[codes[k] & 7] }
  for k in 0..front_size { open_bits[k] = open[codes[k] >> 3] & bits[k] }
  first = masks.bitmask_x16(k => open_bits[k] == bits[k]).trailing_zeros()
  if first >= front.size { return :nothing_open }
  if first >= front_size { return :unknown }

  card = @cards[front.zone * max_pharmacies + codes[first]]
  now = i16(minute)
  var closings = [i16(0); 16]
  for k in 0..card_closings { closings[k] = card.closings[k] }
  next = masks.bitmask_x16(k => closings[k] > now).trailing_zeros()
  if next >= card_closings { return :unknown }
  :open(card.number, Minute.of(card.closings[next] & (next_week - 1)))
}
