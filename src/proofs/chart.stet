// Why the reader's hotel is the one that the lines so far show.
part of chart

spec fn has_read(grid: Grid?, hotel: Hotel, lines: [Str]) -> Bool {
  hotel.floors.size == notation.floor_count(lines)
    and if grid is some(found) {
      notation.is_hotel_of(found, hotel, lines)
    } else {
      notation.row_count(lines) == 0
        and hotel.room_types.is_empty()
        and hotel.rooms.is_empty()
        and hotel.stays.is_empty()
    }
}

// A room's row adds that room and its stays, and any other line leaves rooms and stays alone.
spec fn is_step(before: Reader, line: Str, after: Reader) -> Bool {
  after.hotel.floors.size == before.hotel.floors.size + Int(notation.is_floor_line(line))
    and (after.grid is not none) == (before.grid is not none or notation.is_row(line))
    and (before.grid is none or after.grid == before.grid)
    and if before.grid is some(grid) and notation.is_row(line) {
      adds_room(before.hotel, after.hotel)
        and notation.is_room_of(
          after.hotel.room_types,
          after.hotel.rooms[before.hotel.rooms.size],
          line.cut('|').0,
        )
        and notation.is_row_of(grid, added_bars(before.hotel, after.hotel), line)
    } else {
      after.hotel.room_types == before.hotel.room_types
        and after.hotel.rooms == before.hotel.rooms
        and after.hotel.stays == before.hotel.stays
    }
}

// There's one more room, on the last floor, and the new stays are all in it.
spec fn adds_room(before: Hotel, after: Hotel) -> Bool {
  room = before.rooms.size
  after.rooms.size == room + 1
    and before.rooms.is_prefix_of(after.rooms)
    and after.rooms[room].floor == before.floors.size - 1
    and keeps_types(before, after)
    and before.stays.is_prefix_of(after.stays)
    and bars.are_in_order(added_bars(before, after))
    and every at in before.stays.size..after.stays.size { after.stays[at].room == room }
}

// A type may be added, but not to a hotel whose rooms have none.
spec fn keeps_types(before: Hotel, after: Hotel) -> Bool {
  before.room_types.is_prefix_of(after.room_types)
    and (before.rooms.is_empty() or before.has_types() == after.has_types())
    and if notation.are_distinct(before.room_types) { notation.are_distinct(after.room_types) }
}

spec fn added_bars(before: Hotel, after: Hotel) -> [Bar] {
  require before.stays.size <= after.stays.size

  after.stays[before.stays.size..].map(stay => notation.bar_of(stay))
}

proof fn one_more_line(before: Reader, lines: [Str], at: Int, after: Reader) {
  require 0 <= at < lines.size, has_read(before.grid, before.hotel, lines[..at])
  require is_step(before, lines[at], after)
  claim has_read(after.grid, after.hotel, lines[..at + 1])

  if before.grid is not none and notation.is_row(lines[at]) {
    new_room_has_the_new_bars(before.hotel, after.hotel)
  }
}

proof fn new_room_has_the_new_bars(before: Hotel, after: Hotel) {
  require adds_room(before, after), every stay in before.stays { stay.room < before.rooms.size }
  claim notation.bars_in(after.stays, before.rooms.size) == added_bars(before, after)
  claim every room in 0..before.rooms.size {
    notation.bars_in(after.stays, room) == notation.bars_in(before.stays, room)
  }

  added = after.stays[before.stays.size..]

  // The stays are the old ones and then the new, which spares the proof a long search.
  prove after.stays == before.stays + added

  // The new ones are all in the new room.
  prove added.filter(stay => stay.room == before.rooms.size) == added
}
