// What a chart's characters mean. The reader is proved against this, so it shares no code with it,
// apart from splitting a line into words, and a margin into a name and a type.
import unicode
import ./bars { Bar, Grid }
import ./hotel { Hotel, Room, RoomType, Stay }
import ./labels
import ./names

// A line with a | is a row of cells, unless it's a comment. The first row has the dates.
pub spec fn is_row(line: Str) -> Bool {
  content = unicode.trim(line)
  content.has('|') and not content.starts_with("#")
}

// A heading is the word `floor` and exactly one more.
pub spec fn is_floor_line(line: Str) -> Bool {
  content = unicode.trim(line)
  words = names.words(content)
  not content.has('|')
    and not content.starts_with(">")
    and words.size == 2
    and words[0].lower_ascii() == "floor"
}

pub spec fn row_count(lines: [Str]) -> Int { lines.count(line => is_row(line)) }

pub spec fn floor_count(lines: [Str]) -> Int { lines.count(line => is_floor_line(line)) }

// The rooms are the rows under the dates, in order, and the stays are those rows' bars.
pub spec fn is_hotel_of(grid: Grid, hotel: Hotel, lines: [Str]) -> Bool {
  hotel.rooms.size == row_count(lines) - 1
    and are_distinct(hotel.room_types)
    and (every stay in hotel.stays { stay.room < hotel.rooms.size })
    and every at, line in lines {
      room = row_count(lines[..at]) - 1
      if is_row(line) and room >= 0 {
        room < hotel.rooms.size
          and hotel.rooms[room].floor == floor_count(lines[..at]) - 1
          and is_room_of(hotel.room_types, hotel.rooms[room], line.cut('|').0)
          and is_row_of(grid, bars_in(hotel.stays, room), line)
      }
    }
}

// With `is_room_of`, this says that two rooms are of one type exactly if their types' names match.
pub spec fn are_distinct(room_types: [RoomType]) -> Bool {
  every i in 0..room_types.size {
    every j in 0..i { room_types[i].key != room_types[j].key }
  }
}

// If one room has no type, the hotel has none.
pub spec fn is_room_of(room_types: [RoomType], room: Room, margin: Str) -> Bool {
  label = labels.split(margin)
  room.name == label.name
    and if label.room_type is some(written) {
      room_types.get(room.room_type) is some(found) and found.key == names.key(written)
    } else {
      room_types.is_empty() and room.room_type == 0
    }
}

pub spec fn is_row_of(grid: Grid, bars: [Bar], line: Str) -> Bool {
  opaque

  unicode.trim(line).cut('|') is (_, some(cells)) and are_bars_of(grid, bars, cells.char_list())
}

pub spec fn bars_in(stays: [Stay], room: Int) -> [Bar] {
  stays.filter(stay => stay.room == room).map(stay => bar_of(stay))
}

pub spec fn bar_of(stay: Stay) -> Bar {
  Bar {
    name: stay.name,
    span: stay.span,
    is_braced: stay.group is not none,
    is_checked_in: stay.is_checked_in,
  }
}

// How many bars open among these characters.
pub spec fn bar_count(chars: [Char]) -> Int { chars.count(c => c is '[' | '{') }

pub spec fn column_of(chars: [Char], at: Int) -> Int {
  require 0 <= at <= chars.size

  chars[..at].sum(c => unicode.char_width(c))
}

// There's a bar for each [ or {, and it agrees with the characters that draw it.
pub spec fn are_bars_of(grid: Grid, bars: [Bar], chars: [Char]) -> Bool {
  bars.size == bar_count(chars)
    and (every at in 0..chars.size { agrees_at(grid, bars, chars, at) })
    and every rank, bar in bars {
      if bar.is_checked_in { has_hash(chars, rank) }
    }
}

pub spec fn agrees_at(grid: Grid, bars: [Bar], chars: [Char], at: Int) -> Bool {
  require 0 <= at < chars.size

  column = column_of(chars, at)
  opened = bar_count(chars[..at])
  match chars[at] {
    '[' | '{' => bars.get(opened) is some(bar)
      and bar.is_braced == (chars[at] == '{')
      and is_arrival(grid, column, bar.span.arrival)
    ']' | '}' =>
      bars.get(opened - 1) is some(bar) and is_departure(grid, column, bar.span.departure)
    '#' => bars.get(opened - 1) is some(bar) and bar.is_checked_in
    else => true
  }
}

// Whether a row's bar has a # in it. The first bar's rank is 0.
pub spec fn has_hash(chars: [Char], rank: Int) -> Bool {
  any at in 0..chars.size { chars[at] == '#' and bar_count(chars[..at]) == rank + 1 }
}

pub spec fn is_arrival(grid: Grid, column: Int, day: Int) -> Bool {
  if day == -1 { is_morning(grid, column, 0) } else { is_afternoon(grid, column, day) }
}

pub spec fn is_departure(grid: Grid, column: Int, day: Int) -> Bool {
  is_morning(grid, column, day) or (day == grid.days and is_afternoon(grid, column, day - 1))
}

spec fn is_morning(grid: Grid, column: Int, day: Int) -> Bool {
  0 <= column - day * (grid.cell_width + 1) < grid.cell_width / 2
}

spec fn is_afternoon(grid: Grid, column: Int, day: Int) -> Bool {
  grid.cell_width / 2 <= column - day * (grid.cell_width + 1) < grid.cell_width
}
