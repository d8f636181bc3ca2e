// Reads the output back before it's printed, since the desk acts on the text and not on the plan.
import ./chart { Chart }
import ./hotel { Hotel, Request, Span, Stay }
import ./line_kinds
import ./names
import ./plan
import ./safety

// All that a chart shows of a stay. A group's number depends on the order of its bars.
data Booking {
  room: Size,
  span: Span,
  name: Text,
  is_braced: Bool,
  is_one_floor: Bool,
  is_checked_in: Bool,
}

// Whether the text reads as the planned hotel, and its rows line up as the original's did.
pub fn shows_hotel(printed: Str, original: Chart, planned: Hotel) -> Bool {
  claim if result { reads_as(printed, planned) }

  shown = chart.read(printed) catch _ { return false }
  is_same_hotel(shown.hotel, planned) and margin_widths(shown) == margin_widths(original)
}

pub spec fn reads_as(printed: Str, planned: Hotel) -> Bool {
  chart.read(printed) returns shown and is_drawing_of(shown.hotel, planned)
}

// The same rooms have the same stays, in any order. The reader joins bars in braces by their names,
// so two groups that were drawn as one would leave it a group short.
spec fn is_drawing_of(shown: Hotel, planned: Hotel) -> Bool {
  shown.dates == planned.dates
    and shown.floors == planned.floors
    and shown.room_types == planned.room_types
    and shown.rooms == planned.rooms
    and shown.groups.size == planned.groups.size
    and shown.stays.size == planned.stays.size
    and has_stays_of(shown, planned)
    and has_stays_of(planned, shown)
}

spec fn has_stays_of(hotel: Hotel, other: Hotel) -> Bool {
  every wanted in other.stays {
    any stay in hotel.stays {
      stay == Stay { ..wanted, group: stay.group }
        and (stay.group is none) == (wanted.group is none)
        and safety.is_marked(hotel, stay) == safety.is_marked(other, wanted)
    }
  }
}

fn is_same_hotel(shown: Hotel, planned: Hotel) -> Bool {
  claim if result { is_drawing_of(shown, planned) }

  shown.dates == planned.dates
    and shown.floors == planned.floors
    and shown.room_types == planned.room_types
    and shown.rooms == planned.rooms
    and shown.groups.size == planned.groups.size
    and bookings(shown) == bookings(planned)
}

// In the order in which a chart draws them.
fn bookings(hotel: Hotel) -> List<Booking> {
  all = hotel.stays.map(stay => Booking {
    room: stay.room,
    span: stay.span,
    name: stay.name,
    is_braced: stay.group is not none,
    is_one_floor: hotel.one_floor_group(stay) is not none,
    is_checked_in: stay.is_checked_in,
  })

  all.sorted_by(booking => (booking.room, booking.span.arrival))
}

// The reader has made sure that every row's cells are as wide as the dates', so it's only the
// margins that could put a bar under another date.
fn margin_widths(drawn: Chart) -> List<Size> {
  drawn.lines.filter_map(line => match line {
    :dates(margin) | :room(margin, _) => names.width(margin)
    :heading(_) | :comment(_) | :ruler(_) | :marks => none
  })
}

// Whether the report gives the new group's rooms, and lists each move once and nothing else. A name
// may have an arrow or a date in it, so lines are compared by their words and not taken apart.
pub fn shows_moves(printed: Str, before: Hotel, request: Request, planned: Hotel) -> Bool {
  require before.stays.size <= planned.stays.size
  claim if result { lists_moves(printed, before, planned) }

  lines = report_lines(printed)
  if lines.size < 2 or lines[0] != headline(before, request, planned) { return false }

  moves = move_lines(before, planned)
  count = if moves.is_empty() {
    "nobody has to move."
  } else {
    "{moves.size.with_noun("move", "moves")},"
  }

  lines[1].starts_with(count) and are_same_lines(lines[2..], moves)
}

fn are_same_lines(a: [Text], b: [Text]) -> Bool {
  claim if result {
    a.size == b.size and every line in b { a.has(line) }
  }

  a.sorted() == b.sorted()
}

// After its first two lines, the report has a line for each stay that changes rooms, and no others.
pub spec fn lists_moves(printed: Str, before: Hotel, planned: Hotel) -> Bool {
  lines = report_lines(printed)
  before.stays.size <= planned.stays.size
    and lines.size == 2 + plan.move_count(before, planned, before.stays.size)
    and has_each_move(lines[2..], before, planned, before.stays.size)
}

spec fn has_each_move(lines: [Text], before: Hotel, planned: Hotel, end: Int) -> Bool {
  require 0 <= end <= before.stays.size <= planned.stays.size

  every at in 0..end {
    if planned.stays[at].room != before.stays[at].room {
      lines.has(move_line(before, before.stays[at], planned.stays[at].room))
    }
  }
}

fn report_lines(printed: Str) -> List<Text> {
  printed.lines()
    .filter(line => not line.has('|'))
    .filter_map(line => line.strip_prefix(line_kinds.report_prefix).map(words => names.key(words)))
}

fn headline(before: Hotel, request: Request, planned: Hotel) -> Text {
  taken = planned.stays.filter(stay => stay.group == before.groups.size).map(stay => stay.room)
  listed = taken.sorted().map(at => {
    room = before.rooms[at]
    room.name + (before.room_types.get(room.room_type).map(known => " ({known.name})") else "")
  })

  noun = if request.room_count() == 1 { "room" } else { "rooms" }
  arrival = before.dates[request.span.arrival].label
  departure = before.dates[request.span.departure].label
  names.key("{request.group.name} fits, {arrival} to {departure}, in {noun} {listed.join(", ")}.")
}

fn move_lines(before: Hotel, planned: Hotel) -> List<Text> {
  require before.stays.size <= planned.stays.size
  claim result.size == plan.move_count(before, planned, before.stays.size)
  claim has_each_move(result, before, planned, before.stays.size)

  var lines = List<Text>()
  for at, stay in before.stays {
    new_room = planned.stays[at].room
    if new_room != stay.room { lines.push(move_line(before, stay, new_room)) }
  }

  lines
}

// This and `headline` check the wording in report.stet, so they mustn't share its code.
fn move_line(before: Hotel, stay: Stay, new_room: Size) -> Text {
  rooms = "{before.rooms[stay.room].name} -> {before.rooms[new_room].name}"
  days = "{before.dates[stay.span.arrival].label} to {before.dates[stay.span.departure].label}"
  name = if stay.name.is_empty() { "(no name)" } else { stay.name }
  names.key(if stay.group is none { "{rooms} {days} {name}" } else { "{rooms} {days} \{{name}}" })
}
