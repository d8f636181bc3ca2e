// Checks what the desk typed against the chart.
import unicode
import ./dates
import ./hotel { Group, Hotel, Request, Span }
import ./names
import ./wants

pub data Inquiry {
  name: Text,
  rooms: Text,
  arrival: Text,
  departure: Text,
  today: Text,
  is_one_floor: Bool,
  max_moves: Text? = none,
}

pub data BadInquiry { message: Text }

pub fn Inquiry.to_request(self, hotel: Hotel) -> Request {
  claim if succeeds {
    result.today <= result.span.arrival and result.span.departure < hotel.dates.size
  }

  // The request is the one that was typed.
  claim if succeeds {
    wants.are_listed(hotel, result.wants, @rooms)
      and result.group == Group { name: unicode.trim(@name), is_one_floor: @is_one_floor }
      and is_day(hotel, result.today, @today)
      and is_day(hotel, result.span.arrival, @arrival)
      and is_day(hotel, result.span.departure, @departure)
      and is_cap(result.max_moves, @max_moves)
  }

  wanted = wants.read(hotel, @rooms) catch e { fail BadInquiry { message: e.message } }
  name = unicode.trim(@name)
  key = names.key(name)
  if key.is_empty() or not names.can_be_drawn(name) {
    fail BadInquiry { message: `--group needs a name, without any of [ ] { } | = #` }
  }

  // The redrawn chart would tie the two groups together.
  if hotel.groups.any(group => names.key(group.name) == key) {
    fail BadInquiry { message: "the chart already has a group named {name}" }
  }

  today = find_day(hotel, "--today", @today)
  arrival = find_day(hotel, "--arrive", @arrival)
  departure = find_day(hotel, "--depart", @departure)
  if arrival < today { fail BadInquiry { message: "--arrive is before --today" } }
  if departure <= arrival {
    fail BadInquiry { message: "--depart has to be after --arrive" }
  }

  group = Group { name, is_one_floor: @is_one_floor }
  max_moves = @max_moves.map(typed => read_cap(typed))
  Request { group, wants: wanted, span: Span { arrival, departure }, today, max_moves }
}

pub spec fn is_cap(cap: Int?, option: Text?) -> Bool {
  typed = option else return cap is none
  cap is some(moves) and moves >= 0 and moves == (typed.to_int() else Int.max_value())
}

fn read_cap(typed: Str) -> Int {
  if typed.to_int() is some(cap) and cap >= 0 { return cap }

  // No plan can exceed a number that's too large for an Int, or the largest Int either.
  if not typed.is_empty() and typed.bytes.all(b => b.is_digit()) { return Int.max_value() }
  fail BadInquiry { message: "--max-moves has to be a whole number, 0 or more" }
}

pub spec fn is_day(hotel: Hotel, day: Int, typed: Str) -> Bool {
  dates.parse(typed) is some(wanted)
    and hotel.dates.get(day) is some(date)
    and date.is_same_day(wanted)
}

fn find_day(hotel: Hotel, option: Str, typed: Str) -> Size {
  if dates.parse(typed) is some(wanted)
      and hotel.dates.find_where(date => date.is_same_day(wanted)) is some(day) {
    return day
  }

  range = "{hotel.dates[0].label} to {hotel.dates[hotel.dates.size - 1].label}"
  fail BadInquiry { message: "{option} {typed} isn't a date on the chart, which runs from {range}" }
}
