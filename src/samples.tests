// Charts and requests that several modules' tests share.
import random
import ./chart { Chart }
import ./crowding
import ./hotel { Group, Hotel, Request, RoomType, Span, Stay, Want }

pub const season: Str = embed "../examples/season.txt"
pub const types: Str = embed "../examples/types.txt"

// A chart with no stays, and the given number of rooms on each floor.
pub fn empty_chart(floor_sizes: [Size], days: Size) -> Chart {
  var text = "room|"
  for day in 0..days { text.add("{10 + day} May|") }
  for floor, size in floor_sizes {
    text.add("\nfloor {floor + 1}")
    for room in 0..size {
      text.add("\n{(floor + 1) * 100 + room + 1} |" + "      |".repeat(days))
    }
  }

  chart.read(text)
}

// Gives each room one of up to so many types, so that floors differ in their mix.
fn with_types(take hotel: Hotel, most: Size, edit rng: random.Rng) -> Hotel {
  for at in 0..hotel.rooms.size {
    name = "type {rng.below(most)}"
    hotel.room_types.push_unique(RoomType { name, key: name })
    hotel.rooms[at].room_type = hotel.find_type(name) else panic("it was just added")
  }

  hotel
}

// Shares out a request's rooms among the hotel's types.
fn with_any_mix(hotel: Hotel, plain: Request, edit rng: random.Rng) -> Request {
  var counts = Map<Int, Int>()
  for _ in 0..plain.room_count() { counts.increment(rng.below(hotel.room_types.size)) }
  for_mix(plain, counts.map((room_type, count) => (count, room_type)))
}

// Books most of a hotel's nights, with every kind of stay.
pub fn book_at_random(take hotel: Hotel, edit rng: random.Rng) -> Hotel {
  days = hotel.dates.size
  for room in 0..hotel.rooms.size {
    var day = rng.below(3) - 1
    while day < days - Int(rng.below(8) > 0) {
      last = if day == days - 1 or rng.below(8) == 0 { days } else { days - 1 }
      span = Span { arrival: day, departure: min(day + 1 + rng.below(3), last) }
      group: Size? = match rng.below(6) {
        0 => group_named(edit hotel, "Loose", false)
        1 | 2 => group_named(edit hotel, "Tied {hotel.rooms[room].floor}.{day / 3}", true)
        else => none
      }

      name = if group is some(at) {
        hotel.groups[at].name
      } else {
        guest_names[rng.below(guest_names.size)]
      }

      hotel.stays.push(Stay { name, room, span, group, is_checked_in: rng.below(10) == 0 })
      day = span.departure + rng.below(3)
    }
  }

  hotel
}

const guest_names: List<Text> = ["", "Ali", "Abd al-Rahman", "عُمَر", "马丽"]

fn group_named(edit hotel: Hotel, name: Str, is_one_floor: Bool) -> Size {
  group = Group { name, is_one_floor }
  hotel.groups.push_unique(group)
  hotel.groups.find(group) else panic("it was just added")
}

pub fn request(
  room_count: Size,
  arrival: Int,
  departure: Int,
  is_one_floor: Bool = false,
  today: Size = 0,
) -> Request {
  Request {
    group: Group { name: "Java", is_one_floor },
    wants: [Want { room_type: 0, count: room_count }],
    span: Span { arrival, departure },
    today,
  }
}

// The same request for other rooms, which are given as (count, type).
pub fn for_mix(plain: Request, mix: [(Int, Int)]) -> Request {
  Request { ..plain, wants: mix.map(((count, room_type)) => Want { room_type, count }) }
}

pub fn nameless_stay(room: Size, span: Span, is_checked_in: Bool = false) -> Stay {
  Stay { name: "", room, span, group: none, is_checked_in }
}

// Adds a stay in the one-floor group that has this name, or else one with no name.
fn book(edit hotel: Hotel, room: Size, span: Span, group_name: Text?, is_checked_in: Bool) {
  var stay = nameless_stay(room, span, is_checked_in)
  if group_name is some(name) {
    stay.name = name
    stay.group = group_named(edit hotel, name, true)
  }

  hotel.stays.push(stay)
}

// Leaves only single nights free, about one in six. Hotels differ in how many of their stays are
// pinned or in one-floor groups, and a group's rooms may have different dates.
fn book_tightly(take hotel: Hotel, edit rng: random.Rng) -> Hotel {
  last_day = hotel.dates.size - 1
  tied_one_in = 1 + rng.below(4)
  pinned_one_in = 2 + rng.below(8)
  for room in 0..hotel.rooms.size {
    floor = hotel.rooms[room].floor
    var day = rng.below(2)
    while day < last_day {
      span = Span { arrival: day, departure: min(day + 1 + rng.below(4), last_day) }
      is_tied = rng.below(tied_one_in) == 0
      group_name: Text? = if is_tied { "Tied {floor}.{day / 2}.{rng.below(2)}" } else { none }
      book(edit hotel, room, span, group_name, rng.below(pinned_one_in) == 0)
      day = span.departure + Int(rng.below(2) == 0)
    }
  }

  hotel
}

// Fills a room's nights `first..end` with short stays, some of them pinned or in one-floor groups.
pub fn book_nights(edit hotel: Hotel, room: Size, first: Int, end: Int, edit rng: random.Rng) {
  floor = hotel.rooms[room].floor
  var day = first
  while day < end {
    span = Span { arrival: day, departure: min(day + 1 + rng.below(4), end) }
    group_name: Text? = if rng.below(3) == 0 { "Tied {floor}.{day}" } else { none }
    book(edit hotel, room, span, group_name, rng.below(6) == 0)
    day = span.departure
  }
}

// Draws a request for a hotel of eight days, and perhaps its rooms' types. Returns none if some
// night is too full, since no search would be needed.
fn pose(take hotel: Hotel, has_types: Bool, edit rng: random.Rng) -> (Hotel, Request)? {
  arrival = 1 + rng.below(3)
  var asked =
    request(1 + rng.below(3), arrival, arrival + 2 + rng.below(3), rng.below(2) == 0, rng.below(2))
  if has_types {
    hotel = with_types(hotel, 2 + rng.below(2), edit rng)
    asked = with_any_mix(hotel, asked, edit rng)
  }

  if crowding.short_nights(hotel, asked).is_empty() { (hotel, asked) } else { none }
}

// A small hotel, and a request that no night is too full for.
pub fn puzzle(seed: Int, has_types: Bool) -> (Hotel, Request) {
  var rng = random.new(seed)
  var sizes: List<Size> = [1 + rng.below(3), 1 + rng.below(2), rng.below(2)]

  // Types leave a stay fewer rooms to try, so the hotel can be larger.
  if has_types { sizes = sizes.map(size => size + 1) }
  empty = empty_chart(sizes, 8).hotel
  loop {
    hotel = book_at_random(empty, edit rng)
    if pose(hotel, has_types, edit rng) is some(posed) { return posed }
  }
}

// A crowded hotel of 7 to 24 rooms on 2 to 6 floors, and a request that no night is too full for.
pub fn larger_puzzle(seed: Int, has_types: Bool) -> (Hotel, Request) {
  var rng = random.new(seed)
  loop {
    floor_sizes: List<Size> = List.filled_by(2 + rng.below(5), _ => 1 + rng.below(6))
    if not (7 <= floor_sizes.sum() <= 24) { continue }
    hotel = book_tightly(empty_chart(floor_sizes, 8).hotel, edit rng)
    if pose(hotel, has_types, edit rng) is some(posed) { return posed }
  }
}
