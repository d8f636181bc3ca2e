// Hotels and requests that are drawn from a seed. The makers come first, and then their helpers.
//
// Tests count how many of these are hard, so a change to the order of the draws can upset them.
import random
import ./crowding
import ./hotel { Group, Hotel, Request, RoomType, Span, Stay }
import ./plan
import ./samples

// A small hotel, and a request that no night is too full for.
pub fn small(seed: Int, has_types: Bool) -> (Hotel, Request) {
  var rng = random.new(seed)
  var sizes: List<Size> = [1 + rng.below(3), 1 + rng.below(2), rng.below(2)]

  // Types leave a stay fewer rooms to try, so the hotel can be larger.
  if has_types { sizes = sizes.map(size => size + 1) }
  empty = samples.empty_chart(sizes, 8).hotel
  loop {
    hotel = book_at_random(empty, edit rng)
    if pose(hotel, has_types, edit rng) is some(posed) { return posed }
  }
}

// A crowded hotel of 7 to 24 rooms on 2 to 6 floors, and a request that no night is too full for.
pub fn larger(seed: Int, has_types: Bool) -> (Hotel, Request) {
  var rng = random.new(seed)
  loop {
    floor_sizes: List<Size> = List.filled_by(2 + rng.below(5), _ => 1 + rng.below(6))
    if not (7 <= floor_sizes.sum() <= 24) { continue }
    hotel = book_tightly(samples.empty_chart(floor_sizes, 8).hotel, edit rng)
    if pose(hotel, has_types, edit rng) is some(posed) { return posed }
  }
}

// A half-empty hotel, and a request for one or two more rooms than are free for all of its nights.
// So a stay that moves may take a room that the group was counting on.
pub fn roomy(seed: Int, has_types: Bool) -> (Hotel, Request) {
  var rng = random.new(seed)
  var (hotel, request) = small(seed, has_types)
  hotel.stays.retain(_ => rng.below(3) > 0)
  taken =
    Set.of(hotel.stays.filter(stay => stay.span.overlaps(request.span)).map(stay => stay.room))
  for edit want in request.wants {
    rooms = hotel.rooms.count(room => room.room_type == want.room_type)
    free = rooms - taken.count(room => hotel.rooms[room].room_type == want.room_type)
    want.count = free + 1 + rng.below(2)
  }

  (hotel, request)
}

// 12 or 16 rooms with no marked groups, and a request for the last free rooms, up to three. Stays
// are held at both ends of the chart, and in some hotels in between.
pub fn busy(seed: Int) -> (Hotel, Request) {
  var rng = random.new(seed)
  loop {
    var hotel = samples.empty_chart(List.filled(3 + rng.below(2), 4), 10).hotel
    pins_in_20 = rng.below(3)
    for room in 0..hotel.rooms.size {
      var day = rng.below(3)
      while day < 9 {
        span = Span { arrival: day, departure: min(day + 2 + rng.below(5), 9 + rng.below(2)) }
        is_checked_in = rng.below(20) < pins_in_20
        hotel.stays.push(samples.nameless_stay(room, span, is_checked_in))
        day = span.departure + [0, 0, 1, 2][rng.below(4)]
      }
    }

    arrival = 2 + rng.below(4)
    departure = arrival + 2 + rng.below(3)
    free = fewest_free_rooms(hotel, arrival, departure)
    if free == 0 { continue }
    return (hotel, samples.request(min(free, 3), arrival, departure, rng.below(3) == 0, today: 1))
  }
}

// 120 rooms with no groups or held stays, where the only free nights are single ones, and a request
// for every room that its fullest night has left.
pub fn fragmented(seed: Int) -> (Hotel, Request) {
  var rng = random.new(seed), hotel = samples.empty_chart([40, 40, 40], 22).hotel
  for room in 0..hotel.rooms.size {
    var day = 0
    while day < 21 {
      span = Span { arrival: day, departure: min(day + 2 + rng.below(6), 21) }
      hotel.stays.push(samples.nameless_stay(room, span))
      day = span.departure + Int(rng.below(3) == 0)
    }
  }

  free = fewest_free_rooms(hotel, 5, 15)
  (hotel, samples.request(free, 5, 15, today: 5))
}

// A full hotel of 120 rooms, a request, and the moves of a plan that's hidden in it, up to five.
pub fn with_hidden_plan(seed: Int) -> (Hotel, Request, Int) {
  var rng = random.new(seed)
  request = samples.request(1 + rng.below(3), 2, 5 + rng.below(3), rng.below(2) == 0)
  floor = Size(rng.below(10))
  var hotel = full_but_for(request, floor, 12, edit rng)
  attempts = 1 + rng.below(5)
  hidden_moves = hide_plan(edit hotel, floor * 12, request.room_count(), attempts, edit rng)
  (hotel, request, hidden_moves)
}

// The same in 20 to 200 rooms, with up to two moves and a group of up to 100. The stays that have
// to move are often a marked group.
pub fn with_short_hidden_plan(seed: Int) -> (Hotel, Request, Int) {
  var rng = random.new(seed)
  floor_size: Size = [2, 6, 20][rng.below(3)]
  is_one_floor = rng.below(2) == 0
  largest = [2, if is_one_floor { floor_size } else { 5 * floor_size }][rng.below(2)]
  request = samples.request(1 + rng.below(largest), 2, 5 + rng.below(3), is_one_floor)
  floor = Size(rng.below(6))
  solved = full_but_for(request, floor, floor_size, edit rng)

  var hotel = copy solved
  _ = hide_plan(edit hotel, floor * floor_size, request.room_count(), 2, edit rng)
  if rng.below(3) > 0 { mark_moved_stays(solved, edit hotel) }
  hidden_moves = plan.moved_stays(solved, hotel).size
  (hotel, request, hidden_moves)
}

// Redraws some stays as a bar for each night, of which only the first may have a #. The bars in
// brackets get one name in several spellings, or a blank one.
pub fn with_extensions(take hotel: Hotel, edit rng: random.Rng) -> Hotel {
  spellings = ["Al Noor", "al  noor", "AL\u{a0}Noor\u{200e}", "Al Noor", "", "\u{200e}"]
  for stay in replace(edit hotel.stays, []) {
    length = if rng.below(3) == 0 { 1 } else { stay.span.nights() }
    for arrival in stay.span.arrival..stay.span.departure by length {
      hotel.stays.push(Stay {
        ..stay,
        name: if stay.group is none { spellings[rng.below(spellings.size)] } else { stay.name },
        span: Span { arrival, departure: arrival + length },
        is_checked_in: arrival == stay.span.arrival and rng.below(3) == 0,
      })
    }
  }

  // The rule doesn't depend on the order of the stays.
  rng.shuffle(edit hotel.stays)
  hotel
}

// Scatters a hotel's floors among 25, and its rooms among 40 on each. The new rooms are closed, so
// the answer is the same.
pub fn among_closed_rooms(original: Hotel, edit rng: random.Rng) -> Hotel {
  var large = Hotel {
    ..samples.empty_chart(List.filled(25, 40), original.dates.size).hotel,
    groups: original.groups,
  }

  var floors = List.filled_by(25, at => at), doors = List.filled_by(40, at => at)
  rng.shuffle(edit floors)
  rng.shuffle(edit doors)
  open = List.filled_by(
    original.rooms.size,
    at => Size(floors[original.rooms[at].floor] * 40 + doors[at]),
  )

  large.stays = original.stays.map(stay => Stay { ..stay, room: open[stay.room] })
  span = Span { arrival: -1, departure: original.dates.size }
  for room in 0..large.rooms.size {
    if not open.has(room) {
      large.stays.push(samples.nameless_stay(room, span, is_checked_in: true))
    }
  }

  large
}

// Books most of a hotel's nights, with every kind of stay.
pub fn book_at_random(take hotel: Hotel, edit rng: random.Rng) -> Hotel {
  days = hotel.dates.size
  for room in 0..hotel.rooms.size {
    var day = rng.below(3) - 1
    while day < days - Int(rng.below(8) > 0) {
      last = if day == days - 1 or rng.below(8) == 0 { days } else { days - 1 }
      span = Span { arrival: day, departure: min(day + 1 + rng.below(3), last) }
      group: Size? = match rng.below(6) {
        0 => group_named(edit hotel, "Loose", false)
        1 | 2 => group_named(edit hotel, "Tied {hotel.rooms[room].floor}.{day / 3}", true)
        else => none
      }

      name = if group is some(at) {
        hotel.groups[at].name
      } else {
        guest_names[rng.below(guest_names.size)]
      }

      hotel.stays.push(Stay { name, room, span, group, is_checked_in: rng.below(10) == 0 })
      day = span.departure + rng.below(3)
    }
  }

  hotel
}

const guest_names: List<Text> = ["", "Ali", "Abd al-Rahman", "عُمَر", "马丽"]

fn group_named(edit hotel: Hotel, name: Str, is_one_floor: Bool) -> Size {
  group = Group { name, is_one_floor }
  hotel.groups.push_unique(group)
  hotel.groups.find(group) else panic("it was just added")
}

// Adds a stay in the one-floor group that has this name, or else one with no name.
fn book(edit hotel: Hotel, room: Size, span: Span, group_name: Text?, is_checked_in: Bool) {
  var stay = samples.nameless_stay(room, span, is_checked_in)
  if group_name is some(name) {
    stay.name = name
    stay.group = group_named(edit hotel, name, true)
  }

  hotel.stays.push(stay)
}

// Leaves only single nights free, about one in six. Hotels differ in how many of their stays are
// pinned or in one-floor groups, and a group's rooms may have different dates.
fn book_tightly(take hotel: Hotel, edit rng: random.Rng) -> Hotel {
  last_day = hotel.dates.size - 1
  tied_one_in = 1 + rng.below(4)
  pinned_one_in = 2 + rng.below(8)
  for room in 0..hotel.rooms.size {
    floor = hotel.rooms[room].floor
    var day = rng.below(2)
    while day < last_day {
      span = Span { arrival: day, departure: min(day + 1 + rng.below(4), last_day) }
      is_tied = rng.below(tied_one_in) == 0
      group_name: Text? = if is_tied { "Tied {floor}.{day / 2}.{rng.below(2)}" } else { none }
      book(edit hotel, room, span, group_name, rng.below(pinned_one_in) == 0)
      day = span.departure + Int(rng.below(2) == 0)
    }
  }

  hotel
}

// Fills a room's nights `first..end` with short stays, some of them pinned or in one-floor groups.
fn book_nights(edit hotel: Hotel, room: Size, first: Int, end: Int, edit rng: random.Rng) {
  floor = hotel.rooms[room].floor
  var day = first
  while day < end {
    span = Span { arrival: day, departure: min(day + 1 + rng.below(4), end) }
    group_name: Text? = if rng.below(3) == 0 { "Tied {floor}.{day}" } else { none }
    book(edit hotel, room, span, group_name, rng.below(6) == 0)
    day = span.departure
  }
}

// Draws a request for a hotel of eight days, and perhaps its rooms' types. Returns none if some
// night is too full, since no search would be needed.
fn pose(take hotel: Hotel, has_types: Bool, edit rng: random.Rng) -> (Hotel, Request)? {
  arrival = 1 + rng.below(3)
  var asked = samples.request(
    1 + rng.below(3),
    arrival,
    arrival + 2 + rng.below(3),
    rng.below(2) == 0,
    rng.below(2),
  )
  if has_types {
    hotel = with_types(hotel, 2 + rng.below(2), edit rng)
    asked = with_any_mix(hotel, asked, edit rng)
  }

  if crowding.short_nights(hotel, asked).is_empty() { (hotel, asked) } else { none }
}

// Gives each room one of up to so many types, so that floors differ in their mix.
fn with_types(take hotel: Hotel, most: Size, edit rng: random.Rng) -> Hotel {
  for at in 0..hotel.rooms.size {
    name = "type {rng.below(most)}"
    hotel.room_types.push_unique(RoomType { name, key: name })
    hotel.rooms[at].room_type = hotel.find_type(name) else panic("it was just added")
  }

  hotel
}

// Shares out a request's rooms among the hotel's types.
fn with_any_mix(hotel: Hotel, plain: Request, edit rng: random.Rng) -> Request {
  var counts = Map<Int, Int>()
  for _ in 0..plain.room_count() { counts.increment(rng.below(hotel.room_types.size)) }
  samples.for_mix(plain, counts.map((room_type, count) => (count, room_type)))
}

fn fewest_free_rooms(hotel: Hotel, arrival: Int, departure: Int) -> Int {
  free = List.filled_by(departure - arrival, at => crowding.free_rooms(hotel, 0, arrival + at))
  free.min() else panic("there are no nights")
}

// Fills every night of every room, apart from the request's nights in the first rooms of a floor.
fn full_but_for(request: Request, floor: Size, floor_size: Size, edit rng: random.Rng) -> Hotel {
  var hotel = samples.empty_chart(List.filled(10, floor_size), 10).hotel
  for room in 0..hotel.rooms.size {
    if floor * floor_size <= room < floor * floor_size + request.room_count() {
      book_nights(edit hotel, room, 0, request.span.arrival, edit rng)
      book_nights(edit hotel, room, request.span.departure, 9, edit rng)
    } else {
      book_nights(edit hotel, room, 0, 9, edit rng)
    }
  }

  hotel
}

// Moves stays into the rooms that were left free for the group, or that earlier moves have left.
// Taking the moves back would let the group in. Returns how many were made.
fn hide_plan(
  edit hotel: Hotel,
  first_room: Size,
  room_count: Size,
  attempts: Int,
  edit rng: random.Rng,
) -> Int {
  var gaps = List.filled_by(room_count, at => Size(first_room + at))
  for _ in 0..attempts {
    gaps.push(move_one_at_random(edit hotel, gaps, edit rng) else continue)
  }

  gaps.size - room_count
}

// Moves some stay into one of these rooms without breaking a rule, and returns the room that it
// left.
fn move_one_at_random(edit hotel: Hotel, gaps: [Size], edit rng: random.Rng) -> Size? {
  room = try rng.choice(gaps)
  taken = hotel.stays.filter(stay => stay.room == room).map(stay => stay.span)
  movable = List.filled_by(hotel.stays.size, at => at).filter(at => {
    stay = hotel.stays[at]
    not stay.is_checked_in
      and (stay.group is none or hotel.rooms[stay.room].floor == hotel.rooms[room].floor)
      and not taken.any(span => span.overlaps(stay.span))
  })

  replace(edit hotel.stays[try rng.choice(movable)].room, room)
}

// Marks the stays that have moved as one group, if they came from one floor and are on one now.
fn mark_moved_stays(before: Hotel, edit hotel: Hotel) {
  moved = plan.moved_stays(before, hotel).filter(at => hotel.stays[at].group is none)
  floors = moved.map(at => {
    (hotel.rooms[before.stays[at].room].floor, hotel.rooms[hotel.stays[at].room].floor)
  })

  if Set.of(floors).size != 1 { return }
  for at in moved { hotel.stays[at].group = hotel.groups.size }
  hotel.groups.push(Group { name: "Kano", is_one_floor: true })
}
