// A slow, plain answer from the spec's words: try every room of its type for every stay.
import ./hotel { Hotel, Request, Stay }
import ./names

pub data Booking {
  nights: List<Int>,
  room_type: Size,
  home: Size?,
  may_move: Bool,
  floor_group: Int?,
}

// None if the group can't fit.
pub fn fewest_moves(hotel: Hotel, request: Request) -> Int? {
  var rooms = List<Size>(), fewest: Int? = none
  try_all(hotel, bookings_of(hotel, request), edit rooms, 0, edit fewest)
  fewest
}

// Those that can't move come first, and the rest are in order of arrival.
pub fn bookings_of(hotel: Hotel, request: Request) -> List<Booking> {
  var bookings = List<Booking>()
  for room_type in request.wants.flat_map(want => List.filled(want.count, want.room_type)) {
    floor_group: Int? = if request.group.is_one_floor { -1 } else { none }
    nights = nights_between(request.span.arrival, request.span.departure)
    bookings.push(Booking { nights, room_type, home: none, may_move: true, floor_group })
  }

  for stay in hotel.stays {
    nights = nights_between(stay.span.arrival, stay.span.departure)
    may_move = is_movable(hotel, stay, request.today)
    floor_group: Int? = if stay.group is some(group) and hotel.groups[group].is_one_floor {
      group
    } else {
      none
    }

    room_type = hotel.rooms[stay.room].room_type
    bookings.push(Booking { nights, room_type, home: stay.room, may_move, floor_group })
  }

  bookings.sort_by(booking => (booking.may_move, booking.nights[0]))
  bookings
}

fn is_movable(hotel: Hotel, stay: Stay, today: Size) -> Bool {
  nights = nights_between(stay.span.arrival, stay.span.departure)
  if stay.is_checked_in or not nights.all(night => today <= night < hotel.dates.size - 1) {
    return false
  }

  previous = hotel.stays.first_where(other => {
    other.room == stay.room and other.span.departure == stay.span.arrival
  }) else return true

  name = names.key(stay.name)
  is_same_kind = (previous.group is none) == (stay.group is none)
  is_same_guest = is_same_kind and not name.is_empty() and name == names.key(previous.name)
  not is_same_guest or is_movable(hotel, previous, today)
}

fn nights_between(arrival: Int, departure: Int) -> List<Int> {
  List.filled_by(departure - arrival, at => arrival + at)
}

fn try_all(
  hotel: Hotel,
  bookings: [Booking],
  edit rooms: List<Size>,
  moves: Int,
  edit fewest: Int?,
) {
  if fewest is some(best) and moves >= best { return }
  booking = bookings.get(rooms.size) else {
    fewest = moves
    return
  }

  for room in 0..hotel.rooms.size {
    if hotel.rooms[room].room_type != booking.room_type { continue }
    is_move = booking.home is some(home) and home != room
    if (is_move and not booking.may_move) or clashes(hotel, bookings, rooms, room) { continue }
    rooms.push(room)
    try_all(hotel, bookings, edit rooms, moves + Int(is_move), edit fewest)
    _ = rooms.pop()
  }
}

fn clashes(hotel: Hotel, bookings: [Booking], rooms: [Size], room: Size) -> Bool {
  booking = bookings[rooms.size]
  for at, other_room in rooms {
    other = bookings[at]
    if other_room == room and other.nights.any(night => booking.nights.has(night)) { return true }
    is_tied = booking.floor_group is not none and booking.floor_group == other.floor_group
    if is_tied and hotel.rooms[room].floor != hotel.rooms[other_room].floor { return true }
  }

  false
}
