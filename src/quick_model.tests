// Two exact answers for hotels that are too large for model.tests, which checks them on small ones.
// They share no code with the search, and have none of its shortcuts.
import ./hotel { Hotel, Request }
import ./model { Booking }

fn share_a_night(a: Booking, b: Booking) -> Bool {
  a.nights[0] <= b.nights[b.nights.size - 1] and b.nights[0] <= a.nights[a.nights.size - 1]
}

fn clash(hotel: Hotel, a: Booking, a_room: Size, b: Booking, b_room: Size) -> Bool {
  if a_room == b_room { return share_a_night(a, b) }
  a.floor_group is not none
    and a.floor_group == b.floor_group
    and hotel.rooms[a_room].floor != hotel.rooms[b_room].floor
}

// Whether there's any plan. If a few of the bookings can't be housed, nor can all of them, and
// that's much quicker to find out.
pub fn can_fit(hotel: Hotel, request: Request) -> Bool {
  bookings = model.bookings_of(hotel, request)
  for night in request.span.arrival..request.span.departure {
    few = bookings.filter(booking => {
      not booking.may_move or booking.home is none or booking.nights.has(night)
    })

    if not can_house(hotel, few) { return false }
  }

  can_house(hotel, bookings)
}

// Hands out rooms in order of arrival, and remembers its dead ends.
fn can_house(hotel: Hotel, bookings: [Booking]) -> Bool {
  var rooms = List<Size>(), dead_ends = Set<Outlook>()
  can_finish(hotel, bookings, edit rooms, edit dead_ends)
}

// All that the bookings which are left can tell about those which have rooms. Rooms of one floor
// and type that are taken on the same nights are as good as each other, so the rooms are sorted.
data Outlook { placed: Size, rooms: List<(Size, Size, Int)>, group_floors: List<Int> }

fn outlook(hotel: Hotel, bookings: [Booking], rooms: [Size]) -> Outlook {
  next = bookings[rooms.size]
  var taken = hotel.rooms.map(room => (room.floor, room.room_type, 0)), floors = Map<Int, Int>()
  for at, room in rooms {
    for night in bookings[at].nights {
      if night >= next.nights[0] { taken[room].2 += 1 << night }
    }

    if bookings[at].floor_group is some(group) { floors[group] = hotel.rooms[room].floor }
  }

  groups_left = bookings[rooms.size..].filter_map(booking => booking.floor_group)
  group_floors = groups_left.map(group => floors.get(group) else -1)
  Outlook { placed: rooms.size, rooms: taken.sorted(), group_floors }
}

fn can_finish(
  hotel: Hotel,
  bookings: [Booking],
  edit rooms: List<Size>,
  edit dead_ends: Set<Outlook>,
) -> Bool {
  booking = bookings.get(rooms.size) else return true
  if booking.may_move and not dead_ends.add(outlook(hotel, bookings, rooms)) { return false }

  for room in 0..hotel.rooms.size {
    if hotel.rooms[room].room_type != booking.room_type { continue }
    if not booking.may_move and booking.home != room { continue }
    if any at, other_room in rooms { clash(hotel, booking, room, bookings[at], other_room) } {
      continue
    }

    rooms.push(room)
    if can_finish(hotel, bookings, edit rooms, edit dead_ends) { return true }
    _ = rooms.pop()
  }

  false
}

// Whether some plan has at most this many moves. A plan that moves the fewest only moves a stay
// that something has pushed out, so it's enough to try every room for those and for the newcomers.
pub fn can_fit_within(hotel: Hotel, request: Request, moves: Int) -> Bool {
  bookings = model.bookings_of(hotel, request)
  places = bookings.map(booking => match booking.home {
    some(home) => if booking.may_move { Place.booked(home) } else { :settled(home) }
    none => :waiting
  })

  moves >= 0 and can_settle(hotel, bookings, places, moves)
}

type Place = booked(Size) | settled(Size) | waiting

fn can_settle(hotel: Hotel, bookings: [Booking], places: [Place], moves: Int) -> Bool {
  id = places.find(:waiting) else return true
  for room in 0..hotel.rooms.size {
    if hotel.rooms[room].room_type != bookings[id].room_type { continue }
    pushed = pushed_out(hotel, bookings, places, id, room, moves) else continue
    var next = copy places
    next[id] = :settled(room)
    for other in pushed { next[other] = :waiting }
    if can_settle(hotel, bookings, next, moves - pushed.size) { return true }
  }

  false
}

// None if a settled stay is in the way, or more than `most` others.
fn pushed_out(
  hotel: Hotel,
  bookings: [Booking],
  places: [Place],
  id: Size,
  room: Size,
  most: Int,
) -> List<Size>? {
  var pushed = List<Size>()
  for at, place in places {
    :booked(other_room) | :settled(other_room) = place else continue
    if not clash(hotel, bookings[id], room, bookings[at], other_room) { continue }
    if place is :settled(_) or pushed.size == most { return none }
    pushed.push(at)
  }

  pushed
}
