// How full the hotel is on the nights that a group asks for.
import ./hotel { Hotel, Request, Room, Stay }
import ./plan
import ./safety

pub fn free_rooms(hotel: Hotel, night: Int) -> Int {
  hotel.rooms.size - hotel.stays.count(stay => stay.span.covers(night))
}

// The requested nights that have fewer free rooms than the group wants.
pub fn short_nights(hotel: Hotel, request: Request) -> List<Int> {
  claim every night: Int {
    result.has(night)
      == (request.span.covers(night)
        and hotel.stays.count(stay => stay.span.covers(night)) + request.room_count()
          > hotel.rooms.size)
  }

  var nights = List<Int>()
  for night in request.span.arrival..request.span.departure {
    if free_rooms(hotel, night) < request.room_count() { nights.push(night) }
  }

  nights
}

// The requested nights that have the fewest free rooms.
pub fn fullest_nights(hotel: Hotel, request: Request) -> List<Int> {
  nights = List.filled_by(request.span.nights(), at => request.span.arrival + at)
  fewest = nights.map(night => free_rooms(hotel, night)).min()
  nights.filter(night => free_rooms(hotel, night) == fewest)
}

// Whether the group has to keep to one floor, and no floor has enough rooms even when it's empty.
pub fn outgrows_every_floor(hotel: Hotel, request: Request) -> Bool {
  claim result
    == (request.group.is_one_floor and every room in hotel.rooms {
      hotel.rooms.count(other => other.floor == room.floor) < request.room_count()
    })

  var sizes = Map<Size, Int>()
  for at, room in hotel.rooms {
    invariant every floor: Size {
      (sizes.get(floor) else 0) == hotel.rooms[..at].count(other => other.floor == floor)
    }

    invariant every floor, _ in sizes {
      any other in hotel.rooms { other.floor == floor }
    }

    sizes.increment(room.floor)
  }

  request.group.is_one_floor and sizes.all((_, size) => size < request.room_count())
}

// A room is open to the group if no stay that has to keep it is there on any of the group's nights.
spec fn is_open(hotel: Hotel, request: Request, room: Int) -> Bool {
  every stay in hotel.stays {
    if stay.room == room and hotel.is_held(stay, request.today) {
      not stay.span.overlaps(request.span)
    }
  }
}

// The open rooms among the first `end` that the group could take, if it began on this floor.
spec fn open_rooms(hotel: Hotel, request: Request, floor: Size, end: Int) -> [Int] {
  require 0 <= end <= hotel.rooms.size

  range_list(0, end).filter(room => {
    is_open(hotel, request, room)
      and (not request.group.is_one_floor or hotel.rooms[room].floor == floor)
  })
}

pub spec fn has_enough_open_rooms(hotel: Hotel, request: Request) -> Bool {
  any floor: Size {
    open_rooms(hotel, request, floor, hotel.rooms.size).size >= request.room_count()
  }
}

// Counting answers this at once, where the search would try every way to pick the rooms.
pub fn lacks_open_rooms(hotel: Hotel, request: Request) -> Bool {
  claim result == not has_enough_open_rooms(hotel, request)

  var closed = Set<Size>()
  for at, stay in hotel.stays {
    invariant every room: Size {
      closed.has(room) == any earlier in hotel.stays[..at] {
        earlier.room == room
          and hotel.is_held(earlier, request.today)
          and earlier.span.overlaps(request.span)
      }
    }

    if hotel.is_held(stay, request.today) and stay.span.overlaps(request.span) {
      _ = closed.add(stay.room)
    }
  }

  // To a group that may be spread out, the whole hotel is one floor.
  var counts = Map<Size, Int>()
  for at, room in hotel.rooms {
    invariant every floor: Size {
      (counts.get(if request.group.is_one_floor { floor } else { 0 }) else 0)
        == open_rooms(hotel, request, floor, at).size
    }

    invariant request.group.is_one_floor or every floor, _ in counts { floor == 0 }

    prove closed.has(at) == not is_open(hotel, request, at)
    prove every floor: Size {
      open_rooms(hotel, request, floor, at + 1).size
        == open_rooms(hotel, request, floor, at).size
          + Int(not closed.has(at) and (not request.group.is_one_floor or room.floor == floor))
    } by {
      one_more_room(hotel, request, floor, at)
    }

    if closed.has(at) { continue }
    counts.increment(if request.group.is_one_floor { room.floor } else { 0 })
  }

  counts.all((_, count) => count < request.room_count())
}

// Nobody is turned away for a crowded night if some room changes would have let them in.
pub proof fn short_night_rules_out_every_plan(
  hotel: Hotel,
  request: Request,
  night: Int,
  after: Hotel,
) {
  require short_nights(hotel, request).has(night)
  claim not plan.is_solution(hotel, request, after)

  if plan.is_solution(hotel, request, after) {
    each_guest_needs_a_room(after.stays, hotel.rooms.size, night)
    same_dates_same_count(hotel.stays, after.stays[..hotel.stays.size], night)
  }
}

// Nor is anybody told that no floor is large enough, if the group could have fitted on one.
pub proof fn small_floors_rule_out_every_plan(hotel: Hotel, request: Request, after: Hotel) {
  require outgrows_every_floor(hotel, request)
  claim not plan.is_solution(hotel, request, after)

  if plan.is_solution(hotel, request, after) {
    taken = after.stays[hotel.stays.size..].map(stay => stay.room)
    floor = hotel.rooms[taken[0]].floor
    rooms_of_one_floor(hotel.rooms, floor, taken)
  }
}

// Nor is anybody turned away for want of open rooms, if there's a plan.
pub proof fn every_plan_needs_open_rooms(hotel: Hotel, request: Request, after: Hotel) {
  require plan.is_solution(hotel, request, after)
  claim has_enough_open_rooms(hotel, request)

  newcomers = after.stays[hotel.stays.size..]
  floor = hotel.rooms[newcomers[0].room].floor
  open = open_rooms(hotel, request, floor, hotel.rooms.size)
  prove every stay in newcomers { is_open(hotel, request, stay.room) }
  prove every stay in newcomers { open.has(stay.room) } by {
    lists_open_room(hotel, request, floor, stay.room, hotel.rooms.size)
  }

  pigeonhole(newcomers, stay => Int(stay.room), open)
}

proof fn one_more_room(hotel: Hotel, request: Request, floor: Size, at: Int) {
  require 0 <= at < hotel.rooms.size
  claim open_rooms(hotel, request, floor, at + 1).size
    == open_rooms(hotel, request, floor, at).size + Int(
      is_open(hotel, request, at)
        and (not request.group.is_one_floor or hotel.rooms[at].floor == floor)
    )
}

proof fn lists_open_room(hotel: Hotel, request: Request, floor: Size, room: Int, end: Int) {
  require 0 <= room < end <= hotel.rooms.size, is_open(hotel, request, room)
  require not request.group.is_one_floor or hotel.rooms[room].floor == floor
  claim open_rooms(hotel, request, floor, end).has(room)
}

proof fn rooms_of_one_floor(rooms: [Room], floor: Int, taken: [Size]) {
  require every room in taken { room < rooms.size and rooms[room].floor == floor }
  require every i in 0..taken.size {
    every j in 0..i { taken[i] != taken[j] }
  }

  claim taken.size <= rooms.count(room => room.floor == floor)

  if rooms.size > 0 {
    last = rooms.size - 1
    rest = if taken.find_where(room => room == last) is some(at) {
      taken.without(at)
    } else {
      taken
    }

    rooms_of_one_floor(rooms[..last], floor, rest)
  }
}

proof fn each_guest_needs_a_room(stays: [Stay], room_count: Size, night: Int) {
  require safety.no_night_shared(stays), every stay in stays { stay.room < room_count }
  claim stays.count(stay => stay.span.covers(night)) <= room_count

  pigeonhole_in_range(
    stays.filter(stay => stay.span.covers(night)),
    stay => stay.room,
    0,
    room_count,
  )
}

proof fn same_dates_same_count(a: [Stay], b: [Stay], night: Int) {
  require a.size == b.size, every at in 0..a.size { a[at].span == b[at].span }
  claim a.count(stay => stay.span.covers(night)) == b.count(stay => stay.span.covers(night))

  if a.size > 0 {
    same_dates_same_count(a[..a.size - 1], b[..b.size - 1], night)
  }
}
