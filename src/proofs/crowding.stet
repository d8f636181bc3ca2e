// Why a group that the counts refuse couldn't fit, whoever moved.
part of crowding

// Nobody is turned away for a crowded night if some room changes would have let them in.
pub proof fn short_night_rules_out_every_plan(
  hotel: Hotel,
  request: Request,
  need: Need,
  after: Hotel,
) {
  require short_nights(hotel, request).has(need)
  claim not plan.is_solution(hotel, request, after)

  if plan.is_solution(hotel, request, after) {
    room_type = need.want.room_type
    each_guest_needs_a_room(hotel, after.stays, room_type, need.night)
    same_dates_same_count(
      hotel,
      hotel.stays,
      after.stays[..hotel.stays.size],
      room_type,
      need.night,
    )
  }
}

// Nor is anybody told that no floor is large enough, if the group could have fitted on one.
pub proof fn small_floors_rule_out_every_plan(hotel: Hotel, request: Request, after: Hotel) {
  require outgrows_every_floor(hotel, request)
  claim not plan.is_solution(hotel, request, after)

  if plan.is_solution(hotel, request, after) {
    newcomers = after.stays[hotel.stays.size..]
    floor = hotel.rooms[newcomers[0].room].floor
    prove every want in request.wants {
      want.count <= floor_size(hotel.rooms, floor, want.room_type)
    } by {
      taken = newcomers.filter(stay => safety.type_of(hotel, stay) == want.room_type)
      enough_rooms(
        hotel.rooms,
        room => room.floor == floor and room.room_type == want.room_type,
        taken.map(stay => stay.room),
      )
    }
  }
}

// Nor is anybody turned away for want of open rooms, if there's a plan.
pub proof fn every_plan_needs_open_rooms(hotel: Hotel, request: Request, after: Hotel) {
  require plan.is_solution(hotel, request, after)
  claim has_enough_open_rooms(hotel, request)

  newcomers = after.stays[hotel.stays.size..]
  floor = hotel.rooms[newcomers[0].room].floor
  prove every stay in newcomers { is_open(hotel, request, stay.room) }
  prove every want in request.wants {
    open_rooms(hotel, request, floor, want.room_type, hotel.rooms.size).size >= want.count
  } by {
    taken = newcomers.filter(stay => safety.type_of(hotel, stay) == want.room_type)
    open = open_rooms(hotel, request, floor, want.room_type, hotel.rooms.size)
    prove every stay in taken { open.has(stay.room) } by {
      lists_open_room(hotel, request, floor, stay.room, hotel.rooms.size)
    }

    pigeonhole(taken, stay => Int(stay.room), open)
  }
}

// The lists are as long as `open_rooms` says for the first `end` rooms. Their sites are floors
// just if the group keeps to one.
spec fn counts_open_rooms(hotel: Hotel, request: Request, open: RoomsBySite, end: Int) -> Bool {
  require 0 <= end <= hotel.rooms.size

  (every place, _ in open { (place.0 is not none) == request.group.is_one_floor })
    and every floor: Size {
      every room_type: Size {
        count_at(open, site_of(request, floor), room_type)
          == open_rooms(hotel, request, floor, room_type, end).size
      }
    }
}

proof fn one_more_room(hotel: Hotel, request: Request, at: Int) {
  require 0 <= at < hotel.rooms.size
  claim every floor: Size {
    every room_type: Size {
      open_rooms(hotel, request, floor, room_type, at + 1).size
        == open_rooms(hotel, request, floor, room_type, at).size + Int(
          is_open(hotel, request, at)
            and hotel.rooms[at].room_type == room_type
            and (not request.group.is_one_floor or hotel.rooms[at].floor == floor)
        )
    }
  }
}

proof fn some_site_has_the_mix(hotel: Hotel, request: Request, open: RoomsBySite) {
  require counts_open_rooms(hotel, request, open, hotel.rooms.size)
  claim has_enough_open_rooms(hotel, request)
    == any place, _ in open { has_mix(open, place.0, request) }

  prove every floor: Size {
    if has_mix(open, site_of(request, floor), request) {
      open.has((site_of(request, floor), request.wants[0].room_type))
    }
  }

  prove every place, _ in open { place.0 == site_of(request, place.0 else 0) }
}

proof fn lists_open_room(hotel: Hotel, request: Request, floor: Size, room: Int, end: Int) {
  require 0 <= room < end <= hotel.rooms.size, is_open(hotel, request, room)
  require not request.group.is_one_floor or hotel.rooms[room].floor == floor
  claim open_rooms(hotel, request, floor, hotel.rooms[room].room_type, end).has(room)
}

proof fn enough_rooms(rooms: [Room], suits: fn(Room) -> Bool, taken: [Size]) {
  require every room in taken { room < rooms.size and suits(rooms[room]) }
  require every i in 0..taken.size {
    every j in 0..i { taken[i] != taken[j] }
  }

  claim taken.size <= rooms.count(suits)

  if rooms.size > 0 {
    last = rooms.size - 1
    rest = if taken.find_where(room => room == last) is some(at) {
      taken.without(at)
    } else {
      taken
    }

    enough_rooms(rooms[..last], suits, rest)
  }
}

proof fn each_guest_needs_a_room(hotel: Hotel, stays: [Stay], room_type: Size, night: Int) {
  require safety.no_night_shared(stays)
  claim guest_count(hotel, stays, room_type, night)
    <= hotel.rooms.count(room => room.room_type == room_type)

  guests =
    stays.filter(stay => stay.span.covers(night) and safety.type_of(hotel, stay) == room_type)
  enough_rooms(hotel.rooms, room => room.room_type == room_type, guests.map(stay => stay.room))
}

proof fn same_dates_same_count(hotel: Hotel, a: [Stay], b: [Stay], room_type: Size, night: Int) {
  require a.size == b.size
  require every at in 0..a.size {
    a[at].span == b[at].span and safety.type_of(hotel, a[at]) == safety.type_of(hotel, b[at])
  }

  claim guest_count(hotel, a, room_type, night) == guest_count(hotel, b, room_type, night)

  if a.size > 0 {
    same_dates_same_count(hotel, a[..a.size - 1], b[..b.size - 1], room_type, night)
  }
}
