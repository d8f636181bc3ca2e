// How full the hotel is on the nights that a group asks for, in each type of room that it wants.
part proofs/crowding

import ./hotel { Hotel, Request, Room, Stay, Want }
import ./plan
import ./safety

// The rooms of one type that the group needs on one night.
pub data Need { night: Int, want: Want }

pub fn free_rooms(hotel: Hotel, room_type: Size, night: Int) -> Int {
  hotel.rooms.count(room => room.room_type == room_type)
    - hotel.stays.count(stay => stay.span.covers(night) and hotel.type_of(stay) == room_type)
}

spec fn guest_count(hotel: Hotel, stays: [Stay], room_type: Size, night: Int) -> Int {
  stays.count(stay => stay.span.covers(night) and safety.type_of(hotel, stay) == room_type)
}

// The needs that too few rooms are free for, by night and then in the request's order.
pub fn short_nights(hotel: Hotel, request: Request) -> List<Need> {
  claim every need: Need {
    result.has(need)
      == (request.span.covers(need.night)
        and request.wants.has(need.want)
        and guest_count(hotel, hotel.stays, need.want.room_type, need.night) + need.want.count
          > hotel.rooms.count(room => room.room_type == need.want.room_type))
  }

  var needs = List<Need>()
  for night in request.span.arrival..request.span.departure {
    for want in request.wants {
      if free_rooms(hotel, want.room_type, night) < want.count { needs.push(Need { night, want }) }
    }
  }

  needs
}

// For each type, the requested nights on which it has the fewest free rooms, in the same order.
pub fn fullest_nights(hotel: Hotel, request: Request) -> List<Need> {
  nights = List.filled_by(request.span.nights(), at => request.span.arrival + at)
  needs = request.wants.flat_map(want => {
    fewest = nights.map(night => free_rooms(hotel, want.room_type, night)).min()
    fullest = nights.filter(night => free_rooms(hotel, want.room_type, night) == fewest)
    fullest.map(night => Need { night, want })
  })

  needs.sorted_by(need => need.night)
}

// Whether the group has to keep to one floor, and no floor has its whole mix even when it's empty.
pub fn outgrows_every_floor(hotel: Hotel, request: Request) -> Bool {
  claim result
    == (request.group.is_one_floor and every room in hotel.rooms {
      any want in request.wants {
        floor_size(hotel.rooms, room.floor, want.room_type) < want.count
      }
    })

  var sizes = Map<(Size, Size), Int>()
  for at, room in hotel.rooms {
    invariant every floor: Size {
      every room_type: Size {
        (sizes.get((floor, room_type)) else 0) == floor_size(hotel.rooms[..at], floor, room_type)
      }
    }

    sizes.increment((room.floor, room.room_type))
  }

  request.group.is_one_floor and hotel.rooms.all(room => falls_short(sizes, room.floor, request))
}

spec fn floor_size(rooms: [Room], floor: Size, room_type: Size) -> Int {
  rooms.count(room => room.floor == floor and room.room_type == room_type)
}

// The counts are of rooms, by floor and type.
fn falls_short(counts: Map<(Size, Size), Int>, floor: Size, request: Request) -> Bool {
  request.wants.any(want => (counts.get((floor, want.room_type)) else 0) < want.count)
}

// A room is open to the group if no stay that has to keep it is there on any of the group's nights.
spec fn is_open(hotel: Hotel, request: Request, room: Int) -> Bool {
  every stay in hotel.stays {
    if stay.room == room and safety.is_held(hotel, stay, request.today) {
      not stay.span.overlaps(request.span)
    }
  }
}

// A type's open rooms among the first `end` that the group could take, if it began on this floor.
spec fn open_rooms(
  hotel: Hotel,
  request: Request,
  floor: Size,
  room_type: Size,
  end: Int,
) -> [Int] {
  require 0 <= end <= hotel.rooms.size

  range_list(0, end).filter(room => {
    is_open(hotel, request, room)
      and hotel.rooms[room].room_type == room_type
      and (not request.group.is_one_floor or hotel.rooms[room].floor == floor)
  })
}

pub spec fn has_enough_open_rooms(hotel: Hotel, request: Request) -> Bool {
  any floor: Size {
    every want in request.wants {
      open_rooms(hotel, request, floor, want.room_type, hotel.rooms.size).size >= want.count
    }
  }
}

// Counting answers this at once, where the search would try every way to pick the rooms.
pub fn lacks_open_rooms(hotel: Hotel, request: Request) -> Bool {
  claim result == not has_enough_open_rooms(hotel, request)

  held = safety.find_held(hotel, request.today)
  var closed = Set<Size>()
  for at, stay in hotel.stays {
    invariant every room: Size {
      closed.has(room) == any earlier in hotel.stays[..at] {
        earlier.room == room
          and safety.is_held(hotel, earlier, request.today)
          and earlier.span.overlaps(request.span)
      }
    }

    if held[at] and stay.span.overlaps(request.span) { _ = closed.add(stay.room) }
  }

  // To a group that may be spread out, the whole hotel is one floor.
  var counts = Map<(Size, Size), Int>()
  for at, room in hotel.rooms {
    invariant every floor: Size {
      every room_type: Size {
        (counts.get((if request.group.is_one_floor { floor } else { 0 }, room_type)) else 0)
          == open_rooms(hotel, request, floor, room_type, at).size
      }
    }

    invariant request.group.is_one_floor or every place, _ in counts { place.0 == 0 }

    prove closed.has(at) == not is_open(hotel, request, at)
    prove every floor: Size {
      every room_type: Size {
        open_rooms(hotel, request, floor, room_type, at + 1).size
          == open_rooms(hotel, request, floor, room_type, at).size + Int(
            not closed.has(at)
              and room.room_type == room_type
              and (not request.group.is_one_floor or room.floor == floor)
          )
      }
    } by {
      one_more_room(hotel, request, floor, room_type, at)
    }

    if closed.has(at) { continue }
    counts.increment((if request.group.is_one_floor { room.floor } else { 0 }, room.room_type))
  }

  lacks = counts.all((place, _) => falls_short(counts, place.0, request))
  prove every floor: Size {
    if lacks {
      any want in request.wants {
        open_rooms(hotel, request, floor, want.room_type, hotel.rooms.size).size < want.count
      }
    }
  } by {
    level = if request.group.is_one_floor { floor } else { 0 }
    cases counts.has((level, request.wants[0].room_type))
  }

  lacks
}

// Every stay in the group's rooms on its nights has to move, so no plan has fewer moves than there
// are such stays in the emptiest open rooms. None if too few rooms are open.
pub fn least_moves(hotel: Hotel, request: Request) -> Int? {
  held = safety.find_held(hotel, request.today)
  var in_the_way = List.filled(hotel.rooms.size, 0), closed = Set<Size>()
  for at, stay in hotel.stays {
    if not stay.span.overlaps(request.span) { continue }
    in_the_way[stay.room] += 1
    if held[at] { _ = closed.add(stay.room) }
  }

  // To a group that may be spread out, the whole hotel is one floor.
  var costs = Map<(Size, Size), List<Int>>()
  for at, room in hotel.rooms {
    if closed.has(at) { continue }
    floor = if request.group.is_one_floor { room.floor } else { 0 }
    costs.get_or_insert((floor, room.room_type), []).push(in_the_way[at])
  }

  totals = List.filled_by(hotel.floors.size, floor => cheapest_mix(costs, floor, request))
  totals.filter_map(total => total).min()
}

// The costs are of open rooms, by floor and type.
fn cheapest_mix(costs: Map<(Size, Size), List<Int>>, floor: Size, request: Request) -> Int? {
  var total = 0
  for want in request.wants {
    open = try costs.get((floor, want.room_type))
    if open.size < want.count { return none }
    total += open.sorted()[..want.count].sum()
  }

  total
}
