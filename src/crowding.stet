// How full the hotel is on the nights that a group asks for, in each type of room that it wants.
part proofs/crowding

import ./hotel { Hotel, Request, Room, Stay, Want }
import ./plan
import ./safety

// The rooms of one type that the group needs on one night.
pub data Need { night: Int, want: Want }

pub fn free_rooms(hotel: Hotel, room_type: Size, night: Int) -> Int {
  hotel.rooms.count(room => room.room_type == room_type)
    - hotel.stays.count(stay => stay.span.covers(night) and hotel.type_of(stay) == room_type)
}

spec fn guest_count(hotel: Hotel, stays: [Stay], room_type: Size, night: Int) -> Int {
  stays.count(stay => stay.span.covers(night) and safety.type_of(hotel, stay) == room_type)
}

// The needs that too few rooms are free for, by night and then in the request's order.
pub fn short_nights(hotel: Hotel, request: Request) -> List<Need> {
  claim every need: Need {
    result.has(need)
      == (request.span.covers(need.night)
        and request.wants.has(need.want)
        and guest_count(hotel, hotel.stays, need.want.room_type, need.night) + need.want.count
          > hotel.rooms.count(room => room.room_type == need.want.room_type))
  }

  var needs = List<Need>()
  for night in request.span.arrival..request.span.departure {
    for want in request.wants {
      if free_rooms(hotel, want.room_type, night) < want.count { needs.push(Need { night, want }) }
    }
  }

  needs
}

// For each type, the requested nights on which it has the fewest free rooms, in the same order.
pub fn fullest_nights(hotel: Hotel, request: Request) -> List<Need> {
  nights = List.filled_by(request.span.nights(), at => request.span.arrival + at)
  needs = request.wants.flat_map(want => {
    fewest = nights.map(night => free_rooms(hotel, want.room_type, night)).min()
    fullest = nights.filter(night => free_rooms(hotel, want.room_type, night) == fewest)
    fullest.map(night => Need { night, want })
  })

  needs.sorted_by(need => need.night)
}

// Whether the group has to keep to one floor, and no floor has its whole mix even when it's empty.
pub fn outgrows_every_floor(hotel: Hotel, request: Request) -> Bool {
  claim result
    == (request.group.is_one_floor and every room in hotel.rooms {
      any want in request.wants {
        floor_size(hotel.rooms, room.floor, want.room_type) < want.count
      }
    })

  var sizes = Map<(Size, Size), Int>()
  for at, room in hotel.rooms {
    invariant every floor: Size {
      every room_type: Size {
        (sizes.get((floor, room_type)) else 0) == floor_size(hotel.rooms[..at], floor, room_type)
      }
    }

    sizes.increment((room.floor, room.room_type))
  }

  request.group.is_one_floor and hotel.rooms.all(room => {
    request.wants.any(want => (sizes.get((room.floor, want.room_type)) else 0) < want.count)
  })
}

spec fn floor_size(rooms: [Room], floor: Size, room_type: Size) -> Int {
  rooms.count(room => room.floor == floor and room.room_type == room_type)
}

// A room is open to the group if no stay that has to keep it is there on any of the group's nights.
spec fn is_open(hotel: Hotel, request: Request, room: Int) -> Bool {
  every stay in hotel.stays {
    if stay.room == room and safety.is_held(hotel, stay, request.today) {
      not stay.span.overlaps(request.span)
    }
  }
}

// A type's open rooms among the first `end` that the group could take, if it began on this floor.
spec fn open_rooms(
  hotel: Hotel,
  request: Request,
  floor: Size,
  room_type: Size,
  end: Int,
) -> [Int] {
  require 0 <= end <= hotel.rooms.size

  range_list(0, end).filter(room => {
    is_open(hotel, request, room)
      and hotel.rooms[room].room_type == room_type
      and (not request.group.is_one_floor or hotel.rooms[room].floor == floor)
  })
}

pub spec fn has_enough_open_rooms(hotel: Hotel, request: Request) -> Bool {
  any floor: Size {
    every want in request.wants {
      open_rooms(hotel, request, floor, want.room_type, hotel.rooms.size).size >= want.count
    }
  }
}

// Where the group would look for all of its rooms if it had one on this floor. None is the whole
// hotel, for a group that may be spread out.
fn site_of(request: Request, floor: Size) -> Size? {
  if request.group.is_one_floor { floor } else { none }
}

// Rooms by their site and type.
type RoomsBySite = Map<(Size?, Size), List<Size>>

fn count_at(rooms: RoomsBySite, site: Size?, room_type: Size) -> Int {
  rooms.get((site, room_type))?.size else 0
}

fn has_mix(rooms: RoomsBySite, site: Size?, request: Request) -> Bool {
  request.wants.all(want => count_at(rooms, site, want.room_type) >= want.count)
}

fn find_closed_rooms(hotel: Hotel, request: Request) -> Set<Size> {
  claim every room: Size { result.has(room) == not is_open(hotel, request, room) }

  held = safety.find_held(hotel, request.today)
  var closed = Set<Size>()
  for at, stay in hotel.stays {
    invariant every room: Size {
      closed.has(room) == any earlier in hotel.stays[..at] {
        earlier.room == room
          and safety.is_held(hotel, earlier, request.today)
          and earlier.span.overlaps(request.span)
      }
    }

    if held[at] and stay.span.overlaps(request.span) { _ = closed.add(stay.room) }
  }

  closed
}

fn find_open_rooms(hotel: Hotel, request: Request) -> RoomsBySite {
  claim counts_open_rooms(hotel, request, result, hotel.rooms.size)

  closed = find_closed_rooms(hotel, request)
  var open = RoomsBySite()
  for at, room in hotel.rooms {
    invariant counts_open_rooms(hotel, request, open, at)

    proof one_more_room(hotel, request, at)
    if closed.has(at) { continue }
    open.get_or_insert((site_of(request, room.floor), room.room_type), []).push(at)
  }

  open
}

// Counting answers this at once, where the search would try every way to pick the rooms.
pub fn lacks_open_rooms(hotel: Hotel, request: Request) -> Bool {
  claim result == not has_enough_open_rooms(hotel, request)

  open = find_open_rooms(hotel, request)
  proof some_site_has_the_mix(hotel, request, open)
  not open.any((place, _) => has_mix(open, place.0, request))
}

// Every stay in the group's rooms on its nights has to move, so no plan has fewer moves than there
// are such stays in the emptiest open rooms. None if too few rooms are open.
pub fn least_moves(hotel: Hotel, request: Request) -> Int? {
  var in_the_way = List.filled(hotel.rooms.size, 0)
  for stay in hotel.stays {
    in_the_way[stay.room] += Int(stay.span.overlaps(request.span))
  }

  open = find_open_rooms(hotel, request)
  sites = Set.of(open.map((place, _) => place.0)).filter(site => has_mix(open, site, request))
  totals = sites.map(site => request.wants.sum(want => {
    costs = open[(site, want.room_type)].map(room => in_the_way[room])
    costs.sorted()[..want.count].sum()
  }))

  totals.min()
}
