// How full the hotel is on the nights that a group asks for.
import ./hotel { Hotel, Request, Stay }
import ./plan
import ./safety

pub fn free_rooms(hotel: Hotel, night: Int) -> Int {
  hotel.rooms.size - hotel.stays.count(stay => stay.span.covers(night))
}

// The requested nights that have fewer free rooms than the group wants.
pub fn short_nights(hotel: Hotel, request: Request) -> List<Int> {
  claim every night: Int {
    result.has(night)
      == (request.span.covers(night)
        and hotel.stays.count(stay => stay.span.covers(night)) + request.room_count
          > hotel.rooms.size)
  }

  var nights = List<Int>()
  for night in request.span.arrival..request.span.departure {
    if free_rooms(hotel, night) < request.room_count { nights.push(night) }
  }

  nights
}

// The requested nights that have the fewest free rooms.
pub fn fullest_nights(hotel: Hotel, request: Request) -> List<Int> {
  nights = List.filled_by(request.span.nights(), at => request.span.arrival + at)
  fewest = nights.map(night => free_rooms(hotel, night)).min()
  nights.filter(night => free_rooms(hotel, night) == fewest)
}

// Nobody is turned away for a crowded night if some room changes would have let them in.
pub proof fn short_night_rules_out_every_plan(
  hotel: Hotel,
  request: Request,
  night: Int,
  rooms: [Size],
) {
  require short_nights(hotel, request).has(night)
  claim plan.approve(hotel, request, rooms) is none

  if plan.approve(hotel, request, rooms) is some(approved) {
    stays = approved.hotel.stays
    old_count = hotel.stays.size
    each_guest_needs_a_room(stays, hotel.rooms.size, night)
    same_dates_same_count(hotel.stays, stays[..old_count], night)
  }
}

proof fn each_guest_needs_a_room(stays: [Stay], room_count: Size, night: Int) {
  require safety.no_night_shared(stays), every stay in stays { stay.room < room_count }
  claim stays.count(stay => stay.span.covers(night)) <= room_count

  pigeonhole_in_range(
    stays.filter(stay => stay.span.covers(night)),
    stay => stay.room,
    0,
    room_count,
  )
}

proof fn same_dates_same_count(a: [Stay], b: [Stay], night: Int) {
  require a.size == b.size, every at in 0..a.size { a[at].span == b[at].span }
  claim a.count(stay => stay.span.covers(night)) == b.count(stay => stay.span.covers(night))

  if a.size > 0 {
    same_dates_same_count(a[..a.size - 1], b[..b.size - 1], night)
  }
}
