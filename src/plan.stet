// The only way from a search's proposal to something that can be printed.
import ./hotel { Hotel, Request, Stay }
import ./safety

// The hotel with the new group in it. Its old stays keep their positions, and the new ones follow.
pub type Plan { pub readonly hotel: Hotel }
  claim safety.no_night_shared(@hotel.stays)
  claim safety.groups_together(@hotel)
  claim every stay in @hotel.stays { stay.room < @hotel.rooms.size }

// `rooms` has a room for each old stay and then for each new one. Returns none if that breaks a
// rule.
pub fn approve(before: Hotel, request: Request, rooms: [Size]) -> Plan? {
  claim if result is some(plan) { is_faithful(before, request, plan.hotel) }

  if rooms.size != before.stays.size + request.room_count() { return none }
  if rooms.any(room => room >= before.rooms.size) { return none }
  held = safety.find_held(before, request.today)
  for at, stay in before.stays {
    invariant every i in 0..at {
      safety.type_of(before, before.stays[i]) == before.rooms[rooms[i]].room_type
    }

    if held[at] and rooms[at] != stay.room { return none }
    if before.rooms[rooms[at]].room_type != before.type_of(stay) { return none }
  }

  stays = List.filled_by(rooms.size, at => {
    if at < before.stays.size {
      Stay { ..before.stays[at], room: rooms[at] }
    } else {
      Stay {
        name: request.group.name,
        room: rooms[at],
        span: request.span,
        group: before.groups.size,
        is_checked_in: false,
      }
    }
  })

  newcomers = stays[before.stays.size..]
  for want in request.wants {
    if newcomers.count(stay => before.type_of(stay) == want.room_type) != want.count { return none }
  }

  after = Hotel { ..before, groups: before.groups + [request.group], stays }
  if safety.has_double_booking(after.stays, after.rooms.size) { return none }
  if safety.find_split_group(after) is not none { return none }
  Plan { hotel: after }
}

pub spec fn move_count(before: Hotel, planned: Hotel, end: Int) -> Int {
  require 0 <= end <= before.stays.size <= planned.stays.size

  range_list(0, end).count(at => planned.stays[at].room != before.stays[at].room)
}

pub fn moved_stays(before: Hotel, after: Hotel) -> List<Size> {
  require before.stays.size <= after.stays.size
  claim result.size == move_count(before, after, before.stays.size)
  claim every at: Size {
    result.has(at) == (at < before.stays.size and after.stays[at].room != before.stays[at].room)
  }

  var moved = List<Size>()
  for at, stay in before.stays {
    if after.stays[at].room != stay.room { moved.push(at) }
  }

  moved
}

// Whether `after` is a right answer, for any hotel at all, and not only one that `approve` has
// built. Every stay keeps its dates and its type of room, held stays keep their rooms, and the new
// group has what it asked for. No room has two stays on a night, and no one-floor group is split.
pub spec fn is_solution(before: Hotel, request: Request, after: Hotel) -> Bool {
  is_faithful(before, request, after)
    and safety.no_night_shared(after.stays)
    and safety.groups_together(after)
    and every stay in after.stays { stay.room < after.rooms.size }
}

pub spec fn is_faithful(before: Hotel, request: Request, after: Hotel) -> Bool {
  keeps_bookings(before, after)
    and leaves_held_stays(before, after, request.today)
    and keeps_types(before, after)
    and grants(request, before, after)
}

// Nothing that was on the chart changes, apart from the rooms of stays.
spec fn keeps_bookings(before: Hotel, after: Hotel) -> Bool {
  after.dates == before.dates
    and after.floors == before.floors
    and after.room_types == before.room_types
    and after.rooms == before.rooms
    and after.stays.size >= before.stays.size
    and every at, stay in before.stays {
      after.stays[at] == Stay { ..stay, room: after.stays[at].room }
    }
}

// Held stays include all that have checked in, arrived before today or run off the chart.
spec fn leaves_held_stays(before: Hotel, after: Hotel, today: Size) -> Bool {
  every at, stay in before.stays {
    if safety.is_held(before, stay, today) { after.stays.get(at)?.room == stay.room }
  }
}

spec fn keeps_types(before: Hotel, after: Hotel) -> Bool {
  every at, stay in before.stays {
    after.stays.get(at) is some(kept)
      and safety.type_of(after, kept) == safety.type_of(before, stay)
  }
}

spec fn grants(request: Request, before: Hotel, after: Hotel) -> Bool {
  after.groups == before.groups + [request.group]
    and after.stays.size == before.stays.size + request.wants.sum(want => want.count)
    and (every want in request.wants {
      want.count == after.stays[before.stays.size..].count(
        stay => safety.type_of(after, stay) == want.room_type
      )
    })
    and every stay in after.stays[before.stays.size..] {
      stay.span == request.span
        and stay.group == before.groups.size
        and stay.name == request.group.name
        and not stay.is_checked_in
    }
}
