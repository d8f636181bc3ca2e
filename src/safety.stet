// The rules that every chart obeys, and quick tests that are proved to decide them.
import ./hotel { Hotel, Stay }
import ./names

pub spec fn no_night_shared(stays: [Stay]) -> Bool {
  every i in 0..stays.size {
    every j in 0..i {
      not (stays[i].room == stays[j].room and stays[i].span.overlaps(stays[j].span))
    }
  }
}

pub spec fn floor_of(hotel: Hotel, stay: Stay) -> Size? { hotel.rooms.get(stay.room)?.floor }

pub spec fn type_of(hotel: Hotel, stay: Stay) -> Size? { hotel.rooms.get(stay.room)?.room_type }

pub spec fn is_marked(hotel: Hotel, stay: Stay) -> Bool {
  stay.group is some(group) and group < hotel.groups.size and hotel.groups[group].is_one_floor
}

pub spec fn groups_together(hotel: Hotel) -> Bool {
  every a in hotel.stays {
    every b in hotel.stays {
      if is_marked(hotel, a) and a.group == b.group { floor_of(hotel, a) == floor_of(hotel, b) }
    }
  }
}

// A chart can't say whether two bars are one guest, so this is the rule that stands in for that.
spec fn is_continuation(earlier: Stay, later: Stay) -> Bool {
  later.room == earlier.room
    and later.span.arrival == earlier.span.departure
    and (later.group is none) == (earlier.group is none)
    and names.key(later.name) == names.key(earlier.name)
    and names.key(later.name) != ""
}

// Whether a stay has to keep its room. One that outlasts the chart does, since the chart doesn't
// show which other rooms are free for the rest of it.
pub spec fn is_held(hotel: Hotel, stay: Stay, today: Size) -> Bool {
  decreases max(stay.span.arrival + 1, 0)

  stay.is_checked_in
    or stay.span.arrival < today
    or stay.span.departure >= hotel.dates.size
    or any earlier in hotel.stays {
      is_continuation(earlier, stay) and is_held(hotel, earlier, today)
    }
}

// For each stay, whether it has to keep its room.
pub fn find_held(hotel: Hotel, today: Size) -> List<Bool> {
  claim result.size == hotel.stays.size
  claim every at, stay in hotel.stays { result[at] == is_held(hotel, stay, today) }

  stays = hotel.stays
  by_arrival = List.filled_by(stays.size, at => at).sorted_by(at => stays[at].span.arrival)
  var held = List.filled(stays.size, false)
  var held_until = Map<(Size, Int), List<Size>>()  // The held stays, by room and day of departure.
  for rank, at in by_arrival {
    invariant every done in by_arrival[..rank] {
      held[done] == is_held(hotel, stays[done], today)
        and if held[done] {
          held_until.get((stays[done].room, stays[done].span.departure)) is some(ids)
            and ids.has(done)
        }
    }

    invariant every _, ids in held_until {
      every id in ids { id < stays.size and is_held(hotel, stays[id], today) }
    }

    stay = stays[at]
    held[at] = stay.is_checked_in
      or stay.span.arrival < today
      or stay.span.departure >= hotel.dates.size
      or (held_until.get((stay.room, stay.span.arrival)) is some(ids)
        and ids.any(id => continues(stay, stays[id])))
    if held[at] {
      held_until.get_or_insert((stay.room, stay.span.departure), []).push(at)
    }
  }

  held
}

fn continues(later: Stay, earlier: Stay) -> Bool {
  claim result == is_continuation(earlier, later)

  if later.room != earlier.room or later.span.arrival != earlier.span.departure { return false }
  key = names.key(later.name)
  (later.group is none) == (earlier.group is none) and key != "" and key == names.key(earlier.name)
}

pub fn has_double_booking(stays: [Stay], room_count: Size) -> Bool {
  require every stay in stays { stay.room < room_count }
  claim result == not no_night_shared(stays)

  var seen = List.filled(room_count, List<Size>())
  for at, stay in stays {
    invariant every j in 0..at { seen[stays[j].room].has(j) }
    invariant every room in 0..room_count {
      every j in seen[room] { j < at and stays[j].room == room }
    }

    if seen[stay.room].any(j => stay.span.overlaps(stays[j].span)) { return true }
    seen[stay.room].push(at)
  }

  false
}

// Finds a one-floor group that has rooms on two floors.
pub fn find_split_group(hotel: Hotel) -> Size? {
  claim (result is none) == groups_together(hotel)

  var first_stays = Map<Size, Size>()
  for at, stay in hotel.stays {
    invariant every group, first in first_stays { first < at and hotel.stays[first].group == group }
    invariant every earlier in hotel.stays[..at] {
      if is_marked(hotel, earlier) and earlier.group is some(group) {
        first_stays.get(group) is some(first)
          and floor_of(hotel, hotel.stays[first]) == floor_of(hotel, earlier)
      }
    }

    group = hotel.one_floor_group(stay) else continue
    first = first_stays.get_or_insert(group, at)
    if hotel.rooms[hotel.stays[first].room].floor != hotel.rooms[stay.room].floor { return group }
  }

  none
}
