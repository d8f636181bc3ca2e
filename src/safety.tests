import ./hotel { Group, Room, Span }

fn stay(room: Size, arrival: Int, departure: Int, group: Size? = none) -> Stay {
  Stay { name: "", room, span: Span { arrival, departure }, group, is_checked_in: false }
}

test "a departure and an arrival can share a day but never a night" {
  expect not has_double_booking([stay(0, 2, 4), stay(0, 0, 2), stay(1, 0, 4)], 2)
  expect has_double_booking([stay(0, 2, 4), stay(1, 0, 4), stay(0, 0, 3)], 2)
}

test "only a marked group counts as split" {
  is_one_floor = each(false, true)
  second_room = each(1, 2)
  hotel = Hotel {
    rooms: [
      Room { name: "a", floor: 0 },
      Room { name: "b", floor: 0 },
      Room { name: "c", floor: 1 },
    ],
    groups: [Group { name: "Kano", is_one_floor }],
    stays: [stay(0, 0, 1, 0), stay(second_room, 3, 4, 0)],
  }

  expect (find_split_group(hotel) == 0) == (is_one_floor and second_room == 2)
}
