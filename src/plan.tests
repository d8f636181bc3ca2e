import ./chart
import ./samples

// Whether the example may take a group in one room, 16 to 17 May, after these (stay, room) moves.
// Its stays are Amin, Kano, Yusuf, Kano, Fatima, Izmir, Idris, Izmir, Zainab and Bilal.
fn allows(moves: [(Size, Size)], new_room: Size, today: Size = 0) -> Bool {
  before = chart.read(samples.season).hotel
  var rooms = before.stays.map(stay => stay.room)
  for (stay, room) in moves { rooms[stay] = room }
  approve(before, samples.request(1, 6, 7, today: today), rooms + [new_room]) is not none
}

test "the new group needs a room that exists and is free" {
  expect allows([], 2) and allows([], 3)
  expect not allows([], 0) and not allows([], 6)
}

test "a proposal that leaves somebody out is refused" {
  before = chart.read(samples.season).hotel
  expect approve(before, samples.request(1, 6, 7), before.stays.map(stay => stay.room)) is none
}

test "a stay can move until its day of arrival has passed" {
  expect allows([(2, 5), (9, 1)], 2, today: 1)
  expect not allows([(2, 5), (9, 1)], 2, today: 2)
}

test "stays that have checked in or outlast the chart can't move" {
  expect not allows([(5, 4), (7, 3)], 2)
  expect not allows([(8, 5)], 2)
}

test "a bar that continues a stay which can't move can't move either" {
  before = chart.read("""
    room |10 May|11 May|12 May|13 May|
    floor 1
    101  |   [Ali==][ali==][ALI==]   |
    102  |      |      |      |      |
    """).hotel
  expect approve(before, samples.request(1, 2, 3), [0, 0, 1, 0]) is not none
  expect approve(before, samples.request(1, 2, 3, today: 1), [0, 0, 1, 0]) is none
}

test "a one-floor group can't be split" {
  expect allows([(1, 2)], 0)
  expect not allows([(1, 5)], 0)
}

// The stays are Ali and Omar in the quads 0 and 1, and Huda in 3. Rooms 2 and 3 are doubles.
fn allows_mix(mix: [(Int, Int)], rooms: [Size]) -> Bool {
  request = samples.for_mix(samples.request(1, 0, 1), mix)
  approve(chart.read(samples.types).hotel, request, rooms) is not none
}

test "a stay can't move to a room of another type" {
  expect allows_mix([(1, 0)], [0, 0, 3, 1])
  expect not allows_mix([(1, 0)], [0, each(2, 4), 3, 1])
}

test "the new group gets exactly its mix" {
  expect allows_mix([(1, 0), (1, 1)], [0, 1, 3, 1, 2])
  expect not allows_mix([(1, 0), (1, 1)], [0, 1, 3, 1, 4])
  expect not allows_mix([(1, 0), (1, 1)], [0, 1, 3, 1])
  expect not allows_mix([(1, 0), (1, 1)], [0, 1, 3, 1, 2, 4])
  expect not allows_mix([(2, 1)], [0, 1, 3, 1, 2])
}
