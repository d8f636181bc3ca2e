import ./chart
import ./samples

test "a room is free on the night of a departure" {
  hotel = chart.read(samples.season).hotel
  expect List.filled_by(7, night => free_rooms(hotel, 0, night)) == [2, 0, 3, 4, 3, 2, 3]
}

test "a night with exactly enough rooms isn't short" {
  hotel = chart.read(samples.season).hotel
  expect short_nights(hotel, samples.request(3, 0, 7)).map(need => need.night) == [0, 1, 5]
  expect short_nights(hotel, samples.request(3, 2, 5)) == []
  expect fullest_nights(hotel, samples.request(3, 2, 5)).map(need => need.night) == [2, 4]
}

test "only a one-floor group can outgrow every floor" {
  hotel = samples.empty_chart([2, 0, 3], 2).hotel
  expect outgrows_every_floor(hotel, samples.request(4, 0, 1, is_one_floor: true))
  expect not outgrows_every_floor(hotel, samples.request(3, 0, 1, is_one_floor: true))
  expect not outgrows_every_floor(hotel, samples.request(4, 0, 1))
}

test "each type is counted apart, and is listed by night and then in the request's order" {
  hotel = chart.read(samples.types).hotel
  request = samples.for_mix(samples.request(1, 0, 3), [(2, 1), (1, 2), (1, 0)])
  expect short_nights(hotel, request).map(need => (need.night, need.want.room_type))
    == [(0, 1), (1, 1)]
  expect fullest_nights(hotel, request).map(need => (need.night, need.want.room_type))
    == [(0, 1), (0, 2), (0, 0), (1, 1), (1, 2), (1, 0), (2, 2), (2, 0)]
}

test "one floor has to have the whole mix, in rooms that can be cleared" {
  hotel = chart.read(samples.types).hotel
  is_one_floor = each(false, true)
  plain = samples.request(1, 0, 1, is_one_floor)
  for (mix, is_too_large, is_too_full) in [
    ([(1, 0), (1, 1)], false, false),
    ([(1, 0), (2, 1)], false, true),
    ([(1, 0), (1, 2)], is_one_floor, is_one_floor),
  ] {
    request = samples.for_mix(plain, mix)
    expect outgrows_every_floor(hotel, request) == is_too_large
    expect lacks_open_rooms(hotel, request) == is_too_full
  }
}

test "the least moves are the stays in the emptiest open rooms, on one floor if need be" {
  // From 13 to 17 May, rooms 103 and 202 are closed, 203 is free and the others have one stay each.
  hotel = chart.read(samples.season).hotel
  expect [1, 2, 3, 4, 5].map(count => least_moves(hotel, samples.request(count, 3, 7)))
    == [some(0), some(1), some(2), some(3), none]
  expect [1, 2, 3].map(count => least_moves(hotel, samples.request(count, 3, 7, true)))
    == [some(0), some(1), none]

  // On the night of 10 May, each floor has one free room, and the others are closed.
  expect least_moves(hotel, samples.request(2, 0, 1, today: 1)) == 0
  expect least_moves(hotel, samples.request(2, 0, 1, is_one_floor: true, today: 1)) is none
}

test "a free room of another type saves no move" {
  hotel = chart.read(samples.types).hotel
  expect least_moves(hotel, samples.for_mix(samples.request(1, 0, 3), [(1, 1), (1, 0)])) == 1
}
