import ./chart
import ./samples

test "a room is free on the night of a departure" {
  hotel = chart.read(samples.season).hotel
  expect List.filled_by(7, night => free_rooms(hotel, night)) == [2, 0, 3, 4, 3, 2, 3]
}

test "a night with exactly enough rooms isn't short" {
  hotel = chart.read(samples.season).hotel
  expect short_nights(hotel, samples.request(3, 0, 7)) == [0, 1, 5]
  expect short_nights(hotel, samples.request(3, 2, 5)) == []
  expect fullest_nights(hotel, samples.request(3, 2, 5)) == [2, 4]
}

test "only a one-floor group can outgrow every floor" {
  hotel = samples.empty_chart([2, 0, 3], 2).hotel
  expect outgrows_every_floor(hotel, samples.request(4, 0, 1, is_one_floor: true))
  expect not outgrows_every_floor(hotel, samples.request(3, 0, 1, is_one_floor: true))
  expect not outgrows_every_floor(hotel, samples.request(4, 0, 1))
}
