import random
import ./model
import ./samples

const plenty = 100_000_000

fn moves_in(before: Hotel, found: Plan) -> Int {
  var moves = 0
  for at, stay in before.stays { moves += Int(found.hotel.stays[at].room != stay.room) }
  moves
}

// A small hotel, and a request that no night is too full for.
fn puzzle(seed: Int) -> (Hotel, Request) {
  var rng = random.new(seed)
  empty = samples.empty_chart([1 + rng.below(3), 1 + rng.below(2), rng.below(2)], 8).hotel
  loop {
    hotel = samples.book_at_random(empty, edit rng)
    arrival = 1 + rng.below(3)
    request = samples.request(
      1 + rng.below(3),
      arrival,
      arrival + 2 + rng.below(3),
      rng.below(2) == 0,
      rng.below(2),
    )
    if crowding.short_nights(hotel, request).is_empty() { return (hotel, request) }
  }
}

test "small hotels get the same answers as from trying everything" {
  set_time_limit(120s)
  var answers = Set<Int?>()
  for seed in 0..1500 {
    (hotel, request) = puzzle(seed)
    expected = model.fewest_moves(hotel, request)
    outcome = fit(hotel, request, plenty)
    if expected is some(moves) {
      expect outcome is :fits(found, true) and moves_in(hotel, found) == moves
    } else {
      expect outcome is :blocked
    }

    _ = answers.add(expected)
  }

  // The puzzles range from trivial to tangled to impossible.
  expect answers.has(0) and answers.has(7) and answers.has(none)
}

test "a search that's cut short claims no more than it knows" (seed: u32, steps: u16) {
  (hotel, request) = puzzle(seed)
  expected = model.fewest_moves(hotel, request)
  outcome = fit(hotel, request, steps)
  if outcome is :blocked { expect expected is none }
  if outcome is :fits(found, true) { expect expected == moves_in(hotel, found) }
}
