import random
import ./hotel { Span, Stay }
import ./model
import ./quick_model
import ./samples

const plenty = 100_000_000

fn moves_in(before: Hotel, found: Plan) -> Int {
  var moves = 0
  for at, stay in before.stays { moves += Int(found.hotel.stays[at].room != stay.room) }
  moves
}

// A small hotel, and a request that no night is too full for.
fn puzzle(seed: Int) -> (Hotel, Request) {
  var rng = random.new(seed)
  empty = samples.empty_chart([1 + rng.below(3), 1 + rng.below(2), rng.below(2)], 8).hotel
  loop {
    hotel = samples.book_at_random(empty, edit rng)
    arrival = 1 + rng.below(3)
    request = samples.request(
      1 + rng.below(3),
      arrival,
      arrival + 2 + rng.below(3),
      rng.below(2) == 0,
      rng.below(2),
    )
    if crowding.short_nights(hotel, request).is_empty() { return (hotel, request) }
  }
}

test "small hotels get the same answers as from trying everything" {
  set_time_limit(120s)
  var answers = Set<Int?>()
  for seed in 0..1500 {
    (hotel, request) = puzzle(seed)
    expected = model.fewest_moves(hotel, request)
    outcome = fit(hotel, request, plenty)
    if expected is some(moves) {
      expect outcome is :fits(found, true) and moves_in(hotel, found) == moves
    } else {
      expect outcome is :blocked
    }

    // The models for larger hotels are held to the same answers.
    expect quick_model.can_fit(hotel, request) == (expected is not none)
    if expected is some(moves) {
      expect quick_model.can_fit_within(hotel, request, moves)
      expect not quick_model.can_fit_within(hotel, request, moves - 1)
    }

    _ = answers.add(expected)
  }

  // The puzzles range from trivial to tangled to impossible.
  expect answers.has(0) and answers.has(7) and answers.has(none)
}

test "a search that's cut short claims no more than it knows" {
  set_time_limit(120s)
  var undecided = 0
  for seed in 0..300 {
    (hotel, request) = puzzle(seed)
    expected = model.fewest_moves(hotel, request)
    for power in 0..18 {
      match fit(hotel, request, 1 << power) {
        :fits(found, is_fewest) => if is_fewest { expect expected == moves_in(hotel, found) }
        :blocked | :short(_) => { expect expected is none }
        :undecided => undecided += 1
      }
    }
  }

  expect undecided > 0
}

// 120 rooms with no groups or held stays, where the only free nights are single ones.
fn fragmented_hotel(seed: Int) -> Hotel {
  var rng = random.new(seed), hotel = samples.empty_chart([40, 40, 40], 22).hotel
  for room in 0..hotel.rooms.size {
    var day = 0
    while day < 21 {
      span = Span { arrival: day, departure: min(day + 2 + rng.below(6), 21) }
      hotel.stays.push(Stay { name: "", room, span, group: none, is_checked_in: false })
      day = span.departure + Int(rng.below(3) == 0)
    }
  }

  hotel
}

fn largest_request(hotel: Hotel) -> Request {
  free = List.filled_by(10, at => crowding.free_rooms(hotel, 5 + at)).min() else panic("no nights")
  samples.request(free, 5, 15, today: 5)
}

test "with only past arrivals in the way, a group can take the very last free room" {
  hotel = fragmented_hotel(each(0..10))
  expect fit(hotel, largest_request(hotel), 5_000_000) is :fits(_, _)
}

test "nobody is moved out of a room that ends up free for them" {
  hotel = fragmented_hotel(each(0..10))
  :fits(found, _) = fit(hotel, largest_request(hotel), 5_000_000) else panic("it should fit")
  for at, stay in hotel.stays {
    if found.hotel.stays[at].room == stay.room { continue }
    expect found.hotel.stays.any(
      other => other.room == stay.room and other.span.overlaps(stay.span)
    )
  }
}

test "a large group that needs no moves is placed in few steps" {
  hotel = samples.empty_chart([90, 90, 90], 22).hotel
  expect fit(hotel, samples.request(270, 1, 3), 1_000_000) is :fits(_, true)
}

// A crowded hotel of 7 to 24 rooms on 2 to 6 floors, and a request that no night is too full for.
fn larger_puzzle(seed: Int) -> (Hotel, Request) {
  var rng = random.new(seed)
  loop {
    floor_sizes: List<Size> = List.filled_by(2 + rng.below(5), _ => 1 + rng.below(6))
    if not (7 <= floor_sizes.sum() <= 24) { continue }
    hotel = samples.book_tightly(samples.empty_chart(floor_sizes, 8).hotel, edit rng)
    arrival = 1 + rng.below(3)
    request = samples.request(
      1 + rng.below(3),
      arrival,
      arrival + 2 + rng.below(3),
      rng.below(2) == 0,
      rng.below(2),
    )
    if crowding.short_nights(hotel, request).is_empty() { return (hotel, request) }
  }
}

test "in larger hotels too, a refusal is right and no plan beats the fewest possible" {
  set_time_limit(120s)
  var refusals = 0, most_moves = 0
  for seed in 0..2000 {
    (hotel, request) = larger_puzzle(seed)
    match fit(hotel, request, 200_000) {
      :fits(found, is_fewest) => if is_fewest {
        moves = moves_in(hotel, found)
        expect not quick_model.can_fit_within(hotel, request, moves - 1)
        most_moves = max(most_moves, moves)
      }
      :blocked | :short(_) => {
        expect not quick_model.can_fit(hotel, request)
        refusals += 1
      }
      :undecided => {}
    }
  }

  expect refusals >= 50 and most_moves >= 8
}
