import random
import ./hotel { Group, Room, RoomType, Span, Stay, Want }
import ./model
import ./quick_model
import ./samples

const plenty = 100_000_000

fn moves_in(before: Hotel, found: Plan) -> Int {
  var moves = 0
  for at, stay in before.stays { moves += Int(found.hotel.stays[at].room != stay.room) }
  moves
}

// With plenty of steps, the search has to be sure of the model's fewest moves, or of its refusal.
fn expect_exact_answer(hotel: Hotel, request: Request, fewest: Int?) {
  outcome = fit(hotel, request, plenty)
  if fewest is some(moves) {
    expect outcome is :fits(found, true) and moves_in(hotel, found) == moves
  } else {
    expect outcome is :blocked
  }
}

test "small hotels get the same answers as from trying everything" {
  set_time_limit(120s)
  has_types = each(false, true)
  var answers = Set<Int?>()
  for seed in 0..1500 {
    (hotel, request) = samples.puzzle(seed, has_types)
    expected = model.fewest_moves(hotel, request)
    expect_exact_answer(hotel, request, expected)

    least = crowding.least_moves(hotel, request)
    expect (least is none) == crowding.lacks_open_rooms(hotel, request)
    if expected is some(moves) {
      expect least is some(counted) and counted <= moves and (counted == 0) == (moves == 0)
    }

    // The models for larger hotels are held to the same answers.
    expect quick_model.can_fit(hotel, request) == (expected is not none)
    if expected is some(moves) {
      expect quick_model.can_fit_within(hotel, request, moves)
      expect not quick_model.can_fit_within(hotel, request, moves - 1)
    }

    _ = answers.add(expected)
  }

  // The puzzles range from trivial to tangled to impossible.
  expect answers.has(0) and answers.has(7) and answers.has(none)
}

// Redraws some stays as a bar for each night, of which only the first may have a #. The bars in
// brackets get one name in several spellings, or a blank one.
fn with_extensions(take hotel: Hotel, edit rng: random.Rng) -> Hotel {
  spellings = ["Al Noor", "al  noor", "AL\u{a0}Noor\u{200e}", "Al Noor", "", "\u{200e}"]
  for stay in replace(edit hotel.stays, []) {
    length = if rng.below(3) == 0 { 1 } else { stay.span.nights() }
    for arrival in stay.span.arrival..stay.span.departure by length {
      hotel.stays.push(Stay {
        ..stay,
        name: if stay.group is none { spellings[rng.below(spellings.size)] } else { stay.name },
        span: Span { arrival, departure: arrival + length },
        is_checked_in: arrival == stay.span.arrival and rng.below(3) == 0,
      })
    }
  }

  // The rule doesn't depend on the order of the stays.
  rng.shuffle(edit hotel.stays)
  hotel
}

test "just the bars that continue a stay which can't move lose the right to move" {
  set_time_limit(120s)
  var changed = 0
  for seed in 0..1000 {
    var rng = random.new(seed)
    (plain, request) = samples.puzzle(seed, has_types: false)
    hotel = with_extensions(plain, edit rng)
    expected = model.fewest_moves(hotel, request)
    expect_exact_answer(hotel, request, expected)

    nameless = Hotel { ..hotel, stays: hotel.stays.map(stay => Stay { ..stay, name: "" }) }
    changed += Int(expected != model.fewest_moves(nameless, request))
  }

  expect changed >= 10
}

test "a search that's cut short claims no more than it knows" {
  set_time_limit(120s)
  has_types = each(false, true)
  var undecided = 0
  for seed in 0..300 {
    (hotel, request) = samples.puzzle(seed, has_types)
    expected = model.fewest_moves(hotel, request)
    for power in 0..18 {
      match fit(hotel, request, 1 << power) {
        :fits(found, is_fewest) => if is_fewest { expect expected == moves_in(hotel, found) }
        :blocked | :short(_) => { expect expected is none }
        :undecided => undecided += 1
        :over_cap(_, _, _) | :maybe_over_cap(_, _) => panic("there's no cap")
      }
    }
  }

  expect undecided > 0
}

// 120 rooms with no groups or held stays, where the only free nights are single ones.
fn fragmented_hotel(seed: Int) -> Hotel {
  var rng = random.new(seed), hotel = samples.empty_chart([40, 40, 40], 22).hotel
  for room in 0..hotel.rooms.size {
    var day = 0
    while day < 21 {
      span = Span { arrival: day, departure: min(day + 2 + rng.below(6), 21) }
      hotel.stays.push(samples.nameless_stay(room, span))
      day = span.departure + Int(rng.below(3) == 0)
    }
  }

  hotel
}

fn largest_request(hotel: Hotel) -> Request {
  free =
    List.filled_by(10, at => crowding.free_rooms(hotel, 0, 5 + at)).min() else panic("no nights")
  samples.request(free, 5, 15, today: 5)
}

test "with only past arrivals in the way, a group can take the very last free room" {
  hotel = fragmented_hotel(each(0..10))
  expect fit(hotel, largest_request(hotel), 5_000_000) is :fits(_, _)
}

test "nobody is moved out of a room that ends up free for them" {
  hotel = fragmented_hotel(each(0..10))
  :fits(found, _) = fit(hotel, largest_request(hotel), 5_000_000) else panic("it should fit")
  for at, stay in hotel.stays {
    if found.hotel.stays[at].room == stay.room { continue }
    expect found.hotel.stays.any(
      other => other.room == stay.room and other.span.overlaps(stay.span)
    )
  }
}

test "a large group that needs no moves is placed in few steps" {
  hotel = samples.empty_chart([90, 90, 90], 22).hotel
  expect fit(hotel, samples.request(270, 1, 3), 1_000_000) is :fits(_, true)
}

test "in larger hotels too, a refusal is right and no plan beats the fewest possible" {
  set_time_limit(120s)
  has_types = each(false, true)
  var searched_refusals = 0, most_moves = 0
  for seed in 0..2000 {
    (hotel, request) = samples.larger_puzzle(seed, has_types)
    match fit(hotel, request, 200_000) {
      :fits(found, is_fewest) => if is_fewest {
        moves = moves_in(hotel, found)
        expect not quick_model.can_fit_within(hotel, request, moves - 1)
        expect crowding.least_moves(hotel, request) is some(least) and least <= moves
        most_moves = max(most_moves, moves)
      }
      :blocked | :short(_) => {
        expect not quick_model.can_fit(hotel, request)
        searched_refusals += Int(not crowding.lacks_open_rooms(hotel, request))
      }
      :undecided => {}
      :over_cap(_, _, _) | :maybe_over_cap(_, _) => panic("there's no cap")
    }
  }

  expect searched_refusals >= 50 and most_moves >= 8
}

// 12 or 16 rooms with no marked groups, and a request for the last free rooms, up to three. Stays
// are held at both ends of the chart, and in some hotels in between.
fn busy_puzzle(seed: Int) -> (Hotel, Request) {
  var rng = random.new(seed)
  loop {
    var hotel = samples.empty_chart(List.filled(3 + rng.below(2), 4), 10).hotel
    pins_in_20 = rng.below(3)
    for room in 0..hotel.rooms.size {
      var day = rng.below(3)
      while day < 9 {
        span = Span { arrival: day, departure: min(day + 2 + rng.below(5), 9 + rng.below(2)) }
        is_checked_in = rng.below(20) < pins_in_20
        hotel.stays.push(samples.nameless_stay(room, span, is_checked_in))
        day = span.departure + [0, 0, 1, 2][rng.below(4)]
      }
    }

    arrival = 2 + rng.below(4)
    nights = List.filled_by(2 + rng.below(3), at => arrival + at)
    free = nights.map(night => crowding.free_rooms(hotel, 0, night)).min() else panic("no nights")
    if free == 0 { continue }
    departure = arrival + nights.size
    return (hotel, samples.request(min(free, 3), arrival, departure, rng.below(3) == 0, today: 1))
  }
}

test "in a busy hotel of 12 or 16 rooms, every request is decided, and rightly" {
  set_time_limit(480s)
  var searched_refusals = 0
  for seed in 0..1000 {
    (hotel, request) = busy_puzzle(seed)

    // A twentieth of the default effort is enough, and most plans take far less.
    if fit(hotel, request, 100_000) is :fits(_, _) { continue }
    outcome = fit(hotel, request, 50_000_000)
    if outcome is :fits(_, _) { continue }
    expect outcome is :blocked
    expect not quick_model.can_fit(hotel, request)
    searched_refusals += Int(not crowding.lacks_open_rooms(hotel, request))
  }

  expect searched_refusals >= 30
}

// Scatters a hotel's floors among 25, and its rooms among 40 on each. The new rooms are closed, so
// the answer is the same.
fn among_closed_rooms(small: Hotel, edit rng: random.Rng) -> Hotel {
  var large = Hotel {
    ..samples.empty_chart(List.filled(25, 40), small.dates.size).hotel,
    groups: small.groups,
  }

  var floors = List.filled_by(25, at => at), doors = List.filled_by(40, at => at)
  rng.shuffle(edit floors)
  rng.shuffle(edit doors)
  open =
    List.filled_by(small.rooms.size, at => Size(floors[small.rooms[at].floor] * 40 + doors[at]))

  large.stays = small.stays.map(stay => Stay { ..stay, room: open[stay.room] })
  span = Span { arrival: -1, departure: small.dates.size }
  for room in 0..large.rooms.size {
    if not open.has(room) {
      large.stays.push(samples.nameless_stay(room, span, is_checked_in: true))
    }
  }

  large
}

test "a small puzzle has the same answer when it's scattered over 1,000 rooms" {
  set_time_limit(120s)
  for seed in 0..200 {
    var rng = random.new(seed)
    (small, request) = samples.puzzle(seed, has_types: false)
    hotel = among_closed_rooms(small, edit rng)
    expect_exact_answer(hotel, request, model.fewest_moves(small, request))
  }
}

// Fills every night of every room, apart from the request's nights in the first rooms of a floor.
fn full_but_for(request: Request, floor: Size, floor_size: Size, edit rng: random.Rng) -> Hotel {
  var hotel = samples.empty_chart(List.filled(10, floor_size), 10).hotel
  for room in 0..hotel.rooms.size {
    if floor * floor_size <= room < floor * floor_size + request.room_count() {
      samples.book_nights(edit hotel, room, 0, request.span.arrival, edit rng)
      samples.book_nights(edit hotel, room, request.span.departure, 9, edit rng)
    } else {
      samples.book_nights(edit hotel, room, 0, 9, edit rng)
    }
  }

  hotel
}

// Moves some stay into one of these rooms without breaking a rule, and returns the room that it
// left.
fn move_one_at_random(edit hotel: Hotel, gaps: [Size], edit rng: random.Rng) -> Size? {
  room = try rng.choice(gaps)
  taken = hotel.stays.filter(stay => stay.room == room).map(stay => stay.span)
  movable = List.filled_by(hotel.stays.size, at => at).filter(at => {
    stay = hotel.stays[at]
    not stay.is_checked_in
      and (stay.group is none or hotel.rooms[stay.room].floor == hotel.rooms[room].floor)
      and not taken.any(span => span.overlaps(stay.span))
  })

  replace(edit hotel.stays[try rng.choice(movable)].room, room)
}

test "in a full hotel of 120 rooms, a plan that was hidden is never ruled out" {
  set_time_limit(120s)
  var final_answers = 0, hard_answers = 0
  for seed in 0..200 {
    var rng = random.new(seed)
    request = samples.request(1 + rng.below(3), 2, 5 + rng.below(3), rng.below(2) == 0)
    floor = Size(rng.below(10))
    var hotel = full_but_for(request, floor, 12, edit rng)

    // Taking these moves back would let the group in.
    var gaps = List.filled_by(request.room_count(), at => Size(floor * 12 + at)), hidden_moves = 0
    for _ in 0..1 + rng.below(5) {
      gaps.push(move_one_at_random(edit hotel, gaps, edit rng) else continue)
      hidden_moves += 1
    }

    match fit(hotel, request, 3_000_000) {
      :fits(found, is_fewest) => if is_fewest {
        expect moves_in(hotel, found) <= hidden_moves
        final_answers += 1
        hard_answers += Int(moves_in(hotel, found) == hidden_moves and hidden_moves >= 3)
      }
      :blocked | :short(_) => panic("the group was refused, with seed {seed}")
      :undecided => {}
      :over_cap(_, _, _) | :maybe_over_cap(_, _) => panic("there's no cap")
    }
  }

  expect final_answers >= 100 and hard_answers >= 5
}

// Marks the stays that have moved as one group, if they came from one floor and are on one now.
fn mark_moved_stays(before: Hotel, edit hotel: Hotel) {
  moved = plan.moved_stays(before, hotel).filter(at => hotel.stays[at].group is none)
  floors = moved.map(at => {
    (hotel.rooms[before.stays[at].room].floor, hotel.rooms[hotel.stays[at].room].floor)
  })

  if Set.of(floors).size != 1 { return }
  for at in moved { hotel.stays[at].group = hotel.groups.size }
  hotel.groups.push(Group { name: "Kano", is_one_floor: true })
}

test "in up to 200 rooms, a hidden plan of one or two moves is matched, for a group of any size" {
  set_time_limit(120s)
  var needed_two = 0
  for seed in 0..300 {
    var rng = random.new(seed)
    floor_size: Size = [2, 6, 20][rng.below(3)]
    is_one_floor = rng.below(2) == 0
    largest = [2, if is_one_floor { floor_size } else { 5 * floor_size }][rng.below(2)]
    request = samples.request(1 + rng.below(largest), 2, 5 + rng.below(3), is_one_floor)
    floor = Size(rng.below(6))
    solved = full_but_for(request, floor, floor_size, edit rng)

    var hotel = copy solved
    var gaps = List.filled_by(request.room_count(), at => Size(floor * floor_size + at))
    for _ in 0..2 {
      gaps.push(move_one_at_random(edit hotel, gaps, edit rng) else continue)
    }

    if rng.below(3) > 0 { mark_moved_stays(solved, edit hotel) }

    // This is a hundredth of the default effort.
    outcome = fit(hotel, request, 10_000_000)
    expect outcome is :fits(found, true)
      and moves_in(hotel, found) <= plan.moved_stays(solved, hotel).size
    needed_two += Int(outcome is :fits(found, _) and moves_in(hotel, found) == 2)
  }

  expect needed_two >= 50
}

test "in a crowded hotel, a group that fits with up to two moves gets the fewest" {
  set_time_limit(120s)
  has_types = each(false, true)
  for seed in 0..1000 {
    (hotel, request) = samples.larger_puzzle(seed, has_types)
    fewest = [0, 1, 2].first_where(moves => quick_model.can_fit_within(hotel, request, moves))
      else continue
    expect fit(hotel, request, 1_000_000) is :fits(found, true) and moves_in(hotel, found) == fewest
  }
}

test "plenty of empty rooms of another type don't keep the search from a final answer" {
  set_time_limit(120s)
  for seed in 0..300 {
    var (hotel, request) = samples.puzzle(seed, has_types: true)
    request.group.is_one_floor = false
    expected = model.fewest_moves(hotel, request)

    // The easy type comes first, and there are 10^11 ways to pick its rooms.
    room_type = hotel.room_types.size
    hotel.room_types.push(RoomType { name: "spare", key: "spare" })
    hotel.rooms.grow_by(40, Room { name: "", floor: 0, room_type })
    request.wants.insert(0, Want { room_type, count: 20 })

    expect_exact_answer(hotel, request, expected)
  }
}

fn capped(request: Request, cap: Int) -> Request { Request { ..request, max_moves: cap } }

test "a cap refuses just the groups that need more moves, and changes no other answer" {
  set_time_limit(120s)
  has_types = each(false, true)
  for seed in 0..300 {
    (hotel, request) = samples.puzzle(seed, has_types)
    fewest = model.fewest_moves(hotel, request)
    uncapped = fit(hotel, request, plenty)
    for cap in 0..(fewest else 0) + 3 {
      outcome = fit(hotel, capped(request, cap), plenty)
      if fewest is some(moves) and moves > cap {
        expect outcome == :over_cap(cap, moves, moves)
      } else {
        expect outcome == uncapped
      }
    }
  }
}

test "a search that's cut short keeps to the cap, and claims no more about it than it knows" {
  set_time_limit(120s)
  has_types = each(false, true)
  var misses = 0, ranges = 0
  for seed in 0..300 {
    (hotel, request) = samples.puzzle(seed, has_types)
    fewest = model.fewest_moves(hotel, request) else continue
    for power in 6..16 {
      uncapped = fit(hotel, request, 1 << power)
      for cap in max(fewest - 2, 0)..=fewest {
        outcome = fit(hotel, capped(request, cap), 1 << power)
        if uncapped is :fits(found, is_fewest) and moves_in(hotel, found) > cap {
          moves = moves_in(hotel, found)
          if outcome == :maybe_over_cap(cap, moves) {
            expect not is_fewest
            misses += Int(fewest <= cap)
          } else {
            :over_cap(_, least, _) = outcome else panic("the plan is over the cap")
            expect outcome == :over_cap(cap, least, moves) and cap < least <= fewest
            if is_fewest { expect least == moves }
            ranges += Int(least < moves)
          }
        } else {
          expect outcome == uncapped
        }
      }
    }
  }

  // Some groups did fit within the cap, though the plan that was found didn't.
  expect misses > 0
  expect ranges > 0
}
