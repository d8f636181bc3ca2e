import random
import ./hotel { Room, RoomType, Stay, Want }
import ./model
import ./puzzles
import ./quick_model
import ./samples

const plenty = 100_000_000

fn moves_in(before: Hotel, found: Plan) -> Int {
  var moves = 0
  for at, stay in before.stays { moves += Int(found.hotel.stays[at].room != stay.room) }
  moves
}

// With plenty of steps, the search has to be sure of the model's fewest moves, or of its refusal.
fn expect_exact_answer(hotel: Hotel, request: Request, fewest: Int?) {
  outcome = fit(hotel, request, plenty)
  if fewest is some(moves) {
    expect outcome is :fits(found, true) and moves_in(hotel, found) == moves
  } else {
    expect outcome is :blocked
  }
}

test "small hotels get the same answers as from trying everything" {
  set_time_limit(120s)
  has_types = each(false, true)
  var answers = Set<Int?>()
  for seed in 0..1500 {
    (hotel, request) = puzzles.small(seed, has_types)
    expected = model.fewest_moves(hotel, request)
    expect_exact_answer(hotel, request, expected)

    least = crowding.least_moves(hotel, request)
    expect (least is none) == crowding.lacks_open_rooms(hotel, request)
    if expected is some(moves) {
      expect least is some(counted) and counted <= moves and (counted == 0) == (moves == 0)
    }

    // The models for larger hotels are held to the same answers.
    expect quick_model.can_fit(hotel, request) == (expected is not none)
    if expected is some(moves) {
      expect quick_model.can_fit_within(hotel, request, moves)
      expect not quick_model.can_fit_within(hotel, request, moves - 1)
    }

    _ = answers.add(expected)
  }

  // The puzzles range from trivial to tangled to impossible.
  expect answers.has(0) and answers.has(7) and answers.has(none)
}

test "just the bars that continue a stay which can't move lose the right to move" {
  set_time_limit(120s)
  var changed = 0
  for seed in 0..1000 {
    var rng = random.new(seed)
    (plain, request) = puzzles.small(seed, has_types: false)
    hotel = puzzles.with_extensions(plain, edit rng)
    expected = model.fewest_moves(hotel, request)
    expect_exact_answer(hotel, request, expected)

    nameless = Hotel { ..hotel, stays: hotel.stays.map(stay => Stay { ..stay, name: "" }) }
    changed += Int(expected != model.fewest_moves(nameless, request))
  }

  expect changed >= 10
}

test "a search that's cut short claims no more than it knows" {
  set_time_limit(120s)
  has_types = each(false, true)
  var undecided = 0
  for seed in 0..300 {
    (hotel, request) = puzzles.small(seed, has_types)
    expected = model.fewest_moves(hotel, request)
    for power in 0..18 {
      match fit(hotel, request, 1 << power) {
        :fits(found, is_fewest) => if is_fewest { expect expected == moves_in(hotel, found) }
        :blocked | :short(_) => { expect expected is none }
        :undecided => undecided += 1
        :over_cap(_, _, _) | :maybe_over_cap(_, _) => panic("there's no cap")
      }
    }
  }

  expect undecided > 0
}

test "with only past arrivals in the way, a group can take the very last free room" {
  (hotel, request) = puzzles.fragmented(each(0..10))
  expect fit(hotel, request, 5_000_000) is :fits(_, _)
}

test "nobody is moved out of a room that ends up free for them" {
  (hotel, request) = puzzles.fragmented(each(0..10))
  :fits(found, _) = fit(hotel, request, 5_000_000) else panic("it should fit")
  for at, stay in hotel.stays {
    if found.hotel.stays[at].room == stay.room { continue }
    expect found.hotel.stays.any(
      other => other.room == stay.room and other.span.overlaps(stay.span)
    )
  }
}

test "a large group that needs no moves is placed in few steps" {
  hotel = samples.empty_chart([90, 90, 90], 22).hotel
  expect fit(hotel, samples.request(270, 1, 3), 1_000_000) is :fits(_, true)
}

test "in larger hotels too, a refusal is right and no plan beats the fewest possible" {
  set_time_limit(120s)
  has_types = each(false, true)
  var searched_refusals = 0, most_moves = 0
  for seed in 0..2000 {
    (hotel, request) = puzzles.larger(seed, has_types)
    match fit(hotel, request, 200_000) {
      :fits(found, is_fewest) => if is_fewest {
        moves = moves_in(hotel, found)
        expect not quick_model.can_fit_within(hotel, request, moves - 1)
        expect crowding.least_moves(hotel, request) is some(least) and least <= moves
        most_moves = max(most_moves, moves)
      }
      :blocked | :short(_) => {
        expect not quick_model.can_fit(hotel, request)
        searched_refusals += Int(not crowding.lacks_open_rooms(hotel, request))
      }
      :undecided => {}
      :over_cap(_, _, _) | :maybe_over_cap(_, _) => panic("there's no cap")
    }
  }

  expect searched_refusals >= 50 and most_moves >= 8
}

test "in a busy hotel of 12 or 16 rooms, every request is decided, and rightly" {
  set_time_limit(480s)
  var searched_refusals = 0
  for seed in 0..1000 {
    (hotel, request) = puzzles.busy(seed)

    // A twentieth of the default effort is enough, and most plans take far less.
    if fit(hotel, request, 100_000) is :fits(_, _) { continue }
    outcome = fit(hotel, request, 50_000_000)
    if outcome is :fits(_, _) { continue }
    expect outcome is :blocked
    expect not quick_model.can_fit(hotel, request)
    searched_refusals += Int(not crowding.lacks_open_rooms(hotel, request))
  }

  expect searched_refusals >= 30
}

test "a small puzzle has the same answer when it's scattered over 1,000 rooms" {
  set_time_limit(120s)
  for seed in 0..200 {
    var rng = random.new(seed)
    (small, request) = puzzles.small(seed, has_types: false)
    hotel = puzzles.among_closed_rooms(small, edit rng)
    expect_exact_answer(hotel, request, model.fewest_moves(small, request))
  }
}

test "in a full hotel of 120 rooms, a plan that was hidden is never ruled out" {
  set_time_limit(120s)
  var final_answers = 0, hard_answers = 0
  for seed in 0..200 {
    (hotel, request, hidden_moves) = puzzles.with_hidden_plan(seed)
    match fit(hotel, request, 3_000_000) {
      :fits(found, is_fewest) => if is_fewest {
        expect moves_in(hotel, found) <= hidden_moves
        final_answers += 1
        hard_answers += Int(moves_in(hotel, found) == hidden_moves and hidden_moves >= 3)
      }
      :blocked | :short(_) => panic("the group was refused, with seed {seed}")
      :undecided => {}
      :over_cap(_, _, _) | :maybe_over_cap(_, _) => panic("there's no cap")
    }
  }

  expect final_answers >= 100 and hard_answers >= 5
}

test "in up to 200 rooms, a hidden plan of one or two moves is matched, for a group of any size" {
  set_time_limit(120s)
  var needed_two = 0
  for seed in 0..300 {
    (hotel, request, hidden_moves) = puzzles.with_short_hidden_plan(seed)

    // This is a hundredth of the default effort.
    outcome = fit(hotel, request, 10_000_000)
    expect outcome is :fits(found, true) and moves_in(hotel, found) <= hidden_moves
    needed_two += Int(outcome is :fits(found, _) and moves_in(hotel, found) == 2)
  }

  expect needed_two >= 50
}

test "in a crowded hotel, a group that fits with up to two moves gets the fewest" {
  set_time_limit(120s)
  has_types = each(false, true)
  for seed in 0..1000 {
    (hotel, request) = puzzles.larger(seed, has_types)
    fewest = [0, 1, 2].first_where(moves => quick_model.can_fit_within(hotel, request, moves))
      else continue
    expect fit(hotel, request, 1_000_000) is :fits(found, true) and moves_in(hotel, found) == fewest
  }
}

test "plenty of empty rooms of another type don't keep the search from a final answer" {
  set_time_limit(120s)
  for seed in 0..300 {
    var (hotel, request) = puzzles.small(seed, has_types: true)
    request.group.is_one_floor = false
    expected = model.fewest_moves(hotel, request)

    // The easy type comes first, and there are 10^11 ways to pick its rooms.
    room_type = hotel.room_types.size
    hotel.room_types.push(RoomType { name: "spare", key: "spare" })
    hotel.rooms.grow_by(40, Room { name: "", floor: 0, room_type })
    request.wants.insert(0, Want { room_type, count: 20 })

    expect_exact_answer(hotel, request, expected)
  }
}

fn capped(request: Request, cap: Int) -> Request { Request { ..request, max_moves: cap } }

test "a cap refuses just the groups that need more moves, and changes no other answer" {
  set_time_limit(120s)
  has_types = each(false, true)
  for seed in 0..300 {
    (hotel, request) = puzzles.small(seed, has_types)
    fewest = model.fewest_moves(hotel, request)
    uncapped = fit(hotel, request, plenty)
    for cap in 0..(fewest else 0) + 3 {
      outcome = fit(hotel, capped(request, cap), plenty)
      if fewest is some(moves) and moves > cap {
        expect outcome == :over_cap(cap, moves, moves)
      } else {
        expect outcome == uncapped
      }
    }
  }
}

test "a search that's cut short keeps to the cap, and claims no more about it than it knows" {
  set_time_limit(120s)
  has_types = each(false, true)
  var misses = 0, ranges = 0
  for seed in 0..300 {
    (hotel, request) = puzzles.small(seed, has_types)
    fewest = model.fewest_moves(hotel, request) else continue
    for power in 6..16 {
      uncapped = fit(hotel, request, 1 << power)
      for cap in max(fewest - 2, 0)..=fewest {
        outcome = fit(hotel, capped(request, cap), 1 << power)
        if uncapped is :fits(found, is_fewest) and moves_in(hotel, found) > cap {
          moves = moves_in(hotel, found)
          if outcome == :maybe_over_cap(cap, moves) {
            expect not is_fewest
            misses += Int(fewest <= cap)
          } else {
            :over_cap(_, least, _) = outcome else panic("the plan is over the cap")
            expect outcome == :over_cap(cap, least, moves) and cap < least <= fewest
            if is_fewest { expect least == moves }
            ranges += Int(least < moves)
          }
        } else {
          expect outcome == uncapped
        }
      }
    }
  }

  // Some groups did fit within the cap, though the plan that was found didn't.
  expect misses > 0
  expect ranges > 0
}
