import ./chart
import ./hotel { Hotel, Request, Span }
import ./plan
import ./proposals { Proposal }
import ./puzzles
import ./quick_model
import ./samples

// The search's share of the default effort.
const default_share = 250_000_000

// The moves of the plan that's found, which has to keep every rule.
fn fewest(hotel: Hotel, request: Request) -> Int? {
  board = Board(hotel, request)
  var budget = Budget(default_share)
  match find(board, Int.max_value(), edit budget) {
    :plan(placements) => {
      found = Proposal(board, placements)
      approved = plan.approve(hotel, request, found.rooms) else panic("the plan breaks a rule")
      if plan.moved_stays(hotel, approved.hotel).size != found.moves { panic("the count is wrong") }
      found.moves
    }
    :ruled_out => none
    :out_of_steps => panic("the steps ran out")
  }
}

type Kind = small | roomy | larger

test "a plan is found just if the model has one of up to two moves, and it's as short" {
  set_time_limit(120s)
  has_types = each(false, true)
  kind = each(Kind.all)
  var answers = Set<Int?>()
  for seed in 0..2000 {
    (hotel, request) = match kind {
      :small => puzzles.small(seed, has_types)
      :roomy => puzzles.roomy(seed, has_types)
      :larger => puzzles.larger(seed, has_types)
    }

    expected = [0, 1, 2].first_where(moves => quick_model.can_fit_within(hotel, request, moves))
    expect fewest(hotel, request) == expected
    _ = answers.add(expected)
  }

  expect answers.has(1) and answers.has(2) and answers.has(none)
}

test "a stay leaves its nearest room to another that has no choice" {
  short = "|      |   [Ali==]   |      |"
  long = "|      |   [Omar========]   |"
  (first, second) = each((short, long), (long, short))
  text = """
    room |10 May|11 May|12 May|13 May|
    floor 1
    101  {first}
    102  {second}
    103  |   [Huda#]   |      |      |
    104  |   [Sami#]   |   [Nur##]   |
    """
  expect fewest(chart.read(text).hotel, samples.request(2, 0, 2)) == 2
}

test "a default share is enough for 200 rooms in which every pair of stays nearly works" {
  set_time_limit(120s)

  // Any stay could go to any free room, but no two can share one.
  var hotel = samples.empty_chart([100, 100], 4).hotel
  for room in 0..134 {
    span = Span { arrival: 1, departure: 2 }
    hotel.stays.push(samples.nameless_stay(room, span))
  }

  expect fewest(hotel, samples.request(67, 0, 3)) is none
}
