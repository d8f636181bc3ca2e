// Decides whether a new group fits, and who has to move for it.
import ./board { Board }
import ./crowding { Need }
import ./hotel { Hotel, Request }
import ./plan { Plan }
import ./strategy

pub type Outcome =
  | fits(Plan, is_fewest: Bool)
  | short(nights: List<Need>)  // These nights have too few free rooms of these types.
  | blocked  // Each night has enough, but every way to join them up breaks a rule.
  | undecided  // The steps ran out first.
  | over_cap(cap: Int, least: Int, moves: Int)  // A plan has `moves`, and none has under `least`.
  | maybe_over_cap(cap: Int, moves: Int)  // The plan is over the cap, but may not be the shortest.

pub fn fit(hotel: Hotel, request: Request, steps: Int) -> Outcome {
  require request.today <= request.span.arrival, request.span.departure < hotel.dates.size
  claim if result is :fits(found, _) { plan.is_solution(hotel, request, found.hotel) }
  claim if result is :short(nights) {
    not nights.is_empty() and nights == crowding.short_nights(hotel, request)
  } else {
    crowding.short_nights(hotel, request).is_empty()
  }

  // Nobody is told to search harder for rooms that can never be cleared, whatever the limit.
  claim if result is :undecided { crowding.has_enough_open_rooms(hotel, request) }

  // No plan has more moves than the cap.
  claim if result is :fits(found, _) and request.max_moves is some(cap) {
    plan.move_count(hotel, found.hotel, hotel.stays.size) <= cap
  }

  // A plan is held back only for the cap that was given, and one with the moves that are quoted
  // exists.
  claim if result is :over_cap(cap, _, moves) | :maybe_over_cap(cap, moves) {
    request.max_moves == cap and moves > cap and any after: Hotel {
      plan.is_solution(hotel, request, after)
        and plan.move_count(hotel, after, hotel.stays.size) == moves
    }
  }

  nights = crowding.short_nights(hotel, request)
  if not nights.is_empty() { return :short(nights) }
  if crowding.lacks_open_rooms(hotel, request) { return :blocked }

  known = strategy.propose(Board(hotel, request), steps)
  rooms = known.best?.rooms else return if known.is_final { :blocked } else { :undecided }
  approved = plan.approve(hotel, request, rooms) else panic("the search broke one of the rules")
  moves = plan.moved_stays(hotel, approved.hotel).size
  if request.max_moves is some(cap) and moves > cap {
    if known.is_final { return :over_cap(cap, moves, moves) }

    // In a large hotel the search is seldom final, but counting can still rule out a low cap.
    least = crowding.least_moves(hotel, request) else panic("a plan has enough open rooms")
    return if least > cap { :over_cap(cap, least, moves) } else { :maybe_over_cap(cap, moves) }
  }

  :fits(approved, known.is_final)
}
