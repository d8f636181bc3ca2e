// Decides whether a new group fits, and who has to move for it.
import ./board { Board }
import ./choices { Budget }
import ./crowding
import ./explore
import ./hotel { Hotel, Request }
import ./plan { Plan }

pub type Outcome =
  | fits(Plan, is_fewest: Bool)
  | short(nights: List<Int>)  // These nights have too few free rooms.
  | blocked                   // Each night has enough, but every way to join them up breaks a rule.
  | undecided                 // The steps ran out first.

pub fn fit(hotel: Hotel, request: Request, steps: Int) -> Outcome {
  require request.today <= request.span.arrival, request.span.departure < hotel.dates.size
  claim if result is :fits(found, _) { plan.is_faithful(hotel, request, found.hotel) }
  claim if result is :short(nights) {
    not nights.is_empty() and nights == crowding.short_nights(hotel, request)
  }

  nights = crowding.short_nights(hotel, request)
  if not nights.is_empty() { return :short(nights) }

  proposal = propose(Board(hotel, request), steps)
  rooms = proposal.rooms else return if proposal.is_final { :blocked } else { :undecided }
  approved = plan.approve(hotel, request, rooms) else panic("the search broke one of the rules")
  :fits(approved, proposal.is_final)
}

// A room for each piece. It's final if more steps couldn't have found anything better.
data Proposal { rooms: List<Size>? = none, is_final: Bool = false }

fn propose(take board: Board, steps: Int) -> Proposal {
  var budget = Budget { steps }
  findings = explore.explore(edit board, Int.max_value(), edit budget)
  best = findings.best else return Proposal { is_final: findings.is_complete }
  for choice in best { board.choose(choice) }
  rooms = board.pieces.map(piece => piece.room else panic("nobody waits on a finished board"))
  Proposal { rooms, is_final: findings.is_complete }
}
