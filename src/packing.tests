import ./crowding
import ./plan
import ./proposals { Proposal }
import ./puzzles
import ./quick_model

test "everyone is housed just if the model can house them, and no rule is broken" {
  set_time_limit(120s)
  has_types = each(false, true)
  is_larger = each(false, true)
  var searched_refusals = 0, undecided = 0
  for seed in 0..500 {
    (hotel, request) = if is_larger {
      puzzles.larger(seed, has_types)
    } else {
      puzzles.small(seed, has_types)
    }

    board = Board(hotel, request)
    var budget = Budget(10_000_000)
    match pack(board, edit budget) {
      :plan(placements) => {
        proposal = Proposal(board, placements)
        expect plan.approve(hotel, request, proposal.rooms) is not none

        var rearranged = copy board
        rearranged.rearrange(placements, edit budget)
        expect Proposal(rearranged) == proposal
      }
      :ruled_out => {
        expect not quick_model.can_fit(hotel, request)
        searched_refusals += Int(not crowding.lacks_open_rooms(hotel, request))
      }
      :out_of_steps => undecided += 1
    }
  }

  // The larger hotels are full of marked groups, which can defeat a sweep.
  expect searched_refusals >= 10 and undecided <= if is_larger { 5 } else { 0 }
}
