import ./board { Board, Placement }
import ./chart
import ./samples

// The README's example: Idris and one of Kano's rooms move, and Java takes 201 and 203.
fn two_moves() -> Proposal {
  example = Board(chart.read(samples.season).hotel, samples.request(2, 3, 7, true))
  rooms: List<(Size, Size)> = [(6, 1), (3, 2), (10, 3), (11, 5)]
  Proposal(example, rooms.map(((piece, room)) => Placement { piece, room }))
}

test "a plan is final once every shorter one is ruled out" {
  var known = Knowledge()
  known.add_good_plan(two_moves())
  known.rule_out_below(1)
  expect known.bound() == 2 and known.has_good_plan and not known.is_final
  known.rule_out_below(2)
  expect known.is_final
}

test "a refusal is final only if plans of every length are ruled out" {
  var known = Knowledge()
  known.rule_out_below(1000)
  expect not known.is_final
  known.rule_out_below(known.bound())
  expect known.is_final and known.best is none
}

test "what was ruled out earlier makes a rough plan final, once another search has ended" {
  var known = Knowledge()
  known.rule_out_below(2)
  known.add_rough_plan(two_moves())
  expect not known.is_final and not known.has_good_plan
  known.rule_out_below(0)
  expect known.is_final
}
