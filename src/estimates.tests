import ./chart
import ./samples

test "a guess counts the chain of stays that would be bumped" {
  example = Board(chart.read(samples.season).hotel, samples.request(1, 2, 7))
  estimates = Estimates(example)
  newcomer = example.any_newcomer()
  expect estimates.moves_for(example, Piece { ..newcomer, end: 5 }) == 0
  expect estimates.moves_for(example, newcomer) == 1
  expect estimates.moves_for(example, Piece { ..newcomer, first: 1, end: 2 }) == hopeless
}
