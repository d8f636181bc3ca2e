import ./chart
import ./samples

// Pieces 1 and 3 are the one-floor party Kano, 6 is Idris, and 10 and 11 are the new party.
fn example() -> Board {
  Board(chart.read(samples.season).hotel, samples.request(2, 3, 6, true))
}

fn Board.make(edit self, choice: Choice) {
  var budget = Budget(0)
  @choose(choice, edit budget)
}

test "at first only the newcomers wait" {
  expect example().waiting == [10, 11] and example().moves == 0
}

test "taking a room bumps whoever is in the way" {
  var board = example()
  board.make(:floor(2, 1))
  board.make(:room(10, 3))
  expect board.waiting == [11, 6] and board.moves == 1
  expect board.occupant(3, 5) == 10 and board.pieces[10].is_fixed
}

test "a floor is overloaded until a party leaves it, with all of its members" {
  var board = example()
  board.make(:floor(2, 0))
  expect board.find_overload() == Overload { room_type: 0, floor: 0, night: 4 }
  board.make(:floor(0, 1))
  expect board.find_overload() is none
  expect board.waiting == [10, 11, 1, 3] and board.moves == 2
}

test "undoing restores everything" {
  var board = example()
  start = board.checkpoint()
  board.make(:floor(2, 0))
  board.make(:floor(0, 1))
  board.make(:room(1, 3))
  board.make(:room(6, 0))
  board.undo_to(start)
  expect board == example()
}
