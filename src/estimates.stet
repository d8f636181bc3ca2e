// Guesses at how many others have to move to rehouse a bumped piece, from a snapshot of the board.
//
// A piece is supposed to take a room of its type that's free on its first night, and to bump the
// later stays there, which do the same in turn. This ignores that they compete for the same gaps.
import ./board { Board, Piece }

// The guess for a piece that has no such room, or only a very costly one.
const hopeless = 60

// A guess is one byte, so a step fills in several.
const guesses_per_step = 8

// `moves` is by type, first night, length and floor, with lengths up to the type's longest piece
// that starts on that night. One more floor, `any_floor`, has the best of them all.
pub type Estimates { moves: List<List<List<u8>>>, any_floor: Size, pub readonly steps_taken: Int }

pub fn Estimates.new(board: Board) -> Estimates {
  var longest: List<List<Size>> = List.filled(board.type_count, List.filled(board.nights, 0))
  for piece in board.pieces {
    if not piece.is_fixed {
      edit nights = longest[piece.room_type][piece.first]
      nights = max(nights, piece.nights())
    }
  }

  any_floor = board.floor_count
  moves = longest.map(by_night => {
    by_night.map(nights => List.filled(nights * (any_floor + 1), u8(hopeless)))
  })

  size = moves.sum(rows => rows.sum(row => row.size))
  steps_taken = size / guesses_per_step + board.room_count * board.nights
  var estimates = Estimates { moves, any_floor, steps_taken }

  // Each guess depends only on those for later nights.
  for first in reverse 0..board.nights {
    for room, room_type in board.type_by_room {
      if board.occupant(room, first) is none {
        estimates.note_gap(board, room, first, longest[room_type][first])
      }
    }
  }

  estimates
}

fn Estimates.note_gap(edit self, board: Board, room: Size, first: Size, longest: Size) {
  var total = 0
  for night in first..first + longest {
    @steps_taken += 1
    if board.occupant(room, night) is some(id) and board.pieces[id].first == night {
      if board.pieces[id].is_fixed { return }
      total += 1 + @moves_for(board, board.pieces[id])
    }

    if total >= hopeless { return }
    for floor in [board.floor_by_room[room], @any_floor] {
      at = @position(night + 1 - first, floor)
      edit guess = @moves[board.type_by_room[room]][first][at]
      guess = min(guess, u8(total))
    }
  }
}

// The piece mustn't have been fixed when the snapshot was taken.
pub fn Estimates.moves_for(self, board: Board, piece: Piece) -> Int {
  at = @position(piece.nights(), board.required_floor(piece) else @any_floor)
  @moves[piece.room_type][piece.first][at]
}

fn Estimates.position(self, nights: Size, floor: Size) -> Size {
  (nights - 1) * (@any_floor + 1) + floor
}
