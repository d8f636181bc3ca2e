// What the searches hand back. Nothing is trusted until plan.stet has approved it.
import ./board { Board, Placement }

// An exact search's answer. A plan places at least the newcomers and the stays that move.
pub type Answer = plan(List<Placement>) | ruled_out | out_of_steps

// A room for each piece, and how many pieces that takes from their homes.
pub type Proposal { pub readonly rooms: List<Size>, pub readonly moves: Int }

// Each piece is in the room that it has on the board, unless it's among the placements.
pub fn Proposal.new(board: Board, placements: [Placement] = []) -> Proposal {
  var rooms = board.pieces.map(piece => piece.room), moves = board.moves
  for placement in placements {
    if board.pieces[placement.piece].home is some(home) {
      moves += Int(rooms[placement.piece] == home) - Int(placement.room == home)
    }

    rooms[placement.piece] = placement.room
  }

  Proposal { rooms: rooms.map(room => room else panic("nobody waits in a plan")), moves }
}
