// What the search may do next, and which of it looks best.
//
// The choices that are offered leave out no plan: every way to finish the board agrees with one of
// them. The scores only decide what's tried first.
import ./board { Board, Choice, Overload, Piece }
import ./budget { Budget }
import ./estimates { Estimates }

// Lower is better, and the earlier fields count first.
pub data Score {
  overload: Int,           // The room-nights that other parties would have to give up.
  is_risky: Bool = false,  // Only a cautious pass sets this. See Guide.
  trouble: Int,            // A guess at the moves that the choice leads to.
  distance: Int,           // How far it is from where the piece or the party would like to be.
}

pub Score is Ordered

// `moves` is what the board's count would be after the choice.
pub data Offer { choice: Choice, moves: Int, score: Score }

pub type Goal = no_overload | nobody_waiting

// A cautious pass prefers rooms that are free on a piece's first night, so it only bumps later
// arrivals. If no night is short, it can't get stuck, unless a party or a held future stay is in
// the way.
pub data Guide { goal: Goal, estimates: read Estimates, is_cautious: Bool }

// The answers to the board's most pressing question, or none if it has reached the goal. Rooms that
// would take the moves to `bound` are left out.
pub fn next(board: Board, guide: Guide, bound: Int, edit budget: Budget) -> List<Offer>? {
  if board.find_overload() is some(overload) { return relief(board, overload, edit budget) }

  if guide.goal is :no_overload { return none }
  budget.spend(:scan(board.waiting.size, 0))
  id = try board.waiting.min_by(id => {
    piece = board.pieces[id]
    (board.is_unbegun(piece), piece.first, -piece.end, id)
  })

  if board.pieces[id].party is some(party) and not board.parties[party].is_fixed {
    return floors_for(board, party, edit budget)
  }

  chosen = if board.is_unbegun(board.pieces[id]) {
    hardest_newcomer(board, edit budget)
  } else {
    id
  }

  rooms_for(board, guide, chosen, bound, edit budget)
}

// A mix is housed one type at a time, with the hardest first. Otherwise a dead end in one type
// would be met again for every way to pick the rooms of an easy one.
fn hardest_newcomer(board: Board, edit budget: Budget) -> Size {
  by_type = board.waiting.sorted().group_by(id => board.pieces[id].room_type).values()
  if by_type.size == 1 { return by_type[0][0] }

  ranked = by_type.map(ids => (ease(board, board.pieces[ids[0]], ids.size, edit budget), ids[0]))
  (ranked.min() else panic("somebody is waiting")).1
}

// Whether `count` pieces like this one have free rooms to go to, and how many more could be
// cleared.
fn ease(board: Board, piece: Piece, count: Size, edit budget: Budget) -> (Bool, Int) {
  var free = 0, open = 0
  for floor, rooms in board.rooms[piece.room_type] {
    if board.required_floor(piece) is some(required) and floor != required { continue }
    budget.spend(:scan(rooms.size, piece.nights()))
    for room in rooms {
      var bumps = 0
      if not each_obstacle(board, piece, room, _ => { bumps += 1 }) { continue }
      open += 1
      free += Int(bumps == 0)
    }
  }

  (free >= count, open - count)
}

// The ways to send a party away from a floor that's overloaded on some night.
fn relief(board: Board, overload: Overload, edit budget: Budget) -> List<Offer> {
  budget.spend(:scan(board.floor_count, board.nights))
  budget.spend(:scan(1, board.parties.size))
  var offers = List<Offer>()
  for id, party in board.parties {
    if party.is_fixed or party.floor != overload.floor { continue }
    budget.spend(:upkeep(party.members.size))
    if party.members.any(member => adds_to(overload, board.pieces[member])) {
      staying = Choice.floor(id, overload.floor)
      offers.append(floors_for(board, id, edit budget).filter(offer => offer.choice != staying))
    }
  }

  offers
}

fn adds_to(overload: Overload, piece: Piece) -> Bool {
  piece.room_type == overload.room_type and piece.first <= overload.night < piece.end
}

// A party's pieces of one type. `needs` is how many rooms they take each night.
data Share { room_type: Size, count: Size, longest: Piece, needs: List<Int> }

fn share_of(board: Board, pieces: [Piece], edit budget: Budget) -> Share {
  var needs = List.filled(board.nights, 0)
  for piece in pieces {
    for night in piece.first..piece.end { needs[night] += 1 }
  }

  longest = pieces.max_by(piece => piece.nights()) else panic("a share has pieces")
  rooms_of_type = board.rooms[longest.room_type].sum(rooms => rooms.size)
  budget.spend(:scan(board.floor_count, board.nights))
  budget.spend(:scan(rooms_of_type + pieces.size, longest.nights()))
  Share { room_type: longest.room_type, count: pieces.size, longest, needs }
}

pub fn floors_for(board: Board, id: Size, edit budget: Budget) -> List<Offer> {
  party = board.parties[id]
  members = party.members.map(member => board.pieces[member])
  at_home = members.count(piece => piece.is_at_home())
  var shares = List<Share>()
  for _, pieces in members.group_by(piece => piece.room_type) {
    shares.push(share_of(board, pieces, edit budget))
  }

  List.filled_by(board.floor_count, floor => {
    choice = Choice.floor(id, floor)
    if party.floor == floor {
      return Offer {
        choice,
        moves: board.moves,
        score: Score { overload: 0, trouble: 0, distance: 0 },
      }
    }

    score = Score {
      overload: shares.sum(share => added_overload(board, share, party.floor, floor)),
      trouble: at_home
        + shares.sum(share => fewest_bumps(board, floor, share.longest, share.count)),
      distance: ((party.floor else 0) - floor).abs(),
    }

    Offer { choice, moves: board.moves + at_home, score }
  })
}

// How the overload changes if this share of a party changes floors.
fn added_overload(board: Board, share: Share, left: Size?, entered: Size) -> Int {
  var total = 0
  for night, need in share.needs {
    total += max(need - max(board.spare_rooms(share.room_type, entered, night), 0), 0)
    if left is some(floor) {
      total -= min(need, max(-board.spare_rooms(share.room_type, floor, night), 0))
    }
  }

  total
}

// The pieces in the way of `count` pieces like this one, in the floor's emptiest rooms.
fn fewest_bumps(board: Board, floor: Size, piece: Piece, count: Size) -> Int {
  bumps = board.rooms[piece.room_type][floor].map(room => {
    var found = 0
    is_open = each_obstacle(board, piece, room, _ => { found += 1 })
    if is_open { found } else { board.nights }
  })

  bumps.sorted().first_items(count).sum()
}

fn rooms_for(board: Board, guide: Guide, id: Size, bound: Int, edit budget: Budget) -> List<Offer> {
  piece = board.pieces[id]
  wished = wished_room(board, id)
  var offers = List<Offer>()
  for floor, rooms in board.rooms[piece.room_type] {
    if rooms.is_empty() { continue }
    if board.required_floor(piece) is some(required) and floor != required { continue }
    budget.spend(:scan(rooms.size, piece.nights()))

    var overload = 0
    if piece.party is none {
      for night in piece.first..piece.end {
        overload += Int(board.spare_rooms(piece.room_type, floor, night) <= 0)
      }
    }

    for room in rooms {
      if has_moved_twin(board, piece, room) { continue }

      var moves = board.moves - Int(piece.home == room), trouble = 0
      is_open = each_obstacle(board, piece, room, bumped => {
        moves += Int(bumped.is_at_home())
        trouble += trouble_of_bumping(piece, bumped, guide.estimates.moves_for(board, bumped))
      })

      if not is_open or moves >= bound { continue }

      is_risky = guide.is_cautious and board.occupant(room, piece.first) is not none
      score = Score { overload, is_risky, trouble, distance: distance(board, wished, room) }
      offers.push(Offer { choice: :room(id, room), moves, score })
    }
  }

  offers
}

// Bumping an identical piece that's also a stranger to the room would only ask the same question
// again. No plan is lost: when all rooms are searched at once, such a piece is fixed anyway.
fn has_moved_twin(board: Board, piece: Piece, room: Size) -> Bool {
  id = board.occupant(room, piece.first) else return false
  other = board.pieces[id]
  other.first == piece.first
    and other.end == piece.end
    and other.party == piece.party
    and other.home != room
    and piece.home != room
}

// In tenths of a move, with weights that were tuned on generated charts. A chain of bumps ends
// soonest if each bumped piece is free to change floors, and lies within the nights of the last.
fn trouble_of_bumping(piece: Piece, bumped: Piece, further_moves: Int) -> Int {
  overhang = max(bumped.end - piece.end, 0) + max(piece.first - bumped.first, 0)
  gains_nothing = bumped.first <= piece.first and piece.end <= bumped.end
  10 * (1 + further_moves + Int(bumped.party is not none))
    + bumped.nights()
    + 5 * overhang
    + 50 * Int(gains_nothing)
}

// A guest would like to be near the room that was booked, and a newcomer near the one before.
fn wished_room(board: Board, id: Size) -> Size? {
  if board.pieces[id].home is some(home) { return home }
  previous = try board.pieces.get(id - 1)
  if previous.home is none { previous.room } else { none }
}

// Any room on the same floor is nearer than one on another.
pub fn distance(board: Board, wished: Size?, room: Size) -> Int {
  other = wished else return 0
  is_same_floor = board.floor_by_room[other] == board.floor_by_room[room]
  (other - room).abs() + if is_same_floor { 0 } else { board.room_count }
}

// Visits what a piece would bump out of a room. Returns false if something fixed is in the way.
fn each_obstacle(board: Board, piece: Piece, room: Size, visit: fn(Piece)) -> Bool {
  var night = piece.first
  while night < piece.end {
    if board.occupant(room, night) is some(id) {
      if board.pieces[id].is_fixed { return false }
      visit(board.pieces[id])
      night = board.pieces[id].end
    } else {
      night += 1
    }
  }

  true
}
