// What the search may do next, and which of it looks best.
//
// The choices that are offered leave out no plan: every way to finish the board agrees with one of
// them. The scores only decide what's tried first.
import ./board { Board, Choice, Piece }

// Lower is better, and the earlier fields count first.
pub data Score {
  overload: Int,  // The room-nights that other parties would have to give up.
  trouble: Int,   // A guess at the moves that the choice leads to.
  distance: Int,  // How far it is from where the piece or the party would like to be.
}

pub Score is Ordered

// `moves` is what the board's count would be after the choice.
pub data Offer { choice: Choice, moves: Int, score: Score }

// The steps that a search has left. A step is about the work of looking at one room on one night.
pub data Budget { steps: Int }

const steps_per_room = 8

fn Budget.spend(edit self, rooms: Size, nights: Int) { @steps -= rooms * (nights + steps_per_room) }

// The answers to the board's most pressing question, or none if the board is finished.
pub fn next(board: Board, edit budget: Budget) -> List<Offer>? {
  if board.find_overload() is some((floor, night)) {
    return relief(board, floor, night, edit budget)
  }

  budget.spend(board.waiting.size, 0)
  id = try board.waiting.min_by(id => (board.pieces[id].first, -board.pieces[id].end, id))
  if board.pieces[id].party is some(party) and not board.parties[party].is_fixed {
    return floors_for(board, party, edit budget)
  }

  rooms_for(board, id, edit budget)
}

// The ways to send a party away from a floor that's overloaded on some night.
fn relief(board: Board, floor: Size, night: Size, edit budget: Budget) -> List<Offer> {
  budget.spend(board.floor_rooms.size, board.nights)
  budget.spend(1, board.parties.size)
  var offers = List<Offer>()
  for id, party in board.parties {
    if party.is_fixed or party.floor != floor { continue }
    if party.members.any(member => board.pieces[member].first <= night < board.pieces[member].end) {
      offers.append(
        floors_for(board, id, edit budget).filter(offer => offer.choice != :floor(id, floor))
      )
    }
  }

  offers
}

pub fn floors_for(board: Board, id: Size, edit budget: Budget) -> List<Offer> {
  party = board.parties[id]
  members = party.members.map(member => board.pieces[member])
  at_home = members.count(piece => piece.is_at_home())
  var needs = List.filled(board.nights, 0)
  for piece in members {
    for night in piece.first..piece.end { needs[night] += 1 }
  }

  longest = members.max_by(piece => piece.end - piece.first) else panic("a party has members")
  budget.spend(board.floor_rooms.size, board.nights)
  budget.spend(board.room_floors.size + members.size, longest.end - longest.first)

  List.filled_by(board.floor_rooms.size, floor => {
    choice = Choice.floor(id, floor)
    if party.floor == floor {
      return Offer {
        choice,
        moves: board.moves,
        score: Score { overload: 0, trouble: 0, distance: 0 },
      }
    }

    score = Score {
      overload: added_overload(board, needs, party.floor, floor),
      trouble: at_home + fewest_bumps(board, floor, longest, members.size),
      distance: ((party.floor else 0) - floor).abs(),
    }

    Offer { choice, moves: board.moves + at_home, score }
  })
}

// How the overload changes if a party that needs so many rooms each night changes floors.
fn added_overload(board: Board, needs: [Int], left: Size?, entered: Size) -> Int {
  var total = 0
  for night, need in needs {
    total += max(need - max(board.spare_rooms(entered, night), 0), 0)
    if left is some(floor) { total -= min(need, max(-board.spare_rooms(floor, night), 0)) }
  }

  total
}

// The pieces in the way of `count` pieces like this one, in the floor's emptiest rooms.
fn fewest_bumps(board: Board, floor: Size, piece: Piece, count: Size) -> Int {
  bumps =
    board.floor_rooms[floor].map(room => obstacles(board, piece, room)?.count else board.nights)
  bumps.sorted().first_items(count).sum()
}

fn rooms_for(board: Board, id: Size, edit budget: Budget) -> List<Offer> {
  piece = board.pieces[id]
  wished = wished_room(board, id)
  var offers = List<Offer>()
  for floor, rooms in board.floor_rooms {
    if piece.party is some(party) and board.parties[party].floor != floor { continue }
    budget.spend(rooms.size, piece.end - piece.first)

    var overload = 0
    if piece.party is none {
      for night in piece.first..piece.end { overload += Int(board.spare_rooms(floor, night) <= 0) }
    }

    for room in rooms {
      found = obstacles(board, piece, room) else continue
      moves = board.moves + found.at_home - Int(piece.home == room)
      score = Score { overload, trouble: found.count, distance: distance(board, wished, room) }
      offers.push(Offer { choice: :room(id, room), moves, score })
    }
  }

  offers
}

// A guest would like to be near the room that was booked, and a newcomer near the one before.
fn wished_room(board: Board, id: Size) -> Size? {
  if board.pieces[id].home is some(home) { return home }
  previous = try board.pieces.get(id - 1)
  if previous.home is none { previous.room } else { none }
}

// Any room on the same floor is nearer than one on another.
fn distance(board: Board, wished: Size?, room: Size) -> Int {
  other = wished else return 0
  is_same_floor = board.room_floors[other] == board.room_floors[room]
  (other - room).abs() + if is_same_floor { 0 } else { board.room_floors.size }
}

data Obstacles { count: Int = 0, at_home: Int = 0 }

// What a piece would bump out of a room, or none if something fixed is in the way.
fn obstacles(board: Board, piece: Piece, room: Size) -> Obstacles? {
  var found = Obstacles {}, night = piece.first
  while night < piece.end {
    if board.occupant(room, night) is some(id) {
      other = board.pieces[id]
      if other.is_fixed { return none }
      found.count += 1
      found.at_home += Int(other.is_at_home())
      night = other.end
    } else {
      night += 1
    }
  }

  found
}
