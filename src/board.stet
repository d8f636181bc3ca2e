// The chart as the search works on it: stays are pieces that can be put down, bumped and taken
// back.
//
// A choice puts a piece in a room or a one-floor group on a floor, and fixes it there. Whatever was
// in the way is bumped off the board, and waits for a choice of its own. A piece only ever takes a
// room of its own type, so each type has its own loads.
import ./budget { Budget }
import ./hotel { Hotel, Request }
import ./safety

// What a party's change of floors costs, as measured.
const steps_per_member = 16
const steps_per_member_night = 6

// It takes the nights `first..end`. A newcomer has no home, and only a one-floor group is a
// `party`.
pub data Piece {
  first: Size,
  end: Size,
  room_type: Size,
  home: Size?,
  party: Size?,
  room: Size? = none,
  is_fixed: Bool = false,
}

pub fn Piece.nights(self) -> Size { @end - @first }

pub fn Piece.overlaps(self, other: Piece) -> Bool { @first < other.end and other.first < @end }

pub fn Piece.is_at_home(self) -> Bool { @home is not none and @room == @home }

pub data Party { members: List<Size> = [], floor: Size? = none, is_fixed: Bool = false }

// Some party has to take its pieces of this type off this floor.
pub data Overload { room_type: Size, floor: Size, night: Size }

pub type Choice = room(piece: Size, room: Size) | floor(party: Size, floor: Size)

pub data Placement { piece: Size, room: Size }

type Change =
  | room(piece: Size, previous: Size?)
  | floor(party: Size, previous: Size?)
  | fixed_piece(Size)
  | fixed_party(Size)

pub type Board {
  pub readonly nights: Size,
  pub readonly room_count: Size,
  pub readonly floor_count: Size,
  pub readonly type_count: Size,  // A hotel without types has one.
  pub readonly floor_by_room: List<Size>,
  pub readonly type_by_room: List<Size>,
  pub readonly rooms: List<List<List<Size>>>,  // By type and floor.
  pub readonly pieces: List<Piece> = [],       // The hotel's stays, and then the newcomers.
  pub readonly parties: List<Party>,           // The hotel's groups, and then the new one.
  pub readonly waiting: List<Size> = [],
  pub readonly moves: Int = 0,   // How many pieces are away from home, including those that wait.
  first_newcomers: List<Size?>,  // By type, if the new group wants several.
  occupants: List<Size?>,        // By room and night.
  // By type, floor and night, the pieces that are fixed there or tied there by a party.
  loads: List<Int>,
  overloads: List<Int>,  // By how much each type's loads exceed its floors' rooms, in all.
  history: List<Change> = [],
}

pub fn Board.new(hotel: Hotel, request: Request) -> Board {
  nights = hotel.dates.size
  type_count = if hotel.has_types() { hotel.room_types.size } else { 1 }
  var rooms = List.filled(type_count, List.filled(hotel.floors.size, List<Size>()))
  for at, room in hotel.rooms { rooms[room.room_type][room.floor].push(at) }
  var board = Board {
    nights,
    room_count: hotel.rooms.size,
    floor_count: hotel.floors.size,
    type_count,
    floor_by_room: hotel.rooms.map(room => room.floor),
    type_by_room: hotel.rooms.map(room => room.room_type),
    rooms,
    parties: List.filled(hotel.groups.size + 1, Party {}),
    first_newcomers: List.filled(type_count, none),
    occupants: List.filled(hotel.rooms.size * nights, none),
    loads: List.filled(type_count * hotel.floors.size * nights, 0),
    overloads: List.filled(type_count, 0),
  }

  held = safety.find_held(hotel, request.today)
  for at, stay in hotel.stays {
    party = hotel.one_floor_group(stay)
    piece = Piece {
      first: max(stay.span.arrival, 0),
      end: stay.span.departure,
      room_type: hotel.type_of(stay),
      home: stay.room,
      party,
    }

    board.add_at_home(piece, stay.room, held[at])
  }

  new_party: Size? = if request.group.is_one_floor { hotel.groups.size } else { none }
  for want in request.wants {
    if request.wants.size > 1 { board.first_newcomers[want.room_type] = board.pieces.size }
    for _ in 0..want.count {
      _ = board.add(Piece {
        first: request.span.arrival,
        end: request.span.departure,
        room_type: want.room_type,
        home: none,
        party: new_party,
      })
    }
  }

  board
}

fn Board.add(edit self, piece: Piece) -> Size {
  id = @pieces.size
  @pieces.push(piece)
  @waiting.push(id)
  @moves += Int(piece.home is not none)
  if piece.party is some(party) { @parties[party].members.push(id) }
  id
}

fn Board.add_at_home(edit self, piece: Piece, home: Size, is_held: Bool) {
  id = @add(piece)
  @set_room(id, home)
  if is_held { @set_fixed(id, true) }
  if piece.party is some(party) {
    @parties[party].floor = @floor_by_room[home]
    if is_held { @parties[party].is_fixed = true }
    @add_load(@floor_by_room[home], piece, 1)
  }
}

// The new group's pieces all have the same nights and party, so any of them can stand for the group
// in those. Its type says nothing of the others'. They were added last, and there's at least one.
pub fn Board.any_newcomer(self) -> Piece { @pieces[@pieces.size - 1] }

pub fn Board.occupant(self, room: Size, night: Size) -> Size? { @occupants[room * @nights + night] }

pub fn Board.required_floor(self, piece: Piece) -> Size? { @parties[try piece.party].floor }

// Whether this is a newcomer in a mix, of a type that the search hasn't begun to house.
pub fn Board.is_unbegun(self, piece: Piece) -> Bool {
  piece.home is none and @first_newcomers[piece.room_type] is some(id) and @pieces[id].room is none
}

// How many more pieces of a type could be tied to a floor. Below zero, some party has to leave it.
pub fn Board.spare_rooms(self, room_type: Size, floor: Size, night: Size) -> Int {
  @rooms[room_type][floor].size - @loads[@load_position(room_type, floor, night)]
}

fn Board.load_position(self, room_type: Size, floor: Size, night: Size) -> Size {
  (room_type * @floor_count + floor) * @nights + night
}

pub fn Board.find_overload(self) -> Overload? {
  room_type = try @overloads.find_where(overload => overload > 0)
  for night in 0..@nights {
    for floor in 0..@floor_count {
      if @spare_rooms(room_type, floor, night) < 0 { return Overload { room_type, floor, night } }
    }
  }

  panic("the total overload is out of step with the loads")
}

// Nothing that the choice moves or bumps may be fixed.
pub fn Board.choose(edit self, choice: Choice, edit budget: Budget) {
  start = @checkpoint()
  match choice {
    :room(piece, room) => @choose_room(piece, room)
    :floor(party, floor) => @choose_floor(party, floor)
  }

  budget.spend(:upkeep(@history[start..].sum(change => @steps_for(change))))
}

// Carries out a whole plan, and settles the board. The placements' order decides who is bumped on
// the way, and so what it costs.
pub fn Board.rearrange(edit self, placements: [Placement], edit budget: Budget) {
  for placement in placements {
    Placement { piece, room } = placement
    if @pieces[piece].party is some(party) and not @parties[party].is_fixed {
      @choose(:floor(party, @floor_by_room[room]), edit budget)
    }

    if @pieces[piece].room != room { @choose(:room(piece, room), edit budget) }
  }

  @settle()
}

// What it takes to make a change, and later to undo it.
fn Board.steps_for(self, change: Change) -> Int {
  match change {
    :room(piece, _) | :fixed_piece(piece) => @pieces[piece].nights()
    :floor(party, _) => @parties[party].members.sum(member => {
      steps_per_member + steps_per_member_night * @pieces[member].nights()
    })
    :fixed_party(_) => 0
  }
}

fn Board.choose_room(edit self, id: Size, room: Size) {
  piece = @pieces[id]
  for night in piece.first..piece.end {
    if @occupant(room, night) is some(other) { @move_piece(other, none) }
  }

  @move_piece(id, room)
  @set_fixed(id, true)
  @history.push(:fixed_piece(id))
}

fn Board.choose_floor(edit self, party: Size, floor: Size) {
  if @parties[party].floor != floor {
    for member in copy @parties[party].members { @move_piece(member, none) }
    @history.push(:floor(party, @parties[party].floor))
    @set_floor(party, floor)
  }

  @parties[party].is_fixed = true
  @history.push(:fixed_party(party))
}

// Makes a piece wait for a room again.
pub fn Board.lift(edit self, id: Size) { @move_piece(id, none) }

fn Board.move_piece(edit self, id: Size, room: Size?) {
  @history.push(:room(id, @pieces[id].room))
  @set_room(id, room)
}

pub fn Board.checkpoint(self) -> Size { @history.size }

pub fn Board.undo_to(edit self, checkpoint: Size) {
  while @history.size > checkpoint and @history.pop() is some(change) {
    match change {
      :room(piece, previous) => @set_room(piece, previous)
      :floor(party, previous) => @set_floor(party, previous)
      :fixed_piece(piece) => @set_fixed(piece, false)
      :fixed_party(party) => @parties[party].is_fixed = false
    }
  }
}

// Keeps the choices made so far as a new starting point, from which they can be changed again.
pub fn Board.settle(edit self) {
  for change in replace(edit @history, []) {
    match change {
      :fixed_piece(piece) => @set_fixed(piece, false)
      :fixed_party(party) => @parties[party].is_fixed = false
      :room(_, _) | :floor(_, _) => {}
    }
  }
}

// The board counts as finished without these pieces, until each is recalled.
pub fn Board.postpone_waiting(edit self) -> List<Size> {
  require @history.is_empty()

  replace(edit @waiting, [])
}

pub fn Board.recall(edit self, id: Size) {
  require @pieces[id].room is none

  @waiting.push(id)
}

fn Board.set_room(edit self, id: Size, room: Size?) {
  piece = @pieces[id]
  if piece.room == room { return }

  if piece.room is some(left) {
    @paint(left, piece, none)
  } else {
    // An undo puts back the last to be bumped first, so a search from the end is short.
    at = @waiting.find_last_where(other => other == id) else panic("a piece with no room waits")
    @waiting.remove(at)
  }

  if room is some(entered) { @paint(entered, piece, id) } else { @waiting.push(id) }
  if piece.home is not none {
    @moves += Int(piece.room == piece.home) - Int(room == piece.home)
  }

  @pieces[id].room = room
}

fn Board.paint(edit self, room: Size, piece: Piece, occupant: Size?) {
  for night in piece.first..piece.end { @occupants[room * @nights + night] = occupant }
}

// A party's members always count toward its floor's load, so fixing one adds nothing.
fn Board.set_fixed(edit self, id: Size, is_fixed: Bool) {
  @pieces[id].is_fixed = is_fixed
  piece = @pieces[id]
  room = piece.room else panic("only a piece that has a room is fixed or freed")
  if piece.party is none {
    @add_load(@floor_by_room[room], piece, if is_fixed { 1 } else { -1 })
  }
}

fn Board.set_floor(edit self, party: Size, floor: Size?) {
  previous = replace(edit @parties[party].floor, floor)
  for member in copy @parties[party].members {
    if previous is some(left) { @add_load(left, @pieces[member], -1) }
    if floor is some(entered) { @add_load(entered, @pieces[member], 1) }
  }
}

fn Board.add_load(edit self, floor: Size, piece: Piece, amount: Int) {
  room_type = piece.room_type
  for night in piece.first..piece.end {
    @overloads[room_type] -= max(-@spare_rooms(room_type, floor, night), 0)
    @loads[@load_position(room_type, floor, night)] += amount
    @overloads[room_type] += max(-@spare_rooms(room_type, floor, night), 0)
  }
}
