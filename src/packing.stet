// Decides whether everyone can be housed at all, however many have to move.
//
// The main search tells rooms apart by who is booked in them, so it can only refuse a group after
// trying every way to shuffle them. A sweep hands out rooms in order of arrival, and tells them
// apart only by which of the remaining pieces they could take. In a small hotel that leaves few
// enough positions to remember, so none is tried twice.
import ./board { Board, Piece, Placement }
import ./budget { Budget }
import ./proposals { Answer }

// A sweep forgets its positions when they add up to about this many numbers, so that a higher
// effort doesn't take ever more memory.
const most_remembered = 10_000_000

// A sweep begins by trying each piece in each room. Beyond a step for each night, that takes a
// lookup in a Map, to number the room's outlook.
const steps_per_outlook = 16

// A position has a number for each room and tie. Remembering it, and adding to the path, takes as
// long as this many more numbers would.
const position_overhead = 16

// Some of the problem: the pieces that stay on any of the nights `first..end`, and perhaps not even
// the rule that a party which can change floors keeps to one.
data Part { first: Int, end: Int, keeps_parties: Bool }

// Finds any plan, however long. No choice may have been made on the board.
pub fn pack(board: Board, edit budget: Budget) -> Answer {
  // If a part can't be housed, nor can the whole, and that's much quicker to find out.
  for part in parts(board) {
    answer = house(board, part, edit budget)
    if answer is not :plan(_) { return answer }
  }

  house(board, Part { first: 0, end: board.nights, keeps_parties: true }, edit budget)
}

// Each of the group's nights, and then ever more nights around them.
fn parts(board: Board) -> List<Part> {
  group = board.any_newcomer()
  var spans = List.filled_by(group.nights(), at => (group.first + at, group.first + at + 1))
  var margin = 0
  while group.first - margin > 0 or group.end + margin < board.nights {
    spans.push((group.first - margin, group.end + margin))
    margin += 1 + margin / 2
  }

  [false, true].flat_map(keeps_parties => spans.map(((first, end)) => Part {
    first,
    end,
    keeps_parties,
  }))
}

fn house(board: Board, part: Part, edit budget: Budget) -> Answer {
  ids = List.filled_by(board.pieces.size, id => Size(id)).filter(id => {
    piece = board.pieces[id]
    not piece.is_fixed and piece.first < part.end and part.first < piece.end
  })

  // Held stays tell rooms apart until a sweep has passed them, so one direction can be far quicker
  // than the other. They take turns.
  directions = [false, true]
  steps_per_room = ids.sum(id => board.pieces[id].nights() + steps_per_outlook)
  steps_to_begin = board.pieces.size + directions.size * board.room_count * steps_per_room
  if steps_to_begin > budget.steps { return :out_of_steps }
  budget.spend(:steps(steps_to_begin))

  var sweeps = directions.map(is_backward => Sweep(board, queue_of(board, ids, is_backward), part))
  while budget.steps > 0 {
    for edit sweep in sweeps {
      if sweep.path.size == ids.size { return :plan(sweep.placements()) }

      budget.spend(:scan(board.room_count + sweep.ties.size + position_overhead, 0))
      sweep.descend()
      while not sweep.advance() {
        if sweep.path.is_empty() { return :ruled_out }
      }
    }
  }

  :out_of_steps
}

// A piece, with its nights in the sweep's direction.
data Entry { id: Size, piece: Piece, first: Int, end: Int }

// Only parties link one type to another, so the types are swept one after another.
fn queue_of(board: Board, ids: [Size], is_backward: Bool) -> List<Entry> {
  entries = ids.map(id => {
    piece = board.pieces[id]
    if is_backward {
      Entry { id, piece, first: -piece.end, end: -piece.first }
    } else {
      Entry { id, piece, first: piece.first, end: piece.end }
    }
  })

  entries.sorted_by(entry => (entry.piece.room_type, entry.first, -entry.end))
}

// Where a party's first and last entries are in the queue. The first one chooses its floor.
data Tie { first: Size, last: Size }

// The rooms that are left to try for an entry, with the next one last, and the room that it has.
data Frame { untried: List<Size>, room: Size? = none, was_ready: Size = 0 }

type Sweep {
  board: read Board,
  queue: List<Entry>,
  ties: Map<Size, Tie>,
  // By room and place in the queue, a number for the set of entries from there on that the room
  // could take, and for its floor if one of those is tied. Rooms with equal numbers are as good as
  // each other.
  outlooks: List<List<u32>> = [],
  ready: List<Size>,  // By room, the first place in the queue that its occupant leaves it free for.
  path: List<Frame> = [],
  seen: Set<List<u32>> = Set(),
}

fn Sweep.new(board: Board, take queue: List<Entry>, part: Part) -> Sweep {
  var ties = Map<Size, Tie>()
  for at, entry in queue {
    if part.keeps_parties
        and entry.piece.party is some(party)
        and not board.parties[party].is_fixed {
      ties.get_or_insert(party, Tie { first: at, last: at }).last = at
    }
  }

  ties.retain((_, tie) => tie.first < tie.last)
  var sweep = Sweep { board, queue, ties, ready: List.filled(board.room_count, 0) }
  var numbers = Map<(Size, Size?, u32), u32>()
  for room, floor in board.floor_by_room {
    var outlook = List.filled(sweep.queue.size + 1, u32(0))
    for at, entry in reverse sweep.queue {
      outlook[at] = outlook[at + 1]
      if not could_take(board, room, entry.piece) { continue }
      key = (at, sweep.tie_of(entry).map(_ => floor), outlook[at + 1])
      outlook[at] = numbers.get_or_insert(key, u32(numbers.size + 1))
    }

    sweep.outlooks.push(outlook)
  }

  sweep
}

// Whether a room would suit a piece if everything that can move were out of the way.
fn could_take(board: Board, room: Size, piece: Piece) -> Bool {
  if board.type_by_room[room] != piece.room_type { return false }
  if piece.party is some(id)
      and board.parties[id].is_fixed
      and board.parties[id].floor != board.floor_by_room[room] {
    return false
  }

  for night in piece.first..piece.end {
    if board.occupant(room, night) is some(id) and board.pieces[id].is_fixed { return false }
  }

  true
}

fn Sweep.tie_of(self, entry: Entry) -> Tie? { @ties.get(try entry.piece.party) }

fn Sweep.room_at(self, at: Size) -> Size { @path[at].room else panic("it has been given a room") }

fn Sweep.floor_of(self, tie: Tie) -> Size { @board.floor_by_room[@room_at(tie.first)] }

fn Sweep.placements(self) -> List<Placement> {
  List.filled_by(@queue.size, at => Placement { piece: @queue[at].id, room: @room_at(at) })
}

// All that the entries which are left can tell about those which have rooms.
fn Sweep.position(self) -> List<u32> {
  at = @path.size
  var numbers = List.filled_by(@ready.size, room => @outlooks[room][max(@ready[room], at)])
  numbers.sort()
  numbers.push(u32(at))
  for _, tie in @ties {
    if tie.first < at <= tie.last { numbers.push(u32(@floor_of(tie))) }
  }

  numbers
}

// Adds the next entry to the path. A position that has been seen before was a dead end.
fn Sweep.descend(edit self) {
  if @seen.size * (@ready.size + @ties.size) > most_remembered { @seen = Set() }
  untried: List<Size> = if @seen.add(@position()) { @options() } else { [] }
  @path.push(Frame { untried })
}

fn Sweep.options(self) -> List<Size> {
  at = @path.size
  entry = @queue[at]
  floor: Size? = if @tie_of(entry) is some(tie) and tie.first < at { @floor_of(tie) } else { none }
  var rooms = List<Size>()
  for room, outlook in reverse @outlooks {
    suits =
      outlook[at] != outlook[at + 1] and (floor is none or floor == @board.floor_by_room[room])
    if suits and @ready[room] <= at { rooms.push(room) }
  }

  rooms.sort_by(room => room == entry.piece.home)
  rooms
}

// Gives the path's last entry its next room, or drops it from the path and returns false.
fn Sweep.advance(edit self) -> Bool {
  entry = @queue[@path.size - 1]
  edit frame = @path[@path.size - 1]
  if frame.room is some(left) { @ready[left] = frame.was_ready }
  room = frame.untried.pop() else {
    _ = @path.pop()
    return false
  }

  frame.room = room
  frame.was_ready = @ready[room]
  @ready[room] = @queue.partition_point(other => {
    (other.piece.room_type, other.first) < (entry.piece.room_type, entry.end)
  })

  true
}
