// Tries every plan of up to two moves, which the main search can overlook among its longer ones.
//
// Such a plan moves a stay out of a room that the group then takes. If a second stay has to move,
// it's in the group's way too, or in the first one's way, or is the rest of the first one's party.
// The group's rooms are only counted until a plan is found, so its size adds no work.
//
// In 200 rooms that's some 60,000 pairs of stays at most, and under 200 million steps, however long
// the chart is.
import ./board { Board, Piece, Placement }
import ./budget { Budget }
import ./choices
import ./proposals { Answer }

pub const most_moves = 2

// The survey jumps from stay to stay, so none of these prices grows with a piece's nights.
const steps_to_test_room = 2          // Whether a room is free takes one lookup.
const steps_to_list_obstacles = 16    // A room's obstacles take up to three, and a new list.
const steps_per_option = 8            // A free room is copied, and later ranked.
const steps_per_list_of_options = 32  // The rooms that stays are leaving are tried as well.
const steps_per_pick = 200            // Up to five ways to pick rooms are built and counted.

// Where the group might go: a floor, or the whole hotel if it may be spread out.
data Site {
  floor: Size?,
  rooms: List<Size> = [],
  spare: Map<Size, Int>,  // For each type that the group wants, the free rooms less those it wants.
  short_types: List<Size> = [],
}

type Survey {
  board: read Board,
  newcomer: Piece,
  next_stays: List<Size?>,              // By room and night, the stay that's there or comes next.
  gaps: Map<Size, List<Size>> = Map(),  // By stay, the rooms that are free for it, nearest first.
}

// Finds the shortest plan that has fewer than `bound` moves, and at most two. No choice may have
// been made on the board.
pub fn find(board: Board, bound: Int, edit budget: Budget) -> Answer {
  var survey = Survey(board)
  sites = survey.sites()
  for count in 0..min(bound, most_moves + 1) {
    for site in sites {
      // Each move frees one room at most.
      if site.short_types.sum(room_type => -site.spare[room_type]) > count { continue }
      if count == 0 { return :plan(survey.with_newcomers(site, [])) }

      blocked = survey.blocked_rooms(site)
      for at, in_the_way in blocked {
        for stays in survey.sets_to_move(in_the_way, blocked[at + 1..], count, edit budget) {
          if budget.steps <= 0 { return :out_of_steps }
          moves = survey.rehouse(site, stays, edit budget) else continue
          return :plan(survey.with_newcomers(site, moves))
        }
      }
    }
  }

  :ruled_out
}

fn Survey.new(board: Board) -> Survey {
  var next_stays: List<Size?> = List.filled(board.room_count * board.nights, none)
  for room in 0..board.room_count {
    var next: Size? = none
    for night in reverse 0..board.nights {
      next = board.occupant(room, night) else next
      next_stays[room * board.nights + night] = next
    }
  }

  Survey { board, newcomer: board.any_newcomer(), next_stays }
}

// The first stay in a room on the nights `first..end`.
fn Survey.first_stay(self, room: Size, first: Size, end: Size) -> Size? {
  if first >= end { return none }
  id = try @next_stays[room * @board.nights + first]
  if @board.pieces[id].first < end { id } else { none }
}

// The stays that keep a piece out of a room, if there are one or two, and they can move.
fn Survey.obstacles(self, piece: Piece, room: Size) -> List<Size>? {
  var found = List<Size>(), night = piece.first
  while @first_stay(room, night, piece.end) is some(id) {
    if @board.pieces[id].is_fixed or found.size == most_moves { return none }
    found.push(id)
    night = @board.pieces[id].end
  }

  if found.is_empty() { none } else { found }
}

// Whether a room is free on a piece's nights, once the stays that are leaving have left.
fn Survey.is_free(self, piece: Piece, room: Size, leaving: [Size]) -> Bool {
  var night = piece.first
  while @first_stay(room, night, piece.end) is some(id) {
    if not leaving.has(id) { return false }
    night = @board.pieces[id].end
  }

  true
}

fn Survey.home_of(self, id: Size) -> Size { @board.pieces[id].home else panic("it's a stay") }

fn Survey.site_floor(self, room: Size) -> Size? {
  if @newcomer.party is none { none } else { @board.floor_by_room[room] }
}

fn Survey.sites(self) -> List<Site> {
  var spare = Map<Size, Int>(), sites = Map<Size?, Site>()
  for id in @board.waiting { spare.get_or_insert(@board.pieces[id].room_type, 0) -= 1 }
  for room, room_type in @board.type_by_room {
    if not spare.has(room_type) { continue }
    floor = @site_floor(room)
    edit site = sites.get_or_insert_by(floor, () => Site { floor, spare })
    site.rooms.push(room)
    if @is_free(@newcomer, room, []) { site.spare.increment(room_type) }
  }

  sites.map((_, site) => Site {
    ..site,
    short_types: site.spare.keys().filter(room_type => site.spare[room_type] < 0),
  })
}

// The obstacles in each room that the group is short of, and that two moves could clear.
fn Survey.blocked_rooms(self, site: Site) -> List<List<Size>> {
  site.rooms
    .filter(room => site.short_types.has(@board.type_by_room[room]))
    .filter_map(room => @obstacles(@newcomer, room))
}

// The sets of `count` stays that are worth moving, among those that clear one room.
fn Survey.sets_to_move(
  self,
  in_the_way: [Size],
  in_later_rooms: [List<Size>],
  count: Int,
  edit budget: Budget,
) -> List<List<Size>> {
  if in_the_way.size == count { return [copy in_the_way] }
  [id] = in_the_way else return []

  piece = @board.pieces[id]
  budget.spend(:steps(@board.room_count * steps_to_list_obstacles))
  in_its_way = @board.rooms[piece.room_type].flat_map(
    rooms => rooms.filter_map(room => @obstacles(piece, room))
  )
  var partners =
    (in_later_rooms + in_its_way).filter(stays => stays.size == 1).map(stays => stays[0])
  if piece.party is some(party) and @board.parties[party].members.size == 2 {
    partners.extend(@board.parties[party].members)
  }

  partners
    .filter(other => other != id and not @board.pieces[other].is_fixed)
    .map(other => [id, other])
}

// New rooms for one or two stays, which leave enough for the group.
fn Survey.rehouse(edit self, site: Site, stays: [Size], edit budget: Budget) -> List<Placement>? {
  var options = List<List<Size>>()
  for id in stays {
    rooms = @options_for(id, stays, edit budget)
    if rooms.is_empty() { return none }
    options.push(rooms)
  }

  party = @board.pieces[stays[0]].party
  if stays.size == 1 or party is none or party != @board.pieces[stays[1]].party {
    return @pick(site, stays, options, edit budget)
  }

  // The two are in one party, so they have to go to the same floor.
  by_floor = options.map(rooms => rooms.group_by(room => @board.floor_by_room[room]))
  for floor, firsts in by_floor[0] {
    seconds = by_floor[1].get(floor) else continue
    if @pick(site, stays, [firsts, seconds], edit budget) is some(moves) { return moves }
  }

  none
}

// The rooms that a stay could go to, once the stays that are leaving have left.
fn Survey.options_for(edit self, id: Size, leaving: [Size], edit budget: Budget) -> List<Size> {
  piece = @board.pieces[id]
  if not @gaps.has(id) {
    budget.spend(:steps(@board.room_count * steps_to_test_room))
    free = @board.rooms[piece.room_type].flat_map(
      rooms => rooms.filter(room => @is_free(piece, room, []))
    )
    @gaps[id] = free.sorted_by(room => choices.distance(@board, piece.home, room))
  }

  var rooms = copy @gaps[id]
  budget.spend(:steps(steps_per_list_of_options + rooms.size * steps_per_option))
  for room in leaving.map(other => @home_of(other)) {
    if room != piece.home
        and @board.type_by_room[room] == piece.room_type
        and @is_free(piece, room, leaving) {
      rooms.push_unique(room)
    }
  }

  // A party changes floors only if all of it moves.
  if piece.party is some(party)
      and not @board.parties[party].members.all(member => leaving.has(member)) {
    rooms.retain(room => @board.floor_by_room[room] == @board.parties[party].floor)
  }

  rooms
}

// A room costs the group nothing if the group couldn't take it, and otherwise all are alike. So
// it's enough to try each stay's best two, in case both want the same one, and the best that they
// can share.
fn Survey.pick(
  self,
  site: Site,
  stays: [Size],
  options: [List<Size>],
  edit budget: Budget,
) -> List<Placement>? {
  budget.spend(:steps(steps_per_pick))
  ranked = options.map(rooms => rooms.sorted_by(room => @is_available(site, room, stays)))
  var picks = List<List<Size>>()
  if ranked is [firsts, seconds] {
    for first in firsts.first_items(2) {
      for second in seconds.first_items(2) {
        if first != second { picks.push([first, second]) }
      }
    }

    if not @board.pieces[stays[0]].overlaps(@board.pieces[stays[1]]) {
      others = Set.of(seconds)
      if firsts.first_where(room => others.has(room)) is some(room) { picks.push([room, room]) }
    }
  } else {
    picks.push([ranked[0][0]])
  }

  for rooms in picks {
    moves = List.filled_by(stays.size, at => Placement { piece: stays[at], room: rooms[at] })
    if @leaves_enough(site, moves) { return moves }
  }

  none
}

// Whether the group could take a room, whatever its type, once the stays that are leaving have
// left.
fn Survey.is_available(self, site: Site, room: Size, leaving: [Size]) -> Bool {
  @site_floor(room) == site.floor and @is_free(@newcomer, room, leaving)
}

fn Survey.is_available_after(self, site: Site, room: Size, moves: [Placement]) -> Bool {
  @is_available(site, room, moves.map(move => move.piece))
    and not moves.any(move => move.room == room and @board.pieces[move.piece].overlaps(@newcomer))
}

fn Survey.leaves_enough(self, site: Site, moves: [Placement]) -> Bool {
  var touched = List<Size>()
  for move in moves {
    touched.push_unique(@home_of(move.piece))
    touched.push_unique(move.room)
  }

  (site.short_types + touched.map(room => @board.type_by_room[room])).all(room_type => {
    spare = site.spare.get(room_type) else return true
    gain = touched.filter(room => @board.type_by_room[room] == room_type).sum(room => {
      Int(@is_available_after(site, room, moves)) - Int(@is_available(site, room, []))
    })

    spare + gain >= 0
  })
}

// The whole plan. The group takes the first rooms that are available.
fn Survey.with_newcomers(self, site: Site, moves: [Placement]) -> List<Placement> {
  available = site.rooms.filter(room => @is_available_after(site, room, moves))
  var by_type = available.reversed().group_by(room => @board.type_by_room[room])
  var placements = copy moves
  for piece in @board.waiting {
    room = by_type[@board.pieces[piece].room_type].pop() else panic("they were counted")
    placements.push(Placement { piece, room })
  }

  placements
}
