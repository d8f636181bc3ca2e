// Shares out the search's steps.
//
// Searching for all of a group's rooms at once is the only way to know that a plan is the best, or
// that there's none, but in a large hotel it gets lost. Opening one room at a time finds good plans
// there. So each round does both, with more steps than the round before.
//
// The rounds go by guesses, which can hide even a single move. So if the first few leave the answer
// open, every plan of up to two moves is tried. And if there's still no plan, a search that ignores
// the moves asks whether there's any at all.
import ./board { Board, Choice }
import ./budget { Budget }
import ./choices { Goal }
import ./estimates { Estimates }
import ./explore { Brief }
import ./few_moves
import ./packing
import ./proposals

// These were tuned on generated charts of 40 to 10,000 rooms.
const first_allowance_per_room = 200
const allowance_growth = 4
const floors_to_compare = 4

// The price of a step allows for the changes to the board that an ordinary season needs, so only
// those beyond this fraction of the steps are charged on top.
const prepaid_fraction = 2

// The rounds go first, with this fraction of the steps, since they choose among equal plans better.
const early_fraction = 64

// At the default effort, this fraction of the steps lets few_moves finish in a hotel of 200 rooms.
const exact_fraction = 4

// In a larger hotel, packing would seldom finish, and would only add to the wait.
const most_rooms_to_pack = 200

// A room for each piece. It's final if more steps couldn't have found anything better.
pub data Proposal {
  rooms: List<Size>? = none,
  moves: Int = explore.no_bound,
  is_final: Bool = false,
}

type Planner {
  total_steps: Int,
  budget: Budget,
  allowance: Int,  // The steps that each small search gets in this round.
  best: Proposal = Proposal {},
  has_good_plan: Bool = false,  // Packing's doesn't count, since it may be far too long.
  least_moves: Int = 0,         // No plan has fewer.
}

pub fn propose(board: Board, steps: Int) -> Proposal {
  // The first round has to leave steps for the last newcomer too.
  fair_share = steps / (8 * board.waiting.size)
  allowance = max(min(board.room_count * first_allowance_per_room, fair_share), 1)
  var planner = Planner {
    total_steps: steps,
    budget: Budget(steps, prepaid: steps / prepaid_fraction),
    allowance,
  }

  openings = planner.openings(board)
  planner.run_rounds(board, openings, steps - steps / early_fraction)

  // The exact searches have steps of their own, so they and the rounds can't starve each other.
  var extra = Budget(steps / exact_fraction)
  if not planner.best.is_final { planner.try_few_moves(board, edit extra) }
  is_open = planner.best.rooms is none and not planner.best.is_final
  if is_open and board.room_count <= most_rooms_to_pack { planner.try_packing(board, edit extra) }

  planner.run_rounds(board, openings, 0)
  planner.best
}

// Begins no round once the budget is down to `reserve`.
fn Planner.run_rounds(edit self, board: Board, openings: [Choice?], reserve: Int) {
  while @budget.steps > reserve and not @best.is_final {
    for rank, opening in openings {
      if @budget.steps <= 0 or (rank >= floors_to_compare and @has_good_plan) { break }
      @one_at_a_time(board, opening)
    }

    @all_at_once(board)
    @allowance = min(@allowance * allowance_growth, @total_steps)
  }
}

fn Planner.try_few_moves(edit self, board: Board, edit extra: Budget) {
  match few_moves.find(board, @best.moves, edit extra) {
    :plan(placements) => {
      found = proposals.Proposal(board, placements)
      @best = Proposal { rooms: found.rooms, moves: found.moves, is_final: true }
    }
    :ruled_out => {
      @least_moves = min(@best.moves, few_moves.most_moves + 1)
      @best.is_final = @best.moves == @least_moves
    }
    :out_of_steps => {}
  }
}

fn Planner.try_packing(edit self, take board: Board, edit extra: Budget) {
  match packing.pack(board, edit extra) {
    :plan(placements) => {
      board.rearrange(placements, edit @budget)
      @send_home(edit board)
      @best = proposal_of(board)
    }
    :ruled_out => @best.is_final = true
    :out_of_steps => {}
  }
}

// A one-floor group starts by choosing a floor, and the likeliest come first.
fn Planner.openings(edit self, board: Board) -> List<Choice?> {
  party = board.any_newcomer().party else return [none]
  offers = choices.floors_for(board, party, edit @budget)
  offers.sorted_by(offer => offer.score).map(offer => some(offer.choice))
}

fn Planner.one_at_a_time(edit self, take board: Board, opening: Choice?) {
  if opening is some(choice) { board.choose(choice, edit @budget) }
  var estimates = @estimate(board)
  if not @reach(edit board, @brief(:no_overload), estimates) { return }

  postponed = board.postpone_waiting()
  for piece in postponed.sorted_by(id => -board.pieces[id].nights()) {
    board.recall(piece)

    // New estimates are costly, and a piece that has a free room to go to doesn't need them.
    at_no_cost = Brief {
      goal: :nobody_waiting,
      bound: min(board.moves + 1, @best.moves),
      allowance: 0,
    }

    if @reach(edit board, at_no_cost, estimates) { continue }

    estimates = @estimate(board)
    if not @reach(edit board, @brief(:nobody_waiting), estimates) { return }
  }

  @send_home(edit board)
  @record(board)
}

// Takes back the moves that later ones have made needless.
fn Planner.send_home(edit self, edit board: Board) {
  estimates = @estimate(board)
  for id in 0..board.pieces.size {
    if board.pieces[id].home is none or board.pieces[id].is_at_home() { continue }
    if @budget.steps <= 0 { return }

    start = board.checkpoint()
    board.lift(id)
    fewer_moves = Brief { goal: :nobody_waiting, bound: board.moves, allowance: @allowance / 8 }
    if not @reach(edit board, fewer_moves, estimates) { board.undo_to(start) }
  }
}

// Takes the board to the brief's goal, or returns false and leaves it as it was.
fn Planner.reach(edit self, edit board: Board, brief: Brief, estimates: Estimates) -> Bool {
  best = explore.explore(edit board, brief, estimates, edit @budget).best else return false
  for choice in best { board.choose(choice, edit @budget) }
  board.settle()
  true
}

fn Planner.all_at_once(edit self, take board: Board) {
  estimates = @estimate(board)
  findings = explore.explore(edit board, @brief(:nobody_waiting), estimates, edit @budget)
  if findings.best is some(best) {
    for choice in best { board.choose(choice, edit @budget) }
    @record(board)
  }

  @best.is_final = findings.is_complete or @best.moves == @least_moves
}

fn Planner.brief(self, goal: Goal) -> Brief {
  Brief { goal, bound: @best.moves, allowance: @allowance, is_patient: not @has_good_plan }
}

fn Planner.estimate(edit self, board: Board) -> Estimates {
  estimates = Estimates(board)
  @budget.spend(:steps(estimates.steps_taken))
  estimates
}

fn Planner.record(edit self, board: Board) {
  @best = proposal_of(board)
  @has_good_plan = true
}

fn proposal_of(board: Board) -> Proposal {
  rooms = board.pieces.map(piece => piece.room else panic("nobody waits on a finished board"))
  Proposal { rooms, moves: board.moves }
}
