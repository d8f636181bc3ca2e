// Shares out the search's steps.
//
// Searching for all of a group's rooms at once is the only way to know that a plan is the best, or
// that there's none, but in a large hotel it gets lost. Opening one room at a time finds good plans
// there. So each round does both, with more steps than the round before.
//
// The rounds go by guesses, which can hide even a single move. So if the first few leave the answer
// open, every plan of up to two moves is tried. And if there's still no plan, a search that ignores
// the moves asks whether there's any at all.
import ./board { Board, Choice }
import ./budget { Budget }
import ./choices { Goal }
import ./estimates { Estimates }
import ./explore { Brief }
import ./few_moves
import ./knowledge { Knowledge }
import ./packing
import ./proposals { Proposal }

// These were tuned on generated charts of 40 to 10,000 rooms.
const first_allowance_per_room = 200
const allowance_growth = 4
const floors_to_compare = 4

// The first round has to leave steps for the last newcomer too, so at first a search gets no more
// than an eighth of each newcomer's share.
const first_share_divisor = 8

// Every piece that has moved gets a search for a way home, so each has an eighth of an allowance.
const send_home_divisor = 8

// The price of a step allows for the upkeep of the board that an ordinary season needs, so upkeep
// is only charged on top once it has come to half of the steps.
const prepaid_divisor = 2

// The rounds go first, with a 64th of the steps, since they choose among equal plans better.
const early_divisor = 64

// At the default effort, a quarter of the steps lets few_moves finish in a hotel of 200 rooms.
const exact_divisor = 4

// In a larger hotel, packing would seldom finish, and would only add to the wait.
const most_rooms_to_pack = 200

type Planner {
  total_steps: Int,
  budget: Budget,
  allowance: Int,  // The steps that each small search gets in this round.
  known: Knowledge,
}

pub fn propose(board: Board, steps: Int) -> Knowledge {
  fair_share = steps / (first_share_divisor * board.waiting.size)
  var planner = Planner {
    total_steps: steps,
    budget: Budget(steps, prepaid: steps / prepaid_divisor),
    allowance: max(min(board.room_count * first_allowance_per_room, fair_share), 1),
    known: Knowledge(),
  }

  openings = planner.openings(board)
  planner.run_rounds(board, openings, steps - steps / early_divisor)

  // The exact searches have steps of their own, so they and the rounds can't starve each other.
  var extra = Budget(steps / exact_divisor)
  planner.try_few_moves(board, edit extra)
  planner.try_packing(board, edit extra)

  planner.run_rounds(board, openings, 0)
  planner.known
}

// Begins no round once the budget is down to `reserve`.
fn Planner.run_rounds(edit self, board: Board, openings: [Choice?], reserve: Int) {
  while @budget.steps > reserve and not @known.is_final {
    for rank, opening in openings {
      if @budget.steps <= 0 or (rank >= floors_to_compare and @known.has_good_plan) { break }
      @one_at_a_time(board, opening)
    }

    @all_at_once(board)
    @allowance = min(@allowance * allowance_growth, @total_steps)
  }
}

fn Planner.try_few_moves(edit self, board: Board, edit extra: Budget) {
  if @known.is_final { return }

  match few_moves.find(board, @known.bound(), edit extra) {
    :plan(placements) => {
      @known.add_good_plan(Proposal(board, placements))
      @known.rule_out_below(@known.bound())
    }
    :ruled_out => @known.rule_out_below(min(@known.bound(), few_moves.most_moves + 1))
    :out_of_steps => {}
  }
}

fn Planner.try_packing(edit self, board: Board, edit extra: Budget) {
  if @known.is_final or @known.best is not none or board.room_count > most_rooms_to_pack { return }

  match packing.pack(board, edit extra) {
    :plan(placements) => {
      var packed = copy board
      packed.rearrange(placements, edit @budget)
      @send_home(edit packed)
      @known.add_rough_plan(Proposal(packed))
    }
    :ruled_out => @known.rule_out_below(@known.bound())
    :out_of_steps => {}
  }
}

// A one-floor group starts by choosing a floor, and the likeliest come first.
fn Planner.openings(edit self, board: Board) -> List<Choice?> {
  party = board.any_newcomer().party else return [none]
  offers = choices.floors_for(board, party, edit @budget)
  offers.sorted_by(offer => offer.score).map(offer => some(offer.choice))
}

fn Planner.one_at_a_time(edit self, take board: Board, opening: Choice?) {
  if opening is some(choice) { board.choose(choice, edit @budget) }
  var estimates = @estimate(board)
  if not @reach(edit board, @brief(:no_overload), estimates) { return }

  postponed = board.postpone_waiting()
  for piece in postponed.sorted_by(id => -board.pieces[id].nights()) {
    board.recall(piece)

    // New estimates are costly, and a piece that has a free room to go to doesn't need them.
    at_no_cost = Brief {
      goal: :nobody_waiting,
      bound: min(board.moves + 1, @known.bound()),
      allowance: 0,
    }

    if @reach(edit board, at_no_cost, estimates) { continue }

    estimates = @estimate(board)
    if not @reach(edit board, @brief(:nobody_waiting), estimates) { return }
  }

  @send_home(edit board)
  @known.add_good_plan(Proposal(board))
}

// Takes back the moves that later ones have made needless.
fn Planner.send_home(edit self, edit board: Board) {
  estimates = @estimate(board)
  for id in 0..board.pieces.size {
    if board.pieces[id].home is none or board.pieces[id].is_at_home() { continue }
    if @budget.steps <= 0 { return }

    start = board.checkpoint()
    board.lift(id)
    allowance = @allowance / send_home_divisor
    fewer_moves = Brief { goal: :nobody_waiting, bound: board.moves, allowance }
    if not @reach(edit board, fewer_moves, estimates) { board.undo_to(start) }
  }
}

// Takes the board to the brief's goal, or returns false and leaves it as it was.
fn Planner.reach(edit self, edit board: Board, brief: Brief, estimates: Estimates) -> Bool {
  best = explore.explore(edit board, brief, estimates, edit @budget).best else return false
  for choice in best { board.choose(choice, edit @budget) }
  board.settle()
  true
}

fn Planner.all_at_once(edit self, take board: Board) {
  estimates = @estimate(board)
  findings = explore.explore(edit board, @brief(:nobody_waiting), estimates, edit @budget)
  if findings.best is some(best) {
    for choice in best { board.choose(choice, edit @budget) }
    @known.add_good_plan(Proposal(board))
  }

  @known.rule_out_below(if findings.is_complete { findings.bound } else { 0 })
}

fn Planner.brief(self, goal: Goal) -> Brief {
  Brief { goal, bound: @known.bound(), allowance: @allowance, is_patient: not @known.has_good_plan }
}

fn Planner.estimate(edit self, board: Board) -> Estimates {
  estimates = Estimates(board)
  @budget.spend(:steps(estimates.steps_taken))
  estimates
}
