// A branch-and-bound search for the choices that finish a board with the fewest moves.
//
// It's a limited discrepancy search. The first pass takes the best-looking choice every time, and
// each later pass may stray further, until one passes over nothing or the steps run out.
import ./board { Board, Choice }
import ./budget { Budget }
import ./choices { Goal, Guide, Offer }
import ./estimates { Estimates }

// Any plan matters more than a better one, so until a patient search has one, its allowance is
// multiplied by this.
const patience = 16

// Asks for a way to the goal with fewer than `bound` moves, in about `allowance` steps.
pub data Brief { goal: Goal, bound: Int, allowance: Int, is_patient: Bool = false }

// If the search was complete, nothing beats `best`, or beats the bound if `best` is none.
pub data Findings { best: List<Choice>? = none, bound: Int, is_complete: Bool = false }

// One question on the path that's being tried. Taking its nth offer uses up n of the leeway.
data Frame { offers: List<Offer>, tried: Size = 0, leeway: Size, checkpoint: Size }

type Pass {
  path: List<Frame> = [],
  // The newcomers of a type are all alike, so once a room has been tried in full for one, the rest
  // can skip it.
  tried_for_newcomers: Set<Size> = Set(),
  has_skipped: Bool = false,
}

// Looks for the best way to the goal, and leaves the board as it was.
pub fn explore(
  edit board: Board,
  brief: Brief,
  estimates: Estimates,
  edit budget: Budget,
) -> Findings {
  var findings = Findings { bound: brief.bound }, leeway: Size = 0

  // The cautious pass is a single path, and the likeliest to reach the goal, so no allowance cuts
  // it short.
  cautious = Guide { goal: brief.goal, estimates, is_cautious: true }
  run_pass(edit board, cautious, leeway, budget.steps, edit findings, edit budget)

  steps_at_start = budget.steps
  while not findings.is_complete {
    allowance = brief.allowance
      * if brief.is_patient and findings.best is none { patience } else { 1 }
    steps = min(allowance - (steps_at_start - budget.steps), budget.steps)
    if steps <= 0 { break }
    guide = Guide { ..cautious, is_cautious: false }
    run_pass(edit board, guide, leeway, steps, edit findings, edit budget)
    leeway += 1 + leeway / 2
  }

  findings
}

fn run_pass(
  edit board: Board,
  guide: Guide,
  leeway: Size,
  steps: Int,
  edit findings: Findings,
  edit budget: Budget,
) {
  stop = budget.steps - steps
  start = board.checkpoint()
  var pass = Pass {}
  pass.descend(board, guide, leeway, edit findings, edit budget)
  while not pass.path.is_empty() and budget.steps > stop {
    if pass.advance(edit board, findings.bound, edit budget) is some(left) {
      pass.descend(board, guide, left, edit findings, edit budget)
    }
  }

  findings.is_complete = pass.path.is_empty() and not pass.has_skipped
  board.undo_to(start)
}

// Records the path if it has reached the goal, and otherwise adds the next question to it.
fn Pass.descend(
  edit self,
  board: Board,
  guide: Guide,
  leeway: Size,
  edit findings: Findings,
  edit budget: Budget,
) {
  var offers = choices.next(board, guide, findings.bound, edit budget) else {
    findings.best = @path.map(frame => frame.offers[frame.tried - 1].choice)
    findings.bound = board.moves
    return
  }

  offers.retain(offer => offer.moves < findings.bound and not @is_repeat(board, offer))
  if offers.size > leeway + 1 { @has_skipped = true }
  @path.push(Frame {
    offers: best_offers(offers, leeway + 1),
    leeway,
    checkpoint: board.checkpoint(),
  })
}

// Makes the last question's next choice and returns the leeway that's left, or drops the question.
fn Pass.advance(edit self, edit board: Board, bound: Int, edit budget: Budget) -> Size? {
  edit frame = @path[@path.size - 1]
  board.undo_to(frame.checkpoint)
  while frame.tried < frame.offers.size {
    rank = frame.tried
    offer = frame.offers[rank]
    frame.tried += 1
    if offer.moves >= bound { continue }
    if newcomer_room(board, offer) is some(room) { _ = @tried_for_newcomers.add(room) }
    board.choose(offer.choice, edit budget)
    return frame.leeway - rank
  }

  for offer in frame.offers {
    if newcomer_room(board, offer) is some(room) { _ = @tried_for_newcomers.swap_remove(room) }
  }

  _ = @path.pop()
  none
}

fn Pass.is_repeat(self, board: Board, offer: Offer) -> Bool {
  newcomer_room(board, offer) is some(room) and @tried_for_newcomers.has(room)
}

fn newcomer_room(board: Board, offer: Offer) -> Size? {
  if offer.choice is :room(piece, room) and board.pieces[piece].home is none { room } else { none }
}

// This is the start of a stable sort. Usually a few offers of a thousand are wanted.
fn best_offers(offers: [Offer], count: Size) -> List<Offer> {
  var best = List<Offer>()
  for offer in offers {
    if best.size == count and best[count - 1].score <= offer.score { continue }
    best.insert(best.partition_point(other => other.score <= offer.score), offer)
    best.truncate(count)
  }

  best
}
