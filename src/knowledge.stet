// What the searches have found out so far: the best plan, and how short a plan could still be.
import ./proposals { Proposal }

// The bound before there's a plan. If everything below it is ruled out, there's no plan at all.
const no_bound = Int.max_value()

pub type Knowledge {
  pub readonly best: Proposal? = none,
  pub readonly has_good_plan: Bool = false,  // A rough plan doesn't count.
  pub readonly is_final: Bool = false,       // More steps couldn't find anything better.
  ruled_out_below: Int = 0,                  // No plan has fewer moves.
}

pub fn Knowledge.new() -> Knowledge { Knowledge {} }

// A plan is only worth finding if it has fewer moves than this.
pub fn Knowledge.bound(self) -> Int { @best?.moves else no_bound }

// Takes a plan from a search for the fewest moves.
pub fn Knowledge.add_good_plan(edit self, take proposal: Proposal) {
  @best = proposal
  @has_good_plan = true
}

// Takes a plan from a search that ignored the moves, so it may be far too long.
pub fn Knowledge.add_rough_plan(edit self, take proposal: Proposal) { @best = proposal }

// Takes what a search has ruled out, even if that's nothing. Only this makes the answer final, so a
// rough plan isn't called the fewest possible until another search has ended.
pub fn Knowledge.rule_out_below(edit self, moves: Int) {
  @ruled_out_below = max(@ruled_out_below, moves)
  @is_final = @ruled_out_below >= @bound()
}
