// The steps that a search has left. A step is about the work of looking at one room on one night.
//
// `--effort` bounds the wait only if all work that a search repeats is charged here. The charges
// also decide where a search stops, so changing any price, here or in a search, changes answers.

// Going to a room takes about this long, before any of its nights is looked at.
const steps_per_room = 8

pub type Work =
  | scan(rooms: Size, nights: Int)  // Going through rooms, or as many pieces or floors.
  | steps(Int)                      // Other work, which its own module prices.
  | upkeep(steps: Int)              // Changing the board, or going through a party to do so.

pub type Budget {
  pub readonly steps: Int,
  prepaid: Int,  // Upkeep uses these up before it takes any steps.
}

pub fn Budget.new(steps: Int, prepaid: Int = 0) -> Budget { Budget { steps, prepaid } }

pub fn Budget.spend(edit self, work: Work) {
  match work {
    :scan(rooms, nights) => @steps -= rooms * (nights + steps_per_room)
    :steps(steps) => @steps -= steps
    :upkeep(steps) => {
      covered = min(steps, @prepaid)
      @prepaid -= covered
      @steps -= steps - covered
    }
  }
}
