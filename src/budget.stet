// The steps that a search has left. A step is about the work of looking at one room on one night.
//
// `--effort` bounds the wait only if all work that a search repeats is charged here.
pub data Budget {
  steps: Int,
  prepaid: Int = 0,  // Changes to the board use up these first.
}

const steps_per_room = 8

pub fn Budget.spend(edit self, rooms: Size, nights: Int) {
  @steps -= rooms * (nights + steps_per_room)
}

pub fn Budget.spend_on_board(edit self, work: Int) {
  covered = min(work, @prepaid)
  @prepaid -= covered
  @steps -= work - covered
}
