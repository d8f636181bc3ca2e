// The steps that a search has left. A step is about the work of looking at one room on one night.
//
// `--effort` bounds the wait only if all work that a search repeats is charged here.
pub data Budget { steps: Int }

const steps_per_room = 8

pub fn Budget.spend(edit self, rooms: Size, nights: Int) {
  @steps -= rooms * (nights + steps_per_room)
}
