// A player for the tests, which has only the actions that a person has.
import ./broadcast { Action, Broadcast }
import ./props { Prop }
import ./puzzles { Puzzle, Wish }
import ./rehearsal
import ./studio { Spot }

// An episode in which the puppy wishes for the dog bed, and may take anything.
pub fn untied_show(seed: Int) -> Broadcast { Broadcast(seed, puzzles.untied_bed) }

pub fn chosen_show(seed: Int, wish: Wish, tied: [Prop]) -> Broadcast {
  Broadcast(seed, Puzzle.of(wish, tied) else panic("these ties leave no par"))
}

// Returns the next move in hiding a prop, or none once it's in a den or the presenter has it.
pub fn next_move(show: Broadcast, prop: Prop) -> Action? {
  rehearsal.next_move(show, prop, show.puppy.spot.nearest_den())
}

// This is half of the puppy's top speed, which is about what a person manages.
fn make_move(edit show: Broadcast, action: Action) {
  show.apply(action)
  show.apply(:tick)
  show.apply(:tick)
}

// Hides each of these in a den, unless she gets to it first.
pub fn steal(edit show: Broadcast, wanted: [Prop]) {
  for prop in wanted {
    while not show.is_over() and next_move(show, prop) is some(action) {
      make_move(edit show, action)
    }
  }
}

// Fetches a prop and leaves it on this spot, unless she gets to it first.
pub fn carry(edit show: Broadcast, prop: Prop, to: Spot) {
  while not show.is_over() and rehearsal.next_move(show, prop, to) is some(action) {
    make_move(edit show, action)
  }
}

pub fn trot_to(edit show: Broadcast, goal: Spot) {
  while not show.is_over() and show.puppy.spot.way_to(goal) is some((direction, _)) {
    show.apply(:trot(direction))
    show.apply(:tick)
  }
}

pub fn watch_to_the_end(edit show: Broadcast) {
  deadline = show.time + 10m
  while not show.is_over() {
    show.apply(:tick)
    expect show.time < deadline
  }
}
