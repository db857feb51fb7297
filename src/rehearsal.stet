// Chooses an episode's tied props, by having a simulated puppy play it first.
//
// A par isn't enough to make an episode winnable. Some shelves are in two cameras' shots, and the
// director may cut between those two until she has picked up a prop that the puppy needed.
import random
import ./broadcast { Action, Broadcast }
import ./props { Prop }
import ./puzzles { Puzzle, Wish }
import ./studio { Spot }

// That's four steps a second, which is about what a person manages.
const beats_per_move = 2

// The puzzle that an episode has unless the player chooses another.
pub fn own_puzzle(episode: Int) -> Puzzle { puzzle_for(episode, puzzles.wish_for(episode)) }

pub fn puzzle_for(episode: Int, wish: Wish) -> Puzzle {
  // Stream 0 decides the shelves and the camera work.
  var rng = random.stream(episode, 1), candidates = puzzles.with_two_ties(wish)
  rng.shuffle(edit candidates)

  // If the simulated puppy loses whatever is tied, no pair is known to be better than the first.
  candidates.first_where(puzzle => can_win_at_par(episode, puzzle)) else candidates[0]
}

fn can_win_at_par(episode: Int, puzzle: Puzzle) -> Bool {
  puzzle.solutions.any(loot => {
    var show = Broadcast(episode, copy puzzle)
    wins_at_par_by_hiding(loot, edit show)
  })
}

fn wins_at_par_by_hiding(loot: [Prop], edit show: Broadcast) -> Bool {
  // A rehearsal counts only if a player who did the same would get every star but the one for
  // staying unseen.
  claim if result { show.stars() + Int(show.was_seen) == 3 }

  for prop in loot {
    while not show.is_over()
        and next_move(show, prop, show.puppy.spot.nearest_den()) is some(action) {
      if show.puppy.can_bark() { show.apply(:bark) }
      if action == :grab_or_drop and needs_preference_for_taken(prop, loot, show) { return false }
      show.apply(action)
      for _ in 0..beats_per_move { show.apply(:tick) }
    }

    if not show.stock.is_stolen(prop) { return false }
  }

  while not show.is_over() { show.apply(:tick) }
  show.is_won() and show.took() == show.puzzle.par
}

// The simulated puppy never counts on space preferring a prop that it has already taken. It would
// need that where the heap has an unwanted prop that space would otherwise grab first. A player may
// count on it, but this rule stays so that each episode keeps its puzzle: without it, some, such as
// episodes 0, 44 and 53, would get other ties.
fn needs_preference_for_taken(wanted: Prop, loot: [Prop], show: Broadcast) -> Bool {
  heap = show.stock.spot_of(wanted) else return false
  Prop.all.any(other => {
    could_be_grabbed = show.stock.spot_of(other) == heap and not show.puzzle.is_tied(other)
    could_be_grabbed and not loot.has(other) and other.is_listed_before(wanted)
  })
}

// Returns the next move in carrying a prop to `goal`, or none once it's there, in a den or hers.
pub fn next_move(show: Broadcast, prop: Prop, goal: Spot) -> Action? {
  here = show.puppy.spot
  if show.stock.carried is not none {
    if here.is_hidden() or here == goal or is_risky(show, here) { return :grab_or_drop }
    (direction, next) = try here.way_to(goal)
    return if is_risky(show, next) { :tick } else { :trot(direction) }
  }

  spot = try show.stock.in_the_open(prop)
  if spot == goal { return none }
  if here.way_to(spot) is some((direction, _)) { return :trot(direction) }
  if is_risky(show, here) { :tick } else { :grab_or_drop }
}

fn is_risky(show: Broadcast, spot: Spot) -> Bool {
  show.is_in_shot(spot) or (show.director.next is some(camera) and camera.covers(spot))
}
