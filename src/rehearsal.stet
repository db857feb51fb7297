// Chooses an episode's tied props, by having an understudy play it first.
//
// A par isn't enough to make an episode winnable. Some shelves are in two cameras' shots, and the
// director may cut between those two until she has picked up a prop that the puppy needed.
import random
import ./broadcast { Action, Broadcast }
import ./props { Prop }
import ./puzzles { Puzzle, Wish }
import ./studio { Spot }

// That's four steps a second, which is about what a person manages.
const beats_per_move = 2

// The puzzle that an episode has unless the player chooses another.
pub fn own_puzzle(episode: Int) -> Puzzle { puzzle_for(episode, puzzles.wish_for(episode)) }

pub fn puzzle_for(episode: Int, wish: Wish) -> Puzzle {
  // Stream 0 decides the shelves and the camera work.
  var rng = random.stream(episode, 1), candidates = puzzles.with_two_ties(wish)
  rng.shuffle(edit candidates)

  // If the understudy loses whatever is tied, no pair is known to be better than the first.
  candidates.first_where(puzzle => can_win_at_par(episode, puzzle)) else candidates[0]
}

fn can_win_at_par(episode: Int, puzzle: Puzzle) -> Bool {
  puzzle.solutions.any(loot => {
    var show = Broadcast(episode, copy puzzle)
    wins_at_par_by_hiding(loot, edit show)
  })
}

fn wins_at_par_by_hiding(loot: [Prop], edit show: Broadcast) -> Bool {
  // A rehearsal counts only if a player who did the same would get every star but the one for
  // staying unseen.
  claim if result { show.stars() + Int(show.was_seen) == 3 }

  for prop in loot {
    while not show.is_over()
        and next_move(show, prop, nearest_den(show.puppy.spot)) is some(action) {
      if show.puppy.can_bark() { show.apply(:bark) }
      if action == :grab_or_drop and is_muddled(prop, loot, show) { return false }
      show.apply(action)
      for _ in 0..beats_per_move { show.apply(:tick) }
    }

    if not show.stock.is_stolen(prop) { return false }
  }

  while not show.is_over() { show.apply(:tick) }
  show.is_won() and show.took() == show.puzzle.par
}

// This prop has been dropped on one that isn't loot, and only comes first there because space
// prefers what has been taken. The understudy doesn't count on that (see NOTES.md).
fn is_muddled(prop: Prop, loot: [Prop], show: Broadcast) -> Bool {
  heap = show.stock.spot_of(prop) else return false
  Prop.all[..Int(prop)].any(other => {
    show.stock.spot_of(other) == heap and not show.puzzle.is_tied(other) and not loot.has(other)
  })
}

pub fn nearest_den(spot: Spot) -> Spot {
  Spot { x: if spot.x < 13 { 3 } else { 23 }, y: 12 }
}

// Returns the next move in carrying a prop to `goal`, or none once it's there, in a den or hers.
pub fn next_move(show: Broadcast, prop: Prop, goal: Spot) -> Action? {
  here = show.puppy.spot
  if show.stock.carried is not none {
    if here.is_hidden() or here == goal or is_risky(show, here) { return :grab_or_drop }
    (direction, next) = try here.way_to(goal)
    return if is_risky(show, next) { :tick } else { :trot(direction) }
  }

  spot = try show.stock.in_the_open(prop)
  if spot == goal { return none }
  if here.way_to(spot) is some((direction, _)) { return :trot(direction) }
  if is_risky(show, here) { :tick } else { :grab_or_drop }
}

fn is_risky(show: Broadcast, spot: Spot) -> Bool {
  show.is_in_shot(spot) or (show.director.next is some(camera) and camera.covers(spot))
}
