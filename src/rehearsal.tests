import ./player

test "episode 10 ties just one possible tower, and the same pair each time" {
  tied = own_puzzle(10).tied
  expect [Prop.tube, :roll, :baguette].count(prop => tied.has(prop)) == 1
  expect own_puzzle(10).tied == tied
}

test "episodes 1 to 40 keep their pairs, and have at least twelve different ones" {
  pairs = List.filled_by(40, at => own_puzzle(at + 1).tied_names())
  expect Set.of(pairs).size >= 12
  expect pairs == [
    "roll, tape", "baguette, glue", "paper, tube", "honey, pancake",
    "tape, wool", "roll, shoebox", "carton, pancake", "cloth, cushion",
    "cloth, glue", "glue, roll", "ball, tape", "honey, shoebox",
    "honey, shoebox", "pancake, wool", "cloth, wool", "baguette, shoebox",
    "paper, tube", "cloth, tube", "glue, tube", "baguette, tape",
    "carton, paper", "carton, roll", "paper, tube", "carton, roll",
    "carton, pancake", "baguette, cushion", "ball, paper", "glue, wool",
    "paper, roll", "pancake, paper", "baguette, tape", "ball, carton",
    "carton, paper", "honey, roll", "baguette, cushion", "cushion, glue",
    "tape, tube", "cloth, cushion", "ball, glue", "glue, tape",
  ]
}

test "whatever the wish, the two ties spoil one of its smallest winning sets" {
  (episode, wish) = (each(0, 1, 2, 3, 9999, 4_294_967_295), each(Wish.all))
  tied = puzzle_for(episode, wish).tied
  untied = Puzzle.of(wish, []) else panic("it has a par")
  expect Set.of(tied).size == 2 and untied.solutions.any(loot => loot.any(prop => tied.has(prop)))
}

// Tries hiding this loot in every order, without a bark.
fn can_win_quietly(show: Broadcast, loot: [Prop]) -> Bool {
  if loot.is_empty() {
    var rest = copy show
    player.watch_to_the_end(edit rest)
    return rest.is_won() and rest.took() == show.puzzle.par
  }

  loot.all(prop => show.stock.has(prop)) and loot.any(first => {
    var next = copy show
    player.steal(edit next, [first])
    next.stock.is_stolen(first) and can_win_quietly(next, loot.filter(prop => prop != first))
  })
}

fn check_winnable(episode: Int) {
  show = Broadcast(episode, own_puzzle(episode))
  expect show.puzzle.solutions.any(loot => can_win_quietly(show, loot))
}

test "episodes 1 to 40 can each be won at par, at four steps a second" {
  check_winnable(each(1..=40))
}

test "an episode can be won even if the cameras never leave some of its shelves" {
  check_winnable(each(307, 1227, 1693, 1695, 1872, 5946, 7418, 8390))
}
