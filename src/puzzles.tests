// Most tests play this puzzle. It's written out because solving it is too slow to do for each of
// their shows, or as a constant while they're built.
pub const untied_bed = Puzzle {
  wish: :bed,
  tied: [],
  par: 5,
  solutions: [
    [:tube, :roll, :baguette, :ball, :tape],
    [:cloth, :paper, :tape, :glue, :honey],
    [:cloth, :pancake, :tape, :glue, :honey],
    [:paper, :pancake, :tape, :glue, :honey],
    [:cloth, :ball, :tape, :glue, :honey],
    [:paper, :ball, :tape, :glue, :honey],
    [:pancake, :ball, :tape, :glue, :honey],
  ],
}

test "the puzzle that's written out for the tests is the one that the program works out" {
  expect Puzzle.of(:bed, []) == untied_bed
}

fn par_of(wish: Wish, tied: [Prop]) -> Int? { Puzzle.of(wish, tied)?.par }

test "ties can raise par" {
  expect par_of(:bed, []) == 5
  expect par_of(:bed, [:glue, :tube]) == 6
  expect par_of(:bed, [:tape, :tube]) == 7
  expect par_of(:ship, []) == 3
  expect par_of(:ship, [:glue]) == 4
  expect par_of(:ship, [:tape]) == 5
}

test "ties can leave a wish with no par" {
  expect par_of(:robot, [:tube, :cloth]) is none
  expect par_of(:lighthouse, [:tube, :roll]) is none
  expect par_of(each(Wish.all), Prop.all) is none
}

test "all but two props can be tied" { expect par_of(:lighthouse, Prop.all[2..]) == 2 }

test "odd episodes wish for the dog bed, and even ones take turns" {
  expect [7, 10, 12, 14, 16, 0].map(episode => wish_for(episode))
    == [:bed, :lighthouse, :ship, :robot, :theater, :theater]
  expect wish_for(each(1, 3, 5, 9, 4_294_967_295)) == :bed
}

test "two ties for the lighthouse have exactly one of its three possible towers" {
  pairs = with_two_ties(:lighthouse).map(puzzle => puzzle.tied)
  expect pairs.all(tied => tied.size == 2 and tied.count(prop => prop.shape == :long) == 1)
  expect Set.of(pairs).size == 3 * 11
}
