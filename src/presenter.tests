import random
import ./stock { place }

const den = Spot { x: 3, y: 12 }

fn opening(seed: Int = 1) -> (Presenter, Stock) {
  var rng = random.new(seed)
  layout = stock.shuffled_layout(edit rng)
  (Presenter(layout), Stock(layout))
}

fn work_to_the_end(edit her: Presenter, edit shelves: Stock) -> List<Event> {
  var events = List<Event>()
  while not her.has_finished {
    if her.glance(shelves, den) is some(event) { events.push(event) }
    if her.work(edit shelves) is some(event) { events.push(event) }
  }

  events
}

test "left alone, she makes the castle" (seed: Int) {
  var (her, shelves) = opening(seed)
  events = work_to_the_end(edit her, edit shelves)
  expect her.model == [:carton, :tube, :roll, :cloth, :glue]
  expect events.size == 11 and events.last() == :finished
}

test "she doesn't miss the glue until she goes for it, even if she passes its shelf" (seed: Int) {
  var (her, shelves) = opening(seed)
  place(edit shelves, :glue, den)
  place(edit shelves, :cushion, den)
  events = work_to_the_end(edit her, edit shelves)
  expect events[7..9] == [:attached(:cloth), :looked_in_vain(:glue)]
  expect not her.mind.misses(:cushion)
}

test "a prop that's left in the open is found" {
  var (her, shelves) = opening()
  place(edit shelves, :carton, Spot { x: 4, y: 13 })
  events = work_to_the_end(edit her, edit shelves)
  expect events[..2] == [:found_moved(:carton), :picked_up(:carton)]
}

test "she walks around a den, even to get from one side of it to the other" {
  var (her, shelves) = opening()
  beside_den = Spot { x: 4, y: 13 }
  for (prop, spot) in [(Prop.carton, beside_den), (Prop.shoebox, Spot { x: 0, y: 11 })] {
    place(edit shelves, prop, spot)
    her.mind.find(prop, spot)
  }

  place(edit shelves, :carton, den)
  while not her.has_finished {
    _ = her.work(edit shelves)
    expect not her.spot.is_hidden()
  }

  expect her.model[0] == :shoebox
}

// Draws the eleven by eleven spots around her. She's the @, and sees each o.
fn sight_map(spot: Spot, facing: Direction) -> List<Text> {
  her = Presenter { mind: opening().0.mind, spot, facing }
  studio.spots.filter(other => spot.distance(other) <= 5).chunks(11).map(row => {
    row
      .map(other => if not her.sees(other) { "." } else if other == spot { "@" } else { "o" })
      .join("")
  })
}

test "she sees a wedge of four steps, over the table and a shelf, and one step all around" {
  expect sight_map(studio.workplace, :down) == [
    "...........",
    "...........",
    "...........",
    "...........",
    "....ooo....",
    "....o@o....",
    "....ooo....",
    "...ooooo...",
    "..ooooooo..",
    ".ooooooooo.",
    "...........",
  ]
}

test "her sight stops at the edge of a den" {
  expect sight_map(Spot { x: 5, y: 11 }, :left) == [
    "...........",
    ".o.........",
    ".oo........",
    ".ooo.......",
    ".oooooo....",
    ".oooo@o....",
    "....ooo....",
    "...........",
  ]
}

test "she sees a theft in front of her, but not behind her back or far away" {
  var (her, shelves) = opening()
  shelves.grab(:glue)
  expect her.glance(shelves, Spot { x: 13, y: 3 }) is none
  expect her.glance(shelves, Spot { x: 13, y: 10 }) is none
  expect her.glance(shelves, Spot { x: 17, y: 8 }) is none
  expect her.glance(shelves, Spot { x: 16, y: 8 }) == :saw_taken(:glue)
  expect her.glance(shelves, Spot { x: 16, y: 8 }) is none

  shelves.drop_at(Spot { x: 16, y: 8 })
  expect her.glance(shelves, den) == :turned_up(:glue)
  expect her.mind.plan.cast.has(:glue)
}

test "she faces the way that she walks, and faces the cameras to build" (seed: Int) {
  var (her, shelves) = opening(seed)
  while not her.has_finished {
    from = her.spot
    event = her.work(edit shelves)
    if her.spot != from { expect from.step(her.facing) == her.spot }
    if event is some(:attached(_) | :finished) {
      expect her.spot == studio.workplace and her.facing == :down
    }
  }
}

test "a bark turns her around, so that she sees what the puppy has" {
  var (her, shelves) = opening()
  behind = Spot { x: 13, y: 2 }
  shelves.grab(:glue)
  _ = her.hear_bark(behind)
  expect not her.mind.misses(:glue)
  expect her.glance(shelves, behind) == :saw_taken(:glue)
}

test "a prop that's on the model takes a part in the next plan" {
  var (her, shelves) = opening()
  for prop in [Prop.glue, :tape, :honey] { place(edit shelves, prop, den) }
  _ = work_to_the_end(edit her, edit shelves)
  expect her.mind.plan.project == :ship
  expect her.model == [:carton, :tube, :roll, :cloth, :paper, :pancake]
}

test "with nothing left at all, she still finishes" {
  var (her, shelves) = opening()
  for prop in Prop.all { place(edit shelves, prop, den) }
  _ = work_to_the_end(edit her, edit shelves)
  expect her.mind.plan.project == :sculpture and her.model.is_empty()
}
