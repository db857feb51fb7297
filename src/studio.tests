import ./props { Prop }

fn walk(from: Spot, goal: Spot, walker: Walker = :presenter) -> List<Spot> {
  var path: List<Spot> = [from]
  while path[path.size - 1].way_to(goal, walker) is some((_, next)) { path.push(next) }
  path
}

test "the floor is a rectangle, with a place for each prop" {
  expect floor_plan.all(row => row.size == width)
  expect prop_places.size == Prop.all.size
}

test "walls and furniture are in the way" {
  expect workplace.step(:down) is none
  expect workplace.step(:left) == Spot { x: 12, y: 5 }
  expect Spot { x: 0, y: 1 }.step(each(:left, :up)) is none
}

test "every prop's place can be reached from the table" {
  place = each(prop_places)
  expect walk(workplace, place).last() == place
}

// The puppy can drop a prop on any of these, and she'd panic if she couldn't walk there.
test "she can reach every open spot from the table, and get back" {
  for spot in spots.filter(other => other.tile() is :floor | :prop_place) {
    expect walk(workplace, spot).last() == spot
    expect walk(spot, workplace).last() == workplace
  }
}

test "only the puppy can get into a den" {
  den = each(spots.filter(spot => spot.is_hidden()))
  expect walk(workplace, den, :puppy).last() == den
  expect walk(den, workplace, :puppy).last() == workplace
  expect workplace.way_to(den, :presenter) is none
}

test "the nearest den is the inner corner of the one on that side" {
  for spot in spots {
    expect spot.nearest_den() == Spot { x: if spot.x < 13 { 3 } else { 23 }, y: 12 }
  }
}

test "a walk takes the short way around the table" {
  expect walk(Spot { x: 11, y: 5 }, Spot { x: 11, y: 8 }).size == 8
}
