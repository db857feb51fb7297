const den = Spot { x: 3, y: 12 }

fn full_stock(seed: Int = 1) -> Stock {
  var rng = random.new(seed)
  Stock(shuffled_layout(edit rng))
}

// Moves a prop without the puppy's help, and without any time passing.
pub fn place(edit stock: Stock, prop: Prop, spot: Spot) {
  stock.grab(prop)
  expect stock.carried == prop
  stock.drop_at(spot)
}

test "each prop starts in a place of its own" (seed: Int) {
  expect Set.of(full_stock(seed).homes) == Set.of(studio.prop_places)
}

test "a prop can be reached from one step away, but not two" {
  stock = full_stock()
  home = stock.home_of(:glue)
  expect stock.within_reach(Spot { x: home.x + 1, y: home.y + 1 }) == [:glue]
  expect stock.within_reach(Spot { x: home.x + 2, y: home.y }).is_empty()
}

test "a prop is stolen in a mouth or a den, but not on the open floor" {
  var stock = full_stock()
  place(edit stock, :glue, den)
  place(edit stock, :tape, Spot { x: 4, y: 12 })
  stock.grab(:honey)
  expect Prop.all.filter(prop => stock.is_stolen(prop)) == [:glue, :honey]

  stock.return_to_shelf()
  expect stock.carried is none and stock.spot_of(:honey) == stock.home_of(:honey)
}

test "a hoard spreads over its den, and piles up when that's full" {
  var stock = full_stock()
  for prop in Prop.all { place(edit stock, prop, den) }
  expect Set.of(stock.spots).size == 8
  expect stock.spots.all(place => place is some(spot) and spot.is_hidden() and spot.x < 4)
}
