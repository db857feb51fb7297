// Where the props really are, whatever the presenter may believe.
import random
import ./props { Prop }
import ./studio { Spot }

// A spot for each prop, in the order of `Prop.all`.
pub type Layout = [Spot; props.count]

pub fn shuffled_layout(edit rng: random.Rng) -> Layout {
  claim every home in result { not home.is_hidden() }

  var layout = [studio.workplace; props.count]
  for at, place in studio.prop_places { layout[at] = place }
  rng.shuffle(edit layout)
  layout
}

// The props that the presenter hasn't picked up. `carried` is the one in the puppy's mouth.
pub type Stock {
  pub readonly homes: Layout,
  spots: [Spot?; props.count],
  pub readonly carried: Prop? = none,
}
  claim if @carried is some(prop) { @spots[Int(prop)] is none }

pub fn Stock.new(homes: Layout) -> Stock {
  var spots: [Spot?; props.count] = [none; props.count]
  for at, home in homes { spots[at] = home }
  Stock { homes, spots }
}

// Returns the prop's place in front of its shelf, wherever it is now.
pub fn Stock.home_of(self, prop: Prop) -> Spot { @homes[Int(prop)] }

// Returns none if the presenter or the puppy has it.
pub fn Stock.spot_of(self, prop: Prop) -> Spot? { @spots[Int(prop)] }

pub fn Stock.has(self, prop: Prop) -> Bool { @spot_of(prop) is not none or @carried == prop }

pub fn Stock.has_prop_on(self, spot: Spot) -> Bool { @spots.has(spot) }

// Returns where the prop is lying, unless that's in a den.
pub fn Stock.in_the_open(self, prop: Prop) -> Spot? {
  spot = try @spot_of(prop)
  if spot.is_hidden() { none } else { spot }
}

pub fn Stock.is_stolen(self, prop: Prop) -> Bool {
  claim result == (@carried == prop or (@spot_of(prop) is some(spot) and spot.tile() == :den))

  @has(prop) and @in_the_open(prop) is none
}

// Returns the props that are on this spot or next to it.
pub fn Stock.within_reach(self, from: Spot) -> List<Prop> {
  claim every prop: Prop {
    result.has(prop) == (@spot_of(prop) is some(spot) and spot.distance(from) <= 1)
  }

  Prop.all.filter(prop => @spot_of(prop) is some(spot) and spot.distance(from) <= 1)
}

pub fn Stock.grab(edit self, prop: Prop) {
  require @carried is none and @spot_of(prop) is not none

  @spots[Int(prop)] = none
  @carried = prop
}

pub fn Stock.drop_at(edit self, spot: Spot) {
  prop = @carried else return
  @spots[Int(prop)] = if spot.is_hidden() { @room_near(spot) } else { spot }
  @carried = none
}

// A hoard is spread over its den while there's room, so that any of it can be taken out again.
fn Stock.room_near(self, spot: Spot) -> Spot {
  claim result == spot or result.is_in_den_with(spot)

  free = studio.spots.filter(other => other.is_in_den_with(spot) and not @has_prop_on(other))
  free.min_by(other => other.distance(spot)) else spot
}

pub fn Stock.return_to_shelf(edit self) {
  prop = @carried else return
  @spots[Int(prop)] = @home_of(prop)
  @carried = none
}

pub fn Stock.use_up(edit self, prop: Prop) { @spots[Int(prop)] = none }
