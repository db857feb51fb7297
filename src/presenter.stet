// The presenter on the studio floor: what she does next, and what she can see.
import ./mind { Mind }
import ./props { Prop }
import ./stock { Layout, Stock }
import ./studio { Direction, Spot }

const sight_range = 4

// How many beats each thing takes her.
const greeting_beats = 40
const step_beats = 4
const pick_up_beats = 12
const attach_beats = 40
const fluster_beats = 40
const startle_beats = 24

// Something that she has to say a few words about.
pub type Event =
  | picked_up(Prop)
  | attached(Prop)
  | looked_in_vain(Prop)
  | saw_taken(Prop)
  | found_moved(Prop)
  | turned_up(Prop)
  | rescued(Prop)
  | heard_bark
  | finished

pub type Presenter {
  pub readonly mind: Mind,
  pub readonly spot: Spot = studio.workplace,
  pub readonly facing: Direction = :down,
  pub readonly holding: Prop? = none,
  // The props on the model, in the order that she put them there.
  pub readonly model: List<Prop> = [],
  pub readonly has_finished: Bool = false,
  busy_beats: Size = greeting_beats,
}
  // No prop goes on the model twice.
  claim every prop in @model {
    @model.count(other => other == prop) == 1 and @holding != prop
  }
  claim every prop: Prop {
    @mind.picked_up.has(prop) == (@model.has(prop) or @holding == prop)
  }

  // She keeps to the open floor, out of the dens and off the furniture.
  claim @spot.tile() is :floor | :prop_place

  // The finished object really has all of its parts.
  claim if @has_finished {
    every prop in @mind.plan.cast { @model.has(prop) }
  }

pub fn Presenter.new(layout: Layout) -> Presenter { Presenter { mind: Mind(layout) } }

// The shape of her sight, as README.md gives it, for a spot that's this far to the right of her and
// below her. It shares nothing with `sees`, so that one slip can't change both.
pub spec fn is_in_view(facing: Direction, right: Int, below: Int) -> Bool {
  opaque
  is_in_wedge = match facing {
    :up => -4 <= below and below <= right <= -below
    :down => below <= 4 and -below <= right <= below
    :left => -4 <= right and right <= below <= -right
    :right => right <= 4 and -right <= below <= right
  }

  is_in_wedge or (-1 <= right <= 1 and -1 <= below <= 1)
}

// She sees a wedge in front of her and whatever is at her feet. She's tall enough to see over the
// furniture.
pub fn Presenter.sees(self, other: Spot) -> Bool {
  claim if other.tile() == :den {
    not result
  } else {
    result == is_in_view(@facing, other.x - @spot.x, other.y - @spot.y)
  }

  (dx, dy) = (other.x - @spot.x, other.y - @spot.y)
  ahead = dx * @facing.dx + dy * @facing.dy
  aside = (dx * @facing.dy + dy * @facing.dx).abs()
  not other.is_hidden() and (@spot.distance(other) <= 1 or aside <= ahead <= sight_range)
}

// She needs this prop next, has gone to where she expects it, and isn't busy.
pub spec fn Presenter.is_looking_for(self, prop: Prop) -> Bool {
  @busy_beats == 0 and @holding is none and @mind.errand() == (prop, @spot)
}

pub spec fn Presenter.beats_to_wait(self) -> Int { @busy_beats }

// This prop is in her sight, and isn't as she believes.
pub spec fn Presenter.overlooks(self, prop: Prop, stock: Stock, puppy: Spot) -> Bool {
  if stock.carried == prop { return @sees(puppy) and not @mind.misses(prop) }
  stock.spot_of(prop) is some(spot) and @sees(spot) and @mind.expected_spot(prop) != spot
}

pub spec fn Presenter.oversights(self, stock: Stock, puppy: Spot) -> Int {
  Prop.all.count(prop => @overlooks(prop, stock, puppy))
}

// She's as she was before, except that she may now be right about some props that she overlooked.
pub spec fn Presenter.has_only_glanced(self, before: Presenter, stock: Stock, puppy: Spot) -> Bool {
  @spot == before.spot
    and @facing == before.facing
    and @busy_beats == before.busy_beats
    and @holding == before.holding
    and @model == before.model
    and @mind.picked_up == before.mind.picked_up
    and @has_finished == before.has_finished
    and every prop: Prop {
      @mind.expected_spot(prop) == before.mind.expected_spot(prop)
        or (before.overlooks(prop, stock, puppy)
          and @mind.expected_spot(prop) == stock.spot_of(prop))
    }
}

// Takes in one thing in her sight that isn't as she believed, if there is one.
pub fn Presenter.glance(edit self, stock: Stock, puppy: Spot) -> Event? {
  proved require not @has_finished
  proved require every prop: Prop { stock.has(prop) != @mind.picked_up.has(prop) }

  claim @has_only_glanced(old self, stock, puppy)
  claim if result is none {
    every prop: Prop { not @overlooks(prop, stock, puppy) }
  } else {
    @oversights(stock, puppy) == (old self).oversights(stock, puppy) - 1
  }

  if stock.carried is some(prop) and @sees(puppy) and not @mind.misses(prop) {
    @mind.lose(prop)
    proof one_oversight_fewer(old self, self, prop, stock, puppy)
    return :saw_taken(prop)
  }

  // A gap on a shelf means nothing to her until she needs what was there.
  prop = try Prop.all.first_where(other => {
    stock.spot_of(other) is some(spot) and @sees(spot) and @mind.expected_spot(other) != spot
  })

  was_missing = @mind.misses(prop)
  @mind.find(prop, stock.spot_of(prop) else panic("she has just seen it"))
  proof one_oversight_fewer(old self, self, prop, stock, puppy)
  if was_missing { :turned_up(prop) } else { :found_moved(prop) }
}

proof fn one_oversight_fewer(
  before: Presenter,
  after: Presenter,
  noticed: Prop,
  stock: Stock,
  puppy: Spot,
) {
  require before.overlooks(noticed, stock, puppy)
  require every prop: Prop {
    after.overlooks(prop, stock, puppy)
      == (before.overlooks(prop, stock, puppy) and prop != noticed)
  }

  claim after.oversights(stock, puppy) == before.oversights(stock, puppy) - 1

  count_differs_at(
    Prop.all,
    Int(noticed),
    prop => before.overlooks(prop, stock, puppy),
    prop => after.overlooks(prop, stock, puppy),
  )
}

// The puppy has just taken this prop from that spot. She needn't see the thief to see it go.
pub fn Presenter.witness_theft(edit self, prop: Prop, from: Spot) -> Event? {
  proved require not @has_finished and not @mind.picked_up.has(prop)

  if not @sees(from) { return none }

  @mind.lose(prop)
  :saw_taken(prop)
}

// The floor manager has taken this prop from the puppy, and shows her where he's putting it.
pub fn Presenter.hear_of_rescue(edit self, prop: Prop, shelf: Spot) -> Event {
  proved require not @has_finished

  @mind.find(prop, shelf)
  :rescued(prop)
}

// She stops, and turns toward the noise.
pub fn Presenter.hear_bark(edit self, from: Spot) -> Event {
  claim if @spot.distance(from) <= 4 and not from.is_hidden() { @sees(from) }

  @facing = @spot.direction_of(from)
  @busy_beats += startle_beats
  :heard_bark
}

// Gets on with the model for one beat.
pub fn Presenter.work(edit self, edit stock: Stock) -> Event? {
  proved require not @has_finished

  // She neither learns about a prop nor touches it, unless it's the one that she's looking for.
  claim every prop: Prop {
    if not (old self).is_looking_for(prop) {
      @mind.expected_spot(prop) == (old @mind).expected_spot(prop)
        and @mind.picked_up.has(prop) == (old @mind).picked_up.has(prop)
        and stock.spot_of(prop) == (old stock).spot_of(prop)
    } else if (old stock).in_the_open(prop) == @spot {
      @holding == prop and stock.spot_of(prop) is none
    } else {
      @mind.expected_spot(prop) == stock.in_the_open(prop)
        and not @mind.picked_up.has(prop)
        and stock.spot_of(prop) == (old stock).spot_of(prop)
    }
  }

  if @busy_beats > 0 {
    @busy_beats -= 1
    return none
  }

  if @holding is none and @mind.errand() is some((wanted, spot)) {
    if @spot == spot { return @look_for(wanted, edit stock) }
    @walk_toward(spot)
    return none
  }

  if @spot != studio.workplace {
    @walk_toward(studio.workplace)
    return none
  }

  has_just_turned = @facing != :down
  @facing = :down
  prop = @holding else {
    // She gets a glance at what's in front of the table before she says goodbye.
    if has_just_turned { return none }

    @has_finished = true
    return :finished
  }

  @holding = none
  @model.push(prop)
  @busy_beats = attach_beats
  :attached(prop)
}

fn Presenter.walk_toward(edit self, goal: Spot) {
  (@facing, @spot) = @spot.way_to(goal, :presenter) else panic("the open floor is connected")
  @busy_beats = step_beats - 1
}

// If the prop isn't where she left it, she looks around the whole set before she gives up on it.
fn Presenter.look_for(edit self, wanted: Prop, edit stock: Stock) -> Event {
  proved require not @has_finished and @holding is none
  proved require @mind.plan.cast.has(wanted) and not @mind.picked_up.has(wanted)

  spot = stock.in_the_open(wanted) else {
    @mind.lose(wanted)
    @busy_beats = fluster_beats
    return :looked_in_vain(wanted)
  }

  @busy_beats = pick_up_beats
  if spot != @spot {
    @mind.find(wanted, spot)
    return :found_moved(wanted)
  }

  stock.use_up(wanted)
  @mind.pick_up(wanted)
  @holding = wanted
  :picked_up(wanted)
}
