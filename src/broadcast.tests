import ./player
import ./rehearsal
import ./stock { place }

// Returns an episode in which the puppy is standing on the glue, in the live shot or out of it.
fn at_the_glue(is_in_shot: Bool) -> Broadcast {
  var show = player.untied_show(1)
  player.trot_to(edit show, show.stock.home_of(:glue))
  while show.is_in_shot(show.puppy.spot) != is_in_shot { show.apply(:tick) }
  show
}

test "a good dog gets a castle, and no excuses" (seed: Int) {
  var show = player.untied_show(seed)
  player.watch_to_the_end(edit show)
  expect show.plan() == plans.original() and show.excuses().is_empty()
}

test "a prop can be grabbed only off the air" (is_in_shot: Bool) {
  var show = at_the_glue(is_in_shot)
  show.apply(:grab_or_drop)
  expect (show.stock.carried == :glue) == not is_in_shot
}

test "a puppy that's caught on the air loses its prop, and has to sit for a while" {
  var show = at_the_glue(false)
  shelf = show.puppy.spot
  show.apply(:grab_or_drop)
  while not show.is_in_shot(shelf) { show.apply(:tick) }
  expect show.stock.carried is none and show.stock.spot_of(:glue) == shelf
  expect not show.presenter.mind.misses(:glue)
  expect show.excuses().last() is some(line) and line.time == show.time

  show.apply(:trot(:down))
  expect show.puppy.spot == shelf
  for _ in 0..20 { show.apply(:tick) }
  show.apply(:trot(:down))
  expect show.puppy.spot != shelf
}

test "a puppy in disgrace can't trot, bark or grab for two and a half seconds" {
  var show = at_the_glue(false)
  show.apply(:grab_or_drop)
  while show.stock.carried is not none { show.apply(:tick) }

  (shelf, caught_at) = (show.puppy.spot, show.time)
  while show.time < caught_at + 2.5s {
    before = copy show
    for action in [Action.trot(:down), :bark, :grab_or_drop] { show.apply(action) }
    expect show.puppy == before.puppy and show.stock == before.stock and show.lines == before.lines
    show.apply(:tick)
  }

  show.apply(:trot(:down))
  expect show.puppy.spot != shelf
}

test "a puppy in disgrace can't grab even off the air" {
  var show = at_the_glue(false)
  show.puppy.sit_in_disgrace()
  show.apply(:grab_or_drop)
  expect show.stock.carried is none
}

test "with an empty mouth, the puppy crosses the live shot at eight steps a second" {
  var show = player.untied_show(1)
  while show.time < 2s {
    show.apply(:trot(:right))
    show.apply(:tick)
  }

  expect show.is_in_shot(Spot { x: 13, y: 12 })
  expect show.puppy.spot == Spot { x: 3 + 16, y: 12 } and show.excuses().is_empty()
}

test "a puppy at her heels can't take what she has picked up, or what's on the model" (seed: Int) {
  var show = player.untied_show(seed)
  while not show.is_over() {
    if show.puppy.spot.way_to(show.presenter.spot) is some((direction, _)) {
      show.apply(:trot(direction))
    }

    if show.stock.within_reach(show.puppy.spot).is_empty() { show.apply(:grab_or_drop) }
    expect show.stock.carried is none
    show.apply(:tick)
  }

  expect show.presenter.model == [:carton, :tube, :roll, :cloth, :glue]
}

test "she sees a prop go from the edge of her sight, though the puppy is just beyond it" {
  var show = player.untied_show(4)
  shelf = show.stock.home_of(:carton)
  player.trot_to(edit show, Spot { x: shelf.x - 1, y: shelf.y })
  while not show.presenter.sees(shelf) { show.apply(:tick) }

  show.apply(:grab_or_drop)
  expect show.stock.carried == :carton and not show.presenter.sees(show.puppy.spot)
  expect show.presenter.mind.misses(:carton) and show.plan().cast[0] == :shoebox
  expect show.excuses() is [line] and line.remark.text.contains("big carton")
  expect show.tally() == "took 1, par 5, seen"
}

test "a prop that's underfoot comes before one that's a step away" {
  var show = player.untied_show(1)
  (left, right) = (Spot { x: 0, y: 9 }, Spot { x: 1, y: 9 })
  place(edit show.stock, :glue, left)
  place(edit show.stock, :tape, right)
  player.trot_to(edit show, left)
  expect show.within_reach_in_grab_order() == [:glue, :tape]
  player.trot_to(edit show, right)
  expect show.within_reach_in_grab_order() == [:tape, :glue]
}

test "of two props beside it, the puppy gets the one that's off camera" {
  var show = player.untied_show(1)
  (on_camera, off_camera) = each((Prop.baguette, Prop.honey), (Prop.honey, Prop.baguette))
  place(edit show.stock, on_camera, Spot { x: 11, y: 11 })
  place(edit show.stock, off_camera, Spot { x: 9, y: 11 })
  player.trot_to(edit show, Spot { x: 10, y: 11 })
  expect show.is_safe_to_grab(off_camera) and not show.is_safe_to_grab(on_camera)

  show.apply(:grab_or_drop)
  expect show.stock.carried == off_camera
}

test "space passes over a tied prop underfoot, for one that's a step away" {
  var show = player.chosen_show(1, :bed, [:honey])
  shelf = show.stock.home_of(:honey)
  player.trot_to(edit show, shelf)
  show.apply(:grab_or_drop)
  expect show.is_safe_to_grab(:honey) and show.stock.carried is none

  place(edit show.stock, :wool, Spot { x: shelf.x - 1, y: shelf.y })
  show.apply(:grab_or_drop)
  expect show.stock.carried == :wool and show.stock.spot_of(:honey) == shelf
}

test "she uses a tied prop like any other" {
  var tied = player.chosen_show(1, :bed, [:tube, :glue]), untied = player.untied_show(1)
  player.watch_to_the_end(edit tied)
  player.watch_to_the_end(edit untied)
  expect tied.presenter == untied.presenter and tied.lines == untied.lines
}

// Returns an episode in which she has given up on the glue, and so on the castle.
fn without_glue() -> Broadcast {
  var show = player.untied_show(1)
  for prop in [Prop.glue, :tape, :honey] { place(edit show.stock, prop, Spot { x: 0, y: 13 }) }
  while show.plan().project == :castle { show.apply(:tick) }
  show
}

test "the excuse for a new project renames what's on the model" {
  expect without_glue().excuses().last() is some(line)
    and line.remark.text.contains("the keep was the hull")
}

test "a lost prop counts again as soon as she sees it, even in a heap that she only passes" {
  heap = Spot { x: 8, y: 11 }
  var show = without_glue()
  for prop in [Prop.baguette, :shoebox, :ball, :cushion, :glue] {
    place(edit show.stock, prop, heap)
  }

  while not show.presenter.sees(heap) {
    expect show.presenter.mind.misses(:glue) and not show.is_over()
    show.apply(:tick)
  }

  expect show.presenter.mind.expected_spot(:glue) == heap
  player.watch_to_the_end(edit show)
  expect show.plan().project == :castle
}

test "a lost prop stays lost if it's put back where she never looks" {
  corner = Spot { x: 26, y: 11 }
  var show = without_glue()
  place(edit show.stock, :glue, corner)
  while not show.is_over() {
    show.apply(:tick)
    expect not show.presenter.sees(corner) and show.presenter.mind.misses(:glue)
  }

  expect show.plan().project == :ship
}

test "she sees the puppy carry a prop that she has given up on, though she says nothing" {
  var show = player.untied_show(1)
  place(edit show.stock, :glue, show.puppy.spot)
  expect show.presenter.witness_theft(:glue, studio.workplace) == :saw_taken(:glue)
  show.apply(:grab_or_drop)
  player.trot_to(edit show, Spot { x: 9, y: 8 })
  expect show.stock.carried == :glue and not show.was_seen

  show.apply(:bark)
  expect show.presenter.sees(show.puppy.spot) and show.was_seen
  expect show.lines.all(line => not line.remark.text.contains("glue"))
}

test "a bark, or being seen with an empty mouth, costs nothing" {
  var show = player.untied_show(1)
  player.trot_to(edit show, Spot { x: 13, y: 8 })
  show.apply(:bark)
  expect show.is_in_shot(show.puppy.spot) and show.presenter.sees(show.puppy.spot)
  expect show.tally() == "took 0, par 5, unseen"
}

test "a bark turns her toward the puppy, and needs an excuse" {
  var show = player.untied_show(1)
  show.apply(:bark)
  expect show.presenter.facing == :left and show.excuses().size == 1
}

test "a bark makes the show three seconds longer, whatever she's doing" (seed: Int, beats: u8) {
  var quiet = player.untied_show(seed)
  for _ in 0..beats { quiet.apply(:tick) }
  var noisy = copy quiet
  noisy.apply(:bark)
  player.watch_to_the_end(edit quiet)
  player.watch_to_the_end(edit noisy)
  expect noisy.time == quiet.time + 3s
}

test "the puppy can bark every ten seconds, and no sooner" {
  var show = player.untied_show(1)
  while show.time < 25s {
    show.apply(:bark)
    show.apply(:tick)
  }

  expect show.excuses().map(line => line.time) == [0s, 10s, 20s]
}

test "barking without a break slows the show, but can't stop it" {
  var quiet = player.untied_show(1), noisy = player.untied_show(1)
  player.watch_to_the_end(edit quiet)
  while not noisy.is_over() {
    noisy.apply(:bark)
    noisy.apply(:tick)
    expect noisy.time < quiet.time * 2
  }

  expect noisy.time > quiet.time
}

fn dog_beds_in_20_episodes(loot: [Prop]) -> Int {
  var wins = 0
  for seed in 0..20 {
    var show = player.untied_show(seed)
    player.steal(edit show, loot)
    player.watch_to_the_end(edit show)
    if show.plan().project == :dog_bed { wins += 1 }
  }

  wins
}

test "there's time to force a dog bed, in more ways than one" {
  expect dog_beds_in_20_episodes([:glue, :honey, :tape, :paper, :pancake]) >= 18
  expect dog_beds_in_20_episodes([:tube, :baguette, :roll, :ball, :tape]) >= 12
}

type Antic = steal(Prop, moves: u8) | go(Spot) | wait(u8) | act(Action)

// Checks the rules in NOTES.md from the outside, across one action.
fn checked_apply(edit show: Broadcast, action: Action) {
  (was, had, said) = (copy show.presenter.mind, show.stock.carried, show.lines.size)
  watched =
    Prop.all.filter(prop => show.stock.spot_of(prop) is some(spot) and show.presenter.sees(spot))
  (taken, was_seen) = (Set.of(show.taken), show.was_seen)
  show.apply(action)
  her = show.presenter
  new_excuses =
    show.lines[said..].filter(line => line.remark.is_excuse).map(line => line.remark.text).join(" ")
  for prop in Prop.all {
    places = [show.stock.spot_of(prop) is not none, show.stock.carried == prop, her.holding == prop]
    expect places.count(is_there => is_there) + her.model.count(other => other == prop) == 1

    if her.mind.misses(prop) and not was.misses(prop) {
      expect show.stock.is_stolen(prop)
      expect was.errand() == (prop, her.spot)
        or (show.stock.carried == prop and watched.has(prop))
        or (show.stock.carried == prop and her.spot.distance(show.puppy.spot) <= 4)
    }

    if her.holding != prop and her.mind.expected_spot(prop) != was.expected_spot(prop) {
      expect new_excuses.contains(prop.title)
    }
  }

  is_first_grab = had is none and show.stock.carried is some(prop) and not taken.has(prop)
  expect show.took() == taken.size + Int(is_first_grab)
  is_spotted = show.stock.carried is some(prop) and (watched.has(prop) or her.sees(show.puppy.spot))
  expect show.was_seen == (was_seen or show.puppy.is_in_disgrace() or is_spotted)

  if show.stock.carried is not none { expect not show.is_in_shot(show.puppy.spot) }
  if had is none and action != :grab_or_drop { expect show.stock.carried is none }
  if her.mind.plan != was.plan { expect show.excuses().last()?.time == show.time }
  if her.mind.plan.project != was.plan.project {
    // The last word of its title is what she calls it: a castle, a ship, a bed.
    expect new_excuses.contains(
      her.mind.plan.project.title.words().last() else panic("it has a title")
    )
  }
}

test "no antics break a rule, or keep the show from ending" (seed: Int, antics: List<Antic>) {
  var show = player.untied_show(seed)
  for antic in antics {
    match antic {
      :steal(prop, moves) => for _ in 0..moves {
        action = player.next_move(show, prop) else break
        checked_apply(edit show, action)
        checked_apply(edit show, :tick)
      }
      :go(goal) => while not show.is_over()
          and show.puppy.spot.way_to(goal) is some((direction, _)) {
        checked_apply(edit show, :trot(direction))
        checked_apply(edit show, :tick)
      }
      :wait(beats) => for _ in 0..beats { checked_apply(edit show, :tick) }
      :act(action) => checked_apply(edit show, action)
    }
  }

  player.watch_to_the_end(edit show)
  expect show.plan().cast.all(prop => show.presenter.model.has(prop))
}

const open_floor: List<Spot> = studio.spots.filter(spot => spot.tile() is :floor | :prop_place)

// Where the puppy has left a prop. The number chooses a spot on the open floor.
type Fate = untouched | hidden | strewn(u16)

// This reaches messes that a few antics seldom make.
fn Broadcast.ransack(edit self, fates: [Fate; props.count]) {
  for at, fate in fates {
    prop = Prop.all[at]
    if @stock.spot_of(prop) is none { continue }

    to = match fate {
      :untouched => continue
      :hidden => Spot { x: 0, y: 13 }
      :strewn(choice) => open_floor[choice % open_floor.size]
    }

    place(edit @stock, prop, to)
  }
}

test "the show ends wherever the props are left, even with one in the puppy's mouth" (
  seed: Int,
  first: [Fate; props.count],
  seconds: u8,
  second: [Fate; props.count],
  kept: Prop,
) {
  var show = player.untied_show(seed)
  show.ransack(first)
  for _ in 0..Int(seconds) * 8 { checked_apply(edit show, :tick) }
  show.ransack(second)
  if show.stock.spot_of(kept) is not none { show.stock.grab(kept) }

  deadline = show.time + 10m
  while not show.is_over() {
    checked_apply(edit show, :tick)
    expect show.time < deadline
  }

  expect show.plan().cast.all(prop => show.presenter.model.has(prop))
  expect show.lines.last() is some(line)
    and line.remark.text.contains("one {show.plan().project.title}")
}

test "until she looks for a hidden prop, she does and says just what she would have anyway" (
  seed: Int,
  loot: List<Prop>,
) {
  var calm = player.untied_show(seed), robbed = player.untied_show(seed)
  for prop in Set.of(loot) { place(edit robbed.stock, prop, Spot { x: 0, y: 13 }) }
  while not calm.is_over() {
    calm.apply(:tick)
    robbed.apply(:tick)
    if calm.presenter.holding is some(prop) and loot.has(prop) {
      expect Prop.all.filter(other => robbed.presenter.mind.misses(other)) == [prop]
      return
    }

    expect robbed.presenter == calm.presenter and robbed.lines == calm.lines
  }
}

// Returns episode 16, in which she has just given up on the cushion and announced a cat basket. She
// has all of the puppet theater but the ball.
fn settling_for_a_cat_basket() -> Broadcast {
  var show = Broadcast(16, rehearsal.own_puzzle(16))
  player.steal(edit show, [:pancake, :tape, :glue, :honey, :ball, :cushion])
  player.trot_to(edit show, show.stock.spot_of(:ball) else panic("it's in a den"))
  while not show.is_over() and show.plan().project != :cat_basket { show.apply(:tick) }
  expect show.presenter.spot == show.stock.home_of(:cushion)
  show
}

fn Broadcast.wait_for_her_at(edit self, spot: Spot) {
  while @presenter.spot != spot {
    @apply(:tick)
    expect not @is_over()
  }
}

test "as she turns to say goodbye, she sees a prop that's back, and makes the closer project" {
  var show = settling_for_a_cat_basket()
  show.apply(:grab_or_drop)

  // The puppy creeps up with the ball while she walks back to the table.
  for (goal, cue) in [
    (Spot { x: 1, y: 8 }, Spot { x: 21, y: 9 }),
    (Spot { x: 12, y: 8 }, Spot { x: 17, y: 7 }),
    (Spot { x: 15, y: 8 }, Spot { x: 17, y: 6 }),
  ] {
    player.trot_to(edit show, goal)
    show.wait_for_her_at(cue)
  }

  show.apply(:grab_or_drop)
  expect show.stock.spot_of(:ball) == Spot { x: 15, y: 8 } and timestamp(show.time) == "3:06"
  show.wait_for_her_at(studio.workplace)
  expect show.plan().project == :cat_basket

  while show.presenter.facing != :down { show.apply(:tick) }
  expect show.lines.last() is some(line) and line.remark.text.contains("It's a puppet theater.")
  player.watch_to_the_end(edit show)
  expect show.is_won() and show.presenter.model.last() == :ball
}

test "if the prop stays in its den, she still finishes the further project" {
  var show = settling_for_a_cat_basket()
  player.watch_to_the_end(edit show)
  expect show.plan().project == :cat_basket and timestamp(show.time) == "3:09"
}

test "as she turns to say goodbye, she sees what the puppy carries, and finishes a beat later" {
  front = Spot { x: 13, y: 8 }
  var show = player.untied_show(1)
  while show.presenter.model.size < 5 { show.apply(:tick) }

  // The bark turns her away, and adds three seconds to the five that the last part takes.
  free_at = show.time + 8s
  show.apply(:bark)
  place(edit show.stock, :wool, front)
  player.trot_to(edit show, front)
  while show.time < free_at { show.apply(:tick) }
  show.apply(:grab_or_drop)
  expect show.stock.carried == :wool and not show.was_seen

  player.watch_to_the_end(edit show)
  expect show.was_seen and show.presenter.mind.misses(:wool)
  expect show.plan().project == :castle and show.time == free_at + beat * 2
}
