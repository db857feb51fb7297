// One episode of the show. There are no ports here: the same seed, puzzle and actions give the same
// episode.
import random
import ./cameras { Director }
import ./halves
import ./patter { Remark }
import ./plans { Plan }
import ./presenter { Event, Presenter }
import ./props { Prop }
import ./puppy { Puppy }
import ./puzzles { Puzzle }
import ./rules
import ./stock { Stock }
import ./studio { Direction, Spot }

pub const beat = 125ms

// `tick` is the passing of one beat. The others are the player's.
pub type Action = tick | trot(Direction) | grab_or_drop | bark

pub data Line { time: Duration, remark: Remark }

pub fn timestamp(time: Duration) -> Text {
  "{time.seconds() / 60}:{(time.seconds() % 60).zero_pad(2)}"
}

pub type Broadcast {
  pub readonly puzzle: Puzzle,
  pub readonly stock: Stock,
  pub readonly presenter: Presenter,
  pub readonly director: Director,
  pub readonly puppy: Puppy,
  pub readonly time: Duration = 0s,
  // All that she has said.
  pub readonly lines: List<Line>,
  // Each prop that the puppy has grabbed, even if it has since dropped or lost it.
  pub readonly taken: List<Prop> = [],
  // Whether she or the viewers have seen a prop grabbed or carried.
  pub readonly was_seen: Bool = false,
  // Varies her wording from one episode to the next.
  first_turn: u8,
}
  // No prop vanishes, and one that she has used can't also be lying around or in the puppy's mouth.
  claim every prop: Prop { @stock.has(prop) != @presenter.mind.picked_up.has(prop) }

  // Once she has picked a prop up, it stays hers, and the puppy can never get at it.
  claim every method {
    every prop in (old self).presenter.mind.picked_up {
      (@presenter.holding == prop or @presenter.model.has(prop))
        and @stock.carried != prop
        and @stock.spot_of(prop) is none
    }
  }

  // A prop's shelf never changes.
  claim every method { @stock.homes == (old self).stock.homes }

  // A prop that hasn't been taken is on its shelf until she picks it up, and she never misses it.
  claim every prop: Prop { not @stock.home_of(prop).is_hidden() }
  claim every prop: Prop {
    if not @taken.has(prop) {
      not @presenter.mind.misses(prop)
        and (@stock.spot_of(prop) == @stock.home_of(prop) or @presenter.mind.picked_up.has(prop))
    }
  }

  // A tied prop is never taken.
  claim every prop in @puzzle.tied { not @taken.has(prop) }

  // The puzzle never changes, no theft is forgotten, and "seen" never goes back to "unseen".
  claim every method { identical(@puzzle, (old self).puzzle) }
  claim every method {
    every prop in (old self).taken { @taken.has(prop) }
  }
  claim every method { @was_seen or not (old self).was_seen }

  // Nothing comes off the model.
  claim every method { (old self).presenter.model.is_prefix_of(@presenter.model) }

  // Nothing that she has said is lost or rewritten.
  claim every method { (old self).lines.is_prefix_of(@lines) }

pub fn Broadcast.new(seed: Int, take puzzle: Puzzle) -> Broadcast {
  claim result.taken.is_empty() and not result.was_seen
  claim rules.she_overlooks_nothing(result)

  var rng = random.new(seed)
  layout = stock.shuffled_layout(edit rng)
  first_turn = u8(rng.below(256))
  Broadcast {
    puzzle,
    stock: Stock(layout),
    presenter: Presenter(layout),
    director: Director(rng),
    puppy: Puppy(),
    lines: [Line { time: 0s, remark: patter.greeting() }],
    first_turn,
  }
}

pub fn Broadcast.is_over(self) -> Bool { @presenter.has_finished }
pub fn Broadcast.plan(self) -> Plan { @presenter.mind.plan }
pub fn Broadcast.is_in_shot(self, spot: Spot) -> Bool { @director.live.covers(spot) }
pub fn Broadcast.excuses(self) -> List<Line> { @lines.filter(line => line.remark.is_excuse) }

pub fn Broadcast.is_won(self) -> Bool {
  // Nobody ever wins having taken fewer than par.
  claim if result { @took() >= @puzzle.par }

  spec left = @presenter.mind.available
  prove if @plan().project == @puzzle.wish.project { puzzles.grants(@puzzle.wish, left) }
  prove every prop in @puzzle.tied { left.has(prop) }
  prove @took() >= Prop.all.count(prop => not left.has(prop))

  @is_over() and @plan().project == @puzzle.wish.project
}

pub fn Broadcast.took(self) -> Int { Prop.all.count(prop => @taken.has(prop)) }

pub fn Broadcast.stars(self) -> Int {
  claim 0 <= result <= 3
  claim (result > 0) == (@presenter.has_finished and @plan().project == @puzzle.wish.project)
  claim if result > 0 { (result == 3) == (@took() == @puzzle.par and not @was_seen) }
  claim if result > 0 { (result == 1) == (@took() > @puzzle.par and @was_seen) }

  if @is_won() { 1 + Int(@took() <= @puzzle.par) + Int(not @was_seen) } else { 0 }
}

pub fn Broadcast.tally(self) -> Text {
  "took {@took()}, par {@puzzle.par}, {if @was_seen { "seen" } else { "unseen" }}"
}

// The props that she's counting on and that haven't been stolen.
pub fn Broadcast.obtainable(self) -> List<Prop> {
  @presenter.mind.available.filter(prop => not @stock.is_stolen(prop))
}

// The viewers mustn't see the puppy, or see the prop vanish.
fn Broadcast.is_safe_to_grab(self, prop: Prop) -> Bool {
  @stock.spot_of(prop) is some(spot) and not @is_in_shot(spot) and not @is_in_shot(@puppy.spot)
}

// Sorts props into the order in which space tries them, which is also how the stage stacks a heap.
// Tied ones come last. Of the rest, what's underfoot comes first, and then what has been taken.
pub fn Broadcast.in_grab_order(self, choices: [Prop]) -> List<Prop> {
  choices.sorted_by(prop => {
    (@puzzle.is_tied(prop), @stock.spot_of(prop) != @puppy.spot, not @taken.has(prop))
  })
}

pub fn Broadcast.within_reach_in_grab_order(self) -> List<Prop> {
  @in_grab_order(@stock.within_reach(@puppy.spot))
}

// Returns the prop that a grab would get.
pub fn Broadcast.prop_to_grab(self) -> Prop? {
  claim if result is some(prop) {
    rules.is_there_for_the_taking(prop, self)
  } else {
    every prop: Prop { not rules.is_there_for_the_taking(prop, self) }
  }

  claim if result is some(chosen) {
    every prop: Prop {
      if rules.is_there_for_the_taking(prop, self) { not rules.is_preferred(prop, chosen, self) }
    }
  }

  @within_reach_in_grab_order()
    .first_where(prop => not @puzzle.is_tied(prop) and @is_safe_to_grab(prop))
}

// This is the only way that a show changes, so it keeps each of the rules in rules.stet.
pub fn Broadcast.apply(edit self, action: Action) {
  // What she knows
  claim rules.she_misses_props_fairly(old self, self)
  claim rules.she_finds_props_fairly(old self, action, self)
  claim rules.she_takes_in_all_that_she_sees(old self, self)
  claim rules.nothing_vanishes_before_her_eyes(old self, self)
  claim rules.her_search_is_thorough(old self, action, self)

  // Trotting and grabbing
  claim rules.the_puppy_moves_only_as_asked(old self, action, self)
  claim rules.props_are_taken_fairly(old self, action, self)
  claim rules.a_theft_off_camera_succeeds(old self, action, self)
  claim rules.loot_is_kept_until_dropped_or_caught(old self, action, self)

  // The cameras
  claim rules.no_theft_succeeds_on_camera(old self, self)
  claim rules.only_a_caught_puppy_has_to_sit(old self, self)
  claim rules.no_camera_goes_live_without_warning(old self, self)

  // Time
  claim rules.moves_take_no_time(old self, action, self)
  claim rules.a_bark_stalls_her(old self, action, self)
  claim rules.she_waits_until_she_is_free(old self, action, self)
  claim rules.a_finished_show_is_final(old self, self)

  // The stars
  claim rules.just_the_grabs_are_counted(old self, self)
  claim rules.taking_back_is_free(old self, self)
  claim rules.seen_tells_the_truth(old self, self)

  if not @is_over() { @act(action) }
  if not @is_over() { @judge_the_scene() }
}

// The first half of `apply`, before the cameras and the presenter react.
fn Broadcast.act(edit self, action: Action) {
  proved require not @is_over()

  claim halves.keeps_most_rules(old self, action, self)
  claim halves.she_has_yet_to_glance(old self, self)
  claim halves.nobody_is_caught_yet(old self, action, self)
  claim if @is_over() { rules.she_takes_in_all_that_she_sees(old self, self) }

  match action {
    :tick => @tick()
    :trot(direction) => @puppy.trot(direction)
    :grab_or_drop => @grab_or_drop()
    :bark => @bark()
  }
}

fn Broadcast.tick(edit self) {
  proved require not @is_over()

  @time += beat
  @let_her_work()
  if @is_over() { return }

  @director.tick(@presenter.spot)
  @puppy.tick()
}

fn Broadcast.let_her_work(edit self) {
  proved require not @is_over()

  // This claim keeps the proof of `act` quick.
  claim halves.she_has_yet_to_glance(old self, self)

  before = @plan()
  if @presenter.work(edit @stock) is some(event) { @narrate(event, before) }
}

fn Broadcast.grab_or_drop(edit self) {
  proved require not @is_over()

  // These claims sum up a grab or a drop, which keeps `apply`'s proof within the search's limit.
  claim if @stock.carried is some(prop) and old @stock.carried != prop {
    old @stock.carried is none and (old self).prop_to_grab() == prop
  }

  claim every prop: Prop {
    if @stock.carried != prop and old @stock.carried != prop {
      @stock.spot_of(prop) == (old @stock).spot_of(prop)
    }
  }

  claim every prop: Prop {
    if rules.she_sees_it_grabbed(prop, old self, self) {
      @presenter.mind.misses(prop)
    } else {
      @presenter.mind.expected_spot(prop) == (old @presenter).mind.expected_spot(prop)
    }
  }

  claim if old @stock.carried is some(prop) and not @puppy.is_in_disgrace() {
    @stock.spot_of(prop) is some(spot) and (spot == @puppy.spot or spot.is_in_den_with(@puppy.spot))
  }

  claim rules.a_theft_off_camera_succeeds(old self, :grab_or_drop, self)
  claim rules.taking_back_is_free(old self, self)
  claim rules.just_the_grabs_are_counted(old self, self)
  claim rules.the_puppy_moves_only_as_asked(old self, :grab_or_drop, self)
  claim halves.she_has_yet_to_glance(old self, self)

  if @puppy.is_in_disgrace() { return }

  if @stock.carried is not none {
    @stock.drop_at(@puppy.spot)
  } else if @prop_to_grab() is some(prop) {
    // This step keeps the proof of `taking_back_is_free` quick.
    prove every dropped in @taken {
      if @stock.spot_of(dropped) == @puppy.spot {
        rules.is_there_for_the_taking(dropped, self) and @taken.has(prop)
      }
    }

    spot = @stock.spot_of(prop) else panic("it's within reach")
    @stock.grab(prop)
    @puppy.cancel_step()
    @taken.push_unique(prop)
    before = @plan()
    if @presenter.witness_theft(prop, spot) is some(event) {
      @was_seen = true
      @narrate(event, before)
    }
  }
}

fn Broadcast.bark(edit self) {
  if not @puppy.can_bark() { return }

  @puppy.bark()
  event = @presenter.hear_bark(@puppy.spot)
  @narrate(event, @plan())
}

// The second half of `apply`. The cameras and the presenter judge the same scene that the player is
// about to see.
fn Broadcast.judge_the_scene(edit self) {
  proved require not @is_over()

  claim halves.nobody_moves(old self, self)
  claim halves.a_thief_is_judged(old self, self)
  claim halves.she_is_put_right(old self, self)
  claim rules.she_overlooks_nothing(self)

  @catch_thief()
  @let_her_glance()

  // Her glance passes over a prop that she has already given up on, but that still counts as seen.
  if @stock.carried is not none and @presenter.sees(@puppy.spot) { @was_seen = true }
}

fn Broadcast.catch_thief(edit self) {
  proved require not @is_over()

  // These claims sum up a catch, which keeps `apply`'s proof within the search's limit.
  claim @stock.carried == if @is_in_shot(@puppy.spot) { none } else { old @stock.carried }
  claim if @stock.carried == old @stock.carried { identical(self, old self) } else { @was_seen }
  claim every prop: Prop {
    if old @stock.carried == prop and @is_in_shot(@puppy.spot) {
      @stock.spot_of(prop) == (old @stock).home_of(prop)
        and @presenter.mind.expected_spot(prop) == @stock.spot_of(prop)
        and @puppy.is_in_disgrace()
    } else {
      @stock.spot_of(prop) == (old @stock).spot_of(prop)
        and @presenter.mind.expected_spot(prop) == (old @presenter).mind.expected_spot(prop)
    }
  }

  prop = @stock.carried else return
  if not @is_in_shot(@puppy.spot) { return }

  @stock.return_to_shelf()
  @puppy.sit_in_disgrace()
  @was_seen = true
  before = @plan()
  event = @presenter.hear_of_rescue(prop, @stock.home_of(prop))
  @narrate(event, before)
}

// She takes in all that's in her sight at once, since her next step may turn her away from it.
fn Broadcast.let_her_glance(edit self) {
  proved require not @is_over()

  // These claims sum up her glance, which keeps `apply`'s proof within the search's limit.
  claim terminates
  claim @presenter.has_only_glanced(old @presenter, @stock, @puppy.spot)
  claim every prop: Prop { not @presenter.overlooks(prop, @stock, @puppy.spot) }
  claim every prop: Prop {
    if @presenter.mind.misses(prop) and not (old @presenter).mind.misses(prop) {
      @stock.carried == prop and @presenter.sees(@puppy.spot)
    }
  }

  claim every prop: Prop {
    if (old @presenter).mind.misses(prop) and @stock.in_the_open(prop) is none {
      @presenter.mind.misses(prop)
    }
  }

  claim every spot: Spot { @presenter.sees(spot) == (old @presenter).sees(spot) }

  loop {
    // Each glance puts one belief right, and changes nothing else about her.
    invariant @presenter.has_only_glanced(old @presenter, @stock, @puppy.spot)
    decreases @presenter.oversights(@stock, @puppy.spot)

    before = copy @presenter.mind.plan
    event = @presenter.glance(@stock, @puppy.spot) else return
    @narrate(event, before)
  }
}

fn Broadcast.narrate(edit self, event: Event, before: Plan) {
  var remark = patter.about(event, @plan(), @lines.size + @first_turn)
  remark.explain_change(before, @plan(), @presenter.mind.picked_up)
  @lines.push(Line { time: @time, remark })
}
