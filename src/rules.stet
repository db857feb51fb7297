// The rules of the show, each about the episode before and after one action.
// `Broadcast.apply` is proved to keep them. None of this is built into the program.
import ./broadcast { Action, Broadcast }
import ./props { Prop }

// Terms that the rules share

spec fn she_looks_for(prop: Prop, before: Broadcast, action: Action) -> Bool {
  action == :tick and before.presenter.is_looking_for(prop)
}

pub spec fn she_looks_in_vain(prop: Prop, before: Broadcast, after: Broadcast) -> Bool {
  after.stock.is_stolen(prop) and before.presenter.is_looking_for(prop)
}

pub spec fn she_comes_to_miss(prop: Prop, before: Broadcast, after: Broadcast) -> Bool {
  after.presenter.mind.misses(prop) and not before.presenter.mind.misses(prop)
}

spec fn is_caught_with(prop: Prop, before: Broadcast, after: Broadcast) -> Bool {
  before.stock.carried == prop and after.is_in_shot(after.puppy.spot) and not after.is_over()
}

spec fn is_lying_in_her_sight(prop: Prop, show: Broadcast) -> Bool {
  show.stock.spot_of(prop) is some(spot) and show.presenter.sees(spot)
}

pub spec fn she_sees_it_grabbed(prop: Prop, before: Broadcast, after: Broadcast) -> Bool {
  is_lying_in_her_sight(prop, before) and after.stock.carried == prop
}

// What she knows

// She misses a prop only if it's really gone, and she has looked for it or seen it taken.
pub spec fn she_misses_props_fairly(before: Broadcast, after: Broadcast) -> Bool {
  every prop: Prop {
    if she_comes_to_miss(prop, before, after) {
      she_looks_in_vain(prop, before, after)
        or she_sees_it_grabbed(prop, before, after)
        or (after.stock.carried == prop and after.presenter.sees(after.puppy.spot))
    }
  }
}

// She comes to believe that a prop is back, or has moved, only if it's really there, and she sees
// it, has just looked for it, or has been shown it by the floor manager.
pub spec fn she_finds_props_fairly(before: Broadcast, action: Action, after: Broadcast) -> Bool {
  every prop: Prop {
    if after.presenter.mind.expected_spot(prop) is some(spot)
        and before.presenter.mind.expected_spot(prop) != spot {
      after.stock.spot_of(prop) == spot
        and (after.presenter.sees(spot)
          or (she_looks_for(prop, before, action) and spot.tile() != :den)
          or is_caught_with(prop, before, after))
    }
  }
}

// All that's in her sight is as she believes, and a puppy that's carrying something there is seen.
pub spec fn she_overlooks_nothing(show: Broadcast) -> Bool {
  (her, puppy) = (show.presenter, show.puppy.spot)
  if show.stock.carried is not none and her.sees(puppy) and not show.was_seen { return false }
  every prop: Prop { not her.overlooks(prop, show.stock, puppy) }
}

// While the show is on she overlooks nothing, whatever the scene was before. She gets no glance in
// the beat that ends it, but that beat brings nothing new into her sight.
pub spec fn she_takes_in_all_that_she_sees(before: Broadcast, after: Broadcast) -> Bool {
  if after.is_over() and not she_overlooks_nothing(before) { return true }
  she_overlooks_nothing(after)
}

// No prop leaves a spot that she's watching without her knowledge, whoever takes it and from where.
pub spec fn nothing_vanishes_before_her_eyes(before: Broadcast, after: Broadcast) -> Bool {
  every prop: Prop {
    if is_lying_in_her_sight(prop, before)
        and after.stock.spot_of(prop) != before.stock.spot_of(prop) {
      after.presenter.holding == prop or after.presenter.mind.misses(prop)
    }
  }
}

// When she looks for a prop, she misses it if it's in a den or a mouth. Otherwise she picks it up
// if it's at her feet, or learns where it is. There's no other way for her to pick one up.
pub spec fn her_search_is_thorough(before: Broadcast, action: Action, after: Broadcast) -> Bool {
  her = after.presenter
  every prop: Prop {
    if not she_looks_for(prop, before, action) {
      her.mind.picked_up.has(prop) == before.presenter.mind.picked_up.has(prop)
    } else if before.stock.spot_of(prop) is some(spot) and spot.tile() != :den {
      if spot == her.spot { her.holding == prop } else { her.mind.expected_spot(prop) == spot }
    } else {
      her.mind.misses(prop) or is_caught_with(prop, before, after)
    }
  }
}

// Trotting and grabbing

// The puppy moves only for a trot key: at once, or in the next beat if its step had to wait. A grab
// that gets a prop leaves no step waiting, so any later move is for a later key. Neither a bark nor
// any other space touches the waiting step.
pub spec fn the_puppy_moves_only_as_asked(
  before: Broadcast,
  action: Action,
  after: Broadcast,
) -> Bool {
  (was, puppy) = (before.puppy, after.puppy)
  has_stayed = puppy.spot == was.spot
  has_grabbed = before.stock.carried is none and after.stock.carried is not none
  match action {
    :trot(direction) => (has_stayed or was.spot.step(direction) == puppy.spot)
      and (puppy.pending == was.pending or (has_stayed and puppy.pending == direction))
    :tick => (has_stayed
        or (was.pending is some(direction) and was.spot.step(direction) == puppy.spot))
      and (puppy.pending is none or after.is_over())
    :grab_or_drop | :bark => has_stayed
      and puppy.pending == if has_grabbed { none } else { was.pending }
  }
}

// A prop lies where it is until she picks it up, or the puppy grabs it from a step away at most.
pub spec fn props_are_taken_fairly(before: Broadcast, action: Action, after: Broadcast) -> Bool {
  every prop: Prop {
    if before.stock.spot_of(prop) is some(spot) and after.stock.spot_of(prop) != spot {
      after.presenter.holding == prop
        or (action == :grab_or_drop
          and after.stock.carried == prop
          and spot.distance(after.puppy.spot) <= 1)
    }
  }
}

pub spec fn is_there_for_the_taking(prop: Prop, show: Broadcast) -> Bool {
  if show.puzzle.tied.has(prop) { return false }

  (camera, puppy) = (show.director.live, show.puppy.spot)
  spot = show.stock.spot_of(prop) else return false
  spot.distance(puppy) <= 1 and not camera.covers(spot) and not camera.covers(puppy)
}

// What's underfoot comes before what's a step away. Within each of those, a prop that has been
// taken comes before one that hasn't.
pub spec fn is_preferred(prop: Prop, other: Prop, show: Broadcast) -> Bool {
  is_underfoot = show.stock.spot_of(prop) == show.puppy.spot
  if is_underfoot != (show.stock.spot_of(other) == show.puppy.spot) { return is_underfoot }
  show.taken.has(prop) and not show.taken.has(other)
}

// A grab comes up empty only if there's nothing to take. A puppy that could never take anything
// would keep all of the other rules.
pub spec fn a_theft_off_camera_succeeds(
  before: Broadcast,
  action: Action,
  after: Broadcast,
) -> Bool {
  puppy = before.puppy
  is_free = before.stock.carried is none and not puppy.is_in_disgrace() and not before.is_over()
  if action != :grab_or_drop or not is_free { return true }

  if after.stock.carried is some(loot) { return is_there_for_the_taking(loot, before) }
  every prop: Prop { not is_there_for_the_taking(prop, before) }
}

// A puppy that's caught has to sit, and its prop goes back on its shelf, as the presenter is told.
// Otherwise it keeps the prop until it drops it, at its feet or in the den that it's in.
pub spec fn loot_is_kept_until_dropped_or_caught(
  before: Broadcast,
  action: Action,
  after: Broadcast,
) -> Bool {
  prop = before.stock.carried else return true
  if before.is_over() { return true }

  lying = after.stock.spot_of(prop)
  if action == :grab_or_drop and not before.puppy.is_in_disgrace() {
    lying is some(spot) and (spot == after.puppy.spot or spot.is_in_den_with(after.puppy.spot))
  } else if is_caught_with(prop, before, after) {
    lying == before.stock.home_of(prop)
      and after.presenter.mind.expected_spot(prop) == lying
      and after.puppy.is_in_disgrace()
  } else {
    after.stock.carried == prop
  }
}

// The cameras

// The viewers never see a prop being snatched, and while the show is on, the puppy never keeps one
// in the live shot.
pub spec fn no_theft_succeeds_on_camera(before: Broadcast, after: Broadcast) -> Bool {
  prop = after.stock.carried else return true
  if before.stock.spot_of(prop) is some(spot) and after.is_in_shot(spot) { return false }
  after.is_over() or not after.is_in_shot(after.puppy.spot)
}

pub spec fn only_a_caught_puppy_has_to_sit(before: Broadcast, after: Broadcast) -> Bool {
  if before.puppy.is_in_disgrace() or not after.puppy.is_in_disgrace() { return true }
  before.stock.carried is some(prop) and is_caught_with(prop, before, after)
}

pub spec fn no_camera_goes_live_without_warning(before: Broadcast, after: Broadcast) -> Bool {
  after.director.live == before.director.live or before.director.next == after.director.live
}

// Time

// The player's moves take no time, and don't hurry the cameras.
pub spec fn moves_take_no_time(before: Broadcast, action: Action, after: Broadcast) -> Bool {
  action == :tick or (after.time == before.time and identical(after.director, before.director))
}

// A bark adds three seconds to her wait, and turns her toward the puppy.
pub spec fn a_bark_stalls_her(before: Broadcast, action: Action, after: Broadcast) -> Bool {
  added = after.presenter.beats_to_wait() - before.presenter.beats_to_wait()
  if action == :bark and before.puppy.can_bark() and not before.is_over() {
    added * broadcast.beat.ms() == 3000
      and after.presenter.facing == after.presenter.spot.direction_of(after.puppy.spot)
  } else {
    action == :tick or added == 0
  }
}

// Her wait runs down with the clock, and she gets nothing done until it's over.
pub spec fn she_waits_until_she_is_free(
  before: Broadcast,
  action: Action,
  after: Broadcast,
) -> Bool {
  (was, her) = (before.presenter, after.presenter)
  has_done_nothing = her.spot == was.spot
    and her.holding == was.holding
    and her.model == was.model
    and her.has_finished == was.has_finished
  if action != :tick or before.is_over() { return has_done_nothing }
  was.beats_to_wait() == 0 or (has_done_nothing and her.beats_to_wait() == was.beats_to_wait() - 1)
}

pub spec fn a_finished_show_is_final(before: Broadcast, after: Broadcast) -> Bool {
  not before.is_over() or identical(after, before)
}

// The stars

// A prop counts as taken exactly when it has been in the puppy's mouth.
pub spec fn just_the_grabs_are_counted(before: Broadcast, after: Broadcast) -> Bool {
  every prop: Prop {
    after.taken.has(prop) == (before.taken.has(prop) or after.stock.carried == prop)
  }
}

pub proof fn took_never_falls(before: Broadcast, after: Broadcast) {
  require just_the_grabs_are_counted(before, after)

  claim after.took() >= before.took()
}

// Nothing new counts as taken while the puppy stands on a prop that it has already taken.
pub spec fn taking_back_is_free(before: Broadcast, after: Broadcast) -> Bool {
  every dropped in before.taken {
    if before.stock.spot_of(dropped) == before.puppy.spot { after.taken == before.taken }
  }
}

// The puppy comes to be seen exactly when it's caught on camera, or she sees a prop grabbed or
// carried. What she believes doesn't come into it.
pub spec fn seen_tells_the_truth(before: Broadcast, after: Broadcast) -> Bool {
  is_spotted = if after.stock.carried is some(prop) {
    she_sees_it_grabbed(prop, before, after) or after.presenter.sees(after.puppy.spot)
  } else {
    before.stock.carried is some(prop)
      and is_caught_with(prop, before, after)
      and after.puppy.is_in_disgrace()
  }

  after.was_seen == (before.was_seen or (is_spotted and not after.is_over()))
}
