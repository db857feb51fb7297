// What each half of `Broadcast.apply` does. Its rules are proved from these two summaries, which
// keeps that proof within the search's limit. So a new rule may need a new fact here. None of this
// is built into the program.
import ./broadcast { Action, Broadcast }
import ./props { Prop }
import ./rules
import ./studio { Spot }

// The first half, `Broadcast.act`

// These rules hold halfway, so the second half only has to keep them.
pub spec fn keeps_most_rules(before: Broadcast, action: Action, after: Broadcast) -> Bool {
  rules.she_finds_props_fairly(before, action, after)
    and rules.nothing_vanishes_before_her_eyes(before, after)
    and rules.her_search_is_thorough(before, action, after)
    and rules.the_puppy_moves_only_as_asked(before, action, after)
    and rules.props_are_taken_fairly(before, action, after)
    and rules.a_theft_off_camera_succeeds(before, action, after)
    and rules.no_camera_goes_live_without_warning(before, after)
    and rules.moves_take_no_time(before, action, after)
    and rules.a_bark_stalls_her(before, action, after)
    and rules.she_waits_until_she_is_free(before, action, after)
    and rules.just_the_grabs_are_counted(before, after)
    and rules.taking_back_is_free(before, after)
}

// So far, only her search or the grab itself can have told her that a prop is missing, and only
// the grab can have made the puppy seen.
pub spec fn she_has_yet_to_glance(before: Broadcast, after: Broadcast) -> Bool {
  saw_the_grab =
    after.stock.carried is some(loot) and rules.she_sees_it_grabbed(loot, before, after)
  after.was_seen == (before.was_seen or saw_the_grab) and every prop: Prop {
    if rules.she_comes_to_miss(prop, before, after) {
      rules.she_looks_in_vain(prop, before, after) or rules.she_sees_it_grabbed(prop, before, after)
    }
  }
}

// The puppy hasn't been made to sit, and still has its prop unless it dropped it. If it has just
// grabbed one, that was off camera.
pub spec fn nobody_is_caught_yet(before: Broadcast, action: Action, after: Broadcast) -> Bool {
  puppy = after.puppy.spot
  if after.puppy.is_in_disgrace() and not before.puppy.is_in_disgrace() { return false }

  prop = before.stock.carried else {
    loot = after.stock.carried else return true
    return action == :grab_or_drop and rules.is_there_for_the_taking(loot, before)
  }

  if action != :grab_or_drop or before.puppy.is_in_disgrace() { return after.stock.carried == prop }
  after.stock.carried is none
    and after.stock.spot_of(prop) is some(spot)
    and (spot == puppy or spot.is_in_den_with(puppy))
}

// The second half, `Broadcast.judge_the_scene`

pub spec fn nobody_moves(before: Broadcast, after: Broadcast) -> Bool {
  (was, her) = (before.presenter, after.presenter)
  after.puppy.spot == before.puppy.spot
    and after.puppy.pending == before.puppy.pending
    and her.spot == was.spot
    and her.facing == was.facing
    and her.beats_to_wait() == was.beats_to_wait()
    and her.holding == was.holding
    and her.model == was.model
    and her.mind.picked_up == was.mind.picked_up
    and her.has_finished == was.has_finished
    and every spot: Spot { her.sees(spot) == was.sees(spot) }
}

// A thief that's in the live shot has to sit, and its prop goes home. One that's there or in her
// sight is seen.
pub spec fn a_thief_is_judged(before: Broadcast, after: Broadcast) -> Bool {
  (loot, puppy) = (before.stock.carried, before.puppy.spot)
  is_caught = loot is not none and before.is_in_shot(puppy)
  is_spotted = loot is not none and before.presenter.sees(puppy)
  after.was_seen == (before.was_seen or is_caught or is_spotted)
    and after.puppy.is_in_disgrace() == (before.puppy.is_in_disgrace() or is_caught)
    and after.stock.carried == (if is_caught { none } else { loot })
    and every prop: Prop {
      if is_caught and loot == prop {
        after.stock.spot_of(prop) == before.stock.home_of(prop)
      } else {
        after.stock.spot_of(prop) == before.stock.spot_of(prop)
      }
    }
}

// She's put right about a prop that's rescued or that she overlooked, and about no other.
pub spec fn she_is_put_right(before: Broadcast, after: Broadcast) -> Bool {
  (was, her, puppy) = (before.presenter, after.presenter, before.puppy.spot)
  every prop: Prop {
    is_rescued = before.stock.carried == prop and before.is_in_shot(puppy)
    if is_rescued or was.overlooks(prop, before.stock, puppy) {
      her.mind.expected_spot(prop) == after.stock.spot_of(prop)
    } else {
      her.mind.expected_spot(prop) == was.mind.expected_spot(prop)
    }
  }
}
