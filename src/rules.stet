// The longer rules of the show, each about the episode before and after one action.
// `Broadcast.apply` is proved to keep them. None of this is built into the program.
import ./broadcast { Action, Broadcast }
import ./props { Prop }

spec fn she_looks_for(prop: Prop, before: Broadcast, action: Action) -> Bool {
  action == :tick and before.presenter.is_looking_for(prop)
}

spec fn is_caught_with(prop: Prop, before: Broadcast, after: Broadcast) -> Bool {
  before.stock.carried == prop and after.is_in_shot(after.puppy.spot) and not after.is_over()
}

// She comes to believe that a prop is back, or has moved, only if it's really there, and she sees
// it, has just looked for it, or has been shown it by the floor manager.
pub spec fn she_finds_props_fairly(before: Broadcast, action: Action, after: Broadcast) -> Bool {
  every prop: Prop {
    if after.presenter.mind.expected_spot(prop) is some(spot)
        and before.presenter.mind.expected_spot(prop) != spot {
      after.stock.spot_of(prop) == spot
        and (after.presenter.sees(spot)
          or (she_looks_for(prop, before, action) and spot.tile() != :den)
          or is_caught_with(prop, before, after))
    }
  }
}

// When she looks for a prop, she misses it if it's in a den or a mouth. Otherwise she picks it up
// if it's at her feet, or learns where it is. There's no other way for her to pick one up.
pub spec fn her_search_is_thorough(before: Broadcast, action: Action, after: Broadcast) -> Bool {
  her = after.presenter
  every prop: Prop {
    if not she_looks_for(prop, before, action) {
      her.mind.picked_up.has(prop) == before.presenter.mind.picked_up.has(prop)
    } else if before.stock.spot_of(prop) is some(spot) and spot.tile() != :den {
      if spot == her.spot { her.holding == prop } else { her.mind.expected_spot(prop) == spot }
    } else {
      her.mind.misses(prop) or is_caught_with(prop, before, after)
    }
  }
}
