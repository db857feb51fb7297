// What the presenter believes, and the plan that follows from it. This module can't see where the
// props really are.
import ./plans { Plan }
import ./props { Prop }
import ./stock { Layout }
import ./studio { Spot }

pub type Mind {
  last_seen: Layout,
  // All but the props that she knows to be missing.
  pub readonly available: List<Prop>,
  // The props that are in her hands or on the model.
  pub readonly picked_up: List<Prop>,
  pub readonly plan: Plan,
}
  // She's always making the closest project that she believes she can finish.
  claim plans.is_cast(@plan.cast, @plan.project.parts(), @available)
  claim plans.has_none_closer(@plan.project, @available)
  claim plans.is_thriftiest(@plan.cast, @plan.project.parts(), @available, @picked_up)

  // No prop is picked up twice.
  claim every prop in @picked_up { @picked_up.count(other => other == prop) == 1 }

  // What she has picked up counts as available to every later plan.
  claim every prop in @picked_up { @available.has(prop) }

pub fn Mind.new(layout: Layout) -> Mind {
  claim every prop: Prop { not result.misses(prop) }
  claim every prop: Prop { result.expected_spot(prop) == layout[Int(prop)] }

  Mind { last_seen: layout, available: Prop.all, picked_up: [], plan: plans.original() }
}

pub fn Mind.misses(self, prop: Prop) -> Bool { not @available.has(prop) }

// Returns where she'd go to fetch this prop, or none if she has it or knows that it's missing.
pub fn Mind.expected_spot(self, prop: Prop) -> Spot? {
  claim (result is not none) == (@available.has(prop) and not @picked_up.has(prop))

  if @misses(prop) or @picked_up.has(prop) { none } else { @last_seen[Int(prop)] }
}

// Returns the next prop to fetch and where she expects it, or none if she has all that she needs.
pub fn Mind.errand(self) -> (Prop, Spot)? {
  claim if result is some((prop, spot)) {
    @plan.cast.has(prop) and @expected_spot(prop) == spot
  } else {
    every prop in @plan.cast { @picked_up.has(prop) }
  }

  prop = try @plan.cast.first_where(needed => not @picked_up.has(needed))
  (prop, @last_seen[Int(prop)])
}

pub fn Mind.pick_up(edit self, prop: Prop) {
  proved require @plan.cast.has(prop) and not @picked_up.has(prop)

  @picked_up.push(prop)
}

pub fn Mind.lose(edit self, lost: Prop) {
  proved require not @picked_up.has(lost)

  claim every prop: Prop { @misses(prop) == ((old self).misses(prop) or prop == lost) }
  claim every prop: Prop {
    @expected_spot(prop) == if prop == lost { none } else { (old self).expected_spot(prop) }
  }

  @available.retain(prop => prop != lost)
  @plan = @plan.revised(@available, @picked_up)
}

pub fn Mind.find(edit self, found: Prop, spot: Spot) {
  claim every prop: Prop { @misses(prop) == ((old self).misses(prop) and prop != found) }
  claim if not @picked_up.has(found) { @expected_spot(found) == spot }
  claim every prop: Prop {
    if prop != found { @expected_spot(prop) == (old self).expected_spot(prop) }
  }

  @last_seen[Int(found)] = spot
  if not @available.has(found) {
    @available.push(found)
    @plan = @plan.revised(@available, @picked_up)
  }
}
