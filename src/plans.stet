// Chooses what to make, and from what.
import ./projects { Part, Project }
import ./props { Prop }

// `cast` has the prop that plays each of the project's parts, in the same order.
pub data Plan { project: Project, cast: List<Prop> }

// Returns none if the plan has no use for this prop.
pub fn Plan.part_of(self, prop: Prop) -> Part? { @project.parts()[try @cast.find(prop)] }

// Each part has an available prop that suits it, and no prop plays two parts.
pub spec fn is_cast(cast: [Prop], parts: [Part], available: [Prop]) -> Bool {
  cast.size == parts.size and every at in 0..cast.size {
    available.has(cast[at]) and parts[at].accepts(cast[at]) and not cast[..at].has(cast[at])
  }
}

// Returns every way to fill these parts. Taking the first prop that suits each wouldn't do: the
// pancake might become a sail when it's the only thing left that could be the rigging.
fn casts(parts: [Part], available: [Prop]) -> List<List<Prop>> {
  claim every cast in result { is_cast(cast, parts, available) }
  claim every cast: List<Prop> {
    if is_cast(cast, parts, available) { result.has(cast) }
  }

  if parts.is_empty() { return [[]] }

  last = parts.size - 1
  var found = List<List<Prop>>()
  starts = casts(parts[..last], available)
  for done, start in starts {
    // Nothing is overlooked: each cast that extends an earlier start has been found.
    invariant every cast: List<Prop> {
      if is_cast(cast, parts, available) and starts[..done].has(cast[..last]) { found.has(cast) }
    }

    for tried, prop in available {
      invariant every cast: List<Prop> {
        if is_cast(cast, parts, available)
            and (starts[..done].has(cast[..last])
              or (cast[..last] == start and available[..tried].has(cast[last]))) {
          found.has(cast)
        }
      }

      if parts[last].accepts(prop) and not start.has(prop) { found.push(start + [prop]) }
    }
  }

  prove every cast: List<Prop> {
    if is_cast(cast, parts, available) { is_cast(cast[..last], parts[..last], available) }
  }

  found
}

pub fn can_finish(project: Project, available: [Prop]) -> Bool {
  not casts(project.parts(), available).is_empty()
}

// No cast at all would finish a project that's closer than this one.
pub spec fn has_none_closer(project: Project, available: [Prop]) -> Bool {
  every other: Project, cast: List<Prop> {
    if other.is_closer_than(project) { not is_cast(cast, other.parts(), available) }
  }
}

pub spec fn is_closest(project: Project, available: [Prop]) -> Bool {
  has_none_closer(project, available)
    and any cast: List<Prop> { is_cast(cast, project.parts(), available) }
}

pub fn closest(available: [Prop]) -> Project {
  claim is_closest(result, available)
  claim every other: Project { is_closest(other, available) == (other == result) }

  Project.all.first_where(project => can_finish(project, available))
    else panic("a sculpture needs no props")
}

// The castle that was promised to the viewers.
pub fn original() -> Plan {
  Plan { project: :castle, cast: Project.castle.parts().map(part => part.ideal) }
}

pub spec fn wasted_props(cast: [Prop], picked_up: [Prop]) -> Int {
  picked_up.count(prop => not cast.has(prop))
}

pub spec fn stand_in_count(cast: [Prop], parts: [Part]) -> Int {
  range_list(0, parts.size).count(at => cast.get(at) != parts.get(at)?.ideal)
}

// No other cast wastes fewer of the props that she has picked up, or as few with fewer stand-ins.
pub spec fn is_thriftiest(
  cast: [Prop],
  parts: [Part],
  available: [Prop],
  picked_up: [Prop],
) -> Bool {
  opaque
  every other: List<Prop> {
    if is_cast(other, parts, available) {
      wasted_props(cast, picked_up) < wasted_props(other, picked_up)
        or (wasted_props(cast, picked_up) == wasted_props(other, picked_up)
          and stand_in_count(cast, parts) <= stand_in_count(other, parts))
    }
  }
}

// Ranks the casts of one project. The best wastes the fewest props that she has already picked up,
// then has the fewest stand-ins, and then brings in the fewest props that she hasn't announced.
fn awkwardness(
  cast: [Prop],
  parts: [Part],
  picked_up: [Prop],
  announced: [Prop],
) -> (Int, Int, Int) {
  claim result.0 == wasted_props(cast, picked_up) and result.1 == stand_in_count(cast, parts)

  var stand_ins = 0
  for at, part in parts {
    if cast[at] != part.ideal { stand_ins += 1 }
  }

  wasted = picked_up.count(prop => not cast.has(prop))
  (wasted, stand_ins, cast.count(prop => not announced.has(prop)))
}

// Returns the plan to follow instead of this one, now that these props are available.
pub fn Plan.revised(self, available: [Prop], picked_up: [Prop]) -> Plan {
  claim is_cast(result.cast, result.project.parts(), available)
  claim has_none_closer(result.project, available)
  claim is_thriftiest(result.cast, result.project.parts(), available, picked_up)

  project = closest(available)
  parts = project.parts()
  choices = casts(parts, available)

  // In a tie she keeps the cast that she has, so that props don't swap parts for no reason.
  cast = choices.min_by(choice => (awkwardness(choice, parts, picked_up, @cast), choice != @cast))
    else panic("the closest project has a cast")
  Plan { project, cast }
}
