fn all_but(stolen: [Prop]) -> List<Prop> { Prop.all.filter(prop => not stolen.has(prop)) }
fn plan_without(stolen: [Prop]) -> Plan { original().revised(all_but(stolen), []) }

test "with every prop she makes the castle, by the book" { expect plan_without([]) == original() }

test "one missing prop brings in just one stand-in" {
  expect plan_without([:tube]).cast == [:carton, :baguette, :roll, :cloth, :glue]
  expect plan_without([:glue, :tape]).cast == [:carton, :tube, :roll, :cloth, :honey]
}

test "one baguette can't be two towers" {
  expect plan_without([:tube, :roll]).project == :lighthouse
}

test "the pancake is saved for the rigging, and can't be a sail as well" {
  expect plan_without([:glue, :tape, :honey])
    == Plan { project: :ship, cast: [:carton, :tube, :cloth, :paper, :pancake] }
  expect plan_without([:glue, :tape, :honey, :paper]).project == :theater
}

test "stealing too much goes past the dog bed" {
  expect plan_without([:glue, :tape, :honey, :paper, :pancake]).project == :dog_bed
  expect plan_without([:glue, :tape, :honey, :paper, :pancake, :cloth]).project == :cat_basket
  expect plan_without(Prop.all) == Plan { project: :sculpture, cast: [] }
}

test "a stand-in gives way to the real thing, unless she has picked it up" {
  improvised = plan_without([:tube])
  expect improvised.revised(Prop.all, [:carton]) == original()
  expect improvised.revised(Prop.all, [:carton, :baguette]) == improvised
}

test "losing a prop that she doesn't need changes nothing" (stolen: List<Prop>, spare: Prop) {
  plan = plan_without(stolen)
  if not plan.cast.has(spare) { expect plan.revised(all_but(stolen + [spare]), []) == plan }
}

fn subset<T: Copy>(items: [T], bits: Int) -> List<T> {
  var chosen = List<T>()
  for at, item in items {
    if ((bits >> at) & 1) == 1 { chosen.push(item) }
  }

  chosen
}

// Hall's theorem needs no search: the parts can all be filled exactly when every group of them has
// at least as many props that suit one of its members.
fn has_enough(parts: [Part], available: [Prop]) -> Bool {
  for bits in 0..1 << parts.size {
    group = subset(parts, bits)
    if available.count(prop => group.any(part => part.accepts(prop))) < group.size { return false }
  }

  true
}

test "for every set of props, the closest project is the one that Hall's theorem gives" {
  set_time_limit(120s)
  for bits in 0..1 << Prop.all.size {
    available = subset(Prop.all, bits)
    expect closest(available)
      == Project.all.first_where(project => has_enough(project.parts(), available))
  }
}

test "every project can be forced, and the dog bed takes five thefts" {
  set_time_limit(120s)
  var fewest = Map<Project, Int>()
  for bits in 0..1 << Prop.all.size {
    stolen = subset(Prop.all, bits)
    edit thefts = fewest.get_or_insert(closest(all_but(stolen)), stolen.size)
    thefts = min(thefts, stolen.size)
  }

  expect fewest.size == Project.all.size
  expect fewest.get(:dog_bed) == 5
}
