// Counts the castle's parts whose props this project has a use for.
fn shared_with_castle(project: Project) -> Int {
  var unfilled = project.parts(), kept = 0
  for original in Project.castle.parts() {
    at = unfilled.find_where(part => part.accepts(original.ideal)) else continue
    _ = unfilled.remove(at)
    kept += 1
  }

  kept
}

test "the book is in order of how much of the castle survives" {
  expect Project.all.map(project => shared_with_castle(project)) == [5, 4, 4, 2, 2, 2, 1, 1, 0]
}

test "a project that has a use for more of the castle is closer to it" {
  (one, other) = (each(Project.all), each(Project.all))
  if shared_with_castle(one) > shared_with_castle(other) {
    expect one.is_closer_than(other) and not other.is_closer_than(one)
  }
}

test "no project needs a stand-in when the shelves are full" {
  parts = each(Project.all).parts()
  for part in parts {
    expect part.accepts(part.ideal)
    expect parts.count(other => other.ideal == part.ideal) == 1
  }
}
