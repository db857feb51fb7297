// Counts the castle's parts whose props this project has a use for.
fn shared_with_castle(project: Project) -> Int {
  var unfilled = project.parts(), kept = 0
  for original in Project.castle.parts() {
    at = unfilled.find_where(part => part.accepts(original.ideal)) else continue
    _ = unfilled.remove(at)
    kept += 1
  }

  kept
}

test "the book is in order of how much of the castle survives" {
  expect Project.all.map(project => shared_with_castle(project)) == [5, 4, 4, 2, 2, 2, 1, 1, 0]
}

test "no project needs a stand-in when the shelves are full" {
  parts = each(Project.all).parts()
  for part in parts {
    expect part.accepts(part.ideal)
    expect parts.count(other => other.ideal == part.ideal) == 1
  }
}
