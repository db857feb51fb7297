const shelf = Spot { x: 3, y: 1 }

fn fresh_mind() -> Mind { Mind([shelf; props.count]) }

test "she fetches the parts in order, and then has nothing to fetch" {
  var mind = fresh_mind()
  while mind.errand() is some((prop, _)) { mind.pick_up(prop) }
  expect mind.picked_up == [:carton, :tube, :roll, :cloth, :glue]
}

test "she gives up the castle, and goes back to it when a tube turns up" {
  var mind = fresh_mind()
  mind.pick_up(:carton)
  mind.lose(:tube)
  mind.lose(:roll)
  expect mind.plan.project == :lighthouse and mind.expected_spot(:tube) is none

  mind.find(:tube, studio.workplace)
  expect mind.plan.project == :castle
  expect mind.errand() == (:tube, studio.workplace)
}
