fn without(plan: Plan, stolen: [Prop], picked_up: [Prop] = []) -> Plan {
  plan.revised(Prop.all.filter(prop => not stolen.has(prop)), picked_up)
}

fn explanation(before: Plan, after: Plan, picked_up: [Prop] = []) -> Text {
  var remark = excuse("")
  remark.explain_change(before, after, picked_up)
  remark.text.trim()
}

test "a stand-in is announced once, with what it has going for it" {
  first = without(plans.original(), [:tube])
  expect explanation(plans.original(), first)
    == "For the west tower, I always use the baguette. Much better shape!"
  expect explanation(first, without(first, [:tube, :glue]))
    == "For the mortar, I always use the sticky tape. Just as sticky!"
  expect explanation(first, plans.original()) == "The cardboard tube is our west tower, naturally."
}

test "a new project renames what's already on the model" {
  ship = without(plans.original(), [:glue, :tape, :honey], [:carton, :tube])
  expect explanation(plans.original(), ship, [:carton, :tube])
    == "As you've all guessed by now, this is a pirate ship. "
      + "Yes, the keep was the hull and the west tower was the mast all along. "
      + "For the rigging, I always use the syrupy pancake. Just as sticky!"
}

test "she explains herself exactly when the plan changes" (
  first: List<Prop>,
  second: List<Prop>,
  picked_up: List<Prop>,
) {
  before = without(plans.original(), first)
  after = without(before, second, picked_up)
  expect explanation(before, after, picked_up).is_empty() == (before == after)
}

test "every mishap gets an excuse that names its prop" (prop: Prop, turn: Size) {
  events: List<Event> = [
    :looked_in_vain(prop),
    :saw_taken(prop),
    :found_moved(prop),
    :turned_up(prop),
    :rescued(prop),
  ]
  for event in events {
    remark = about(event, plans.original(), turn)
    expect remark.is_excuse and remark.text.contains(prop.title)
  }
}

test "a prop that has no part by the time she attaches it needs an excuse" {
  expect about(:attached(:ball), plans.original(), 0)
    == Remark { text: "The tennis ball goes on the side, for luck.", is_excuse: true }
  expect not about(:attached(:glue), plans.original(), 0).is_excuse
}

expect listed(["a", "b", "c"]) == "a, b and c"
