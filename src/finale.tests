import ./player
import ./props { Prop }

fn episode_without(loot: [Prop], seed: Int = 1) -> Broadcast {
  var show = player.untied_show(seed)
  player.steal(edit show, loot)
  player.watch_to_the_end(edit show)
  show
}

test "a castle that went to plan has no excuses" {
  lines = report(episode_without([]))
  expect lines[0] == "TODAY SHE MADE A MODEL CASTLE"
  expect lines.last() == "She didn't need any. What a good dog."
}

test "the object lists its stand-ins, and what was left over from the castle" {
  text = report(episode_without([:glue, :honey, :tape])).join("\n")
  expect text.contains("mast: cardboard tube\n")
  expect text.contains("rigging: syrupy pancake (she meant to)")
  expect text.contains("Purely decorative: the kitchen roll.")
}

test "only the wish wins, and any other verdict names it" {
  (made, wish) = (each(Project.all), each(Wish.all))
  lines = verdict(made, wish)
  expect lines.all(line => line.size <= 74)
  expect lines.join("").contains("YOU WIN") == (made == wish.project)
  if made != wish.project {
    expect lines.join("").contains("wished for a {wish.project.title}")
  }
}

test "each wish has its own winning joke" {
  expect Set.of(Wish.all.map(wish => verdict(wish.project, wish))).size == 5
}

test "a loser is told whether they left her too much or too little" {
  expect verdict(:lighthouse, :robot)[1]
    == "You wished for a robot, but left her enough for a lighthouse."
  expect verdict(each(Project.robot, :dog_bed, :sculpture), :lighthouse)[1]
    == "You wished for a lighthouse, but she gave up on something it needed."
}

fn check_transcript(show: Broadcast) {
  expect report(show).all(row => row.size <= 74)
  text = report(show).map(row => row.trim()).join(" ")
  var rest: Str = text
  for line in show.lines {
    if line.remark.is_excuse {
      rest = rest.cut_text(line.remark.text).1 else panic("it lacks {line.remark.text}")
    } else {
      expect not text.contains(line.remark.text)
    }
  }
}

test "the transcript has every excuse in order, and no other chatter" (
  seed: Int,
  loot: List<Prop>,
) {
  check_transcript(episode_without(loot, seed))
}

test "the transcript is whole when it has hundreds of excuses, and the same ones over again" {
  var show = player.untied_show(4)
  shelf = show.stock.homes[Int(Prop.carton)]
  player.trot_to(edit show, shelf)
  while not show.presenter.sees(shelf) { show.apply(:tick) }
  for _ in 0..300 { show.apply(:grab_or_drop) }
  player.watch_to_the_end(edit show)

  expect show.excuses().size == 300
  check_transcript(show)
}
