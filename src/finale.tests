import ./player
import ./props { Prop }

fn episode_without(loot: [Prop], seed: Int = 1) -> Broadcast {
  var show = Broadcast(seed)
  player.steal(edit show, loot)
  player.watch_to_the_end(edit show)
  show
}

test "a castle that went to plan has no excuses" {
  lines = report(episode_without([]))
  expect lines[0] == "TODAY SHE MADE A MODEL CASTLE"
  expect lines.last() == "She didn't need any. What a good dog."
}

test "the object lists its stand-ins, and what was left over from the castle" {
  text = report(episode_without([:glue, :honey, :tape])).join("\n")
  expect text.contains("mast: cardboard tube\n")
  expect text.contains("rigging: syrupy pancake (she meant to)")
  expect text.contains("Purely decorative: the kitchen roll.")
}

test "only the dog bed wins" (project: Project) {
  expect verdict(project).contains("YOU WIN") == (project == :dog_bed)
}

fn check_transcript(show: Broadcast) {
  expect report(show).all(row => row.size <= 74)
  text = report(show).map(row => row.trim()).join(" ")
  var rest: Str = text
  for line in show.lines {
    if line.remark.is_excuse {
      rest = rest.cut_text(line.remark.text).1 else panic("it lacks {line.remark.text}")
    } else {
      expect not text.contains(line.remark.text)
    }
  }
}

test "the transcript has every excuse in order, and no other chatter" (
  seed: Int,
  loot: List<Prop>,
) {
  check_transcript(episode_without(loot, seed))
}

test "the transcript is whole when it has hundreds of excuses, and the same ones over again" {
  var show = Broadcast(4)
  shelf = show.stock.homes[Int(Prop.carton)]
  player.trot_to(edit show, shelf)
  while not show.presenter.sees(shelf) { show.apply(:tick) }
  for _ in 0..300 { show.apply(:grab_or_drop) }
  player.watch_to_the_end(edit show)

  expect show.excuses().size == 300
  check_transcript(show)
}
