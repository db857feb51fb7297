import ./player
import ./props { Prop }
import ./rehearsal
import ./studio { Spot }

fn episode_without(loot: [Prop], seed: Int = 1) -> Broadcast {
  var show = player.untied_show(seed)
  player.steal(edit show, loot)
  player.watch_to_the_end(edit show)
  show
}

test "a castle that went to plan has no excuses" {
  lines = report(episode_without([]))
  expect lines[0] == "TODAY SHE MADE A MODEL CASTLE"
  expect lines.last() == "She didn't need any. What a good dog."
}

test "the object lists its stand-ins, and what was left over from the castle" {
  text = report(episode_without([:glue, :honey, :tape])).join("\n")
  expect text.contains("mast: cardboard tube\n")
  expect text.contains("rigging: syrupy pancake (she meant to)")
  expect text.contains("Purely decorative: the kitchen roll.")
}

test "only the wish wins, and any other verdict names it" {
  (made, wish) = (each(Project.all), each(Wish.all))
  lines = verdict(made, wish)
  expect lines.all(line => line.size <= 74)
  expect lines.join("").contains("YOU WIN") == (made == wish.project)
  if made != wish.project {
    expect lines.join("").contains("wished for a {wish.project.title}")
  }
}

test "each wish has its own winning joke" {
  expect Set.of(Wish.all.map(wish => verdict(wish.project, wish))).size == 5
}

test "a loser is told whether they left her too much or too little" {
  expect verdict(:lighthouse, :robot)[1]
    == "You wished for a robot, but left her enough for a lighthouse."
  expect verdict(each(Project.robot, :dog_bed, :sculpture), :lighthouse)[1]
    == "You wished for a lighthouse, but she gave up on something it needed."
}

// The verdict's last line, and those under it.
fn outcome(take show: Broadcast) -> List<Text> {
  player.watch_to_the_end(edit show)
  lines = report(show)
  end = lines.find("HER EXCUSES") else panic("it has a transcript")
  lines[end - 4..end - 1]
}

// The puppy has barked once and hidden two props unseen, dropping one of them on the way. The test
// player doesn't dodge her, so this is an episode where their paths don't cross.
fn lighthouse_at_par() -> Broadcast {
  var show = player.chosen_show(5, :lighthouse, [:tube, :glue])
  show.apply(:bark)
  player.carry(edit show, :roll, to: Spot { x: 1, y: 11 })
  player.steal(edit show, [:roll, :baguette])
  show
}

fn grab_the_wool(edit show: Broadcast) {
  player.trot_to(edit show, show.stock.home_of(:wool))
  while show.prop_to_grab() != :wool or show.presenter.sees(show.puppy.spot) {
    expect not show.is_over()
    show.apply(:tick)
  }

  show.apply(:grab_or_drop)
}

test "an unseen win at par gets three stars" {
  var show = lighthouse_at_par()
  player.watch_to_the_end(edit show)
  expect show.plan().cast.has(:tube) and show.plan().cast.has(:glue)
  expect outcome(show) == [
    "A spot of light to chase, and it comes around all night. YOU WIN!",
    "Wish: lighthouse. Tied down: glue, tube.",
    "Stars: 3 of 3 (took 2, par 2, unseen).",
  ]
}

test "a prop that's put straight back still costs the star for par" {
  var show = lighthouse_at_par()
  grab_the_wool(edit show)
  show.apply(:grab_or_drop)
  expect outcome(show)[2] == "Stars: 2 of 3 (took 3, par 2, unseen)."
}

test "being caught on camera costs another" {
  var show = lighthouse_at_par()
  grab_the_wool(edit show)
  while not show.is_over() and not show.puppy.is_in_disgrace() {
    expect not show.was_seen
    show.apply(:tick)
  }

  expect outcome(show)[2] == "Stars: 1 of 3 (took 3, par 2, seen)."
}

test "a dog bed that wasn't wished for gets no stars" {
  var show = player.chosen_show(1, :ship, [])
  player.steal(edit show, [:glue, :honey, :tape, :paper])
  while not show.is_over() and not show.was_seen {
    show.apply(rehearsal.next_move(show, :pancake, goal: show.presenter.spot) else :tick)
    show.apply(:tick)
  }

  player.steal(edit show, [:pancake])
  player.watch_to_the_end(edit show)
  expect show.plan().project == :dog_bed and not report(show).join(" ").contains("YOU WIN")
  expect outcome(show) == [
    "You wished for a pirate ship, but she gave up on something it needed.",
    "Wish: pirate ship. Tied down: none.",
    "Stars: 0 of 3 (took 5, par 3, seen).",
  ]
}

// Hides each of these at top speed, barking whenever it can and waiting where it would be seen.
fn steal_unseen(edit show: Broadcast, loot: [Prop]) {
  for prop in loot {
    while not show.is_over() and player.next_move(show, prop) is some(action) {
      show.apply(:bark)
      var ahead = copy show
      ahead.apply(action)
      ahead.apply(:tick)
      if ahead.was_seen { show.apply(:tick) } else { show = ahead }
    }
  }
}

test "with nothing boxy or soft, she makes a modern sculpture of what she has picked up" {
  var show = Broadcast(1, rehearsal.own_puzzle(1))

  // If the puppy set off any sooner, it would meet her on its way back with the cushion.
  for _ in 0..6 { show.apply(:tick) }
  steal_unseen(edit show, [:carton, :shoebox, :wool, :cushion])
  player.watch_to_the_end(edit show)

  lines = report(show)
  expect lines[0] == "TODAY SHE MADE A MODERN SCULPTURE"
  expect lines.has("Purely decorative: the newspaper.")
  expect lines.has("It wins a major prize. You aren't allowed to sniff it.")
  expect lines.has("Stars: 0 of 3 (took 4, par 7, unseen).")
}

test "a long list of tied props is wrapped" {
  expect score(player.chosen_show(1, :lighthouse, Prop.all[2..]))[..2] == [
    "Wish: lighthouse. Tied down: baguette, ball, carton, cloth, cushion, glue,",
    "honey, pancake, paper, shoebox, tape, wool.",
  ]
}

fn check_transcript(show: Broadcast) {
  expect report(show).all(row => row.size <= 74)
  text = report(show).map(row => row.trim()).join(" ")
  var rest: Str = text
  for line in show.lines {
    if line.remark.is_excuse {
      rest = rest.cut_text(line.remark.text).1 else panic("it lacks {line.remark.text}")
    } else {
      expect not text.contains(line.remark.text)
    }
  }
}

test "the transcript has every excuse in order, and no other chatter" (
  seed: Int,
  loot: List<Prop>,
) {
  check_transcript(episode_without(loot, seed))
}

test "the transcript is whole when it has hundreds of excuses, and the same ones over again" {
  var show = player.untied_show(4)
  shelf = show.stock.home_of(:carton)
  player.trot_to(edit show, shelf)
  while not show.presenter.sees(shelf) { show.apply(:tick) }
  for _ in 0..300 { show.apply(:grab_or_drop) }
  player.watch_to_the_end(edit show)

  expect show.excuses().size == 300
  check_transcript(show)
}
