import ./player
import ./props { Prop }
import ./rehearsal
import ./screens {
  Screen, end_key, episode_on_air, episode_titles, row_of, untied_on_air, untied_titles,
}
import ./studio { Spot }

// Any screen

test "any keys can be pressed on a screen of any size" (columns: u8, rows: u8, choices: List<u8>) {
  var screen = untied_titles()
  screen.session.resize((Int(columns), Int(rows)))
  _ = screen.press()
  for choice in choices {
    events = screen.session.active_events()
    screen.session.send_event(events[choice % events.size])
    screen.wait(1)
  }

  // While r is asking, q does nothing and y restarts.
  if screen.app.question == :retry { _ = screen.press("n") }
  _ = screen.press("qy")
  expect screen.session.has_quit()
}

test "the show waits while the terminal is too small" {
  var screen = untied_on_air()
  screen.wait(8)
  screen.session.resize(each((79, 24), (80, 23)))
  expect screen.press().contains("at least 80 by 24")
  screen.wait(80)
  screen.session.resize((80, 24))
  expect screen.press().contains("ON AIR 0:01")
}

// The titles

test "the show doesn't start until the player is ready" {
  var screen = untied_titles()
  screen.wait(80)
  expect screen.press().contains("drop it where she'll see it.")
  expect screen.press(each(" ", "\r")).contains("ON AIR 0:00")
}

test "the titles name and picture the wish, and the book marks it" {
  episode = each(1, 2, 4, 6, 8)
  wish = puzzles.wish_for(episode).project
  var screen = episode_titles(episode)
  titles = screen.press()
  expect titles.contains("You would prefer a {wish.title}.")
  expect titles.contains("dog bed") == (wish == :dog_bed)
  expect finale.picture(wish).all(row => titles.contains(row.trim()))

  book = screen.press("c")
  expect book.contains("{wish.title} 🐶") and book.count("🐶") == 1
  expect screen.press("c").contains("{wish.title} 🐶")
}

test "the titles give par and name the tied props, however many there are" {
  var screen = untied_titles()
  screen.app.show = player.chosen_show(1, :bed, [:tube, :glue])
  expect screen.press().contains("Par is 6. Tied down: glue, tube.")

  screen.app.show = player.chosen_show(1, :lighthouse, Prop.all[2..])
  text = screen.press()
  expect Prop.all[2..].all(prop => text.contains(prop.name)) and not text.contains("…")
  expect text.contains("A win earns a star") and text.contains("grab or carry one.")
}

test "the titles name the first ties with which the simulated puppy wins at par" {
  (episode, puzzle) = each(
    (0, "Par is 4. Tied down: cushion, tape."),
    (44, "Par is 5. Tied down: cloth, tape."),
    (53, "Par is 5. Tied down: ball, carton."),
    (10, "Par is 2. Tied down: glue, roll."),
    (745, "Par is 6. Tied down: tape, wool."),
  )

  var screen = episode_titles(episode)
  expect screen.press().contains(puzzle)
}

test "a chosen wish has ties of its own" {
  (episode, wish, puzzle) = each(
    (271, puzzles.Wish.lighthouse, "Par is 2. Tied down: paper, roll."),
    (35, puzzles.Wish.ship, "Par is 4. Tied down: cushion, glue."),
  )

  var screen = Screen(App(episode, rehearsal.puzzle_for(episode, wish)))
  expect screen.press().contains(puzzle)
}

// The studio

test "the studio shows every prop with its name, the live camera and her greeting" {
  var screen = untied_on_air()
  text = screen.press()
  for prop in Prop.all {
    expect text.contains(stage.icon(prop)) and text.contains(" {prop.name}")
  }

  expect text.contains("🎥 LIVE") and text.contains("Today we're making a model castle")
}

test "the floor shows the live shot, the next one and her sight just where they are" (
  seed: Int,
  beats: u8,
) {
  var screen = untied_on_air()
  screen.app.show = player.untied_show(seed)
  for _ in 0..beats { screen.app.show.apply(:tick) }
  while screen.app.show.director.next is none { screen.app.show.apply(:tick) }

  // Each emoji is two columns wide, and hides the spot that it's on.
  var text = screen.press()
  for icon in Prop.all.map(prop => stage.icon(prop)) + [stage.puppy_icon, stage.presenter_icon] {
    text = text.replace(icon, "@@")
  }

  rows = text.lines()[1..].map(line => line.replace("·", "."))
  show = screen.app.show
  next = show.director.next else panic("it has just been chosen")
  for spot in studio.spots {
    drawn = rows[spot.y][spot.x * 2..spot.x * 2 + 2]
    if drawn == "@@" or spot.tile() is :shelf | :craft_table { continue }

    texture = match spot.tile() {
      :den => "~"
      _ if show.director.live.covers(spot) => "/"
      _ if next.covers(spot) => "-"
      else => " "
    }

    expect drawn == "{if show.presenter.sees(spot) { "." } else { texture }}{texture}"
  }
}

test "a prop with no side to be drawn on is left off the floor, and the advice names it" {
  var screen = untied_on_air()
  edit show = screen.app.show
  (right, above, corner) = (Spot { x: 1, y: 13 }, Spot { x: 0, y: 12 }, Spot { x: 0, y: 13 })
  for (prop, spot) in [(Prop.honey, right), (Prop.tape, above), (Prop.pancake, corner)] {
    player.steal(edit show, [prop])
    show.apply(:grab_or_drop)
    player.trot_to(edit show, spot)
    if spot != corner { show.apply(:grab_or_drop) }
  }

  expect show.stock.carried == :pancake
  text = screen.press()
  expect row_of(text, above).starts_with("💿~~~~~~")
  expect row_of(text, corner).starts_with("🐶🍯~~~~")
  expect studio.spots.all(spot => not row_of(text, spot).contains("🥞"))
  expect text.contains("Space drops the syrupy pancake.")
}

test "all of WOOF is shown, even at the edge of the floor" {
  (x, column) = each((0, 0), (26, 50))
  var screen = episode_on_air(1)
  player.trot_to(edit screen.app.show, Spot { x, y: 12 })
  row = row_of(screen.press("b"), Spot { x, y: 11 })
  expect row.cut_text("WOOF") is (before, some(_)) and before.char_count() == column
}

test "the hints in the studio and the craft book name every key, in 80 columns" {
  var screen = untied_on_air()
  others = "c book (pause)  f fast  r retry  q quit"
  expect screen.press().contains("arrows trot  space grab/drop  b bark  {others}")
  expect screen.press("b").contains("arrows trot  space grab/drop  (pant)  {others}")
  expect screen.press("c").contains("c on with the show   r retry   q quit")
}

// The advice

test "with nothing in reach, the advice says whether the puppy is on television" {
  var screen = episode_on_air(1)
  expect screen.press().contains("The viewers can't see you.")
  player.trot_to(edit screen.app.show, Spot { x: 12, y: 12 })
  text = screen.press()
  expect text.contains("ON AIR 0:01") and text.contains("You're on television, being a good dog.")
}

test "the puppy is told when it has been caught, and when the camera is in its way" {
  var screen = untied_on_air()
  player.trot_to(edit screen.app.show, screen.app.show.stock.home_of(:glue))
  while not screen.press().contains("Space grabs the glue.") { screen.wait(1) }
  _ = screen.press(" ")
  while screen.app.show.stock.carried is not none { screen.wait(1) }
  expect screen.press().contains("Caught on camera!")
  screen.wait(20)
  expect screen.press().contains("The glue! But wait until the camera points elsewhere.")
}

test "the advice says that a prop is tied, and one that's dropped on it is drawn on top" {
  (tied, loose) = each((Prop.honey, Prop.tape), (Prop.tape, Prop.honey))
  var screen = untied_on_air()
  screen.app.show = player.chosen_show(1, :bed, [tied])
  shelf = screen.app.show.stock.home_of(tied)
  player.trot_to(edit screen.app.show, Spot { x: shelf.x, y: shelf.y + 1 })
  if tied == :honey { expect screen.app.show.puppy.spot == Spot { x: 3, y: 8 } }
  text = screen.press()
  expect text.contains("The {tied.title} is tied down.") and screen.press(" ") == text
  expect text.contains("took 0, par {if tied == :honey { 5 } else { 6 }}, unseen")

  player.carry(edit screen.app.show, loose, to: shelf)
  player.trot_to(edit screen.app.show, Spot { x: shelf.x, y: shelf.y + 1 })
  while not screen.app.show.is_in_shot(shelf) { screen.wait(1) }
  expect screen.press().contains("The {loose.title}! But wait")
  while screen.app.show.is_in_shot(shelf) { screen.wait(1) }
  row = row_of(screen.press(), shelf)
  expect row.contains(stage.icon(loose)) and not row.contains(stage.icon(tied))
  expect screen.press(" ").contains("You have the {loose.title}!")
  expect screen.press(each("", "f", "q")).contains("took 1, par")
}

// The closing screen

test "the show ends with the object and the transcript, and n starts another" {
  var screen = untied_on_air()
  player.steal(edit screen.app.show, [:glue, :honey, :tape, :paper, :pancake])
  player.watch_to_the_end(edit screen.app.show)
  text = screen.press()
  expect text.contains("TODAY SHE MADE A DOG BED") and text.contains("HER EXCUSES")
  expect screen.press(end_key).contains("one dog bed, exactly as promised")
  expect screen.press("n").contains("You would prefer a lighthouse.")
  screen.wait(16)
  expect screen.press(" ").contains("ON AIR 0:00") and screen.app.episode == 2
}
