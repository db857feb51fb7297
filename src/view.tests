// A Session runs the view with no terminal.
import ./player
import ./props { Prop }
import ./studio { Spot }

type Screen { app: App, session: ui.Session }

fn Screen.new() -> Screen {
  Screen { app: App { episode: 1, show: player.untied_show(1) }, session: ui.Session.new((80, 24)) }
}

// Types these keys, and returns what's on the screen.
fn Screen.press(edit self, keys: Str = "") -> Text {
  @session.send_keys(keys)
  @session.render((edit provider) => with ui.View = edit provider { draw(edit @app) }).text()
}

fn Screen.wait(edit self, beats: Int) {
  for _ in 0..beats {
    @session.advance(broadcast.beat)
    _ = @press()
  }
}

fn live_screen() -> Screen {
  var screen = Screen()
  _ = screen.press(" ")
  screen
}

test "the show doesn't start until the player is ready" {
  var screen = Screen()
  screen.wait(80)
  expect screen.press().contains("drop it where she'll see it.")
  expect screen.press(each(" ", "\r")).contains("ON AIR 0:00")
}

test "any keys can be pressed on a screen of any size" (columns: u8, rows: u8, choices: List<u8>) {
  var screen = Screen()
  screen.session.resize((Int(columns), Int(rows)))
  _ = screen.press()
  for choice in choices {
    events = screen.session.active_events()
    screen.session.send_event(events[choice % events.size])
    screen.wait(1)
  }

  // While r is asking, q does nothing and y restarts.
  if screen.app.question == :retry { _ = screen.press("n") }
  _ = screen.press("qy")
  expect screen.session.has_quit()
}

test "the studio shows every prop with its name, the live camera and her greeting" {
  var screen = live_screen()
  text = screen.press()
  for prop in Prop.all {
    expect text.contains(stage.icon(prop)) and text.contains(" {prop.name}")
  }

  expect text.contains("🎥 LIVE") and text.contains("Today we're making a model castle")
}

test "the floor shows the live shot, the next one and her sight just where they are" (
  seed: Int,
  beats: u8,
) {
  var screen = live_screen()
  screen.app.show = player.untied_show(seed)
  for _ in 0..beats { screen.app.show.apply(:tick) }
  while screen.app.show.director.next is none { screen.app.show.apply(:tick) }

  // Each emoji is two columns wide, and hides the spot that it's on.
  var text = screen.press()
  for icon in Prop.all.map(prop => stage.icon(prop)) + [stage.puppy_icon, stage.presenter_icon] {
    text = text.replace(icon, "@@")
  }

  rows = text.lines()[1..].map(line => line.replace("·", "."))
  show = screen.app.show
  next = show.director.next else panic("it has just been chosen")
  for spot in studio.spots {
    drawn = rows[spot.y][spot.x * 2..spot.x * 2 + 2]
    if drawn == "@@" or spot.tile() is :shelf | :craft_table { continue }

    texture = match spot.tile() {
      :den => "~"
      _ if show.director.live.covers(spot) => "/"
      _ if next.covers(spot) => "-"
      else => " "
    }

    expect drawn == "{if show.presenter.sees(spot) { "." } else { texture }}{texture}"
  }
}

test "arrows and letters trot" {
  var screen = live_screen()
  for key in each(["\x1b[A", "\x1b[C"], ["w", "d"], ["k", "l"]) {
    _ = screen.press(key)
    screen.wait(1)
  }

  expect screen.app.show.puppy.spot == Spot { x: 4, y: 11 }
  _ = screen.press(each("\x1b[B\x1b[D", "sa", "jh"))
  screen.wait(1)
  expect screen.app.show.puppy.spot == Spot { x: 3, y: 12 }
}

test "space grabs and drops" {
  var screen = live_screen()
  player.trot_to(edit screen.app.show, screen.app.show.stock.home_of(:glue))
  while not screen.press().contains("Space grabs the glue.") { screen.wait(1) }
  expect screen.press(" ").contains("You have the glue!")
  expect screen.press(" ").contains("Space grabs the glue.")
}

// No camera sees this spot or those around it, and the summary has no props in their rows.
const wings = Spot { x: 1, y: 8 }

fn row_of(text: Str, spot: Spot) -> Text { text.lines()[spot.y + 1] }

test "a heap shows the prop that space would grab from it" {
  var screen = live_screen()
  heap = Spot { x: 0, y: 8 }
  for prop in [Prop.baguette, :honey] { player.carry(edit screen.app.show, prop, to: heap) }
  player.trot_to(edit screen.app.show, wings)
  expect row_of(screen.press(), heap).contains("🥖")
  expect screen.press(" ").contains("You have the baguette!")
}

test "a prop with no side to be drawn on is left off the floor, and the advice names it" {
  var screen = live_screen()
  edit show = screen.app.show
  (right, above, corner) = (Spot { x: 1, y: 13 }, Spot { x: 0, y: 12 }, Spot { x: 0, y: 13 })
  for (prop, spot) in [(Prop.honey, right), (Prop.tape, above), (Prop.pancake, corner)] {
    player.steal(edit show, [prop])
    show.apply(:grab_or_drop)
    player.trot_to(edit show, spot)
    if spot != corner { show.apply(:grab_or_drop) }
  }

  expect show.stock.carried == :pancake
  text = screen.press()
  expect row_of(text, above).starts_with("💿~~~~~~")
  expect row_of(text, corner).starts_with("🐶🍯~~~~")
  expect studio.spots.all(spot => not row_of(text, spot).contains("🥞"))
  expect text.contains("Space drops the syrupy pancake.")
}

test "however props lie around the puppy, space grabs one that's drawn, as the advice says" (
  seed: Int,
  loot: [(Prop, Direction); 3],
) {
  var screen = live_screen()
  screen.app.show = player.untied_show(seed)
  for (prop, side) in loot {
    player.carry(edit screen.app.show, prop, to: wings.step(side) else panic("it's open floor"))
  }

  player.trot_to(edit screen.app.show, wings)

  // If she has come for one of them, she or what she holds may be in front of the rest.
  while screen.app.show.presenter.spot.distance(wings) <= 2 { screen.wait(1) }

  (before, text) = (copy screen.app.show, screen.press())
  _ = screen.press(" ")
  if before.is_over() {
    expect screen.app.show.stock == before.stock
  } else if screen.app.show.stock.carried is some(prop) {
    expect text.contains("Space grabs the {prop.title}.")
    expect before.stock.spot_of(prop) is some(spot)
      and row_of(text, spot).contains(stage.icon(prop))
  } else {
    expect not text.contains("Space grabs")
  }
}

test "the puppy is told when it has been caught, and when the camera is in its way" {
  var screen = live_screen()
  player.trot_to(edit screen.app.show, screen.app.show.stock.home_of(:glue))
  while not screen.press().contains("Space grabs the glue.") { screen.wait(1) }
  _ = screen.press(" ")
  while screen.app.show.stock.carried is not none { screen.wait(1) }
  expect screen.press().contains("Caught on camera!")
  screen.wait(20)
  expect screen.press().contains("The glue! But wait until the camera points elsewhere.")
}

test "the show waits while the terminal is too small" {
  var screen = live_screen()
  screen.wait(8)
  screen.session.resize(each((79, 24), (80, 23)))
  expect screen.press().contains("at least 80 by 24")
  screen.wait(80)
  screen.session.resize((80, 24))
  expect screen.press().contains("ON AIR 0:01")
}

test "the craft book pauses the show" {
  var screen = live_screen()
  text = screen.press("c")
  expect text.contains("boxy + soft + soft + flat")
  expect text.contains("gluey  💿 tape  🧴 glue  🍯 honey") and text.contains("too late to steal")
  screen.wait(80)
  expect screen.press("c").contains("ON AIR 0:00")
}

fn line_with(text: Str, words: Str) -> Text {
  text.lines().first_where(line => line.contains(words)) else panic("no line has {words}")
}

test "the titles name and picture the wish, and the book marks it" {
  episode = each(1, 2, 4, 6, 8)
  wish = puzzles.wish_for(episode).project
  var screen = Screen()
  screen.app = App(episode, rehearsal.own_puzzle(episode))
  titles = screen.press()
  expect titles.contains("You would prefer a {wish.title}.")
  expect titles.contains("dog bed") == (wish == :dog_bed)
  expect finale.picture(wish).all(row => titles.contains(row.trim()))

  book = screen.press("c")
  expect book.contains("{wish.title} 🐶") and book.count("🐶") == 1
  expect screen.press("c").contains("{wish.title} 🐶")
}

test "the summary has room for the longest wish, even when it's doomed" {
  var screen = live_screen()
  screen.app.show = player.chosen_show(1, :theater, [])
  player.steal(edit screen.app.show, [:ball, :tape])
  expect line_with(screen.press(), "puppet theater 🐶").ends_with("doomed")
}

test "the titles give par and name the tied props, however many there are" {
  var screen = Screen()
  screen.app.show = player.chosen_show(1, :bed, [:tube, :glue])
  expect screen.press().contains("Par is 6. Tied down: glue, tube.")

  screen.app.show = player.chosen_show(1, :lighthouse, Prop.all[2..])
  text = screen.press()
  expect Prop.all[2..].all(prop => text.contains(prop.name)) and not text.contains("…")
  expect text.contains("A win earns a star") and text.contains("grab or carry one.")
}

test "the advice says that a prop is tied, and one that's dropped on it is drawn on top" {
  (tied, loose) = each((Prop.honey, Prop.tape), (Prop.tape, Prop.honey))
  var screen = live_screen()
  screen.app.show = player.chosen_show(1, :bed, [tied])
  shelf = screen.app.show.stock.home_of(tied)
  player.trot_to(edit screen.app.show, Spot { x: shelf.x, y: shelf.y + 1 })
  if tied == :honey { expect screen.app.show.puppy.spot == Spot { x: 3, y: 8 } }
  text = screen.press()
  expect text.contains("The {tied.title} is tied down.") and screen.press(" ") == text
  expect text.contains("took 0, par {if tied == :honey { 5 } else { 6 }}, unseen")

  player.carry(edit screen.app.show, loose, to: shelf)
  player.trot_to(edit screen.app.show, Spot { x: shelf.x, y: shelf.y + 1 })
  while not screen.app.show.is_in_shot(shelf) { screen.wait(1) }
  expect screen.press().contains("The {loose.title}! But wait")
  while screen.app.show.is_in_shot(shelf) { screen.wait(1) }
  row = row_of(screen.press(), shelf)
  expect row.contains(stage.icon(loose)) and not row.contains(stage.icon(tied))
  expect screen.press(" ").contains("You have the {loose.title}!")
  expect screen.press(each("", "f", "q")).contains("took 1, par")
}

test "the shelves and the craft book mark just the tied props" {
  tied = each([Prop.glue, :baguette][..], Prop.all[2..])
  var screen = live_screen()
  screen.app.show = player.chosen_show(1, :lighthouse, tied)
  (floor, book) = (screen.press(), screen.press("c"))
  for prop in Prop.all {
    shelf = floor.lines()[screen.app.show.stock.home_of(prop).y]
    expect shelf.contains("\{{prop.name}}") == tied.has(prop)
    expect book.contains("\{{stage.icon(prop)} {prop.name}}") == tied.has(prop)
  }

  expect line_with(floor, "mortar").ends_with(`{glue}`) and book.contains(`{tied down}`)
}

test "the player can see that the castle is doomed before she can" {
  var screen = live_screen()
  player.steal(edit screen.app.show, [:glue, :honey, :tape])
  expect line_with(screen.press(), "> model castle").ends_with("doomed")
  expect line_with(screen.press(), "mortar").ends_with("stolen!")
  expect screen.press("c").contains("[🧴 glue]")

  while screen.app.show.plan().project == :castle { screen.app.show.apply(:tick) }
  expect line_with(screen.press("c"), "model castle").ends_with("out")
  expect screen.press().contains("> pirate ship")
}

test "the show ends with the object and the transcript, and n starts another" {
  var screen = live_screen()
  player.steal(edit screen.app.show, [:glue, :honey, :tape, :paper, :pancake])
  player.watch_to_the_end(edit screen.app.show)
  text = screen.press()
  expect text.contains("TODAY SHE MADE A DOG BED") and text.contains("HER EXCUSES")
  expect screen.press("\x1b[F").contains("one dog bed, exactly as promised")
  expect screen.press("n").contains("You would prefer a lighthouse.")
  screen.wait(16)
  expect screen.press(" ").contains("ON AIR 0:00") and screen.app.episode == 2
}

test "each episode's report is kept as it was, through a run of them" {
  var screen = live_screen(), expected = List<Text>()
  for episode in 1..=12 {
    loot = screen.app.show.puzzle.solutions[0]
    if episode % 2 == 0 { player.steal(edit screen.app.show, loot) }
    _ = screen.press("bqn")
    expect screen.app.reports().map(report => report.value) == expected

    player.watch_to_the_end(edit screen.app.show)
    expected.push((["EPISODE {episode}"] + finale.report(screen.app.show)).join("\n"))
    expect screen.app.reports().map(report => report.value) == expected
    _ = screen.press()
    _ = screen.press("nn ")
  }
}

test "b barks" {
  var screen = live_screen()
  expect screen.press("b").contains("WOOF")
  screen.wait(8)
  expect not screen.press("b").contains("WOOF")
}

test "no key moves the show's clock" {
  var screen = live_screen()
  _ = screen.press("wasdhjkl\x1b[A\x1b[B\x1b[C\x1b[D bccff")
  expect screen.app.show.time == 0s and screen.app.show.excuses().size == 1
}

test "f runs the show four times as fast, until it's pressed again" {
  var screen = live_screen()
  _ = screen.press("f")
  for _ in 0..32 {
    screen.session.advance(broadcast.beat / 4)
    _ = screen.press()
  }

  expect screen.press().contains(">> FAST 0:04")
  expect screen.press("f").contains("ON AIR 0:04")
}

const question = "Leave the show? y leaves, n carries on."
const retry_question = "Start again? y restarts, n carries on."

test "q pauses the show and asks, and the trot key that answers isn't a step" {
  var screen = live_screen()
  screen.wait(16)
  expect screen.press("q").contains(question)
  screen.wait(80)
  expect screen.press("q").contains(question) and screen.press("b").contains(question)

  text = screen.press("w")
  expect text.contains("ON AIR 0:02") and not text.contains(question)
  expect screen.app.show.puppy.spot == Spot { x: 3, y: 12 } and screen.app.show.puppy.can_bark()

  _ = screen.press("w")
  expect screen.app.show.puppy.spot == Spot { x: 3, y: 11 } and not screen.session.has_quit()
  screen.wait(9)
  expect screen.press().contains("ON AIR 0:03")
}

test "in the craft book, q and Esc leave the book open" {
  var screen = live_screen()
  expect screen.press("cq").contains(question)
  text = screen.press("\x1b")
  expect text.contains("THE CRAFT BOOK") and not text.contains(question)
}

test "y leaves the studio or the craft book, but only once q has asked" {
  var screen = live_screen()
  _ = screen.press(each("", "c"))
  _ = screen.press("yq")
  expect not screen.session.has_quit()
  _ = screen.press("y")
  expect screen.session.has_quit()
}

test "q quits at once on the titles, on the closing screen and while the terminal is too small" {
  var titles = Screen(), closing = live_screen(), small = live_screen()
  player.watch_to_the_end(edit closing.app.show)
  _ = small.press(each("", "c", "q", "r"))
  small.session.resize((79, 24))
  var screens = [titles, closing, small]
  for edit screen in screens {
    _ = screen.press()
    _ = screen.press("q")
    expect screen.session.has_quit()
  }
}

test "the question outlasts a spell in a terminal that's too small" {
  var screen = live_screen()
  _ = screen.press("q")
  screen.session.resize((79, 24))
  _ = screen.press("yn")
  screen.session.resize((80, 24))
  expect screen.press().contains(question) and not screen.session.has_quit()
}

fn is_unchanged(app: App, before: App) -> Bool {
  (now, was) = (app.show, before.show)
  (now.time, now.puppy, now.presenter, now.stock, now.lines, app.scene, app.is_fast)
    == (was.time, was.puppy, was.presenter, was.stock, was.lines, before.scene, before.is_fast)
}

const carry_on_keys: List<Str> = [
  "n", "\x1b", " ", "w", "a", "s", "d", "h", "j", "k", "l", "\x1b[A", "\x1b[B", "\x1b[C", "\x1b[D",
]

// These end with Enter, Tab, Home, End, Page Up and Page Down.
const other_keys: List<Str> = [
  "q", "r", "b", "c", "f", "x", "Y", "\r", "\t", "\x1b[H", "\x1b[F", "\x1b[5~", "\x1b[6~",
]

test "whatever is pressed while q or r asks, the player comes back to just what they left" {
  (asker, asked) = each(("q", question), ("r", retry_question))
  var screen = live_screen()

  // The puppy could trot any way, grab or bark, and there are enough subtitles to scroll.
  while screen.app.show.lines.size < 8 { screen.app.show.apply(:tick) }
  player.trot_to(edit screen.app.show, wings)
  player.carry(edit screen.app.show, :honey, to: wings)
  expect screen.press().contains("Space grabs the honey.")

  text = screen.press(each("", "f", "c", "fc", "\x1b[5~"))
  app = copy screen.app
  for answer in carry_on_keys {
    asking = screen.press(asker)
    expect asking.contains(asked)
    for key in other_keys {
      screen.session.advance(1s)
      expect screen.press(key) == asking
    }

    expect screen.press(answer) == text and is_unchanged(screen.app, app)
  }

  expect not screen.session.has_quit()
}

test "keys that arrive together with q or r are its answers, and not moves" {
  var screen = live_screen()
  app = copy screen.app
  expect not screen.press("qbfcw").contains(question) and is_unchanged(screen.app, app)
  expect not screen.press("rbfcqw").contains(retry_question) and is_unchanged(screen.app, app)
}

test "r on the closing screen opens the same titles at once, after a win or a loss" {
  var screen = Screen()
  (titles, start) = (screen.press(), screen.press(" "))
  is_won = each(true, false)
  _ = screen.press("f")
  if is_won {
    player.steal(edit screen.app.show, [:glue, :honey, :tape, :paper, :pancake])
  }

  player.watch_to_the_end(edit screen.app.show)
  closing = screen.press()
  expect closing.contains("YOU WIN!") == is_won
  expect closing.contains(
    "arrows scroll   r retry   n next episode   q quit, and keep the transcript"
  )
  expect screen.press("r") == titles and screen.press(" ") == start
}

fn titles_of(episode: Int) -> Screen {
  Screen { app: App(episode, rehearsal.own_puzzle(episode)), session: ui.Session.new((80, 24)) }
}

test "the hints in the studio and the craft book name every key, in 80 columns" {
  var screen = live_screen()
  others = "c book (pause)  f fast  r retry  q quit"
  expect screen.press().contains("arrows trot  space grab/drop  b bark  {others}")
  expect screen.press("b").contains("arrows trot  space grab/drop  (pant)  {others}")
  expect screen.press("c").contains("c on with the show   r retry   q quit")
}

test "after r and y, nothing is left of fast forward, a bark or being caught" {
  var screen = titles_of(10)
  wool = Spot { x: 8, y: 1 }
  _ = screen.press(" f")
  player.trot_to(edit screen.app.show, wool)
  while not screen.press().contains("Space grabs the {Prop.wool.title}.") { screen.wait(1) }
  _ = screen.press("b ")
  while screen.app.show.stock.carried is not none { screen.wait(1) }
  caught = screen.press("s")
  expect caught.contains("Caught on camera!") and caught.contains(">> FAST")
  expect caught.contains("took 1, par 2, seen")

  expect screen.press("r").contains(retry_question)
  titles = screen.press("y")
  expect titles.contains("EPISODE 10") and titles.contains("You would prefer a lighthouse.")
  expect titles.contains("Par is 2. Tied down: glue, roll.")

  text = screen.press(" ")
  expect text.contains("ON AIR 0:00") and text.contains("took 0, par 2, unseen")
  expect screen.app.show.puppy.spot == Spot { x: 3, y: 12 }
  expect screen.app.show.stock.spot_of(:wool) == wool
  expect screen.app.show.lines.size == 1 and text.contains("Today we're making a model castle")
  expect screen.press("wb").contains("WOOF") and screen.app.show.puppy.spot == Spot { x: 3, y: 11 }
}

test "r pauses the show and asks, and carrying on keeps fast forward and the craft book" {
  var screen = titles_of(1)
  _ = screen.press(" f")
  screen.wait(16)
  (text, asking) = (screen.press(), screen.press("r"))
  expect text.contains(">> FAST 0:02") and asking.contains(retry_question)
  screen.wait(40)
  for key in ["b", "q", "r"] { expect screen.press(key) == asking }

  expect screen.press("w") == text and screen.app.show.time == 2s
  expect screen.app.show.puppy.spot == Spot { x: 3, y: 12 } and screen.app.show.puppy.can_bark()

  book = screen.press("c")
  expect book.contains("THE CRAFT BOOK") and screen.press("r").contains(retry_question)
  expect screen.press("\x1b") == book and not screen.session.has_quit()
}

test "y answers the question that was asked first" {
  (keys, does_quit) = each(("qry", true), ("rqy", false))
  var screen = live_screen()
  _ = screen.press(keys)
  expect screen.session.has_quit() == does_quit
  expect screen.app.scene == if does_quit { Scene.studio } else { Scene.titles }
}

test "r does nothing on the titles or in a terminal that's too small, and its question waits" {
  var screen = titles_of(1)
  titles = screen.press()
  expect screen.press("r") == titles and not screen.press(" ").contains(retry_question)
  screen.wait(16)

  for keys in ["", "r"] {
    text = screen.press(keys)
    expect text.contains("ON AIR 0:02") and text.contains(retry_question) == (keys == "r")
    screen.session.resize((79, 24))
    expect screen.press("ry").contains("at least 80 by 24")
    screen.wait(16)
    screen.session.resize((80, 24))
    expect screen.press() == text
  }
}

// A key, and then a wait that needn't be a whole number of beats.
data Move { key: u8, wait_ms: u8 }

const playing_keys: List<Str> = ["w", "a", "s", "d", " ", "b", "c", "f", "\x1b[5~"]

// Returns the screen after each move.
fn Screen.play(edit self, moves: [Move]) -> List<Text> {
  var screens = List<Text>()
  for move in moves {
    _ = @press(playing_keys[move.key % playing_keys.size])
    @session.advance(Duration.from_ms(move.wait_ms))
    screens.push(@press())
  }

  screens
}

// The widgets keep the beat's timer and the subtitles' scroll position, which mustn't carry over.
test "whatever came before a retry, the same keys at the same moments give the same screens" (
  abandoned: List<Move>,
  moves: List<Move>,
  are_keys_together: Bool,
) {
  var first = live_screen(), retried = live_screen()
  while retried.app.show.lines.size < 8 { retried.app.show.apply(:tick) }
  _ = retried.play(abandoned)
  for keys in if are_keys_together { ["ry "][..] } else { ["r", "y", " "][..] } {
    _ = retried.press(keys)
  }

  expect retried.session.next_timeout() == first.session.next_timeout()
  expect retried.play(moves) == first.play(moves) and is_unchanged(retried.app, first.app)

  while first.app.show.lines.size < 8 {
    first.app.show.apply(:tick)
    retried.app.show.apply(:tick)
  }

  expect retried.press() == first.press()
}

// Hides this loot by keys alone, at four steps a second, and returns the closing screen.
fn Screen.play_to_the_end(edit self, loot: [Prop]) -> Text {
  _ = @press(" b")
  for prop in loot {
    while player.next_move(@app.show, prop) is some(action) {
      match action {
        :trot(direction) => @session.send_event(:key(keys_for(direction)[0], :plain))
        :grab_or_drop => @session.send_keys(" ")
        :bark => @session.send_keys("b")
        :tick => {}
      }

      _ = @press()
      @wait(2)
    }
  }

  player.watch_to_the_end(edit @app.show)
  @press()
}

test "a win is just the same after a loss and many retries, and has as many stars" {
  var first = titles_of(10), retried = titles_of(10)
  loot = first.app.show.puzzle.solutions[0]
  closing = first.play_to_the_end(loot)
  expect closing.contains("YOU WIN!")

  expect retried.play_to_the_end([:wool]).contains("Stars: 0 of 3 (took 1,")
  _ = retried.press("r")
  for _ in 0..100 { _ = retried.press(" fbwwry") }
  expect retried.play_to_the_end(loot) == closing and is_unchanged(retried.app, first.app)
  expect retried.app.show.stars() == first.app.show.stars()
  expect retried.app.reports() is [loss, win]
    and loss.value.contains("Stars: 0 of 3")
    and win == first.app.reports()[0]
}

test "the titles name the first ties with which the simulated puppy wins at par" {
  (episode, puzzle) = each(
    (0, "Par is 4. Tied down: cushion, tape."),
    (44, "Par is 5. Tied down: cloth, tape."),
    (53, "Par is 5. Tied down: ball, carton."),
    (10, "Par is 2. Tied down: glue, roll."),
  )

  var screen = titles_of(episode)
  expect screen.press().contains(puzzle)
}

// Starts episode 1, and trots to this spot at top speed.
fn standing_at(spot: Spot) -> Screen {
  var screen = titles_of(1)
  _ = screen.press(" ")
  player.trot_to(edit screen.app.show, spot)
  screen
}

test "a grab cancels a step that's waiting, but not one that's asked for afterwards" {
  (keys, column, loot, tally) = each(
    ("aa ", 18, some(Prop.tube), "took 1, par 7, unseen"),
    ("a a", 17, none, "took 1, par 7, seen"),
  )

  var screen = standing_at(Spot { x: 19, y: 4 })
  expect screen.press(keys).contains("ON AIR 0:03")
  screen.wait(each(1, 8))
  expect screen.app.show.puppy.spot == Spot { x: column, y: 4 }
  expect screen.app.show.stock.carried == loot and screen.press().contains(tally)
}

test "a drop, or a space that gets nothing, leaves a waiting step to be taken" {
  var screen = standing_at(Spot { x: 3, y: 11 })
  _ = screen.press("dd ")
  screen.wait(8)
  expect screen.app.show.puppy.spot == Spot { x: 5, y: 11 }

  player.trot_to(edit screen.app.show, Spot { x: 3, y: 8 })
  expect screen.press(" ").contains("You have the honey!")
  screen.wait(1)
  _ = screen.press("aa ")
  screen.wait(8)
  expect screen.app.show.stock.spot_of(:honey) == Spot { x: 2, y: 8 }
  expect screen.app.show.puppy.spot == Spot { x: 1, y: 8 }
}

const baguette_shelf = Spot { x: 23, y: 7 }

// Trots to this spot, and waits until the right camera, which alone sees that side, is off.
fn Screen.sneak_to(edit self, spot: Spot) -> Text {
  player.trot_to(edit @app.show, spot)
  while @app.show.director.live == :right { @wait(1) }
  @press()
}

fn with_the_cushion_dropped_at(spot: Spot) -> Screen {
  var screen = standing_at(Spot { x: 23, y: 1 })
  player.carry(edit screen.app.show, :cushion, to: spot)
  expect screen.app.show.stock.spot_of(:cushion) == spot and screen.app.show.took() == 1
  screen
}

test "space takes back a prop that was dropped on another, and the heap shows it" {
  beside = Spot { x: 24, y: 7 }
  var screen = with_the_cushion_dropped_at(baguette_shelf)
  expect screen.sneak_to(baguette_shelf).contains("Space grabs the cushion.")
  text = screen.sneak_to(beside)
  expect text.contains("Space grabs the cushion.") and row_of(text, beside).contains("💜🐶")

  _ = screen.sneak_to(each(baguette_shelf, beside))
  expect screen.press(" ").contains("You have the cushion!") and screen.press().contains("took 1,")
  expect screen.app.show.stock.spot_of(:baguette) == baguette_shelf
}

test "a prop that was taken comes first among those beside the puppy, but after one underfoot" {
  var screen = with_the_cushion_dropped_at(Spot { x: 24, y: 7 })
  expect screen.sneak_to(Spot { x: 24, y: 8 }).contains("Space grabs the cushion.")
  expect screen.sneak_to(baguette_shelf).contains("Space grabs the baguette.")
  expect screen.press(" ").contains("You have the baguette!") and screen.press().contains("took 2,")
}

// The pointer is over the subtitles.
const wheel_up = "\x1b[<64;10;20M"
const wheel_down = "\x1b[<65;10;20M"
const page_up = "\x1b[5~"
const page_down = "\x1b[6~"

// They lie between the advice and the key hints.
fn subtitles_in(text: Str) -> Text {
  rows = text.lines()
  rows[stage.rows + 2..rows.size - 1].join("\n")
}

test "the subtitles stay scrolled until her next line, and then follow her again" {
  var screen = titles_of(1)
  _ = screen.press(" ")
  while screen.app.show.time < 40s { screen.wait(1) }
  scrolled = subtitles_in(screen.press(each(wheel_up, page_up)))
  expect scrolled.contains("Hello!") and not scrolled.contains("👩")

  said = screen.app.show.lines.size
  while screen.app.show.lines.size == said {
    expect subtitles_in(screen.press()) == scrolled
    screen.wait(1)
  }

  expect subtitles_in(screen.press()).lines().last() is some(row)
    and row.starts_with("👩 {screen.app.show.lines[said].remark.text}")

  while screen.app.show.time <= 72s { screen.wait(1) }
  expect screen.press().contains("ON AIR 1:12")
  expect subtitles_in(screen.press()).lines().last() is some(row)
    and row.starts_with("👩 Now, take your glue.")
}

const scroll_keys: List<Str> = [wheel_up, page_up, wheel_down, page_down]

test "however the subtitles are scrolled, each new line shows as if they never had been" (
  steps: [(u8, u8); 8],
) {
  keys = scroll_keys + ["b", "w", " ", "qn"]
  var reader = live_screen()
  while reader.app.show.lines.size < 8 { reader.app.show.apply(:tick) }
  var shown = subtitles_in(reader.press())
  for (choice, beats) in steps {
    key = keys[choice % keys.size]
    for at in 0..=beats % 32 {
      said = reader.app.show.lines.size
      if at == 0 { _ = reader.press(key) } else { reader.wait(1) }
      if reader.app.show.is_over() { return }

      before = replace(edit shown, subtitles_in(reader.press()))
      if reader.app.show.lines.size > said {
        var unscrolled = Screen { app: copy reader.app, session: ui.Session.new((80, 24)) }
        _ = unscrolled.press()  // A scrollbar's length only settles in its second frame.
        expect shown == subtitles_in(unscrolled.press()) and shown.contains("👩")
      } else if at > 0 or not scroll_keys.has(key) {
        expect shown == before
      }
    }
  }
}

test "if a scroll and a new line arrive together, the later one decides what's shown" {
  scroll = each(wheel_up, page_up)
  (keys, is_at_end) = each(("{scroll}b", true), ("b{scroll}", false))
  var screen = live_screen()
  while screen.app.show.lines.size < 8 { screen.app.show.apply(:tick) }
  _ = screen.press()
  expect subtitles_in(screen.press(keys)).contains("👩") == is_at_end
}
