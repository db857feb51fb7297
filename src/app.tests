// Whole tries, retries and reports, played through the screen.
import ./controls
import ./player
import ./props { Prop }
import ./screens {
  Screen, episode_titles, is_unchanged, page_up, retry_question, untied_on_air, untied_titles,
}
import ./studio { Spot }

// A key, and then a wait that needn't be a whole number of beats.
data Move { key: u8, wait_ms: u8 }

const playing_keys: List<Str> = ["w", "a", "s", "d", " ", "b", "c", "f", page_up]

// Returns the screen after each move.
fn Screen.play(edit self, moves: [Move]) -> List<Text> {
  var screens = List<Text>()
  for move in moves {
    _ = @press(playing_keys[move.key % playing_keys.size])
    @session.advance(Duration.from_ms(move.wait_ms))
    screens.push(@press())
  }

  screens
}

// Hides this loot by keys alone, at four steps a second, and returns the closing screen.
fn Screen.play_to_the_end(edit self, loot: [Prop]) -> Text {
  _ = @press(" b")
  for prop in loot {
    while player.next_move(@app.show, prop) is some(action) {
      match action {
        :trot(direction) => @session.send_event(:key(controls.keys_for(direction)[0], :plain))
        :grab_or_drop => @session.send_keys(" ")
        :bark => @session.send_keys("b")
        :tick => {}
      }

      _ = @press()
      @wait(2)
    }
  }

  player.watch_to_the_end(edit @app.show)
  @press()
}

test "README.md's first episode can be played as it says" {
  var screen = episode_titles(10)
  titles = screen.press()
  expect titles.contains("🐶 is you. You would prefer a lighthouse.")
  expect titles.contains("Par is 2. Tied down: glue, roll.")

  closing = screen.play_to_the_end([:tube, :baguette])
  expect closing.contains("tower: kitchen roll (she meant to)") and closing.contains("YOU WIN!")
}

test "r on the closing screen opens the same titles at once, after a win or a loss" {
  var screen = untied_titles()
  (titles, start) = (screen.press(), screen.press(" "))
  is_won = each(true, false)
  _ = screen.press("f")
  if is_won {
    player.steal(edit screen.app.show, [:glue, :honey, :tape, :paper, :pancake])
  }

  player.watch_to_the_end(edit screen.app.show)
  closing = screen.press()
  expect closing.contains("YOU WIN!") == is_won
  expect closing.contains(
    "arrows scroll   r retry   n next episode   q quit, and keep the transcript"
  )
  expect screen.press("r") == titles and screen.press(" ") == start
}

test "after r and y, nothing is left of fast forward, a bark or being caught" {
  var screen = episode_titles(10)
  wool = Spot { x: 8, y: 1 }
  _ = screen.press(" f")
  player.trot_to(edit screen.app.show, wool)
  while not screen.press().contains("Space grabs the {Prop.wool.title}.") { screen.wait(1) }
  _ = screen.press("b ")
  while screen.app.show.stock.carried is not none { screen.wait(1) }
  caught = screen.press("s")
  expect caught.contains("Caught on camera!") and caught.contains(">> FAST")
  expect caught.contains("took 1, par 2, seen")

  expect screen.press("r").contains(retry_question)
  titles = screen.press("y")
  expect titles.contains("EPISODE 10") and titles.contains("You would prefer a lighthouse.")
  expect titles.contains("Par is 2. Tied down: glue, roll.")

  text = screen.press(" ")
  expect text.contains("ON AIR 0:00") and text.contains("took 0, par 2, unseen")
  expect screen.app.show.puppy.spot == Spot { x: 3, y: 12 }
  expect screen.app.show.stock.spot_of(:wool) == wool
  expect screen.app.show.lines.size == 1 and text.contains("Today we're making a model castle")
  expect screen.press("wb").contains("WOOF") and screen.app.show.puppy.spot == Spot { x: 3, y: 11 }
}

// The widgets keep the beat's timer and the subtitles' scroll position, which mustn't carry over.
test "whatever came before a retry, the same keys at the same moments give the same screens" (
  abandoned: List<Move>,
  moves: List<Move>,
  are_keys_together: Bool,
) {
  var first = untied_on_air(), retried = untied_on_air()
  retried.fill_subtitles()
  _ = retried.play(abandoned)
  for keys in if are_keys_together { ["ry "][..] } else { ["r", "y", " "][..] } {
    _ = retried.press(keys)
  }

  expect retried.session.next_timeout() == first.session.next_timeout()
  expect retried.play(moves) == first.play(moves) and is_unchanged(retried.app, first.app)

  first.fill_subtitles()
  retried.fill_subtitles()
  expect retried.press() == first.press() and is_unchanged(retried.app, first.app)
}

test "a win is just the same after a loss and many retries, and has as many stars" {
  var first = episode_titles(10), retried = episode_titles(10)
  loot = first.app.show.puzzle.solutions[0]
  closing = first.play_to_the_end(loot)
  expect closing.contains("YOU WIN!")

  expect retried.play_to_the_end([:wool]).contains("Stars: 0 of 3 (took 1,")
  _ = retried.press("r")
  for _ in 0..100 { _ = retried.press(" fbwwry") }
  expect retried.play_to_the_end(loot) == closing and is_unchanged(retried.app, first.app)
  expect retried.app.show.stars() == first.app.show.stars()
  expect retried.app.reports() is [loss, win]
    and loss.value.contains("Stars: 0 of 3")
    and win == first.app.reports()[0]
}

test "each episode's report is kept as it was, through a run of them" {
  var screen = untied_on_air(), expected = List<Text>()
  for episode in 1..=12 {
    loot = screen.app.show.puzzle.solutions[0]
    if episode % 2 == 0 { player.steal(edit screen.app.show, loot) }
    _ = screen.press("bqn")
    expect screen.app.reports().map(report => report.value) == expected

    player.watch_to_the_end(edit screen.app.show)
    expected.push((["EPISODE {episode}"] + finale.report(screen.app.show)).join("\n"))
    expect screen.app.reports().map(report => report.value) == expected
    _ = screen.press()
    _ = screen.press("nn ")
  }
}
