import ./app { Scene }
import ./player
import ./screens {
  down_arrow, end_key, episode_titles, escape, home_key, is_unchanged, leave_question, left_arrow,
  page_down, page_up, retry_question, right_arrow, untied_on_air, untied_titles, up_arrow, wings,
}
import ./studio { Spot }

const carry_on_keys: List<Str> = [
  "n",
  escape,
  " ",
  "w",
  "a",
  "s",
  "d",
  "h",
  "j",
  "k",
  "l",
  up_arrow,
  down_arrow,
  right_arrow,
  left_arrow,
]

const other_keys: List<Str> = [
  "q",
  "r",
  "b",
  "c",
  "f",
  "x",
  "Y",
  "\r",
  "\t",
  home_key,
  end_key,
  page_up,
  page_down,
]

test "q pauses the show and asks, and the trot key that answers isn't a step" {
  var screen = untied_on_air()
  screen.wait(16)
  expect screen.press("q").contains(leave_question)
  screen.wait(80)
  expect screen.press("q").contains(leave_question) and screen.press("b").contains(leave_question)

  text = screen.press("w")
  expect text.contains("ON AIR 0:02") and not text.contains(leave_question)
  expect screen.app.show.puppy.spot == Spot { x: 3, y: 12 } and screen.app.show.puppy.can_bark()

  _ = screen.press("w")
  expect screen.app.show.puppy.spot == Spot { x: 3, y: 11 } and not screen.session.has_quit()
  screen.wait(9)
  expect screen.press().contains("ON AIR 0:03")
}

test "in the craft book, q and Esc leave the book open" {
  var screen = untied_on_air()
  expect screen.press("cq").contains(leave_question)
  text = screen.press(escape)
  expect text.contains("THE CRAFT BOOK") and not text.contains(leave_question)
}

test "r pauses the show and asks, and carrying on keeps fast forward and the craft book" {
  var screen = episode_titles(1)
  _ = screen.press(" f")
  screen.wait(16)
  (text, asking) = (screen.press(), screen.press("r"))
  expect text.contains(">> FAST 0:02") and asking.contains(retry_question)
  screen.wait(40)
  for key in ["b", "q", "r"] { expect screen.press(key) == asking }

  expect screen.press("w") == text and screen.app.show.time == 2s
  expect screen.app.show.puppy.spot == Spot { x: 3, y: 12 } and screen.app.show.puppy.can_bark()

  book = screen.press("c")
  expect book.contains("THE CRAFT BOOK") and screen.press("r").contains(retry_question)
  expect screen.press(escape) == book and not screen.session.has_quit()
}

test "y leaves the studio or the craft book, but only once q has asked" {
  var screen = untied_on_air()
  _ = screen.press(each("", "c"))
  _ = screen.press("yq")
  expect not screen.session.has_quit()
  _ = screen.press("y")
  expect screen.session.has_quit()
}

test "y answers the question that was asked first" {
  (keys, does_quit) = each(("qry", true), ("rqy", false))
  var screen = untied_on_air()
  _ = screen.press(keys)
  expect screen.session.has_quit() == does_quit
  expect screen.app.scene == if does_quit { Scene.studio } else { Scene.titles }
}

test "whatever is pressed while q or r asks, the player comes back to just what they left" {
  (asker, asked) = each(("q", leave_question), ("r", retry_question))
  var screen = untied_on_air()

  // The puppy could trot any way, grab or bark, and there are enough subtitles to scroll.
  screen.fill_subtitles()
  player.trot_to(edit screen.app.show, wings)
  player.carry(edit screen.app.show, :honey, to: wings)
  expect screen.press().contains("Space grabs the honey.")

  text = screen.press(each("", "f", "c", "fc", page_up))
  app = copy screen.app
  for answer in carry_on_keys {
    asking = screen.press(asker)
    expect asking.contains(asked)
    for key in other_keys {
      screen.session.advance(1s)
      expect screen.press(key) == asking
    }

    expect screen.press(answer) == text and is_unchanged(screen.app, app)
  }

  expect not screen.session.has_quit()
}

test "keys that arrive together with q or r are its answers, and not moves" {
  var screen = untied_on_air()
  app = copy screen.app
  expect not screen.press("qbfcw").contains(leave_question) and is_unchanged(screen.app, app)
  expect not screen.press("rbfcqw").contains(retry_question) and is_unchanged(screen.app, app)
}

test "q quits at once on the titles, on the closing screen and while the terminal is too small" {
  var titles = untied_titles(), closing = untied_on_air(), small = untied_on_air()
  player.watch_to_the_end(edit closing.app.show)
  _ = small.press(each("", "c", "q", "r"))
  small.session.resize((79, 24))
  var screens = [titles, closing, small]
  for edit screen in screens {
    _ = screen.press()
    _ = screen.press("q")
    expect screen.session.has_quit()
  }
}

test "r does nothing on the titles or in a terminal that's too small, and its question waits" {
  var screen = episode_titles(1)
  titles = screen.press()
  expect screen.press("r") == titles and not screen.press(" ").contains(retry_question)
  screen.wait(16)

  for keys in ["", "r"] {
    text = screen.press(keys)
    expect text.contains("ON AIR 0:02") and text.contains(retry_question) == (keys == "r")
    screen.session.resize((79, 24))
    expect screen.press("ry").contains("at least 80 by 24")
    screen.wait(16)
    screen.session.resize((80, 24))
    expect screen.press() == text
  }
}

test "the question outlasts a spell in a terminal that's too small" {
  var screen = untied_on_air()
  _ = screen.press("q")
  screen.session.resize((79, 24))
  _ = screen.press("yn")
  screen.session.resize((80, 24))
  expect screen.press().contains(leave_question) and not screen.session.has_quit()
}
