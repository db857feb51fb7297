// The studio's keys: trotting, then grabbing, and then the rest.
import ./broadcast
import ./player
import ./props { Prop }
import ./screens {
  Screen, down_arrow, episode_on_air, left_arrow, right_arrow, row_of, untied_on_air, up_arrow,
  wings,
}
import ./stage
import ./studio { Spot }

const baguette_shelf = Spot { x: 23, y: 7 }

// Trots to this spot, and waits until the right camera, which alone sees that side, is off.
fn Screen.sneak_to(edit self, spot: Spot) -> Text {
  player.trot_to(edit @app.show, spot)
  while @app.show.director.live == :right { @wait(1) }
  @press()
}

fn with_the_cushion_dropped_at(spot: Spot) -> Screen {
  var screen = episode_on_air(1)
  player.trot_to(edit screen.app.show, Spot { x: 23, y: 1 })
  player.carry(edit screen.app.show, :cushion, to: spot)
  expect screen.app.show.stock.spot_of(:cushion) == spot and screen.app.show.took() == 1
  screen
}

test "arrows and letters trot" {
  var screen = untied_on_air()
  for key in each([up_arrow, right_arrow], ["w", "d"], ["k", "l"]) {
    _ = screen.press(key)
    screen.wait(1)
  }

  expect screen.app.show.puppy.spot == Spot { x: 4, y: 11 }
  _ = screen.press(each("{down_arrow}{left_arrow}", "sa", "jh"))
  screen.wait(1)
  expect screen.app.show.puppy.spot == Spot { x: 3, y: 12 }
}

test "a grab cancels a step that's waiting, but not one that's asked for afterwards" {
  (keys, column, loot, tally) = each(
    ("aa ", 18, some(Prop.tube), "took 1, par 7, unseen"),
    ("a a", 17, none, "took 1, par 7, seen"),
  )

  var screen = episode_on_air(1)
  player.trot_to(edit screen.app.show, Spot { x: 19, y: 4 })
  expect screen.press(keys).contains("ON AIR 0:03")
  screen.wait(each(1, 8))
  expect screen.app.show.puppy.spot == Spot { x: column, y: 4 }
  expect screen.app.show.stock.carried == loot and screen.press().contains(tally)
}

test "a drop, or a space that gets nothing, leaves a waiting step to be taken" {
  var screen = episode_on_air(1)
  player.trot_to(edit screen.app.show, Spot { x: 3, y: 11 })
  _ = screen.press("dd ")
  screen.wait(8)
  expect screen.app.show.puppy.spot == Spot { x: 5, y: 11 }

  player.trot_to(edit screen.app.show, Spot { x: 3, y: 8 })
  expect screen.press(" ").contains("You have the honey!")
  screen.wait(1)
  _ = screen.press("aa ")
  screen.wait(8)
  expect screen.app.show.stock.spot_of(:honey) == Spot { x: 2, y: 8 }
  expect screen.app.show.puppy.spot == Spot { x: 1, y: 8 }
}

test "space grabs and drops" {
  var screen = untied_on_air()
  player.trot_to(edit screen.app.show, screen.app.show.stock.home_of(:glue))
  while not screen.press().contains("Space grabs the glue.") { screen.wait(1) }
  expect screen.press(" ").contains("You have the glue!")
  expect screen.press(" ").contains("Space grabs the glue.")
}

test "a heap shows the prop that space would grab from it" {
  var screen = untied_on_air()
  heap = Spot { x: 0, y: 8 }
  for prop in [Prop.baguette, :honey] { player.carry(edit screen.app.show, prop, to: heap) }
  player.trot_to(edit screen.app.show, wings)
  expect row_of(screen.press(), heap).contains("🥖")
  expect screen.press(" ").contains("You have the baguette!")
}

test "space takes back a prop that was dropped on another, and the heap shows it" {
  beside = Spot { x: 24, y: 7 }
  var screen = with_the_cushion_dropped_at(baguette_shelf)
  expect screen.sneak_to(baguette_shelf).contains("Space grabs the cushion.")
  text = screen.sneak_to(beside)
  expect text.contains("Space grabs the cushion.") and row_of(text, beside).contains("💜🐶")

  _ = screen.sneak_to(each(baguette_shelf, beside))
  expect screen.press(" ").contains("You have the cushion!") and screen.press().contains("took 1,")
  expect screen.app.show.stock.spot_of(:baguette) == baguette_shelf
}

test "a prop that was taken comes first among those beside the puppy, but after one underfoot" {
  var screen = with_the_cushion_dropped_at(Spot { x: 24, y: 7 })
  expect screen.sneak_to(Spot { x: 24, y: 8 }).contains("Space grabs the cushion.")
  expect screen.sneak_to(baguette_shelf).contains("Space grabs the baguette.")
  expect screen.press(" ").contains("You have the baguette!") and screen.press().contains("took 2,")
}

test "however props lie around the puppy, space grabs one that's drawn, as the advice says" (
  seed: Int,
  loot: [(Prop, Direction); 3],
) {
  var screen = untied_on_air()
  screen.app.show = player.untied_show(seed)
  for (prop, side) in loot {
    player.carry(edit screen.app.show, prop, to: wings.step(side) else panic("it's open floor"))
  }

  player.trot_to(edit screen.app.show, wings)

  // If she has come for one of them, she or what she holds may be in front of the rest.
  while screen.app.show.presenter.spot.distance(wings) <= 2 { screen.wait(1) }

  (before, text) = (copy screen.app.show, screen.press())
  _ = screen.press(" ")
  if before.is_over() {
    expect screen.app.show.stock == before.stock
  } else if screen.app.show.stock.carried is some(prop) {
    expect text.contains("Space grabs the {prop.title}.")
    expect before.stock.spot_of(prop) is some(spot)
      and row_of(text, spot).contains(stage.icon(prop))
  } else {
    expect not text.contains("Space grabs")
  }
}

test "b barks" {
  var screen = untied_on_air()
  expect screen.press("b").contains("WOOF")
  screen.wait(8)
  expect not screen.press("b").contains("WOOF")
}

test "no key moves the show's clock" {
  var screen = untied_on_air()
  _ = screen.press("wasdhjkl{up_arrow}{down_arrow}{right_arrow}{left_arrow} bccff")
  expect screen.app.show.time == 0s and screen.app.show.excuses().size == 1
}

test "f runs the show four times as fast, until it's pressed again" {
  var screen = untied_on_air()
  _ = screen.press("f")
  for _ in 0..32 {
    screen.session.advance(broadcast.beat / 4)
    _ = screen.press()
  }

  expect screen.press().contains(">> FAST 0:04")
  expect screen.press("f").contains("ON AIR 0:04")
}
