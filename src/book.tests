import ./player
import ./screens { episode_on_air, episode_titles, escape, line_with, untied_on_air }

test "the craft book pauses the show" {
  var screen = untied_on_air()
  text = screen.press("c")
  expect text.contains("boxy + soft + soft + flat")
  expect text.contains("gluey  💿 tape  🧴 glue  🍯 honey") and text.contains("too late to steal")
  screen.wait(80)
  expect screen.press("c").contains("ON AIR 0:00")
}

test "the craft book opens from the titles, and closing it starts the show" {
  var screen = episode_titles(1)
  text = screen.press("c")
  expect line_with(text, "modern sculpture").ends_with("nothing at all")
  expect text.contains("  tacky  🥞 pancake  \{💿 tape}  🧴 glue  🍯 honey\n")
  expect screen.press(escape).contains("ON AIR 0:00")
}

test "the summary follows a prop from her hand to the model, and the book stars it as hers" {
  var screen = episode_on_air(1)
  for (status, time) in [("in hand", "0:09"), ("done", "0:15")] {
    while not line_with(screen.press(), "📦 keep").ends_with(status) { screen.wait(1) }
    expect screen.press().contains("ON AIR {time}")
    expect line_with(screen.press("c"), "carton").ends_with("📦 carton*  👟 shoebox")
    _ = screen.press("c")
  }
}

test "the summary has room for the longest wish, even when it's doomed" {
  var screen = untied_on_air()
  screen.app.show = player.chosen_show(1, :theater, [])
  player.steal(edit screen.app.show, [:ball, :tape])
  expect line_with(screen.press(), "puppet theater 🐶").ends_with("doomed")
}

test "the player can see that the castle is doomed before she can" {
  var screen = untied_on_air()
  player.steal(edit screen.app.show, [:glue, :honey, :tape])
  expect line_with(screen.press(), "> model castle").ends_with("doomed")
  expect line_with(screen.press(), "mortar").ends_with("stolen!")
  expect screen.press("c").contains("[🧴 glue]")

  while screen.app.show.plan().project == :castle { screen.app.show.apply(:tick) }
  expect line_with(screen.press("c"), "model castle").ends_with("out")
  expect screen.press().contains("> pirate ship")
}

test "the shelves and the craft book mark just the tied props" {
  tied = each([Prop.glue, :baguette][..], Prop.all[2..])
  var screen = untied_on_air()
  screen.app.show = player.chosen_show(1, :lighthouse, tied)
  (floor, book) = (screen.press(), screen.press("c"))
  for prop in Prop.all {
    shelf = floor.lines()[screen.app.show.stock.home_of(prop).y]
    expect shelf.contains("\{{prop.name}}") == tied.has(prop)
    expect book.contains("\{{stage.icon(prop)} {prop.name}}") == tied.has(prop)
  }

  expect line_with(floor, "mortar").ends_with(`{glue}`) and book.contains(`{tied down}`)
}
