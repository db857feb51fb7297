import ./screens { episode_on_air, episode_titles, escape, line_with }

test "the craft book opens from the titles, and closing it starts the show" {
  var screen = episode_titles(1)
  text = screen.press("c")
  expect line_with(text, "modern sculpture").ends_with("nothing at all")
  expect text.contains("  tacky  🥞 pancake  \{💿 tape}  🧴 glue  🍯 honey\n")
  expect screen.press(escape).contains("ON AIR 0:00")
}

test "the summary follows a prop from her hand to the model, and the book stars it as hers" {
  var screen = episode_on_air(1)
  for (status, time) in [("in hand", "0:09"), ("done", "0:15")] {
    while not line_with(screen.press(), "📦 keep").ends_with(status) { screen.wait(1) }
    expect screen.press().contains("ON AIR {time}")
    expect line_with(screen.press("c"), "carton").ends_with("📦 carton*  👟 shoebox")
    _ = screen.press("c")
  }
}
