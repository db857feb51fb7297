import ./screens { Screen, episode_on_air, page_down, page_up, untied_on_air, wheel_down, wheel_up }

const scroll_keys: List<Str> = [wheel_up, page_up, wheel_down, page_down]

// They lie between the advice and the key hints.
fn subtitles_in(text: Str) -> Text {
  rows = text.lines()
  rows[stage.rows + 2..rows.size - 1].join("\n")
}

test "the subtitles stay scrolled until her next line, and then follow her again" {
  var screen = episode_on_air(1)
  while screen.app.show.time < 40s { screen.wait(1) }
  scrolled = subtitles_in(screen.press(each(wheel_up, page_up)))
  expect scrolled.contains("Hello!") and not scrolled.contains("👩")

  said = screen.app.show.lines.size
  while screen.app.show.lines.size == said {
    expect subtitles_in(screen.press()) == scrolled
    screen.wait(1)
  }

  expect subtitles_in(screen.press()).lines().last() is some(row)
    and row.starts_with("👩 {screen.app.show.lines[said].remark.text}")

  while screen.app.show.time <= 72s { screen.wait(1) }
  expect screen.press().contains("ON AIR 1:12")
  expect subtitles_in(screen.press()).lines().last() is some(row)
    and row.starts_with("👩 Now, take your glue.")
}

test "however the subtitles are scrolled, each new line shows as if they never had been" (
  steps: [(u8, u8); 8],
) {
  keys = scroll_keys + ["b", "w", " ", "qn"]
  var reader = untied_on_air()
  reader.fill_subtitles()
  var shown = subtitles_in(reader.press())
  for (choice, beats) in steps {
    key = keys[choice % keys.size]
    for at in 0..=beats % 32 {
      said = reader.app.show.lines.size
      if at == 0 { _ = reader.press(key) } else { reader.wait(1) }
      if reader.app.show.is_over() { return }

      before = replace(edit shown, subtitles_in(reader.press()))
      if reader.app.show.lines.size > said {
        var unscrolled = Screen(copy reader.app)
        _ = unscrolled.press()  // A scrollbar's length only settles in its second frame.
        expect shown == subtitles_in(unscrolled.press()) and shown.contains("👩")
      } else if at > 0 or not scroll_keys.has(key) {
        expect shown == before
      }
    }
  }
}

test "if a scroll and a new line arrive together, the later one decides what's shown" {
  scroll = each(wheel_up, page_up)
  (keys, is_at_end) = each(("{scroll}b", true), ("b{scroll}", false))
  var screen = untied_on_air()
  screen.fill_subtitles()
  _ = screen.press()
  expect subtitles_in(screen.press(keys)).contains("👩") == is_at_end
}
