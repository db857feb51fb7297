// Helpers for the tests that play the game through its screen. A Session runs the view with no
// terminal.
import extra/term_ui as ui
import ./app { App }
import ./broadcast
import ./player
import ./rehearsal
import ./studio { Spot }
import ./view

// What a terminal sends for each key. For the wheel, the pointer is over the subtitles.
pub const escape = "\x1b"
pub const up_arrow = "\x1b[A"
pub const down_arrow = "\x1b[B"
pub const right_arrow = "\x1b[C"
pub const left_arrow = "\x1b[D"
pub const home_key = "\x1b[H"
pub const end_key = "\x1b[F"
pub const page_up = "\x1b[5~"
pub const page_down = "\x1b[6~"
pub const wheel_up = "\x1b[<64;10;20M"
pub const wheel_down = "\x1b[<65;10;20M"

pub const leave_question = "Leave the show? y leaves, n carries on."
pub const retry_question = "Start again? y restarts, n carries on."

// No camera sees this spot or those around it, and the summary has no props in their rows.
pub const wings = Spot { x: 1, y: 8 }

pub data Screen { app: App, session: ui.Session }

pub fn Screen.new(take app: App) -> Screen { Screen { app, session: ui.Session.new((80, 24)) } }

// An episode as a player gets it, with its own wish and ties.
pub fn episode_titles(episode: Int) -> Screen {
  Screen(App(episode, rehearsal.own_puzzle(episode)))
}

pub fn episode_on_air(episode: Int) -> Screen { on_air(episode_titles(episode)) }

// Episode 1 with nothing tied down, so that a test may take any prop.
pub fn untied_titles() -> Screen { Screen(App { episode: 1, show: player.untied_show(1) }) }
pub fn untied_on_air() -> Screen { on_air(untied_titles()) }

fn on_air(take screen: Screen) -> Screen {
  _ = screen.press(" ")
  screen
}

// Types these keys, and returns what's on the screen.
pub fn Screen.press(edit self, keys: Str = "") -> Text {
  @session.send_keys(keys)
  @session.render((edit provider) => with ui.View = edit provider { view.draw(edit @app) }).text()
}

pub fn Screen.wait(edit self, beats: Int) {
  for _ in 0..beats {
    @session.advance(broadcast.beat)
    _ = @press()
  }
}

// Runs the show, without drawing it, until she has said enough for the subtitles to scroll.
pub fn Screen.fill_subtitles(edit self) {
  while @app.show.lines.size < 8 { @app.show.apply(:tick) }
}

// Returns the screen's row that has this spot of the floor.
pub fn row_of(text: Str, spot: Spot) -> Text { text.lines()[spot.y + 1] }

pub fn line_with(text: Str, words: Str) -> Text {
  text.lines().first_where(line => line.contains(words)) else panic("no line has {words}")
}

pub fn is_unchanged(app: App, before: App) -> Bool {
  (now, was) = (app.show, before.show)
  (now.time, now.puppy, now.presenter, now.stock, now.lines, app.scene, app.is_fast)
    == (was.time, was.puppy, was.presenter, was.stock, was.lines, before.scene, before.is_fast)
}
