// What each key does on each screen. During a show, q and r are left to questions.stet.
import extra/term_ui as ui
import extra/tui { Key }
import ./app { App }
import ./studio { Direction }

pub table keys_for(direction: Direction) -> [Key; 3] {
  :up    => [:up, :char('w'), :char('k')]
  :down  => [:down, :char('s'), :char('j')]
  :left  => [:left, :char('a'), :char('h')]
  :right => [:right, :char('d'), :char('l')]
}

pub fn read_quit_key() {
  if ui.is_pressed(:char('q')) { ui.quit() }
}

pub fn read_titles_keys(edit app: App) {
  if ui.is_pressed(:char(' ')) or ui.is_pressed(:enter) { app.scene = :studio }
  if ui.is_pressed(:char('c')) { app.scene = :book }
  read_quit_key()
}

pub fn read_studio_keys(edit app: App) {
  claim identical(app.show.puzzle, old app.show.puzzle)

  for direction in Direction.all {
    for key in keys_for(direction) {
      if ui.is_pressed(key) { app.show.apply(:trot(direction)) }
    }
  }

  if ui.is_pressed(:char(' ')) { app.show.apply(:grab_or_drop) }
  if ui.is_pressed(:char('b')) { app.show.apply(:bark) }
  if ui.is_pressed(:char('c')) { app.scene = :book }
  if ui.is_pressed(:char('f')) { app.is_fast = not app.is_fast }
}

pub fn read_book_keys(edit app: App) {
  if ui.is_pressed(:char('c')) or ui.is_pressed(:escape) { app.scene = :studio }
}

pub fn read_closing_keys(edit app: App) {
  claim app.reports() == (old app).reports()

  read_quit_key()
  if ui.is_pressed(:char('r')) {
    app.retry()
  } else if ui.is_pressed(:char('n')) {
    app.open_next_episode()
  }
}
