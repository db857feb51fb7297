// Lays out each screen, and chooses which one is shown and takes the keys.
import extra/term_ui as ui
import extra/tui { Style }
import ./app { App, starts_afresh }
import ./book
import ./broadcast { Broadcast }
import ./controls
import ./finale
import ./puzzles { Puzzle }
import ./questions
import ./stage
import ./subtitles

const min_columns = 80
const min_rows = 24
const fast_forward = 4

pub fn draw(edit app: App) {
  // Nothing happens in the show while a question is up, or as it's answered, unless y answers r.
  claim if old app.question is some(question) and not (old app.show).is_over() {
    if question == :retry and ui.is_pressed(key: :char('y')) returned true {
      starts_afresh(app, old app)
    } else {
      identical(app.show, old app.show) and app.is_fast == old app.is_fast
    }
  }

  claim if (old app.show).is_over() and ui.is_pressed(key: :char('r')) returned true {
    starts_afresh(app, old app)
  }

  // Only n on the closing screen changes the puzzle, so every retry has the first try's.
  claim (app.episode == old app.episode and identical(app.show.puzzle, old app.show.puzzle))
    or ((old app.show).is_over() and ui.is_pressed(key: :char('n')) returned true)

  // No key loses, rewrites or repeats a report. Only the end of a show adds one.
  claim if app.show.is_over() and not (old app.show).is_over() {
    app.earlier_reports == old app.earlier_reports
  } else {
    app.reports() == (old app).reports()
  }

  ui.with_size((columns, rows) => {
    if columns < min_columns or rows < min_rows {
      ui.text(
        "The show is paused until the terminal is at least {min_columns} by {min_rows}. Press q to quit."
      )

      controls.read_quit_key()
    } else {
      match app.scene {
        _ if app.show.is_over() => closing_credits(edit app)
        :titles => opening_titles(edit app)
        :studio => on_the_air(edit app)
        :book => craft_book(edit app)
      }
    }
  })
}

fn premise(puzzle: Puzzle) -> Text {
  wish = puzzle.wish.project.title
  """
    👩 is about to make a model castle on live television.
    🐶 is you. You would prefer a {wish}.

    Carry her props off to a den (~~). She'll use others of the same shape or
    stickiness, and then move down her craft book. Doom just the projects above
    your wish. If you take too much, drop it where she'll see it.
      //  is the live shot. If you carry a prop into it, you lose the prop.
      --  is about to go live. Run, or drop it and look innocent.
      ··  is what she can see. If she sees a theft, she replans at once.
          If she doesn't, she wastes time looking. A bark stalls her too.

    Par is {puzzle.par}. Tied down: {puzzle.tied_names()}.
    A win earns a star, a second if you grab no more different props than par,
    and a third if neither she nor the camera sees you grab or carry one.
    """
}

fn opening_titles(edit app: App) {
  controls.read_titles_keys(edit app)

  puzzle = app.show.puzzle
  banner("EPISODE {app.episode}")
  ui.column(height: :fill, padding: (2, 0), () => {
    ui.row(gap: 6, padding: (8, 0), () => {
      ui.text(finale.picture(:castle).join("\n"))
      ui.text("\n\n\nor...")
      ui.text(finale.picture(puzzle.wish.project).join("\n"), style: Style { color: :yellow })
    })

    ui.label("")
    ui.text(premise(puzzle))
  })

  key_hints("space go on the air   c craft book   q quit")
}

// The show's clock runs only while this is called.
fn run_clock(edit app: App) {
  claim identical(app.show.puzzle, old app.show.puzzle)

  period = if app.is_fast { broadcast.beat / fast_forward } else { broadcast.beat }
  if ui.every("beat", period) { app.show.apply(:tick) }
}

fn on_the_air(edit app: App) {
  if app.question is none {
    controls.read_studio_keys(edit app)
    run_clock(edit app)
  }

  pace = if app.is_fast { ">> FAST" } else { "ON AIR" }
  banner("{pace} {broadcast.timestamp(app.show.time)}", middle: app.show.tally())
  ui.row(height: :fixed(stage.rows), gap: 1, () => {
    ui.canvas(width: :fixed(stage.columns), (edit frame) => stage.draw(edit frame, app.show))
    book.summary(app.show)
  })

  ui.label("{stage.puppy_icon} {advice(app.show)}", style: Style { color: :yellow })
  subtitles.draw(app.show)
  bark_hint = if app.show.puppy.can_bark() { "b bark" } else { "(pant)" }
  key_hints("arrows trot  space grab/drop  {bark_hint}  c book (pause)  f fast  r retry  q quit")
  questions.ask_before_abandoning(edit app)
}

fn craft_book(edit app: App) {
  controls.read_book_keys(edit app)

  banner("THE CRAFT BOOK")
  ui.column(height: :fill, padding: (2, 1), () => book.pages(app.show))
  key_hints("c on with the show   r retry   q quit")
  questions.ask_before_abandoning(edit app)
}

fn closing_credits(edit app: App) {
  claim app.reports() == (old app).reports()

  banner("THE END OF EPISODE {app.episode}")
  ui.column(height: :fill, padding: (2, 1), () => {
    lines = finale.report(app.show)
    ui.scroll_list("report", lines.size, at => ui.text(lines[at], style: Style { bold: at == 0 }))
  })

  key_hints("arrows scroll   r retry   n next episode   q quit, and keep the transcript")
  controls.read_closing_keys(edit app)
}

fn banner(title: Str, middle: Str = "") {
  ui.row(padding: (1, 0), style: Style { reverse: true, bold: true }, () => {
    ui.label("PUPPY ON THE AIR")
    ui.spacer()
    ui.label(middle)
    ui.spacer()
    ui.label(title)
  })
}

fn key_hints(hints: Str) { ui.label(hints, style: Style { dim: true }, align: :center) }

fn advice(show: Broadcast) -> Text {
  here = show.puppy.spot
  if show.puppy.is_in_disgrace() {
    return "Caught on camera! The floor manager puts it back. Sit. Stay."
  }

  if show.stock.carried is some(prop) {
    if here.is_hidden() {
      return "She'll never look in here. Space drops the {prop.title}."
    }

    return "You have the {prop.title}! Take it to a den (~~), and stay out of shot."
  }

  if show.prop_to_grab() is some(prop) { return "Space grabs the {prop.title}." }

  if show.within_reach_in_grab_order().first() is some(prop) {
    if show.puzzle.is_tied(prop) { return "The {prop.title} is tied down." }
    return "The {prop.title}! But wait until the camera points elsewhere."
  }

  if show.is_in_shot(here) {
    "You're on television, being a good dog."
  } else {
    "The viewers can't see you."
  }
}
