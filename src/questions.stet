// q is next to w and a, and r is next to f, so they ask before they throw a show away.
import extra/term_ui as ui
import ./app { App, Question, starts_afresh }
import ./controls
import ./studio { Direction }

table wording(question: Question) -> Str {
  :leave => "Leave the show? y leaves, n carries on."
  :retry => "Start again? y restarts, n carries on."
}

pub fn ask_before_abandoning(edit app: App) {
  claim if old app.question == :retry and ui.is_pressed(key: :char('y')) returned true {
    starts_afresh(app, old app)
  } else {
    identical(app, App { ..old app, question: app.question })
  }

  claim if not (old app.show).is_over() { app.earlier_reports == old app.earlier_reports }

  match app.question {
    none => read_asking_keys(edit app)
    some(question) => draw_dialog(question, () => read_answer(edit app, question))
  }
}

fn read_asking_keys(edit app: App) {
  if ui.is_pressed(:char('q')) { app.question = :leave }
  if ui.is_pressed(:char('r')) { app.question = :retry }
}

// While the dialog is open, only `read_keys` gets any keys. None reaches the screen behind it.
fn draw_dialog(question: Question, read_keys: fn()) {
  ui.dialog("question", "Paused", () => {
    ui.label(wording(question), align: :center)
    read_keys()
  })
}

fn read_answer(edit app: App, question: Question) {
  trot_keys = Direction.all.flat_map(direction => controls.keys_for(direction))
  for key in trot_keys + [:char('n'), :escape, :char(' ')] {
    if ui.is_pressed(key) { app.question = none }
  }

  if ui.is_pressed(:char('y')) {
    match question {
      :leave => ui.quit()
      :retry => app.retry()
    }
  }
}
