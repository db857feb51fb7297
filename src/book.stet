// The craft book on the screen: a summary beside the studio, and the whole of it while paused.
import extra/term_ui as ui
import extra/tui { Run, Style }
import ./broadcast { Broadcast }
import ./plans
import ./projects { Part, Project }
import ./props { Prop }
import ./stage

table Prospect | note: Str | style: Style {
  possible     | ""        | Style {}
  doomed       | "doomed"  | Style { color: :magenta }
  ruled_out    | "out"     | Style { dim: true }
}

// A project is doomed if it can't be finished, but she doesn't know that yet.
fn prospect(show: Broadcast, project: Project) -> Prospect {
  if not plans.can_finish(project, show.presenter.mind.available) { return :ruled_out }
  if plans.can_finish(project, show.obtainable()) { :possible } else { :doomed }
}

fn project_row(show: Broadcast, project: Project) {
  outlook = prospect(show, project)
  is_current = project == show.plan().project
  is_wish = project == show.puzzle.wish.project
  ui.row(width: :fixed(25), style: Style { ..outlook.style, bold: is_current }, () => {
    ui.label(if is_current { ">" } else { "" }, width: :fixed(2))
    ui.label(if is_wish { "{project.title} {stage.puppy_icon}" } else { project.title })
    ui.spacer()
    ui.label(outlook.note)
  })
}

pub fn summary(show: Broadcast) {
  ui.column(width: :fixed(25), () => {
    for project in Project.all { project_row(show, project) }
    ui.separator()
    plan = show.plan()
    for at, part in plan.project.parts() { part_row(show, part, plan.cast[at]) }
  })
}

fn part_row(show: Broadcast, part: Part, prop: Prop) {
  ui.row(() => {
    ui.label("{stage.icon(prop)} {part.name}")
    ui.spacer()
    if show.presenter.model.has(prop) {
      ui.label("done", style: Style { color: :green })
    } else if show.presenter.holding == prop {
      ui.label("in hand", style: Style { color: :cyan })
    } else if show.stock.is_stolen(prop) {
      ui.label("stolen!", style: Prospect.doomed.style)
    } else if show.puzzle.is_tied(prop) {
      ui.label(stage.marked_as_tied(prop.name), style: Style { dim: true })
    } else {
      ui.label(prop.name, style: Style { dim: true })
    }
  })
}

// The word by which the book asks for a kind of prop.
fn need(part: Part) -> Str {
  match part.quality {
    :shape => part.ideal.shape.name
    :stickiness => if part.ideal == :glue { "gluey" } else { "tacky" }
  }
}

pub fn pages(show: Broadcast) {
  ui.label("She makes the first of these that she believes she can finish.", style: Style {
    bold: true,
  })

  for project in Project.all {
    ui.row(gap: 3, () => {
      project_row(show, project)
      needs = project.parts().map(part => need(part))
      ui.label(if needs.is_empty() { "nothing at all" } else { needs.join(" + ") })
    })
  }

  ui.label("")
  ui.label("Any prop of the right kind will do, but each only once.", style: Style { bold: true })
  kinds = Map.of(Project.all.flat_map(project => project.parts()), part => (Text(need(part)), part))
  for kind, part in kinds {
    runs: List<Run> = [Run { text: "  {kind.pad_end(7)}" }]
    ui.styled_text(
      runs + Prop.all.filter(prop => part.accepts(prop)).map(prop => entry(show, prop))
    )
  }

  legend = "  [stolen]  {stage.marked_as_tied("tied down")}  *hers, and too late to steal"
  ui.label(legend, style: Style { dim: true })
}

fn entry(show: Broadcast, prop: Prop) -> Run {
  var name = "{stage.icon(prop)} {prop.name}"
  if show.puzzle.is_tied(prop) { name = stage.marked_as_tied(name) }
  if show.stock.is_stolen(prop) {
    return Run { text: "[{name}]  ", style: Prospect.doomed.style }
  }

  if show.stock.has(prop) { return Run { text: "{name}  " } }
  Run { text: "{name}*  ", style: Style { color: :green } }
}
