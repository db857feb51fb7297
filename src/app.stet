// One run of the program: the try that's being played, and the reports of those that are finished.
import ./broadcast { Broadcast }
import ./finale
import ./puzzles { Puzzle }
import ./rehearsal

pub type Scene = titles | studio | book
pub type Question = leave | retry

pub data App {
  episode: Int,
  show: Broadcast,
  scene: Scene = :titles,
  is_fast: Bool = false,
  question: Question? = none,
  // These are frozen because the App is copied at every key and beat.
  earlier_reports: List<Frozen<Text>> = [],
}

pub fn App.new(episode: Int, take puzzle: Puzzle) -> App {
  claim result.episode == episode and identical(result.show.puzzle, puzzle)

  App { episode, show: Broadcast(episode, puzzle) }
}

// Opens the titles of a new try. Only the reports are kept from the earlier ones.
fn App.open_titles(edit self, episode: Int, take puzzle: Puzzle) {
  claim not @show.is_over() and @earlier_reports == (old self).reports()
  claim @episode == episode and identical(@show.puzzle, puzzle)

  self = App { ..App(episode, puzzle), earlier_reports: @reports() }
}

// Apart from the reports, all is as it is on a first try at this episode and puzzle.
pub spec fn starts_afresh(app: App, before: App) -> Bool {
  opaque
  identical(App { ..app, earlier_reports: [] }, App(before.episode, before.show.puzzle))
}

pub fn App.retry(edit self) {
  claim starts_afresh(self, old self)

  @open_titles(@episode, @show.puzzle)
}

pub fn App.open_next_episode(edit self) {
  next = @episode + 1
  @open_titles(next, rehearsal.own_puzzle(next))
}

// The report of each try that has been finished in this run, oldest first.
pub fn App.reports(self) -> List<Frozen<Text>> {
  if @show.is_over() { (copy @earlier_reports) + [@headed_report()] } else { @earlier_reports }
}

fn App.headed_report(self) -> Frozen<Text> {
  Frozen.of("EPISODE {@episode}\n{finale.report(@show).join("\n")}")
}
