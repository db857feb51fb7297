// How an episode ends: her finished object, and the transcript of her excuses.
import unicode/wrapping
import ./broadcast { Broadcast, Line }
import ./patter
import ./projects { Project }
import ./puzzles { Wish }

// With its margins and scrollbar, this fills the smallest screen.
const report_columns = 74

// This is plain text, so that it can be both shown and left in the terminal afterward.
pub fn report(show: Broadcast) -> List<Text> {
  project = show.plan().project
  var lines: List<Text> = ["TODAY SHE MADE A {project.title.upper_ascii()}", ""]
  lines.append(beside(picture(project), materials(show)))
  lines.push("")
  if leftovers(show) is some(sentence) { lines.append(wrapped(sentence, report_columns)) }

  lines.append(verdict(project, show.puzzle.wish))
  lines.append(score(show))
  lines.append(["", "HER EXCUSES"])
  excuses = show.excuses()
  if excuses.is_empty() { lines.push("She didn't need any. What a good dog.") }
  for line in excuses { lines.append(transcribed(line)) }

  lines
}

fn wrapped(text: Str, columns: Int) -> List<Text> {
  wrapping.at_spaces(text, F64(columns), word => F64(word.char_count()))
}

fn transcribed(line: Line) -> List<Text> {
  stamp = "{broadcast.timestamp(line.time)}  "
  rows = wrapped(line.remark.text, report_columns - stamp.size)
  List.filled_by(
    rows.size,
    at => "{if at == 0 { stamp } else { " ".repeat(stamp.size) }}{rows[at]}",
  )
}

fn materials(show: Broadcast) -> List<Text> {
  plan = show.plan()
  var captions = List<Text>()
  for at, part in plan.project.parts() {
    aside = if plan.cast[at] == part.ideal { "" } else { " (she meant to)" }
    captions.push("{part.name}: {plan.cast[at].title}{aside}")
  }

  captions
}

fn leftovers(show: Broadcast) -> Text? {
  model = show.presenter.model
  if model.is_empty() { return "It's made of nothing at all, and is called Absence." }

  cast = show.plan().cast
  spare = model.filter(prop => not cast.has(prop)).map(prop => "the {prop.title}")
  if spare.is_empty() { none } else { "Purely decorative: {patter.listed(spare)}." }
}

fn beside(drawing: [Str], captions: [Text]) -> List<Text> {
  List.filled_by(max(drawing.size, captions.size), row => {
    Text("  {(drawing.get(row) else "").pad_end(28)}{captions.get(row) else ""}".trim_end())
  })
}

// A loser gets a hint after the joke. She makes the closest project that she can, so the order of
// her book tells what went wrong.
fn verdict(made: Project, wish: Wish) -> List<Text> {
  if made == wish.project { return ["{winning_joke(wish)} YOU WIN!"] }

  mistake = if made.is_closer_than(wish.project) {
    "left her enough for a {made.title}"
  } else {
    "she gave up on something it needed"
  }

  [losing_joke(made), "You wished for a {wish.project.title}, but {mistake}."]
}

fn score(show: Broadcast) -> List<Text> {
  puzzle = show.puzzle
  wrapped("Wish: {puzzle.wish.project.title}. Tied down: {puzzle.tied_names()}.", report_columns)
    + ["Stars: {show.stars()} of 3 ({show.tally()})."]
}

table winning_joke(wish: Wish) -> Str {
  :bed        => "You turn around three times and fall asleep on live television."
  :lighthouse => "A spot of light to chase, and it comes around all night."
  :ship       => "At last, a career in burying things. Arr, you old sea dog."
  :robot      => "It throws the ball, and its arm never, ever gets tired."
  :theater    => "Every puppet is a sock, and Mr. Punch has brought sausages."
}

table losing_joke(made: Project) -> Str {
  :castle     => "It even has a moat, which is a bath that goes all the way around."
  :lighthouse => "Nobody could sleep with that light on."
  :ship       => "It looks suspiciously like bath time."
  :robot      => "It's related to the vacuum cleaner."
  :theater    => "Only the audience can sleep in a theater."
  :dog_bed    => "You're sent to bed, and you aren't even tired."
  :cat_basket => "For the CAT."
  :hat        => "And you have to wear it."
  :sculpture  => "It wins a major prize. You aren't allowed to sniff it."
}

pub fn picture(project: Project) -> [Str; 6] {
  match project {
    :castle => [
      `          |>         `,
      ` |_|_|    |    |_|_| `,
      ` |   |_|_|_|_|_|   | `,
      ` | o |   ___   | o | `,
      ` |   |  |   |  |   | `,
      ` |___|__|___|__|___| `,
    ]
    :lighthouse => [
      ` - _     /_\     _ - `,
      ` - - - - |O| - - - - `,
      `        /===\        `,
      `        |   |        `,
      `      __|===|__      `,
      ` ~~~~/_________\~~~~ `,
    ]
    :ship => [
      `         |[x]         `,
      `        /|\          `,
      `      /__|__\        `,
      `   ______|_______/   `,
      `   \  o   o   o /    `,
      ` ~~~\__________/~~~~ `,
    ]
    :robot => [
      `        _\_/_        `,
      `       | (O) |       `,
      `       |_===_|       `,
      `   }--|  o o  |--{   `,
      `      |_&&&&&_|      `,
      `       _|   |_       `,
    ]
    :theater => [
      `  _________________  `,
      ` |\/\/\/\/^\/\/\/\/| `,
      ` |)))    @@@    (((| `,
      ` |))    (o.o)    ((| `,
      ` |)_____/| |\_____(| `,
      ` |_________________| `,
    ]
    :dog_bed => [
      `            z  Z     `,
      `     .---. z         `,
      `    (| - -|)----.  , `,
      `  ___\_(o)/ ~ ~ ~\/_ `,
      ` (__________________)`,
      `  |___ GOOD DOG ___| `,
    ]
    :cat_basket => [
      `       /\_/\         `,
      `      ( ^.^ )   )    `,
      `   ___(_____)__(__   `,
      `   \XXXXXXXXXXXXX/   `,
      `    \XXX SMUG XX/    `,
      `     \XXXXXXXXX/     `,
    ]
    :hat => [
      `          @          `,
      `         / \         `,
      `        /* *\        `,
      `       /_____\       `,
      `      (| o o |)      `,
      `        \(o)/        `,
    ]
    :sculpture => [
      `                     `,
      `          ?          `,
      `     ___________     `,
      `      |       |      `,
      `      | $9000 |      `,
      `     _|_______|_     `,
    ]
  }
}
