// An episode's puzzle: what the puppy wishes for, which props are tied down, and par.
import ./plans
import ./projects { Project }
import ./props { Prop }

pub table Wish | project: Project {
  bed          | :dog_bed
  lighthouse   | :lighthouse
  ship         | :ship
  robot        | :robot
  theater      | :theater
}

pub fn wish_for(episode: Int) -> Wish {
  match episode % 8 {
    2 => :lighthouse
    4 => :ship
    6 => :robot
    0 => :theater
    else => :bed
  }
}

// There's no way to make one that can't be solved.
pub type Puzzle {
  pub readonly wish: Wish,
  pub readonly tied: List<Prop>,
  // One of the smallest sets of untied props whose absence grants the wish.
  solution: List<Prop>,
}

// Returns none if these ties leave the wish with no par.
pub fn Puzzle.of(wish: Wish, tied: [Prop]) -> Puzzle? {
  allowed = winning_sets(wish).filter(loot => not is_spoiled(loot, tied))
  Puzzle { wish, tied, solution: try allowed.min_by(loot => loot.size) }
}

pub fn Puzzle.par(self) -> Int { @solution.size }
pub fn Puzzle.is_tied(self, prop: Prop) -> Bool { @tied.has(prop) }

// Returns "glue, tube", in alphabetical order, or "none".
pub fn Puzzle.tied_names(self) -> Text {
  if @tied.is_empty() { "none" } else { @tied.map(prop => prop.name).sorted().join(", ") }
}

fn is_spoiled(loot: [Prop], tied: [Prop]) -> Bool { loot.any(prop => tied.has(prop)) }

// Returns every set of props whose absence makes the wish her closest project. Trying all 16,384
// takes about a hundredth of a second.
fn winning_sets(wish: Wish) -> List<List<Prop>> {
  subsets(Prop.all).filter(loot => plans.closest(all_but(loot)) == wish.project)
}

fn all_but(these: [Prop]) -> List<Prop> { Prop.all.filter(prop => not these.has(prop)) }

fn subsets(items: [Prop]) -> List<List<Prop>> {
  last = items.last() else return [[]]
  without_last = subsets(items[..items.size - 1])
  without_last + without_last.map(subset => subset + [last])
}
