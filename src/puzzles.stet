// An episode's puzzle: what the puppy wishes for, which props are tied down, and par.
import ./plans
import ./projects { Project }
import ./props { Prop }

pub table Wish | project: Project {
  bed          | :dog_bed
  lighthouse   | :lighthouse
  ship         | :ship
  robot        | :robot
  theater      | :theater
}

pub fn wish_for(episode: Int) -> Wish {
  match episode % 8 {
    2 => :lighthouse
    4 => :ship
    6 => :robot
    0 => :theater
    else => :bed
  }
}

// There's no way to make one that can't be solved.
pub type Puzzle {
  pub readonly wish: Wish,
  pub readonly tied: List<Prop>,
  pub readonly par: Int,
  // The smallest sets of untied props whose absence grants the wish.
  pub readonly solutions: List<List<Prop>>,
}

// Returns none if these ties leave the wish with no par.
pub fn Puzzle.of(wish: Wish, tied: [Prop]) -> Puzzle? { solve(wish, tied, winning_sets(wish)) }

fn solve(wish: Wish, tied: [Prop], winning: [List<Prop>]) -> Puzzle? {
  allowed = winning.filter(loot => not is_spoiled(loot, tied))
  par = try allowed.min_by(loot => loot.size)?.size
  Puzzle { wish, tied, par, solutions: allowed.filter(loot => loot.size == par) }
}

// Returns every puzzle whose two ties spoil one of the wish's smallest winning sets.
pub fn with_two_ties(wish: Wish) -> List<Puzzle> {
  winning = winning_sets(wish)
  untied = solve(wish, [], winning) else panic("every wish can be forced")
  subsets(Prop.all)
    .filter(tied => tied.size == 2 and untied.solutions.any(loot => is_spoiled(loot, tied)))
    .filter_map(tied => solve(wish, tied, winning))
}

pub fn Puzzle.is_tied(self, prop: Prop) -> Bool { @tied.has(prop) }

// Returns "glue, tube", in alphabetical order, or "none".
pub fn Puzzle.tied_names(self) -> Text {
  if @tied.is_empty() { "none" } else { @tied.map(prop => prop.name).sorted().join(", ") }
}

fn is_spoiled(loot: [Prop], tied: [Prop]) -> Bool { loot.any(prop => tied.has(prop)) }

// Returns every set of props whose absence makes the wish her closest project. Trying all 16,384
// takes about a hundredth of a second.
fn winning_sets(wish: Wish) -> List<List<Prop>> {
  subsets(Prop.all).filter(loot => plans.closest(all_but(loot)) == wish.project)
}

fn all_but(these: [Prop]) -> List<Prop> { Prop.all.filter(prop => not these.has(prop)) }

fn subsets(items: [Prop]) -> List<List<Prop>> {
  last = items.last() else return [[]]
  without_last = subsets(items[..items.size - 1])
  without_last + without_last.map(subset => subset + [last])
}
