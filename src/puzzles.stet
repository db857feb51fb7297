// An episode's puzzle: what the puppy wishes for, which props are tied down, and par.
import ./plans
import ./projects { Project }
import ./props { Prop }

pub table Wish | project: Project {
  bed          | :dog_bed
  lighthouse   | :lighthouse
  ship         | :ship
  robot        | :robot
  theater      | :theater
}

pub fn wish_for(episode: Int) -> Wish {
  match episode % 8 {
    2 => :lighthouse
    4 => :ship
    6 => :robot
    0 => :theater
    else => :bed
  }
}

// There's no way to make one that can't be solved.
pub type Puzzle {
  pub readonly wish: Wish,
  pub readonly tied: List<Prop>,
  pub readonly par: Int,
  // The smallest sets of untied props whose absence grants the wish.
  pub readonly solutions: List<List<Prop>>,
}
  // Par is true: that many thefts will do, and no fewer will.
  claim @solutions.size > 0
  claim every loot in @solutions { loot.size == @par and is_solution(loot, @wish, @tied) }
  claim takes_at_least(@par, @wish, @tied)

spec fn all_but(these: [Prop]) -> [Prop] {
  claim every prop: Prop { result.has(prop) != these.has(prop) }

  Prop.all.filter(prop => not these.has(prop))
}

spec fn is_solution(loot: [Prop], wish: Wish, tied: [Prop]) -> Bool {
  opaque
  grants(wish, all_but(loot)) and every prop in tied { not loot.has(prop) }
}

// With just these props, the wish is her closest project.
pub spec fn grants(wish: Wish, available: [Prop]) -> Bool {
  opaque
  plans.is_closest(wish.project, available)
}

pub spec fn takes_at_least(thefts: Int, wish: Wish, tied: [Prop]) -> Bool {
  opaque
  every left: List<Prop> {
    if grants(wish, left) and every prop in tied { left.has(prop) } {
      Prop.all.count(prop => not left.has(prop)) >= thefts
    }
  }
}

spec fn are_the_winning_sets(sets: [List<Prop>], wish: Wish) -> Bool {
  (every loot in sets { grants(wish, all_but(loot)) }) and every left: List<Prop> {
    if grants(wish, left) { sets.has(all_but(left)) }
  }
}

// Returns none if these ties leave the wish with no par.
pub fn Puzzle.of(wish: Wish, tied: [Prop]) -> Puzzle? {
  claim if result is some(puzzle) {
    puzzle.wish == wish and puzzle.tied == tied
  } else {
    takes_at_least(props.count + 1, wish, tied)
  }

  solve(wish, tied, winning_sets(wish))
}

fn solve(wish: Wish, tied: [Prop], winning: [List<Prop>]) -> Puzzle? {
  proved require are_the_winning_sets(winning, wish)

  claim if result is none { takes_at_least(props.count + 1, wish, tied) }

  allowed = winning.filter(loot => not is_spoiled(loot, tied))
  par = try allowed.min_by(loot => loot.size)?.size
  Puzzle { wish, tied, par, solutions: allowed.filter(loot => loot.size == par) }
}

// Returns every puzzle whose two ties spoil one of the wish's smallest winning sets.
pub fn with_two_ties(wish: Wish) -> List<Puzzle> {
  winning = winning_sets(wish)
  untied = solve(wish, [], winning) else panic("every wish can be forced")
  subsets(Prop.all)
    .filter(tied => tied.size == 2 and untied.solutions.any(loot => is_spoiled(loot, tied)))
    .filter_map(tied => solve(wish, tied, winning))
}

pub fn Puzzle.is_tied(self, prop: Prop) -> Bool { @tied.has(prop) }

// Returns "glue, tube", in alphabetical order, or "none".
pub fn Puzzle.tied_names(self) -> Text {
  if @tied.is_empty() { "none" } else { @tied.map(prop => prop.name).sorted().join(", ") }
}

fn is_spoiled(loot: [Prop], tied: [Prop]) -> Bool { loot.any(prop => tied.has(prop)) }

// Returns every set of props whose absence makes the wish her closest project. Trying all 16,384
// takes about a hundredth of a second.
fn winning_sets(wish: Wish) -> List<List<Prop>> {
  claim are_the_winning_sets(result, wish)

  prove every left: List<Prop> {
    if grants(wish, left) { grants(wish, all_but(all_but(left))) }
  } by {
    order_is_ignored(wish, left)
  }

  subsets(Prop.all).filter(loot => wins(loot, wish))
}

fn wins(loot: [Prop], wish: Wish) -> Bool {
  claim result == grants(wish, all_but(loot))

  plans.closest(Prop.all.filter(prop => not loot.has(prop))) == wish.project
}

// `all_but(all_but(left))` has the same props as `left`, in order and without repeats.
proof fn order_is_ignored(wish: Wish, left: [Prop]) {
  require grants(wish, left)

  claim grants(wish, all_but(all_but(left)))

  tidy = all_but(all_but(left))
  prove every project: Project, cast: List<Prop> {
    plans.is_cast(cast, project.parts(), left) == plans.is_cast(cast, project.parts(), tidy)
  }
}

fn subsets(items: [Prop]) -> List<List<Prop>> {
  claim every left: List<Prop> { result.has(items.filter(prop => not left.has(prop))) }

  last = items.last() else return [[]]
  without_last = subsets(items[..items.size - 1])
  without_last + without_last.map(subset => subset + [last])
}
