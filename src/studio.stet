// The studio floor: what stands where, and how to walk around it.

pub const width = 27
pub const depth = 14

// = is a shelf, * is a prop's place in front of it, T is the craft table and d is a den. The
// cameras stand just below the last row.
const floor_plan: [Str; depth] = [
  "===========================",
  "...*....*....*....*....*...",
  "...........................",
  ".==========.....==========.",
  "...*....*.........*....*...",
  "...........................",
  ".=====....TTTTTTT....=====.",
  "...*......TTTTTTT......*...",
  "...........................",
  "......===============......",
  "........*....*....*........",
  "...........................",
  "dddd...................dddd",
  "dddd...................dddd",
]

pub type Column = Int where 0 <= it < width
pub type Row = Int where 0 <= it < depth
pub data Spot { x: Column, y: Row }

// Where the presenter stands to work, behind the table.
pub const workplace = Spot { x: 13, y: 5 }

pub table Direction | dx: Int | dy: Int {
  up                | 0       | -1
  down              | 0       | 1
  left              | -1      | 0
  right             | 1       | 0
}

pub type Tile = floor | prop_place | den | shelf | craft_table

pub fn Spot.tile(self) -> Tile {
  match floor_plan[@y][@x] {
    '=' => :shelf
    'T' => :craft_table
    '*' => :prop_place
    'd' => :den
    else => :floor
  }
}

// Nobody but the puppy can see into a den.
pub fn Spot.is_hidden(self) -> Bool { @tile() == :den }

fn Spot.is_on_the_left(self) -> Bool { @x < width / 2 }

// There's one den on each side of the studio.
pub fn Spot.is_in_den_with(self, other: Spot) -> Bool {
  @is_hidden() and other.is_hidden() and @is_on_the_left() == other.is_on_the_left()
}

// Counts a diagonal as one step.
pub fn Spot.distance(self, other: Spot) -> Int { max((@x - other.x).abs(), (@y - other.y).abs()) }

pub fn Spot.direction_of(self, other: Spot) -> Direction {
  // No direction points at it more squarely.
  claim every way: Direction {
    (other.x - @x) * way.dx + (other.y - @y) * way.dy
      <= (other.x - @x) * result.dx + (other.y - @y) * result.dy
  }

  (dx, dy) = (other.x - @x, other.y - @y)
  if dx.abs() > dy.abs() {
    return if dx < 0 { :left } else { :right }
  }

  if dy < 0 { :up } else { :down }
}

pub type Walker = puppy | presenter

table can_stand_on(walker: Walker, tile: Tile) -> Bool {
  _      | :floor or :prop_place => true
  :puppy | :den                  => true
  _      | _                     => false
}

// Returns none if a wall is in the way, or the walker can't stand there.
pub fn Spot.step(self, direction: Direction, walker: Walker = :puppy) -> Spot? {
  next = Spot { x: try Column.of(@x + direction.dx), y: try Row.of(@y + direction.dy) }
  if can_stand_on(walker, next.tile()) { next } else { none }
}

pub const spots: List<Spot> =
  List.filled_by(width * depth, at => Spot { x: at % width, y: at / width })

pub const prop_places: List<Spot> = spots.filter(spot => spot.tile() == :prop_place)
pub const table_top: List<Spot> = spots.filter(spot => spot.tile() == :craft_table)

const dens_from_the_table: List<Spot> =
  spots.filter(spot => spot.is_hidden()).sorted_by(spot => (spot.distance(workplace), spot.y))

// Returns the corner, toward the table, of the den that's on this side of the studio.
pub fn Spot.nearest_den(self) -> Spot {
  dens_from_the_table.first_where(den => den.is_on_the_left() == @is_on_the_left())
    else panic("each side has a den")
}

// Returns the first step of a shortest walk to `goal`, or none if there's no walk to take.
pub fn Spot.way_to(self, goal: Spot, walker: Walker = :puppy) -> (Direction, Spot)? {
  claim if result is some((direction, next)) { @step(direction, walker) == next }

  if self == goal or not can_stand_on(walker, goal.tile()) { return none }

  // The search spreads out from the goal, until it meets one of this spot's neighbors.
  var queue = Deque<Spot>(), seen = Set.of([goal])
  queue.push_back(goal)
  while queue.pop_front() is some(reached) {
    for direction in Direction.all {
      if @step(direction, walker) == reached { return (direction, reached) }
      if reached.step(direction, walker) is some(next) and not seen.has(next) {
        seen.add(next)
        queue.push_back(next)
      }
    }
  }

  none
}
