// How the puppy gets about. It takes one step in each beat, however fast a held key repeats.
import ./studio { Direction, Spot }

const disgrace_beats = 20
const beats_between_barks = 80

pub type Puppy {
  pub readonly spot: Spot = Spot { x: 3, y: 12 },
  has_stepped: Bool = false,
  // A step that was asked for too soon, which is taken in the next beat.
  pub readonly pending: Direction? = none,
  sitting_beats: Size = 0,
  hoarse_beats: Size = 0,
}

pub fn Puppy.new() -> Puppy { Puppy {} }

pub fn Puppy.is_in_disgrace(self) -> Bool { @sitting_beats > 0 }

pub fn Puppy.sit_in_disgrace(edit self) { @sitting_beats = disgrace_beats }

pub fn Puppy.trot(edit self, direction: Direction) {
  if @is_in_disgrace() { return }

  if @has_stepped {
    @pending = direction
  } else if @spot.step(direction) is some(next) {
    @spot = next
    @has_stepped = true
  }
}

pub fn Puppy.cancel_step(edit self) { @pending = none }

pub fn Puppy.can_bark(self) -> Bool { @hoarse_beats == 0 and not @is_in_disgrace() }

pub fn Puppy.bark(edit self) { @hoarse_beats = beats_between_barks }

pub fn Puppy.has_just_barked(self) -> Bool { @hoarse_beats > beats_between_barks - 8 }

pub fn Puppy.tick(edit self) {
  @has_stepped = false
  if @hoarse_beats > 0 { @hoarse_beats -= 1 }
  if @sitting_beats > 0 { @sitting_beats -= 1 }
  if @pending.take() is some(direction) { @trot(direction) }
}

test "a burst of keys is one step now, and one in the next beat" {
  var puppy = Puppy()
  for _ in 0..9 { puppy.trot(:right) }
  expect puppy.spot.x == 4
  for _ in 0..9 { puppy.tick() }
  expect puppy.spot.x == 5
}

test "no run of keys is faster than one step a beat, or goes through furniture" (
  keys_by_beat: List<List<Direction>>,
) {
  var puppy = Puppy()
  for keys in keys_by_beat {
    start = puppy.spot
    puppy.tick()
    for direction in keys { puppy.trot(direction) }
    expect (puppy.spot.x - start.x).abs() + (puppy.spot.y - start.y).abs() <= 1
    expect puppy.spot.tile() is :floor | :prop_place | :den
  }
}
