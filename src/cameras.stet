// The three cameras, and the director who cuts between them.
import random
import ./studio { Column, Spot }

// The next camera shows its shot for this many beats before it goes live.
pub const warning_beats = 14

const shortest_shot_beats = 28
const longest_shot_beats = 48

pub table Camera | x: Column {
  left           | 6
  middle         | 13
  right          | 20
}

// A shot is a wedge that widens toward the back wall.
pub fn Camera.covers(self, spot: Spot) -> Bool {
  distance = studio.depth - spot.y
  not spot.is_hidden() and (spot.x - @x).abs() <= (distance + 2) * 2 / 5
}

pub type Director {
  rng: random.Rng,
  pub readonly live: Camera = :middle,
  pub readonly next: Camera? = none,
  beats_to_cut: Int = longest_shot_beats,
}

pub fn Director.new(take rng: random.Rng) -> Director { Director { rng } }

pub fn Director.tick(edit self, presenter: Spot) {
  // No camera goes live without a warning.
  claim @live == old @live or old @next == @live

  @beats_to_cut -= 1
  match @next {
    none => if @beats_to_cut <= warning_beats { @next = @choose(presenter) }
    some(camera) => if @beats_to_cut <= 0 {
      (@live, @next) = (camera, none)
      @beats_to_cut = @rng.between(shortest_shot_beats, longest_shot_beats)
    }
  }
}

// The director usually follows the presenter, but likes a shot of the scenery now and then.
fn Director.choose(edit self, presenter: Spot) -> Camera {
  idle =
    Camera.all.filter(camera => camera != @live).sorted_by(camera => (camera.x - presenter.x).abs())
  if @rng.chance(0.75) { idle[0] } else { idle[1] }
}
