// Draws the studio from above. A spot is two columns wide, which makes it roughly square.
import extra/tui { Color, Frame, Style }
import ./broadcast { Broadcast }
import ./cameras { Camera }
import ./props { Prop }
import ./studio { Direction, Spot, Walker }

pub const columns = studio.width * 2
pub const rows = studio.depth + 1

pub const puppy_icon = "🐶"
pub const presenter_icon = "👩"

pub table icon(prop: Prop) -> Str {
  :tube     => "📜"
  :roll     => "🧻"
  :baguette => "🥖"
  :carton   => "📦"
  :shoebox  => "👟"
  :cloth    => "🧣"
  :paper    => "📰"
  :pancake  => "🥞"
  :ball     => "🎾"
  :tape     => "💿"
  :cushion  => "💜"
  :wool     => "🧶"
  :glue     => "🧴"
  :honey    => "🍯"
}

pub fn marked_as_tied(name: Str) -> Text { "\{{name}}" }

// Each kind of ground has a texture as well as colors, so that it can be read without them.
table Ground  | texture: Str | ink: u8 | paper: u8 {
  floor       | "  "         | 240     | 234
  next_shot   | "--"         | 178     | 58
  live_shot   | "//"         | 160     | 52
  den         | "~~"         | 25      | 17
  shelf       | "=="         | 95      | 238
  craft_table | "##"         | 137     | 94
}

fn ground(show: Broadcast, spot: Spot) -> Ground {
  match spot.tile() {
    :den => :den
    :shelf => :shelf
    :craft_table => :craft_table
    _ if show.is_in_shot(spot) => :live_shot
    _ if show.director.next is some(camera) and camera.covers(spot) => :next_shot
    :floor | :prop_place => :floor
  }
}

pub fn draw(edit frame: Frame, show: Broadcast) {
  for spot in studio.spots { draw_ground(edit frame, show, spot) }
  for camera in Camera.all { draw_camera(edit frame, show, camera) }

  // The prop that a grab would take from a heap is drawn on top.
  for prop in reverse show.in_grab_order(Prop.all) {
    draw_label(edit frame, show, prop)
    if show.stock.spot_of(prop) is some(spot) { draw_icon(edit frame, show, spot, icon(prop)) }
  }

  // The model grows along the table, which has room for every prop.
  her = show.presenter
  for at, prop in her.model {
    draw_icon(edit frame, show, studio.table_top[at], icon(prop))
  }

  if her.holding is some(prop) and spot_for_her_prop(show) is some(spot) {
    draw_icon(edit frame, show, spot, icon(prop))
  }

  if show.stock.carried is some(prop) and spot_for_loot(show) is some(spot) {
    draw_icon(edit frame, show, spot, icon(prop))
  }

  draw_icon(edit frame, show, her.spot, presenter_icon)
  draw_icon(edit frame, show, show.puppy.spot, puppy_icon)
  if show.puppy.has_just_barked() { draw_bark(edit frame, show.puppy.spot) }
}

fn draw_bark(edit frame: Frame, puppy: Spot) {
  word = "WOOF"
  frame.put((puppy.x * 2 - 1).clamp(0, columns - word.size), puppy.y - 1, word, Style {
    reverse: true,
  })
}

// Returns where the puppy's prop is drawn, or none if it has none or no side will do. The prop is
// judged at the puppy's own spot, so its picture mustn't suggest that anyone else can see it.
fn spot_for_loot(show: Broadcast) -> Spot? {
  claim if result is some(spot) {
    not show.director.live.covers(spot)
      and (show.presenter.sees(show.puppy.spot) or not show.presenter.sees(spot))
      and hides_nothing(spot, show)
  }

  if show.stock.carried is none { return none }

  (her, puppy) = (show.presenter, show.puppy.spot)
  free_sides(show, puppy, :puppy).first_where(spot => {
    not show.is_in_shot(spot) and (her.sees(puppy) or not her.sees(spot)) and spot != her.spot
  })
}

// Returns where to draw what the presenter holds, or none if no side will do.
fn spot_for_her_prop(show: Broadcast) -> Spot? {
  claim if result is some(spot) {
    not spot.is_hidden() and hides_nothing(spot, show) and spot_for_loot(show) != spot
  }

  loot = spot_for_loot(show)
  free_sides(show, show.presenter.spot, :presenter)
    .first_where(spot => spot != show.puppy.spot and loot != spot)
}

spec fn hides_nothing(spot: Spot, show: Broadcast) -> Bool {
  spot != show.puppy.spot
    and spot != show.presenter.spot
    and spot.tile() != :craft_table
    and every prop: Prop { show.stock.spot_of(prop) != spot }
}

// Returns the spots beside a carrier that it could stand on and have no lying prop, best first.
fn free_sides(show: Broadcast, carrier: Spot, walker: Walker) -> List<Spot> {
  [Direction.right, :left, :up, :down]
    .filter_map(side => carrier.step(side, walker))
    .filter(spot => not show.stock.has_prop_on(spot))
}

fn draw_ground(edit frame: Frame, show: Broadcast, spot: Spot) {
  kind = ground(show, spot)
  style = Style { color: :numbered(kind.ink), background: :numbered(kind.paper) }
  frame.put(spot.x * 2, spot.y, kind.texture, style)
  if spot.tile() is :floor | :prop_place and show.presenter.sees(spot) {
    frame.put(spot.x * 2, spot.y, "·", Style { ..style, color: :numbered(123), bold: true })
  }
}

fn draw_icon(edit frame: Frame, show: Broadcast, spot: Spot, picture: Str) {
  frame.put(spot.x * 2, spot.y, picture, Style { background: :numbered(ground(show, spot).paper) })
}

// A prop's name is on the shelf behind its place, and fades when it has gone.
fn draw_label(edit frame: Frame, show: Broadcast, prop: Prop) {
  home = show.stock.home_of(prop)
  color: Color = if show.stock.spot_of(prop) == home { :numbered(230) } else { :numbered(243) }
  label = if show.puzzle.is_tied(prop) { marked_as_tied(prop.name) } else { " {prop.name} " }
  frame.put(home.x * 2 + 1 - label.size / 2, home.y - 1, label, Style {
    color,
    background: :numbered(Ground.shelf.paper),
  })
}

fn draw_camera(edit frame: Frame, show: Broadcast, camera: Camera) {
  column = camera.x * 2
  frame.put(column, studio.depth, "🎥", Style {})
  if show.director.live == camera {
    frame.put(column + 3, studio.depth, "LIVE", Style { color: :red, bold: true })
  } else if show.director.next == camera {
    frame.put(column + 3, studio.depth, "next", Style { color: :yellow, bold: true })
  }
}
