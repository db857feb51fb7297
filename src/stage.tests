import ./player

// Draws the studio, and returns the prop that's shown on each spot that shows one.
fn pictures(show: Broadcast) -> Map<Spot, Prop> {
  var frame = Frame.new((columns, rows))
  draw(edit frame, show)

  // Every spot becomes two bytes, as it's two columns, and a prop becomes its number.
  var text = frame.text().replace("·", ".").replace(puppy_icon, "@@").replace(presenter_icon, "@@")
  for prop in Prop.all { text = text.replace(icon(prop), Int(prop).zero_pad(2)) }

  lines = text.lines()
  Map.of_pairs(studio.spots.filter_map(spot => {
    number = try lines[spot.y].slice(spot.x * 2, spot.x * 2 + 2)?.parse_digits(10)
    (spot, Prop.all[Int(number)])
  }))
}

fn pictures_of(prop: Prop, show: Broadcast) -> List<Spot> {
  pictures(show).filter_map((spot, shown) => if shown == prop { spot } else { none })
}

// The puppy grabs the honey from beside its shelf, and carries it by way of these spots.
fn with_the_honey(route: [Spot]) -> Broadcast {
  var show = player.untied_show(1)
  player.trot_to(edit show, Spot { x: 3, y: 8 })
  show.apply(:grab_or_drop)
  for spot in route { player.trot_to(edit show, spot) }

  expect show.time < 4s and show.stock.carried == :honey and not show.puppy.is_in_disgrace()
  show
}

test "at the edge of the live shot, the puppy's prop is drawn on the side that's out of it" {
  show = with_the_honey([Spot { x: 9, y: 8 }])
  expect show.is_in_shot(Spot { x: 10, y: 8 })
  expect pictures_of(:honey, show) == [Spot { x: 8, y: 8 }]
}

test "the puppy's prop isn't drawn over one that's lying beside it" {
  show = with_the_honey([
    Spot { x: 3, y: 11 },
    Spot { x: 6, y: 11 },
    Spot { x: 6, y: 10 },
    Spot { x: 7, y: 10 },
  ])

  expect pictures_of(:tape, show) == [Spot { x: 8, y: 10 }]
  expect pictures_of(:honey, show) == [Spot { x: 6, y: 10 }]
}

test "the puppy's prop isn't drawn in her sight when she can't see the puppy" {
  var show = with_the_honey([Spot { x: 1, y: 8 }])

  // It waits in the wings until she's at the table and the right camera is live.
  while show.presenter.spot != studio.workplace or show.director.live != :right {
    show.apply(:tick)
    expect not show.is_over()
  }

  player.trot_to(edit show, Spot { x: 9, y: 8 })
  her = show.presenter
  expect her.spot == Spot { x: 13, y: 5 } and her.facing == :down and show.director.live == :right
  expect her.sees(Spot { x: 10, y: 8 }) and not her.sees(show.puppy.spot)
  expect show.stock.carried == :honey and not her.mind.misses(:honey)
  expect pictures_of(:honey, show) == [Spot { x: 8, y: 8 }]
}

// The spots to the right, to the left, above and below, in that order.
fn around(center: Spot) -> List<Spot> {
  [(1, 0), (-1, 0), (0, -1), (0, 1)].filter_map(((dx, dy)) => {
    Spot { x: try studio.Column.of(center.x + dx), y: try studio.Row.of(center.y + dy) }
  })
}

// What the floor should show, by the rules in NOTES.md.
fn expected_pictures(show: Broadcast) -> Map<Spot, Prop> {
  (her, puppy) = (show.presenter, show.puppy.spot)
  var shown = Map<Spot, Prop>()
  for prop in Prop.all.filter(loot => show.taken.has(loot)) + Prop.all {
    if show.stock.spot_of(prop) is some(spot) and not shown.has(spot) { shown[spot] = prop }
  }

  for at, prop in her.model { shown[studio.table_top[at]] = prop }

  for spot in around(puppy) {
    prop = show.stock.carried else break
    if spot.tile() is :shelf | :craft_table or show.director.live.covers(spot) { continue }
    if (her.sees(spot) and not her.sees(puppy)) or shown.has(spot) or spot == her.spot { continue }
    shown[spot] = prop
    break
  }

  for spot in around(her.spot) {
    prop = her.holding else break
    if spot.tile() is :shelf | :craft_table | :den or shown.has(spot) or spot == puppy { continue }
    shown[spot] = prop
    break
  }

  shown.retain((spot, _) => spot != puppy and spot != her.spot)
  shown
}

// Takes an action and lets a beat pass, and then checks the whole floor.
fn play(edit show: Broadcast, action: broadcast.Action) {
  show.apply(action)
  show.apply(:tick)
  if show.is_over() { return }

  shown = pictures(show)
  for spot, prop in shown {
    if show.stock.carried == prop { expect not show.is_in_shot(spot) }
  }

  // A lying prop is hidden only by another in its heap, or by someone who's standing on it.
  for prop in Prop.all {
    spot = show.stock.spot_of(prop) else continue
    if spot != show.puppy.spot and spot != show.presenter.spot {
      expect shown.get(spot) is some(top) and show.stock.spot_of(top) == spot
    }
  }

  expect shown == expected_pictures(show)
}

// The puppy fetches a prop and takes it toward her. Then it frisks about, and drops it.
type Romp { prop: Prop, steps: [studio.Direction; 12] }

test "wherever the puppy romps, the floor shows each prop where it should" (
  seed: Int,
  romps: [Romp; 6],
) {
  var show = player.untied_show(seed)
  for romp in romps {
    while not show.is_over() and show.stock.carried is none {
      play(edit show, player.next_move(show, romp.prop) else break)
    }

    for _ in 0..40 {
      (direction, next) = show.puppy.spot.way_to(show.presenter.spot) else break
      play(edit show, if show.is_in_shot(next) { :tick } else { :trot(direction) })
    }

    for direction in romp.steps { play(edit show, :trot(direction)) }
    play(edit show, :grab_or_drop)
  }
}

test "whichever prop is dropped on another's shelf, the heap shows it and space gets it back" (
  seed: Int,
  loot: Prop,
  other: Prop,
) {
  var show = player.untied_show(seed)
  heap = show.stock.home_of(other)
  player.carry(edit show, loot, to: heap)
  player.trot_to(edit show, Spot { x: heap.x, y: heap.y + 1 })
  while not show.is_over() and (show.is_in_shot(heap) or show.presenter.spot == heap) {
    show.apply(:tick)
  }

  // She may have got to it first.
  if show.is_over() or show.stock.spot_of(loot) != heap { return }

  expect pictures(show).get(heap) == loot
  show.apply(:grab_or_drop)
  expect show.stock.carried == loot and show.took() == 1
}
