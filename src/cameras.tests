test "every prop is in one camera's shot, and out of another's" {
  place = each(studio.prop_places)
  expect Camera.all.any(camera => camera.covers(place))
  expect Camera.all.any(camera => not camera.covers(place))
}

test "no camera sees into a den" (camera: Camera, spot: Spot) {
  expect not (spot.is_hidden() and camera.covers(spot))
}

test "every cut has its full warning, and no shot lasts over six seconds" (
  seed: Int,
  presenter: Spot,
) {
  var director = Director(random.new(seed)), warned = 0, held = 0
  for _ in 0..1000 {
    before = director.live
    director.tick(presenter)
    held += 1
    expect held <= 48
    if director.live != before {
      expect warned == 14
      (warned, held) = (0, 0)
    }

    if director.next is not none { warned += 1 }
  }
}
