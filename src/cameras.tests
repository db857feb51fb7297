test "every prop is in one camera's shot, and out of another's" {
  place = each(studio.prop_places)
  expect Camera.all.any(camera => camera.covers(place))
  expect Camera.all.any(camera => not camera.covers(place))
}

test "each shot is a wedge that widens toward the back wall" {
  // The digit is a sum: 1 for the left camera, 2 for the middle one and 4 for the right one.
  rows = studio.spots.chunks(studio.width).map(row => {
    row
      .map(
        spot => "{Camera.all.filter(camera => camera.covers(spot)).sum(camera => 1 << Int(camera))}"
      )
      .join("")
  })

  expect rows == [
    "111111133333326666664444444",
    "111111133333326666664444444",
    "011111113333222666644444440",
    "011111113333222666644444440",
    "001111111332222266444444400",
    "001111111332222266444444400",
    "001111111332222266444444400",
    "000111111122222224444444000",
    "000111111122222224444444000",
    "000011111002222200444440000",
    "000011111002222200444440000",
    "000011111002222200444440000",
    "000001110000222000044400000",
    "000001110000222000044400000",
  ]
}

test "no camera sees into a den" (camera: Camera, spot: Spot) {
  expect not (spot.is_hidden() and camera.covers(spot))
}

test "every cut has its full warning, and no shot lasts over six seconds" (
  seed: Int,
  presenter: Spot,
) {
  var director = Director(random.new(seed)), warned = 0, held = 0
  for _ in 0..1000 {
    before = director.live
    director.tick(presenter)
    held += 1
    expect held <= 48
    if director.live != before {
      expect warned == 14
      (warned, held) = (0, 0)
    }

    if director.next is not none { warned += 1 }
  }
}
