expect [1, 4, 5, 6].map(side => pyramid(side).size) == [1, 30, 55, 91]
expect pyramid(5).all(spot => spot.fits(5))
expect not Spot(4, 0, 1).fits(5) and not Spot(0, 0, -1).fits(5) and not Spot(0, -1, 0).fits(5)
expect pyramid(5).count(spot => spot.is_on_rim(5)) == 16

test "five spots of a five-wide pyramid have all twelve neighbors" {
  enclosed = pyramid(5).filter(spot => spot.neighbors().all(other => other.fits(5)))
  expect enclosed == [Spot(1, 1, 1), Spot(2, 1, 1), Spot(1, 2, 1), Spot(2, 2, 1), Spot(1, 1, 2)]
}

test "only a ridge bears on a corner" {
  ridge = pyramid(3).filter(spot => spot.bears_on(Spot(2, 0, 0)))
  expect ridge == [Spot(2, 0, 0), Spot(1, 0, 1), Spot(0, 0, 2)]
}
