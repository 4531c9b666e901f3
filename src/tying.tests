import vectors { vec3 }
import ./wood as woods

test "wood that droops rises no less than level wood" {
  (end, degrees) = each((vec3(1.0, 1.0, 0.0), 45.0), (vec3(1.0, -1.0, 0.0), 0.0))
  expect rise(Branch { ..woods.seedling(100), end }) == degrees
}

test "a lowered leader keeps half of what it could use, and the bud beside it gets the rest" {
  (tip, reach, drop, kept) = each(
    (1000, 5000, 30.0, 300),
    (401, 5000, 90.0, 200),
    (1000, 300, 30.0, 100),
    (1000, 5000, 29.0, 1000),
    (1000, 5000, -90.0, 1000),
  )

  var shares = [Shares { tip, side: 7 }]
  slow_leaders(edit shares, [woods.seedling(100)], Map.of_pairs([(0, drop)]), Form { reach })
  expect shares[0] == Shares { tip: kept, side: 7 + tip - kept }
}
