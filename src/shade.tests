// These leaves have the area of one face of a cell, so they block half of the light.
fn clump(x: Int, y: Int, z: Int) -> Leaves { Leaves { at: middle(x, y, z), area: 10_000.0 } }

fn middle(x: Int, y: Int, z: Int) -> Point { vec3(F64(x), F64(y), F64(z)).scale(100.0) }

test "with no leaves, there is no shade" {
  expect Shade.cast([], 100.0).light_at(middle(each(-9, 0), each(0, 9), 0)) == 1000
}

test "a shadow falls downward, and widens and fades as it goes" {
  shade = Shade.cast([clump(2, 5, -7)], 100.0)
  expect shade.light_at(middle(2, 6, -7)) == 1000
  expect shade.light_at(middle(3, 5, -7)) == 1000
  expect shade.light_at(middle(2, 5, -7)) == 750
  expect shade.light_at(middle(each(1..=3), 4, each(-8..=-6))) == 947
  expect shade.light_at(middle(4, 4, -7)) == 1000
  expect shade.light_at(middle(2, 3, -7)) == 950
  expect shade.light_at(middle(4, 3, -7)) == 983
}

test "the brighter side is away from the leaves overhead" {
  shade = Shade.cast([clump(0, 5, 0)], 100.0)
  expect shade.toward_light(middle(1, 4, 0)) == vec3(0.053, 0.0, 0.0)
  expect shade.toward_light(middle(0, 4, -1)) == vec3(0.0, 0.0, -0.053)
  expect shade.toward_light(middle(0, 4, 0)) == Point.zero()
}

type Near = Int where 0 <= it <= 5
data Spot { x: Near, y: Near, z: Near }

test "more leaves never make a place brighter" (spots: List<Spot>, extra: Spot, place: Spot) {
  foliage = spots.map(spot => clump(spot.x, spot.y, spot.z))
  point = middle(place.x, place.y, place.z)
  denser = Shade.cast(foliage + [clump(extra.x, extra.y, extra.z)], 100.0)
  expect denser.light_at(point) <= Shade.cast(foliage, 100.0).light_at(point)
}
