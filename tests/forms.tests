// How a form and a site shape a tree.

import pruning { Form, Season, Tree }
import ./orchard { any_seed, grow_for, grown, height, spread }

test "more dominance makes a taller and narrower tree" {
  seed = any_seed()
  bush = grown(7, seed, Form { dominance: 0 })
  spire = grown(7, seed, Form { dominance: 70 })
  expect height(spire) > height(bush) and spread(spire) < spread(bush)
}

test "a half turn between buds makes a flat fan, but only with no wobble" {
  flat = grown(12, 7, Form { bud_turn: 180.0, wobble: 0 }).branches()
  expect flat.size == 4570 and flat.all(branch => branch.end.z.abs() < 1.0)

  depths = grown(12, 7, Form { bud_turn: 180.0 }).branches().map(branch => branch.end.z).sorted()
  expect depths.size == 7129 and depths[depths.size - 1] - depths[0] > 4800.0
}

test "a poorer site makes a young tree sparser, but a grown one may be denser" {
  (season, young, mature) = each(
    (Season { seed: 7 }, 2506, 8560),
    (Season { seed: 7, sap: 150_000 }, 2019, 10_260),
    (Season { seed: 7, sunlight: 50 }, 111, 12_172),
    (Season { seed: 7, sap: 30_000 }, 640, 2975),
  )

  var tree = Tree.plant()
  while tree.age < 8 { _ = tree.grow(season) }
  expect tree.branches().size == young
  while tree.age < 40 { _ = tree.grow(season) }
  expect tree.branches().size == mature
}

test "a tree that's never cut grows just these amounts" {
  (form, branches, handed_out) = each(
    (Form {}, 8370, 1_390_980),
    (Form { dominance: 80, wake_threshold: 40, bud_life: 6 }, 18_252, 2_073_471),
    (Form { reach: 1500, least_light: 55 }, 134, 16_217),
  )

  var tree = Tree.plant(form)
  expect grow_for(edit tree, 30, 5) == handed_out and tree.branches().size == branches
}
