import vectors { vec3 }
import ./tests/orchard { grown }

test "a seedling is one upright branch with two buds" {
  tree = Tree.plant(Form { bud_spacing: 80 })
  [stem] = tree.branches() else panic("a seedling has one branch")
  expect stem.id == 0 and stem.origin is none and stem.age == 0
  expect stem.length == 80 and stem.end == vec3(0.0, 80.0, 0.0) and stem.radius() == 1.5
  expect stem.has_bud(:tip) and stem.has_bud(:side)
  expect tree.branch(0) == stem and tree.branch(1) is none and tree.branch(-1) is none
}

test "a seedling's first season, worked by hand" {
  // Its leaves cover half of their cell, so they get 5/6 of the light: 100 mm * 0.833 * 4 = 333.
  // A quarter is held back, and the tip and the weak bud divide 250 as 1 to 0.02 * 0.7.
  var tree = Tree.plant()
  expect tree.grow(Season { seed: 1 }) == Report {
    gathered: 333,
    available: 333,
    handed_out: 247,
    stored: 86,
    shoots: [Shoot { bud: Bud { branch: 0, kind: :tip }, share: 247, length: 247 }],
    woke: [],
    died: [],
    shed: [],
  }

  expect tree.age == 1 and tree.stored == 86
  expect tree.branches().map(branch => (Int(branch.age), Int(branch.thickness)))
    == [(1, 3130), (0, 3000), (0, 3000)]
}

test "the side bud wakes at a threshold just under its share, and not at its share" {
  var tree = Tree.plant(Form { wake_threshold: 2 })
  expect tree.grow(Season { seed: 1 }).woke == [Bud { branch: 0, kind: :side }]

  tree = Tree.plant(Form { wake_threshold: 3 })
  expect tree.grow(Season { seed: 1 }).woke == []
}

test "what's gathered is limited by the sun and by the sap, and rounds down" {
  var tree = Tree.plant()
  (season, gathered) = each(
    (Season { seed: 1, sunlight: 33 }, 109),
    (Season { seed: 1, sunlight: 0 }, 0),
    (Season { seed: 1, sap: 200 }, 200),
  )

  expect tree.grow(season).gathered == gathered
}

test "a seedling of any size gathers in proportion to its length and the sun" (
  bud_spacing: Millimetres,
  sunlight: Percent,
) {
  var tree = Tree.plant(Form { bud_spacing, reach: bud_spacing })
  expect tree.grow(Season { seed: 1, sunlight, sap: 1_000_000_000 }).gathered
    == bud_spacing * 833 * 4 * sunlight / 100_000
}

test "a plant with a long reach has coarser shade" {
  // The cells are 400 mm wide, so the seedling's leaves cover an eighth of theirs.
  var tree = Tree.plant(Form { reach: 64 * 400 })
  expect tree.grow(Season { seed: 1 }).gathered == 100 * 944 * 4 / 1000
}

test "in a drought, a tree lives on its store" {
  var tree = grown(4, 1)
  stored = tree.stored
  report = tree.grow(Season { seed: 1, sap: 0 })
  expect report.gathered == 0 and report.available == stored and report.handed_out > 0
}

test "the leaves top the store up to the sap, and a store that's above it is kept" {
  (most, gathered, available, handed_out, stored) =
    each((10_000, 7148, 10_000, 6042, 3958), (1000, 0, 2852, 412, 2440))

  var tree = grown(4, 7)
  expect tree.stored == 2852
  report = tree.grow(Season { seed: 7, sap: most })
  expect report.gathered == gathered and report.available == available
  expect report.handed_out == handed_out and report.stored == stored
}

test "the same seeds give the same tree, and others matter only if it wobbles" {
  expect grown(5, 7).branches() == grown(5, 7).branches()
  expect grown(5, 7).branches() != grown(5, 8).branches()
  expect grown(5, 7, Form { wobble: 0 }).branches() == grown(5, 8, Form { wobble: 0 }).branches()
}

test "a crowded tree sheds the limbs that its crown has shaded" {
  var tree = grown(12, 1)
  report = tree.grow(Season { seed: 1 })
  expect report.shed.size > 0 and report.shed.all(id => tree.branch(id)?.fate == :shed)

  id = report.shed[0]
  expect tree.cut(id) fails :already_removed(id)
  expect tree.tie(id, vec3(0.0, 1.0, 0.0)) fails :already_removed(id)
  expect tree.limb(id) fails :already_removed(id)

  var tolerant = grown(12, 1, Form { least_light: 0 })
  expect tolerant.grow(Season { seed: 1 }).died == []
}

test "a refusal says why" {
  expect "{Refusal.no_such_branch(9)}" == "the tree has no branch 9"
  expect "{Refusal.already_removed(9)}" == "branch 9 has been cut or shed"
  expect "{Refusal.no_direction}" == "a direction has to be finite, and not zero"
  expect "{Refusal.into_ground}" == "the tie would push wood into the ground"
  expect "{Refusal.no_blossom(9)}" == "branch 9 has no blossom"
  expect "{Refusal.no_dormant_bud(9)}" == "branch 9 has no dormant bud"
  expect "{Refusal.out_of_reach(9)}" == "branch 9 is at the end of the tree's reach"
  expect "{Refusal.due_to_be_shed(9)}" == "branch 9 is due to be shed next season"
  expect "{Refusal.dying_of_age(9)}" == "the dormant bud on branch 9 will die of age next season"
}
