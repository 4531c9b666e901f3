import vectors { vec3 }

test "a seedling is one upright branch with two buds" {
  tree = Tree.plant(Form { bud_spacing: 80 })
  [stem] = tree.branches() else panic("a seedling has one branch")
  expect stem.id == 0 and stem.origin is none and stem.age == 0
  expect stem.length == 80 and stem.end == vec3(0.0, 80.0, 0.0) and stem.radius() == 1.5
  expect stem.has_bud(:tip) and stem.has_bud(:side)
  expect tree.branch(0) == stem and tree.branch(1) is none and tree.branch(-1) is none
}

fn grown(seasons: Int, form: Form = Form {}, seed: u64 = 1) -> Tree {
  var tree = Tree.plant(form)
  for _ in 0..seasons { _ = tree.grow(Season { seed }) }
  tree
}

test "a seedling's first season, worked by hand" {
  // Its leaves cover a quarter of their cell, so they get 90% of the light: 100 mm * 0.9 * 4 = 360.
  // A quarter is held back, and the tip and the side bud divide 270 as 1 to 0.6 * 0.75.
  var tree = Tree.plant()
  expect tree.grow(Season { seed: 1 }) == Report {
    gathered: 360,
    available: 360,
    handed_out: 186,
    stored: 174,
    shoots: [Shoot { bud: Bud { branch: 0, kind: :tip }, share: 186, length: 186 }],
    woke: [],
  }

  expect tree.age == 1 and tree.stored == 174
  expect tree.branches().map(branch => (Int(branch.age), Int(branch.thickness)))
    == [(1, 3193), (0, 3000)]
}

test "the side bud wakes at a threshold just under its share, and not at its share" {
  var tree = Tree.plant(Form { wake_threshold: 83 })
  expect tree.grow(Season { seed: 1 }).woke == [Bud { branch: 0, kind: :side }]

  tree = Tree.plant(Form { wake_threshold: 84 })
  expect tree.grow(Season { seed: 1 }).woke == []
}

test "what's gathered is limited by the sun and by the sap, and rounds down" {
  var tree = Tree.plant()
  (season, gathered) = each(
    (Season { seed: 1, sunlight: 33 }, 118),
    (Season { seed: 1, sunlight: 0 }, 0),
    (Season { seed: 1, sap: 200 }, 200),
  )

  expect tree.grow(season).gathered == gathered
}

test "in a drought, a tree lives on its store" {
  var tree = grown(4)
  stored = tree.stored
  report = tree.grow(Season { seed: 1, sap: 0 })
  expect report.gathered == 0 and report.available == stored and report.handed_out > 0
}

test "the same seeds give the same tree, and others matter only if it wobbles" {
  expect grown(5, seed: 7).branches() == grown(5, seed: 7).branches()
  expect grown(5, seed: 7).branches() != grown(5, seed: 8).branches()
  expect grown(5, Form { wobble: 0 }, 7).branches() == grown(5, Form { wobble: 0 }, 8).branches()
}
