fn seedling() -> List<Branch> { [woods.seedling(100)] }

// Withers a tree of one branch, which has no reprieve.
fn wither_alone(edit wood: [Branch], leaves: Size, light: Light, form: Form) -> Removal {
  wither(edit wood, [leaves], [light], form, Reprieve { has_waited: false, is_regrowing: false }, 1)
}

test "a tip dies below the least light, and a dormant bud survives the dark" {
  var wood = seedling()
  expect wither_alone(edit wood, 100, 400, Form { least_light: 40 }) == Removal {}
  expect wither_alone(edit wood, 100, 399, Form { least_light: 40 })
    == Removal { buds: [Bud { branch: 0, kind: :tip }] }

  expect wither_alone(edit wood, 100, 0, Form { least_light: 40 }) == Removal {}
  expect wood[0].has_bud(:side) and not wood[0].has_bud(:tip)
}

test "a dormant bud dies of age only if the form gives it a life" {
  var wood = seedling()
  wood[0].age = 5
  expect wither_alone(edit wood, 100, 1000, Form { bud_life: each(none, some(6)) }) == Removal {}
  expect wither_alone(edit wood, 100, 1000, Form { bud_life: 5 }).buds
    == [Bud { branch: 0, kind: :side }]
}

test "a seedling that has waited keeps its dormant bud, but not a shaded tip" {
  var wood = seedling()
  wood[0].age = 5
  reprieve = Reprieve { has_waited: true, is_regrowing: false }
  expect wither(edit wood, [100], [0], Form { bud_life: 5 }, reprieve, 1).buds
    == [Bud { branch: 0, kind: :tip }]
}

test "wood is shed in its fourth bare season running, and its buds die with it" {
  var wood = seedling()
  wood[0].has_tip_bud = false
  for leaves in [0, 0, 0, 100, 0, 0, 0] {
    expect wither_alone(edit wood, leaves, 1000, Form {}) == Removal {}
  }

  expect wither_alone(edit wood, 0, 1000, Form {})
    == Removal { branches: [0], buds: [Bud { branch: 0, kind: :side }] }

  expect wood[0].fate is :shed
}

test "a tree that's regrowing keeps bare wood only for the last buds that it could use" {
  bare = Branch { ..woods.seedling(100), has_tip_bud: false, age: 5, bare_seasons: 3 }
  limb = Branch { ..bare, id: 1, origin: Bud { branch: 0, kind: :tip } }
  (trunk_has_bud, form, is_shed) = each(
    (false, Form {}, false),
    (true, Form {}, true),
    (false, Form { bud_life: 5 }, true),
    (false, Form { reach: 100 }, true),
  )

  var wood: List<Branch> = [Branch { ..bare, has_side_bud: trunk_has_bud }, limb]
  _ = wither(
    edit wood,
    [100, 0],
    [1000, 1000],
    form,
    Reprieve { has_waited: false, is_regrowing: true },
    2,
  )
  expect (wood[1].fate is :shed) == is_shed
}
