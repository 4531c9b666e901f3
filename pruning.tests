import vectors { vec3 }

test "a seedling is one upright branch with two buds" {
  tree = Tree.plant(Form { bud_spacing: 80 })
  [stem] = tree.branches() else panic("a seedling has one branch")
  expect stem.id == 0 and stem.origin is none and stem.age == 0
  expect stem.length == 80 and stem.end == vec3(0.0, 80.0, 0.0) and stem.radius() == 1.5
  expect stem.has_bud(:tip) and stem.has_bud(:side)
  expect tree.branch(0) == stem and tree.branch(1) is none and tree.branch(-1) is none
}
