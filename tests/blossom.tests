// Which wood blossoms, and what a winter's work does to the blossoms.

import pruning { Fruiting, Season }
import vectors { vec3 }
import ./orchard { blossoms, branch_of, fruit_tree, grown, next_season, sloping }

test "a tree first blossoms in its fourth season, and only if it has a fruiting habit" {
  expect blossoms(fruit_tree(each(0..=3))) == []
  expect next_season(fruit_tree(3), 7).blossomed == [8, 9] and blossoms(fruit_tree(4)) == [8, 9]
  expect blossoms(grown(4, 7)) == []
}

test "a limb that's tied flat blossoms after the next season, and not at once" {
  var tree = fruit_tree(4)
  untied = next_season(tree, 7).blossomed
  limb = branch_of(tree, 14)
  expect limb.direction().y.asin().to_degrees().round() == 62.0

  tree.tie(14, vec3(-1.0, 0.0, 0.0))
  expect blossoms(tree) == [8, 9]
  tied = next_season(tree, 7).blossomed
  expect tied.size == 15 and [14, 15, 16].all(id => tied.has(id) and not untied.has(id))
}

// Whether a seedling that leans at this slope blossoms in a season when it can't grow.
fn seedling_blossoms(fruiting: Fruiting, degrees: F64) -> Bool {
  var tree = fruit_tree(0, fruiting)
  tree.tie(0, sloping(degrees))
  tree.grow(Season { seed: 7, sunlight: 0 }).blossomed == [0]
}

test "a slope counts to the nearest degree" {
  (steepest, passes, is_too_steep) =
    each((0.0, 0.49, 0.51), (45.0, 45.49, 45.51), (89.0, 89.49, 90.0))
  expect seedling_blossoms(Fruiting { youngest: 1, steepest }, passes)
  expect not seedling_blossoms(Fruiting { youngest: 1, steepest }, is_too_steep)
}

test "the limits on age and light are inclusive" {
  habit = Fruiting { youngest: 1, oldest: 1, least_light: 83, steepest: 90.0 }
  expect seedling_blossoms(habit, 90.0)
  expect not seedling_blossoms(Fruiting { ..habit, least_light: 84 }, 90.0)
  expect not seedling_blossoms(Fruiting { ..habit, youngest: 2 }, 90.0)
  expect not seedling_blossoms(Fruiting { ..habit, youngest: 0, oldest: 0 }, 90.0)
}

test "wood that hangs straight down is never too steep" {
  var tree = fruit_tree(4, Fruiting { least_light: 0, steepest: 0.0 })
  tree.tie(14, vec3(-1.0, 0.0, 0.0))
  twig = tree.limb(14).last() else panic("a limb has a branch")
  tree.tie(twig, vec3(0.0, -1.0, 0.0))
  for _ in 0..2 { _ = tree.grow(Season { seed: 7, sunlight: 0 }) }
  expect blossoms(tree).has(twig)
}

test "a cut returns the blossoms on the wood that it removes" {
  var tree = fruit_tree(4)
  expect tree.cut(9).blossoms == [9]
  expect blossoms(tree) == [8] and tree.branch(9)?.has_blossom == false
  expect tree.cut_where(branch => branch.id == 0).blossoms == [8]
  expect next_season(tree, 7).dropped == []
}

test "thinning takes one blossom, and is refused with a reason" {
  var tree = fruit_tree(4)
  tree.thin(8)
  expect blossoms(tree) == [9] and tree.branches().size == fruit_tree(4).branches().size

  _ = tree.cut(9)
  before = copy tree
  expect tree.thin(8) fails :no_blossom(8)
  expect tree.thin(9) fails :already_removed(9)
  expect tree.thin(5000) fails :no_such_branch(5000)
  expect tree.thin(-1) fails :no_such_branch(-1)
  expect tree.branches() == before.branches() and tree.branch(9) == before.branch(9)
  expect next_season(tree, 7) == next_season(before, 7)
}

test "thinning many returns just the blossoms that it took" {
  var tree = fruit_tree(4)
  expect tree.thin_where(branch => branch.id != 8) == [9]
  expect tree.thin_where(_ => true) == [8]
  expect tree.thin_where(_ => true) == [] and next_season(tree, 7).dropped == []
}
