// The light that a caller can ask for.

import pruning { Tree }
import vectors { vec3 }
import ./orchard { fruit_tree, grown, next_season }

test "a new seedling's light is 83%" { expect Tree.plant().light() == Map.of_pairs([(0, 83)]) }

test "the tips that have less than the least light are just those that die" {
  (tree, count) = each((grown(8, 7), 198), (fruit_tree(8), 205))
  light = tree.light()
  shaded = tree.branches().filter(branch => branch.has_bud(:tip) and light[branch.id] < 40)
  died = next_season(tree, 7).died.filter(bud => bud.kind is :tip)
  expect shaded.size == count
  expect died.map(bud => bud.branch) == shaded.map(branch => branch.id)
}

test "a cut or a tie changes the light at once, and removed wood has none" {
  var tree = grown(8, 7)
  uncut = tree.light()
  removal = tree.cut(14)
  cut = tree.light()
  expect cut.size == uncut.size - removal.branches.size and not cut.has(14)
  expect cut.all((id, light) => light >= uncut[id]) and cut.any((id, light) => light > uncut[id])

  tree.tie(1, vec3(1.0, 5.0, 0.0))
  expect tree.light().keys() == cut.keys() and tree.light() != cut

  _ = tree.cut(0)
  expect tree.light().is_empty()
}
