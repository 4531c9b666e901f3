// This file is only here for its proofs, and the package's users can't import it.

import ./pruning { Point, Season, Tree }

// `cut_where` is proved for the functions that it's given here. A list of ids stands for them all,
// since any function chooses some list of a tree's branches.
pub type Step = grow(Season) | cut(Int) | clip(List<Int>) | tie(Int, Point)

// Whatever is done to a tree, and for however long, a branch never gets thinner or shorter, and a
// removed one never changes again.
pub fn live_through(edit tree: Tree, steps: [Step], id: Int) {
  claim keeps(old tree, tree, id)

  for step in steps {
    match step {
      :grow(season) => _ = tree.grow(season)
      :cut(chosen) => _ = tree.cut(chosen) catch _ { continue }
      :clip(chosen) => _ = tree.cut_where(branch => chosen.has(branch.id))
      :tie(chosen, direction) => tree.tie(chosen, direction) catch _ { continue }
    }
  }
}

spec fn keeps(before: Tree, after: Tree, id: Int) -> Bool {
  was = before.branch(id) else return true
  now = after.branch(id) else return false
  now.length >= was.length
    and now.thickness >= was.thickness
    and (was.fate is :living or identical(now, was))
}

// A tree that loses a fifth of its wood to cuts grows in the next season, if it has enough growth
// to wake a bud. The only way out is to have no dormant bud left within reach.
pub fn grows_back(tree: Tree, cuts: [Int], season: Season) -> ProofOnly<Bool> {
  claim result

  var pruned = copy tree
  for id in cuts {
    invariant pruned.missing() + wood_length(pruned) == tree.missing() + wood_length(tree)

    _ = pruned.cut(id) catch _ { continue }
  }

  var grown = copy pruned
  report = grown.grow(season)

  spec lost = wood_length(tree) - wood_length(pruned)
  proof_only(
    if lost > 0 and lost * 5 >= wood_length(tree) and report.available > tree.form.wake_threshold {
      report.handed_out > 0 or every branch in grown.branches() {
        not (branch.has_side_bud and branch.distance < tree.form.reach)
      }
    }
  )
}

spec fn wood_length(tree: Tree) -> Int { tree.branches().sum(branch => branch.length) }
