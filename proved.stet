// This file is only here for its proofs, and the package's users can't import it.

import ./pruning { Bud, Point, Season, Tree }
import ./src/notching { is_served }
import ./src/regrowth { covers_an_eighth, is_over_a_tenth, is_spent, woken_length }
import ./src/revival { has_not_grown }
import ./src/sap { is_within_yield }
import ./src/withering { has_bud_to_wake, is_due, is_out_of_grace, leaves_no_bud_asleep }
import ./src/wood {
  carries_leaves, endures, grew_out_of, is_in_limb, is_leafy, leafy_length, standing_length,
}

// Each call that changes a tree between two seasons. `cut_where` and `thin_where` are proved for
// the functions that they're given here. A list of ids stands for them all, since any function
// chooses some list of a tree's branches.
pub type Chore =
  | cut(Int)
  | clip(List<Int>)
  | tie(Int, Point)
  | thin(Int)
  | thin_all(List<Int>)
  | notch(Int)

pub type Step = grow(Season) | tend(Chore)

// Makes the call, which may be refused. Every proof below replays its chores by this, so a new call
// only needs a case here.
fn tend(edit tree: Tree, chore: Chore) {
  // What's cut is counted as missing.
  claim tree.missing() + wood_length(tree) == (old tree).missing() + wood_length(old tree)
  claim wood_length(tree) <= wood_length(old tree)

  // No season passes, and a notch stays for as long as its branch.
  claim tree.age == old tree.age and identical(tree.form, old tree.form)
  claim tree.first_new_id() == (old tree).first_new_id()
  claim identical(tree.revived_wood(), (old tree).revived_wood())
  claim endures((old tree).all_wood(), tree.all_wood())
  claim has_not_grown((old tree).all_wood(), tree.all_wood())
  claim every id, was in (old tree).all_wood() {
    now = tree.all_wood()[id]
    now.distance == was.distance and (now.is_notched or not was.is_notched or now.fate is :cut)
  }

  match chore {
    :cut(id) => _ = tree.cut(id) catch _ { return }
    :clip(ids) => _ = tree.cut_where(branch => ids.has(branch.id))
    :tie(id, direction) => tree.tie(id, direction) catch _ {}
    :thin(id) => tree.thin(id) catch _ {}
    :thin_all(ids) => _ = tree.thin_where(branch => ids.has(branch.id))
    :notch(id) => tree.notch(id) catch _ {}
  }
}

// Whatever is done to a tree, and for however long, a branch never gets thinner or shorter, and a
// removed one never changes again.
pub fn live_through(edit tree: Tree, steps: [Step], id: Int) {
  claim keeps(old tree, tree, id)

  for step in steps {
    match step {
      :grow(season) => _ = tree.grow(season)
      :tend(chore) => tend(edit tree, chore)
    }
  }
}

spec fn keeps(before: Tree, after: Tree, id: Int) -> Bool {
  was = before.branch(id) else return true
  now = after.branch(id) else return false
  now.length >= was.length
    and now.thickness >= was.thickness
    and (was.fate is :living or identical(now, was))
}

// A tree grows back from hard cuts, however they're spread over calls and seasons. `lost` is
// counted as a caller would count it: all the wood that cuts took, less the wood grown since.
pub fn grows_back(tree: Tree, steps: [Step], season: Season) -> ProofOnly<Bool> {
  claim result

  var pruned = copy tree
  spec var lost = 0
  for step in steps {
    invariant 0 <= lost <= pruned.missing()

    match step {
      :grow(earlier) => {
        growth = pruned.grow(earlier)
        spec lost = max(lost - (growth.handed_out - growth.crop), 0)
      }
      :tend(chore) => {
        spec was = wood_length(pruned)
        tend(edit pruned, chore)
        spec lost += was - wood_length(pruned)
      }
    }
  }

  var grown = copy pruned
  report = grown.grow(season)

  spec standing = wood_length(pruned)
  spec buds = pruned.branches().filter(branch => has_bud_to_wake(branch, pruned.form))

  // These steps take the season's claims from the tree's own loss and wood to what a caller counts.
  prove standing == standing_length(pruned.all_wood())
  prove if covers_an_eighth(woken_length(report.shoots), pruned.missing(), standing) {
    covers_an_eighth(woken_length(report.shoots), lost, standing)
  }

  prove if leaves_no_bud_asleep(report.woke, pruned.all_wood(), grown.all_wood(), pruned.form) {
    every branch in buds {
      report.shed.has(branch.id) or report.woke.has(Bud { branch: branch.id, kind: :side })
    }
  }

  proof_only(
    if is_over_a_tenth(lost, standing)
        and report.available > pruned.form.wake_threshold
        and buds.size > 0 {
      report.handed_out > report.crop
        and (covers_an_eighth(woken_length(report.shoots), lost, standing)
          or is_spent(report.shoots, report.available, pruned.form)
          or every branch in buds {
            report.shed.has(branch.id) or report.woke.has(Bud { branch: branch.id, kind: :side })
          })
    }
  )
}

// Whatever is cut or tied between two seasons, the second sheds no wood that carried a new shoot
// in the first. It gathers no more than the first's leaves could, so no shoot that was cut before
// then feeds the tree again.
pub fn remembers_summer(
  tree: Tree,
  last: Season,
  chores: [Chore],
  next: Season,
) -> ProofOnly<Bool> {
  claim result

  var pruned = copy tree
  _ = pruned.grow(last)
  spec summer = pruned.all_wood()
  spec first_new = pruned.first_new_id()
  for chore in chores {
    invariant pruned.first_new_id() == first_new and pruned.all_wood().size == summer.size
    invariant every id, now in pruned.all_wood() {
      now.origin == summer[id].origin
        and now.length == summer[id].length
        and (summer[id].has_leaves() or not is_leafy(now, first_new))
    }

    tend(edit pruned, chore)
  }

  spec winter = pruned.all_wood()
  spec leaves = summer.sum(branch => if branch.has_leaves() { branch.length } else { 0 })
  prove leafy_length(winter, first_new) <= leaves
  prove every id in 0..summer.size {
    every carrier in 0..summer.size {
      if is_in_limb(summer, id, carrier) { grew_out_of(winter, id, carrier) }
    }
  }

  prove every id, shoot in summer {
    every carrier in 0..summer.size {
      if shoot.age == 0 and is_in_limb(summer, id, carrier) {
        carries_leaves(winter, carrier, first_new)
      }
    }
  }

  report = pruned.grow(next)
  prove every carrier in report.shed { not carries_leaves(winter, carrier, first_new) }
  spec keeps_carriers = every id, shoot in summer {
    every carrier in report.shed { not (shoot.age == 0 and is_in_limb(summer, id, carrier)) }
  }

  proof_only(keeps_carriers and is_within_yield(report.gathered, leaves, next.sunlight))
}

// A notch that's accepted grows a full shoot in the next season, whatever else is done that winter,
// unless it's cut away or the growth runs short.
pub fn notch_takes(tree: Tree, id: Size, chores: [Chore], next: Season) -> ProofOnly<Bool> {
  claim result

  var pruned = copy tree
  pruned.notch(id) catch _ { return proof_only(true) }
  spec accepted = pruned.all_wood()[id]
  for chore in chores {
    invariant pruned.age == tree.age and pruned.all_wood().size == tree.all_wood().size
    invariant identical((pruned.form, pruned.revived_wood()), (tree.form, tree.revived_wood()))
    invariant pruned.all_wood().get(id) is some(now)
      and (now.fate is not :living or now.is_notched)
      and (now.distance, now.age, now.bare_seasons)
        == (accepted.distance, accepted.age, accepted.bare_seasons)

    tend(edit pruned, chore)
  }

  spec winter = pruned.all_wood()
  spec notched = winter[id]
  proof pruning.revived_wood_is_current(pruned)
  prove not is_out_of_grace(accepted) or tree.revived_wood().has(id)
  prove notched.fate is not :living or not is_due(winter, id, pruned.first_new_id())
  report = pruned.grow(next)
  prove notched.fate is not :living or not report.died.has(Bud { branch: id, kind: :side })
  proof_only(
    notched.fate is not :living
      or (not report.died.has(Bud { branch: id, kind: :side })
        and is_served(report.shoots, id, notched.distance, report.available, pruned.form))
  )
}

spec fn wood_length(tree: Tree) -> Int { tree.branches().sum(branch => branch.length) }
