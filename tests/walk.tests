// Walks a tree through a history of calls, and checks the rules after each.

import pruning { Branch, Form, Season, Tree }
import vectors { vec3 }
import ./checks {
  check_clip, check_cut, check_notch, check_notch_above, check_season, check_shape, check_thin,
  check_thin_above, check_tie, check_wood_endures,
}
import ./orchard { Coordinate, check_grows_back, history, living_length }

// A branch is picked by its number, counting round all that the tree has ever had.
pub type Step =
  | grow(Season)
  | grow_well(u64)
  | cut(u16)
  | clip(u16)
  | tie(u16, Coordinate, Coordinate, Coordinate)
  | thin(u16)
  | thin_above(u16)
  | notch(u16)
  | notch_above(u16)

// Takes each step on two trees, which have to stay the same.
pub fn follow(form: Form, steps: [Step]) {
  var tree = Tree.plant(form), twin = Tree.plant(form), uncut_length = living_length(tree)
  var summer = tree.branches()
  for step in steps {
    before = history(tree)

    // A tree can be four times larger each season, so the walk ends before it gets slow.
    if before.size > 3000 { return }
    cut_shoots = summer.filter(was => was.age == 0 and before[was.id].fate is :cut)
    take_step(edit tree, step, before, cut_shoots)
    match step {
      :grow(_) | :grow_well(_) => {
        uncut_length = living_length(tree)
        summer = tree.branches()
      }
      else => check_grows_back(tree, uncut_length, Season { seed: 1 })
    }

    take_step(edit twin, step, before, cut_shoots)
    expect history(twin) == history(tree) and twin.stored == tree.stored
    check_wood_endures(before, history(tree))
    check_shape(tree, history(tree))
  }
}

fn take_step(edit tree: Tree, step: Step, before: [Branch], cut_shoots: [Branch]) {
  match step {
    :grow(season) => check_season(edit tree, season, before, cut_shoots)
    :grow_well(seed) => check_season(edit tree, Season { seed }, before, cut_shoots)
    :cut(pick) => check_cut(edit tree, Int(pick) % before.size, before)
    :clip(top) => check_clip(edit tree, F64(top), before)
    :tie(pick, x, y, z) => {
      check_tie(edit tree, Int(pick) % before.size, vec3(F64(x), F64(y), F64(z)), before)
    }
    :thin(pick) => check_thin(edit tree, Int(pick) % before.size, before)
    :thin_above(top) => check_thin_above(edit tree, F64(top), before)
    :notch(pick) => check_notch(edit tree, Int(pick) % before.size, before)
    :notch_above(top) => check_notch_above(edit tree, F64(top), before)
  }
}
