// How a tree answers when it loses wood to cuts.

import pruning { Form, Percent, Removal, Season, Tree }
import random
import ./orchard {
  any_seed, branch_of, check_grows_back, grow_for, grown, has_bud_to_wake, is_side_shoot,
  living_length, next_season, top_at,
}

// How many branches were cut, and how long they were in all.
fn measure(tree: Tree, removal: Removal) -> (Int, Int) {
  lost = removal.branches.filter_map(id => tree.branch(id))
  (lost.size, lost.sum(branch => branch.length))
}

test "an old tree answers the loss of its thickest side limb, and then comes to rest" {
  var tree = grown(40, 7)
  removal = tree.cut(14)
  expect measure(tree, removal) == (4000, 463_075)
  expect next_season(tree, 7).woke.size > 0
  expect grow_for(edit tree, 10, 7) >= 46_308

  _ = grow_for(edit tree, 50, 7)
  expect next_season(tree, 7).handed_out < 1000
}

test "a grown tree answers the loss of all its big side limbs" {
  var tree = grown(20, 1)
  removal = tree.cut_where(branch => is_side_shoot(branch) and branch.thickness > 30_000)
  expect measure(tree, removal) == (7921, 936_674)
  expect next_season(tree, 1).woke.size > 0
  expect grow_for(edit tree, 10, 1) >= 93_668
}

test "an old tree answers when it's cut back to one low side limb" {
  var tree = grown(40, 3)
  removal = tree.cut(3)
  expect measure(tree, removal) == (7338, 828_557)
  expect next_season(tree, 3).woke.size > 0
  expect grow_for(edit tree, 10, 3) >= 82_856
}

test "an old tree that's topped regrows its eighth in the next season" {
  seed = u64(each(1, 7))
  var tree = grown(40, seed)
  uncut_length = living_length(tree)
  _ = match each(1, 2) {
    1 => tree.cut(18)
    else => tree.cut_where(branch => branch.end.y > 2000.0)
  }

  excess = uncut_length - living_length(tree) - uncut_length / 10
  woken = next_season(tree, seed).shoots.filter(shoot => shoot.bud.kind is :side)
  expect woken.sum(shoot => shoot.length) >= excess / 8 > 40_000
}

test "an old tree hardly answers the loss of a twig" {
  var tree = grown(40, 7)
  removal = tree.cut(4685)
  expect measure(tree, removal).1 == 148
  expect grow_for(edit tree, 10, 7) <= 5000
}

test "an old tree that's never cut stays at rest" {
  var tree = grown(40, 7)
  expect tree.branches().size == 8560 and living_length(tree) == 975_875 and tree.stored == 300_000
  expect grow_for(edit tree, 30, 7) == 0
}

test "an old tree whose dormant buds have died can't answer" {
  var tree = grown(40, 7, Form { bud_life: 3 })
  limb = tree.branches().filter(is_side_shoot).max_by(branch => branch.thickness)
    else panic("the tree has no side limb")
  expect tree.cut(limb.id).branches.size == 3563
  for _ in 0..10 { expect tree.grow(Season { seed: 7 }).woke == [] }
}

test "a plant whose old buds have died doesn't survive a hard cut" {
  var tree = grown(8, any_seed(), Form { bud_life: 3 })
  _ = tree.cut_where(branch => branch.age < 4 or branch.has_tip_bud)
  for _ in 0..5 { expect tree.grow(Season { seed: 1 }).shoots == [] }
  expect tree.branches() == []
}

test "an old tree that has come to rest grows again when it's cut" {
  var tree = grown(80, 1, Form { reach: 1200 })
  expect next_season(tree, 1).shoots == []

  _ = tree.cut_where(branch => branch.end.y > 800.0)
  expect next_season(tree, 1).woke.size > 0
}

test "regrowth starts at the wound, with strong shoots" {
  var tree = grown(40, 7)
  wound = tree.branch(14)?.origin else panic("branch 14 is a side limb")
  _ = tree.cut(14)
  shoots = next_season(tree, 7).shoots
  expect shoots.any(shoot => shoot.bud == wound and shoot.length == 600)
  expect shoots.count(shoot => shoot.length == 600) * 2 > shoots.size
}

test "light cuts add up over the winters, and are answered once they pass a tenth" {
  var tree = grown(40, 7), lost = 0
  uncut_length = living_length(tree)
  for percent in [4, 4, 4] {
    was = living_length(tree)
    prune(edit tree, :base, percent, false, 1)
    lost += was - living_length(tree)
    expect (tree.grow(Season { seed: 7 }).handed_out > 1000) == (lost * 10 > uncut_length)
  }
}

test "a tree that has nothing to spend regrows once it has" {
  var tree = Tree.plant(Form { reach: 2000 })
  for _ in 0..30 { _ = tree.grow(Season { seed: 7, sap: 5000 }) }
  prune(edit tree, :base, 50, false, 1)

  drought = Season { seed: 7, sap: 0 }
  for _ in 0..15 { _ = tree.grow(drought) }
  expect tree.stored <= tree.form.wake_threshold and next_season(tree, 7).woke.size > 0
}

test "a tree that dim seasons have stunted stays so, until it's topped" {
  var tree = Tree.plant()
  for _ in 0..30 { _ = tree.grow(Season { seed: 7, sunlight: 20 }) }
  _ = grow_for(edit tree, 60, 7)
  expect tree.branches().size == 683 and tree.stored == 300_000

  var topped = copy tree
  _ = top_at(edit topped, 1500)
  _ = grow_for(edit tree, 20, 7)
  _ = grow_for(edit topped, 20, 7)
  expect tree.branches().size == 683 and topped.branches().size == 11_797
}

test "an old wound that was never made up for still draws regrowth" {
  var tree = grown(40, 7)
  wound = branch_of(tree, 6503).start
  _ = tree.cut(6503)
  expect wound.y < 2000.0 and grow_for(edit tree, 30, 7) == 0

  _ = tree.cut_where(branch => is_side_shoot(branch) and branch.start.y > 4000.0)
  woke = next_season(tree, 7).woke
  expect woke.size == 11
  expect woke.count(bud => (branch_of(tree, bud.branch).end - wound).length() < 500.0) == 3
}

// Where the shears go: at a side limb's base, just above one, partway along a stem, or anywhere.
type Place = base | above_limb | along_stem | anywhere
type MatureAge = Int where 20 <= it <= 60
type HardPart = Int where 20 <= it <= 99

// Cuts in such places, in a random order, until that percentage of the wood has gone. `in_bulk`
// takes the thick branches first, so that a few cuts do it.
fn prune(edit tree: Tree, place: Place, percent: Int, in_bulk: Bool, seed: u64) {
  forks = Set.of(tree.branches().filter(is_side_shoot).filter_map(limb => limb.origin?.branch))
  var sites = tree.branches().filter(branch => {
    bud = branch.origin else return false
    match place {
      :base => bud.kind is :side
      :above_limb => bud.kind is :tip and forks.has(bud.branch)
      :along_stem => bud.kind is :tip and not forks.has(bud.branch)
      :anywhere => true
    }
  })

  var rng = random.new(seed)
  rng.shuffle(edit sites)
  if in_bulk { sites.sort_by(branch => branch.thickness < 20_000) }

  var to_cut = (living_length(tree) * percent).ceil_div(100)
  for site in sites {
    if to_cut <= 0 { return }
    removal = tree.cut(site.id) catch :already_removed(_) { continue }
    to_cut -= measure(tree, removal).1
  }
}

test "a grown tree regrows from any hard pruning, and rests again" (
  seed: u64,
  age: MatureAge,
  place: Place,
  percent: HardPart,
  in_bulk: Bool,
) {
  set_time_limit(120s)
  var tree = grown(age, seed)
  uncut_length = living_length(tree)
  prune(edit tree, place, percent, in_bulk, seed)
  lost = uncut_length - living_length(tree)
  expect lost * 5 >= uncut_length
  if not has_bud_to_wake(tree) { return }

  expect next_season(tree, seed).woke.size > 0
  expect grow_for(edit tree, 10, seed) * 10 >= lost

  _ = grow_for(edit tree, 50, seed)
  expect next_season(tree, seed).handed_out < 1000
}

type AnyAge = Int where 0 <= it <= 40
type Threshold = Int where 0 <= it <= 2000
type Sap = Int where 0 <= it <= 20_000

test "a small tree of any habit and age grows back from a hard cut" (
  seed: u64,
  age: AnyAge,
  dominance: Percent,
  least_light: Percent,
  wake_threshold: Threshold,
  sap: Sap,
  place: Place,
  percent: HardPart,
) {
  season = Season { seed, sap }
  var tree = Tree.plant(Form { reach: 1200, dominance, least_light, wake_threshold })
  for _ in 0..age { _ = tree.grow(season) }

  uncut_length = living_length(tree)
  prune(edit tree, place, percent, false, seed)
  check_grows_back(tree, uncut_length, season)
}

test "a tree that's dying of shade grows back from any one hard cut, in any year" {
  season = Season { seed: 1, sap: each(400, 1200, 2300) }
  var tree = Tree.plant(Form {
    reach: each(400, 1200),
    least_light: each(80, 90),
    wake_threshold: each(0, 250, 400),
    bud_life: each(none, some(6)),
  })

  for _ in 0..20 {
    _ = tree.grow(season)
    for branch in tree.branches() {
      var pruned = copy tree
      _ = pruned.cut(branch.id)
      check_grows_back(pruned, living_length(tree), season)
    }
  }
}
