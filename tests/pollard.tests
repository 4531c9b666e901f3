// What a shoot does for the tree when it's cut in its first winter, as a pollard's are.

import pruning { Form, Season, Tree }
import vectors { vec3 }
import ./orchard { Coordinate, any_seed, grow_for, grown, next_season, top_at }

// Tops a tree, and cuts it back to that head at intervals for 30 seasons. Returns what it handed
// out before each of those cuts.
fn pollard(edit tree: Tree, height: Int, interval: Int, seed: u64) -> List<Int> {
  head = top_at(edit tree, height)
  var crops = List<Int>()
  for _ in 0..30 / interval {
    crops.push(grow_for(edit tree, interval, seed))
    _ = tree.cut_where(branch => not head.has(branch.id))
  }

  crops
}

test "a pollard keeps its strength when it's cut every winter, or every second" {
  (interval, least) = each((1, 15_000), (2, 75_000))
  var tree = grown(8, 1)
  crops = pollard(edit tree, 1500, interval, 1)
  for crop in crops { expect crop * 2 >= crops[0] and crop >= least }
}

// Such a head has tips and strong buds for its first season, and only weak buds after that.
test "a pollard with young wood in its head keeps half of its first growth" {
  (seed, age, height) = each((23_388, 6, 917), (25_955, 6, 894), (44_605, 5, 741))
  var tree = grown(age, u64(seed))
  crops = pollard(edit tree, height, each(1, 2), u64(seed))
  for crop in crops { expect crop * 2 >= crops[0] }
}

test "a pollard keeps its strength, though it's cut to the same wood each time" {
  seed = any_seed()
  var tree = grown(7, seed)
  _ = tree.cut_where(branch => branch.distance > 1200 or branch.age < 3)
  frame = Set.of(tree.branches().map(branch => branch.id))
  for _ in 0..15 {
    expect tree.grow(Season { seed }).woke.size > 0
    for _ in 0..2 { _ = tree.grow(Season { seed }) }
    _ = tree.cut_where(branch => not frame.has(branch.id))
  }
}

test "a pollarded tree regrows from its store" {
  seed = any_seed()
  var tree = grown(11, seed)
  _ = tree.cut_where(branch => branch.distance > 1500 or branch.age < 4 or branch.has_tip_bud)
  before = tree.branches().size
  report = tree.grow(Season { seed, sunlight: 0 })
  expect report.gathered == 0 and report.woke.size >= 5

  for _ in 0..4 { _ = tree.grow(Season { seed }) }
  expect tree.branches().size > 10 * before
}

type ToppingAge = Int where 5 <= it <= 30
type Height = Int where 300 <= it <= 2000
type Interval = Int where 1 <= it <= 2

test "any pollard grows at least half as much between cuts as it did after its topping" (
  seed: u64,
  age: ToppingAge,
  height: Height,
  interval: Interval,
) {
  set_time_limit(120s)
  var tree = grown(age, seed)
  crops = pollard(edit tree, height, interval, seed)
  for crop in crops { expect crop * 2 >= crops[0] > 0 }
}

// A branch is picked by its number, counting round the living ones above the foot of the trunk.
type Chore = cut(u16) | tie(u16, Coordinate, Coordinate, Coordinate)

test "cut shoots gather what they would have if left, whatever order they're cut and tied in" (
  seed: u64,
  chores: List<Chore>,
  next: Season,
) {
  // After this, all of the tree's leaves are on new shoots.
  var tree = grown(5, seed)
  _ = tree.cut_where(branch => branch.has_leaves())
  _ = tree.grow(Season { seed })

  var untouched = copy tree
  for chore in chores {
    ids = tree.branches()[1..].map(branch => branch.id)
    if ids.is_empty() { break }
    match chore {
      :cut(pick) => _ = tree.cut(ids[Int(pick) % ids.size])
      :tie(pick, x, y, z) => {
        tree.tie(ids[Int(pick) % ids.size], vec3(F64(x), F64(y), F64(z))) catch _ { continue }
      }
    }
  }

  _ = tree.cut_where(branch => branch.age == 0)
  expect tree.grow(next).gathered == untouched.grow(next).gathered
}

test "a pollard doesn't shed the wood that sprouted last summer" {
  var tree = grown(8, 1), carriers = carriers_of_new_wood(tree)
  head = top_at(edit tree, 1500)
  expect head.size == 347
  for _ in 0..30 {
    expect tree.grow(Season { seed: 1 }).shed.filter(id => carriers.has(id)) == []
    carriers = carriers_of_new_wood(tree)
    _ = tree.cut_where(branch => not head.has(branch.id))
  }
}

// The branches that have wood of age 0 anywhere beyond them.
fn carriers_of_new_wood(tree: Tree) -> Set<Size> {
  var carriers = Set<Size>()
  for branch in tree.branches().reversed() {
    bud = branch.origin else continue
    if branch.age == 0 or carriers.has(branch.id) { carriers.add(bud.branch) }
  }

  carriers
}

// Its one branch is too old to sprout, so it has only the shoots that were cut to gather from.
fn stump() -> Tree {
  var tree = grown(5, 1, Form { bud_life: 3 })
  expect tree.stored == 7255 and next_season(tree, 1).gathered == 48_477
  _ = tree.cut(1)
  expect tree.branches().size == 1 and tree.stored == 7255
  tree
}

test "shoots that are cut in their first winter feed the tree once" {
  var tree = stump()
  expect 0 < tree.grow(Season { seed: 1 }).gathered <= 48_477
  expect tree.grow(Season { seed: 1 }).gathered == 0
}

test "cut shoots gather nothing without sun or sap, and don't wait for a better season" {
  var tree = stump()
  expect tree.grow(each(Season { seed: 1, sunlight: 0 }, Season { seed: 1, sap: 0 })).gathered == 0
  expect tree.grow(Season { seed: 1 }).gathered == 0
}

test "a felled tree gathers nothing, even for shoots that were cut before it fell" {
  var tree = if each(true, false) { stump() } else { grown(5, 1, Form { bud_life: 3 }) }
  _ = tree.cut(0)
  for _ in 0..6 { expect tree.grow(Season { seed: 1 }).gathered == 0 }
}

test "wood that carried a cut shoot has four more bare seasons before it's shed" {
  var tree = stump()
  for bare_seasons in 0..4 {
    expect tree.grow(Season { seed: 1 }).shed == []
    expect tree.branches()[0].bare_seasons == bare_seasons
  }

  expect tree.grow(Season { seed: 1 }).shed == [0]
}
