// Which ties slow a leader, by how much and for how long.

import pruning { Bud, Report, Tree }
import vectors { vec3 }
import ./orchard { grown, next_season, stem_from }

const level = vec3(1.0, 0.0, 0.0)

// The branch at the end of the stem that this one is on.
fn leader_of(tree: Tree, id: Int) -> Size {
  stem = stem_from(tree, tree.branch(id) else panic("the tree has that branch"))
  stem[stem.size - 1].id
}

// The millimetres that a limb's leader grew in a season, and the total for its other shoots.
data Growth { leader: Int, others: Int }

fn growth_of(tree: Tree, id: Int, report: Report) -> Growth {
  limb = Set.of(tree.limb(id))
  tip = Bud { branch: leader_of(tree, id), kind: :tip }
  shoots = report.shoots.filter(shoot => limb.has(shoot.bud.branch))
  Growth {
    leader: shoots.filter(shoot => shoot.bud == tip).sum(shoot => shoot.length),
    others: shoots.filter(shoot => shoot.bud != tip).sum(shoot => shoot.length),
  }
}

fn next_growth(tree: Tree, id: Int, seed: u64 = 7) -> Growth {
  growth_of(tree, id, next_season(tree, seed))
}

fn Growth.has_gained_on(self, untied: Growth) -> Bool {
  @others * untied.leader > untied.others * @leader
}

test "a trunk or a side limb that's tied level slows down, and its other shoots gain on it" {
  (seasons, id, leader, others) = each((5, 60, 177, 11_099), (6, 178, 458, 7563))
  var tree = grown(seasons, 7)
  untied = next_growth(tree, id)
  expect leader_of(tree, id) == leader and untied == Growth { leader: 600, others }

  tree.tie(id, level)
  tied = next_growth(tree, id)
  expect 0 < tied.leader <= 400 and tied.has_gained_on(untied)
}

test "a tie that leaves a limb steeper slows nothing" {
  var tree = grown(5, 7)
  tree.tie(60, vec3(0.0, 1.0, 0.0))
  expect next_growth(tree, 60).leader == 600 and next_season(tree, 7).handed_out == 35_508
}

test "a limb that's tied and then put back before the season isn't slowed" {
  var tree = grown(5, 7)
  was = tree.branches()[60].direction()
  tree.tie(60, each(level, vec3(0.0, 1.0, 0.0)))
  tree.tie(60, was)
  expect next_growth(tree, 60).leader == 600
}
