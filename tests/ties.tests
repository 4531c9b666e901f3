// Which ties are refused, and which slow a leader, by how much and for how long.

import pruning { Bud, BudKind, Form, Percent, Report, Season, Tree }
import vectors { vec3 }
import ./orchard {
  Coordinate, any_seed, branch_of, grown, level, next_season, sloping, stem_from, trunk,
}

test "a tie is refused if it has no direction, or would bury the limb" {
  var tree = grown(3, 1)
  before = tree.branches()
  expect tree.tie(1, vec3(each(0.0, 0.0 / 0.0, F64.infinity()), 0.0, 0.0)) fails :no_direction
  expect tree.tie(1, vec3(0.0, -1.0, 0.0)) fails :into_ground
  expect tree.tie(-1, vec3(0.0, 1.0, 0.0)) fails :no_such_branch(-1)
  expect tree.branches() == before

  _ = tree.cut(1)
  expect tree.tie(1, vec3(0.0, 1.0, 0.0)) fails :already_removed(1)
}

// The branch at the end of the stem that this one is on.
fn leader_of(tree: Tree, id: Int) -> Size {
  stem = stem_from(tree, branch_of(tree, id))
  stem[stem.size - 1].id
}

// The millimetres that a limb's leader grew in a season, and the total for its other shoots.
data Growth { leader: Int, others: Int }

fn growth_of(tree: Tree, id: Int, report: Report) -> Growth {
  limb = Set.of(tree.limb(id))
  tip = Bud { branch: leader_of(tree, id), kind: :tip }
  shoots = report.shoots.filter(shoot => limb.has(shoot.bud.branch))
  Growth {
    leader: shoots.filter(shoot => shoot.bud == tip).sum(shoot => shoot.length),
    others: shoots.filter(shoot => shoot.bud != tip).sum(shoot => shoot.length),
  }
}

fn next_growth(tree: Tree, id: Int, seed: u64 = 7) -> Growth {
  growth_of(tree, id, next_season(tree, seed))
}

fn Growth.has_gained_on(self, untied: Growth) -> Bool {
  @others * untied.leader > untied.others * @leader
}

test "a trunk or a side limb that's tied level slows down, and its other shoots gain on it" {
  (seasons, id, leader, others) = each((5, 60, 177, 11_099), (6, 178, 458, 7563))
  var tree = grown(seasons, 7)
  untied = next_growth(tree, id)
  expect leader_of(tree, id) == leader and untied == Growth { leader: 600, others }

  tree.tie(id, level)
  tied = next_growth(tree, id)
  expect 0 < tied.leader <= 400 and tied.has_gained_on(untied)
}

test "a leader that's tied flat slows down, and its lower side shoots catch up" {
  seed = any_seed()
  upright = grown(4, seed, Form { dominance: 80 })
  first = trunk(upright)[8]
  var tied = copy upright
  tied.tie(first.id, vec3(1.0, 0.0, 0.0))

  stem = stem_from(upright, first).map(branch => branch.id)
  tip = Bud { branch: stem[stem.size - 1], kind: :tip }
  before = next_season(upright, seed)
  after = next_season(tied, seed)
  expect share_of(after, tip) < share_of(before, tip)

  lowest =
    before.woke.first_where(bud => stem.has(bud.branch)) else panic("no bud woke on the stem")

  // A flat limb draws less as a whole, so the side shoot's gain is measured against the tip.
  expect share_of(after, lowest) * share_of(before, tip)
    > 2 * share_of(before, lowest) * share_of(after, tip)
}

fn share_of(report: Report, bud: Bud) -> Int {
  report.shoots.filter(shoot => shoot.bud == bud).sum(shoot => shoot.share)
}

test "a tie that leaves a limb steeper slows nothing" {
  var tree = grown(5, 7)
  tree.tie(60, vec3(0.0, 1.0, 0.0))
  expect next_growth(tree, 60).leader == 600 and next_season(tree, 7).handed_out == 35_508
}

test "a limb that's tied and then put back before the season isn't slowed" {
  var tree = grown(5, 7)
  was = tree.branches()[60].direction()
  tree.tie(60, each(level, vec3(0.0, 1.0, 0.0)))
  tree.tie(60, was)
  expect next_growth(tree, 60).leader == 600
}

// An upright stem of 19 branches with no side shoots, whose leader is sent far more than it can
// use.
fn pole() -> Tree { grown(4, 7, Form { dominance: 100, wobble: 0 }) }

// Ties a pole's branches to these slopes in turn, and returns what its leader then grows.
fn leader_after(ties: [(Int, F64)]) -> Int {
  var tree = pole()
  for (id, degrees) in ties { tree.tie(id, sloping(degrees)) }
  next_growth(tree, 0).leader
}

test "it takes 30 degrees to halve a leader, however many ties on its stem make them up" {
  expect leader_after([(14, 61.0)]) == 600 and leader_after([(14, 60.0)]) == 300
  expect leader_after([(14, 75.0), (14, 60.0)]) == 300
  expect leader_after([(12, 75.0), (14, 60.0)]) == 300
  expect leader_after([(14, 60.0), (14, 60.0), (14, 30.0)]) == 300
  expect leader_after([(14, 30.0), (15, 90.0)]) == 600
}

test "a leader is slowed for one season, and tying it where it is doesn't slow it again" {
  var tree = pole()
  tree.tie(14, sloping(60.0))
  expect growth_of(copy tree, 14, tree.grow(Season { seed: 7 })).leader == 300
  if each(false, true) { tree.tie(14, sloping(60.0)) }
  expect next_growth(tree, 14).leader == 600
}

// What each of a branch's buds grew in a season.
fn lengths_from(report: Report, id: Int) -> List<(BudKind, Int)> {
  report.shoots
    .filter(shoot => shoot.bud.branch == id)
    .map(shoot => (shoot.bud.kind, Int(shoot.length)))
}

test "a slowed leader rests for the season if its half is under a tip's least share" {
  var tree = grown(4, 7, Form { dominance: 100, wobble: 0, longest_shoot: 99 })
  tree.tie(2, level)
  expect lengths_from(tree.grow(Season { seed: 7 }), 4) == [(:side, 99)]
  expect lengths_from(tree.grow(Season { seed: 7 }), 4) == [(:tip, 99)]
}

test "a slowed leader grows if its half is just a tip's least share" {
  var tree = grown(4, 7, Form { dominance: 100, wobble: 0, longest_shoot: 100 })
  tree.tie(2, level)
  expect lengths_from(next_season(tree, 7), 4) == [(:tip, 50), (:side, 100)]
}

test "a limb that rises at under 30 degrees isn't slowed, however far below level it's tied" {
  var tree = grown(6, 7)
  expect branch_of(tree, 160).direction().y.asin().to_degrees().round() == 28.0
  tree.tie(160, vec3(-1.0, -1.0, 0.0))
  expect leader_of(tree, 160) == 390 and next_growth(tree, 160).leader == 463
}

test "a tie that's refused slows nothing" {
  var tree = pole()
  expect tree.tie(1, vec3(0.0, -1.0, 0.0)) fails :into_ground
  expect next_growth(tree, 1).leader == 600
}

test "a tie slows no leader but its own stem's" {
  var tree = grown(5, 7)
  tree.tie(60, level)
  limb = tree.limb(60)
  expect next_season(tree, 7).shoots.any(shoot => {
    shoot.bud.kind is :tip and limb.has(shoot.bud.branch) and shoot.length > 300
  })
}

test "a leader that's cut after a tie takes its slowing with it" {
  var tree = pole()
  tree.tie(14, level)
  _ = tree.cut(16)
  expect next_growth(tree, 14).others >= 600
}

test "nine in ten ties of a young trunk slow its leader, and its other shoots gain on it" {
  set_time_limit(120s)
  var ties = 0, answers = 0
  for seasons in 4..=6 {
    for number in 1..=50 {
      seed = u64(number)
      tree = grown(seasons, seed)
      plain = next_season(tree, seed)
      for branch in trunk(tree) {
        var tied = copy tree
        tied.tie(branch.id, level) catch :into_ground { continue }
        untied = growth_of(tree, branch.id, plain)
        growth = next_growth(tied, branch.id, seed)
        expect untied.leader == 600
        ties += 1
        if growth.leader <= 400 and growth.has_gained_on(untied) { answers += 1 }
      }
    }
  }

  expect ties == 2759 and answers * 10 >= ties * 9
}

type Young = Int where 1 <= it <= 5

test "no upright limb that's tied level or lower has a leader that grows over half a full shoot" (
  dominance: Percent,
  longest_shoot: u8,
  seasons: Young,
  seed: u64,
  pick: u16,
  x: Coordinate,
  y: Coordinate,
  z: Coordinate,
) {
  form = Form { dominance, longest_shoot: 100 + 2 * Int(longest_shoot), reach: 2000 }
  var tree = grown(seasons, seed, form)
  upright = tree.branches().filter(branch => branch.direction().y >= 0.5)
  id = upright[Int(pick) % upright.size].id
  tree.tie(id, vec3(F64(x), -F64(y.abs()), F64(z))) catch :into_ground | :no_direction { return }

  room = form.reach - (tree.branch(leader_of(tree, id))?.distance else 0)
  expect next_growth(tree, id, seed).leader * 2 <= min(form.longest_shoot, room)
}
