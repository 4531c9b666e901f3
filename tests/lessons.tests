// What an orchard lesson would teach, tried on trees from several seeds.

import pruning { Bud, Form, Removal, Report, Season, Tree }
import vectors { vec3 }
import ./orchard { any_seed, child, grown, height, next_season, spread, stem_from, trunk }

test "more dominance makes a taller and narrower tree" {
  seed = any_seed()
  bush = grown(7, seed, Form { dominance: 0 })
  spire = grown(7, seed, Form { dominance: 70 })
  expect height(spire) > height(bush) and spread(spire) < spread(bush)
}

test "a pole with full dominance has no side shoots until it's topped" {
  var tree = grown(4, 1, Form { dominance: 100, wobble: 0 })
  expect trunk(tree).size == tree.branches().size
  expect next_season(tree, 1).woke == []

  stem = trunk(tree)
  _ = tree.cut(stem[8].id)
  expect next_season(tree, 1).woke == [Bud { branch: stem[7].id, kind: :side }]
}

test "heading back a limb wakes old buds below the cut" {
  seed = any_seed()
  var tree = grown(7, seed)
  stem = trunk(tree)
  at = stem.find_last_where(branch => branch.age >= 2 and branch.has_bud(:side))
    else panic("the trunk has no old bud")
  bud = Bud { branch: stem[at].id, kind: :side }
  expect not next_season(tree, seed).woke.has(bud)

  _ = tree.cut(stem[at + 1].id)
  expect next_season(tree, seed).shoots.any(shoot => shoot.bud == bud and shoot.length == 600)
}

test "a pollarded tree regrows from its store" {
  seed = any_seed()
  var tree = grown(11, seed)
  _ = tree.cut_where(branch => branch.distance > 1500 or branch.age < 4 or branch.has_tip_bud)
  before = tree.branches().size
  report = tree.grow(Season { seed, sunlight: 0 })
  expect report.gathered == 0 and report.woke.size >= 5

  for _ in 0..4 { _ = tree.grow(Season { seed }) }
  expect tree.branches().size > 10 * before
}

test "a plant whose old buds have died doesn't survive a hard cut" {
  var tree = grown(8, any_seed(), Form { bud_life: 3 })
  _ = tree.cut_where(branch => branch.age < 4 or branch.has_tip_bud)
  for _ in 0..5 { expect tree.grow(Season { seed: 1 }).shoots == [] }
  expect tree.branches() == []
}

test "a hedge that's clipped each year is denser than one that's left" {
  seed = any_seed()
  var hedge = Tree.plant()
  for _ in 0..9 {
    _ = hedge.grow(Season { seed })
    _ = hedge.cut_where(branch => branch.end.y > 1000.0)
  }

  expect height(hedge) <= 1000.0
  expect hedge.branches().size
    > 2 * grown(9, seed).branches().count(branch => branch.end.y <= 1000.0)
}

test "a cut is refused for a branch that isn't there" {
  var tree = grown(1, 1)
  expect tree.cut(1) == Removal {
    branches: [1, 2],
    buds: [
      Bud { branch: 1, kind: :side },
      Bud { branch: 2, kind: :tip },
      Bud { branch: 2, kind: :side },
    ],
  }

  expect tree.cut(1) fails :already_removed(1)
  expect tree.cut(2) fails :already_removed(2)
  expect tree.cut(3) fails :no_such_branch(3)
  expect tree.cut(-1) fails :no_such_branch(-1)
}

test "the new bud at a wound is one turn further round the stem" {
  var tree = grown(1, 1, Form { wake_threshold: 2, bud_turn: 90.0 })
  stem = tree.branches()[0]
  shoot = child(tree, stem, :side) else panic("the seedling's side bud didn't wake")
  _ = tree.cut(shoot.id)

  stub = tree.branches()[0]
  expect stem.facing == vec3(1.0, 0.0, 0.0) and not stem.has_bud(:side)
  expect (stub.facing - vec3(0.0, 0.0, -1.0)).length() < 1e-9 and stub.has_bud(:side)
}

test "a felled tree grows nothing, and keeps its store" {
  var tree = grown(4, 1)
  stored = tree.stored
  _ = tree.cut(0)
  report = tree.grow(Season { seed: 1 })
  expect tree.branches() == [] and report.shoots == [] and report.stored == stored
}

test "a leader that's tied flat slows down, and its lower side shoots catch up" {
  seed = any_seed()
  upright = grown(4, seed, Form { dominance: 80 })
  first = trunk(upright)[8]
  var tied = copy upright
  tied.tie(first.id, vec3(1.0, 0.0, 0.0))

  stem = stem_from(upright, first).map(branch => branch.id)
  tip = Bud { branch: stem[stem.size - 1], kind: :tip }
  before = next_season(upright, seed)
  after = next_season(tied, seed)
  expect share_of(after, tip) < share_of(before, tip)

  lowest =
    before.woke.first_where(bud => stem.has(bud.branch)) else panic("no bud woke on the stem")

  // A flat limb draws less as a whole, so the side shoot's gain is measured against the tip.
  expect share_of(after, lowest) * share_of(before, tip)
    > 2 * share_of(before, lowest) * share_of(after, tip)
}

fn share_of(report: Report, bud: Bud) -> Int {
  report.shoots.filter(shoot => shoot.bud == bud).sum(shoot => shoot.share)
}

test "a tie takes a direction of any length, even the one it has or the opposite" {
  var tree = grown(1, 1, Form { wobble: 0 })
  toward = each(vec3(0.6, 0.0, -0.8), vec3(0.0, 1.0, 0.0), vec3(0.0, -1.0, 0.0))
  tree.tie(2, toward.scale(each(1e-300, 1.0, 1e300)))
  expect (tree.branches()[2].direction() - toward).length() < 1e-9
}

test "a tie is refused if it has no direction, or would bury the limb" {
  var tree = grown(3, 1)
  before = tree.branches()
  expect tree.tie(1, vec3(each(0.0, 0.0 / 0.0, F64.infinity()), 0.0, 0.0)) fails :no_direction
  expect tree.tie(1, vec3(0.0, -1.0, 0.0)) fails :into_ground
  expect tree.tie(-1, vec3(0.0, 1.0, 0.0)) fails :no_such_branch(-1)
  expect tree.branches() == before

  _ = tree.cut(1)
  expect tree.tie(1, vec3(0.0, 1.0, 0.0)) fails :already_removed(1)
}

test "a seedling that's leaning can be laid flat on the ground" {
  var tree = Tree.plant()
  tree.tie(0, vec3(F64(each(1..=9)), 3.0, 0.0))
  tree.tie(0, vec3(1.0, 0.0, 0.0))
  end = tree.branches()[0].end
  expect (end - vec3(100.0, 0.0, 0.0)).length() < 1e-9 and end.y >= 0.0
}

test "a stem that's tied again and again, the same way or back, stays where it's put" {
  var tree = grown(3, 1, Form { dominance: 100, wobble: 0 })
  (id, first, turn) = each(
    (3, vec3(2.0, 1.0, 2.0), 1.0),
    (0, vec3(2.0, 0.0, 1.0), 1.0),
    (0, vec3(2.0, 0.0, 1.0), -1.0),
    (3, vec3(9.0, 1.0, 2.0), -1.0),
  )

  var toward = first.normalize_or_zero()
  for _ in 0..100 {
    tree.tie(id, toward)
    expect (tree.branches()[id].direction() - toward).length() < 1e-12
    toward = toward.scale(turn)
  }
}

test "an old tree that has come to rest grows again when it's cut" {
  var tree = grown(80, 1, Form { reach: 1200 })
  expect next_season(tree, 1).shoots == []

  _ = tree.cut_where(branch => branch.end.y > 800.0)
  expect next_season(tree, 1).woke.size > 0
}

test "a hedge survives thirty years of clipping" {
  seed = any_seed()
  var hedge = Tree.plant()
  for _ in 0..30 {
    _ = hedge.grow(Season { seed })
    _ = hedge.cut_where(branch => branch.end.y > 1000.0 or branch.end.xz().length() > 600.0)
  }

  expect hedge.branches().count(branch => branch.has_leaves()) > 20
}

test "a pollard keeps its strength, though it's cut to the same wood each time" {
  seed = any_seed()
  var tree = grown(7, seed)
  _ = tree.cut_where(branch => branch.distance > 1200 or branch.age < 3)
  frame = Set.of(tree.branches().map(branch => branch.id))
  for _ in 0..15 {
    expect tree.grow(Season { seed }).woke.size > 0
    for _ in 0..2 { _ = tree.grow(Season { seed }) }
    _ = tree.cut_where(branch => not frame.has(branch.id))
  }
}

test "a poorer site makes a young tree sparser, but a grown one may be denser" {
  (season, young, mature) = each(
    (Season { seed: 7 }, 2506, 8560),
    (Season { seed: 7, sap: 150_000 }, 2019, 10_260),
    (Season { seed: 7, sunlight: 50 }, 111, 12_172),
    (Season { seed: 7, sap: 30_000 }, 640, 2975),
  )

  var tree = Tree.plant()
  while tree.age < 8 { _ = tree.grow(season) }
  expect tree.branches().size == young
  while tree.age < 40 { _ = tree.grow(season) }
  expect tree.branches().size == mature
}
