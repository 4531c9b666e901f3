import ./wood { Bud }

// An old upright stem, with a leader (1) and a side shoot (2) that are alike in every other way.
fn fork() -> List<Branch> {
  stem = woods.seedling(100)
  shoot = Branch { ..stem, distance: 200, has_side_bud: false }
  [
    Branch { ..stem, age: 5, has_tip_bud: false, has_side_bud: false },
    Branch { ..shoot, id: 1, origin: Bud { branch: 0, kind: :tip } },
    Branch { ..shoot, id: 2, origin: Bud { branch: 0, kind: :side } },
  ]
}

fn tip_shares(wood: [Branch], light: [Light], dominance: Percent) -> List<Int> {
  form = Form { dominance }
  share_out(wood, find_draws(wood, light, form), form, 900).map(shares => Int(shares.tip))
}

test "the light from every leaf reaches the trunk, and bare wood adds none" {
  expect gather(fork(), [1000, 900, 500], 1) == [
    Load { leaves: 200, light: 140_000 },
    Load { leaves: 100, light: 90_000 },
    Load { leaves: 100, light: 50_000 },
  ]
}

test "a shoot that's cut counts in full if it grew last season" {
  var wood = fork()
  wood[1].fate = :cut
  wood[2].fate = :cut
  expect gather(wood, [1000, 900, 500], 2)[0] == Load { leaves: 100, light: 50_000 }
}

test "dominance moves growth from a side shoot to the leader" {
  expect tip_shares(fork(), [1000, 1000, 1000], 0) == [0, 450, 450]
  expect tip_shares(fork(), [1000, 1000, 1000], 50) == [0, 600, 300]
  expect tip_shares(fork(), [1000, 1000, 1000], 100) == [0, 900, 0]
}

test "a shaded bud gets less" {
  expect tip_shares(fork(), [1000, 500, 1000], 0) == [0, 180, 720]
}

test "a stem that lies flat has no dominance" {
  var wood = fork()
  wood[0].end = wood[0].facing.scale(100.0)
  expect tip_shares(wood, [1000, 1000, 1000], 100) == [0, 450, 450]
}

test "a removed leader gathers nothing, and leaves everything to the side shoot" {
  var wood = fork()
  wood[1].fate = :cut
  expect gather(wood, [1000, 1000, 1000], 2)[0].leaves == 100
  expect tip_shares(wood, [1000, 1000, 1000], each(0, 100)) == [0, 0, 900]
}

// A stem of four branches, whose last was cut.
fn headed_stem() -> List<Branch> {
  stem = Branch { ..woods.seedling(100), has_tip_bud: false }
  var wood: List<Branch> = [stem]
  for id in 1..4 {
    wood.push(Branch { ..stem, id, origin: Bud { branch: id - 1, kind: :tip } })
  }

  wood[3].fate = :cut
  wood
}

test "a cut's surge fades down the stem, and is greater from thicker wood" {
  var wood = headed_stem()
  expect find_surges(wood).map(surge => surge.to_fixed(2)) == ["1.08", "1.80", "3.00", "0.00"]

  wood[3].thickness = 6000
  expect find_surges(wood)[2] == 6.0
}

test "there's no surge below a side shoot, from a thinning cut or from shed wood" {
  var wood = headed_stem()
  match each(1, 2, 3) {
    1 => wood.push(Branch { ..wood[0], id: 4, origin: Bud { branch: 2, kind: :side } })
    2 => wood[3].origin = Bud { branch: 2, kind: :side }
    else => wood[3].fate = :shed
  }

  expect find_surges(wood)[..2] == [0.0, 0.0]
}

test "a quarter is held back, and a tree in leaf sends up no more than its buds draw" {
  form = Form { longest_shoot: 600, wake_threshold: 150 }
  expect outflow(1000, Load { leaves: 1 }, Draws { tip: 0.25, side: 0.25 }, form) == 750
  expect outflow(8000, Load { leaves: 1 }, Draws { tip: 0.25, side: 0.25 }, form) == 1500
  expect outflow(8000, Load { leaves: 0 }, Draws { tip: 0.25, side: 0.25 }, form) == 6000
}
