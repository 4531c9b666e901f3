import random
import ./wood as woods

// Returns the branches that one of a seedling's buds makes, in a form with no climb or wobble.
fn grown_from(kind: BudKind, length: Units, form: Form) -> List<Branch> {
  var wood: List<Branch> = [woods.seedling(100)], rng = random.new(1)
  shoot = Shoot { bud: Bud { branch: 0, kind }, share: length, length }
  sprout(edit wood, shoot, Form { ..form, climb: 0, wobble: 0 }, Shade.cast([], 200.0), edit rng)
  expect not wood[0].has_bud(kind)
  copy wood[1..]
}

fn is_near(a: Point, b: Point) -> Bool { (a - b).length() < 1e-9 }

fn seedling_grows(kind: BudKind, share: Units) -> Int {
  shoot_length(woods.seedling(100), kind, share, Form { wake_threshold: 120, longest_shoot: 600 })
}

test seedling_grows {
  :side, 120  => 0
  :side, 121  => 121
  :side, 9000 => 600
  :tip, 49    => 0
  :tip, 50    => 50
}

test "a shoot stops where the sap does" {
  expect shoot_length(woods.seedling(100), :tip, 500, Form { reach: 130 }) == 30
  expect shoot_length(woods.seedling(100), :tip, 500, Form { reach: each(1, 100) }) == 0
}

test "what the buds can't use is left over" {
  shares = [Shares { tip: 700, side: 30 }]
  expect plan([woods.seedling(100)], shares, Form { longest_shoot: 600 }) == Plan {
    shoots: [Shoot { bud: Bud { branch: 0, kind: :tip }, share: 700, length: 600 }],
    unused: 130,
  }
}

test "a tip grows straight on, and each bud is further round than the last" {
  branches = grown_from(:tip, 350, Form { bud_turn: 90.0 })
  expect branches.map(branch => Int(branch.length)) == [116, 117, 117]
  expect branches.map(branch => branch.has_tip_bud) == [false, false, true]
  expect branches.map(branch => branch.is_bud_weak) == [true, false, false]
  expect is_near(branches[2].end, vec3(0.0, 450.0, 0.0)) and branches[2].distance == 450
  expect is_near(branches[0].facing, vec3(0.0, 0.0, -1.0))
  expect is_near(branches[1].facing, vec3(-1.0, 0.0, 0.0))
}

test "a side shoot leaves at the branching angle, the way that its bud faces" {
  shoot = grown_from(:side, 100, Form { branch_angle: 30.0 })[0]
  expect is_near(shoot.end, vec3(50.0, 100.0 + 7500.0.sqrt(), 0.0))
}

test "a level shoot curves up or down as far as the form climbs" {
  (climb, slope) = each((100, 0.5), (0, 0.0), (-40, -0.2))
  var rng = random.new(1)
  form = Form { branch_angle: 90.0, climb, wobble: 0 }
  bud = Bud { branch: 0, kind: :side }
  shoot = new_branch(1, woods.seedling(100), bud, 10, form, Shade.cast([], 200.0), edit rng)
  expect is_near(shoot.direction(), vec3(1.0, slope, 0.0).normalize_or_zero())
}

test "a shoot that points at the ground runs along it" {
  for branch in grown_from(:side, 500, Form { branch_angle: each(150.0, 180.0) }) {
    expect (branch.end.y - 100.0).abs() < 1e-9
  }
}
