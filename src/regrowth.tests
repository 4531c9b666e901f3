// A stem of five old branches of 100 mm, whose last was cut.
fn stem() -> List<Branch> {
  first = Branch { ..woods.seedling(100), age: 9, has_tip_bud: false }
  var wood: List<Branch> = [first]
  for id in 1..5 {
    origin = Bud { branch: id - 1, kind: :tip }
    wood.push(Branch { ..first, id, origin, distance: 100 * (id + 1) })
  }

  wood[4].fate = :cut
  wood
}

fn wanted_after(length: Size) -> Int { Loss { length }.wanted(stem()) }

test wanted_after {
  0    => 0
  44   => 0
  45   => 1
  9600 => 1075
}

// Returns the branch, the share and the length of each new shoot.
fn regrown(wanted: Size, available: Units, usual: [Shoot] = []) -> List<(Int, Int, Int)> {
  plan(stem(), Loss { length: 100, branches: [4] }, wanted, usual, available, Form {})
    .map(shoot => (Int(shoot.bud.branch), Int(shoot.share), Int(shoot.length)))
}

test "the buds nearest the wound wake first, and no more than are wanted" {
  expect regrown(0, 9000) == []
  expect regrown(1, 9000) == [(3, 121, 121)]
  expect regrown(1400, 9000) == [(3, 600, 600), (2, 600, 600), (1, 200, 200)]
}

// The stem with both its top and a side shoot of its second branch cut off, in that order.
fn waking_order(top_thickness: Size, side_thickness: Size) -> List<Int> {
  var wood = stem(), loss = Loss {}
  wood[4].thickness = top_thickness
  origin = Bud { branch: 1, kind: :side }
  wood.push(Branch { ..wood[4], id: 5, origin, thickness: side_thickness })
  loss.add(wood, [4])
  loss.add(wood, [5])
  next_to_wake(wood, loss, [], Form {}).map(id => Int(id))
}

test "a thick wound goes before a thin one, whichever was cut last" {
  expect waking_order(4000, 3000) == [3, 1, 2, 0]
  expect waking_order(3000, 4000) == [1, 3, 0, 2]
}

test "a wound pulls on the buds above it as well as those below" {
  expect waking_order(3000, 30_000) == [1, 0, 2, 3]
}

test "regrowth leaves the reserve, unless it's needed to wake one bud" {
  expect regrown(5000, 1000) == [(3, 600, 600), (2, 150, 150)]
  expect regrown(5000, each(121, 160)) == [(3, 121, 121)]
  expect regrown(5000, 120) == []
}

test "a bud that woke by itself counts, and doesn't wake twice" {
  usual = [Shoot { bud: Bud { branch: 3, kind: :side }, share: 600, length: 600 }]
  expect regrown(600, 9000, usual) == []
  expect regrown(1000, 9000, usual) == [(2, 400, 400)]
  expect regrown(1000, 1200, usual) == [(2, 300, 300)]
}

test "a bud near the end of its reach takes no more than wakes it" {
  loss = Loss { length: 100, branches: [4] }
  shoots = plan(stem(), loss, 5000, [], 1000, Form { reach: 410 })
  expect shoots.map(shoot => (Int(shoot.share), Int(shoot.length)))
    == [(121, 10), (121, 110), (210, 210), (298, 298)]
}

test "regrowth that's cut is wanted again, up to two thirds of the first flush" {
  (cut_length, age, was_short, wanted) =
    each((300, 0, true, 300), (900, 0, true, 600), (900, 1, true, 108), (900, 0, false, 108))

  var wood = stem(), loss = Loss { length: 1000 }
  loss.make_up(900, was_short: true)
  loss.make_up(0, was_short)
  wood[4] = Branch { ..wood[4], length: cut_length, age }
  loss.add(wood, [4])
  expect loss.wanted(wood) == wanted

  loss.make_up(0, was_short: true)
  expect loss.wanted(wood) <= 108
}

test "growth makes up a loss, and then its wounds are forgotten" {
  var loss = Loss {}
  loss.add(stem(), [4])
  loss.make_up(60, was_short: false)
  expect loss == Loss { length: 40, branches: [4] }
  loss.make_up(60, was_short: false)
  expect loss == Loss {}
}
