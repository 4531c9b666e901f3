// How long a notch lasts, and what a notched bud grows.

import pruning { Bud, Form, Percent, Report, Season, Shoot, Tree }
import vectors { vec3 }
import ./orchard { fruit_tree, grown, next_season }

fn notched(take tree: Tree, ids: [Int]) -> Tree {
  for id in ids { tree.notch(id) }
  tree
}

fn notches(tree: Tree) -> List<Size> {
  tree.branches().filter(branch => branch.is_notched).map(branch => branch.id)
}

fn side_bud(branch: Size) -> Bud { Bud { branch, kind: :side } }

fn lengths(report: Report) -> Map<Bud, Int> {
  Map.of(report.shoots, shoot => (shoot.bud, Int(shoot.length)))
}

// The lengths in a report, but for these dormant buds.
fn lengths_with(report: Report, changes: [(Size, Int)]) -> Map<Bud, Int> {
  var expected = lengths(report)
  for (id, length) in changes { expected[side_bud(id)] = length }
  expected
}

test "a notched bud low on the trunk grows a full shoot, which the store pays for" {
  plain = next_season(grown(4, 7), 7)
  expect plain.available == 23_337 and plain.shoots.size == 47
  expect plain.handed_out == 15_844 and plain.stored == 7493

  var tree = notched(grown(4, 7), [3])
  report = tree.grow(Season { seed: 7 })
  expect lengths(report) == lengths_with(plain, [(3, 600)])
  expect report.woke == plain.woke + [side_bud(3)]
  expect report.available == 23_337 and report.handed_out == 16_444 and report.stored == 6893
  expect notches(tree) == [] and tree.branch(3)?.has_side_bud == false
}

test "a notched bud that would have woken grows one full shoot in place of a shorter one" {
  plain = next_season(grown(4, 7), 7)
  expect lengths(plain)[side_bud(87)] == 124

  report = next_season(notched(grown(4, 7), [87]), 7)
  expect lengths(report) == lengths_with(plain, [(87, 600)]) and report.woke == plain.woke
  expect report.shoots.size == 47 and report.handed_out == 16_320 and report.stored == 7017
}

test "a notched bud wakes on a tree that has come to rest" {
  tree = grown(40, 7)
  expect next_season(tree, 7).shoots == []

  report = next_season(notched(tree, [4]), 7)
  expect report.shoots == [Shoot { bud: side_bud(4), share: 600, length: 600 }]
  expect report.stored == 299_400
}

test "notched buds wake under a leader that takes everything" {
  tree = grown(4, 7, Form { dominance: 100, wobble: 0 })
  plain = next_season(tree, 7)
  expect plain.available == 8320 and plain.shoots.size == 1 and plain.handed_out == 600

  report = next_season(notched(tree, [5, 8, 11]), 7)
  expect lengths(report) == lengths_with(plain, [(5, 600), (8, 600), (11, 600)])
  expect report.handed_out == 2400 and report.stored == 5920
}

test "a full shoot stops at the end of the reach" {
  tree = grown(15, 7)
  expect tree.branch(3324)?.distance == 4668

  report = next_season(notched(tree, [3324]), 7)
  expect lengths(report)[side_bud(3324)] == 332
  expect report.handed_out == 57_286 and report.stored == 242_714
}

test "notched buds come before the crop" {
  tree = fruit_tree(11)
  expect lengths(next_season(tree, 7)).values().sum() == 86_755

  report = next_season(notched(tree, [0, 1, 3, 4, 8, 11, 14, 17, 18, 23]), 7)
  expect lengths(report).values().sum() == 92_755 and report.stored == 104_459
  expect report.fruits.size == 926 and report.fruits.all(fruit => fruit.size == 111)
  expect report.fruits.any(fruit => fruit.branch == 23)
}

test "a notched bud that's then tied grows as well as what the tie gives" {
  var tied = grown(4, 7), tree = notched(grown(4, 7), [14])
  tied.tie(14, vec3(-1.0, 0.0, 0.0))
  tree.tie(14, vec3(-1.0, 0.0, 0.0))
  expect notches(tree) == [14] and next_season(tied, 7).handed_out == 15_614

  report = next_season(tree, 7)
  expect report.available == 23_475 and report.handed_out == 16_214
}

test "a short store serves the lowest ids, and a bud that it can't wake stays notched" {
  // The leader takes 600 of the 8,320, and twelve full shoots leave 520.
  var tree = grown(4, 7, Form { dominance: 100, wobble: 0 })
  tree = notched(tree, List.filled_by(15, at => 14 - at))
  report = tree.grow(Season { seed: 7 })
  expect report.woke == List.filled_by(13, id => side_bud(id)) and report.stored == 0
  expect lengths(report)[side_bud(11)] == 600 and lengths(report)[side_bud(12)] == 520
  expect notches(tree) == [13, 14]

  next = lengths(tree.grow(Season { seed: 7 }))
  expect next[side_bud(13)] == 600 and next[side_bud(14)] == 600 and notches(tree) == []
}

test "a notched bud wakes only if what's left passes the threshold" {
  // A seedling's tip takes 250 of the 333, and leaves 83.
  (wake_threshold, length) = each((82, some(83)), (83, none))
  report = next_season(notched(Tree.plant(Form { dominance: 100, wake_threshold }), [0]), 7)
  expect lengths(report).get(side_bud(0)) == length
}

test "a full shoot that's under the threshold has a share that passes it, and stores the rest" {
  report = next_season(notched(Tree.plant(Form { reach: 110 }), [0]), 7)
  expect report.shoots.last() == Shoot { bud: side_bud(0), share: 121, length: 10 }
  expect report.handed_out == 20 and report.stored == 313
}

test "a seedling at the end of its reach takes no notch, and never wakes" {
  var tree = Tree.plant(Form { reach: each(99, 100) })
  expect tree.notch(0) fails :out_of_reach(0)
  expect tree.grow(Season { seed: 7 }).shoots == [] and notches(tree) == []
}

test "a notch takes nothing from a tree's regrowth" {
  var tree = grown(15, 7)
  _ = tree.cut(14)
  plain = next_season(tree, 7)
  expect plain.woke.size > 0 and not plain.woke.has(side_bud(3324))
  expect lengths(next_season(notched(tree, [3324]), 7)) == lengths_with(plain, [(3324, 332)])
}

// Works out the lengths with these notches, from the season that the tree would have had.
fn modelled(tree: Tree, ids: [Int], plain: Report) -> Map<Bud, Int> {
  form = tree.form
  var expected = lengths(plain)
  for branch in tree.branches().filter(each => ids.has(each.id)) {
    bud = side_bud(branch.id)
    full = min(form.longest_shoot, form.reach - branch.distance)
    var left = Int(plain.available)
    for other, length in expected {
      least_share = match other.kind {
        :tip => min(form.bud_spacing.ceil_div(2), form.longest_shoot)
        :side => form.wake_threshold + 1
      }

      if other != bud { left -= max(length, least_share) }
    }

    if full > 0 and left > form.wake_threshold and not plain.died.has(bud) {
      expected[bud] = min(full, left)
    }
  }

  expected
}

// Notches every so many of the dormant buds, from the top down. The model goes by all of them, so
// none that's refused could have grown.
fn check_against_model(tree: Tree, stride: Int, season: Season) {
  ids = tree.branches()
    .filter(branch => branch.has_bud(:side) and branch.id % stride == 0)
    .map(branch => Int(branch.id))

  var without_them = copy tree, with_them = copy tree
  for id in ids.reversed() {
    with_them.notch(id) catch _ {}
  }

  plain = without_them.grow(season)
  report = with_them.grow(season)
  expect lengths(report) == modelled(tree, ids, plain)
  expect report.stored == plain.stored - (report.handed_out - plain.handed_out)
}

type Few = Int where 1 <= it <= 5

test "notched buds grow as a plain model says" (
  dominance: Percent,
  reach: Percent,
  wake_threshold: u8,
  longest_shoot: u8,
  bud_life: Few?,
  seasons: Few,
  stride: Few,
  top: u16?,
  season: Season,
) {
  form = Form {
    dominance,
    reach: 100 + 10 * reach,
    wake_threshold: Int(wake_threshold),
    longest_shoot: 1 + 2 * Int(longest_shoot),
    bud_life: bud_life.map(life => Size(life)),
  }

  var tree = grown(seasons, 7, form)
  if top is some(height) {
    _ = tree.cut_where(branch => branch.end.y > F64(height % 1000))
  }

  check_against_model(tree, stride, season)
}

test "a default tree's notched buds grow as the model says, whether or not it's regrowing" {
  var tree = grown(6, 7)
  if each(false, true) { _ = tree.cut(14) }
  check_against_model(tree, each(1, 7, 50), Season { seed: 7, sunlight: each(0, 100) })
}

test "notching twice is the same as notching once" {
  once = notched(grown(4, 7), [3])
  twice = notched(grown(4, 7), [3, 3])
  expect notches(once) == [3] and twice.branches() == once.branches()
  expect next_season(twice, 7) == next_season(once, 7)
}

test "a notch is refused with a reason, and then changes nothing" {
  var tree = grown(4, 7)
  _ = tree.cut(9)
  before = copy tree
  expect tree.notch(2) fails :no_dormant_bud(2)
  expect tree.notch(5000) fails :no_such_branch(5000)
  expect tree.notch(-1) fails :no_such_branch(-1)
  expect tree.notch(9) fails :already_removed(9)
  expect tree.branches() == before.branches() and tree.branch(9) == before.branch(9)
  expect next_season(tree, 7) == next_season(before, 7)
}

test "a notch outlasts a tie, and a cut further out" {
  var tree = notched(grown(4, 7), [14])
  tree.tie(14, vec3(-1.0, 0.0, 0.0))
  _ = tree.cut(15)
  expect notches(tree) == [14]

  _ = tree.cut(14)
  expect tree.branch(14)?.is_notched == false
}

test "a notch goes when its bud grows, and the bud at a later wound has none" {
  var tree = notched(grown(4, 7), [87])
  expect tree.grow(Season { seed: 7 }).woke.has(side_bud(87)) and notches(tree) == []

  _ = tree.cut_where(branch => branch.origin == side_bud(87))
  expect tree.branch(87)?.has_side_bud == true and notches(tree) == []
}

// A pole that never has the growth to wake the notched bud at its foot.
fn waiting_pole(bud_life: Size?) -> Tree {
  notched(grown(1, 7, Form { dominance: 100, wake_threshold: 1_000_000, bud_life }), [0])
}

test "a notched bud that has had to wait is refused, keeps its mark, and still dies of age" {
  var tree = waiting_pole(2)
  _ = tree.grow(Season { seed: 7 })
  expect tree.notch(0) fails :dying_of_age(0)
  expect notches(tree) == [0]

  report = tree.grow(Season { seed: 7 })
  expect report.died.has(side_bud(0)) and not report.woke.has(side_bud(0))
  expect notches(tree) == []
}

test "a notched bud that has had to wait is refused, keeps its mark, and is still shed" {
  var tree = waiting_pole(none)
  _ = tree.cut(1)
  for _ in 0..4 { _ = tree.grow(Season { seed: 7 }) }
  expect tree.notch(0) fails :due_to_be_shed(0)
  expect notches(tree) == [0]

  report = tree.grow(Season { seed: 7 })
  expect report.shed == [0] and report.died == [side_bud(0)] and report.woke == []
  expect tree.branch(0)?.is_notched == false
}

test "a notch is refused on wood that's due to be shed, and takes a season earlier" {
  var tree = grown(12, 7)
  expect next_season(tree, 7).shed.has(8)
  expect tree.notch(8) fails :due_to_be_shed(8)
  expect lengths(next_season(notched(grown(11, 7), [8]), 7))[side_bud(8)] == 600
}

test "bare wood that has just sprouted takes a notch, even if the shoot is cut" {
  var tree = notched(grown(11, 7), [27])
  expect tree.grow(Season { seed: 7 }).woke.has(side_bud(27))
  expect tree.branch(7372)?.origin == side_bud(27)
  if each(false, true) { _ = tree.cut(7372) }
  expect lengths(next_season(notched(tree, [8]), 7))[side_bud(8)] == 600
}

test "a notch is refused on a bud that will die of age, and takes a season earlier" {
  form = Form { bud_life: 3 }
  var tree = grown(6, 7, form)
  expect next_season(tree, 7).died.has(side_bud(11))
  expect tree.notch(11) fails :dying_of_age(11)
  expect lengths(next_season(notched(grown(5, 7, form), [11]), 7))[side_bud(11)] == 600
}

test "a seedling that's waiting takes a notch, however old its bud" {
  var tree = Tree.plant(Form { bud_life: 1 })
  for _ in 0..5 { _ = tree.grow(Season { seed: 7, sunlight: 0 }) }
  expect notches(notched(tree, [0])) == [0]
}

test "a notch is refused at the end of the reach, and takes a millimetre short of it" {
  var tree = grown(40, 7)
  expect tree.branch(3518)?.distance == 5000 and tree.branch(4772)?.distance == 4999
  expect tree.notch(3518) fails :out_of_reach(3518)
  expect lengths(next_season(notched(tree, [4772]), 7))[side_bud(4772)] == 1
}

test "wood that's due is refused, even if a regrowing tree will spare it" {
  // Its only tip dies of shade, and its buds are sent too little to wake until it's cut.
  var tree = grown(6, 7, Form { least_light: 83, wake_threshold: 1500 })
  expect next_season(tree, 7).shed.has(0)
  _ = tree.cut(2)
  expect next_season(tree, 7).shed == []
  expect tree.notch(0) fails :due_to_be_shed(0)
}

test "each of a grown tree's dormant buds is accepted or refused, with reach before shedding" {
  before = grown(14, 7)
  var tree = copy before, accepted = List<Size>(), out_of_reach = 0, due = 0
  for branch in before.branches().filter(each => each.has_bud(:side)) {
    tree.notch(branch.id) catch refusal {
      if refusal is :out_of_reach(_) { out_of_reach += 1 }
      if refusal is :due_to_be_shed(_) { due += 1 }
      continue
    }

    accepted.push(branch.id)
  }

  expect (accepted.size, out_of_reach, due) == (3663, 1084, 735) and notches(tree) == accepted
  expect tree.notch(3542) fails :out_of_reach(3542)
  expect next_season(before, 7).shed.has(3542)
}

test "shedding is the reason before age" {
  var tree = grown(1, 7, Form { wake_threshold: 1_000_000, bud_life: 5 })
  _ = tree.cut(1)
  for _ in 0..4 { _ = tree.grow(Season { seed: 7 }) }
  expect tree.branch(0)?.age == 5
  expect tree.notch(0) fails :due_to_be_shed(0)
}
