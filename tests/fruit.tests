// What blossoms become, and what the crop costs.

import pruning { Fruit, Fruiting, Report, Season }
import ./orchard { blossoms, fruit_tree, grown, next_season }

fn new_wood(report: Report) -> Int { report.shoots.sum(shoot => shoot.length) }

fn bears(report: Report, count: Int, size: Int) -> Bool {
  report.fruits.size == count
    and report.fruits.all(fruit => fruit.size == size)
    and report.crop == count * size
}

test "the first crop is paid for from the store, and its branches rest for a season" {
  var tree = fruit_tree(4)
  fifth = tree.grow(Season { seed: 7 })
  expect fifth.available == 23_337 and new_wood(fifth) == 15_844
  expect fifth.fruits == [Fruit { branch: 8, size: 200 }, Fruit { branch: 9, size: 200 }]
  expect fifth.handed_out == 16_244 and fifth.stored == 7093
  expect fifth.blossomed == [10, 11, 12, 23, 24, 25, 27, 29, 30, 32, 33]

  sixth = tree.grow(Season { seed: 7 })
  expect sixth.blossomed.has(8) and sixth.blossomed.has(9)

  fruitless = next_season(grown(4, 7), 7)
  expect fruitless.handed_out == 15_844 and fruitless.stored == 7493
}

test "a heavy crop has small fruit" {
  tree = fruit_tree(11)
  expect blossoms(tree).size == 926
  report = next_season(tree, 7)
  expect report.available == 300_000 and new_wood(report) == 86_755
  expect bears(report, 926, 115) and report.crop == 106_490 and report.dropped == []
  expect report.handed_out == 193_245 and report.stored == 106_755
  expect report.blossomed.size == 1200
}

test "thinning gives full-sized fruit, the same shoots, and more blossom next year" {
  var tree = fruit_tree(11)
  last_kept = blossoms(tree)[399]
  thinned = tree.thin_where(branch => branch.id > last_kept)
  expect thinned.size == 526

  report = tree.grow(Season { seed: 7 })
  expect report.shoots == next_season(fruit_tree(11), 7).shoots
  expect bears(report, 400, 200) and report.stored == 133_245
  expect report.blossomed.size == 1510 and report.blossomed.count(id => thinned.has(id)) == 310
  expect not report.fruits.any(fruit => report.blossomed.has(fruit.branch))
}

test "in a dull season the best lit blossoms stay, and then the lowest ids" {
  var tree = fruit_tree(11)
  light = tree.light()
  report = tree.grow(Season { seed: 7, sunlight: 30 })
  expect report.available == 287_751 and new_wood(report) == 86_755
  expect bears(report, 602, 50) and report.dropped.size == 324
  expect light[2054] == 44 and light[2101] == 44
  expect report.fruits.has(Fruit { branch: 2054, size: 50 }) and report.dropped.has(2101)
}

test "with no sunlight every blossom drops" {
  var tree = fruit_tree(11)
  before = blossoms(tree)
  report = tree.grow(Season { seed: 7, sunlight: 0 })
  expect report.dropped == before and bears(report, 0, 0) and report.stored == 86_284
}

test "a tree regrows from a cut by the same shoots, with a crop or without" {
  var tree = fruit_tree(15)
  expect blossoms(tree).size == 1408
  removal = tree.cut(14)
  expect removal.branches.size == 2355 and removal.blossoms.size == 389

  cropped = next_season(tree, 7)
  expect new_wood(cropped) == 41_339 and bears(cropped, 1019, 126)

  _ = tree.thin_where(_ => true)
  thinned = next_season(tree, 7)
  expect thinned.shoots == cropped.shoots and bears(thinned, 0, 0)
}

// Its leaves fill the store either way, so only the loss that it remembers could differ.
test "fruit doesn't make up for wood that was cut" {
  var cropped = fruit_tree(20, Fruiting { oldest: 100 })
  _ = cropped.cut_where(branch => branch.distance > 4900)
  var fruitless = copy cropped
  _ = fruitless.thin_where(_ => true)
  expect cropped.grow(Season { seed: 7 }).crop > 0
  _ = fruitless.grow(Season { seed: 7 })

  report = next_season(cropped, 7)
  expect report.available == 300_000 and report.woke.size > 0
  expect report.shoots == next_season(fruitless, 7).shoots
}

test "an old tree stops bearing, until a cut renews its wood" {
  var tree = fruit_tree(43)
  expect tree.grow(Season { seed: 7 }).fruits.size == 1
  for _ in 45..=50 { expect bears(tree.grow(Season { seed: 7 }), 0, 0) }

  _ = tree.cut(14)
  for _ in 0..4 { expect bears(tree.grow(Season { seed: 7 }), 0, 0) }
  expect bears(tree.grow(Season { seed: 7 }), 140, 200)
  expect bears(tree.grow(Season { seed: 7 }), 348, 200)
}

test "a fruit needs a quarter of the full size, rounded up" {
  // The fifth season's shoots leave 7,493, so its two blossoms have an allowance of 3,746.
  (fruit_size, count, size) = each(
    (1, 2, 1),
    (4 * 1873, 2, 1873),
    (4 * 1873 + 1, 1, 3746),
    (4 * 3746, 1, 3746),
    (4 * 3746 + 1, 0, 0),
    (Int.max_value(), 0, 0),
  )

  report = next_season(fruit_tree(4, Fruiting { fruit_size }), 7)
  expect bears(report, count, size) and report.dropped.size == 2 - count
}
