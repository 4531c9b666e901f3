// Where a tie puts the wood, and whether the floats that describe it hold up.

import pruning { Form, Point, Season, Tree }
import random
import vectors { vec3 }
import ./checks { check_season, check_shape, check_tie }
import ./orchard { Coordinate, grown, history }

test "a tie takes a direction of any length, even the one it has or the opposite" {
  var tree = grown(1, 1, Form { wobble: 0 })
  toward = each(vec3(0.6, 0.0, -0.8), vec3(0.0, 1.0, 0.0), vec3(0.0, -1.0, 0.0))
  tree.tie(2, toward.scale(each(1e-300, 1.0, 1e300)))
  expect (tree.branches()[2].direction() - toward).length() < 1e-9
}

test "a seedling that's leaning can be laid flat on the ground" {
  var tree = Tree.plant()
  tree.tie(0, vec3(F64(each(1..=9)), 3.0, 0.0))
  tree.tie(0, vec3(1.0, 0.0, 0.0))
  end = tree.branches()[0].end
  expect (end - vec3(100.0, 0.0, 0.0)).length() < 1e-9 and end.y >= 0.0
}

test "a stem that's tied again and again, the same way or back, stays where it's put" {
  var tree = grown(3, 1, Form { dominance: 100, wobble: 0 })
  (id, first, turn) = each(
    (3, vec3(2.0, 1.0, 2.0), 1.0),
    (0, vec3(2.0, 0.0, 1.0), 1.0),
    (0, vec3(2.0, 0.0, 1.0), -1.0),
    (3, vec3(9.0, 1.0, 2.0), -1.0),
  )

  var toward = first.normalize_or_zero()
  for _ in 0..100 {
    tree.tie(id, toward)
    expect (tree.branches()[id].direction() - toward).length() < 1e-12
    toward = toward.scale(turn)
  }
}

type Low = Int where 0 <= it <= 3

// The ties go from the foot upward, so each swings a straight stem, whose tip is simple to find.
test "a tie is refused just if wood would be under the ground, and not on it" (
  ties: List<(Low, Coordinate, Coordinate, Coordinate)>,
) {
  var tree = grown(3, 1, Form { dominance: 100, wobble: 0 })
  for (id, x, y, z) in ties.sorted_by(tie => tie.0) {
    direction = vec3(F64(x), F64(y), F64(z))
    toward = direction.normalize() else continue
    stem = tree.branches()[id..]
    tip = stem[0].start + toward.scale(F64(stem.sum(branch => branch.length)))
    if tip.y < -1e-9 {
      expect tree.tie(id, direction) fails :into_ground
    } else {
      tree.tie(id, direction)
      expect tree.branches().any(branch => (branch.end - tip).length() < 1e-6)
    }

    check_shape(tree, history(tree))
  }
}

// The proof that nothing panics leaves out three checks on floats. These tests strain them.

test "a stem can run to the end of the longest reach, in any direction" {
  var tree = Tree.plant(Form {
    bud_spacing: 5000,
    reach: 1_000_000,
    longest_shoot: 1_000_000,
    wake_threshold: 100_000_000,
    climb: 0,
    wobble: 0,
    least_light: 0,
  })

  for _ in 0..20 { _ = tree.grow(Season { seed: 1, sap: 10_000_000 }) }
  tree.tie(1, each(vec3(0.0, 1.0, 0.0), vec3(-1.0, 0.0, 0.0), vec3(0.0, 0.0, 1.0)))
  check_season(edit tree, Season { seed: 1 }, history(tree))
  expect tree.branches().any(branch => branch.end.length() > 950_000.0)
}

test "a tie takes any floats for its direction" (pick: u16, direction: Point) {
  var tree = grown(3, 1)
  check_tie(edit tree, Int(pick) % tree.branches().size, direction, history(tree))
  check_season(edit tree, Season { seed: 1 }, history(tree))
  check_shape(tree, history(tree))
}

test "rounding doesn't build up over thousands of ties" {
  var tree = grown(3, 1), rng = random.new(1), tied = 0
  count = tree.branches().size
  for _ in 0..5000 {
    id = rng.below(count)
    wander = vec3(rng.float() - 0.5, rng.float() - 0.3, rng.float() - 0.5)

    // The axis of a swing is least certain when it turns almost not at all, or almost right round.
    along = tree.branches()[id].direction().scale(if rng.below(2) == 0 { 1.0 } else { -1.0 })
    tree.tie(id, along + wander.scale(10.0.powi(2 - rng.below(12)))) catch :into_ground { continue }
    tied += 1
  }

  expect tied > 2500
  check_season(edit tree, Season { seed: 1 }, history(tree))
  check_shape(tree, history(tree))
}
