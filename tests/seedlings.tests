// Which seedlings start, and how one does when it has had to wait.

import pruning { Form, Season, Tree }

test "a seedling that has waited for sun or for sap starts as a new one does" {
  (form, wait, seasons, handed_out) = each(
    (Form {}, Season { seed: 1, sunlight: 0 }, 50, 247),
    (Form { longest_shoot: 100, wake_threshold: 40 }, Season { seed: 1, sap: 0 }, 7, 100),
  )

  var tree = Tree.plant(form)
  for _ in 0..seasons { expect tree.grow(wait).handed_out == 0 }
  report = tree.grow(Season { seed: 1 })
  expect report.gathered == 333 and report.handed_out == handed_out
  expect tree.branches()[0].age == seasons + 1
}

// In one form the tip needs the bud's draw as well as its own, and in the other it dies of shade.
test "a seedling that needs its dormant bud in order to start still has it after a wait" {
  form = each(
    Form { bud_life: 3, longest_shoot: 10, wake_threshold: 8, dominance: 100 },
    Form { bud_life: 1, least_light: 90, wake_threshold: 10 },
  )

  var new = Tree.plant(form), tree = Tree.plant(form)
  for _ in 0..(form.bud_life else 0) { _ = tree.grow(Season { seed: 1, sunlight: 0 }) }
  shoots = new.grow(Season { seed: 1 }).shoots
  expect shoots.size == 1 and tree.grow(Season { seed: 1 }).shoots == shoots
}

type Wait = Int where 0 <= it <= 80

test "a seedling of any form starts as soon as a new one with the same growth would" (
  form: Form,
  wait: Wait,
  lean_season: Season,
  later: List<Season>,
) {
  var tree = Tree.plant(form)
  for season in List.filled(wait, lean_season) + later + [Season { seed: 1 }] {
    is_in_leaf = tree.branches().any(branch => branch.has_leaves())
    report = tree.grow(season)

    // A new seedling can't gather as much as one that has waited may have stored.
    var new = Tree.plant(form)
    first = new.grow(Season { seed: season.seed, sap: report.available })
    if is_in_leaf and first.available == report.available {
      expect report.shoots == first.shoots
    } else {
      expect report.shoots.size > 0 or first.shoots.is_empty()
    }

    if report.shoots.size > 0 { return }
  }
}

test "a form grows though its longest shoot is far shorter than its bud spacing" {
  (form, length, least_branches) = each(
    (Form { bud_spacing: 3000 }, 600, 5),
    (Form { bud_spacing: 300, longest_shoot: 30, wake_threshold: 20 }, 30, 100),
    (Form { longest_shoot: 10, wake_threshold: 0 }, 10, 100),
  )

  var tree = Tree.plant(form)
  expect tree.grow(Season { seed: 7 }).shoots.map(shoot => Int(shoot.length)) == [length]
  for _ in 1..10 { _ = tree.grow(Season { seed: 7 }) }
  expect tree.branches().size >= least_branches
}

test "a form never starts if it has no room, or loses its tip and can't wake its bud" {
  form = each(
    Form { bud_spacing: 4900 },
    Form { bud_spacing: 5000 },
    Form { least_light: 84, wake_threshold: 1000 },
    Form { least_light: 84, bud_life: 0 },
  )

  var tree = Tree.plant(form)
  for _ in 0..40 { expect tree.grow(Season { seed: 7 }).shoots == [] }
}

// These are the limits that the README gives.
test "a seedling of any form starts at once, if it has the room, the light and the sap" (
  drawn: Form,
  seed: u64,
) {
  bud_spacing = min(drawn.bud_spacing, 850_000)
  form = Form {
    ..drawn,
    bud_spacing,
    reach: max(drawn.reach, (bud_spacing * 100).ceil_div(85)),
    least_light: min(drawn.least_light, 83),
  }

  var tree = Tree.plant(form)
  report = tree.grow(Season { seed, sap: 2 * min(bud_spacing.ceil_div(2), form.longest_shoot) })
  expect report.shoots.any(shoot => shoot.bud.kind is :tip)
}
