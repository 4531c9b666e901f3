// Tries the rules in NOTES.md on generated forms and histories, through what a caller can see.

import pruning { Form, Fruiting, Percent, Season }
import ./walk { Step, follow }

type Steps = List<Step> where it.size <= 24

test "the rules hold for any form" (form: Form, steps: Steps) { follow(form, steps) }

test "the rules hold for an ordinary tree" (dominance: Percent, seed: u64, steps: Steps) {
  follow(Form { dominance }, List.filled(4, Step.grow_well(seed)) + steps)
}

type BlossomAge = Int where 0 <= it <= 4

// Few generated forms bear fruit, so this one's ages and size are kept low.
test "the rules hold for a fruit tree" (
  habit: Fruiting,
  youngest: BlossomAge,
  span: BlossomAge,
  size: u16,
  steps: Steps,
) {
  fruiting = Fruiting { ..habit, youngest, oldest: youngest + span, fruit_size: 1 + Int(size) }
  follow(Form { fruiting }, List.filled(4, Step.grow_well(7)) + steps)
}

test "the rules hold through a long life of shedding and clipping" {
  is_notching = each(false, true)
  var steps = List<Step>()
  for year in 0..40 {
    steps.push(:grow(Season { seed: 3, sap: 15_000 }))
    if year % 9 == 8 { steps.extend([Step.clip(900), :tie(7, 1, 1, 0)]) }
    if is_notching and year % 6 == 2 { steps.push(:notch_above(700)) }
  }

  fruiting = each(none, some(Fruiting { youngest: 0, oldest: 40, least_light: 0 }))
  follow(Form { reach: 1500, least_light: 55, bud_life: 12, fruiting }, steps)
}

// The proof that nothing panics leaves out three checks on floats, and these forms strain them.
test "the rules hold for the smallest and largest plants, at the sharpest angles" {
  (bud_spacing, reach) = each((1, 1), (1, 200), (1_000_000, 1), (20_000, 1_000_000))
  form = Form {
    bud_spacing,
    reach,
    branch_angle: each(0.0, 90.0, 180.0),
    climb: each(-100, 100),
    wobble: each(0, 100),
    dominance: each(0, 100),
    wake_threshold: bud_spacing / 4,
    longest_shoot: 1_000_000,
  }

  season = Step.grow(Season { seed: 1, sap: 40 * bud_spacing })
  follow(form, List.filled(5, season) + [Step.tie(1, 1, 0, 0), season, :cut(2), season])
}
