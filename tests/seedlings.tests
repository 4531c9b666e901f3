// How a seedling starts, when it has had to wait.

import pruning { Form, Season, Tree }

test "a seedling that has waited for sun or for sap starts as a new one does" {
  (form, wait, seasons, handed_out) = each(
    (Form {}, Season { seed: 1, sunlight: 0 }, 50, 247),
    (Form { longest_shoot: 100, wake_threshold: 40 }, Season { seed: 1, sap: 0 }, 7, 100),
  )

  var tree = Tree.plant(form)
  for _ in 0..seasons { expect tree.grow(wait).handed_out == 0 }
  report = tree.grow(Season { seed: 1 })
  expect report.gathered == 333 and report.handed_out == handed_out
  expect tree.branches()[0].age == seasons + 1
}
