// Grows seven seedlings in seven ways, and prints an SVG picture of them after eleven seasons. The
// log says what happened to each in its last season.

import pruning { Form, Fruit, Fruiting, Season, Tree }
import vectors { vec3 }
import ./picture { Panel }

const seasons = 11
const wire_count = 4
const wire_spacing = 600

// What a branch of an espalier is for.
type Role = trunk | arm | spur

table Training | caption: Str                 | form: Form {
  untouched    | "Left alone"                 | Form {}
  spire        | "Strong leader, wide angles" | Form { dominance: 75, branch_angle: 80.0, climb: 3, wobble: 10 }
  topped       | "Topped in its third year"   | Form {}
  pollard      | "Pollarded in its ninth"     | Form {}
  ball         | "Clipped to a ball"          | Form { dominance: 40, wobble: 10 }
  espalier     | "Tied along wires"           | Form { bud_turn: 180.0, dominance: 50, wobble: 10 }
  fruiting     | "In fruit"                   | Form { fruiting: Fruiting {} }
}

// The winter's work, after each season's growth.
fn tend(edit tree: Tree, training: Training) {
  match training {
    :untouched | :spire | :fruiting => {}
    :topped => if tree.age == 3 { _ = tree.cut_where(branch => branch.end.y > 600.0) }
    :pollard => if tree.age == 9 {
      _ = tree.cut_where(branch => branch.distance > 2000 or branch.radius() < 5.0)
    }
    :ball => if tree.age >= 4 {
      _ = tree.cut_where(branch => {
        is_trunk = branch.end.y < 1000.0 and branch.end.xz().length() < 60.0
        not is_trunk and (branch.end - vec3(0.0, 1900.0, 0.0)).length() > 1200.0
      })
    }
    :espalier => train_on_wires(edit tree)
  }
}

// Keeps one arm on each side of each wire, ties it flat, and cuts its side shoots back to spurs.
fn train_on_wires(edit tree: Tree) {
  var roles = Map<Int, Role>.of_pairs([(0, Role.trunk)]), wires = Set<(Int, Bool)>()
  for branch in tree.branches() {
    bud = branch.origin else continue
    parent_role = roles.get(bud.branch) else continue
    is_right = branch.direction().x > 0.0
    wire = (Int(branch.distance - branch.length) / wire_spacing, is_right)

    role: Role? = match (parent_role, bud.kind) {
      (:trunk, :tip) if wire.0 <= wire_count => :trunk
      (:trunk, :side) if 1 <= wire.0 <= wire_count and not wires.has(wire) => :arm
      (:arm, :tip) => :arm
      (:arm, :side) => :spur
      else => none
    }

    if role is some(kept) { roles[branch.id] = kept } else { _ = tree.cut(branch.id) }
    if role == :arm {
      if parent_role is :trunk { wires.add(wire) }
      tree.tie(branch.id, vec3(if is_right { 1.0 } else { -1.0 }, 0.0, 0.0))
    }
  }
}

fn main() {
  var panels = List<Panel>()
  for training in Training.all {
    var tree = Tree.plant(training.form), fruits = List<Fruit>()
    while tree.age < seasons {
      report = tree.grow(Season { seed: 2027 })
      tend(edit tree, training)
      if tree.age == seasons {
        Log.line("{training.name}: {report.woke.size} buds woke and {report.died.size} died")
        fruits = report.fruits
      }
    }

    panels.push(Panel { caption: training.caption, tree, fruits })
  }

  Console.print(picture.draw(panels).text())
}
