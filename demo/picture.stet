// Draws trees in rows, as an SVG picture.

import markup
import pruning { Branch, Fruit, Tree }

// The size of each tree's panel, in millimetres of orchard.
const panel_width = 7000
const sky_height = 5400
const ground_height = 700
const panel_height = sky_height + ground_height

const columns = 3

pub data Panel { caption: Text, tree: Tree, fruits: List<Fruit> }

pub fn draw(panels: [Panel]) -> Html {
  width = panel_width * columns
  height = panel_height * panels.size.ceil_div(columns)
  var groups = List<Html>()
  for at, panel in panels {
    x = at % columns * panel_width + panel_width / 2
    y = at / columns * panel_height + sky_height
    groups.push("""
      <g transform="translate({x} {y})">
      <rect x="{-panel_width / 2}" width="{panel_width}" height="{ground_height}" fill="#d9e4c4"/>
      {draw_tree(panel.tree)}
      {panel.fruits.map(fruit => draw_fruit(fruit, panel.tree))}
      <text y="450" font-size="280" font-family="sans-serif" text-anchor="middle">{panel.caption}</text>
      </g>
      """)
  }

  """
    <svg xmlns="http://www.w3.org/2000/svg" viewBox="0 0 {width} {height}" stroke-linecap="round">
    <rect width="{width}" height="{height}" fill="#f4f8fb"/>
    {groups}
    </svg>
    """
}

// The far branches are drawn first, so that the near ones cover them.
fn draw_tree(tree: Tree) -> List<Html> {
  tree.branches().sorted_by(branch => branch.end.z).map(branch => draw_branch(branch))
}

fn draw_branch(branch: Branch) -> Html {
  color = if branch.age == 0 {
    "#6fae3c"
  } else if branch.has_leaves() {
    "#3d7a35"
  } else {
    "#5b4330"
  }

  // A twig at its true thickness would be too fine to see.
  width = 2.0 * branch.radius() + 9.0
  """
    <line x1="{mm(branch.start.x)}" y1="{mm(-branch.start.y)}" x2="{mm(branch.end.x)}" y2="{mm(-branch.end.y)}" stroke="{color}" stroke-width="{mm(width)}"/>

    """
}

// A fruit hangs from the end of its branch, and its volume is in proportion to its size.
fn draw_fruit(fruit: Fruit, tree: Tree) -> Html {
  branch = tree.branch(fruit.branch) else panic("a fruit's branch is on its tree")
  radius = 8.0 * F64(fruit.size).cbrt()
  """
    <circle cx="{mm(branch.end.x)}" cy="{mm(radius - branch.end.y)}" r="{mm(radius)}" fill="#d23b2a"/>

    """
}

fn mm(length: F64) -> Text { length.to_fixed(0) }
