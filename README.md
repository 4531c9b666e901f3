# pruning
This is a Stet package that grows woody plants season by season, for gardening games and orchard lessons that need a tree to answer sensibly to shears. Leaves cast shade into a coarse grid, the light that they gather flows to the trunk, and growth is shared back out among the buds. So cutting or tying a branch changes what grows later, and what a fruit tree bears.

## Growing and pruning a tree
Add the package to your program with `stet add PATH/TO/THIS/FOLDER garden/pruning`. It uses no files, clock or randomness of its own.

You plant a tree from a `Form`, which says what kind of plant it is. Each call of `grow` is one season, which stands for a year's growth. The time between two seasons is a winter, in which you can cut, tie, notch and thin as much as you like.

```stet
import garden/pruning { Form, Season, Tree }
import vectors { vec3 }

fn main() {
  var tree = Tree.plant(Form { branch_angle: 60.0, dominance: 40 })
  for _ in 0..4 { _ = tree.grow(Season { seed: 7 }) }

  // Top it at a metre and a half, and tie its highest branch out level.
  _ = tree.cut_where(branch => branch.end.y > 1500.0)
  if tree.branches().max_by(branch => branch.end.y) is some(top) {
    tree.tie(top.id, vec3(1.0, 0.0, 0.0))
  }

  report = tree.grow(Season { seed: 7, sunlight: 80 })
  Console.print("{report.woke.size} buds woke and {report.died.size} died")
  for branch in tree.branches() {
    Console.print("branch {branch.id}: age {branch.age}, {branch.thickness} micrometres thick")
  }
}
```

It prints a line for the season, and then one for each branch. Its output starts like this:

```text
25 buds woke and 0 died
branch 0: age 5, 10607 micrometres thick
branch 1: age 4, 10531 micrometres thick
branch 2: age 4, 10438 micrometres thick
```

The program in demo/ prints an SVG picture of seven trees, among them a pollard, a clipped ball, an espalier and one in fruit:

    stet build demo/main.stet -o tmp/demo && tmp/demo > tmp/trees.svg

## Calls
A `Branch` is one straight piece of wood, from one bud to the next, and a *limb* is a branch with all that grows from it. A branch starts with a *dormant bud* at its end, which may wake into a side shoot. The last branch of a shoot also has a *tip*, which carries it onward. A *stem* is a branch with the chain that has grown on from its tip, and its *leader* is the tip at the end of that chain.

A branch has an `id`, the bud that was its `origin`, a `start` and an `end`, a `length`, a `thickness`, an `age`, `has_blossom` and `is_notched`, and `radius()`, `has_leaves()` and `has_bud(kind)` for drawing it. Lengths and positions are in millimetres, thickness is in micrometres, and y is up. One unit of growth makes a millimetre of shoot.

| Call | What it does |
|-|-|
| `Tree.plant(form)` | Returns a seedling. A tree is a plain value, so copy it to undo or to preview. |
| `grow(season)` | Grows the tree for one season, and returns a `Report`. |
| `cut(id)` | Removes a branch and all that grows from it, and returns those `branches` and their `buds` and `blossoms`. |
| `cut_where(f)` | Does the same for every branch that `f` chooses. |
| `tie(id, direction)` | Swings a branch and all that grows from it to point in a new direction. Lowering it slows its leader. |
| `notch(id)` | Notches a branch's dormant bud, so that it grows a full shoot next season. The branch shows `is_notched` until that bud grows or is gone. A bud that couldn't grow then is refused. Notching it again changes nothing. |
| `thin(id)` | Takes off a branch's blossom, and changes nothing else. |
| `thin_where(f)` | Does the same for every blossom whose branch `f` chooses, and returns those ids. |
| `limb(id)` | Returns the ids that a cut there would take, or a tie would move. |
| `light()` | Returns a Map from each living branch's id to the light at its end, as the tree stands now. It's in whole percent, rounded down, and decides whether a tip dies. |
| `branches()` | Returns the living branches, each after its parent. |
| `branch(id)` | Returns any branch, even one that was cut or shed. Ids are never reused. |

The `Report` has the growth that was `gathered`, `available`, `handed_out` and `stored`, the new `shoots`, the buds that `woke` or `died`, and the branches that were `shed`. For a fruit tree it also has the `fruits`, each with its `branch` and `size`, their total `crop`, and the branches whose blossoms `dropped` or that newly `blossomed`, all in order of id. `handed_out` is the new wood's length plus the crop.

`cut`, `tie`, `notch`, `thin` and `limb` fail with a `Refusal` if the branch is unknown or already removed. `tie` also fails if the direction is zero or not finite, or if wood would end up underground, and `thin` if the branch has no blossom. `notch` also fails, with the first of these that applies, even if the bud is already notched:

| `Refusal` | Why the notch couldn't take |
|-|-|
| `no_dormant_bud` | The branch has no dormant bud. |
| `out_of_reach` | The branch ends at the form's `reach` or beyond it. |
| `due_to_be_shed` | Next season will be its limb's fourth bare one running, or a later one. That's so even if a regrowing tree might spare it. |
| `dying_of_age` | The bud has reached `bud_life`, and will die next season. |

There's no call that saves a tree. To save one, keep its form and its calls, and replay them. A later version of this package might grow a different tree from them.

## Forms and seasons
A `Form` has these settings, and a `Fruiting` has those in the second table.

| `Form` | Default | What it sets |
|-|-|-|
| `branch_angle` | 55° | The angle at which a side shoot leaves its parent |
| `bud_turn` | 137.5° | How far round the stem each bud is from the last. 180° makes a flat fan, but only with no `wobble` |
| `dominance` | 30% | How strongly leading shoots dominate, from a bush at 0 to a pole at 100 |
| `wake_threshold` | 120 | The share that a dormant bud has to exceed to wake |
| `bud_spacing` | 100 mm | The usual length of a branch |
| `longest_shoot` | 600 mm | The most that a bud grows in a season |
| `reach` | 5000 mm | How far sap travels along the wood, which sets the mature size |
| `climb` | 15 | How shoots curve, from drooping at -100 to upright at 100 |
| `wobble` | 45% | How far chance bends each branch |
| `least_light` | 40% | The light below which a tip dies |
| `bud_life` | none | The age at which dormant buds die |
| `fruiting` | none | The fruiting habit, as in `Form { fruiting: Fruiting {} }`. A tree without one never blossoms |

| `Fruiting` | Default | What it sets |
|-|-|-|
| `youngest`, `oldest` | 2, 8 | The ages at which wood blossoms, inclusive |
| `least_light` | 40% | The least light for blossom |
| `steepest` | 45° | The steepest slope for blossom, above level and to the nearest degree |
| `fruit_size` | 200 | A fruit's full size, in units of growth |

A `Season` has a `seed`, which is your random number, `sunlight` (100% by default), and `sap` (300,000 units), which is the most that the leaves can fill the tree's store to. Each setting's range is in its type (src/form.stet), and a value outside it is a panic, so check a player's with a call such as `pruning.Percent.of(n)`.

A seedling starts in its first season of full sun, however far apart its buds are, but for three kinds of form, which may never start:
- **Its first branch takes up nearly all of its reach.** That branch is one `bud_spacing` long, and a tip draws less the nearer it is to the end of the `reach`. Up to 85% of the reach is always safe. Past that it depends on the other settings, and at 100% nothing grows.
- **Its `least_light` is over 83%,** which is all that a seedling's own leaves may leave it. If its tip dies, only its dormant bud can start it, and a high `wake_threshold` or a `bud_life` of 0 stops that.
- **Its tip needs more than the `sap` can give it.** A tip grows on half a `bud_spacing` or the `longest_shoot`, whichever is less. Twice that much sap is always enough.

## How a tree answers
These are the lessons that a tree can teach. Their limits follow in the next section.

- **Cut a leader, and the buds just below it wake,** more strongly the thicker the wood was.
- **Cut a side shoot at its base, or cut back to one, and there's no such surge.** The rest of the tree shares the growth.
- **Cut hard, and the tree regrows from its store,** at any age and wherever the cuts fall. Once it's missing over a tenth of its wood, by one cut or many, it sends up strong shoots around the wounds. It may grow back denser than it was.
- **Cut it lower still, and there's something left to grow from.** A wound that would have neither a dormant bud nor a living side shoot forms a weak new bud.
- **Cut it back to the same head every winter or two, and it keeps its strength,** as a pollard or a vine does. A shoot that's cut in its first winter has had a summer in leaf, so the next season gathers for it, and the wood that carried it isn't bare.
- **Tie an upright limb flat, and its leader slows down while its side shoots catch up.** If a winter's ties lower a stem by 30° or more, its leader grows half as much for the next season. The rest of its share goes to the dormant bud beside it.
- **Notch a dormant bud, and next season it grows a full shoot,** which is the `longest_shoot` or as much as `reach` allows. That's so whatever its light or the leader's dominance, and even on a tree at rest. Every other bud grows the same length as it would have.
- **Give a fruit tree flat, well-lit young wood, and it blossoms** as the season ends. Next season the shoots come first, and the fruit shares half of what's left, or less in poor sunlight.
- **Thin a heavy blossom, and the fruit is larger.** The same shoots grow, and the thinned branches can blossom again at once.
- **Renew an old fruit tree's wood with a cut, and it bears again.** Left alone, it stops bearing.
- **Leave a tree alone, and it comes to rest** at its full size until it's cut, and again after it has regrown. On the way, its shaded tips die and its bare limbs drop.
- **Give it a poorer site, with less sap or sun, and a young tree is sparser.**
- **Keep a seedling from sun or sap for any time, and it waits.** It then starts as soon as a new one with the same growth available would.

## Limits of those lessons
### Cuts
- A leader that's cut in the shade may wake nothing for a few seasons.
- A tree regrows only if you leave it a dormant bud within reach. A wound's new bud won't grow on wood that's out of `reach` or has reached `bud_life`.
- Thinning out a little may not rouse a tree that's at rest.
- An old wound still draws regrowth until the loss is made up. So a later cut may wake buds by a wound that's decades old.

### Ties
- Each tie counts the change in slope of the branch that you tie, to the nearest degree, and anything below level counts as level. So a limb that rises at under 30° can't be slowed.
- Raising counts against lowering, so a limb that's put back, or left as steep as it was or steeper, isn't slowed.
- The slowing lasts for one season, and only for that stem.
- The leader grows half of what it would have grown where it now lies. So a strong one grows at most half a full shoot, but one that's tied out of shade into the light may still outgrow an untied copy.
- If the half is less than a tip grows on, the leader rests, and weakens as any resting tip does. That's always so if the `longest_shoot` is under a `bud_spacing`.
- The other shoots gain on the leader after nearly every tie of a young trunk, but less surely on a weak limb that's tied down into shade.

### Notches
- A notched bud's growth comes from what would have been stored, before the crop, and the lowest ids go first. If that runs short, a bud gets what's left, or stays dormant and notched if that doesn't pass the threshold.
- A notch doesn't save a bud from `bud_life` or from being shed, or wake one at the end of its reach, so those are refused. A bud that has had to wait may still die notched.

### Fruit
- Wood that was bare this season, or has just fruited, doesn't blossom.
- The worst lit blossoms drop if there's too little growth to give each a quarter of the full size.

### Rest and poor sites
- Coming to rest is said of the default form. Others may grow for centuries, as one with a `dominance` of 90 does.
- Only a seedling waits unharmed. A tree that has already grown, and then has decades of dim or dry seasons, may stay stunted. Topping can cure one that dim seasons have stunted.
- Less sap makes no difference until the leaves could gather more.
- A grown tree on a poorer site may be sparser or denser. With half the sap or half the sun it fills out more slowly, and usually ends up with more branches. On a much poorer site it stays sparser. These are a default tree's living branches, with seed 7:

| Every season | After 8 seasons | After 40 |
|-|-|-|
| The defaults | 2,506 | 8,560 |
| `sap: 150_000` | 2,019 | 10,260 |
| `sunlight: 50` | 111 | 12,172 |
| `sap: 30_000` | 640 | 2,975 |

## Size and speed
A default tree has 6,000 to 12,000 branches after 20 seasons, and a season takes about a millisecond. A tree with a `reach` of 30 m and 10 million units of `sap` has about 670,000 after 60 seasons. These are its times in a program made by `stet build`, and a slower machine may take twice as long.

| Call on the 30 m tree | Time |
|-|-|
| A season | 0.15 s, or 0.23 s under `stet run`, which doesn't optimize |
| A season with a fruiting habit | 0.17 s |
| A season of regrowth from a hard cut | 0.23 s |
| `light()` | 50 ms |
| One `cut` or `tie` of a twig | 7 to 10 ms |
| One `cut_where` that tops it at 20 m | 25 ms |
| Trying a notch on every branch | 12 ms in all |

Each `cut` or `tie` takes time by the whole tree, however small the limb, so use `cut_where` for many cuts.

Removed branches are remembered, so time and memory follow all the wood that a tree has ever had. The 30 m tree has had 2.1 million branches, and takes about 200 bytes for each while it grows. The first cut or tie of a winter also copies the leafy branches, until the next season ends. A season can add a branch for each `bud_spacing` of `sap`, or more with a low `wake_threshold`, and nothing else limits that.

## What's proved and what's only tested
**The bookkeeping is proved,** for every form, season and history. No growth is lost or invented, and a dormant bud wakes only when its share passes the threshold. Wood never gets thinner or shorter, and a removed branch never grows again. Each cut, tie, notch and thinning changes only the wood that you chose, apart from a wound's new bud. A tree that's cut hard grows new wood if it has a dormant bud that can still wake, and the growth to wake it. Every blossom ends in just one way.

**The tree's shape and vigor are only tested.** That covers how light, slope and distance are measured, how much the leaves gather, how large each bud's share is, and where the wood points. The lessons under "How a tree answers" depend on those, so they're tested too, on many seeds or on worked cases.

The rest of this page gives each in full.

### Proved
These hold in each call that returns. The proofs trust the parts of Stet's own libraries that aren't proved.

Where a rule says what's *left*, it means what was available, less the cost of the season's shoots. A shoot costs its length, or the least share that its bud grows on if that's more. For a tip that's half a `bud_spacing` or the `longest_shoot`, whichever is less, and for a dormant bud it's just over `wake_threshold`. The difference is stored, or goes to the crop. So with a high threshold, a season can have nothing left and still store a lot.

**Growth**
- Growth handed out plus growth stored equals what was available, which is the earlier store plus what was gathered. What's handed out is exactly the new wood's length plus the crop.
- A season gathers no more than the last summer's leaves could in full light, at the new season's `sunlight`. So it gathers nothing without sun, and a felled tree gathers nothing at all.
- A cut shoot counts toward that limit for no more than one season.
- All new wood comes from the shoots in the report. Each is from a living bud, and a dormant bud's share was over the threshold. A shoot is as long as its share, unless `longest_shoot` or `reach` stops it.
- The step that turns shares into shoots lets no tip within reach rest on a share that would pay for the `longest_shoot`.
- No bud grows twice in a season, and the wood from each bud is exactly as long as its shoot in the report. No bud ever has two living shoots.
- No branch ever gets thinner or changes its `length`. A season moves no wood, and adds one to the age of each branch that lives through it.
- A removed branch never changes again, and nothing grows from it. Every living branch but the first has a living parent, and starts exactly where that ends.

**Shedding and dying**
- A branch is shed only when its limb has had no leaves for four seasons running, counting a shoot that was cut in its first winter as one more season's leaves. It's always shed then, unless the tree is regrowing and that would take its last dormant buds.
- Wood that carried a new shoot last season isn't shed in this one, whatever was cut or tied in between.
- A bud dies just if its wood is shed, it's a tip with less than `least_light`, or it's a dormant bud that has reached `bud_life`. The exception is a seedling's dormant bud, which doesn't die of age while it waits for its first shoot.
- `shed`, `died` and `woke` list exactly those branches and buds, once each. Any other bud that didn't grow is still there.

**Cuts and ties**
- `cut` and `cut_where` remove exactly the branches that you chose and what grows from them, and return exactly those and their buds and blossoms. Every wound then has a dormant bud or a living side shoot. One that would have had neither gains a weak bud, and no other branch changes.
- `limb` returns exactly what `cut` would take. `tie` gives all of that the same swing, and changes no other wood.
- A leader whose stem is counted as lowered by 30° grows at most half a full shoot in the next season, which then clears the count. Cuts, thinning and notches leave the count alone. The step that slows it halves the share that it could have used, passes the rest to the bud beside it, and changes no other share.
- `cut`, `tie` and `limb` are refused just for the reasons under Calls, and then change nothing.

**Notches**
- `notch` changes nothing but that branch's mark, so it's neither a wound nor a loss, and a second changes nothing. It's refused just for its six reasons, in the order under Calls, each with its own `Refusal`, and then changes nothing.
- A notch is always on a living dormant bud, and stays until that bud grows, dies or is removed. No other call adds one.
- A notch that's accepted grows a full shoot in the next season, whatever else you do that winter, unless you cut it away or the growth runs short. It grows a shorter one only if nothing is left, and stays dormant only if what's left doesn't pass the threshold. The same goes for a bud that has had to wait, in each season that it doesn't die.
- The step that gives notched buds their growth changes no other shoot's length.
- That step serves the lowest ids first. But growth that's too little to wake one notched bud may go to a later one that woke by itself.

**Blossom and fruit**
- `light` has just the living branches, and gives each the light that decides whether its tip dies, rounded down.
- After a season, a branch has a blossom just if the form has a habit, the branch is living, its age, light and slope suit the habit, and it was neither bare nor in fruit. `blossomed` lists exactly those.
- Every blossom ends in just one way. A cut takes those on the wood that it removes, thinning takes those that you chose, and a tie takes none. The next season makes each of the rest one fruit or drops it. No fruit comes from anything else, or is on wood that was shed.
- The crop is the total of the fruits' sizes. Its allowance is half of the growth that didn't become wood, times the season's `sunlight`. The fruits share that equally, up to the full size, and none is under a quarter of the full size.
- A blossom drops only if the allowance can't give one more fruit that quarter. The worst lit drop first, and among equals, the highest ids.
- Thinning changes nothing but those blossoms, and `thin_where` returns exactly those. `thin` is refused just for its three reasons, each with its own `Refusal`, and then changes nothing.
- Every blossom is off the wood before a season's shoots are planned.

**Regrowth**
- A tree's loss is the length that you've cut from it, in any number of calls and seasons, less the wood that it has grown since. It's regrowing while the loss is over a tenth of its living wood and the loss together, and it has more growth available than the threshold.
- A regrowing tree grows new wood in any season that it starts with a dormant bud that's within reach and isn't dying of age. It doesn't shed or kill the last such bud.
- Its dormant buds then grow at least an eighth of the part of the loss that's over the tenth. They grow less only if every such bud woke or was shed, or if what's left can't wake another once a quarter of what was available is held back.

**Panics**
- `plant`, `branches`, `branch`, `limb`, `cut`, `cut_where`, `notch`, `thin` and `thin_where` never panic, unless your own function does. Running out of memory isn't covered.
- In `grow`, `light` and `tie`, every index and every whole number is in range. They can panic only at the checks below.

### Checked at run time
- `grow` panics if a tree is too large for an Int's arithmetic: about ten million kilometres of wood, counting what was removed, a branch 3 km thick, or 2^56 seasons.
- Three checks on floats would panic: that a position is near enough to the origin for the shade grid, that a fork's part of the sap is from 0 to 1, and that a direction can be normalized. `light` has only the first, and `tie` only the last.

### Only tested
- **Measurements.** Some proved rules go by a branch's light, its slope, or its `distance`, which decides whether a bud is within reach. Measuring those three is only tested.
- **Growth.** The tests cover how much is gathered within the proved limit, and that a cut shoot gathers any light. They also cover how large each share is, that an uncut tree grows at all, how much wood thickens, and how a shoot is divided into branches and buds.
- **Cuts and regrowth.** They cover which way a wound's new bud faces, where regrowth comes, and that it stops.
- **Ties.** They cover finding a tie's leader and counting its degrees, and that the swing keeps the limb's shape and points it your way.
- **Refusals.** They cover which `Refusal` you get from `cut`, `tie` and `limb`, which directions count as zero or not finite, and which ties would put wood underground.
- **Notching and thinning.** They cover that a whole season grows the same shoots however you thinned just before it, and the same lengths from every bud that you didn't notch. Only one step of each is proved.
- **Geometry.** They cover the rest of it, including that a branch's ends stay `length` apart and above the ground. They also try the three checks on floats, with extreme forms, arbitrary directions and thousands of ties.
- **Repeatability.** They cover that the same inputs give the same tree. The compiler also checks that no call uses a clock or outside randomness.
