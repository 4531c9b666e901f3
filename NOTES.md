# Notes

## Open questions
There are none.

## Rules that must always hold
1. No growth is lost or invented, whatever I cut or tie. What's handed out plus what's stored equals the whole units available that season, and what's handed out is exactly the new wood's length plus the crop. A shoot is as long as its share, unless `longest_shoot` or `reach` stops it. A cut shoot feeds the tree once at most, and only in a season with sunlight.
2. Wood that I haven't cut, and that the tree hasn't shed, never gets thinner or shorter.
3. A dormant bud wakes only when its share is greater than the threshold, even if it's notched or the tree is regrowing.
4. A branch that was cut or shed never comes back, and nothing ever grows from it. So no branch floats: each living one grows from a living one.
5. A cut or a tie removes or moves only the limb that I chose, and thinning takes only the blossoms that I chose. Until the next season, a notch changes nothing but its own mark. Any of these that's refused changes nothing.
6. The same form, seasons, seeds, cuts, ties, thinning and notches always give the same tree.
7. Every wound on a living tree has a dormant bud or a living side shoot when I've made the cut.
8. A tree that I cut hard grows back from what's available, if I leave it a bud and growth to spend. That's a dormant bud within reach that isn't dying of age, and more growth available than the threshold.
9. Wood that carried a new shoot last season isn't shed in this one, whatever I've cut.
10. Every blossom ends in just one way: cut, thinned, dropped or one fruit. No fruit comes from anything else.
11. In the season after I thin or notch, every bud that I didn't notch grows the same length as it would have. Thinning changes nothing at all about that season's shoots.
12. A notch that's accepted grows a full shoot next season, unless I cut it away or the growth runs short. A notch saves no bud from age or from being shed.
13. A tie that leaves a limb as steep as it was, or steeper, slows nothing.

## Other rules
These are the ones that neither SPEC.md nor README.md gives.

### Leaves and the store
- Leaves grow on wood for its first two seasons, and at every living tip. `sunlight` changes what they gather, but not which tips count as shaded.
- What the leaves gather is rounded down to whole units, and the fraction isn't carried over. A store that's already above the season's `sap` is kept, and nothing is added to it.
- A shoot that's cut in its first winter gathers by the light that it had before any of that winter's cuts and ties, under the new season's `sunlight` and `sap`. It casts no shade on what's left, and the wood that carried it thickens for it. Older wood gathers nothing once it's cut.
- A quarter of what's available is held back each season, before the rest is shared out. A tree in leaf holds back more if its buds draw too weakly to take it, so an old tree keeps its dormant buds. Regrowth may spend that extra, and takes from the quarter only if the rest is too little to wake one bud. Notched buds may spend both.
- Any of a share that its bud can't use is stored, and is available again next season.
- In a season when the tree is regrowing, or has a notched bud that doesn't die, no bud is given more than it needs for its shoot, and the report shows those smaller shares.

### Buds and wood
- Each branch has one side bud, which grows at most once. Those on the lowest third of a shoot, on the seedling and on leafless wood are weak, and mostly sleep until a cut wakes them.
- A tip draws less for each season that it has rested. A seedling's tip doesn't, though its wood ages while it waits. If `least_light` kills that tip, the seedling still loses its leaves and is shed in time.
- A bud at the end of the form's `reach` doesn't grow or wake, whatever its share.
- A shoot that's heading for the ground runs level above it. Branches can pass through each other, and one tree doesn't shade another.
- Ages count seasons, so new wood has age 0. Wood thickens by the leaves that it carries, so bare wood doesn't.
- A bare trunk is shed as any limb is, and cutting branch 0 fells the tree for good. A dead tree still accepts seasons, and grows nothing.

### Cuts and regrowth
- The wound of a cut is the living branch that the removed wood grew from. Its new bud is a `bud_turn` further round, and a shoot from that is a new branch with a new id. A shed shoot leaves no new bud.
- Fruit doesn't make up a loss. Shed wood, thinned blossoms and notches don't count as lost.
- If too few dormant buds wake by themselves on a regrowing tree, those nearest the wounds are given full shares, whatever their light or the leader's dominance. A thick wound goes before a thin one. That can use up the buds low on a trunk.
- If new shoots are cut from a tree that's still regrowing, its dormant buds grow that length again when it's more than the usual eighth, up to two thirds of what the tree grew in its first season of regrowth.
- A default tree of 20 seasons or more, in default seasons, that loses a fifth or more of its wood by length wakes dormant buds in the next season, and grows at least a tenth of that length within ten, if it's left a bud. It then comes to rest again.
- A default tree of 5 seasons or more that's topped between 300 mm and 2 m, and cut back to that head every winter or every second, keeps its strength. In 30 default seasons, it grows at least half as much between any cut and the next as it did after the topping.

### Ties
- A tie sets the wood at once, and doesn't hold the shoots that grow afterward. There's no untying, only another tie. Wood may be tied down onto the ground.
- A tie's degrees don't count for the side limbs that swing with the stem, and they go with the leader if it's cut. A slowed leader's half is rounded down, and what's passed to a bud that's gone or doesn't wake is stored.

### Notches
- A tie leaves a notch, and so does a cut further out. A removed branch shows none, and a wound's new bud has none. A notched bud that's refused a second notch keeps its mark. A notch takes no longer on a large tree than on a small one.
- Notched buds are served after the usual shoots and any regrowth. One that wakes only for its notch is listed after the other shoots.
- If a notched bud's full shoot is no longer than the threshold, it still needs a share of one more than the threshold. No unit is in two buds' shares, so notched buds can't draw on the least share that any very short shoot needed in order to grow.

### Blossom and fruit
- A blossom uses up no bud. New wood wasn't bare in the season when it grew, so it can blossom if the youngest age is 0. A habit whose youngest age is over its oldest never blossoms.
- A removed branch shows no blossom, and a tie adds none. A blossom fruits or drops whatever has since become of its branch's age, slope or leaves.
- The crop's allowance counts what was held back, and is rounded down once. A fruit's least size, a quarter of the full one, is rounded up. Each fruit's share is rounded down, and the rest stays in store.
- Blossoms are ranked by the whole percent of light that I could ask for just before the season.
- Fruit is picked as the season ends, and doesn't shade or bend anything.
