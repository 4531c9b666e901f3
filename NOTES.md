# Notes

## Open questions
- Should a leader that a tie has slowed grow on less than a tip's least share? For now it rests, as any tip does. That stops a weak leader, and every tied one in a form whose `longest_shoot` is under its `bud_spacing`.

## Rules that must always hold
1. No growth is lost or invented. What's handed out plus what's stored equals the whole units available that season, and what's handed out is exactly the new wood's length plus the crop.
2. Wood that I haven't cut, and that the tree hasn't shed, never gets thinner or shorter.
3. A dormant bud wakes only when its share passes the threshold.
4. A branch that was cut or shed never comes back, and nothing ever grows from it.
5. No branch floats: each living one grows from a living one.
6. A cut or a tie removes or moves only the limb that I chose, and thinning takes only the blossoms that I chose. Until the next season, a notch changes nothing but its own mark. Any of these that's refused changes nothing.
7. The same form, seasons, seeds, cuts, ties, thinning and notches always give the same tree.
8. A tree that I cut hard grows back, if I leave it a bud and growth to spend. That's a dormant bud within reach that isn't dying of age, and more growth available than the threshold. Regrowth is paid for from what's available, and rule 3 holds for it too.
9. Wood that carried a new shoot last season isn't shed in this one, whatever I've cut.
10. No growth is invented for a cut shoot. It feeds the tree once at most, and only in a season with sunlight.
11. Every wound on a living tree has a dormant bud or a living side shoot when I've made the cut.
12. Every blossom ends in just one way: cut, thinned, dropped or one fruit. No fruit comes from anything else.
13. A season's shoots are the same, however many blossoms I thinned just before it.
14. In the season after I notch, every bud that I didn't notch grows the same length as it would have.
15. A tree that I never notch pays nothing for notching, in how it grows or in how fast.
16. A tie loses and invents no growth. A shoot is as long as its share, unless `longest_shoot` or `reach` stops it, so a tie slows a leader by cutting its share.
17. A tie that leaves a limb as steep as it was, or steeper, slows nothing.
18. A notch that's accepted grows a full shoot next season, unless I cut it away or the growth runs short. A notch saves no bud from age or from being shed.

## Other rules
- A unit of growth is a millimetre of new shoot. "Handed out" is what the buds turn into wood, plus the crop. A share that a bud can't use counts as stored, and is available again next season.
- A share passes the threshold only if it's greater.
- A branch is one straight piece of wood, from one bud to the next. A limb is a branch and all that grows from it, and a cut takes a whole limb.
- A new shoot may grow where one was cut off, from a new bud at the wound. It's a new branch with a new id, and the removed one stays removed.
- Random numbers are supplied as one seed with each season.
- Leaves grow on wood for its first two seasons, and at every living tip. `sunlight` changes what they gather, but not which tips count as shaded.
- A shoot that's cut in its first winter, at age 0, counts as in leaf for the next season, and casts no shade on what's left. It gathers by the light that it had before any of that winter's cuts and ties, under the new season's `sunlight` and `sap`. The wood that carried it isn't bare in that season, and thickens for it. Older wood gathers nothing once it's cut, and nor does a felled tree.
- What the leaves gather is rounded down to whole units, and the fraction isn't carried over. A store that's already above the season's `sap` is kept, and nothing is added to it.
- A quarter of what's available is held back each season, before the rest is shared out. A tree in leaf holds back more if its buds draw too weakly to take it, so an old tree keeps its dormant buds. Regrowth may spend that extra, and takes from the quarter only if the rest is too little to wake one bud. Notched buds may spend both.
- A tree counts the length that's cut from it, over any number of cuts and seasons, and all new wood makes that loss up, but fruit doesn't. Shed wood, thinned blossoms and notches don't count as lost.
- While the loss is over a tenth of the living wood and the loss together, dormant buds grow at least an eighth of the excess each season, as far as buds and growth allow. In such a season no bud is given more than it needs for its shoot, and the report shows those smaller shares. If too few wake by themselves, those nearest the wounds are given full shares, whatever their light or the leader's dominance. A thick wound goes before a thin one. That can use up the buds low on a trunk. A smaller loss may get no answer at all.
- If new shoots are cut from a tree that's still regrowing, its dormant buds grow that length again when it's more than the eighth, up to two thirds of what the tree grew in its first season of regrowth.
- A default tree of 20 seasons or more, in default seasons, that loses a fifth or more of its wood by length wakes dormant buds in the next season, and grows at least a tenth of that length within ten, if it's left a bud. It then comes to rest again.
- A default tree of 5 seasons or more that's topped between 300 mm and 2 m, and cut back to that head every winter or every second, keeps its strength. In 30 default seasons, it grows at least half as much between any cut and the next as it did after the topping.
- A tip rests if its share is under both half a `bud_spacing` and the `longest_shoot`, and draws less for each season that it has rested.
- However long a seedling has waited for its first shoot, it starts as soon as a new one with the same growth available would. Its wood ages while it waits, but its tip doesn't weaken, and its dormant bud outlives `bud_life`. If `least_light` kills its tip, it still loses its leaves and is shed in time.
- A bud at the end of the form's `reach` doesn't grow or wake, whatever its share.
- Each branch has one side bud, which grows at most once. The wound of a cut is the living branch that the removed wood grew from. If it would have neither a dormant bud nor a living side shoot, it gains a new weak bud, a `bud_turn` further round. `reach` and `bud_life` limit that bud as they do any other, by its branch's distance and age. A shed shoot leaves none.
- The side buds on the lowest third of a shoot, on the seedling and on leafless wood are weak, and mostly sleep until a cut wakes them. Shade never kills a dormant bud.
- A limb with no leaves is shed in its fourth bare season running. That includes the trunk. But a tree that's about to regrow from a cut sheds nothing in a season when that would take its last dormant buds.
- Cutting branch 0 fells the tree for good. A dead tree still accepts seasons, and grows nothing.
- A tie sets the wood at once, and doesn't hold the shoots that grow afterward. There's no untying, only another tie. Wood may be tied down onto the ground, but not under it.
- A tie's degrees count only for the stem of the branch that I tied, and not for the side limbs that swing with it. They go with the leader if it's cut. A slowed leader's half is rounded down, and what's passed to a bud that's gone or doesn't wake is stored.
- A shoot that's heading for the ground runs level above it. Branches can pass through each other, and one tree doesn't shade another.
- Ages count seasons, so new wood has age 0. Wood thickens by the leaves that it carries, so bare wood doesn't.
- A notch lasts until its bud grows, dies or is removed, so a removed branch shows none, and a wound's new bud has none. A tie leaves it, and so does a cut further out. A notched bud that's refused a second notch keeps its mark. A notch takes no longer on a large tree than on a small one.
- Each season, after the usual shoots and any regrowth and before the crop, notched buds are topped up to a full shoot from what would have been stored, lowest ids first. A full shoot is `longest_shoot`, or as much as `reach` allows. On a short store a bud gets what's left, and growth that's too little to wake it can still lengthen a later notched bud that woke by itself. One that wakes only for its notch is listed after the other shoots.
- Rule 3 holds for a notched bud. If its full shoot is no longer than the threshold, it needs a share of one more than the threshold, and what it can't use is stored. No unit is in two buds' shares, so notched buds can't draw on the least share that any very short shoot needed in order to grow.
- In a season with a notched bud that doesn't die, no bud is given more than it needs for its shoot, and the report shows those smaller shares.
- Only a form with a fruiting habit blossoms. At the very end of a season, a living branch sets one blossom just if its age and light suit the habit, its slope to the nearest degree is no more than the steepest, and it was neither bare nor in fruit that season. A blossom uses up no bud.
- New wood wasn't bare in the season when it grew, so it can blossom if the youngest age is 0. A habit whose youngest age is over its oldest never blossoms.
- A cut takes the blossoms on the wood that it removes, so a removed branch shows none. A tie neither adds nor removes any. A blossom fruits or drops whatever has since become of its branch's age, slope or leaves.
- The shoots come first. The crop's allowance is half of all that would then be stored, counting what was held back, times the season's sunlight, rounded down once.
- As many blossoms fruit as the allowance can give a quarter of the full size, rounded up. The best lit stay, by the whole percent that I could ask for just before the season, and then the lowest ids. They share the allowance equally, rounded down, up to the full size, and the rest stays in store.
- Fruit is picked as the season ends, and doesn't shade or bend anything.
- A tree has a largest size, which the README gives, and `grow` panics past it. It comes from the range of an Int, and no real plant comes near it.
