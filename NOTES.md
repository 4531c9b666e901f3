# Notes

## Open questions
SPEC.md is a brief, so these were decided here.
- **What is a unit of growth?** A millimetre of new shoot. "Handed to buds" is what they turn into wood. A share that a bud can't use counts as stored, and is available again next season.
- **Does a share that equals the threshold pass it?** No. It has to be greater.
- **What is a branch?** One straight piece of wood, from one bud to the next. A limb is a branch and all that grows from it, and a cut takes a whole limb.
- **May a new shoot grow where one was cut off?** Yes, from a new bud at the wound. It's a new branch with a new id, and the removed one stays removed.
- **How are random numbers supplied?** As one seed with each season.

## Rules that must always hold
1. No growth is lost or invented. What's handed to buds plus what's stored equals the whole units available that season, and the new wood is exactly as long as what was handed out.
2. Wood that I haven't cut, and that the tree hasn't shed, never gets thinner or shorter.
3. A dormant bud wakes only when its share passes the threshold.
4. A branch that was cut or shed never comes back, and nothing ever grows from it.
5. No branch floats: each living one grows from a living one.
6. A cut or a tie removes or moves only the limb that I chose, and one that's refused changes nothing.
7. The same form, seasons, seeds, cuts and ties always give the same tree.

## Other rules
- Leaves grow on wood for its first two seasons, and at every living tip. `sunlight` changes what they gather, but not which tips count as shaded.
- What the leaves gather is rounded down to whole units, and the fraction isn't carried over. A store that's already above the season's `sap` is kept, and nothing is added to it.
- A quarter of what's available is held back each season, before the rest is shared out. A tree in leaf holds back more if its buds draw too weakly to take it, so an old tree keeps its dormant buds.
- A tip rests if its share is under half a `bud_spacing`, and draws less for each season that it has rested.
- A bud at the end of the form's `reach` doesn't grow or wake, whatever its share.
- Each branch has one side bud, which grows at most once. Cutting a side shoot off at its base makes a new weak one there, a `bud_turn` further round. A shed shoot leaves none.
- The side buds on the lowest third of a shoot, on the seedling and on leafless wood are weak, and mostly sleep until a cut wakes them. Shade never kills a dormant bud.
- A limb with no leaves is shed in its fourth bare season running. That includes the trunk.
- Cutting branch 0 fells the tree for good. A dead tree still accepts seasons, and grows nothing.
- A tie sets the wood at once, and doesn't hold the shoots that grow afterward. There's no untying, only another tie.
- A shoot that's heading for the ground runs level above it. Branches can pass through each other, and one tree doesn't shade another.
- Ages count seasons, so new wood has age 0. Wood thickens by the leaves that it carries, so bare wood doesn't.
