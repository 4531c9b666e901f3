# Notes

## Open questions
SPEC.md is a brief, so these were decided here.
- **What is a unit of growth?** A millimetre of new shoot. "Handed to buds" is what they turn into wood. A share that a bud can't use counts as stored, and is available again next season.
- **Does a share that equals the threshold pass it?** No. It has to be greater.
- **What is a branch?** One straight piece of wood, from one bud to the next. A limb is a branch and all that grows from it, and a cut takes a whole limb.
- **How are random numbers supplied?** As one seed with each season.

## Rules that must always hold
1. No growth is lost or invented. What's handed to buds plus what's stored equals the whole units available that season, and the new wood is exactly as long as what was handed out.
2. Wood that I haven't cut, and that the tree hasn't shed, never gets thinner or shorter.
3. A dormant bud wakes only when its share passes the threshold.
4. A branch that was cut or shed never comes back, and nothing ever grows from it.
5. No branch floats: each living one grows from a living one.
6. A cut or a tie touches only the limb that I chose, and one that's refused changes nothing.
7. The same form, seasons, seeds, cuts and ties always give the same tree.
