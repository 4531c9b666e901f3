# Reviews

## 2027-01-09, after notching (7f93f45)
**No bug found.** I read all the code, and tried it from a program that adds the package as the README says:
- 6,000 random histories of 40 seasons, on forms at the ends of their ranges, with cuts, ties, notches, thinning and dark or dry seasons. Nothing panicked, no wood went underground or changed length, and ties pointed as asked. Next to an unnotched or unthinned copy, every other bud grew the same length.
- About 3,300 single notches on default trees of 4 to 40 seasons, and every bud notched at once. Each single one grew its full shoot, except as in 2 and 3 below.
- The figures in NOTES.md: 8,000 pollards, with and without fruit, 600 old trees given up to three hard cuts, and 1,500 left to come to rest. All held.
- 3,000 cuts through a leader, each of which woke the bud below unless its wood was shed. The same cuts made one by one and all at once, which gave the same tree. Ids out of range, and ties of a half turn.
- A tree of 700,000 branches, 1,000 seasons of pollarding, the README's example and the demo.

The README warns that a starved tree may stay stunted. No default tree did, after up to 150 seasons without sun.

### For the owner to decide
README.md or NOTES.md allows each of these, but they could hurt a user. Forms and seasons are the defaults, with seed 7, unless a case says otherwise.

1. **A notched bud can be left waiting while the store could pay for it.** With `wake_threshold: 2000`, after 4 seasons, notch branches 1, 2, 3 and 4. Three grow 600 mm each, and branch 4 waits another season, though this one stores 5,608. That's nine full shoots, and well over the threshold. Each woken bud holds 2,001 units that no other may use, and all but 600 of them are then stored. The ticket says that the growth comes from what would have been stored. It matters less with the default form: notch every bud after 10 seasons, and 3,936 is stored while 3,111 buds wait. Should what a bud doesn't use go to the next notch?
2. **A notch is accepted on a bud that can never wake.** After 40 seasons, notch branch 3518, which ends at the full `reach`. Ten seasons later nothing has grown, and it still shows `is_notched`. That's so for 1,727 of that tree's 5,643 dormant buds, and neither the call nor a report says why. Should `notch` refuse them?
3. **A notch is accepted on a bud that dies before it can shoot.** After 12 seasons, notch branch 8, which is low and bare. The next season sheds it. After 14 seasons that goes for 736 of 5,482 dormant buds, and bare wood is where a gardener would notch. Likewise with `bud_life: 3`, after 6 seasons, branch 11's notched bud dies of age. This is the second open question in NOTES.md.
4. **Some allowed forms never grow at all.** After 40 seasons, `Form { bud_spacing: 3000 }` is still a seedling, with 300,000 in store. So are `Form { bud_spacing: 300, longest_shoot: 30, wake_threshold: 20 }` and `Form { longest_shoot: 10, wake_threshold: 0 }`, with 39,960 and 13,320. In each, the longest shoot is far shorter than a bud spacing. A game with sliders could get there, and nothing warns it. Should such a form grow, be refused, or be mentioned in the README?
5. **Each `cut` and `tie` takes time by the whole tree, however small the limb.** With `reach: 30000`, the default fruiting habit and 10 million of sap, after 62 seasons, cutting 500 tips one by one took 7.3 s, and tying them 3.4 s. At that rate, all 68,000 tips would take 17 and 8 minutes. `cut_where` tops that tree in 50 ms, but there's no such call for ties. Is one wanted?
