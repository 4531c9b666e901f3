# Reviews

## 2027-01-09, after notching (7f93f45)
**No bug found.** I read all the code, and tried it from a program that adds the package as the README says:
- 6,000 random histories of 40 seasons, on forms at the ends of their ranges, with cuts, ties, notches, thinning and dark or dry seasons. Nothing panicked, no wood went underground or changed length, and ties pointed as asked. Next to an unnotched or unthinned copy, every other bud grew the same length.
- About 3,300 single notches on default trees of 4 to 40 seasons, and every bud notched at once. Each single one grew its full shoot, except as in 2 and 3 below.
- The figures in NOTES.md: 8,000 pollards, with and without fruit, 600 old trees given up to three hard cuts, and 1,500 left to come to rest. All held.
- 3,000 cuts through a leader, each of which woke the bud below unless its wood was shed. The same cuts made one by one and all at once, which gave the same tree. Ids out of range, and ties of a half turn.
- A tree of 700,000 branches, 1,000 seasons of pollarding, the README's example and the demo.

The README warns that a starved tree may stay stunted. No default tree did, after up to 150 seasons without sun.

### For the owner to decide
README.md or NOTES.md allows each of these, but they could hurt a user. Forms and seasons are the defaults, with seed 7, unless a case says otherwise.

1. **A notched bud can be left waiting while the store could pay for it.** With `wake_threshold: 2000`, after 4 seasons, notch branches 1, 2, 3 and 4. Three grow 600 mm each, and branch 4 waits another season, though this one stores 5,608. That's nine full shoots, and well over the threshold. Each woken bud holds 2,001 units that no other may use, and all but 600 of them are then stored. The ticket says that the growth comes from what would have been stored. It matters less with the default form: notch every bud after 10 seasons, and 3,936 is stored while 3,111 buds wait. Should what a bud doesn't use go to the next notch?
2. **A notch is accepted on a bud that can never wake.** After 40 seasons, notch branch 3518, which ends at the full `reach`. Ten seasons later nothing has grown, and it still shows `is_notched`. That's so for 1,727 of that tree's 5,643 dormant buds, and neither the call nor a report says why. Should `notch` refuse them?
3. **A notch is accepted on a bud that dies before it can shoot.** After 12 seasons, notch branch 8, which is low and bare. The next season sheds it. After 14 seasons that goes for 736 of 5,482 dormant buds, and bare wood is where a gardener would notch. Likewise with `bud_life: 3`, after 6 seasons, branch 11's notched bud dies of age. This is the second open question in NOTES.md.
4. **Some allowed forms never grow at all.** After 40 seasons, `Form { bud_spacing: 3000 }` is still a seedling, with 300,000 in store. So are `Form { bud_spacing: 300, longest_shoot: 30, wake_threshold: 20 }` and `Form { longest_shoot: 10, wake_threshold: 0 }`, with 39,960 and 13,320. In each, the longest shoot is far shorter than a bud spacing. A game with sliders could get there, and nothing warns it. Should such a form grow, be refused, or be mentioned in the README?
5. **Each `cut` and `tie` takes time by the whole tree, however small the limb.** With `reach: 30000`, the default fruiting habit and 10 million of sap, after 62 seasons, cutting 500 tips one by one took 7.3 s, and tying them 3.4 s. At that rate, all 68,000 tips would take 17 and 8 minutes. `cut_where` tops that tree in 50 ms, but there's no such call for ties. Is one wanted?

## 2027-01-09, a second look (08673eb)
**One bug found.** I read all the code again, and tried what the review above didn't, from a program that adds the package:
- The README's answers that are only tested, next to an untouched copy: ties on the leader, leaders and side shoots cut on six forms, thinning, and renewing an old tree's fruit. Thinning and renewal held.
- About 60 forms, most with one setting changed, for 280 seasons, and trees kept at low or high `sap` or `sunlight`. Nothing panicked.
- 300 unnotched histories with cuts, ties and fruit, against the package from before notching (15e9aec). They grew the same trees, and a default tree grew as fast.
- Every bud notched and half the blossoms thinned, one by one, on 700,000 branches. Each took under 20 ms in all.
- A development build against an optimized one, which agreed on four pruned trees. `stet release`, which passes. Each setting's `of`, and calls on a felled tree.

Forms and seasons below are the defaults, with seed 7, unless a case says otherwise.

### Bugs
1. **A leader that's tied flat often doesn't slow down, and its side shoots fall further behind.**
   - Input: after 5 seasons, tie branch 60, which is the top 1,200 mm of the trunk, along (1, 0, 0). Grow it next to an untied copy.
   - Right answer: the leader, from branch 177's tip, grows less than the copy's, and the side shoots on that limb gain on it. The README says "Tie a leader flat, and it slows down while its side shoots catch up", with no exception, and it's the one lesson that it gives for a tie alone.
   - What it did: the leader grew the same, though its `share` fell from 1,380 to 618, and the side shoots grew less.

     | | Untied | Tied |
     |-|-|-|
     | The leader, next season | 600 mm | 600 mm |
     | The limb's other shoots, next season | 24, of 11,099 mm | 21, of 9,335 mm |
     | The leader, over three seasons | 1,800 mm | 1,800 mm |
     | The limb's side wood, after three | 127,107 mm | 84,515 mm |

   - How often: I made that tie on each trunk branch that allows it, on trees of 4 to 6 seasons from seeds 1 to 50. In the season after 1,664 of those 2,759 ties the leader was no slower, and in 1,036 of them its side shoots also grew less. Only 133 gave both a slower leader and more side growth. On trees of 2 seasons, the leader nearly always slowed.

### For the owner to decide
These carry on from the five above, which are still open.

6. **Less sap or sun can make more wood.** After 40 seasons, a tree has 8,560 branches. With `sap: 150_000` it has 10,260 at the same height, and 34 of 40 seeds go that way. With `sunlight: 50` it has 12,172. The README's "Less sap makes a sparser tree" holds for young trees, and for this one's leafy branches (1,696 against 1,933), but not for its wood. Half the sun gives more leaves too (2,651). Should a poorer site end with the denser tree?
7. **`bud_turn: 180.0` makes a flat fan only with next to no `wobble`.** After 12 seasons it's 6.4 m wide and 4.9 m deep, where a default tree is 5.8 m both ways. It's 3.3 m deep at `wobble: 10`, 0.5 m at 1, and flat at 0. Should the README say so, or should a fan keep to its plane?
8. **Regrowth can come at a wound that's decades old.** After 40 seasons, cut branch 6503, and grow 30 more, in which nothing grows. Then cut every side shoot that starts above 4 m. Three of the eleven buds that wake are at 1.5 m, by the old wound. NOTES.md puts thick wounds first, and doesn't mention their age. Should an old wound still count?
9. **A leader that's cut in the shade may wake nothing for years.** After 8 seasons, cut branch 2500. The bud below has 23% light, and wakes only in the third season, though over 100,000 is in store. At 8 or 9 seasons, about a fifth of the cuts through a shoot woke none of the four buds below in the next. Cuts through the trunk always woke one. Should "the buds just below it wake" mention shade?
10. **Dim seasons do stunt a default tree, though dark ones don't.** After 30 seasons at `sunlight: 20` and 60 in full sun, it has 683 branches and a full store. The README warns of this, but not that topping cures it: cut at 1.5 m, it has 11,797 within 20 seasons.
11. **Some forms take centuries to come to rest.** With `dominance: 90`, the last shoot in 1,500 seasons came in season 1,036. With `wake_threshold: 10`, it was still growing at 1,500. The README's "it comes to rest" names no form. Should it?
12. **A game can't save a tree.** A record that holds a `Tree` can't be `Json`, and no call rebuilds one from its branches. The only way is to keep the form and every call, and replay them, which gives a different tree if a later version grows differently. Is saving wanted?
