# Reviews

## 2027-01-09, of 0998b91

One small bug, in what's drawn. I found no wrong count or verdict, no lost data and no panic.

### What I tried

- **The built page, in Chromium:** the ticket's cases 2 and 3, good and damaged links, the keys (also inside a dialog), a knob dragged past both ends, calling off and resending a delayed moon, and seven window sizes.
- **Saved work:** two tabs finishing together, deleting and undoing, flying a deleted portrait again, "Use this launch" after a reload, damaged local storage, a full disk (the page says so), and 1,000 two-moon portraits (the album opens in under 2 s).
- **The rules, built as a native program:** 1,040 first launches, each at all 25 delays, and 500 pairs with random delays. No moonlet in their portraits was hidden or cut off. The ones that I also flew in the page gave the same counts there.
- **README.md's gaps:** no pair waited more than an hour for its start to clear. The fastest meeting in a second week's first 30 hours was 18.4 km/s, under the 23 at which a head-on blow could be missed.

### Bugs

1. **A moonlet can go unmarked while the second moon is aimed.**
   - Input: open `?order=free_play&launch=bonbon_81_75_11`, fly the week, add a second moon, and set Delay to 3 hours.
   - Right answer: four moonlets marked, 114, 34, 27 and 17. README.md and the ticket say that the sky at the chosen hour is shown with its moonlets marked. The line of counts says "192 in moonlets", and the tally lists those four as soon as the moon is sent.
   - What it did: it marked only 114, 27 and 17, which add up to 158. The second largest has no circle or number, though it has both at 2 hours and at 4. One is unmarked at 5 and 7 hours too, and after `bonbon_91_73_11` at 19 and 20. It's rare: 3 of the 1,040 first launches had such an hour.

### For the owner to decide

- **Should a moonlet that's being torn into a stream still count as one?** After `pearl_90_70_1` and then `apricot_83_75_-14_23h`, the portrait says "five moonlets", and one of them, of 126 rocks, is a thin line about 70,000 km long. That follows README.md's rule, since its rocks are still one chain. It was 1 of the 500 pairs.
- **Should the album say so when the browser won't let it be read?** With two portraits saved, I made the browser refuse to open its storage. The album said "No portraits yet", and there was no warning until the next save failed. I saw this only by forcing the refusal.
