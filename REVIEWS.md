# Reviews

## 2027-01-09, of 6d0c513

A second look at the same code, where the review below didn't go. Two more bugs: one in the rules, which can decide an order, and a small one in the layout. I found no lost data and no panic.

### What I tried

- **The rules, built as a native program, at their corners:** about 2,800 first launches, most of them wide and fast, and about 1,100 pairs that were both low and slow or both wide and slow. No dense ring was counted as a moonlet. At delays of 0 to 24 hours, the start was never blocked for more than 5 hours running. Then 1,000 launches from the whole range, watching moonlets at the escape line.
- **The built page, in Chromium:** served from a subfolder with a space in its name, and over plain HTTP; a link with tracking fields and a fragment; a real download and the real clipboard; The Marble by touch, with a pinch; eleven phone and tablet sizes; Shift+Tab on a scrolled phone; Ctrl with the page's keys; and reduced motion. One flight was frozen, left and come back to, and finished behind the album on a CPU slowed six times. It gave the same counts, and was saved.
- **Not tried:** another browser, or a real phone.

### Bugs

1. **A whole moon is cut apart at the escape line, where no force is breaking it.**
   - Input: open `?order=free_play&launch=apricot_100_111_0`, send the moon, and zoom out to watch day 2.
   - Right answer: the moon stays in one piece, as a moonlet of 360 or as 360 escaped. SPEC.md says "Breakup comes only from the simulated forces", and README.md says that "only those forces break a moon". It's still whole long after its pass, and in a scratch copy with the line moved far out, it ends the week as one moonlet of 360.
   - What it did: from hour 30 to hour 38, the moon's far side vanished, down into its iron core, and the rest came back. It ended with no ring, a moonlet of 172 and 188 escaped. Each rock follows README.md's rule for escaping, so it's that rule and the spec's that disagree.
   - It can decide an order. In `?order=ice_and_ink&launch=lychee_45_126_1`, the pass leaves a moonlet of 236 that's 38% iron. The line cuts it to 108, it ends as 88 that are 50% iron, and the order is filled. With the line moved out, it ends as 245 that are 36% iron.
   - It isn't rare. In 40 of the 1,000 launches, a moonlet lost 10 or more rocks over the line while 10 or more others ended in a moonlet, and in 13 of those it had been the whole moon. At a pass of 100,000 km with no spin, it happens to all five moons at every speed from 11.0 to 11.3 km/s.
2. **A filled two-moon order's buttons still wrap on a small phone that's on its side.**
   - Input: fill The Marble with `?order=marble&launch=pearl_94_70_-13&second=lychee_73_78_13_3h`, on a touch screen of 667 by 375.
   - Right answer: one line for each label. The ticket asks for that "on a phone".
   - What it did: "Start over", "Aim again" and "Next order" each took two lines. They do at 640 by 360 and 568 by 320 too. They fit at 740 by 360 and wider, and on every upright phone that I tried, so the ticket's case 3 holds.

### For the owner to decide

- **May old links change, to mend bug 1?** The last ticket says that with no delay, every flight ends just as it does today. Any cure changes how these flights end, so their links would no longer match the portraits that are saved. The other choice is to accept the cut, and say so in SPEC.md and README.md.
- **With reduced motion, should the finished sky show every moonlet?** It stands still, so one that ends behind the planet stays there. After `gobstopper_24_78_-4`, the caption says "three moonlets" over a sky that shows two. The portrait shows all three. About 1 in 1,000 of the skies that I tried ended like that.

## 2027-01-09, of 0998b91

One small bug, in what's drawn. I found no wrong count or verdict, no lost data and no panic.

### What I tried

- **The built page, in Chromium:** the ticket's cases 2 and 3, good and damaged links, the keys (also inside a dialog), a knob dragged past both ends, calling off and resending a delayed moon, and seven window sizes.
- **Saved work:** two tabs finishing together, deleting and undoing, flying a deleted portrait again, "Use this launch" after a reload, damaged local storage, a full disk (the page says so), and 1,000 two-moon portraits (the album opens in under 2 s).
- **The rules, built as a native program:** 1,040 first launches, each at all 25 delays, and 500 pairs with random delays. No moonlet in their portraits was hidden or cut off. The ones that I also flew in the page gave the same counts there.
- **README.md's gaps:** no pair waited more than an hour for its start to clear. The fastest meeting in a second week's first 30 hours was 18.4 km/s, under the 23 at which a head-on blow could be missed.

### Bugs

1. **A moonlet can go unmarked while the second moon is aimed.**
   - Input: open `?order=free_play&launch=bonbon_81_75_11`, fly the week, add a second moon, and set Delay to 3 hours.
   - Right answer: four moonlets marked, 114, 34, 27 and 17. README.md and the ticket say that the sky at the chosen hour is shown with its moonlets marked. The line of counts says "192 in moonlets", and the tally lists those four as soon as the moon is sent.
   - What it did: it marked only 114, 27 and 17, which add up to 158. The second largest has no circle or number, though it has both at 2 hours and at 4. One is unmarked at 5 and 7 hours too, and after `bonbon_91_73_11` at 19 and 20. It's rare: 3 of the 1,040 first launches had such an hour.

### For the owner to decide

- **Should a moonlet that's being torn into a stream still count as one?** After `pearl_90_70_1` and then `apricot_83_75_-14_23h`, the portrait says "five moonlets", and one of them, of 126 rocks, is a thin line about 70,000 km long. That follows README.md's rule, since its rocks are still one chain. It was 1 of the 500 pairs.
- **Should the album say so when the browser won't let it be read?** With two portraits saved, I made the browser refuse to open its storage. The album said "No portraits yet", and there was no warning until the next save failed. I saw this only by forcing the refusal.
