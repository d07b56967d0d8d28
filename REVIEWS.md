# Reviews

## 2027-01-07, of 62f8140

One bug, seen on the built server. A tree is written (tag, diameter, distance, bearing), with – for no
tag. All are pines, each date is June 1, and the tolerances are the defaults.

### Bug: a thinned plot's rotation is missed, and its survivors are counted twice

**Input.** A plot with `radius_m` 10 commits this for 2020: (1, 12, 4, 10), (2, 13, 7, 120),
(3, 14, 9, 200), (4, 15, 6, 290), (5, 12, 3, 160), (6, 13, 8, 340), (7, 14, 5, 240).

By 2024 trees 4 to 7 have been cut, the others have lost their tags, there are four new trees, and the
compass is 30° off. The crew uploads (–, 18, 4, 40), (–, 19, 7, 150), (–, 20, 9, 230), (–, 11, 2, 80),
(–, 11, 9.5, 60), (–, 10.5, 7.8, 270), (–, 10.2, 2, 300). Then trees 4 to 7 are confirmed harvested.

**Right.** A rotation of 30° that needs review, with lines 1 to 3 as trees 1 to 3. The spec has the
service detect a plot whose bearings are all rotated. NOTES.md says that one "is found from three trees
or more", and README.md's only limit is that "under three trees show no rotation". Here three fit
exactly. The program itself finds 30° if the last line is left out, or if the same fates are confirmed
before the upload.

**What it did.** The review has `degrees` 0, no `alternatives`, nothing `to_review` and `can_commit`
true, both before the fates and after them. The commit succeeds, and can't be mended. Trees 1 to 3 are
now in the register twice, as missing and as new, and the new ones have bearings that are 30° off.

| Report 2 | Fates before the upload (right) | Fates after it |
|-|-|-|
| Survivors, missing, new growth | 3, 0, 4 | 0, 3, 7 |
| `trees`, `end` | 222.8 | 318.3 |
| `basal_area`, `end` | 3.853 | 5.126 |
| `yearly`, `growth` | 0.36 | 0 |

It isn't only small plots. I drew 100 uneven plots of 30 trees, and remeasured each with 12 untagged
survivors, 16 new trees and a turn of 15° to 180°. None had its rotation raised. Each had some lines in
doubt, but 815 of the 1,200 survivors' lines had none. With 6 new trees, all 100 rotations were found.
With 16, and about half of the survivors' tags kept, 3 were missed.

### For the owner to decide

Each of these is as README.md or NOTES.md says, but could hurt a user. FOUR is a 2020 survey of
(1, 20, 4, 10), (2, 25, 7, 120), (3, 30, 10, 200), (4, 15, 6, 290), and the next is in 2024.

1. **`yearly` leaves out the stems that grow into sawlog size** (the open question in NOTES.md). On a
   10 m plot, one tree goes from 29.9 to 30 cm in four years. With `at_least_cm=30`, the basal area goes
   from 0 to 2.25, or 0.56 a year, but `yearly` has `growth` 0.004 and `new_growth` 0. The ticket asks
   how fast that part grows.
2. **A wrong match is final, and some need no review.** A committed report can't be mended, and each
   of these has `can_commit` true at once:
   - Two stems of a turned grid: (1, 20, 4, 45), (2, 21, 4, 135), (3, 22, 4, 225), (4, 23, 4, 315), then
     (–, 26, 4, 225), (–, 27, 4, 315) with the compass reversed, are taken for trees 3 and 4.
   - After FOUR, (–, 21, 7.45, 290) is new growth, and tree 4 goes missing.
   - After FOUR, tree 4 is confirmed dead by mistake. Then (4, 21, 6, 110), which is that tree with its
     bearing reversed, is new growth.
   - A first survey that's dated 1820 for 2020 lets FOUR's trees grow tenfold, to 3 m.
3. **A line that's entered twice can still add a tree unasked.** After FOUR, with (–, 21, 6, 110) and
   then (4, 21, 6, 110), only the second is in doubt, as `moved`. Accepting it also commits the first as
   new growth. And (–, 21, 6, 0) and (–, 21, 6, 360) are two trees.
4. **A late upload drops a true harvest.** If a tree is confirmed harvested, and a survey from before
   the harvest is then committed with that tree accepted, it's `alive` again and the confirmation is gone.
5. **Fates fill the disk.** 2,000 fates with 1,000-byte notes on a plot of 2,000 trees took 3.1 GB in
   11 s, and any crew may send them. With short notes they took about 200 MB.

Not in either file: `épicéa` with composed accents and with combining ones is two species that look the
same. A misspelled parameter, as in `?at_least=30`, is ignored, so the figures count every size.

### What else I tried, and found right

- 400 random plot histories, with 4,800 verdicts, corrections, rotations and fates. After each, no line
  that may be an unaccounted tree was free of review. 4,344 replies of the two growth routes agreed with
  a separate model, with `as_of` and with limits at the trees' own diameters.
- 1,600 turned grids, thinned or not, with few tags or none. The true angle was always offered.
- Odd queries, bodies, report numbers and member names; a stranger, a disabled account and another crew;
  a repeated key; eight commits at once; a kill during writes; and a data file cut in half.
- Stands of 5,000 plots of 60 trees and of 400 plots of 2,000, each read in under 0.1 s, and a plot with
  300 reports. With 8,000 trees at one spot, taking back a fate took 0.3 s, and I didn't get the 422 that
  README.md names.
