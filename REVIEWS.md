# Reviews

The five bugs in the two reviews below have since been fixed.

## 2027-01-07, of 62f8140

One bug, seen on the built server. A tree is written (tag, diameter, distance, bearing), with – for no
tag. All are pines, each date is June 1, and the tolerances are the defaults.

### Bug: a thinned plot's rotation is missed, and its survivors are counted twice

**Input.** A plot with `radius_m` 10 commits this for 2020: (1, 12, 4, 10), (2, 13, 7, 120),
(3, 14, 9, 200), (4, 15, 6, 290), (5, 12, 3, 160), (6, 13, 8, 340), (7, 14, 5, 240).

By 2024 trees 4 to 7 have been cut, the others have lost their tags, there are four new trees, and the
compass is 30° off. The crew uploads (–, 18, 4, 40), (–, 19, 7, 150), (–, 20, 9, 230), (–, 11, 2, 80),
(–, 11, 9.5, 60), (–, 10.5, 7.8, 270), (–, 10.2, 2, 300). Then trees 4 to 7 are confirmed harvested.

**Right.** A rotation of 30° that needs review, with lines 1 to 3 as trees 1 to 3. The spec has the
service detect a plot whose bearings are all rotated. NOTES.md says that one "is found from three trees
or more", and README.md's only limit is that "under three trees show no rotation". Here three fit
exactly. The program itself finds 30° if the last line is left out, or if the same fates are confirmed
before the upload.

**What it did.** The review has `degrees` 0, no `alternatives`, nothing `to_review` and `can_commit`
true, both before the fates and after them. The commit succeeds, and can't be mended. Trees 1 to 3 are
now in the register twice, as missing and as new, and the new ones have bearings that are 30° off.

| Report 2 | Fates before the upload (right) | Fates after it |
|-|-|-|
| Survivors, missing, new growth | 3, 0, 4 | 0, 3, 7 |
| `trees`, `end` | 222.8 | 318.3 |
| `basal_area`, `end` | 3.853 | 5.126 |
| `yearly`, `growth` | 0.36 | 0 |

It isn't only small plots. I drew 100 uneven plots of 30 trees, and remeasured each with 12 untagged
survivors, 16 new trees and a turn of 15° to 180°. None had its rotation raised. Each had some lines in
doubt, but 815 of the 1,200 survivors' lines had none. With 6 new trees, all 100 rotations were found.
With 16, and about half of the survivors' tags kept, 3 were missed.

### For the owner to decide

Each of these is as README.md or NOTES.md says, but could hurt a user. FOUR is a 2020 survey of
(1, 20, 4, 10), (2, 25, 7, 120), (3, 30, 10, 200), (4, 15, 6, 290), and the next is in 2024.

1. **`yearly` leaves out the stems that grow into sawlog size** (the open question in NOTES.md). On a
   10 m plot, one tree goes from 29.9 to 30 cm in four years. With `at_least_cm=30`, the basal area goes
   from 0 to 2.25, or 0.56 a year, but `yearly` has `growth` 0.004 and `new_growth` 0. The ticket asks
   how fast that part grows.
2. **A wrong match is final, and some need no review.** A committed report can't be mended, and each
   of these has `can_commit` true at once:
   - Two stems of a turned grid: (1, 20, 4, 45), (2, 21, 4, 135), (3, 22, 4, 225), (4, 23, 4, 315), then
     (–, 26, 4, 225), (–, 27, 4, 315) with the compass reversed, are taken for trees 3 and 4.
   - After FOUR, (–, 21, 7.45, 290) is new growth, and tree 4 goes missing.
   - After FOUR, tree 4 is confirmed dead by mistake. Then (4, 21, 6, 110), which is that tree with its
     bearing reversed, is new growth.
   - A first survey that's dated 1820 for 2020 lets FOUR's trees grow tenfold, to 3 m.
3. **A line that's entered twice can still add a tree unasked.** After FOUR, with (–, 21, 6, 110) and
   then (4, 21, 6, 110), only the second is in doubt, as `moved`. Accepting it also commits the first as
   new growth. And (–, 21, 6, 0) and (–, 21, 6, 360) are two trees.
4. **A late upload drops a true harvest.** If a tree is confirmed harvested, and a survey from before
   the harvest is then committed with that tree accepted, it's `alive` again and the confirmation is gone.
5. **Fates fill the disk.** 2,000 fates with 1,000-byte notes on a plot of 2,000 trees took 3.1 GB in
   11 s, and any crew may send them. With short notes they took about 200 MB.

Not in either file: `épicéa` with composed accents and with combining ones is two species that look the
same. A misspelled parameter, as in `?at_least=30`, is ignored, so the figures count every size.

### What else I tried, and found right

- 400 random plot histories, with 4,800 verdicts, corrections, rotations and fates. After each, no line
  that may be an unaccounted tree was free of review. 4,344 replies of the two growth routes agreed with
  a separate model, with `as_of` and with limits at the trees' own diameters.
- 1,600 turned grids, thinned or not, with few tags or none. The true angle was always offered.
- Odd queries, bodies, report numbers and member names; a stranger, a disabled account and another crew;
  a repeated key; eight commits at once; a kill during writes; and a data file cut in half.
- Stands of 5,000 plots of 60 trees and of 400 plots of 2,000, each read in under 0.1 s, and a plot with
  300 reports. With 8,000 trees at one spot, taking back a fate took 0.3 s, and I didn't get the 422 that
  README.md names.

## 2027-01-07, of 8d6e1db

Four more bugs, all in finding a rotation, and all seen on the built server. The code is the same as in
the review above, so its bug is still open. These differ from it: no tree is cut in the first three,
and the fourth is about the list of angles.

Trees and dates are written as above. Each first survey is committed for 2020, and the next is for 2024.
THREE is (1, 14, 4, 10), (2, 15, 7, 120), (3, 16, 9, 200). `radius_m` is 10 unless it's given.

### Bug 1: on a turned plot with no tags, shrinkage or a change of species gets past the forester

**Input.**
- a. THREE, then (–, 19, 4, 40), (–, 20, 7, 150), (–, 15, 9, 230). The compass is 30° off, and tree 3 has
  shrunk by 1 cm. Or the last line is (–, 21, 9, 230), a spruce.
- b. (1, 20, 4, 45), (2, 21, 4, 135), (3, 22, 4, 225), (4, 23, 4, 315), then (–, 26, 4, 225),
  (–, 27, 4, 315), (–, 20.2, 4, 45), (–, 29, 4, 135). The compass is reversed, and tree 3 has shrunk.

**Right.** The rotation needs review: 30° in a, and with 180° among the choices in b. At that angle, line
3 has `shrank` or `species_changed`. The spec says that those always go to the forester, and that a
rotated plot is detected. NOTES.md says that three trees are enough, and that angles are compared "by
places alone". Every line here is exactly in a tree's place at the true angle.

**What it did.** Each has `degrees` 0, no `alternatives`, nothing `to_review`, and commits at once.
- a. The report has 0 survivors, 3 missing and 3 new, so there are 191 trees a hectare where 95.5 is
  right. With 15.5 for the 15, the rotation is found. With no turn, line 3 has `shrank`.
- b. The lines are committed as trees 3, 4, 1 and 2, so all four are wrong. Tree 3, which lost 1.8 cm, is
  reported to have gained 4. With 21.5 for the 20.2, 180° is offered. With 21, only -90° is.

It reaches larger plots if a crew names the species differently. I drew 100 uneven plots of 30 pines, and
remeasured every tree as an untagged "scots pine", with a turn of 15° to 180°. No rotation was raised,
and 2,580 of the 3,000 lines had no doubt.

### Bug 2: with over 200 lines, the order of the lines decides whether a rotation is found

**Input.** THREE with `radius_m` 20, then (–, 19, 4, 40), (–, 20, 7, 150), (–, 21, 9, 230), followed by
198 new birches: (–, 11, 12 + ⌊i / 40⌋, 9 × (i mod 40)) for i from 0 to 197.

**Right.** A rotation of 30° that needs review, since every earlier tree is found, and fits exactly. A
survey may have 2,000 lines, in any order. The program does find 30° with the last birch left out, or
with the same 201 lines if the pines are lines 1, 3 and 5.

**What it did.** It has `degrees` 0 and nothing to review, and commits. The report has 0 survivors, 3
missing and 201 new, and every new tree's bearing is 30° off. If the pines keep their tags, they're in
doubt as `moved`, but the rotation still isn't raised.

I drew 100 plots of 8 seed trees, which all survive with their tags, and listed each turned survey by
bearing. With 190 new trees, every rotation was raised. With 250, 17 weren't, and with 450, 35 weren't.

### Bug 3: a tree within 1 m of the center doesn't count toward the three

**Input.** (1, 14, 1, 10), (2, 15, 7, 120), (3, 16, 9, 200), then with the compass reversed
(–, 19, 1, 190), (–, 20, 7, 300), (–, 21, 9, 20).

**Right.** A rotation of 180° that needs review. Neither README.md nor NOTES.md excepts trees near the
center, and this one's bearing does tell: it's 2 m from its place, which reaches 0.53 m. With 1.01 for
both distances of 1, the program finds 180°.

**What it did.** It has `degrees` 0 and nothing to review, and commits 0 survivors, 3 missing and 3 new.

### Bug 4: taking back a fate adds no angle if there's already an alternative

**Input.** Trees 1 to 8 are all 20 cm at 4 m, with the bearings 30, 150, 210, 330, 60, 120, 240 and 300.
Trees 5 to 8 are confirmed harvested by mistake, for 1 to 4. With the compass 90° off, the crew uploads
four untagged lines of 26 cm at 4 m, with the bearings 30, 150, 210 and 330. The review has `degrees` 0
and `alternatives` [180]. Then the four fates are taken back.

**Right.** `alternatives` is [90, -90, 180], as it is if the same survey is then sent again. NOTES.md
says that "any other angle that then fits becomes an alternative".

**What it did.** It stays [180]. The forester is asked, but both angles on offer are wrong. Either takes
the lines for trees 1 to 4, with no doubt on any.

### For the owner to decide

These are besides the five above. Each follows from README.md or NOTES.md, but could hurt a user.

1. **Small turns add up.** A turn of up to `bearing_deg` isn't corrected, and the register takes those
   bearings, so the first survey's don't stay the true ones. I surveyed FOUR and (5, 12, 12, 60) in 2000,
   and then every four years with the compass 2° further off, as when the declination drifts. No rotation
   was raised, and by 2020 the register was 10° off. Tree 5, missing since 2004, was then found as
   (–, 19, 12, 70), and committed as new growth without review.
2. **A line that's entered twice can stand in for a neighbor that's gone.** After (1, 30, 5, 90),
   (2, 20, 5.4, 90), the upload (1, 33, 5, 90), (–, 33, 5, 90) commits without review. Tree 2 survives
   and gains 13 cm, since `duplicate_line` is only for a line that would add a tree.
3. **A crew can undo a forester's verdicts by mending the date.** A forester ignores a new line, and the
   survey is corrected from June 1 to June 2. The line is new growth again, `can_commit` is true, and
   nothing in the review says that it was ever ignored.

### What else I tried, and found right

- About 4,000 drawn plots, planted or uneven, with errors of tape and compass, thinning, lost tags and
  turns from 0° to 180°, and 150 grids of up to 1,600 trees. None had new trees. Two turns of 3° were
  missed, one angle was 3° out, and two lines weren't matched to their trees and had no doubt.
- Data that was saved by the builds of de48d71 and 3b74a4d, with reports, a fate and a half-decided
  survey. It read the same, and could be corrected, committed and put in a stand. A second server on the
  same folder is refused.
- A retry after a kill, from a new session, with another plot, and with a reply over 1 MB. A demoted
  forester, an admin who demotes themselves, a changed password, and names that differ only in case.
- Paging through 232 plots, patches with nulls or unknown fields, and odd numbers and dates.
- A plot filled to 10,000 trees over five surveys, where no request took over 0.5 s. A match of 2,000
  trees took at most 1 s with tolerances up to the widest. A stand of 1,000 plots with 25 reports each
  was read in 0.08 s with an early `as_of`, just after a restart.
