# Notes

## Open questions about the spec

- **Should a crowded plot with no tags be asked about every angle that fits by places?** Where the trees'
  places cover most of the ground, as with 2,000 trees 2 m apart, almost any angle scores 80% of the true
  one. Sizes used to rule those out. Now that they may not, they still choose the proposal, but
  the rotation needs review even at 0, with some 40 alternatives. Three tags settle it.

## Rules that must always hold

1. An earlier tree matches at most one new measurement, and a measurement at most one earlier tree.
2. A tree that wasn't found stays missing until someone confirms its fate.
3. Shrinkage beyond tolerance, a change of species or impossible growth never reaches a report
   unless a forester has decided that match.
4. Only a forester decides a match or commits a report, and only on the data that they last saw.
5. A report accounts for every tree and every measurement once. No death is counted twice.
6. A committed report never changes, even to mend a mistake, and nothing that the server has
   acknowledged is lost.
7. The register follows the reports: a tree that was found takes its new measurement and date. Between
   reports, only a fate that no report has counted can change, and no tree is ever removed.
8. No report is committed while the choice between angles is still a guess.
9. A line that may be an unaccounted tree, as README.md's doubts define that, reaches a report only on a
   forester's decision, however the tree came to be unaccounted.
10. A line beyond its survey's radius adds a tree only on a forester's decision.
11. The books balance before rounding, in total and for each species: `start` plus `baseline`,
    `new_growth`, `missed_before`, `growth` and `reclassified`, less `deaths` and `harvested`, is `end`.
    That's the `start` of the plot's next report. Both hold with any `at_least_cm` too.
12. Growth figures count only what's been committed, at the plot's present radius. Asking for them
    changes nothing that's saved.
13. With `at_least_cm`, `start` and `end` are just the trees that were at least that thick before the
    survey and after it. Without it, every tree counts, and the reply has no such field.
14. The order of a survey's lines never changes its rotation.
15. Where README.md's rule shows a turn, no report is committed until a forester has decided the
    rotation, whatever the lines' species and sizes.

## Other rules

- One server holds one company, and everyone who is signed in sees every plot.
- A plot has one open survey at a time. Its date has to be after the last committed one's, and neither
  in the future nor before 1800-01-01. A survey may have no trees, as after a clear-cut.
- A survey has at most 2,000 trees, and those plus the plot's register can't be over 10,000.
- Diameters and bearings have one decimal place, and distances two. More are refused, not rounded.
- Tags are kept in upper case and species in lower case, without the space around them. A blank tag is
  a lost one. Leading zeros count, so 017 is a misreading of 17.
- A lost or unknown tag needs no review if just one tree fits by position, species and size, and the
  line is in no unaccounted tree's place.
- The register takes a tree's latest tag, unless that was lost, or was read on two trees in the survey.
- The first survey's bearings are the true ones, and later surveys are turned to fit them.
- A rotation is found from three trees or more, and only if it's over `bearing_deg`. A positive angle
  means that the crew's bearings are too large. Among angles that fit about as well, as on a planted
  grid, the tags choose, if at least three and over half of the known ones agree. Otherwise the smallest
  is proposed, unless one or two tags outweigh it, and a forester chooses. The tags choose by places
  too, with a line that's on its own tag's tree scoring four times, so enough untagged lines at another
  angle outweigh them.
- An angle fits about as well if, by places alone, it scores 80% of the best one and puts three lines on
  three trees. It's clearly different if at the other angle half of those lines or more would be out
  of their trees' places. It scores the lesser of what it gets line by line and tree by tree, so many
  lines on one tree count as one.
- A tree near the center counts like any other toward three trees, or three tags. But one that's in its
  place at every angle is left out when angles are compared, and the tenths of a degree come only from
  lines beyond twice `position_m`.
- Species and size may choose the proposal, but rule out no angle. Angles that fit about as well among
  just the pairs of believable species and size are offered too, if those are over half of the best fit.
- Every line counts in that score, unless the lines times the trees with no confirmed fate are over
  400,000. Then it's an even sample, by distance.
- In README.md's rule for a turn, the best fit finds the most trees. It's clearly the best if no other
  angle fits about as well, or none finds over half as many. It's offered at its exact angle, which may
  leave out a tree that only a nearby whole degree finds. If the exact one is within `bearing_deg`, or
  keeps under three of those trees or no more than half, the whole degree is offered.
- That rule counts trees, so one line in the place of a clump of three can meet it.
- If a fate is taken back before a forester has decided the rotation, any other angle that then fits
  joins the alternatives, unless it's within `bearing_deg` of one that's on offer. The proposal and the
  earlier alternatives stay.
- The register and the reports have corrected bearings. A review's lines have the crew's own.
- A missing tree can be found by any later survey. Its growth counts from when it was last measured.
- Anyone who's signed in may confirm the fate of a tree that the open survey hasn't matched, even between
  surveys. The register shows it at once, and the plot's next report counts it. Until then it can be
  taken back, and it's dropped if a forester commits that tree as found.
- As soon as a fate is confirmed, the tree's tag may be used elsewhere without review. So may its place,
  by a tree without its tag and with a species or size that it couldn't have had. That still holds after
  a report has counted the fate. If that tree is found standing, it can only join as a new number.
- If a verdict leaves a tree with no line, or its fate is taken back, then any undecided line that has
  its tag, or is new in its place, goes to the forester. So does a match that fits that tree too, unless
  its tag tells the two apart.
- A line's doubt about a tree stays if that tree later gets a line or a fate. A forester decides it, or
  the survey is sent again.
- Only a forester, or whoever entered it, can change a fate, or correct or discard a survey. Whoever
  corrects a survey becomes its uploader.
- A correction keeps the verdicts on unchanged measurements, and a forester's rotation if most are
  unchanged. A new date drops them all, and a turn of more than `bearing_deg` drops the verdicts.
- If a correction changes or deletes a line that counted, any ignored line that has its tag or is in its
  place goes back to the forester. Of lines that are exactly alike, the ignored ones are deleted first.
- Ignoring the earlier of two like lines clears the later one's `duplicate_line`, and taking that back
  raises it again. If a correction turns a decided line into such a duplicate, it loses its verdict.
- Only the later of two like lines is a `duplicate_line`. If that one is matched to an earlier tree by
  its tag, as one that moved, the first is new growth without review.
- `duplicate_line` compares what the crew wrote, so bearings of 0 and 360 differ.
- A survey keeps the radius that its plot had at its upload or latest correction, through any rotation
  or verdict. A line that loses its tree beyond that radius gets `outside_plot` too.
- A smaller radius doesn't take back a verdict. If a correction leaves a decided new tree outside, its
  line shows `outside_plot`, and still counts.
- A tree that's in the register counts in the figures wherever it stands, even if the radius shrinks.
- A stand's name is case-sensitive, like a plot's code. Codes and species are sorted by their bytes.
- Figures for a report that doesn't exist are 404, even without a radius. An empty `as_of` is 400.
- A bad `at_least_cm` is 400 even if the report or the stand doesn't exist, or the plot has no radius.
- A report lists a first survey's trees as `baseline`, and trees that a crew overlooked as
  `missed_before`. Neither counts as new growth.
- An admin chooses each person's first password, and so could act as them until they change it. Accounts
  are disabled and never removed. Nobody can reset a forgotten password, so that takes a new account.
