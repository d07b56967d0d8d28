# Notes

README.md explains the words that are used here, such as line, place and register.

## Rules that must always hold

1. An earlier tree matches at most one line, and a line at most one earlier tree. A report accounts for
   every tree and every line once, and no death is counted twice.
2. A tree that wasn't found stays missing until someone confirms its fate.
3. These reach a report only on a forester's decision:
   - A match with shrinkage beyond tolerance, a change of species or impossible growth.
   - A line that may be an unaccounted tree, as README.md's doubts define that, however the tree came
     to be unaccounted.
   - A line that would add a tree beyond its survey's radius.
4. A report waits for a forester to decide the rotation wherever the choice between angles is a guess,
   or README.md's rule shows a turn, whatever the lines' species and sizes.
5. The order of a survey's lines never changes its rotation.
6. Only a forester decides a match or commits a report, and only on the data that they last saw.
7. A committed report never changes, even to mend a mistake, and nothing that the server has
   acknowledged is lost.
8. The register follows the reports: a tree that was found takes its new measurement and date. Between
   reports, only a fate that no report has counted can change, and no tree is ever removed.
9. The books balance before rounding, in total and for each species: `start` plus `baseline`,
   `new_growth`, `missed_before`, `growth` and `reclassified`, less `deaths` and `harvested`, is `end`.
   That's the `start` of the plot's next report. Both hold with any `at_least_cm`, where `start` and
   `end` are just the trees that were at least that thick before the survey and after it.
10. Growth figures count only what's been committed, at the plot's present radius. Asking for them
    changes nothing that's saved.

## Other rules

### People
- One server holds one company, and everyone who is signed in sees every plot.
- Only a forester, or whoever entered it, can change a fate, or correct or discard a survey. Whoever
  corrects a survey becomes its uploader.
- An admin chooses each person's first password, and so could act as them until they change it. Accounts
  are disabled and never removed. Nobody can reset a forgotten password, so that takes a new account.

### Uploads
- A plot has one open survey at a time, whose date has to be after the last committed one's.
- A survey has from no trees, as after a clear-cut, to 2,000. Those plus the plot's register can't be
  over 10,000.
- Diameters and bearings have one decimal place, and distances two. More are refused, not rounded.
- Tags are kept in upper case and species in lower case, without the space around them. A blank tag is
  a lost one. Leading zeros count, so 017 is a misreading of 17.

### Angles
- The first survey's bearings are the true ones, and later surveys are turned to fit them. A positive
  angle means that the crew's bearings are too large. The register and the reports have corrected
  bearings, and a review's lines have the crew's own.
- An angle's score is the lesser of what it gets line by line and tree by tree, so many lines on one
  tree count as one. A line on its own tag's tree scores four times. Every line counts, unless the lines
  times the trees with no confirmed fate are over 400,000. Then it's an even sample, by distance.
- An angle *fits about as well* if, by places alone, it scores 80% of the best one and puts three lines
  on three trees. So does one that does that among just the pairs of believable species and size, if
  those are over half of the best fit. It's *clearly different* if at the other angle half of its lines
  or more would be out of their trees' places.
- Among the angles that fit about as well, *the tags choose* if at least three, and over half of the
  known ones, agree. So enough untagged lines at another angle outweigh them. Otherwise the smallest
  angle is proposed, unless one or two tags outweigh it.
- A tree that's in its place at every angle counts toward three trees or three tags, but is left out
  when angles are compared. The tenths of a degree come only from lines beyond twice `position_m`.
- README.md's rule for a turn counts trees, so one line in the place of a clump of three can meet it.
  Its *best fit* finds the most trees, and is *clearly the best* if no other angle fits about as well,
  or none finds over half as many. It's offered at its exact angle, which may leave out a tree that only
  a nearby whole degree finds. If the exact one is within `bearing_deg`, or keeps under three of those
  trees or no more than half, the whole degree is offered.
- Taking back a fate adds no angle once a forester has decided the rotation, and none that's within
  `bearing_deg` of one on offer.

### Matches and doubts
- A lost or unknown tag needs no review if just one tree fits by position, species and size, and the
  line is in no unaccounted tree's place.
- If a verdict leaves a tree with no line, or its fate is taken back, then any undecided line that has
  its tag, or is new in its place, goes to the forester. So does a match that fits that tree too, unless
  its tag tells the two apart. A line's doubt about a tree stays if that tree later gets a line or a
  fate, until a forester decides it or the survey is sent again.
- Only the later of two like lines is a `duplicate_line`. That compares what the crew wrote, so bearings
  of 0 and 360 differ. Ignoring the earlier line clears the doubt, and taking that back raises it again.
  If a correction turns a decided line into such a duplicate, it loses its verdict.
- A survey keeps the radius that its plot had at its upload or latest correction, and a line that loses
  its tree beyond that gets `outside_plot` too. A smaller radius takes nothing back. A decided new tree
  that it leaves outside shows `outside_plot` and still counts, and a tree that's in the register counts
  in the figures wherever it stands.

### Corrections
- A correction keeps the verdicts on unchanged lines, and a forester's rotation if most lines are
  unchanged. A new date drops them all, and a turn of more than `bearing_deg` drops the verdicts.
- If a correction changes or deletes a line that counted, any ignored line that has its tag or is in its
  place goes back to the forester. Of lines that are exactly alike, the ignored ones are deleted first.

### The register and fates
- The register takes a tree's latest tag, unless that was lost, or was read on two trees in the survey.
- A missing tree can be found by any later survey.
- A tree's fate can be confirmed whenever the open survey hasn't matched it, even between surveys, with
  a note of up to 1,000 bytes. The register shows it at once, and the plot's next report counts it.
  Until then it can be taken back.
- As soon as a fate is confirmed, the tree's tag may be used elsewhere without review. So may its place,
  by a tree without its tag and with a species or size that it couldn't have had. That still holds after
  a report has counted the fate. If that tree is then found alive, it can only join as a new number.

### Figures
- A stand's name is case-sensitive, like a plot's code. Codes and species are sorted by their bytes.
- A bad `at_least_cm` or an empty `as_of` is 400, even if the report or the stand doesn't exist or the
  plot has no radius. Otherwise a report that doesn't exist is 404, even without a radius.
