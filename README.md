# Tree Plot Remeasurement

A timber company measures the same sample plots every few years, to learn how its plantations grow. This
HTTP service works out which earlier tree each new measurement belongs to. It finds trees with lost or
misread tags by their position and size, and it notices when all of a crew's bearings are rotated. A
forester decides the doubtful matches, and then commits a report of survivors, deaths, harvested trees
and new growth.

These words are used throughout:
- A **plot** is a circle of forest. Its **register** lists every tree that was ever reported there, as
  it was last measured. The trees are numbered from 1, whatever their tags say.
- A **survey** is what a crew measured on one visit. It's *open* from its upload until it's committed.
- A **line** is one entry in a survey's `trees`: a tag, a species, a diameter, and a distance and a
  bearing from the plot's center. Lines are numbered from 1, in the order that they were sent.
- A line's **verdict** says whether it's an earlier tree or a new one. The service proposes each
  verdict, and raises a **doubt** where a forester has to decide it. The **review** shows all of those.
- A tree's **place** is the small circle around it in which a crew may measure it again.
- A tree's **fate** is that it's dead or harvested. One that wasn't found is only *missing* until
  someone confirms its fate.

## Running it

    stet build
    ADMIN_NAME=root ADMIN_PASSWORD='a long password' tmp/main

The server listens on `HOST` and `PORT` (127.0.0.1:8080), and keeps its data in the folder `DATA`
(data/). The two ADMIN settings add the first admin. Behind a proxy, set `HOSTS` to the server's names.

## A plot, measured twice

With a new server running, open another terminal and log in. This needs curl 7.82 or later.

    TOKEN=$(curl -s 127.0.0.1:8080/login --json '{"name":"root","password":"a long password"}' |
      sed 's/.*"token":"\([^"]*\)".*/\1/')
    api() { route=$1; shift; curl -s -w '\n' -H "Authorization: Bearer $TOKEN" "127.0.0.1:8080$route" "$@"; }

Add a plot, upload its first survey and commit it. Each change raises the plot's `revision` by one, and
a request names the revision that it's acting on.

    api /plots --json '{"code":"P1","radius_m":10}'
    api /plots/P1/survey --json '{"date":"2020-06-01","trees":[
      {"tag":"1","species":"pine","diameter_cm":20,"distance_m":4,"bearing_deg":10},
      {"tag":"2","species":"pine","diameter_cm":25,"distance_m":7,"bearing_deg":120},
      {"tag":"3","species":"pine","diameter_cm":30,"distance_m":10,"bearing_deg":200},
      {"tag":"4","species":"pine","diameter_cm":15,"distance_m":6,"bearing_deg":290}]}'
    api /plots/P1/reports --json '{"revision":2}'

Four years later the compass is 15° off, tree 2 has lost its tag, tree 3 seems to have shrunk, tree 4
is gone, and there's a new one:

    api /plots/P1/survey --json '{"date":"2024-06-01","trees":[
      {"tag":"1","species":"pine","diameter_cm":26,"distance_m":4,"bearing_deg":25},
      {"species":"pine","diameter_cm":31,"distance_m":7.1,"bearing_deg":135},
      {"tag":"3","species":"pine","diameter_cm":29,"distance_m":10,"bearing_deg":215},
      {"tag":"5","species":"pine","diameter_cm":11,"distance_m":8,"bearing_deg":60}]}'

The review that comes back has `"rotation":{"degrees":15.0,"needs_review":true,"alternatives":[]}`.
It has `"to_review":[3]`, since line 3 has the doubt `shrank`, and tree 4 is in `not_found`. Accept the
angle and the match, say that tree 4 was cut, and commit:

    api /plots/P1/survey/rotation -X PUT --json '{"revision":4,"degrees":15}'
    api /plots/P1/survey/decisions --json '{"revision":5,"decisions":[{"line":3,"verdict":"accept"}]}'
    api /plots/P1/trees/4/fate -X PUT --json '{"fate":"harvested","note":"cut stump"}'
    api /plots/P1/reports --json '{"revision":7}'

The reply is the plot's second report. It lists every tree, and begins with a `summary` that counts them:

```json
{"number":2,"date":"2024-06-01","survivors":3,"deaths":0,"harvested":1,"missing":0,"baseline":0,
 "new_growth":1,"missed_before":0,"ignored":0,"mean_growth_cm_per_year":0.92}
```

So three trees survived, and their diameters grew by 0.92 cm a year on average. One was harvested, and
one is new. "Reports" below explains each count. Now ask what that comes to per hectare:

    api /plots/P1/reports/2/growth

The reply's `total` has this `basal_area`, which is the stems' cross-sections in m² per hectare:

```json
{"start":5.375,"baseline":0.000,"new_growth":0.302,"missed_before":0.000,"growth":1.382,
 "reclassified":0.000,"deaths":0.000,"harvested":0.562,"end":6.498,"missing":0.000}
```

The plot went from 5.375 to 6.498 m² per hectare: the survivors gained 1.382, the new tree added 0.302,
and the harvest took 0.562. Beside it, `yearly` gives the survivors' `growth` as 0.346 a year. "Growth
per hectare" below explains every figure.

## Routes

A forester may do all that a crew may, and an admin all that a forester may.

| Route | Who | What it does |
|-|-|-|
| `POST /login` `{name, password}` | anyone | Returns a bearer `token`. `POST /logout` ends it |
| `PUT /me/password` `{old_password, password}` | crew | Returns a new token |
| `POST /members` `{name, password, role}` | admin | Adds a `crew` or a `forester`. `GET /members` lists them |
| `PUT /members/:name` `{role, disabled}` | admin | Changes someone's access |
| `POST /plots` `{code, radius_m?, stand?, tolerances?}` | forester | Adds a plot |
| `PATCH /plots/:code` `{radius_m?, stand?}` | forester | Sets those that are given, where null clears one |
| `GET /plots?limit=&from=`, `GET /plots/:code` | crew | Pass a page's `next` as `from` |
| `PATCH /plots/:code/tolerances` | forester | Applies from the next upload or correction |
| `POST /plots/:code/survey` `{date, trees}` | crew | Opens a survey of the living trees, dated from 1800 to today, and returns its review |
| `GET /plots/:code/survey` | crew | The review: each line's match, doubts and candidates |
| `PUT /plots/:code/survey` `{revision, date, trees}` | crew | Replaces the upload with a corrected one |
| `DELETE /plots/:code/survey?revision=` | crew | Discards it |
| `PUT /plots/:code/survey/rotation` `{revision, degrees}` | forester | Accepts the angle or gives another, where 0 is no rotation |
| `POST /plots/:code/survey/decisions` `{revision, decisions}` | forester | Applies all of the decisions or none |
| `GET /plots/:code/trees` | crew | The register: each tree is `alive`, `missing`, `dead` or `harvested` |
| `PUT /plots/:code/trees/:number/fate` `{fate, note?}` | crew | Confirms `dead` or `harvested`. `DELETE` takes that back |
| `POST /plots/:code/reports` `{revision}` | forester | Commits the survey, once nothing needs review |
| `GET /plots/:code/reports`, `…/reports/:number` | crew | The summaries, or one whole report |
| `GET /plots/:code/reports/:number/growth?at_least_cm=` | crew | Its figures per hectare, or 409 `no_radius` |
| `GET /stands/:name/growth?as_of=&at_least_cm=` | crew | The mean of its plots' figures, or 404 if no plot has that stand |
| `GET /healthz` | anyone | Says that the server is up |

`revision` is the plot's, as the latest review or `GET /plots/:code` shows it. If the plot has changed
since, the answer is 409 `stale`. Errors look like `{"error":"stale","message":"…"}`. To retry a write
to a plot safely, send an `idempotency-key` header. The retry gets the first reply, or 409
`already_done` if that was over 1 MB.

A plot's `radius_m` is 1 to 100, with two decimals. Its `stand` names the part of the forest that it
samples. Like a plot's code, that's 1 to 64 letters, digits, hyphens or underscores.

## Reviewing a survey

A survey can be committed once its review has `can_commit`. Until then, a forester has to decide the
`rotation` if that `needs_review`, and each line that's in `to_review`.

### The rotation

A crew with a faulty compass gets every bearing wrong by the same angle. If three trees or more show a
turn of over `bearing_deg`, the review proposes that angle as `degrees`, and a forester accepts it or
gives another.

An evenly planted plot looks the same from several sides, so only a forester can settle an untagged
grid. Where clearly different angles fit about as well, and the tags don't choose among them, the
rotation needs review even if its `degrees` is 0. Its `alternatives` then has one angle for each other
fit, smallest turn first, and positive before negative. It's empty once a forester has decided.

Angles are compared by places alone. Species and size may help to choose the proposal, but keep no angle
from the forester. So an untagged plot that's crowded for its tolerances is asked about every angle that
fits, and can have dozens of alternatives.

A thinned plot may have few survivors among many new trees, so there's one more rule for a turn. An angle
*finds* an earlier tree if nobody has confirmed its fate, and some line, corrected by that angle, is in
its place. Tags, species and sizes play no part. **The rotation needs review if some whole number of
degrees over `bearing_deg`, either way, finds three trees or more, and at least twice as many as no turn
finds.** The one exception is where the tags choose no turn. When the rule is met, the best fit is on
offer, as the proposal or among the `alternatives`, and it's the proposal if it's clearly the best.
Chance can meet the rule, as on a cleared plot with new trees and unconfirmed harvests. There a forester
gives 0.

Angles are looked for at an upload, at a correction and when a fate is taken back. Taking back a fate
leaves the proposal as it is, and adds to the `alternatives`. Confirming a fate changes no rotation.

### Decisions

A decision is `{line, verdict, tree?}`, and its verdict is one of these:

| Verdict | Meaning |
|-|-|
| `accept` | The proposal is right |
| `same_tree` | The line is the earlier tree whose number is `tree` |
| `new_tree` | It has grown large enough to measure since the last survey |
| `missed_before` | The last crew overlooked it |
| `ignored` | It isn't a tree of this plot, or was measured twice |

### Doubts

A line with any of these doubts waits for a decision. A tree is *unaccounted* if no line of the open
survey has it, and nobody has confirmed its fate. One that puts a line in doubt is among that line's
`candidates`, if there's room among the five.

| Doubt | Meaning |
|-|-|
| `species_changed`, `shrank`, `grew_too_fast` | The earlier tree can't have become this one |
| `moved` | It has the tree's tag, but isn't in its place |
| `ambiguous` | Another tree or line fits too. Or it lacks its tree's tag, and is also in the place of an unaccounted tree of any species and size |
| `tag_of_another_tree`, `duplicate_tag` | Its tag is another earlier tree's, or another line's |
| `duplicate_line` | It would add a tree, and an earlier line that isn't ignored has exactly the same species and numbers. Two different tags make them two trees |
| `near_earlier_tree` | It looks new, but stands where an earlier tree did. Or an unaccounted tree could have become it, by species and size, and it's within twice the distance that counts as that tree's place. Beyond that limit it's taken for another tree, unless it has the tag |
| `too_large_to_be_new` | It was probably missed last time |
| `outside_plot` | It would add a tree at a distance over the plot's radius, in a first survey too. If a forester keeps it, it counts. A new radius applies from the next upload or correction |
| `fate_confirmed` | Someone said that this tree was gone |
| `displaced` | A forester gave its tree to another line |
| `was_ignored` | A forester ignored it, but a line that it may have repeated has since been changed or deleted |

### Tolerances

Each plot has its own tolerances, which say how far a measurement may be from what's expected.

| Tolerance | Default | Meaning |
|-|-|-|
| `shrinkage_cm` | 0.5 | The tape's error. A tree may lose this much, or gain it beyond its yearly limit |
| `max_growth_cm_per_year` | 4 | Any more is impossible growth |
| `min_diameter_cm` | 10 | The thinnest tree that crews measure, which limits how large a new one can be |
| `position_m`, `bearing_deg` | 0.5, 2 | A tree is in its place within `position_m`, plus the arc of `bearing_deg` at its distance |

### What can get past a forester

A committed report can't be mended, and nothing warns of these mistakes:
- A weak fit can be missed, and under three trees show no rotation. So the last one or two untagged
  stems of a turned grid can be taken for other trees.
- A turn within `bearing_deg` isn't corrected, and the register takes those bearings. So such turns add
  up from survey to survey.
- An untagged tree that's measured beyond twice its place is reported as new, and also as missing.
- If a tree is confirmed as gone by mistake, a line that has its tag in another place can be a new tree.
- A line that's entered twice, once without its tag, can add a tree. That happens if the tagged line
  comes second, and is matched to an earlier tree as one that moved. The untagged one can also stand in
  for a neighbor that's gone, since `duplicate_line` is only for a line that would add a tree.
- A correction with a new date drops the verdicts, so an ignored line can come back with no doubt.
- A survey that's dated far too early, as 1820 for 2020, excuses impossible growth in the next one.
- Committing a tree as found drops its confirmed fate, even if the survey is older than the harvest.
- Composed and combining accents make two species, even though both look like `épicéa`.
- A misspelled query name is ignored, so `?at_least=30` gives the figures for every size.

## Reports

A report has these lists, and its `summary` has the length of each:

| List | What's in it |
|-|-|
| `survivors` | The earlier trees that were found, with both measurements |
| `deaths`, `harvested` | Those that weren't found, and whose fate someone has confirmed. Only one report counts each |
| `missing` | Those that weren't found, and have no confirmed fate |
| `baseline` | The trees of a plot's first survey. They aren't new growth |
| `new_growth` | The trees that have grown large enough to measure since the last survey |
| `missed_before` | The trees that the last crew overlooked. They aren't new growth either |
| `ignored` | The lines that a forester left out |

The summary also has the report's `number` and `date`. If there are survivors, it has
`mean_growth_cm_per_year`, which is the mean of their diameters' yearly growth. Each one's growth counts
from when it was last measured, which is longer ago for a tree that was missing.

## Growth per hectare

Every figure uses the plot's present radius, for old reports too, so a slip can be mended. For the same
reason, **a plot that's resized in the field needs a new code.**

A report's figures are `total`, and `species`, which has an entry for each species with a tree at the
start or the end, sorted by its name, `species`. The total and each entry have two balances per hectare:
`trees`, and `basal_area`, which is the stems' cross-sections in m². Only the final figures are rounded,
trees to one decimal and the others to three.

| Figure | Meaning |
|-|-|
| `start` | The earlier trees whose fate no earlier report counted, as last measured before this survey |
| `baseline`, `new_growth`, `missed_before` | The report's lists, as measured |
| `growth` | What survivors gained since each was last measured, less any shrinkage. For `trees` it's 0 |
| `reclassified` | A survivor whose species changed leaves the old one (negative) and joins the new (positive), at its earlier diameter. Its growth goes to the new |
| `deaths`, `harvested` | As last measured, and positive |
| `end` | Survivors and added trees as measured, plus missing trees as last measured |
| `missing` | The part of `end` that wasn't found |

Except in a first report, `yearly` stands beside those two. It has the basal area's `growth`,
`new_growth`, `deaths` and `harvested` per year of 365.25 days. Each survivor's growth uses its own
interval, and the others use the time since the previous report's date.

A stand takes each plot's latest report, or with `?as_of=2020-06-01` the latest dated on or before that.
Each figure is the plain mean over those plots, where one without a species counts as 0 for it. With two
plots or more, `yearly` also has `growth_error`: the sample standard deviation of the plots' yearly
growth, over the square root of their number.

`plots` lists those used as `{code, report}`, and `left_out` the others as `{code, reason}`, both sorted
by code. The reason is `no_radius`, or else `not_remeasured` if there's no such report or it's a first
one. With none used, there's no `total`, and `species` is empty.

### Trees of sawlog size

With `?at_least_cm=30`, either route counts only trees of 30 cm or more, and its reply repeats
`at_least_cm`. That's a diameter from 0.1 to 2,000 with at most one decimal, and anything else is 400.
`start` has the trees that were that thick before the survey, and `end` those that are after it. A
species with none at either has no entry. A stand uses the same plots as without it, and one with no
such tree counts as 0.

A survivor that crosses the limit is `reclassified` at its earlier diameter, as if its species had
changed, so the total's `reclassified` needn't be 0:

| With 30, a tree that went | `start` | `reclassified` | `growth` | `end` |
|-|-|-|-|-|
| From 28 to 32 cm | | Joins at 28 | From 28 to 32 | At 32 |
| From 30 to 29.8 cm | At 30 | Leaves at 30 | | |

So `yearly` has what such a tree gained, but not the stem that it brought with it. For the whole change
in that size, compare `end` with `start`.

## What's proved, and what's tested

In short, it's proved that a report is a true and full account of the survey that was reviewed, and that
its books balance. It's only tested that the service picks the right trees and raises the right doubts.
`stet prove` checks the proofs, and `stet test --scripts` runs the tests.

### Proved

These hold for every route, including any that's added later (src/state.stet, src/accounting.stet):
- A new report lists each of its survey's lines once, and each earlier tree once, unless a report has
  already counted its fate. Each is in the list that its verdict or confirmed fate calls for, with the
  measurements that were saved, and nothing else is listed. So no tree has two measurements.
- A match that changes species, shrinks beyond the tolerance, grows impossibly or has a tree that was
  said to be gone is in a report only if it was decided. So is a new tree beyond the survey's radius.
- Once the matcher has raised any other doubt, or found a rotation or a choice of angles, the report
  waits for a decision. Noticing those is only tested, and a rotation that's missed holds up nothing.
- A report is saved together with its plot. There a tree that was found has its new measurement and
  date, and is no longer missing. New trees are added, and a tree that wasn't found is missing. It's
  counted as dead or harvested only if someone had confirmed that.
- Between reports, nothing in the register changes but those confirmations. No plot or tree is removed,
  and a fate that a report has counted is final.
- A committed report never changes.
- Each change to a plot raises its revision.

These hold of a plot's own methods, which are the only way to edit one:
- A decision, a rotation, a correction, a discard or a commit is refused unless it comes with the
  plot's latest revision. Nothing else changes a decision, and a refusal changes nothing.
- A commit is refused only if it's stale, there's no open survey, or something still needs review.
- Deciding lines puts a forester's name only on the verdicts that they gave, and never leaves a tree
  with two measurements.
- A plot keeps its radius and its stand until someone sets them.
- Confirming a fate, or taking one back, keeps the survey's proposed angle and drops no alternative.

These hold of the books, which are a report's exact sums of trees and of squared diameters, before they're
turned into figures per hectare (src/books.stet, src/stock.stet):
- They balance, in total and for each species: `start` plus `baseline`, `new_growth`, `missed_before`,
  `growth` and `reclassified`, less `deaths` and `harvested`, is `end`.
- `start` is the register just before the commit, and `end` is the register just after it. A tree is in
  them until a report counts its fate, even while it's missing. So a report's `end` is the `start` of
  the plot's next one, whatever fates are confirmed in between.
- Both hold with any `at_least_cm`. Then `start` and `end` are just the trees that the register had at
  that diameter or more, before the commit and after it.

It's also proved that the matcher alters no measurement and no decided line, and that the register shows
a tree as dead or harvested only on a confirmation.

The proofs start from the survey as it's saved, with its matches, angle and doubts, so a wrong match
that nobody doubted is reported as it stands. They cover calls that return, and assume that the store
works as documented. They're about each change, so they don't recheck what an earlier version saved.

### Checked on every call

The matcher proposes no tree twice and none that's been counted as gone, and a
new survey has no decisions. Only a forester's request saves a report or a decision, and a crew's
correction can keep a decision only on the same measurement and date.

### Only tested

- The matcher picks the right trees and the right angle, and raises the right doubts. That includes
  pairing a tree whose species or size has changed, and not calling it new.
- A turn is raised wherever the rule for a turn shows one, whatever the lines' species and sizes, with
  the best fit on offer. The order of the lines never changes a rotation.
- Every other angle that fits about as well is found, and a line is in doubt whenever it may
  be an unaccounted tree or a duplicate.
- A forester's verdicts all take effect. A verdict, a correction or a fate that's taken
  back raises the right doubts and drops no others.
- A request is read into the right survey or verdicts, with the plot's tolerances and radius and
  the caller's name. A bad date is refused, and an upload isn't saved if the plot changed
  while it was being matched.
- The right verdicts outlast a new rotation or a correction.
- Each amount between `start` and `end` is under the right name, and so is `missing`. All that's made of
  the books is right: the figures per hectare and per year, a stand's choice of reports, its means and
  its error, and the rounding.
- A request's `at_least_cm` is the one that the books are kept for, and the right species get an entry.
- The replies are right, including the review, a report's summary and each survivor's list of doubts.
- Each role may use just its own routes, simultaneous requests don't undo each other, and what was
  acknowledged survives a crash or a failing disk.

## Speed and size

A plot of 2,000 trees with no tags is matched in about 0.3 s. The slowest case that's known, with
10,000 trees at one spot, takes about 20 s. Each write saves its whole plot, so confirming 2,000 fates
with long notes on a plot of 2,000 trees took over 3 GB of disk.

A stand of 1,000 plots with 60 trees each answers in about 0.1 s.

Taking back a fate looks for other angles within the write's limit of 1 s. That takes 0.1 s for 2,000
trees, and up to 0.9 s with the widest tolerances. With hundreds of stems within 0.5 m of the center, or
thousands on one ring, it may be refused with 422, until a forester has decided the rotation.
