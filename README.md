# Tree Plot Remeasurement

An HTTP service that matches a crew's new tree measurements to a sample plot's previous survey. It
finds trees with lost or misread tags by position and size, and detects rotated bearings. A forester
decides the doubtful matches, and commits a report of survivors, deaths, harvested trees and new growth.

## Running it

    stet build
    ADMIN_NAME=root ADMIN_PASSWORD='a long password' tmp/main

It listens on `HOST` and `PORT` (127.0.0.1:8080), and keeps its data in the folder `DATA` (data/).
The two ADMIN settings add the first admin. Behind a proxy, set `HOSTS` to the server's names.

## A plot, measured twice

Log in, add a plot, and commit its first survey:

    TOKEN=$(curl -s 127.0.0.1:8080/login --json '{"name":"root","password":"a long password"}' |
      sed 's/.*"token":"\([^"]*\)".*/\1/')
    api() { path=$1; shift; curl -s -w '\n' -H "Authorization: Bearer $TOKEN" "127.0.0.1:8080$path" "$@"; }

    api /plots --json '{"code":"P1"}'
    api /plots/P1/survey --json '{"date":"2020-06-01","trees":[
      {"tag":"1","species":"pine","diameter_cm":20,"distance_m":4,"bearing_deg":10},
      {"tag":"2","species":"pine","diameter_cm":25,"distance_m":7,"bearing_deg":120},
      {"tag":"3","species":"pine","diameter_cm":30,"distance_m":10,"bearing_deg":200},
      {"tag":"4","species":"pine","diameter_cm":15,"distance_m":6,"bearing_deg":290}]}'
    api /plots/P1/reports --json '{"revision":2}'

Four years later the compass is 15° off, tree 2 has lost its tag, tree 3 seems to have shrunk, tree 4
is gone, and there's a new one:

    api /plots/P1/survey --json '{"date":"2024-06-01","trees":[
      {"tag":"1","species":"pine","diameter_cm":26,"distance_m":4,"bearing_deg":25},
      {"species":"pine","diameter_cm":31,"distance_m":7.1,"bearing_deg":135},
      {"tag":"3","species":"pine","diameter_cm":29,"distance_m":10,"bearing_deg":215},
      {"tag":"5","species":"pine","diameter_cm":11,"distance_m":8,"bearing_deg":60}]}'

The review that comes back has `"rotation":{"degrees":15.0,"needs_review":true,"alternatives":[]}`
and `"to_review":[3]`, and tree 4 is in `not_found`. Settle those, and commit:

    api /plots/P1/survey/rotation -X PUT --json '{"revision":4,"degrees":15}'
    api /plots/P1/survey/decisions --json '{"revision":5,"decisions":[{"line":3,"verdict":"accept"}]}'
    api /plots/P1/trees/4/fate -X PUT --json '{"fate":"harvested","note":"cut stump"}'
    api /plots/P1/reports --json '{"revision":7}'

## Routes

A forester may do all that a crew may, and an admin all that a forester may.

| Route | Who | What it does |
|-|-|-|
| `POST /login` `{name, password}` | anyone | Returns a bearer `token`. `POST /logout` ends it |
| `PUT /me/password` `{old_password, password}` | crew | Returns a new token |
| `POST /members` `{name, password, role}` | admin | Adds a `crew` or a `forester`. `GET /members` lists them |
| `PUT /members/:name` `{role, disabled}` | admin | Changes someone's access |
| `POST /plots` `{code, radius_m?, stand?, tolerances?}` | forester | Adds a plot |
| `PATCH /plots/:code` `{radius_m?, stand?}` | forester | Sets those that are given, where null clears one |
| `GET /plots?limit=&from=`, `GET /plots/:code` | crew | Pass a page's `next` as `from` |
| `PATCH /plots/:code/tolerances` | forester | Applies from the next upload or correction |
| `POST /plots/:code/survey` `{date, trees}` | crew | Opens a survey of the living trees, dated from 1800 to today, and returns its review |
| `GET /plots/:code/survey` | crew | The review: each line's match, doubts and candidates |
| `PUT /plots/:code/survey` `{revision, date, trees}` | crew | Replaces the upload with a corrected one |
| `DELETE /plots/:code/survey?revision=` | crew | Discards it |
| `PUT /plots/:code/survey/rotation` `{revision, degrees}` | forester | Accepts the angle or gives another, where 0 is no rotation |
| `POST /plots/:code/survey/decisions` `{revision, decisions}` | forester | Applies all of them or none |
| `GET /plots/:code/trees` | crew | The register: each tree is `alive`, `missing`, `dead` or `harvested` |
| `PUT /plots/:code/trees/:number/fate` `{fate, note?}` | crew | Confirms `dead` or `harvested`. `DELETE` takes that back |
| `POST /plots/:code/reports` `{revision}` | forester | Commits the survey, once nothing needs review |
| `GET /plots/:code/reports`, `…/reports/:number` | crew | The summaries, or one whole report |
| `GET /plots/:code/reports/:number/growth?at_least_cm=` | crew | Its figures per hectare, or 409 `no_radius` |
| `GET /stands/:name/growth?as_of=&at_least_cm=` | crew | The mean of its plots' figures, or 404 if no plot has that stand |
| `GET /healthz` | anyone | Says that the server is up |

`revision` is the plot's, as the latest review or `GET /plots/:code` shows it. If the plot has changed
since, the answer is 409 `stale`. Errors look like `{"error":"stale","message":"…"}`. To retry a write
to a plot safely, send an `idempotency-key` header. The retry gets the first reply, or 409
`already_done` if that was over 1 MB.

A plot is a circle. Its `radius_m` is 1 to 100, with two decimals, and its `stand` is a name formed like
a plot's code.

An evenly planted plot looks the same from several sides, so only a forester can settle an untagged
grid. Where clearly different angles fit about as well, and the tags don't choose among them, the
rotation needs review even if its `degrees` is 0. Its `alternatives` then has one angle for each other
fit, smallest turn first, and positive before negative. It's empty once a forester has decided.

Angles are compared by places alone. Species and size may help to choose the proposal, but keep no angle
from the forester. So an untagged plot that's crowded for its tolerances can have dozens of alternatives.

A thinned plot may have few survivors among many new trees, so there's one more rule. An angle *finds*
an earlier tree if nobody has confirmed its fate, and some line, corrected by that angle, is in its
place. Tags, species and sizes play no part. **The rotation needs review if some whole number of degrees
over `bearing_deg`, either way, finds three trees or more, and at least twice as many as no turn finds.**
The one exception is where the tags choose no turn. The best fit is then on offer, as the proposal or
among the `alternatives`, and it's the proposal if it's clearly the best.

That's checked at an upload, at a correction and when a fate is taken back, which leaves the proposal as
it is and adds to the `alternatives`. Confirming a fate changes no rotation. The rule has limits:
- A weaker fit can still be missed, and under three trees show no rotation. So the last one or two
  untagged stems of a turned grid can be taken for other trees without review.
- Chance can meet the rule, as on a cleared plot with new trees and unconfirmed harvests. There a
  forester gives 0.

A decision is `{line, verdict, tree?}`. Its verdict is `accept` (the proposal), `same_tree` (with the
`tree`'s number), `new_tree`, `missed_before` (the last crew overlooked it) or `ignored`.

| Doubt | Meaning |
|-|-|
| `species_changed`, `shrank`, `grew_too_fast` | The earlier tree can't have become this one |
| `moved` | It has the tree's tag, but isn't in its place |
| `ambiguous` | Another tree or line fits too. Or it lacks its tree's tag, and is also in the place of an unaccounted tree of any species and size |
| `tag_of_another_tree`, `duplicate_tag` | Its tag is another earlier tree's, or another line's |
| `duplicate_line` | It would add a tree, and an earlier line that isn't ignored has exactly the same species and numbers. Two different tags make them two trees |
| `near_earlier_tree` | It looks new, but stands where an earlier tree did. Or an unaccounted tree could have become it, by species and size, and it's within twice the distance that counts as that tree's place. Beyond that limit it's taken for another tree, unless it has the tag |
| `too_large_to_be_new` | It was probably missed last time |
| `outside_plot` | It would add a tree at a distance over the plot's radius, in a first survey too. If a forester keeps it, it counts. A new radius applies from the next upload or correction |
| `fate_confirmed` | Someone said that this tree was gone |
| `displaced` | A forester gave its tree to another line |
| `was_ignored` | A forester ignored it, but a line that it may have repeated has since been changed or deleted |

A tree is *unaccounted* if no line of the open survey has it, and nobody has confirmed its fate. One
that puts a line in doubt is among that line's `candidates`, if there's room among the five.

| Tolerance | Default | Meaning |
|-|-|-|
| `shrinkage_cm` | 0.5 | The tape's error. A tree may lose this much, or gain it beyond its yearly limit |
| `max_growth_cm_per_year` | 4 | Any more is impossible growth |
| `min_diameter_cm` | 10 | The thinnest tree that crews measure, which limits how large a new one can be |
| `position_m`, `bearing_deg` | 0.5, 2 | A tree is in its place within `position_m`, plus the arc of `bearing_deg` at its distance |

## Growth per hectare

Every figure uses the plot's present radius, for old reports too, so a slip can be mended. For the same
reason, **a plot that's resized in the field needs a new code.**

A report's figures are `total`, and `species`, which has an entry for each species with a tree at the
start or the end, sorted by its name, `species`. The total and each entry have two balances per hectare:
`trees`, and `basal_area`, which is the stems' cross-sections in m². Only the final figures are rounded,
trees to one decimal and the others to three.

| Figure | Meaning |
|-|-|
| `start` | The earlier trees whose fate no earlier report counted, as last measured before this survey |
| `baseline`, `new_growth`, `missed_before` | The report's lists, as measured |
| `growth` | What survivors gained since each was last measured, less any shrinkage. For `trees` it's 0 |
| `reclassified` | A survivor whose species changed leaves the old one (negative) and joins the new (positive), at its earlier diameter. Its growth goes to the new |
| `deaths`, `harvested` | As last measured, and positive |
| `end` | Survivors and added trees as measured, plus missing trees as last measured |
| `missing` | The part of `end` that wasn't found |

Except in a first report, `yearly` stands beside those two. It has the basal area's `growth`,
`new_growth`, `deaths` and `harvested` per year of 365.25 days. Each survivor's growth uses its own
interval, and the others use the time since the previous report's date.

A stand takes each plot's latest report, or with `?as_of=2020-06-01` the latest dated on or before that.
Each figure is the plain mean over those plots, where one without a species counts as 0 for it. With two
plots or more, `yearly` also has `growth_error`: the sample standard deviation of the plots' yearly
growth, over the square root of their number.

`plots` lists those used as `{code, report}`, and `left_out` the others as `{code, reason}`, both sorted
by code. The reason is `no_radius`, or else `not_remeasured` if there's no such report or it's a first
one. With none used, there's no `total`, and `species` is empty.

### Trees of sawlog size

With `?at_least_cm=30`, either route counts only trees of 30 cm or more, and its reply repeats
`at_least_cm`. That's a diameter from 0.1 to 2,000 with at most one decimal, and anything else is 400.
`start` has the trees that were that thick before the survey, and `end` those that are after it. A
species with none at either has no entry. A stand uses the same plots as without it, and one with no
such tree counts as 0.

A survivor that crosses the limit is `reclassified` at its earlier diameter, as if its species had
changed, so the total's `reclassified` needn't be 0:

| With 30, a tree that went | `start` | `reclassified` | `growth` | `end` |
|-|-|-|-|-|
| From 28 to 32 cm | | Joins at 28 | From 28 to 32 | At 32 |
| From 30 to 29.8 cm | At 30 | Leaves at 30 | | |

So `yearly` has what such a tree gained, but not the stem that it brought with it. For the whole change
in that size, compare `end` with `start`.

## What's proved, and what's tested

Proved for every route, including any that's added later (src/state.stet, src/accounting.stet):
- A new report lists each of its survey's lines once, and each earlier tree once, unless a report has
  already counted its fate. Each is in the list that its verdict or confirmed fate calls for, with the
  measurements that were saved, and nothing else is listed. So no tree has two measurements.
- A match that changes species, shrinks beyond the tolerance, grows impossibly or has a tree that was
  said to be gone is in a report only if it was decided. So is a new tree beyond the survey's radius.
- Once the matcher has raised any other doubt, or found a rotation or a choice of angles, the report
  waits for a decision. Noticing those is only tested, and a rotation that's missed holds up nothing.
- A report is saved together with its plot. There a tree that was found has its new measurement and
  date, and is no longer missing. New trees are added, and a tree that wasn't found is missing. It's
  counted as dead or harvested only if someone had confirmed that.
- Between reports, nothing in the register changes but those confirmations. No plot or tree is removed,
  and a fate that a report has counted is final.
- A committed report never changes.
- Each change to a plot raises its revision.

Proved of a plot's own methods, which are the only way to edit one:
- A decision, a rotation, a correction, a discard or a commit is refused unless it comes with the
  plot's latest revision. Nothing else changes a decision, and a refusal changes nothing.
- A commit is refused only if it's stale, there's no open survey, or something still needs review.
- Deciding lines puts a forester's name only on the verdicts that they gave, and never leaves a tree
  with two measurements.
- A plot keeps its radius and its stand until someone sets them.
- Confirming a fate, or taking one back, keeps the survey's proposed angle and drops no alternative.

Proved of the books, which are a report's exact sums of trees and of squared diameters, before they're
turned into figures per hectare (src/books.stet, src/stock.stet):
- They balance, in total and for each species: `start` plus `baseline`, `new_growth`, `missed_before`,
  `growth` and `reclassified`, less `deaths` and `harvested`, is `end`.
- `start` is the register just before the commit, and `end` is the register just after it. A tree is in
  them until a report counts its fate, even while it's missing. So a report's `end` is the `start` of
  the plot's next one, whatever fates are confirmed in between.
- Both hold with any `at_least_cm`. Then `start` and `end` are just the trees that the register had at
  that diameter or more, before the commit and after it.

Also proved: the matcher alters no measurement and no decided line, and the register shows a tree as
dead or harvested only on a confirmation.

The proofs start from the survey as it's saved, with its matches, angle and doubts, so a wrong match
that nobody doubted is reported as it stands. They cover calls that return, and assume that the store
works as documented. They're about each change, so they don't recheck what an earlier version saved.

Checked on every call: the matcher proposes no tree twice and none that's been counted as gone, and a
new survey has no decisions. Only a forester's request saves a report or a decision, and a crew's
correction can keep a decision only on the same measurement and date.

Only tested:
- That the matcher picks the right trees and the right angle, and raises the right doubts. That includes
  pairing a tree whose species or size has changed, and not calling it new.
- That a turn is raised wherever the rule above shows one, whatever the lines' species and sizes, with
  the best fit on offer, and that the order of the lines never changes a rotation.
- That every other angle that fits about as well is found, and that a line is in doubt whenever it may
  be an unaccounted tree or a duplicate.
- That a forester's verdicts all take effect, and that a verdict, a correction or a fate that's taken
  back raises the right doubts and drops no others.
- That a request is read into the right survey or verdicts, with the plot's tolerances and radius and
  the caller's name, that a bad date is refused, and that an upload isn't saved if the plot changed
  while it was being matched.
- Which verdicts outlast a new rotation or a correction.
- That each amount between `start` and `end` is under the right name, and so is `missing`. Also all that's
  made of the books: the figures per hectare and per year, a stand's choice of reports, its means and
  its error, and the rounding.
- That a request's `at_least_cm` is the one that the books are kept for, and which species get an entry.
- The replies, including the review, and a report's totals and each survivor's list of doubts.
- Roles, simultaneous requests, and what survives a crash or a failing disk.

A plot of 2,000 trees with no tags is matched in about 0.3 s. The slowest case that's known, with
10,000 trees at one spot, takes about 20 s. Each write saves its whole plot, so confirming 2,000 fates
with long notes on a plot of 2,000 trees took over 3 GB of disk.

A stand of 1,000 plots with 60 trees each answers in about 0.1 s.

Taking back a fate looks for other angles within the write's limit of 1 s. That takes 0.1 s for 2,000
trees, and up to 0.9 s with the widest tolerances. With hundreds of stems within 0.5 m of the center, or
thousands on one ring, it may be refused with 422, until a forester has decided the rotation.
