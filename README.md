# Tree Plot Remeasurement

An HTTP service that matches a crew's new tree measurements to a sample plot's previous survey. It
finds trees with lost or misread tags by position and size, and detects rotated bearings. A forester
decides the doubtful matches, and commits a report of survivors, deaths, harvested trees and new growth.

## Running it

    stet build
    ADMIN_NAME=root ADMIN_PASSWORD='a long password' tmp/main

It listens on `HOST` and `PORT` (127.0.0.1:8080), and keeps its data in the folder `DATA` (data/).
The two ADMIN settings add the first admin. Behind a proxy, set `HOSTS` to the server's names.

## A plot, measured twice

Log in, add a plot, and commit its first survey:

    TOKEN=$(curl -s 127.0.0.1:8080/login --json '{"name":"root","password":"a long password"}' |
      sed 's/.*"token":"\([^"]*\)".*/\1/')
    api() { path=$1; shift; curl -s -w '\n' -H "Authorization: Bearer $TOKEN" "127.0.0.1:8080$path" "$@"; }

    api /plots --json '{"code":"P1"}'
    api /plots/P1/survey --json '{"date":"2020-06-01","trees":[
      {"tag":"1","species":"pine","diameter_cm":20,"distance_m":4,"bearing_deg":10},
      {"tag":"2","species":"pine","diameter_cm":25,"distance_m":7,"bearing_deg":120},
      {"tag":"3","species":"pine","diameter_cm":30,"distance_m":10,"bearing_deg":200},
      {"tag":"4","species":"pine","diameter_cm":15,"distance_m":6,"bearing_deg":290}]}'
    api /plots/P1/reports --json '{"revision":2}'

Four years later the compass is 15° off, tree 2 has lost its tag, tree 3 seems to have shrunk, tree 4
is gone, and there's a new one:

    api /plots/P1/survey --json '{"date":"2024-06-01","trees":[
      {"tag":"1","species":"pine","diameter_cm":26,"distance_m":4,"bearing_deg":25},
      {"species":"pine","diameter_cm":31,"distance_m":7.1,"bearing_deg":135},
      {"tag":"3","species":"pine","diameter_cm":29,"distance_m":10,"bearing_deg":215},
      {"tag":"5","species":"pine","diameter_cm":11,"distance_m":8,"bearing_deg":60}]}'

The review that comes back has `"rotation":{"degrees":15.0,"needs_review":true}` and
`"to_review":[3]`, and tree 4 is in `not_found`. Settle those, and commit:

    api /plots/P1/survey/rotation -X PUT --json '{"revision":4,"degrees":15}'
    api /plots/P1/survey/decisions --json '{"revision":5,"decisions":[{"line":3,"verdict":"accept"}]}'
    api /plots/P1/trees/4/fate -X PUT --json '{"fate":"harvested","note":"cut stump"}'
    api /plots/P1/reports --json '{"revision":7}'

## Routes

A forester may do all that a crew may, and an admin all that a forester may.

| Route | Who | What it does |
|-|-|-|
| `POST /login` `{name, password}` | anyone | Returns a bearer `token`. `POST /logout` ends it |
| `PUT /me/password` `{old_password, password}` | crew | Returns a new token |
| `POST /members` `{name, password, role}` | admin | Adds a `crew` or a `forester`. `GET /members` lists them |
| `PUT /members/:name` `{role, disabled}` | admin | Changes someone's access |
| `POST /plots` `{code, tolerances?}` | forester | Adds a plot |
| `GET /plots?limit=&from=`, `GET /plots/:code` | crew | Pass a page's `next` as `from` |
| `PATCH /plots/:code/tolerances` | forester | Applies from the next upload or correction |
| `POST /plots/:code/survey` `{date, trees}` | crew | Opens a survey of the living trees, and returns its review |
| `GET /plots/:code/survey` | crew | The review: each line's match, doubts and candidates |
| `PUT /plots/:code/survey` `{revision, date, trees}` | crew | Replaces the upload with a corrected one |
| `DELETE /plots/:code/survey?revision=` | crew | Discards it |
| `PUT /plots/:code/survey/rotation` `{revision, degrees}` | forester | Accepts the angle, gives another, or rejects it with 0 |
| `POST /plots/:code/survey/decisions` `{revision, decisions}` | forester | Applies all of them or none |
| `GET /plots/:code/trees` | crew | The register: each tree is `alive`, `missing`, `dead` or `harvested` |
| `PUT /plots/:code/trees/:number/fate` `{fate, note?}` | crew | Confirms `dead` or `harvested`. `DELETE` takes that back |
| `POST /plots/:code/reports` `{revision}` | forester | Commits the survey, once nothing needs review |
| `GET /plots/:code/reports`, `…/reports/:number` | crew | The summaries, or one whole report |
| `GET /healthz` | anyone | Says that the server is up |

`revision` is the plot's, as the latest review or `GET /plots/:code` shows it. If the plot has changed
since, the answer is 409 `stale`. Errors look like `{"error":"stale","message":"…"}`. To retry a write
to a plot safely, send an `idempotency-key` header.

A decision is `{line, verdict, tree?}`. Its verdict is `accept` (the proposal), `same_tree` (with the
`tree`'s number), `new_tree`, `missed_before` (the last crew overlooked it) or `ignored`.

| Doubt | Meaning |
|-|-|
| `species_changed`, `shrank`, `grew_too_fast` | The earlier tree can't have become this one |
| `moved` | It has the tree's tag, but isn't in its place |
| `ambiguous` | Another tree or line fits too |
| `tag_of_another_tree`, `duplicate_tag` | Its tag is another earlier tree's, or another line's |
| `near_earlier_tree` | It looks new, but stands where an earlier tree did |
| `too_large_to_be_new` | It was probably missed last time |
| `fate_confirmed` | Someone said that this tree was gone |
| `displaced` | A forester gave its tree to another line |

| Tolerance | Default | Meaning |
|-|-|-|
| `shrinkage_cm` | 0.5 | The tape's error. A tree may lose this much, or gain it beyond its yearly limit |
| `max_growth_cm_per_year` | 4 | Any more is impossible growth |
| `min_diameter_cm` | 10 | The thinnest tree that crews measure, which limits how large a new one can be |
| `position_m`, `bearing_deg` | 0.5, 2 | A tree is in its place within `position_m`, plus the arc of `bearing_deg` at its distance |

## What's proved, and what's tested

Proved, for every input:
- A forester's decision never leaves a tree with two measurements, and no report lists a tree as a
  survivor twice. A measurement has room for only one tree.
- A survivor that changed species, shrank beyond the tolerance or grew too fast is in a report only if
  its line was decided. So is a rotation.
- A commit leaves a tree that wasn't found missing, and lists it so, unless its fate was confirmed. A
  report has a tree as dead or harvested only on such a confirmation, and its fate is then final: no
  later report counts it as dead, harvested or a survivor.
- No route changes or removes a committed report.

Checked on every call: the matcher proposes no tree twice, and only a forester's request saves a
decision or a report.

Only tested: that the matcher picks the right trees and the right angle, including that it pairs a
tree whose species or size has changed, and doesn't call it new. Also the other doubts, a report's
remaining lists and its totals, revisions, roles, simultaneous requests, and what survives a crash or a
failing disk.

A plot of 2,000 trees with no tags is matched in about 0.3 s. The worst case that the limits allow,
with 10,000 trees at one spot, takes about 7 s.
