# Notes

## Open questions about the spec

- **Who is the "someone" who confirms a fate?** Anyone who is signed in, since it's the crew who
  sees the stump. It reaches a report only when a forester commits one.
- **What are the tolerances?** The spec gives no numbers, so each plot has its own, with defaults
  that suit a fast plantation. A forester should check those.
- **Which survey is right when the bearings are rotated?** The plot's first one is taken as right,
  and later ones are turned to fit it.
- **Does one server hold more than one company?** No. Everyone who is signed in sees every plot.

## Rules that must always hold

1. An earlier tree matches at most one new measurement, and a measurement at most one earlier tree.
2. A tree that wasn't found stays missing until someone confirms its fate.
3. Shrinkage beyond tolerance, a change of species or impossible growth never reaches a report
   unless a forester has decided that match.
4. Only a forester decides a match or commits a report, and only on the data that they last saw.
5. A report accounts for every tree and every measurement once. No death is counted twice.
6. A committed report never changes, and nothing that the server has acknowledged is lost.
