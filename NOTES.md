# Notes

## Open questions about the spec
- **Is a pipe that's out of tune, but holding still, work?** The spec picks out "the pipes that
  really drift", so it isn't on the work list. It's reported as off pitch, and the summary counts it.
- **How much drift matters?** The spec gives no figure. Each organ has a tolerance, which is 3 cents
  unless its voicer sets another.
- **What shape is a temperature response?** It's taken as a straight line, in cents per °C.
- **Who is "the church"?** An organ belongs to the voicer who registered it. The church has no
  account, and reads the summary through a link that the voicer gives it and can withdraw.

## Rules that must always hold
1. A change that temperature explains never puts a pipe on the work list.
2. Drift is never measured across an adjustment.
3. A rank that's deliberately tuned sharp keeps its offset: it isn't called out of tune for it, and
   I'm never told to tune it away.
4. A pipe that several keys or stops share is counted exactly once.
5. A pipe that has really drifted is never left off the work list.
6. Nobody else can read or change my records. The church sees its summary, and nothing more.
7. What the service has acknowledged is never lost, unless I delete it.
