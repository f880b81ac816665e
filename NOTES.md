# Notes

## Open questions
- **Does a failure on one host stop the others?** Here it doesn't. The failed host keeps its place
  under the runbook's limit until it's undone, so failures can't spread beyond that limit.
- **Is the step that failed undone too?** Here it is, since it may have half run. So an undo command
  has to be safe to run whether or not its step took effect.
- **Who may open an elevation?** Here any administrator may, for any runbook and any enrolled host,
  with no approval beyond the runbook's having been written.

## What must always hold
1. A command is allowed only when every one of its arguments matches a step that's available now.
2. A blank keeps one value, of its declared type, throughout an elevation.
3. Rights fall away: steps go in order, within their repeat limits, and never come back.
4. After a failure, only undo commands are allowed on that host.
5. No more hosts are partway through a runbook at once than it permits, across all its elevations.
6. An elevation works only for the person who opened it, on the hosts that it names, until it ends.
7. Only senior staff write runbooks, and a runbook never changes once it's written.
