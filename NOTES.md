# Notes

## Open questions
- **Does a failure on one host stop the others?** Here it doesn't. The failed host keeps its place
  under the runbook's limit until it's undone, and then another may begin. It counts as undone even
  if the step that failed has no undo, so long as an earlier one has. So a harmful step can fail on
  every host in turn. Instead, a failure could stop more hosts beginning until a senior says so.
- **Is the step that failed undone too?** Here it is, since it may have half run. So an undo command
  has to be safe to run whether or not its step took effect.
- **Who may open an elevation?** Here any administrator may, for any runbook and any enrolled host,
  with no approval beyond the runbook's having been written. So repeat limits, and the loss of
  rights after a failure or a senior's close, last only until they open another.
- **May a holder finish or abort a host after the elevation has ended?** Here they may, and neither
  allows a command. A host whose final command succeeded with repeats left keeps its place until
  someone finishes it, and ending could do that instead. An aborted one shows as `undoing`, though
  it can only be released.
- **How long is the record kept, and is 32 MiB a day the right allowance?** Here it's kept for good,
  in memory, so the server fills in the end unless `STET_MEMORY` is raised. The allowance only slows
  that, and doesn't count runs or runbooks. Instead, old elevations could be removed or put on disk.
- **May a senior act as the people whom they invite?** Here they see the code, so they can join in
  any unused name, and that account outlasts their own. Instead, only an owner could invite.
- **Should a runbook be refused if it never uses one of its blanks?** Here it isn't, so nothing
  warns that `sh -c 'rm /x/{name}'` keeps its braces.

## What must always hold
1. A command is allowed only when every one of its arguments matches a step that's available now.
2. A blank keeps one value, of its declared type, throughout an elevation.
3. Rights fall away: steps go in order, within their repeat limits, and never come back.
4. After a failure, which is any exit code but 0, only undo commands are allowed on that host.
5. No more hosts are partway through a runbook at once than it permits, across all its elevations.
6. An elevation works only for the person who opened it, on the hosts that it names, until it ends.
7. Only senior staff write runbooks, and a runbook never changes once it's written.
8. An elevation's commands are its runbook's, filled with the values that it shows, and it ends
   within the runbook's `max_minutes`.
9. Every command that's allowed is on record, and its host waits for its outcome or a release.
10. Only its holder and senior staff see or manage an elevation. Others learn only that a runbook's
    places are taken, or that a host of theirs is partway through it.

## Other rules
- A host is partway from its first command until it's repaired, undone or released. It stays so when
  its elevation ends or the host is removed, since it may still be half repaired.
- A host runs one command of an elevation at a time, and can't be partway through one runbook in two
  elevations. Different runbooks, including a corrected copy, have separate limits.
- A step that failed can't be tried again in that elevation, even if it has repeats left.
- Undo goes from the latest step that was begun to the first, passing over steps that have no undo.
  An undo that failed may be tried again within its own `max_runs`.
- A host is stuck if it fails with nothing to undo, or an undo fails on its last try. Senior staff
  then have to release it. To spare them that for a harmless step, give it the undo /bin/true.
- A command that matches both a repeat and the next step counts as the next step.
- Ending an elevation ends its undo rights too. A command that was already allowed can still be
  reported, and the same outcome may be reported twice.
- A retry under an idempotency key gets the first grant only while that run is unreported and the
  elevation is open. Otherwise it gets 409 `spent`.
- Once a runbook is withdrawn, no elevation is opened for it and no host begins it. Hosts that are
  partway go on.
- An agent's `user` has to be the holder's name exactly, including its case.
- Removing a person ends their elevations. Keys that they made for hosts go on working.
- An invitation lasts a week, and works only while its sender is senior staff. Someone who has lost
  their password or their code is removed and invited again. Until then their name is taken, in
  either case of its letters.
- Only someone who has joined can be given a role, since the senior who invited them has their code.
- Runbooks, elevations and runs are kept for good. Refused commands aren't stored.
- One person may open 32 MiB of elevations in a UTC day, and then gets 403 `over_allowance`. An
  elevation counts 2,000 bytes, 400 for each host, and 50 more than the length of each argument,
  blank's name and value. That's about 80 usual ones for 1,000 hosts, or 8,000 for one host.
- When memory or the disk is full, no elevation is opened and no host begins (507). Hosts that are
  partway go on, and rights can be taken away, for as long as the store's small reserve lasts.
- The limits are 256 KiB for a request, 100 steps, 1,000 runs of a command, a week for an elevation
  and 1,000 hosts in one, 1,024 bytes for a value (255 for a name), and 4,096 for a template or a
  command's filled arguments.
