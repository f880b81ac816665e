# Notes

## What must always hold
1. A command is allowed only when every one of its arguments matches a step that's available now.
2. A blank keeps one value, of its declared type, throughout an elevation.
3. Rights fall away: steps go in order, within their repeat limits, and never come back.
4. After a failure, which is any exit code but 0, only undo commands are allowed on that host.
5. No more hosts are partway through a runbook at once than it permits, across all its elevations.
6. An elevation works only for its present holder, on the hosts that it names, until it ends.
7. Only senior staff write runbooks, and a runbook never changes once it's written.
8. An elevation's commands are its runbook's, filled with the values that it shows, and its minutes
   are within the runbook's `max_minutes`.
9. Every command that's allowed is on record, and its host waits for its outcome or a release.
10. Only its holder and senior staff see or manage an elevation. Others learn only that a runbook's
    places are taken, that a host of theirs is partway through it, or that it's halted, and not whose
    elevation or which host failed.
11. Once `max_failures` steps have failed since a runbook was written or last resumed, no host begins
    it until senior staff resume it.
12. A halt never takes a step or an undo from a host that's partway.
13. An elevation allows no command unless as many different senior staff as its runbook needs, none
    of them its holder, have approved exactly its hosts, values and minutes.
14. An elevation grants rights for no longer than its minutes, and never after it's denied or has
    ended.
15. Only an elevation's present holder or senior staff change who holds it.
16. A handover gives back no step, repeat or time, and never changes whom a run is on record for.
17. The room that's kept for partway hosts never goes to new elevations, runbooks or invitations, or to
    an administrator's requests that change nothing.
18. An owner can take away anyone else's rights, as long as there's room to save the change, and at
    least one owner always remains.
19. A retry under a remembered key never opens a second elevation, or uses up a second run.

## Other rules

### People
- An invitation lasts a week, and works only while its sender is senior staff. A name is taken, in
  either case of its letters, until its person is removed. So someone who has lost their password or
  their code is removed and invited again.
- When someone is removed or stops being senior staff, their approvals are dropped from pending
  elevations for good. Other elevations keep theirs, and keys that they made for hosts go on working.

### Runbooks
- A declared blank needn't be used. It's refused in single quotes only if its exact `{name}` is within
  one pair of them.
- Once a runbook is withdrawn, no elevation of it is opened or approved, and no host begins it. Hosts
  that are partway go on, and pending elevations stay pending. A withdrawal can't be reversed.
- A step's outcome other than 0 counts toward `max_failures` once, when it's first reported, even if
  the elevation has ended or the host was released. Failed undos and aborts don't count, and nor do
  outcomes that were saved before runbooks had `max_failures`.
- Elevations of a halted runbook can be opened and approved. A runbook that isn't halted can be
  resumed, which starts its count again.
- Different runbooks, including a corrected copy, have separate limits and failures.

### Elevations
- Any administrator may open any runbook on any enrolled host. So repeat limits, and the loss of
  rights after a failure or a senior's close, last only until they open another elevation, which needs
  approvals of its own if the runbook needs any.
- A `reason` that isn't required is still checked, kept and shown.
- A pending elevation takes no place, and its wait runs from `opened_at`, which is the time of asking.
  Finishing, aborting or releasing one of its hosts gets 409 `wrong_stage`.
- Closing an elevation or removing its holder ends it, whether it's open or pending, and ends its undo
  rights too. A denied one stays `denied`.
- Nobody is asked to accept a handover. A new account with an approver's name counts as that approver.

### Hosts
- An agent's `user` has to be the holder's name exactly, including its case.
- A host is partway from its first command until it's repaired, undone or released. It stays so when
  its elevation ends or the host is removed, since it may still be half repaired.
- A host's `stage` says how far it got, and `blocked_by` says why it can't go on.
- A command that matches both a repeat and the next step counts as the next step.
- The same outcome may be reported twice.
- Undo goes from the latest step that was begun to the first, passing over steps that have no undo.
  That includes the step that failed, since it may have half run, so an undo command has to be safe
  whether or not its step took effect. An undo that failed may be tried again within its `max_runs`.
- A host is stuck if it fails with nothing to undo, or an undo fails on its last try. Senior staff
  then have to release it. To spare them that for a harmless step, give it the undo /bin/true.

### The order of refusals
- An agent's ask gets the first 403 that applies, of `no_elevation`, `ended` (also for a denied
  elevation), `not_approved`, `still_running`, `not_available`, `withdrawn`, `halted`,
  `already_partway` and `too_many_hosts`.
- An approval or a denial gets 403 `forbidden`, 404, 403 `own_elevation`, 409 `not_pending`, and then
  409 `withdrawn` for an approval, even a repeated one, or 400 for a denial's `reason`.
- A handover gets 404, 400 for `to`, 409 `ended`, even to its present holder, and then 409
  `is_approver`.
- An abort gets 409 `ended` once its elevation has ended, whatever the host's stage.

### Retries
A retry under an idempotency key changes nothing, and its answer depends on the request:

| Request | What its retry gets |
|-|-|
| An agent's ask | The first grant, at any size and with memory full. But it gets 409 `spent` unless the host is still running that command, the elevation is open, and its holder has the name that the run was allowed for, as they do if it's been handed back. |
| An opening | 201 with the elevation as it now stands, at any size and with memory full, or 404 if its caller may no longer see it. |
| Any other | Its first reply as it was. It gets 409 `already_done` instead if that reply held a host's key or an invitation's code, was over 1 MiB, or was over 2,000 bytes with memory half full. It gets 409 `role_lowered` if its caller has since been demoted. |

Some requests leave no key behind, so their retries count as new. Those are joining, signing in,
changing a password, closing what has already ended, and an administrator's handover to themselves.

### Sizes and room
- The limits are 256 KiB for a request, 100 steps, 1,000 runs of a command, a week for an elevation
  and 1,000 hosts in one, 1,024 bytes for a value (255 for a name), and 4,096 for a template or a
  command's filled arguments.
- A person's 32 MiB of elevations is for a UTC day, and beyond it they get 403 `over_allowance`. An
  elevation counts 2,000 bytes, 400 for each host, and 50 more than the length of each argument,
  blank's name and value. That's about 80 usual ones for 1,000 hosts, or 8,000 for one host. It's
  charged to its opener when it's asked for, even if it's never approved or is handed over.
- Refused commands aren't stored.
- A removal or a demotion is one small change, however many elevations they hold or have approved.
- When memory or the disk is full, opening, publishing and inviting get 507, whoever asks, and no host
  begins. A handover saves the elevation's commands again, so it may get 507 too if they come to over
  400 KB or 10,000 arguments.
- The reply to an opening leaves out `hosts` if there's no memory to list them.
