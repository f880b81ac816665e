# Notes

## Open questions
- **How far does "always" go in rule 18?** Once a full disk's reserve is used up, nothing can be saved,
  so a removal gets 507 until there's room. With no memory left at all, removing someone still works,
  but demoting them may get 507.

## What must always hold
1. A command is allowed only when every one of its arguments matches a step that's available now.
2. A blank keeps one value, of its declared type, throughout an elevation.
3. Rights fall away: steps go in order, within their repeat limits, and never come back.
4. After a failure, which is any exit code but 0, only undo commands are allowed on that host.
5. No more hosts are partway through a runbook at once than it permits, across all its elevations.
6. An elevation works only for its present holder, on the hosts that it names, until it ends.
7. Only senior staff write runbooks, and a runbook never changes once it's written.
8. An elevation's commands are its runbook's, filled with the values that it shows, and its minutes
   are within the runbook's `max_minutes`.
9. Every command that's allowed is on record, and its host waits for its outcome or a release.
10. Only its holder and senior staff see or manage an elevation. Others learn only that a runbook's
    places are taken, that a host of theirs is partway through it, or that it's halted, and not whose
    elevation or which host failed.
11. Once `max_failures` steps have failed since a runbook was written or last resumed, no host begins
    it until senior staff resume it.
12. A halt never takes a step or an undo from a host that's partway.
13. An elevation allows no command unless as many different senior staff as its runbook needs, none
    of them its holder, have approved exactly its hosts, values and minutes.
14. An elevation grants rights for no longer than its minutes, and never after it's denied or has
    ended.
15. Only an elevation's present holder or senior staff change who holds it.
16. A handover gives back no step, repeat or time, and never changes whom a run is on record for.
17. The room that's kept for partway hosts never goes to new elevations, runbooks or invitations, or to
    an administrator's requests that change nothing.
18. An owner can always take away anyone else's rights, and at least one owner always remains.
19. A retry under a remembered key never opens a second elevation, or uses up a second run.

## Other rules
- Any administrator may open any runbook on any enrolled host, for now. So repeat limits, and the
  loss of rights after a failure or a senior's close, last only until they open another elevation,
  which needs approvals of its own if the runbook needs any.
- A pending elevation takes no place. It ends if it's closed, its holder is removed, or it's still
  pending `max_wait_minutes` after `opened_at`, which is the time of asking. Withdrawing its runbook
  leaves it pending. Finishing, aborting or releasing one of its hosts gets 409 `wrong_stage`.
- `not_approved` comes after `no_elevation` and `ended`, and before an agent's other 403s. A denied
  elevation gives `ended`, and stays `denied` if it's closed.
- An approval or a denial is refused in this order: 403 `forbidden`, 404, 403 `own_elevation`, 409
  `not_pending`, and then 409 `withdrawn` for an approval, or 400 for a denial's `reason`. So
  even repeating an approval gets 409 `withdrawn` once the runbook is withdrawn.
- A handover is refused in this order: 404, 400 for `to`, 409 `ended`, even to its present holder, and
  409 `is_approver`. A withdrawn or halted runbook doesn't stop it, and nobody is asked to accept it.
- An elevation isn't handed to someone who has approved it (409 `is_approver`), whether it's pending or
  open. Nor is it handed to a new account with an approver's name.
- A senior may approve an elevation that they opened and then handed over. With `approvals_needed` 1,
  one senior can therefore choose and approve a repair for someone else, though never for themselves.
- A halted runbook's elevations can be approved. Approval lifts no halt or limit.
- When someone is removed or stops being senior staff, their approvals are dropped from pending
  elevations for good. Other elevations keep theirs, and open ones stay open.
- A `reason` that isn't required is still checked, kept and shown.
- A runbook isn't published if a step or an undo has a declared blank's exact `{name}` within one
  pair of single quotes. One that's already saved keeps those braces. A blank needn't be used.
- A host is partway from its first command until it's repaired, undone or released. It stays so when
  its elevation ends or the host is removed, since it may still be half repaired.
- A host runs one command of an elevation at a time, and can't be partway through one runbook in two
  elevations. Different runbooks, including a corrected copy, have separate limits and failures.
- A step that failed can't be tried again in that elevation, even if it has repeats left.
- The step that failed is undone too, since it may have half run. So an undo command has to be safe
  to run whether or not its step took effect.
- Undo goes from the latest step that was begun to the first, passing over steps that have no undo.
  An undo that failed may be tried again within its own `max_runs`.
- A host is stuck if it fails with nothing to undo, or an undo fails on its last try. Senior staff
  then have to release it. To spare them that for a harmless step, give it the undo /bin/true.
- A host's stage says how far it got, and `blocked_by` says why it can't go on. So a failed host with
  undos left stays `undoing` once its elevation has ended.
- A command that matches both a repeat and the next step counts as the next step.
- Ending an elevation ends its undo rights too. A command that was already allowed can still be
  reported, and the same outcome may be reported twice.
- A host may be finished or released after its elevation has ended, and ending doesn't finish it.
  Aborting it then gets 409 `ended`, whatever its stage.
- A retry under an idempotency key gets the first grant only while that run is unreported, the
  elevation is open, and its holder has the name that the run was allowed for, as they do if it's been
  handed back. Otherwise it gets 409 `spent`.
- A retried opening gets 201 with the elevation as it now stands, or 404 if its caller may no longer
  see it. That and an agent's retry work at any size, and with memory full. But the reply to an
  opening leaves out `hosts` if there's no memory to list them.
- A retry of any other request gets its first reply as it was, with the holder and the fields that it
  had then. It gets 409 `already_done` instead if that reply held a host's key or an invitation's code,
  was over 1 MiB, or was over 2,000 bytes with memory half full. It gets 409 `role_lowered` if its
  caller has since been demoted. Joining, signing in and changing a password are just tried again.
- Closing what has already ended, or an administrator's handover to themselves, saves nothing, not even
  its key. So its retry is answered afresh.
- Once a runbook is withdrawn, no elevation is opened for it and no host begins it. Hosts that are
  partway go on.
- A step's outcome other than 0 counts toward `max_failures` once, when it's first reported, even if
  the elevation has ended or the host was released. Failed undos and aborts don't count, and nor do
  outcomes that were saved before runbooks had `max_failures`.
- A halted runbook can still be opened. Resuming sets its count to zero, halted or not. That gives a
  failed host no steps back, and doesn't reverse a withdrawal.
- A host that can't begin is given the first reason that applies, of `withdrawn`, `halted`,
  `already_partway` and `too_many_hosts`.
- An agent's `user` has to be the holder's name exactly, including its case.
- Removing a person ends the elevations that they hold. Keys that they made for hosts go on working.
  A removal or a demotion is one small change, however many they hold or have approved.
- An invitation lasts a week, and works only while its sender is senior staff. Someone who has lost
  their password or their code is removed and invited again. Until then their name is taken, in
  either case of its letters.
- Only someone who has joined can be given a role, since the senior who invited them has their code.
- Runbooks, elevations and runs are kept for good. Refused commands aren't stored.
- One person may open 32 MiB of elevations in a UTC day, and then gets 403 `over_allowance`. An
  elevation counts 2,000 bytes, 400 for each host, and 50 more than the length of each argument,
  blank's name and value. That's about 80 usual ones for 1,000 hosts, or 8,000 for one host.
  It's charged when it's asked for, even if it's never approved, and its reason isn't counted. It
  stays charged to whoever opened it, and a handover costs nothing.
- When memory or the disk is full, opening, publishing and inviting get 507, whoever asks, and no host
  begins. Hosts that are partway go on, elevations can be decided and handed over, and rights can be
  taken away, for as long as the store's small reserve lasts. But a handover saves the elevation's
  commands again, so it may get 507 if they come to over 400 KB or 10,000 arguments.
- The limits are 256 KiB for a request, 100 steps, 1,000 runs of a command, a week for an elevation
  and 1,000 hosts in one, 1,024 bytes for a value (255 for a name), and 4,096 for a template or a
  command's filled arguments.
