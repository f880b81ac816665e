# Reviews

Bugs 1 to 6 have since been fixed, and one owner can now remove or demote another.

## 2027-01-08, of 558366e
I found three bugs, which mostly need a server that's short of memory. I found no way to run a command
that doesn't match a step, change a blank, exceed the limit on hosts, or see or use someone else's
elevation.

I read the code, and tried these on the built server:
- Odd JSON, names, values, templates and cursors, and asking for 106 oddly quoted commands as shown.
- Former holders, a name that's used again, revoked keys, and one idempotency key on two hosts.
- Races: eight copies of an ask, twelve hosts for three places, and a handover against another
  handover, a command, an approval and a removal.
- A kill after a handover, expiry while it's down, a journal cut short, and two servers on one folder.
- 1,000 hosts with the longest commands (under 1 s to open or show), and memory half full and full.

I tried a day's wait only in a simulation. I didn't try a full disk or an older build's data.

### Bugs, worst first
R is the ticket's runbook: `/bin/stop`, with the undo `/bin/start`, and then `/bin/wipe`. L has four
commands of 4,001 bytes, and is opened for one host.

**1. With memory full, a senior's elevations are still added, and a failed host then can't be undone.**
- Input: start with `STET_MEMORY=128M`. ann's step fails on h1, and it has an undo left. Thirty
  administrators open R for 1,000 hosts until they only get 507, even after a pause (1,463 elevations).
  h1's undo still gets 201. Then sam, a senior, sends the same request to open R, again and again.
- Right: sam gets 507, and h1 goes on. NOTES.md says that when memory is full "no elevation is added",
  and keeps the reserve for partway hosts, decisions, handovers and taking rights away.
- Seen: sam got 201 83 times, until his day's allowance ran out. h1's undo, which had repeats left, then
  got 507 `memory` every time: at once, 30 s later and after a restart. With 512M it took 1,468
  elevations of L, which is also within one senior's allowance.

**2. One administrator can fill the server despite their allowance, and stop everyone's new repairs.**
- Input: start with `STET_MEMORY=256M`. bob opens R for one host, with a `reason` of 260 U+0001s. He
  hands it to himself again and again, with a new `idempotency-key` each time, until he gets 507. He
  then opens L until he gets 507.
- Right: others can still open and begin repairs. The ticket says that such a handover "changes
  nothing", and the allowance was added so that one person can't fill a server of this size in a day
  (test/built_server.py). Without the handovers, bob got 403 `over_allowance` and ann got 201.
- Seen: after 63,165 handovers, which took a minute, and 782 elevations, which is under half his
  allowance, ann got 507 on all 20 tries to open L. A waiting host of her open elevation got 507 for its
  first command. A restart made room for only 150 more of L. This takes deliberate misuse, and I saw it
  only at 128M and 256M, having tried no larger server.

**3. Some retries get 409 `already_done` in place of their first reply.**
- Input: start with `STET_MEMORY=128M`, and open L 3,400 times, so that memory is over half used but
  nothing is refused yet. Send each of these twice, under one `idempotency-key`:
  - An agent's ask for the step `/bin/sh -c 'echo a; echo a; …'`, of about 1,850 bytes.
  - `POST /elevations` of R for 20 hosts, named like web-1.example.com.
- Right: the first 201 again, as on an empty server. NOTES.md gives an agent's retry the first grant
  while the run is unreported, the elevation is open and the holder is the same. It gives "any other
  request" its first reply.
- Seen: 201 and then 409 `already_done` for both. A new key gets the agent 403 `still_running`. So if
  its first reply was lost, the step is used up, and it never gets the 201 that lets it run the command.
- Even with memory to spare, `already_done` is the answer to a retry of `POST /elevations` for 1,000
  hosts with a 4 KB first command, and of `POST /hosts` and `POST /people`. Those last two hold a secret,
  so there it may be NOTES.md that's wrong.

### For the owner to decide
I tried each of these. README.md or NOTES.md names the first four, at least in part.
- **One senior can get around approval.** sam invited `root`, joined with its code, made it a senior
  himself, and approved his own elevation with it. No owner had to act.
- **A senior can be the only approver of a repair that they chose.** sam opened one, handed it to bob,
  who wasn't asked, and approved it. bob's command got 201.
- **A removed senior's host keys go on working.** One who kept a key can list that host's unreported
  runs and report one as a success. The real agent's failure then gets 409 `already_reported`.
- **Opening another elevation gives lost steps back,** once the host is undone, if the runbook isn't
  halted and needs no approval.
- **An elevation doesn't show who handed it over, or who held it when it was approved.** tia approved
  ann's. sam, a senior, took it, was allowed a step and handed it back. Only that run names him.
- **Removing a holder strands their partway hosts,** unless the elevation is handed over first. Afterward
  a handover gets 409 `ended`, and a colleague's new elevation gets `already_partway`.
- **A `reason` may hold terminal escapes and marks that reverse text,** such as `disk full\u001b[8m`,
  which hides what follows. README.md's example prints it raw for the approver, just before the steps.
- **A final step that exits 0 with no repeats left can't be aborted** (409 `wrong_stage`), so its undo
  can't be run if it did the wrong thing.
- **An idempotency key is forgotten after a day, though an elevation can last a week.** A retry of a
  reported command got 409 `spent` after 23 hours. After 25 it got 201, as the step's next repeat.
  NOTES.md gives no such limit.

## 2027-01-08, a second review, of 47d1a61
The code is as it was for the review above, so I looked where that didn't. I found one new bug, and two
more ways to reach its first two. All take deliberate misuse or a full disk. I saw no lost data, and no
command allowed that shouldn't have been.

I read the code, and tried these on the built server:
- Data written by three older builds (590fca0, 8802eb4 and ec3ab92), alone and in turn. It read back
  the same, and its repairs could be handed over and carried on. Going back is refused, and loses nothing.
- A full disk, with and without a restart. I faked it, by failing writes beyond a quota with ENOSPC.
- 30 kills and restarts while 120 hosts ran 8,895 commands, with retries. The record matched exactly.
- 40,000 elevations that expire while it's down, and 5,000 blanks on 1,000 hosts.
- Second owners, old sessions, replaced host keys, misspelt or misplaced fields in a runbook, and paging
  one item at a time.

### Bugs, worst first
R and L are as above, and the numbers go on from there.

**4. A senior can stop the owner from removing or demoting them.**
- Input: start with the default settings. sam, a senior, publishes R with `approvals_needed` 2 and
  `max_wait_minutes` 10080. He invites 17 administrators and joins with their codes. They open R for h1
  200,000 times between them, within their allowances, and he approves each, so all stay pending. That
  takes about a minute. olga, the owner, then sends `DELETE /people/:id` for sam, or
  `PUT /people/:id/role` with `administrator`.
- Right: 204 or 200, and sam's rights end. README.md lets an owner do both to anyone of a lower role.
  Someone who holds that many elevations can be removed (NOTES.md, and slow/many_handovers.py).
- Seen: 422 `over_cpu`, "ask for less at once", on all 20 tries, half of them after a restart. sam then
  published a runbook, opened an elevation and got 201 for its command. On four cores, demoting him
  worked at 60,000 approvals, and only on a second try at 120,000. olga could remove him once she had
  removed four of the 17, but the reply gives no hint of that.

**5. Bug 2 needs no handover, since closing an elevation again does it too. On a full disk, that takes
away other people's undos.**
- Input: as in bug 2, but bob sends `POST /elevations/:id/close` again and again for his one elevation,
  with a new `idempotency-key` each time. For the disk, ann's `/bin/stop` fails on h1, the disk fills
  until she can't open R, and then bob does the same to an elevation of R with no `reason`.
- Right: closing what has already ended changes nothing, so it shouldn't cost others their repairs.
  NOTES.md keeps the reserve for partway hosts and for taking rights away. Without the closes, h1's undo
  got 201 on the full disk.
- Seen: at 256M, after 65,083 closes and 707 elevations of L, ann got 507 on all 20 tries to open L. On
  the full disk, h1's `/bin/start` got 507 after only 1,017 closes.

**6. Bug 1 happens on a full disk too, with memory to spare.**
- Input: ann's `/bin/stop` fails on h1, and the disk fills until she can't open R. sam, a senior, then
  opens R for h1 again and again.
- Right: 507. NOTES.md says that when the disk is full "no elevation is added".
- Seen: 201, 1,288 times. h1's `/bin/start` then got 507. olga could still sign in and remove him.

### For the owner to decide
I tried each of these. README.md or NOTES.md implies the first four, at least in part.
- **An owner can never be removed or demoted.** olga made otto an owner. Removing him then got 403
  `outranked` from her, from himself, and from a new owner added by `OWNER_NAME`. So an owner who leaves
  keeps every right for good, and NOTES.md's cure for a lost password doesn't work for one.
- **A stolen session can make an account that outlasts it.** With a session over ten minutes old and no
  password, sam's `POST /hosts` got 403. The same session removed h1, invited `spare` and made it a
  senior, which enrolled h1 and got its key. olga's old session made an owner, who was still one after
  she changed her password.
- **A senior may release and resume for their own elevation.** With one approval, and limits of one host
  and one failure, sam's step failed on five hosts in turn. None was undone, and nobody else was asked.
- **A denial doesn't show on the next request.** olga denied ann's elevation. ann asked for the same
  again, and sam approved it, with `denial` null.
- **A blank that's escaped with backslashes is published with no warning,** though one in single quotes
  is refused. With `u` declared and given the value `a`, `/bin/rm -r /x/\{u\}` granted `/x/{u}`.
- **Replacing a host's key forgets its idempotency keys.** A retry of a reported command got 409 `spent`
  with the old key. With the new one it got 201, as the step's next repeat.
- **An agent can't send a command's idempotency key with its outcome too** (409 `key_reused`). README.md's
  "with each command" could be read that way.
