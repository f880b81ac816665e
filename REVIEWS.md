# Reviews

## 2027-01-08, of 558366e
I found three bugs, which mostly need a server that's short of memory. I found no way to run a command
that doesn't match a step, change a blank, exceed the limit on hosts, or see or use someone else's
elevation.

I read the code, and tried these on the built server:
- Odd JSON, names, values, templates and cursors, and asking for 106 oddly quoted commands as shown.
- Former holders, a name that's used again, revoked keys, and one idempotency key on two hosts.
- Races: eight copies of an ask, twelve hosts for three places, and a handover against another
  handover, a command, an approval and a removal.
- A kill after a handover, expiry while it's down, a journal cut short, and two servers on one folder.
- 1,000 hosts with the longest commands (under 1 s to open or show), and memory half full and full.

I tried a day's wait only in a simulation. I didn't try a full disk or an older build's data.

### Bugs, worst first
R is the ticket's runbook: `/bin/stop`, with the undo `/bin/start`, and then `/bin/wipe`. L has four
commands of 4,001 bytes, and is opened for one host.

**1. With memory full, a senior's elevations are still added, and a failed host then can't be undone.**
- Input: start with `STET_MEMORY=128M`. ann's step fails on h1, and it has an undo left. Thirty
  administrators open R for 1,000 hosts until they only get 507, even after a pause (1,463 elevations).
  h1's undo still gets 201. Then sam, a senior, sends the same request to open R, again and again.
- Right: sam gets 507, and h1 goes on. NOTES.md says that when memory is full "no elevation is added",
  and keeps the reserve for partway hosts, decisions, handovers and taking rights away.
- Seen: sam got 201 83 times, until his day's allowance ran out. h1's undo, which had repeats left, then
  got 507 `memory` every time: at once, 30 s later and after a restart. With 512M it took 1,468
  elevations of L, which is also within one senior's allowance.

**2. One administrator can fill the server despite their allowance, and stop everyone's new repairs.**
- Input: start with `STET_MEMORY=256M`. bob opens R for one host, with a `reason` of 260 U+0001s. He
  hands it to himself again and again, with a new `idempotency-key` each time, until he gets 507. He
  then opens L until he gets 507.
- Right: others can still open and begin repairs. The ticket says that such a handover "changes
  nothing", and the allowance was added so that one person can't fill a server of this size in a day
  (test/built_server.py). Without the handovers, bob got 403 `over_allowance` and ann got 201.
- Seen: after 63,165 handovers, which took a minute, and 782 elevations, which is under half his
  allowance, ann got 507 on all 20 tries to open L. A waiting host of her open elevation got 507 for its
  first command. A restart made room for only 150 more of L. This takes deliberate misuse, and I saw it
  only at 128M and 256M, having tried no larger server.

**3. Some retries get 409 `already_done` in place of their first reply.**
- Input: start with `STET_MEMORY=128M`, and open L 3,400 times, so that memory is over half used but
  nothing is refused yet. Send each of these twice, under one `idempotency-key`:
  - An agent's ask for the step `/bin/sh -c 'echo a; echo a; …'`, of about 1,850 bytes.
  - `POST /elevations` of R for 20 hosts, named like web-1.example.com.
- Right: the first 201 again, as on an empty server. NOTES.md gives an agent's retry the first grant
  while the run is unreported, the elevation is open and the holder is the same. It gives "any other
  request" its first reply.
- Seen: 201 and then 409 `already_done` for both. A new key gets the agent 403 `still_running`. So if
  its first reply was lost, the step is used up, and it never gets the 201 that lets it run the command.
- Even with memory to spare, `already_done` is the answer to a retry of `POST /elevations` for 1,000
  hosts with a 4 KB first command, and of `POST /hosts` and `POST /people`. Those last two hold a secret,
  so there it may be NOTES.md that's wrong.

### For the owner to decide
I tried each of these. README.md or NOTES.md names the first four, at least in part.
- **One senior can get around approval.** sam invited `root`, joined with its code, made it a senior
  himself, and approved his own elevation with it. No owner had to act.
- **A senior can be the only approver of a repair that they chose.** sam opened one, handed it to bob,
  who wasn't asked, and approved it. bob's command got 201.
- **A removed senior's host keys go on working.** One who kept a key can list that host's unreported
  runs and report one as a success. The real agent's failure then gets 409 `already_reported`.
- **Opening another elevation gives lost steps back,** once the host is undone, if the runbook isn't
  halted and needs no approval.
- **An elevation doesn't show who handed it over, or who held it when it was approved.** tia approved
  ann's. sam, a senior, took it, was allowed a step and handed it back. Only that run names him.
- **Removing a holder strands their partway hosts,** unless the elevation is handed over first. Afterward
  a handover gets 409 `ended`, and a colleague's new elevation gets `already_partway`.
- **A `reason` may hold terminal escapes and marks that reverse text,** such as `disk full\u001b[8m`,
  which hides what follows. README.md's example prints it raw for the approver, just before the steps.
- **A final step that exits 0 with no repeats left can't be aborted** (409 `wrong_stage`), so its undo
  can't be run if it did the wrong thing.
- **An idempotency key is forgotten after a day, though an elevation can last a week.** A retry of a
  reported command got 409 `spent` after 23 hours. After 25 it got 201, as the step's next repeat.
  NOTES.md gives no such limit.
