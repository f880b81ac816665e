# Elevation for One Runbook

System administrators sometimes get full privileges for a repair that takes only five commands. This
HTTP service grants them just those commands instead.

Senior staff write the repair down as a *runbook*, which is a list of commands with typed blanks. An
administrator then opens an *elevation*, which is the right to follow that runbook on particular hosts,
with particular values. An *agent* on each host asks the service before it runs a command, and reports
the outcome. Rights fall away as steps finish, and a failure leaves only the commands that undo them.

## Running a repair
Build the server and start it:

    stet build
    OWNER_NAME=olga OWNER_PASSWORD='a long password' tmp/main

The first start adds that owner. A later one doesn't bring them back if another owner has removed or
demoted them. The server listens on `HOST` and `PORT` (127.0.0.1:8080), and saves its data in `DATA`
(data/). Put TLS in front of it for real use.

The examples need curl and jq. Run them in order, in bash, in a second terminal. A comment shows what
its line prints. First olga signs in, enrolls two hosts, writes a runbook and invites ann:

```sh
api() { curl -s -X "$2" "127.0.0.1:8080$3" ${1:+-H "Authorization: Bearer $1"} ${4:+--json "$4"}; }
log_in() { api "" POST /login '{"name": "'$1'", "password": "a long password"}' | jq -r .token; }

olga=$(log_in olga)
web1=$(api $olga POST /hosts '{"name": "web-1"}' | jq -r .key)
web2=$(api $olga POST /hosts '{"name": "web-2"}' | jq -r .key)
runbook=$(api $olga POST /runbooks '{
  "title": "Empty a full log",
  "blanks": {"unit": {"type": "name"}, "log": {"type": "path", "under": "/var/log"}},
  "steps": [
    {"command": "/bin/systemctl stop {unit}", "undo": {"command": "/bin/systemctl start {unit}"}},
    {"command": "/bin/truncate --size=0 {log}", "max_runs": 3},
    {"command": "/bin/systemctl start {unit}"}
  ],
  "max_hosts_at_once": 2,
  "max_minutes": 30
}' | jq -r .id)

add_person() {
  code=$(api $olga POST /people '{"name": "'$1'"}' | jq -r .code)
  api "" POST /join '{"code": "'$code'", "password": "a long password"}'
}
add_person ann
ann=$(log_in ann)
```

ann opens an elevation for both hosts. Here `ask` and `run` stand in for the agents, and don't really
run anything. web-1 goes through the steps. On web-2 the first step fails, which leaves only its undo:

```sh
id=$(api $ann POST /elevations '{"runbook": "'$runbook'", "hosts": ["web-1", "web-2"],
  "values": {"unit": "nginx", "log": "/var/log/nginx.log"}}' | jq -r .id)

ask() { api $1 POST /agent/runs '{"elevation": "'$id'", "user": "'$2'", "command": "'"$3"'"}'; }
run() {
  allowed=$(ask $1 $2 "$3" | jq -r .id)
  api $1 PUT /agent/runs/$allowed/outcome '{"exit_code": '$4'}' | jq .exit_code
}

ask $web1 ann "/bin/systemctl stop sshd" | jq -r .error          # not_available
run $web1 ann "/bin/systemctl stop nginx" 0                      # 0
run $web1 ann "/bin/truncate --size=0 /var/log/nginx.log" 0      # 0
run $web1 ann "/bin/systemctl start nginx" 0                     # 0

run $web2 ann "/bin/systemctl stop nginx" 1                      # 1
api $ann GET /elevations/$id |
  jq -r '.hosts[1].available[].command'                          # /bin/systemctl start nginx
run $web2 ann "/bin/systemctl start nginx" 0                     # 0
api $ann GET /elevations/$id | jq -c '[.hosts[].stage]'          # ["repaired","undone"]
```

## Runbooks
A command begins with a program's absolute path, and is quoted as in a shell. Pipes, `$`, `*` and
other shell syntax are refused unless they're quoted. `{name}` is a blank, bare or in double quotes.
Braces in single quotes are literal, so a declared blank's `{name}` is refused there.
A step or an undo runs at most `max_runs` times, which is 1 by default. The next one is available
once it has succeeded, and beginning that ends its repeats. An elevation lasts at most
`max_minutes`, which is 60 by default. Values are always JSON strings.

| A blank's `type` | Its value |
|-|-|
| `integer`, with `min` and `max` | A number in that range, with no + or leading zero |
| `choice`, with `options` | Exactly one of them |
| `name` | ASCII letters, digits and `._-@`, beginning with a letter or a digit |
| `path`, with `under` | A path below that folder, of the same characters, with no `.` or `..` part |

**A runbook halts once `max_failures` of its steps have failed,** across all its elevations. That's
from 1 to 1,000,000, and is its `max_hosts_at_once` by default. It's then shown with `is_halted`, and
no host begins it (403 `halted`) until senior staff resume it. Hosts that are partway go on, so more
of them may yet fail.

## Approval
A runbook with `approvals_needed` (0 to 3, and 0 by default) needs that many different senior staff
to approve each elevation, none of them its holder. The elevation needs a `reason` of 1 to 500 bytes,
and is `pending` until the last approval makes it `open`. Its minutes run from then. One denial makes
it `denied` for good. It's `ended` if it's still pending after the runbook's `max_wait_minutes` (1 to
10,080, and 1,440 by default). Here ann asks for one, and olga reads and approves it:

```sh
runbook=$(api $olga POST /runbooks '{
  "title": "Stop a service",
  "blanks": {"unit": {"type": "name"}},
  "steps": [{"command": "/bin/systemctl stop {unit}"}],
  "max_hosts_at_once": 1,
  "approvals_needed": 1
}' | jq -r .id)
id=$(api $ann POST /elevations '{"runbook": "'$runbook'", "hosts": ["web-1"],
  "values": {"unit": "nginx"}, "minutes": 10, "reason": "disk full"}' | jq -r .id)

ask $web1 ann "/bin/systemctl stop nginx" | jq -r .error               # not_approved
api $olga GET '/elevations?status=pending' | jq -a '.items[].reason'   # "disk full"
api $olga GET /elevations/$id | jq -r '.steps[].command'               # /bin/systemctl stop nginx
api $olga POST /elevations/$id/approve | jq -r .status                 # open
```

An elevation is shown with its `status`, `reason`, `minutes`, `approvals` and `denial`. Its
`expires_at` is null if it has never been open.

## Handing over
An elevation's `holder` is at first whoever opened it. While it's open or pending, they or senior
staff can hand it to a colleague, who carries on with the same progress, repeats and deadlines. Here
ann hands the approved elevation to bob, who runs its step and closes it:

```sh
add_person bob
api $ann POST /elevations/$id/handover '{"to": "bob"}' | jq -r .holder   # bob
ask $web1 ann "/bin/systemctl stop nginx" | jq -r .error                 # no_elevation
run $web1 bob "/bin/systemctl stop nginx" 0                              # 0
api $(log_in bob) POST /elevations/$id/close | jq -r .status             # ended
```

The former holder then has only what their role gives them. A command that was already allowed can
still be reported, but an agent's retry of it gets 409 `spent`. The elevation keeps its `opened_by`,
and each run keeps the `user` that it was allowed for.

`to` has to be the exact name of someone who has joined (400). An elevation can't be handed over once
it's denied or has ended (409 `ended`), or to someone who approved it (409 `is_approver`).

## Routes
The roles are `administrator`, `senior` and `owner`, and each may do all that the one before may.
Lists take `limit` and `from`, and return `items` and `next`. An error has `error` and `message`.

| Who | Route | Body, or what it does |
|-|-|-|
| Anyone | `POST /join` | `code`, `password` |
| | `POST /login` | `name`, `password`. Returns a `token` |
| | `GET /healthz` | |
| Administrator | `POST /logout`, `POST /password` | The second takes `password`, `new_password` |
| | `GET /hosts`, `/runbooks`, `/runbooks/:id` | |
| | `POST /elevations` | `runbook`, `hosts`, `values`, and perhaps `minutes` and `reason` |
| Its holder, or a senior | `GET /elevations` | With `status=pending`, only those that are pending |
| | `GET /elevations/:id` | Has the filled `steps`, each host's `stage`, and what's `available` |
| | `GET /elevations/:id/runs` | The commands that were allowed, with their outcomes |
| | `POST /elevations/:id/close` | Ends all its rights |
| | `POST /elevations/:id/handover` | `to`, the name of its next holder |
| | `POST /elevations/:id/hosts/:host/finish` | Gives up the repeats left of the final step or undo |
| | `POST /elevations/:id/hosts/:host/abort` | Treats the latest step as failed, unless the elevation has ended |
| Senior | `POST /elevations/:id/hosts/:host/release` | Ends a partway host's rights, and frees its place |
| | `POST /elevations/:id/approve`, `/elevations/:id/deny` | The second takes `reason`. Both are only for someone else's pending elevation |
| | `POST /runbooks`, `/runbooks/:id/withdraw` | |
| | `POST /runbooks/:id/resume` | Sets its count of failures to zero, and returns it |
| | `GET /runbooks/:id/partway` | The hosts that count toward its limit |
| | `POST /hosts` | `name`, and `password` if the login is over ten minutes old. Returns the agent's `key` |
| | `DELETE /hosts/:host` | Revokes that key |
| | `GET /people`, `POST /people` | `name`, as the hosts know them. Returns a `code` for /join |
| | `PUT /people/:id/role`, `DELETE /people/:id` | The first takes `role`, once they've joined. Both are only for someone of a lower role, or by one owner for another |
| Agent | `POST /agent/runs` | `elevation`, `user`, `command`. Only a 201 allows it |
| | `PUT /agent/runs/:id/outcome` | `exit_code`, where anything but 0 is a failure |
| | `GET /agent/runs` | The runs whose outcomes this host still owes |

**The agent isn't part of this project, and is trusted.** It has to name the real user, run the
reply's `arguments` once, with no shell and a clean environment, and report truthfully. It should
send a new `idempotency-key` header with each command, and the same one to retry. The service can't
see a host's symbolic links, or what an allowed program such as an editor lets its user do.

## Limits
- **The record is kept for good, in memory,** so the server fills in the end unless `STET_MEMORY` is
  raised. One person may open 32 MiB of elevations a day, which only slows that, and doesn't count
  runs or runbooks. NOTES.md has the other sizes.
- **Seniors may invite people, and are trusted with the code.** So a senior can join in any unused
  name, and that account outlasts their own. Approval therefore can't stop a dishonest senior with a
  second account.
- **A senior may approve an elevation that they opened, once they've handed it over.** They can't then
  take it back, but theirs may be its only approval.
- **A senior may release and resume for their own elevation.** So they can carry on past the limits on
  hosts and failures without asking anyone else.
- **A denial doesn't show on the next request.** Someone who was denied can ask for the same again, and
  the new elevation doesn't tell its approver so.
- **An elevation doesn't show who handed it over.** It shows only its opener and its present holder,
  and each run shows its own user.
- **A final step that succeeded with no repeats left can't be aborted** (409 `wrong_stage`). So its undo
  can't be run, even if it did the wrong thing.
- **A stolen senior's or owner's session can make a lasting account,** with no password, by inviting
  someone and giving them a role. A new password doesn't undo that, so check `GET /people`. An owner's
  session can also remove the other owners.
- **Hand someone's elevations over before removing them.** Removal ends those, and their partway hosts
  can then only be finished or released.
- **An idempotency key lasts a day,** though an elevation can last a week, and is forgotten when the
  host's key is replaced. A retry after that counts as a new request, and may use up a repeat. A key is
  for one request, so an outcome needs its own (409 `key_reused`).
- **A `reason` or a title may hold terminal escapes,** and marks that reverse text. Don't print one
  raw. `jq -a` shows them escaped.
- **Braces that are escaped with backslashes are literal, even around a blank's name.** So
  `/bin/rm /x/\{unit\}` is published with no warning, and grants `/x/{unit}`.
- **A full server's reserve can still be used up,** and an undo then gets 507. These draw on it:
  - Partway hosts' commands and outcomes, and an outcome that's reported again under a new key.
  - Closing, finishing, aborting and handing over, which two people can do back and forth.
  - Signing in, signing out and changing a password, and each elevation that expires.
  - All that senior staff do besides opening, publishing and inviting. That includes enrolling hosts,
    and repeating a request such as a resume under new keys.
- **An owner can take away someone's rights only while there's room to save the change.** Once a full
  disk's reserve is used up, a removal or a demotion gets 507 until there's room. With no memory left
  at all, removing someone still works, but demoting them may get 507.
- **Once memory is 70% full, an agent or an administrator who has used 1,000 keys in a day** may get
  507 for a request with a new one, even an undo.

## What's proved, and what's only tested
The proofs cover which commands are allowed, how a repair moves on and who may read an elevation.
Signing in, that a valid request takes effect, what a route sends, retries and crashes are only tested.

### Proved
`stet prove` shows that these hold for every input.

- **Commands.** The service decides to allow a command exactly when its arguments equal those of an
  available step or undo, on one of an open elevation's hosts, for its present holder, unless it's the
  first command of a host that may not begin. No other run is saved.
- **Beginning.** A host may not begin a runbook that's withdrawn or halted, that it's already partway
  through, or that has as many hosts partway as it permits.
- **Quoting.** A line is split or refused exactly as src/grammar.stet says. That grammar can spell any
  printable arguments. It refuses control characters other than tabs, and `;`, `|`, `&`, `<`, `>`, `$`,
  `*` and backticks in a line with no quoting.
- **Runbooks.** Publishing saves nothing unless each program that was sent is an absolute path with no
  blank in it, and each blank is declared. A saved runbook's text never changes. Each type of blank
  accepts exactly the values in the table above, up to the sizes in NOTES.md.
- **Opening.** An elevation is saved with the runbook, values, hosts and minutes that were asked for,
  within `max_minutes`, and never for a withdrawn runbook. Its commands are that runbook's, with one
  value of the right type for each blank. None of that ever changes, and its first holder is its opener.
- **Progress.** No host skips a step or an undo, goes over a repeat limit, or goes back. After an abort
  or an exit code other than 0, it runs only undos in that elevation, and is never marked repaired.
- **The record.** Each command has one run on record, and its host waits until the outcome is saved or
  it's released. A host reports only its own runs, and no saved user or exit code is changed.
- **Halting.** Each step that's reported as failed adds one to its runbook's count, which can otherwise
  only be reset to zero. The runbook is halted while that's at least `max_failures`. A halt takes no
  step or undo from a host that's partway.
- **Approval.** No elevation is open without approvals from as many different accounts as its runbook
  needs, none of them its present holder's. Only senior staff other than the holder approve or deny it,
  in their own names, while it's pending. An approval can't help to open it once its giver's demotion or
  removal is on record, even if they're promoted again.
- **Ending.** An elevation has no rights once it has been open for its minutes, by the server's clock,
  or once its denial, its ending or its holder's removal is on record. No route reverses those, or moves
  a deadline. Its hosts can then only report, be finished or be released.
- **Handovers.** The holder changes only while the elevation is open or pending. That leaves progress,
  runs, counts of failures, approvals and allowances as they were.
- **Access.** Only its holder or senior staff hand an elevation over, end it early, or finish or abort
  its hosts. The three GET routes under /elevations show it only to them. Anyone else who asks for it or
  its runs gets the same answer as if it didn't exist.
- **Answers.** The answer that's worked out for `GET /elevations/:id` has every saved step and undo, in
  order and with its repeat limit. A run's has its own id, user and arguments.

### Checked as the server runs, and not proved
A request that would break one of these fails, and saves nothing.

- Only senior staff write and resume runbooks, enroll hosts, invite people and release hosts.
- Only someone who has joined is given a role or handed an elevation.
- Nobody removes themselves or lowers their own role.
- Each elevation is charged to its opener's daily allowance.
- Everyone whose approval opens an elevation is still senior staff.
- The reader of the pending list may see each item in it.

### Only tested
`stet test --scripts` tries these. It also compares the whole server with plain models of the rules.

- **Accounts.** Signing in, invitations and finding a key's host work, and only the right people can
  change a role or remove a person, however much that person holds or has approved.
- **Requests.** Valid ones are accepted and take effect. For instance, a runbook's steps, limits and
  `approvals_needed` are saved as they were sent, a demotion or a removal goes on record, a handover
  finds the person whom `to` names and does nothing more, and a finished host frees its place. Nothing
  but resuming resets a count of failures.
- **Refusals.** They come in the right order, and cover a blank in single quotes and a bad reason.
- **Shells.** The grammar agrees with shlex and /bin/sh, and a command is shown with the right quoting.
- **Replies.** A route sends just the answer that was worked out, and an agent's 201 shows the run that
  was saved. A reply's other fields are right, such as the holder, hosts, values and minutes that an
  approver sees, and so is the pending list.
- **Privacy.** No other route gives an elevation away, and a halt doesn't show whose elevation or which
  host failed.
- **Trouble.** The server copes with retries, races, crashes, older data, full memory, a full disk and
  the largest requests. An administrator's request that changes nothing saves nothing.

### Where the proofs stop
- They trust Stet's libraries to store and find rows, and to say who is signed in and in what role.
- They don't promise room to save, so a full server can refuse a command that the rules allow (507).
- They don't vouch for data that was saved before a rule was written.
- They show that today's two agent routes act on what was sent, for the host that the key was found to
  belong to. They wouldn't show that of a route that's added later.
- They let others tell that a runbook's places are taken or that it's halted, and don't cover timing.

## Finding your way in the code
NOTES.md lists the rules that the program has to keep. src/main.stet names the modules that have routes,
and src/decision.stet decides whether a command may run. src/state.stet has the stored data, and
src/rules/ has the rules on changing it. The tests in src/scenes/ run the whole server in a simulation,
with a file for each subject. The scripts in test/ run the built server, and those in slow/ are run by
hand.
