# Elevation for One Runbook

An HTTP service that grants an administrator only the commands in a written repair procedure.
Senior staff write a runbook. An administrator opens an elevation of it, for particular hosts and
values. Each host's agent asks before it runs a command, and reports the outcome. Rights fall away
as steps finish, and a failure leaves only the undo commands.

## Running it

    stet build
    OWNER_NAME=olga OWNER_PASSWORD='a long password' tmp/main

The first start adds that owner. It listens on `HOST` and `PORT` (127.0.0.1:8080), and saves its data
in `DATA` (data/). Put TLS in front of it. This goes through one step and its undo, with curl and jq:

```sh
api() { curl -s -X "$2" "127.0.0.1:8080$3" ${1:+-H "Authorization: Bearer $1"} ${4:+--json "$4"}; }

olga=$(api "" POST /login '{"name": "olga", "password": "a long password"}' | jq -r .token)
agent=$(api $olga POST /hosts '{"name": "web-1"}' | jq -r .key)
runbook=$(api $olga POST /runbooks '{
  "title": "Empty a full log",
  "blanks": {"unit": {"type": "name"}, "log": {"type": "path", "under": "/var/log"}},
  "steps": [
    {"command": "/bin/systemctl stop {unit}", "undo": {"command": "/bin/systemctl start {unit}"}},
    {"command": "/bin/truncate --size=0 {log}"},
    {"command": "/bin/systemctl start {unit}"},
    {"command": "/bin/systemctl status {unit}", "max_runs": 3}
  ],
  "max_hosts_at_once": 2,
  "max_minutes": 30
}' | jq -r .id)
id=$(api $olga POST /elevations '{"runbook": "'$runbook'", "hosts": ["web-1"],
  "values": {"unit": "nginx", "log": "/var/log/nginx/access.log"}}' | jq -r .id)

ask() { api $agent POST /agent/runs '{"elevation": "'$id'", "user": "olga", "command": "'"$1"'"}'; }
ask "/bin/systemctl stop sshd" | jq -r .error                  # not_available
run=$(ask "/bin/systemctl stop nginx" | jq -r .id)
api $agent PUT /agent/runs/$run/outcome '{"exit_code": 1}' | jq -c .arguments
api $olga GET /elevations/$id | jq -r '.hosts[0].available[].command'   # /bin/systemctl start nginx
```

## Runbooks
A command begins with a program's absolute path, and is quoted as in a shell. Pipes, `$`, `*` and
other shell syntax are refused unless they're quoted. `{name}` is a blank, except in single quotes.
A step or an undo runs at most `max_runs` times, which is 1 by default. The next one is available
once it has succeeded, and beginning that ends its repeats. An elevation lasts at most
`max_minutes`, which is 60 by default. Values are always JSON strings.

| A blank's `type` | Its value |
|-|-|
| `integer`, with `min` and `max` | A number in that range, with no + or leading zero |
| `choice`, with `options` | Exactly one of them |
| `name` | ASCII letters, digits and `._-@`, beginning with a letter or a digit |
| `path`, with `under` | A path below that folder, of the same characters, with no `.` or `..` part |

## Routes
The roles are `administrator`, `senior` and `owner`, and each may do all that the one before may.
Lists take `limit` and `from`, and return `items` and `next`. An error has `error` and `message`.

| Who | Route | Body, or what it does |
|-|-|-|
| Anyone | `POST /join` | `code`, `password` |
| | `POST /login` | `name`, `password`. Returns a `token` |
| | `GET /healthz` | |
| Administrator | `POST /logout`, `POST /password` | The second takes `password`, `new_password` |
| | `GET /hosts`, `/runbooks`, `/runbooks/:id` | |
| | `POST /elevations` | `runbook`, `hosts`, `values`, and perhaps `minutes` |
| Its holder, or a senior | `GET /elevations`, `/elevations/:id` | The second has each host's `stage`, and what's `available` |
| | `GET /elevations/:id/runs` | The commands that were allowed, with their outcomes |
| | `POST /elevations/:id/close` | Ends all its rights |
| | `POST /elevations/:id/hosts/:host/finish` | Gives up the repeats left of the final step or undo |
| | `POST /elevations/:id/hosts/:host/abort` | Treats the latest step as failed |
| Senior | `POST /elevations/:id/hosts/:host/release` | Ends a partway host's rights, and frees its place |
| | `POST /runbooks`, `/runbooks/:id/withdraw` | |
| | `GET /runbooks/:id/partway` | The hosts that count toward its limit |
| | `POST /hosts` | `name`, and `password` if the login is over ten minutes old. Returns the agent's `key` |
| | `DELETE /hosts/:host` | Revokes that key |
| | `GET /people`, `POST /people` | `name`, as the hosts know them. Returns a `code` for /join |
| | `PUT /people/:id/role`, `DELETE /people/:id` | The first takes `role`. Both are only for someone of a lower role |
| Agent | `POST /agent/runs` | `elevation`, `user`, `command`. Only a 201 allows it |
| | `PUT /agent/runs/:id/outcome` | `exit_code`, where anything but 0 is a failure |
| | `GET /agent/runs` | The runs whose outcomes this host still owes |

**The agent isn't part of this project, and is trusted.** It has to name the real user, run the
reply's `arguments` once, with no shell and a clean environment, and report truthfully. It should
send a new `idempotency-key` header with each command, and the same one to retry. The service can't
see a host's symbolic links, or what an allowed program such as an editor lets its user do.

## What's proved
- The decision allows a list of arguments exactly when it equals that of an available step, the user
  holds the elevation, the host is in it, and it hasn't ended. A host that's beginning also needs a
  free place, in a runbook that isn't withdrawn and that it isn't already partway through.
- No route saves a run that doesn't match an available step of an open elevation.
- No route lets a host skip a step or an undo, go over a repeat limit, or go back. After a failure,
  it's allowed only undo commands.
- No route lets a host begin if that would put more hosts partway than the runbook permits.
- Filling in a runbook gives each blank the same value in every step and undo, and only one that
  its type accepts. An integer is in range, a choice is an option, a name isn't an option or a path,
  and a path begins with its folder and has no `..`.
- No route edits a runbook's text, or an elevation's holder, values, commands, hosts or expiry, or
  opens an elevation again.

These proofs take the store's word for how its tables and indexes work.

**Checked on every change:** only senior staff write runbooks, enroll hosts, invite people and
release hosts.

**Only tested:** splitting lines and templates (against shlex and /bin/sh), signing in, who may see
or manage an elevation, and the routes' passing of requests and outcomes to the proved code and of
its answers back. So are retries, races, crashes and the largest requests. The whole server is also
compared with a plain model of the rules.
