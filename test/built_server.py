#!/usr/bin/env python3
"""Tries the built server on what a simulation can't show: real commands, a real kill, a real
shell's quoting, the largest requests that the limits allow, and running out of memory."""
import http.client
import json
import os
import random
import shlex
import string
import subprocess
import time
from concurrent.futures import ThreadPoolExecutor

MAX_BODY = 262_144


def start(**more_settings):
    settings = {"OWNER_NAME": "olga", "OWNER_PASSWORD": "a long password"}
    started = subprocess.Popen(
        [os.environ["PROGRAM"]],
        env=os.environ | settings | more_settings,
        stdout=subprocess.PIPE,
        stderr=open("server.log", "a"),
    )
    assert started.stdout.readline(), "the server didn't start"
    return started


def send(token, method, path, body=None, key=None):
    connection = http.client.HTTPConnection("127.0.0.1", int(os.environ["PORT"]), timeout=60)
    headers = {"content-type": "application/json"}
    if token:
        headers["authorization"] = f"Bearer {token}"
    if key:
        headers["idempotency-key"] = key
    began = time.monotonic()
    text = None if body is None else json.dumps(body, separators=(",", ":"))
    connection.request(method, path, text, headers)
    reply = connection.getresponse()
    data = reply.read()
    connection.close()
    if (elapsed := time.monotonic() - began) > 0.2:
        print(f"{method} {path[:60]} took {elapsed:.2f} s for {len(data)} bytes")
    return reply.status, json.loads(data or "null")


def call(token, method, path, body=None):
    status, reply = send(token, method, path, body)
    assert status < 300, (method, path, status, reply)
    return reply


def log_in(name):
    return call(None, "POST", "/login", {"name": name, "password": "a long password"})["token"]


def stop():
    server.terminate()
    assert server.wait(30) == 0, "the server didn't stop cleanly"


def start_afresh(folder, memory):
    global server, olga
    stop()
    server = start(DATA=folder, STET_MEMORY=memory)
    olga = log_in("olga")


def enroll(host):
    return call(olga, "POST", "/hosts", {"name": host})["key"]


def publish(steps, blanks={}, at_once=1, **terms):
    runbook = {"title": "Repair", "blanks": blanks, "steps": steps, "max_hosts_at_once": at_once}
    return call(olga, "POST", "/runbooks", runbook | terms)["id"]


def open_elevation(steps, hosts, blanks={}, values={}, at_once=1):
    opening = {"runbook": publish(steps, blanks, at_once), "hosts": hosts, "values": values}
    return call(olga, "POST", "/elevations", opening)["id"]


def ask(key, elevation, command, user="olga"):
    asking = {"elevation": elevation, "user": user, "command": command}
    return send(key, "POST", "/agent/runs", asking)


def report(key, run, exit_code):
    call(key, "PUT", f"/agent/runs/{run['id']}/outcome", {"exit_code": exit_code})


def act_as_agent(key, elevation, command):
    """Returns whether the command was allowed."""
    status, run = ask(key, elevation, command)
    assert status in (201, 403), run
    if status == 201:
        report(key, run, subprocess.run(run["arguments"]).returncode)
    return status == 201


def undo_after_a_kill():
    global server
    key = enroll("real")
    steps = [
        {"command": "/bin/mkdir {folder}", "undo": {"command": "/bin/rmdir {folder}"}},
        {"command": "/bin/sh -c 'exit 3'"},
        {"command": "/bin/mkdir {folder}/inner"},
    ]
    elevation = open_elevation(steps, ["real"], {"folder": {"type": "name"}}, {"folder": "made"})
    assert act_as_agent(key, elevation, "/bin/mkdir made") and os.path.isdir("made")
    assert act_as_agent(key, elevation, '/bin/sh -c "exit 3"')

    server.kill()
    server.wait()
    server = start()
    assert call(olga, "GET", "/runbooks")["items"][0]["is_halted"]
    assert not act_as_agent(key, elevation, "/bin/mkdir made/inner")
    assert act_as_agent(key, elevation, "/bin/rmdir made") and not os.path.exists("made")


def split_by_shell(line):
    printed = subprocess.check_output(["/bin/sh", "-c", "printf '%s\\0' " + line], text=True)
    return printed.split("\0")[:-1]


def split_as_a_shell_does():
    key, rng, accepted = enroll("quoting"), random.Random(1), 0
    for _ in range(600):
        pieces = rng.choices(["a", " ", "'", '"', "\\"] * 6 + list("$;*#~=%é!`"), k=rng.randint(1, 8))
        line = "/bin/echo " + "".join(pieces)
        status, reply = ask(key, "none", line)
        if status == 400:
            continue

        accepted += 1
        run = ask(key, open_elevation([{"command": line}], ["quoting"]), line)[1]
        assert run["arguments"] == split_by_shell(line), line
    assert accepted > 100


def quote_each_mark_as_a_shell_does():
    key = enroll("marks")
    for mark in string.punctuation:
        for form in ("X", "aXb", r"\X", "'X'", r"'\X'", '"X"', r'"\X"'):
            line = "/bin/echo " + form.replace("X", mark)
            if ask(key, "none", line)[0] == 400:
                assert form != r"\X", line
                continue

            arguments = split_by_shell(line)
            elevation = open_elevation([{"command": shlex.join(arguments)}], ["marks"])
            assert ask(key, elevation, line)[1].get("arguments") == arguments, line


def largest_requests():
    hosts = [f"{number:04}".ljust(253, "h") for number in range(1000)]
    with ThreadPoolExecutor(8) as pool:
        keys = list(pool.map(enroll, hosts))

    relief = add_administrator("relief")[1]

    # Each runbook is nearly a whole body, and its commands fill in to 4,096 bytes or nearly so.
    many_words = "/x" + " a" * 630 + " {v}" * 2 + " " + "b" * 4
    long_words = "/x" + " {v}" * 3 + " " + "b" * 1022
    for template in (many_words, long_words):
        value = "'" * 1024
        steps = [{"command": template, "max_runs": 1000, "undo": {"command": template}}] * 100
        blanks = {"v": {"type": "choice", "options": [value]}}
        elevation = open_elevation(steps, hosts, blanks, {"v": value}, at_once=500)
        command = call(olga, "GET", f"/elevations/{elevation}")["hosts"][0]["available"][0]["command"]

        def begin(key):
            status, run = ask(key, elevation, command)
            if status == 201:
                report(key, run, 0)
            return status

        with ThreadPoolExecutor(8) as pool:
            statuses = list(pool.map(begin, keys))
        assert statuses.count(201) == 500 and statuses.count(403) == 500

        call(olga, "POST", f"/elevations/{elevation}/handover", {"to": "relief"})
        call(relief, "POST", f"/elevations/{elevation}/handover", {"to": "olga"})
        shown = call(olga, "GET", f"/elevations/{elevation}")
        assert sum(len(host["available"]) for host in shown["hosts"]) == 1000
        assert call(olga, "GET", f"/elevations/{elevation}/runs?limit=200")["items"]

    # The last of those again, with the most approvals and the longest reasons.
    runbook = publish(steps, blanks, approvals_needed=3, max_wait_minutes=10_080)
    reason = {"reason": "r" * 500}
    opening = {"runbook": runbook, "hosts": hosts, "values": {"v": value}} | reason
    seniors = [add_senior(f"senior-{number}")[1] for number in range(3)]
    approved, denied = (call(olga, "POST", "/elevations", opening)["id"] for _ in range(2))
    retrying = opening | {"runbook": shown["runbook"]}
    first, again = (send(seniors[0], "POST", "/elevations", retrying, key="k") for _ in range(2))
    assert first[0] == 201 and again == first
    shown = call(seniors[0], "GET", f"/elevations/{approved}")
    assert [(step["command"], step["undo"]["command"]) for step in shown["steps"]] == [
        (command, command)
    ] * 100
    assert call(seniors[0], "POST", f"/elevations/{denied}/deny", reason)["status"] == "denied"
    for senior in seniors:
        assert ask(keys[0], approved, command)[1]["error"] == "not_approved"
        call(senior, "POST", f"/elevations/{approved}/approve")
    assert ask(keys[0], approved, command)[1]["arguments"] == split_by_shell(command)

    # Thousands of blanks, and tens of thousands of quoted braces, of which only the last names one.
    blanks = {f"b{number}": {"type": "name"} for number in range(5000)}
    for braces in (" '{a}'" * 680, " '" + "{" * 4080 + "}'"):
        steps = [{"command": "/x" + braces}] * 33
        publish(steps, blanks)
        steps.append({"command": "/x '{b4999}'"})
        runbook = {"title": "Repair", "blanks": blanks, "steps": steps, "max_hosts_at_once": 1}
        assert send(olga, "POST", "/runbooks", runbook)[1]["field"] == "steps[33].command"

    # A busy day fits in one allowance: 50 repairs of the whole fleet, and one of each host alone.
    busy = add_administrator("busy")[1]
    undo = {"command": "/bin/systemctl start nginx"}
    runbook = publish([{"command": "/bin/systemctl stop nginx", "undo": undo}] * 10)
    for chosen in [hosts] * 50 + [[host] for host in hosts]:
        call(busy, "POST", "/elevations", {"runbook": runbook, "hosts": chosen})

    for path in ("/hosts", "/runbooks", "/elevations"):
        assert call(olga, "GET", f"{path}?limit=200")["items"]
    for command in ("a" * (MAX_BODY - 100), "a " * (MAX_BODY // 2 - 50)):
        assert ask(keys[0], elevation, command)[0] == 403
    assert ask(keys[0], elevation, "a" * MAX_BODY)[0] == 413
    handover = {"to": "a" * (MAX_BODY - 100)}
    assert send(olga, "POST", f"/elevations/{elevation}/handover", handover)[1]["field"] == "to"


def add_administrator(name):
    """Returns their id and their token."""
    invited = call(olga, "POST", "/people", {"name": name})
    call(None, "POST", "/join", {"code": invited["code"], "password": "a long password"})
    return invited["id"], log_in(name)


def add_senior(name):
    person, token = add_administrator(name)
    call(olga, "PUT", f"/people/{person}/role", {"role": "senior"})
    return person, token


def fill_memory():
    """It takes many people, since each has an allowance."""
    enroll("filler")
    opening = {"runbook": publish([{"command": "/" + "x" * 4000}] * 4), "hosts": ["filler"]}
    tokens = [add_administrator(f"filler-{number}")[1] for number in range(20)]
    for token in tokens:
        statuses = [send(token, "POST", "/elevations", opening)[0] for _ in range(500)]
        if statuses[-100:] == [507] * 100:
            return
    assert False, "memory didn't fill"


def undo_when_memory_is_full():
    start_afresh("full", memory="128M")
    key = enroll("failing")
    elevation = open_elevation([{"command": "/a", "undo": {"command": "/undo-a"}}], ["failing"])
    run = ask(key, elevation, "/a")[1]
    fill_memory()
    report(key, run, 1)
    status, reply = ask(key, elevation, "/undo-a")
    assert status == 201, reply


def hand_over_when_memory_is_full():
    """A handover saves the plan again, and a full server has no room to do that for a huge one."""
    start_afresh("handing", memory="128M")
    key, ann = enroll("shift"), add_administrator("ann")[1]
    add_administrator("bo")

    def begin(command):
        later = [{"command": command, "undo": {"command": command}}] * 98
        runbook = publish([{"command": "/a"}, {"command": "/b"}] + later)
        elevation = call(ann, "POST", "/elevations", {"runbook": runbook, "hosts": ["shift"]})["id"]
        report(key, ask(key, elevation, "/a", user="ann")[1], 0)
        return elevation

    long, huge = begin("/x" + " argument" * 49), begin("/x" + " a" * 630)
    fill_memory()
    for elevation, status, holder in ((long, 200, "bo"), (huge, 507, "ann")):
        assert send(ann, "POST", f"/elevations/{elevation}/handover", {"to": "bo"})[0] == status
        assert ask(key, elevation, "/b", user=holder)[0] == 201


def wind_down_when_memory_is_full():
    """Every way to end a repair or take a right away still works."""
    start_afresh("winding", memory="128M")
    ann_id, ann = add_administrator("ann")

    # Each course is cut at every point. A command that ends in ! fails.
    courses = [
        "/a /a /b /b",
        "/a /b finish",
        "/a /b! /undo-b! /undo-b /undo-a finish",
        "/a abort /undo-a /undo-a",
        "/a! release",
    ]
    cuts = [
        (moves[:at], moves[at:]) for moves in map(str.split, courses) for at in range(1, len(moves))
    ]
    hosts = [f"cut-{number}" for number in range(len(cuts))]
    keys = {host: enroll(host) for host in hosts}
    steps = [
        {"command": f"/{name}", "max_runs": 2, "undo": {"command": f"/undo-{name}", "max_runs": 2}}
        for name in "ab"
    ]
    runbook = publish(steps, at_once=99)
    elevation = call(ann, "POST", "/elevations", {"runbook": runbook, "hosts": hosts})["id"]

    sam_id, sam = add_senior("sam")
    asking = {"runbook": publish(steps, approvals_needed=2), "hosts": hosts, "reason": "disk full"}
    pending = [call(ann, "POST", "/elevations", asking)["id"] for _ in range(3)]
    call(sam, "POST", f"/elevations/{pending[2]}/approve")

    def play(host, moves):
        for move in moves:
            if move.startswith("/"):
                status, run = ask(keys[host], elevation, move.rstrip("!"), user="ann")
                assert status == 201, (moves, move, run)
                report(keys[host], run, int(move.endswith("!")))
            else:
                person = olga if move == "release" else ann
                call(person, "POST", f"/elevations/{elevation}/hosts/{host}/{move}")

    for host, (earlier, _) in zip(hosts, cuts):
        play(host, earlier)
    fill_memory()
    for host, (_, later) in zip(hosts, cuts):
        play(host, later)

    assert not call(olga, "GET", f"/runbooks/{runbook}/partway")["items"]
    call(ann, "POST", f"/elevations/{elevation}/close")
    call(ann, "POST", f"/elevations/{pending[0]}/close")
    call(olga, "POST", f"/elevations/{pending[1]}/approve")
    call(sam, "POST", f"/elevations/{pending[1]}/deny", {"reason": "r" * 500})
    call(olga, "PUT", f"/people/{sam_id}/role", {"role": "administrator"})
    call(olga, "POST", f"/runbooks/{runbook}/resume")
    call(olga, "POST", f"/runbooks/{runbook}/withdraw")
    call(olga, "DELETE", f"/hosts/{hosts[0]}")
    call(olga, "DELETE", f"/people/{ann_id}")
    assert not call(olga, "GET", "/elevations?status=pending")["items"]


def flood_by_one_administrator():
    start_afresh("flooded", memory="256M")
    enroll("flooded")
    ann, bo = add_administrator("ann")[1], add_administrator("bo")[1]
    for steps in (60, 1):
        wordy = publish([{"command": "/x" + " a" * 2000}] * steps)
        opening = {"runbook": wordy, "hosts": ["flooded"]}
        while (opened := send(ann, "POST", "/elevations", opening))[0] == 201:
            call(ann, "POST", f"/elevations/{opened[1]['id']}/close")

    for _ in range(200):
        call(bo, "POST", "/elevations", opening)


if __name__ == "__main__":
    server = start()
    try:
        olga = log_in("olga")
        undo_after_a_kill()
        split_as_a_shell_does()
        quote_each_mark_as_a_shell_does()
        largest_requests()
        undo_when_memory_is_full()
        hand_over_when_memory_is_full()
        wind_down_when_memory_is_full()
        flood_by_one_administrator()
        stop()
    finally:
        server.kill()
