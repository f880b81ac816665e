#!/usr/bin/env python3
"""Tries the built server on what a simulation can't show: real commands, a real kill, a real
shell's quoting, the largest requests that the limits allow, and one person's flood of them."""
import os
import random
import shlex
import string
import subprocess
import sys
from concurrent.futures import ThreadPoolExecutor

sys.dont_write_bytecode = True
from harness import Server, ask, call, report, send

MAX_BODY = 262_144


def act_as_agent(key, elevation, command):
    """Returns whether the command was allowed."""
    status, run = ask(key, elevation, command)
    assert status in (201, 403), run
    if status == 201:
        report(key, run, subprocess.run(run["arguments"]).returncode)
    return status == 201


def undo_after_a_kill(server):
    key = server.enroll("real")
    steps = [
        {"command": "/bin/mkdir {folder}", "undo": {"command": "/bin/rmdir {folder}"}},
        {"command": "/bin/sh -c 'exit 3'"},
        {"command": "/bin/mkdir {folder}/inner"},
    ]
    blanks = {"folder": {"type": "name"}}
    elevation = server.open_elevation(steps, ["real"], blanks, {"folder": "made"})
    assert act_as_agent(key, elevation, "/bin/mkdir made") and os.path.isdir("made")
    assert act_as_agent(key, elevation, '/bin/sh -c "exit 3"')

    server.kill()
    server.start()
    assert call(server.olga, "GET", "/runbooks")["items"][0]["is_halted"]
    assert not act_as_agent(key, elevation, "/bin/mkdir made/inner")
    assert act_as_agent(key, elevation, "/bin/rmdir made") and not os.path.exists("made")


def split_by_shell(line):
    printed = subprocess.check_output(["/bin/sh", "-c", "printf '%s\\0' " + line], text=True)
    return printed.split("\0")[:-1]


def split_as_a_shell_does(server):
    key, rng, accepted = server.enroll("quoting"), random.Random(1), 0
    for _ in range(600):
        pieces = rng.choices(["a", " ", "'", '"', "\\"] * 6 + list("$;*#~=%é!`"), k=rng.randint(1, 8))
        line = "/bin/echo " + "".join(pieces)
        status, reply = ask(key, "none", line)
        if status == 400:
            continue

        accepted += 1
        run = ask(key, server.open_elevation([{"command": line}], ["quoting"]), line)[1]
        assert run["arguments"] == split_by_shell(line), line
    assert accepted > 100


def quote_each_mark_as_a_shell_does(server):
    key = server.enroll("marks")
    for mark in string.punctuation:
        for form in ("X", "aXb", r"\X", "'X'", r"'\X'", '"X"', r'"\X"'):
            line = "/bin/echo " + form.replace("X", mark)
            if ask(key, "none", line)[0] == 400:
                assert form != r"\X", line
                continue

            arguments = split_by_shell(line)
            elevation = server.open_elevation([{"command": shlex.join(arguments)}], ["marks"])
            assert ask(key, elevation, line)[1].get("arguments") == arguments, line


def largest_requests(server):
    hosts = [f"{number:04}".ljust(253, "h") for number in range(1000)]
    keys = server.enroll_all(hosts)
    relief = server.add_administrator("relief")[1]

    # Each runbook is nearly a whole body, and its commands fill in to 4,096 bytes or nearly so.
    many_words = "/x" + " a" * 630 + " {v}" * 2 + " " + "b" * 4
    long_words = "/x" + " {v}" * 3 + " " + "b" * 1022
    for template in (many_words, long_words):
        value = "'" * 1024
        steps = [{"command": template, "max_runs": 1000, "undo": {"command": template}}] * 100
        blanks = {"v": {"type": "choice", "options": [value]}}
        elevation = server.open_elevation(steps, hosts, blanks, {"v": value}, at_once=500)
        command = call(server.olga, "GET", f"/elevations/{elevation}")["hosts"][0]["available"][0]["command"]

        def begin(key):
            status, run = ask(key, elevation, command)
            if status == 201:
                report(key, run, 0)
            return status

        with ThreadPoolExecutor(8) as pool:
            statuses = list(pool.map(begin, keys))
        assert statuses.count(201) == 500 and statuses.count(403) == 500

        call(server.olga, "POST", f"/elevations/{elevation}/handover", {"to": "relief"})
        call(relief, "POST", f"/elevations/{elevation}/handover", {"to": "olga"})
        shown = call(server.olga, "GET", f"/elevations/{elevation}")
        assert sum(len(host["available"]) for host in shown["hosts"]) == 1000
        assert call(server.olga, "GET", f"/elevations/{elevation}/runs?limit=200")["items"]

    # The last of those again, with the most approvals and the longest reasons.
    runbook = server.publish(steps, blanks, approvals_needed=3, max_wait_minutes=10_080)
    reason = {"reason": "r" * 500}
    opening = {"runbook": runbook, "hosts": hosts, "values": {"v": value}} | reason
    seniors = [server.add_senior(f"senior-{number}")[1] for number in range(3)]
    approved, denied = (call(server.olga, "POST", "/elevations", opening)["id"] for _ in range(2))
    retrying = opening | {"runbook": shown["runbook"]}
    first, again = (send(seniors[0], "POST", "/elevations", retrying, key="k") for _ in range(2))
    assert first[0] == 201 and again == first
    shown = call(seniors[0], "GET", f"/elevations/{approved}")
    assert [(step["command"], step["undo"]["command"]) for step in shown["steps"]] == [
        (command, command)
    ] * 100
    assert call(seniors[0], "POST", f"/elevations/{denied}/deny", reason)["status"] == "denied"
    for senior in seniors:
        assert ask(keys[0], approved, command)[1]["error"] == "not_approved"
        call(senior, "POST", f"/elevations/{approved}/approve")
    assert ask(keys[0], approved, command)[1]["arguments"] == split_by_shell(command)

    # Thousands of blanks, and tens of thousands of quoted braces, of which only the last names one.
    blanks = {f"b{number}": {"type": "name"} for number in range(5000)}
    for braces in (" '{a}'" * 680, " '" + "{" * 4080 + "}'"):
        steps = [{"command": "/x" + braces}] * 33
        server.publish(steps, blanks)
        steps.append({"command": "/x '{b4999}'"})
        runbook = {"title": "Repair", "blanks": blanks, "steps": steps, "max_hosts_at_once": 1}
        assert send(server.olga, "POST", "/runbooks", runbook)[1]["field"] == "steps[33].command"

    # A busy day fits in one allowance: 50 repairs of the whole fleet, and one of each host alone.
    busy = server.add_administrator("busy")[1]
    undo = {"command": "/bin/systemctl start nginx"}
    runbook = server.publish([{"command": "/bin/systemctl stop nginx", "undo": undo}] * 10)
    for chosen in [hosts] * 50 + [[host] for host in hosts]:
        call(busy, "POST", "/elevations", {"runbook": runbook, "hosts": chosen})

    for path in ("/hosts", "/runbooks", "/elevations"):
        assert call(server.olga, "GET", f"{path}?limit=200")["items"]
    for command in ("a" * (MAX_BODY - 100), "a " * (MAX_BODY // 2 - 50)):
        assert ask(keys[0], elevation, command)[0] == 403
    assert ask(keys[0], elevation, "a" * MAX_BODY)[0] == 413
    handover = {"to": "a" * (MAX_BODY - 100)}
    assert send(server.olga, "POST", f"/elevations/{elevation}/handover", handover)[1]["field"] == "to"


def flood_by_one_administrator(server):
    server.enroll("flooded")
    ann, bo = server.add_administrator("ann")[1], server.add_administrator("bo")[1]
    for steps in (60, 1):
        wordy = server.publish([{"command": "/x" + " a" * 2000}] * steps)
        opening = {"runbook": wordy, "hosts": ["flooded"]}
        while (opened := send(ann, "POST", "/elevations", opening))[0] == 201:
            call(ann, "POST", f"/elevations/{opened[1]['id']}/close")

    for _ in range(200):
        call(bo, "POST", "/elevations", opening)


def main():
    with Server() as server:
        undo_after_a_kill(server)
        split_as_a_shell_does(server)
        quote_each_mark_as_a_shell_does(server)
        largest_requests(server)
    with Server("flooded", memory="256M") as server:
        flood_by_one_administrator(server)


main()
