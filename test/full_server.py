#!/usr/bin/env python3
"""Tries that repairs go on when a built server's memory is really full. Filling it is slow, so more
such tests are in full_server_*.py, which run beside this."""
import sys

sys.dont_write_bytecode = True
from harness import Server, ask, call, report, send


def undo_when_memory_is_full(server):
    key = server.enroll("failing")
    elevation = server.open_elevation([{"command": "/a", "undo": {"command": "/undo-a"}}], ["failing"])
    run = ask(key, elevation, "/a")[1]
    server.fill_memory()
    report(key, run, 1)
    status, reply = ask(key, elevation, "/undo-a")
    assert status == 201, reply


def hand_over_when_memory_is_full(server):
    """A handover saves the plan again, and a full server has no room to do that for a huge one."""
    key, ann = server.enroll("shift"), server.add_administrator("ann")[1]
    server.add_administrator("bo")

    def begin(command):
        later = [{"command": command, "undo": {"command": command}}] * 98
        runbook = server.publish([{"command": "/a"}, {"command": "/b"}] + later)
        elevation = call(ann, "POST", "/elevations", {"runbook": runbook, "hosts": ["shift"]})["id"]
        report(key, ask(key, elevation, "/a", user="ann")[1], 0)
        return elevation

    long, huge = begin("/x" + " argument" * 49), begin("/x" + " a" * 630)
    server.fill_memory()
    for elevation, status, holder in ((long, 200, "bo"), (huge, 507, "ann")):
        assert send(ann, "POST", f"/elevations/{elevation}/handover", {"to": "bo"})[0] == status
        assert ask(key, elevation, "/b", user=holder)[0] == 201


def wind_down_when_memory_is_full(server):
    """Every way to end a repair or take a right away still works."""
    ann_id, ann = server.add_administrator("ann")

    # Each course is cut at every point. A command that ends in ! fails.
    courses = [
        "/a /a /b /b",
        "/a /b finish",
        "/a /b! /undo-b! /undo-b /undo-a finish",
        "/a abort /undo-a /undo-a",
        "/a! release",
    ]
    cuts = [
        (moves[:at], moves[at:]) for moves in map(str.split, courses) for at in range(1, len(moves))
    ]
    hosts = [f"cut-{number}" for number in range(len(cuts))]
    keys = {host: server.enroll(host) for host in hosts}
    steps = [
        {"command": f"/{name}", "max_runs": 2, "undo": {"command": f"/undo-{name}", "max_runs": 2}}
        for name in "ab"
    ]
    runbook = server.publish(steps, at_once=99)
    elevation = call(ann, "POST", "/elevations", {"runbook": runbook, "hosts": hosts})["id"]

    sam_id, sam = server.add_senior("sam")
    asking = {"runbook": server.publish(steps, approvals_needed=2), "hosts": hosts, "reason": "disk full"}
    pending = [call(ann, "POST", "/elevations", asking)["id"] for _ in range(3)]
    call(sam, "POST", f"/elevations/{pending[2]}/approve")

    def play(host, moves):
        for move in moves:
            if move.startswith("/"):
                status, run = ask(keys[host], elevation, move.rstrip("!"), user="ann")
                assert status == 201, (moves, move, run)
                report(keys[host], run, int(move.endswith("!")))
            else:
                person = server.olga if move == "release" else ann
                call(person, "POST", f"/elevations/{elevation}/hosts/{host}/{move}")

    for host, (earlier, _) in zip(hosts, cuts):
        play(host, earlier)
    server.fill_memory()
    for host, (_, later) in zip(hosts, cuts):
        play(host, later)

    assert not call(server.olga, "GET", f"/runbooks/{runbook}/partway")["items"]
    call(ann, "POST", f"/elevations/{elevation}/close")
    call(ann, "POST", f"/elevations/{pending[0]}/close")
    call(server.olga, "POST", f"/elevations/{pending[1]}/approve")
    call(sam, "POST", f"/elevations/{pending[1]}/deny", {"reason": "r" * 500})
    call(server.olga, "PUT", f"/people/{sam_id}/role", {"role": "administrator"})
    call(server.olga, "POST", f"/runbooks/{runbook}/resume")
    call(server.olga, "POST", f"/runbooks/{runbook}/withdraw")
    call(server.olga, "DELETE", f"/hosts/{hosts[0]}")
    call(server.olga, "DELETE", f"/people/{ann_id}")
    assert not call(server.olga, "GET", "/elevations?status=pending")["items"]


def main():
    with Server("undoing", memory="128M") as server:
        undo_when_memory_is_full(server)
    with Server("handing", memory="128M") as server:
        hand_over_when_memory_is_full(server)
    with Server("winding", memory="128M") as server:
        wind_down_when_memory_is_full(server)


main()
