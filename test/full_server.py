#!/usr/bin/env python3
"""Tries what has to hold on a built server whose memory is really short."""
import sys
import time

sys.dont_write_bytecode = True
from harness import LONG_STEPS, STOP_AND_WIPE, Server, ask, call, log_in, report, send


def enroll_fleet(server, size=1000):
    hosts = [f"web-{number}.example.com" for number in range(1, size + 1)]
    server.enroll_all(hosts)
    return hosts


def fill_memory(server):
    """It takes many people, since each has an allowance."""
    server.enroll("filler")
    opening = {"runbook": server.publish(LONG_STEPS), "hosts": ["filler"]}
    tokens = [server.add_administrator(f"filler-{number}")[1] for number in range(20)]
    for token in tokens:
        statuses = [send(token, "POST", "/elevations", opening)[0] for _ in range(500)]
        if statuses[-100:] == [507] * 100:
            return
    assert False, "memory didn't fill"


def undo_when_memory_is_full(server):
    key = server.enroll("failing")
    elevation = server.open_elevation([{"command": "/a", "undo": {"command": "/undo-a"}}], ["failing"])
    run = ask(key, elevation, "/a")[1]
    fill_memory(server)
    report(key, run, 1)
    status, reply = ask(key, elevation, "/undo-a")
    assert status == 201, reply


def hand_over_when_memory_is_full(server):
    """A handover saves the plan again, and a full server has no room to do that for a huge one."""
    key, ann = server.enroll("shift"), server.add_administrator("ann")[1]
    server.add_administrator("bo")

    def begin(command):
        later = [{"command": command, "undo": {"command": command}}] * 98
        runbook = server.publish([{"command": "/a"}, {"command": "/b"}] + later)
        elevation = call(ann, "POST", "/elevations", {"runbook": runbook, "hosts": ["shift"]})["id"]
        report(key, ask(key, elevation, "/a", user="ann")[1], 0)
        return elevation

    long, huge = begin("/x" + " argument" * 49), begin("/x" + " a" * 630)
    fill_memory(server)
    for elevation, status, holder in ((long, 200, "bo"), (huge, 507, "ann")):
        assert send(ann, "POST", f"/elevations/{elevation}/handover", {"to": "bo"})[0] == status
        assert ask(key, elevation, "/b", user=holder)[0] == 201


def wind_down_when_memory_is_full(server):
    """Every way to end a repair or take a right away still works."""
    ann_id, ann = server.add_administrator("ann")

    # Each course is cut at every point. A command that ends in ! fails.
    courses = [
        "/a /a /b /b",
        "/a /b finish",
        "/a /b! /undo-b! /undo-b /undo-a finish",
        "/a abort /undo-a /undo-a",
        "/a! release",
    ]
    cuts = [
        (moves[:at], moves[at:]) for moves in map(str.split, courses) for at in range(1, len(moves))
    ]
    hosts = [f"cut-{number}" for number in range(len(cuts))]
    keys = {host: server.enroll(host) for host in hosts}
    steps = [
        {"command": f"/{name}", "max_runs": 2, "undo": {"command": f"/undo-{name}", "max_runs": 2}}
        for name in "ab"
    ]
    runbook = server.publish(steps, at_once=99)
    elevation = call(ann, "POST", "/elevations", {"runbook": runbook, "hosts": hosts})["id"]

    sam_id, sam = server.add_senior("sam")
    asking = {"runbook": server.publish(steps, approvals_needed=2), "hosts": hosts, "reason": "disk full"}
    pending = [call(ann, "POST", "/elevations", asking)["id"] for _ in range(3)]
    call(sam, "POST", f"/elevations/{pending[2]}/approve")

    def play(host, moves):
        for move in moves:
            if move.startswith("/"):
                status, run = ask(keys[host], elevation, move.rstrip("!"), user="ann")
                assert status == 201, (moves, move, run)
                report(keys[host], run, int(move.endswith("!")))
            else:
                person = server.olga if move == "release" else ann
                call(person, "POST", f"/elevations/{elevation}/hosts/{host}/{move}")

    for host, (earlier, _) in zip(hosts, cuts):
        play(host, earlier)
    fill_memory(server)
    for host, (_, later) in zip(hosts, cuts):
        play(host, later)

    assert not call(server.olga, "GET", f"/runbooks/{runbook}/partway")["items"]
    call(ann, "POST", f"/elevations/{elevation}/close")
    call(ann, "POST", f"/elevations/{pending[0]}/close")
    call(server.olga, "POST", f"/elevations/{pending[1]}/approve")
    call(sam, "POST", f"/elevations/{pending[1]}/deny", {"reason": "r" * 500})
    call(server.olga, "PUT", f"/people/{sam_id}/role", {"role": "administrator"})
    call(server.olga, "POST", f"/runbooks/{runbook}/resume")
    call(server.olga, "POST", f"/runbooks/{runbook}/withdraw")
    call(server.olga, "DELETE", f"/hosts/{hosts[0]}")
    call(server.olga, "DELETE", f"/people/{ann_id}")
    assert not call(server.olga, "GET", "/elevations?status=pending")["items"]


def senior_on_a_full_server(server):
    key, ann = server.enroll("h1"), server.add_administrator("ann")[1]
    sam_id, sam = server.add_senior("sam")
    runbook = server.publish(STOP_AND_WIPE)
    failing = call(ann, "POST", "/elevations", {"runbook": runbook, "hosts": ["h1"]})["id"]
    report(key, ask(key, failing, "/bin/stop", user="ann")[1], 1)

    opening = {"runbook": runbook, "hosts": enroll_fleet(server)}
    fillers = [server.add_administrator(f"filler-{number}")[1] for number in range(30)]

    def all_are_refused():
        return {send(token, "POST", "/elevations", opening)[0] for token in fillers} == {507}

    def stay_refused():
        time.sleep(1)
        return all_are_refused()

    while not (all_are_refused() and stay_refused()):
        pass

    # Memory is now right at the limit, and what's in use varies a little with each request. A dip would
    # rightly let new work in, so go well past the limit, with keys that draw on the reserve.
    for number in range(2000):
        assert send(sam, "POST", f"/runbooks/{runbook}/resume", key=f"k{number}")[0] == 200

    long = {"title": "Long", "steps": LONG_STEPS, "max_hosts_at_once": 1}
    for path, bodies in (
        ("/elevations", [opening] * 100),
        ("/runbooks", [long] * 500),
        ("/people", [{"name": f"new-{number}"} for number in range(5000)]),
    ):
        statuses = [send(sam, "POST", path, body)[0] for body in bodies]
        assert set(statuses) == {507}, (path, statuses.count(201))

    assert ask(key, failing, "/bin/start", user="ann")[0] == 201
    assert send(server.olga, "DELETE", f"/people/{sam_id}")[0] == 204


def take_rights_away_with_no_room_left(server):
    """A senior can use up all the room that staff have, and that mustn't let him keep his role."""
    ann, (sam_id, sam) = server.add_administrator("ann")[1], server.add_senior("sam")
    server.enroll("h1")
    runbook = server.publish([{"command": "/" + "a" * 1500}], approvals_needed=2)
    opening = {"runbook": runbook, "hosts": ["h1"], "reason": "disk full"}
    pending = call(ann, "POST", "/elevations", opening)["id"]
    call(sam, "POST", f"/elevations/{pending}/approve")

    fill_memory(server)
    refusals = 0
    for number in range(20_000):
        refusals += send(sam, "POST", f"/runbooks/{runbook}/resume", key=f"k{number}")[0] == 507
        if refusals == 100:
            break
    assert refusals == 100, "the reserve wasn't used up"

    olga = log_in("olga")
    call(olga, "PUT", f"/people/{sam_id}/role", {"role": "administrator"})
    assert call(olga, "GET", f"/elevations/{pending}")["approvals"] == []
    call(olga, "DELETE", f"/people/{sam_id}")


def open_twice(token, opening, between=lambda: None):
    def count():
        return len(call(token, "GET", "/elevations")["items"])

    earlier = count()
    first = send(token, "POST", "/elevations", opening, key="opening")
    between()
    again = send(token, "POST", "/elevations", opening, key="opening")
    assert (first[0], again[0]) == (201, 201), again
    assert again[1] == first[1] and count() == earlier + 1


def retry_with_memory_half_used(server):
    key, ann = server.enroll("h1"), server.add_administrator("ann")[1]
    hosts = enroll_fleet(server, 20)
    command = "/bin/sh -c '" + "echo a; " * 230 + "'"
    echoing, long = server.publish([{"command": command}]), server.publish(LONG_STEPS)
    for token in [server.add_administrator(name)[1] for name in ("bob", "cy")]:
        for _ in range(1700):
            call(token, "POST", "/elevations", {"runbook": long, "hosts": ["h1"]})

    elevation = call(ann, "POST", "/elevations", {"runbook": echoing, "hosts": ["h1"]})["id"]
    asking = {"elevation": elevation, "user": "ann", "command": command}
    first, again = (send(key, "POST", "/agent/runs", asking, key="ask") for _ in range(2))
    assert first[0] == 201 and again == first, again
    assert len(call(ann, "GET", f"/elevations/{elevation}/runs")["items"]) == 1
    report(key, first[1], 0)
    status, refusal = send(key, "POST", "/agent/runs", asking, key="ask")
    assert (status, refusal["error"]) == (409, "spent")

    open_twice(ann, {"runbook": server.publish(STOP_AND_WIPE), "hosts": hosts})


def retry_a_large_opening_after_a_restart(server):
    def restart():
        server.stop()
        server.start()

    ann = server.add_administrator("ann")[1]
    open_twice(ann, {"runbook": server.publish(LONG_STEPS), "hosts": enroll_fleet(server)}, between=restart)


def retry_the_largest_opening_with_memory_full(server):
    """Each host's first command is 16 KB once it's quoted."""
    ann, value = server.add_administrator("ann")[1], "'" * 1024
    steps = [{"command": "/x" + " {v}" * 3 + " " + "b" * 1022}]
    runbook = server.publish(steps, {"v": {"type": "choice", "options": [value]}})
    opening = {"runbook": runbook, "hosts": enroll_fleet(server), "values": {"v": value}}
    first = send(ann, "POST", "/elevations", opening, key="opening")
    fill_memory(server)
    again = send(ann, "POST", "/elevations", opening, key="opening")
    assert (first[0], again[0]) == (201, 201) and again[1]["id"] == first[1]["id"], again


def main():
    for check, memory in (
        (undo_when_memory_is_full, "128M"),
        (hand_over_when_memory_is_full, "128M"),
        (wind_down_when_memory_is_full, "128M"),
        (senior_on_a_full_server, "128M"),
        (take_rights_away_with_no_room_left, "128M"),
        (retry_with_memory_half_used, "128M"),
        (retry_a_large_opening_after_a_restart, "1G"),
        (retry_the_largest_opening_with_memory_full, "128M"),
    ):
        with Server(check.__name__, memory) as server:
            check(server)


main()
